// Lemmas about how far steady acceleration takes a wagon.
part of motion

// A wagon never gets beyond the distance in which smooth motion from `start` would stop.
pub proof fn stops_short(distance: Int, speed: Int, acceleration: Int, start: Int, tick: Int) {
  require acceleration < 0, tick >= 0, 2 * start >= 2 * speed + acceleration
  require start * start + 2 * acceleration * distance <= 0
  claim stepped(speed, acceleration, tick) <= distance

  reached = start + acceleration * tick
  twice_smooth = tick * (start + reached)
  prove 2 * stepped(speed, acceleration, tick) <= twice_smooth
  prove reached * reached == start * start + acceleration * twice_smooth
  prove reached * reached >= 0
  prove acceleration * twice_smooth >= acceleration * 2 * distance
}

// Nor does it get there sooner than at the mean of `start` and a speed that it never reaches.
proof fn not_there_yet(
  distance: Int,
  speed: Int,
  acceleration: Int,
  start: Int,
  end: Int,
  tick: Int,
) {
  require distance >= 0, tick >= 0, end > 0, start + end > 0, 2 * start >= 2 * speed + acceleration
  require end * end > start * start + 2 * acceleration * distance,
    tick * (start + end) <= 2 * distance
  claim stepped(speed, acceleration, tick) <= distance

  reached = start + acceleration * tick
  twice_smooth = tick * (start + reached)
  prove 2 * stepped(speed, acceleration, tick) <= twice_smooth
  if reached <= end {
    prove twice_smooth <= tick * (start + end)
  } else if acceleration > 0 {
    prove acceleration * tick * (start + end) > (end - start) * (start + end)
    prove acceleration * tick * (start + end) <= acceleration * 2 * distance
  } else {
    prove reached * reached == start * start + acceleration * twice_smooth
    prove reached * reached > end * end
    prove acceleration * twice_smooth > acceleration * 2 * distance
  }
}

// A wagon that isn't rolling back by the tick `last` is furthest on at the start or then.
pub proof fn furthest_at_an_end(speed: Int, acceleration: Int, tick: Int, last: Int) {
  require 0 <= tick <= last, speed + acceleration * last >= 0
  claim stepped(speed, acceleration, tick) <= max(stepped(speed, acceleration, last), 0)

  twice_mean = 2 * speed + acceleration * (tick + 1)
  prove 2 * (stepped(speed, acceleration, last) - stepped(speed, acceleration, tick))
    == (last - tick) * (twice_mean + acceleration * last)
  if twice_mean > 0 and tick < last {
    prove twice_mean + acceleration * last >= 0 by { cases acceleration >= 0 }
  }
}

// One that slows down is furthest on in the last tick in which it hasn't turned back.
pub proof fn furthest_as_it_turns(speed: Int, acceleration: Int, tick: Int, turn: Int) {
  require tick >= 0, turn >= 0, acceleration < 0
  require speed + acceleration * turn >= 0 > speed + acceleration * (turn + 1)
  claim stepped(speed, acceleration, tick) <= stepped(speed, acceleration, turn)

  twice_mean = 2 * speed + acceleration * (tick + turn + 1)
  prove 2 * (stepped(speed, acceleration, turn) - stepped(speed, acceleration, tick))
    == (turn - tick) * twice_mean
  if tick < turn { prove twice_mean >= 0 }
  if tick > turn { prove twice_mean <= 0 }
}
