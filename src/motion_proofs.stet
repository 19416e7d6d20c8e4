// Lemmas about how far steady acceleration takes a wagon.
part of motion

// A wagon never gets beyond the distance in which smooth motion from `start` would stop.
pub proof fn stops_short(distance: Int, speed: Int, acceleration: Int, start: Int, tick: Int) {
  require acceleration < 0, tick >= 0, 2 * start >= 2 * speed + acceleration
  require start * start + 2 * acceleration * distance <= 0
  claim stepped(speed, acceleration, tick) <= distance

  reached = start + acceleration * tick
  prove reached * reached >= 0
}

// Nor does it get there sooner than at the mean of `start` and a speed that it never reaches.
proof fn not_there_yet(
  distance: Int,
  speed: Int,
  acceleration: Int,
  start: Int,
  end: Int,
  tick: Int,
) {
  require distance >= 0, tick >= 0, end > 0, start + end > 0, 2 * start >= 2 * speed + acceleration
  require end * end > start * start + 2 * acceleration * distance,
    tick * (start + end) <= 2 * distance
  claim stepped(speed, acceleration, tick) <= distance

  reached = start + acceleration * tick
  if reached > end { prove reached * reached > end * end }
}
