// Steady acceleration over many ticks, and the exact tick in which it passes something.
import ./controller { SensorTime }
import ./motion { longest_roll, stepped, travel }
import ./plan { stall_speed }

// Where something is in the tick `at`, and how it goes on from there.
pub data Course { at: Int, position: Int, speed: Int = 0, acceleration: Int = 0 }

pub inline fn Course.position_at(self, tick: Int) -> Int {
  @position + travel(@speed, @acceleration, tick - @at)
}

pub inline fn Course.speed_at(self, tick: Int) -> Int { @speed + @acceleration * (tick - @at) }

// The same course, taken up from a later tick.
pub inline fn Course.from(self, tick: Int) -> Course {
  claim if tick >= @at {
    every ticks in 0..Int.max_value() {
      result.position + stepped(result.speed, result.acceleration, ticks)
        == @position + stepped(@speed, @acceleration, tick - @at + ticks)
    }
  }

  Course {
    at: tick,
    position: @position_at(tick),
    speed: @speed_at(tick),
    acceleration: @acceleration,
  }
}

// The fewest ticks in which this motion goes further than `distance`, or `most + 1` if `most`
// aren't enough. It mustn't have turned back by then.
pub inline fn ticks_to_pass(distance: Int, speed: Int, acceleration: Int, most: Int) -> Int {
  claim if distance >= 0 and most >= 0 {
    1 <= result <= most + 1
      and stepped(speed, acceleration, result - 1) <= distance
      and (result > most or stepped(speed, acceleration, result) > distance)
  }

  claim if distance >= 0 and speed + acceleration * most >= 0 {
    every tick in 0..result { stepped(speed, acceleration, tick) <= distance }
  }

  // Smooth motion gives the answer or one beside it, and whole numbers decide.
  start = F64(speed) + 0.5 * F64(acceleration)
  twice = F64(2 * distance)
  root = max(start * start + F64(acceleration) * twice, 0.0).sqrt()
  guess = if start > 0.0 { twice / (start + root) } else { (root - start) / F64(acceleration) }

  var ticks = guess.to_int_clamped(0, most)
  while travel(speed, acceleration, ticks) > distance { ticks -= 1 }
  while ticks < most and travel(speed, acceleration, ticks + 1) <= distance { ticks += 1 }
  ticks + 1
}

// The fewest ticks, up to `most`, in which a wagon more than closes a gap. The speed and the
// acceleration are its own less those of what's ahead.
pub inline fn ticks_to_hit(gap: Int, speed: Int, acceleration: Int, most: Int) -> Int? {
  claim if gap >= 0 and most >= 0 and result is some(ticks) {
    1 <= ticks <= most and stepped(speed, acceleration, ticks) > gap
  }

  // No contact is missed, however brief.
  claim if gap >= 0 and most >= 0 {
    every tick in 0..(result else most + 1) { stepped(speed, acceleration, tick) <= gap }
  }

  // It's nearest at the end, unless it closes in at first and then falls back.
  turns_back = speed + acceleration * most < 0
  if not ((turns_back & (speed * most > gap)) | (travel(speed, acceleration, most) > gap)) {
    return none
  }

  if turns_back and speed * speed <= -2 * acceleration * gap {
    prove every tick in 0..=most {
      if gap >= 0 { stepped(speed, acceleration, tick) <= gap }
    } by {
      motion.stops_short(gap, speed, acceleration, speed, tick)
    }

    return none
  }

  nearest = if turns_back { speed / -acceleration } else { most }
  ticks = ticks_to_pass(gap, speed, acceleration, nearest)
  if ticks <= nearest { ticks } else { none }
}

// What a sensor records, which was passed in the tick that the course is from.
pub inline fn Course.time_at(self, sensor: Int) -> SensorTime {
  controller.sensor_time(@at, sensor - (@position - @speed), @speed)
}

// What a sensor further on will record. If the cut would stall before it, the course will have
// changed by then, and this has no meaning.
pub inline fn Course.time_ahead_at(self, sensor: Int) -> SensorTime {
  most = @ticks_to_stall()
  ticks = ticks_to_pass(sensor - @position, @speed, @acceleration, most)
  if ticks > most { SensorTime.not_yet() } else { @from(@at + ticks).time_at(sensor) }
}

// A stall is noticed in the tick before it would happen.
pub inline fn Course.ticks_to_stall(self) -> Int {
  claim if @acceleration < 0 and @speed >= stall_speed {
    @speed + @acceleration * (result + 1) < stall_speed <= @speed + @acceleration * result
  }

  if @acceleration < 0 { (@speed - stall_speed) / -@acceleration } else { longest_roll }
}
