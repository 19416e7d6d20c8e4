// Motion in whole numbers.
//
// A tick is a millisecond, and the unit of length is a ten-millionth of a millimetre. That's fine
// enough for the pull of a very gentle slope to be a whole number. In each tick, a wagon's speed
// changes by its acceleration, and then it moves by its new speed.

part motion_proofs

pub const millimetre = 10_000_000
pub const millimetre_per_second = 10_000

// These bounds keep every product in this file within 64 bits. The limits of a plan stay inside
// them: a route of a kilometre on the steepest slope gives 63 m/s.
pub const max_distance = 1_100_000 * millimetre
pub const max_speed = 70_000 * millimetre_per_second
pub const max_acceleration = 100_000

// No wagon rolls for this many ticks. It's more than a kilometre at the speed of a stall.
pub const longest_roll = 1 << 28

// A tick or a position that's never reached.
pub const never_reached = 1 << 60

pub type Distance = Int where 0 <= it <= max_distance
pub type Speed = Int where -max_speed <= it <= max_speed
pub type Acceleration = Int where -max_acceleration <= it <= max_acceleration

// A slope, or a force as a share of a wagon's weight, in parts per thousand.
pub type PerMille = Decimal(1)

pub const highest_friction: PerMille = 200

// The acceleration that such a slope or force gives, where gravity is 9.81 m/s².
pub fn pull_of(share: PerMille) -> Int { share.units * 981 / 100 }

// The nearest slope or force that gives this acceleration.
pub fn share_of(pull: Int) -> PerMille { PerMille.units((pull * 100 + 490).floor_div(981)) }

// How far a wagon goes in this many ticks, taken one at a time. The claims about motion use this.
pub spec fn stepped(speed: Int, acceleration: Int, ticks: Int) -> Int {
  claim if ticks >= 0 {
    2 * result == ticks * (2 * speed + acceleration * (ticks + 1))
  }

  if ticks <= 0 { return 0 }
  stepped(speed, acceleration, ticks - 1) + speed + acceleration * ticks
}

// How far a wagon goes in this many ticks.
pub inline fn travel(speed: Int, acceleration: Int, ticks: Int) -> Int {
  claim if ticks >= 0 { result == stepped(speed, acceleration, ticks) }

  (ticks * (2 * speed + acceleration * (ticks + 1))) >> 1
}

// A number of ticks in which a wagon surely goes no further than `distance`, or none if it never
// will. It may be a little short of the most. For two wagons, pass the differences between them.
pub fn ticks_within(distance: Distance, speed: Speed, acceleration: Acceleration) -> Int? {
  claim if result is some(ticks) { ticks >= 0 }
  claim every tick in 0..=(result else Int.max_value()) {
    stepped(speed, acceleration, tick) <= distance
  }

  // Smooth motion from this speed is never behind the motion in ticks.
  start = speed + acceleration.ceil_div(2)
  if start <= 0 and acceleration <= 0 { return none }

  end_squared = start * start + 2 * acceleration * distance
  if end_squared < 0 {
    prove every tick in 0..=Int.max_value() { stepped(speed, acceleration, tick) <= distance } by {
      stops_short(distance, speed, acceleration, start, tick)
    }

    return none
  }

  // The time is the distance over the mean speed, so a high end speed errs on the safe side.
  end = end_squared.isqrt() + 1
  ticks = 2 * distance / (start + end)
  prove every tick in 0..=ticks { stepped(speed, acceleration, tick) <= distance } by {
    not_there_yet(distance, speed, acceleration, start, end, tick)
  }

  ticks
}
