// Works out when to close a brake, and whether a wagon is stiff. It knows the plan, the
// bookings and what the sensors saw. It's never given a wagon, and a reading can only be made from
// the sensors' times, so it can't be handed the true friction in place of that. main.stet lists
// those that may call it.
import ./brake { Closing }
import ./motion { highest_friction }
import ./plan { Plan, Settings, sensor_spacing }
import ./route { Stretch }

// The sensors' clock counts in steps of this many microseconds. At 10, the error in the friction is
// enough to stall the odd wagon short of its place.
const clock_step = 4

// A friction that reads right to the nearest tenth may be out by this much.
const reading_error = motion.pull_of(0.1).ceil_div(2)

// When a wagon's front passed a sensor.
pub type SensorTime { micros: Int }

pub inline fn SensorTime.not_yet() -> SensorTime { SensorTime { micros: 0 } }

// What the sensors make of a wagon, as it passes the last of them.
pub type Reading {
  speed: Int,
  pub readonly friction: Int,
  past_mid_tick: Int = 0,  // when that was, in microseconds from the middle of its tick
}

pub inline fn Reading.not_yet() -> Reading { Reading { speed: 0, friction: 0 } }

// What the controller makes of a wagon at a brake's last sensor.
pub data Decision { measured_friction: Int, is_stiff: Bool, closing: Closing }

// The time that a sensor records when a wagon's front passes it during the tick
// `now`. The sensor was `reached` along the tick's move.
pub fn sensor_time(now: Int, reached: Int, moved: Int) -> SensorTime {
  require 0 <= reached < moved

  exact = (now - 1) * 1000 + reached * 1000 / moved
  SensorTime { micros: exact.round_down(clock_step) }
}

// The wagon's speeds over the two gaps between the sensors give its acceleration, and friction is
// what that lacks of the slope's pull.
pub inline fn measure(passed: [SensorTime; 3], pull: Int) -> Reading {
  require passed[0].micros < passed[1].micros < passed[2].micros

  times = [passed[0].micros, passed[1].micros, passed[2].micros]
  first_speed = sensor_spacing * 1000 / (times[1] - times[0])
  second_speed = sensor_spacing * 1000 / (times[2] - times[1])
  acceleration = (second_speed - first_speed) * 2000 / (times[2] - times[0])

  // A bump between the sensors can suggest a friction that no wagon has.
  friction = (pull - acceleration).clamp(0, motion.pull_of(highest_friction))
  Reading {
    speed: second_speed + (pull - friction) * (times[2] - times[1]) / 2000,
    friction,
    past_mid_tick: times[2].floor_mod(1000) - 500,
  }
}

// A reading is judged to the nearest tenth, as it's reported. Otherwise the sensors' least error
// would tip over a wagon that's exactly at the figure.
pub inline fn is_stiff(wagon: Reading, settings: Settings) -> Bool {
  // One that reads as just the figure isn't stiff, and one that reads a tenth more is.
  claim if settings.stiff_over is some(figure) and 0 <= figure <= highest_friction {
    (if wagon.friction <= motion.pull_of(figure) { not result })
      and (if wagon.friction >= motion.pull_of(figure + 0.1) { result })
  }

  claim if settings.stiff_over is none { not result }

  settings.stiff_over is some(figure) and motion.share_of(wagon.friction) > figure
}

// The haul chain tells which wagons it has, and never their friction. So one that stalls with no
// measurement to go by is taken for stiff, whatever the figure.
pub inline fn is_stiff_at_stall(is_measured: Bool, settings: Settings) -> Bool {
  settings.stiff_over is not none and not is_measured
}

// When to close a track's brake on a wagon that's entering it, so that it reaches the position
// `target`, on the way to `siding`, at the coupling speed.
pub fn time_brake(plan: Plan, track: Int, wagon: Reading, siding: Int, target: Int) -> Closing {
  layout = plan.tracks[track]
  brake_end = layout.brake_end else panic("only a track with a brake has sensors")
  surplus = surplus_energy(plan, track, wagon, siding, target)
  closing_to_shed(surplus, wagon, layout.pull, brake_end - layout.brake_start(), plan.settings)
}

// A closing, with the energy that it was timed to take, by which it can be used again.
pub type KnownClosing { pub readonly closing: Closing, surplus: Int }

// The quick form of `time_brake`, for the brake at the start of what's left of a route. `known` is
// an answer for the same brake and reading, which often does for another target too.
pub inline fn time_brake_quickly(
  route: [Stretch],
  settings: Settings,
  wagon: Reading,
  target: Int,
  known: KnownClosing? = none,
) -> KnownClosing {
  surplus = surplus_energy_on(route, settings, wagon, target)
  if known is some(earlier) and earlier.surplus == surplus { return earlier }

  brake_length = route[0].brake_end - route[0].brake_start()
  closing = closing_to_shed(surplus, wagon, route[0].pull, brake_length, settings)
  KnownClosing { closing, surplus }
}

// The brake closes at once, unless the wagon would be down to the coupling speed too soon.
inline fn closing_to_shed(
  surplus: Int,
  wagon: Reading,
  pull: Int,
  brake_length: Int,
  settings: Settings,
) -> Closing {
  if surplus <= 0 { return Closing.empty() }

  (slowest, gain) = (settings.coupling_speed, pull - wagon.friction)
  distance = min(surplus / (2 * settings.grip), brake_length)
  deceleration = settings.grip - gain
  exit_squared = squared(wagon.speed) - 2 * deceleration * distance
  if wagon.speed > slowest and exit_squared >= squared(slowest) {
    return Closing { from: 0, until: ticks_over(distance, wagon.speed, exit_squared) }
  }

  // Less than a tick's braking isn't worth waiting for.
  if gain > 0 and (wagon.speed <= slowest or exit_squared < squared(slowest - deceleration)) {
    return late_closing(surplus, wagon, gain, brake_length, settings)
  }

  Closing { from: 0, until: ticks_to_slow(wagon.speed, slowest, deceleration) }
}

// A wagon that's gathering speed has more to lose further on. So the brake waits until slowing it
// to the coupling speed takes all the surplus, or else does that just as the wagon leaves.
fn late_closing(
  surplus: Int,
  wagon: Reading,
  gain: Int,
  brake_length: Int,
  settings: Settings,
) -> Closing {
  spec slowing = settings.grip - gain

  // Going by the reading, it never slows the wagon below the coupling speed.
  claim if slowing > 0
      and not result.is_empty()
      and wagon.speed_after(result.from, gain) returns at_closing {
    at_closing - slowing * (result.until - result.from) >= settings.coupling_speed
  }

  slowest = settings.coupling_speed
  reach = min((squared(slowest) + surplus - squared(wagon.speed)) / (2 * gain), brake_length)
  distance = min(wagon.braking_distance(gain, reach, settings), brake_length)
  if distance <= 0 { return Closing.empty() }

  // Rounding up leaves a little speed in hand, so that the surplus can be taken exactly.
  var wait = wagon.longest_wait(gain, reach, settings) + 1

  // With a strong brake, running out of its end costs more than opening short of that. So it allows
  // for a wagon that rolls a little better than it read.
  deceleration = settings.grip - gain
  if deceleration > gain {
    wait = min(wait, wagon.longest_wait(gain + reading_error, brake_length, settings))
  }

  speed = wagon.speed_after(wait, gain)
  exit_squared = squared(speed) - 2 * deceleration * distance
  ticks = if deceleration > 0 {
    ticks_to_slow(speed, max(max(exit_squared, 0).isqrt(), slowest), deceleration)
  } else {
    ticks_over(distance, speed, exit_squared)
  }

  Closing { from: wait, until: wait + ticks }
}

// How far a wagon has to be braked, to be at the coupling speed when it's `reach` into the brake.
inline fn Reading.braking_distance(self, gain: Int, reach: Int, settings: Settings) -> Int {
  (squared(@speed) + 2 * gain * reach - squared(settings.coupling_speed)) / (2 * settings.grip)
}

// The most ticks that the brake can wait, and still do that.
inline fn Reading.longest_wait(self, gain: Int, reach: Int, settings: Settings) -> Int {
  unbraked = max(reach - @braking_distance(gain, reach, settings), 0)
  micros = 2000 * unbraked / (@speed + (squared(@speed) + 2 * gain * unbraked).isqrt())
  max(micros + @past_mid_tick, 0) / 1000
}

// How far an unbraked wagon moves in a later tick, which is its speed at the middle of that.
inline fn Reading.speed_after(self, ticks: Int, gain: Int) -> Int {
  @speed + gain * (1000 * ticks - @past_mid_tick) / 1000
}

inline fn ticks_over(distance: Int, speed: Int, exit_squared: Int) -> Int {
  mean_speed = (speed + exit_squared.isqrt()) / 2
  (distance + mean_speed / 2) / mean_speed
}

inline fn ticks_to_slow(speed: Int, slowest: Int, deceleration: Int) -> Int {
  claim if deceleration > 0 and result > 0 { speed - deceleration * result >= slowest }

  max(speed - slowest, 0) / deceleration
}

// How much can be taken from the square of the wagon's speed. It has to keep enough to reach the
// next brake at the cruising speed, and the end of each track and the target at the coupling speed.
fn surplus_energy(plan: Plan, first_track: Int, wagon: Reading, siding: Int, target: Int) -> Int {
  var track = first_track, position = plan.tracks[track].brake_start()
  var energy = squared(wagon.speed), surplus = Int.max_value(), has_met_brake = false
  loop {
    layout = plan.tracks[track]
    gain = 2 * (layout.pull - wagon.friction)
    if track != first_track and layout.brake_end is not none and not has_met_brake {
      has_met_brake = true
      at_brake = energy + gain * (layout.brake_start() - position)
      surplus = min(surplus, at_brake - squared(plan.settings.cruise_speed))
    }

    // Strays may have filled the siding back to the brake, or beyond it.
    energy += gain * max(min(layout.end, target) - position, 0)
    surplus = min(surplus, energy - squared(plan.settings.coupling_speed))
    if target <= layout.end { return surplus }

    position = layout.end
    track = plan.next_toward(track, siding)
  }
}

// The same, a stretch at a time. The energy is least at one end of a stretch, so of the tracks that
// end inside one, only the brake's own can matter.
inline fn surplus_energy_on(
  route: [Stretch],
  settings: Settings,
  wagon: Reading,
  target: Int,
) -> Int {
  var position = route[0].brake_start(), energy = squared(wagon.speed), has_met_brake = false
  var least = energy
    + 2 * (route[0].pull - wagon.friction) * max(min(route[0].track_end, target) - position, 0)
  var surplus = Int.max_value()
  for index, stretch in route {
    gain = 2 * (stretch.pull - wagon.friction)
    if index > 0 and stretch.has_brake() and not has_met_brake {
      has_met_brake = true
      surplus = energy + gain * (stretch.brake_start() - position) - squared(settings.cruise_speed)
    }

    energy += gain * max(min(stretch.end, target) - position, 0)
    least = min(least, energy)
    if target <= stretch.end { break }
    position = stretch.end
  }

  min(surplus, least - squared(settings.coupling_speed))
}

fn squared(speed: Int) -> Int { speed * speed }

// An answer that's known for one target never changes the answer for another.
pub proof fn known_closing_makes_no_difference(
  route: [Stretch],
  settings: Settings,
  wagon: Reading,
  earlier: Int,
  target: Int,
) {
  claim if time_brake_quickly(route, settings, wagon, earlier) returns known
      and time_brake_quickly(route, settings, wagon, target, known) returns quick
      and time_brake_quickly(route, settings, wagon, target) returns plain {
    quick == plain
  }
}
