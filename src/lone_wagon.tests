// Judges the controller by what becomes of a wagon that's alone, on plans of every kind. What's
// possible is worked out from the wagon's true motion, and takes nothing from the controller.
import random
import ./generated_yards { lone_yard, pick }
import ./motion { millimetre_per_second }
import ./yard { Yard }

const aim = 50 * millimetre_per_second

// The square of the slowest that the wagon, which is now entering the brake on `track`, could reach
// the buffer stop. It's braked all that it can be, short of being anywhere slower than the aim.
fn gentlest_energy(yard: Yard, track: Int) -> Int {
  (run, friction) = (yard.runs[0], Int(yard.wagons[0].friction))
  brake_end = yard.plan.tracks[track].brake_end else panic("it has a brake")
  braking = yard.plan.settings.grip + friction - yard.plan.tracks[track].pull
  var energy = max(run.moved * run.moved - 2 * braking * (brake_end - run.front), aim * aim)
  var position = brake_end
  for below in yard.plan.tracks[track..] {
    energy = max(energy + 2 * (below.pull - friction) * (below.end - position), aim * aim)
    position = below.end
  }

  energy
}

fn check_last_brake(take yard: Yard) {
  track = yard.plan.tracks.find_last_where(each => each.brake_end is not none) else panic("it has")
  while yard.runs[0].front <= yard.plan.tracks[track].brake_start() { yard.run_until(yard.now + 1) }

  measured = yard.runs[0].measured_friction.map(friction => motion.share_of(friction))
  if yard.runs[0].has_stalled or measured != motion.share_of(yard.wagons[0].friction) { return }

  // A brake works in whole ticks, so it may be out by what it takes in one.
  grip = yard.plan.settings.grip
  (gentlest, one_tick) = (gentlest_energy(yard, track), 2 * grip * yard.runs[0].moved)
  var closings = 0, was_braked = false
  while yard.runs[0].front <= (yard.plan.tracks[track].brake_end else 0) {
    is_braked = yard.is_braked(0)
    closings += Int(is_braked and not was_braked)
    was_braked = is_braked
    yard.run_until(yard.now + 1)
    if is_braked {
      expect yard.runs[0].moved >= aim - grip - millimetre_per_second
    }
  }

  yard.run_to_end()
  speed = yard.runs[0].coupling?.speed else panic("it has coupled")
  expect closings <= 1
  if gentlest.isqrt() <= aim * 3 / 2 { expect speed <= 2 * aim }
  expect speed * speed <= gentlest + one_tick + 3 * aim * aim
}

test "a lone wagon couples as gently as its last brake allows, never slowed below the aim" (
  seed: Int,
) {
  set_time_limit(120s)
  var rng = random.new(seed)
  for _ in 0..5 { check_last_brake(lone_yard(edit rng, 12)) }
}

test "a lone wagon is measured at its own friction or not at all, and only a stall prevents it" (
  seed: Int,
) {
  var rng = random.new(seed)
  var yard = lone_yard(edit rng, pick(edit rng, [30, 80, 200]))
  yard.run_to_end()
  measured = yard.runs[0].measured_friction else {
    expect yard.runs[0].has_stalled
    return
  }

  expect (measured - yard.wagons[0].friction).abs() <= motion.pull_of(1)
}

test "a lone wagon that's well over the figure is found stiff, however badly it rolls" (seed: Int) {
  var rng = random.new(seed)
  figure = motion.PerMille.units(rng.below(300))
  var yard = lone_yard(edit rng, pick(edit rng, [30, 80, 200]), "stiff {figure}")
  yard.run_to_end()

  (run, friction) = (yard.runs[0], motion.share_of(yard.wagons[0].friction))
  if friction >= figure + 1 { expect run.is_stiff }
  if friction <= figure - 1 and not run.has_stalled { expect not run.is_stiff }
}
