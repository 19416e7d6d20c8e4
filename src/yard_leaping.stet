// In nearly all ticks, nothing happens but steady motion. A stretch of those is worked out in one
// leap, with exactly the result of taking them one at a time, so a run costs a few dozen ticks for
// each wagon and not thousands.
//
// Whatever `tick` can respond to has to limit `quiet_ticks`.
part of yard

// A leap is cut short here so that the sums about it fit in 64 bits.
const longest_leap = 1_000_000

// How many ticks will surely pass, up to `most`, before one in which something happens.
fn Yard.quiet_ticks(self, most: Int) -> Int {
  var ticks = most
  if @now < @next_push_at { ticks = min(ticks, @ticks_before(@next_push_at)) }
  if @engine is some(visit) { ticks = min(ticks, @ticks_before(visit.until)) }
  for cut in @rolling { ticks = @quiet_ticks_of(cut, ticks) }
  ticks
}

fn Yard.ticks_before(self, tick: Int) -> Int { tick - @now - 1 }

fn Yard.quiet_ticks_of(self, cut: Cut, most: Int) -> Int {
  var ticks = most, distance = motion.max_distance
  for wagon in cut.wagons {
    distance = min(distance, @quiet_distance(wagon))
    if @is_braked(wagon) {
      ticks = min(ticks, @ticks_before(@brakes_open_at[@runs[wagon].track]))
    }
  }

  // A stall is noticed in the tick before it would happen.
  if cut.acceleration < 0 {
    ticks = min(ticks, (cut.speed - stall_speed) / -cut.acceleration - 1)
  }

  ticks = at_most(ticks, distance, cut.speed, cut.acceleration)

  obstacle = @obstacle(cut.leader) else return ticks
  gap = @position_of(obstacle) - @runs[cut.leader].front
  if obstacle is :wagon(wagon) and @cut_of(wagon) is some(index) {
    ahead = @rolling[index]
    return at_most(ticks, gap, cut.speed - ahead.speed, cut.acceleration - ahead.acceleration)
  }

  at_most(ticks, gap, cut.speed, cut.acceleration)
}

// Cuts `ticks` down, if need be, so that this motion stays within `distance`.
fn at_most(ticks: Int, distance: Int, speed: Int, acceleration: Int) -> Int {
  // Most wagons are nowhere near, and this test saves them a square root.
  if ticks * (speed + max(acceleration, 0) * ticks) <= distance { return ticks }
  min(ticks, motion.ticks_within(distance, speed, acceleration) else ticks)
}

// How far a wagon can go before its front or its tail passes anything that matters.
fn Yard.quiet_distance(self, wagon: Int) -> Int {
  run = @runs[wagon]
  track = @plan.tracks[run.track]
  var mark = track.end
  if @switches[run.track].is_moving(@now) { mark = track.toe() }
  if track.brake_end is some(brake_end) and run.front <= brake_end {
    sensor = track.start + (run.front - track.start).round_up(sensor_spacing)
    mark = min(mark, if sensor <= track.brake_start() { sensor } else { brake_end })
  }

  // A tail counts as past the crest, or the end of a track, as soon as it's level with it.
  tail = @tail(wagon)
  tail_mark = if tail < 0 { 0 } else { @plan.tracks[run.tail_track].end }
  min(mark - run.front, tail_mark - tail - 1)
}

fn Yard.leap(edit self, ticks: Int) {
  require ticks >= 0

  @now += ticks
  for edit cut in @rolling {
    distance = motion.travel(cut.speed, cut.acceleration, ticks)
    cut.speed += cut.acceleration * ticks
    for wagon in cut.wagons { @runs[wagon].front += distance }
  }
}
