// In nearly all ticks, nothing happens but steady motion. A stretch of those is worked out in one
// leap, with exactly the result of taking them one at a time, so a run costs a few dozen ticks for
// each wagon and not thousands.
//
// Whatever `tick` can respond to has to limit `quiet_ticks`.
part of yard

// A leap is cut short here so that the sums about it fit in 64 bits.
const longest_leap = 1_000_000

// How many ticks will surely pass, up to `most`, before one in which something happens.
fn Yard.quiet_ticks(self, most: Int) -> Int {
  claim result <= most
  claim if @now < @next_push_at { @now + result < @next_push_at }
  claim if @engine is some(visit) { @now + result < visit.until }
  claim every cut in @rolling { @rolls_quietly(cut, result) }

  var ticks = most
  if @now < @next_push_at { ticks = min(ticks, @ticks_before(@next_push_at)) }
  if @engine is some(visit) { ticks = min(ticks, @ticks_before(visit.until)) }
  for cut in @rolling { ticks = @quiet_ticks_of(cut, ticks) }

  ticks
}

// Whether a cut goes this many ticks without stalling, being caught or let go by a brake, passing a
// mark or hitting what's ahead of it.
spec fn Yard.rolls_quietly(self, cut: Cut, ticks: Int) -> Bool {
  every tick in 1..=ticks {
    (cut.acceleration >= 0 or cut.speed + cut.acceleration * (tick + 1) >= stall_speed)
      and @passes_nothing(cut, tick)
      and @hits_nothing(cut, tick)
  }
}

spec fn Yard.passes_nothing(self, cut: Cut, ticks: Int) -> Bool {
  every wagon in cut.wagons {
    (if @quiet_distance(wagon) returns distance {
      stepped(cut.speed, cut.acceleration, ticks) <= distance
    }) and (if @brake_changes_on(wagon) returns some(tick) { @now + ticks < tick })
  }
}

spec fn Yard.hits_nothing(self, cut: Cut, ticks: Int) -> Bool {
  if @headway(cut) returns some(ahead) {
    stepped(cut.speed, cut.acceleration, ticks)
      <= ahead.gap + stepped(ahead.speed, ahead.acceleration, ticks)
  }
}

fn Yard.ticks_before(self, tick: Int) -> Int { tick - @now - 1 }

fn Yard.quiet_ticks_of(self, cut: Cut, most: Int) -> Int {
  claim result <= most and @rolls_quietly(cut, result)

  var ticks = most, distance = motion.max_distance
  for index, wagon in cut.wagons {
    invariant ticks <= most
    invariant every earlier in cut.wagons[..index] {
      (if @quiet_distance(earlier) returns quiet { distance <= quiet })
        and (if @brake_changes_on(earlier) returns some(tick) { @now + ticks < tick })
    }

    distance = min(distance, @quiet_distance(wagon))
    if @brake_changes_on(wagon) is some(tick) { ticks = min(ticks, @ticks_before(tick)) }
  }

  // A stall is noticed in the tick before it would happen.
  if cut.acceleration < 0 {
    ticks = min(ticks, (cut.speed - stall_speed) / -cut.acceleration - 1)
  }

  ticks = at_most(ticks, distance, cut.speed, cut.acceleration)

  ahead = @headway(cut) else return ticks
  at_most(ticks, ahead.gap, cut.speed - ahead.speed, cut.acceleration - ahead.acceleration)
}

// When the brake that a wagon is in may next close or open.
fn Yard.brake_changes_on(self, wagon: Int) -> Int? {
  if @is_in_brake(wagon) { @brakes[@runs[wagon].track].next_change(@now) } else { none }
}

// How far off the thing ahead of a cut is, and how that's moving.
data Headway { gap: Int, speed: Int = 0, acceleration: Int = 0 }

fn Yard.headway(self, cut: Cut) -> Headway? {
  obstacle = try @obstacle(cut.leader)
  gap = @position_of(obstacle) - @runs[cut.leader].front
  if obstacle is :wagon(wagon) and @cut_of(wagon) is some(index) {
    return Headway { gap, speed: @rolling[index].speed, acceleration: @rolling[index].acceleration }
  }

  Headway { gap }
}

// Cuts `ticks` down, if need be, so that this motion stays within `distance`.
fn at_most(ticks: Int, distance: motion.Distance, speed: Int, acceleration: Int) -> Int {
  claim result <= ticks
  claim every tick in 0..=result { stepped(speed, acceleration, tick) <= distance }

  // Most wagons are nowhere near, and this test saves them a square root.
  if ticks * (speed + max(acceleration, 0) * ticks) <= distance { return ticks }
  min(ticks, motion.ticks_within(distance, speed, acceleration) else ticks)
}

// How far a wagon can go before its front or its tail passes anything that matters.
fn Yard.quiet_distance(self, wagon: Int) -> Int {
  spec front = @runs[wagon].front
  spec under = @plan.tracks[@runs[wagon].track]
  claim front + result <= under.end
  claim if @switches[@runs[wagon].track].is_moving(@now) { front + result <= under.toe() }
  claim if under.brake_end is some(end)
      and under.start <= front <= end
      and under.brake_start() <= end {
    front + result <= end and every sensor in 0..3 {
      not front <= under.start + sensor * sensor_spacing < front + result
    }
  }

  claim @tail(wagon) + result
    < if @tail(wagon) < 0 { 0 } else { @plan.tracks[@runs[wagon].tail_track].end }

  run = @runs[wagon]
  track = @plan.tracks[run.track]
  var mark = track.end
  if @switches[run.track].is_moving(@now) { mark = track.toe() }
  if track.brake_end is some(brake_end) and run.front <= brake_end {
    sensor = track.start + (run.front - track.start).round_up(sensor_spacing)
    mark = min(mark, if sensor <= track.brake_start() { sensor } else { brake_end })
  }

  // A tail counts as past the crest, or the end of a track, as soon as it's level with it.
  tail = @tail(wagon)
  tail_mark = if tail < 0 { 0 } else { @plan.tracks[run.tail_track].end }
  min(mark - run.front, tail_mark - tail - 1)
}

spec fn carried(cuts: [Cut], wagon: Int, ticks: Int) -> Int {
  cuts.sum(cut => cut.wagons.count_of(wagon) * stepped(cut.speed, cut.acceleration, ticks))
}

fn Yard.leap(edit self, ticks: Int) {
  require ticks >= 0
  claim @now == old @now + ticks and @rolling.size == (old @rolling).size
  claim every index, cut in old @rolling {
    @rolling[index] == Cut { ..cut, speed: @rolling[index].speed }
      and @rolling[index].speed == cut.speed + cut.acceleration * ticks
  }

  // A wagon moves just as far as its cut would, a tick at a time.
  claim @runs.size == (old @runs).size
  claim every wagon, run in old @runs {
    @runs[wagon].front == run.front + carried(old @rolling, wagon, ticks)
  }

  @now += ticks
  for edit cut in @rolling {
    invariant @runs.size == (old @runs).size

    distance = motion.travel(cut.speed, cut.acceleration, ticks)
    cut.speed += cut.acceleration * ticks
    spec before = @runs
    for place, wagon in cut.wagons {
      invariant every other, run in before {
        @runs[other].front == run.front + cut.wagons[..place].count_of(other) * distance
      }

      @runs[wagon].front += distance
    }
  }
}
