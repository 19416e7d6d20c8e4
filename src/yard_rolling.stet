// How cuts roll, couple and stop. Every wagon weighs the same, and the slope acts at its front.
part of yard

// The nearest thing in front of a wagon: another's tail, or a siding's buffer stop.
type Obstacle = wagon(Int) | buffer(siding: Int)

fn Yard.work_out_forces(edit self) {
  for index in 0..@rolling.size {
    wagons = @rolling[index].wagons[..]
    force = wagons.sum(wagon => @force_on(wagon)).floor_div(wagons.size)

    edit cut = @rolling[index]
    if force > 0 { cut.is_hauled = false }
    if not cut.is_hauled and cut.speed + force < stall_speed {
      cut.is_hauled = true
      cut.speed = haul_speed
      for wagon in cut.wagons { @runs[wagon].stall(@plan.settings) }
    }

    cut.acceleration = if cut.is_hauled { 0 } else { force }
    if not cut.is_hauled { continue }
    for wagon in cut.wagons { @runs[wagon].was_hauled = true }
  }
}

// This comes after the tick's push, so a wagon that's due in the same tick isn't held.
fn Run.stall(edit self, settings: Settings) {
  @has_stalled = true
  if controller.is_stiff_at_stall(@measured_friction is not none, settings) { @is_stiff = true }
}

fn Yard.force_on(self, wagon: Int) -> Int {
  braking = if @is_braked(wagon) { @plan.settings.grip } else { 0 }
  @plan.tracks[@runs[wagon].track].pull - @wagons[wagon].friction - braking
}

// No wagon can pass a whole track in a tick, so it's enough to look as far as the next one.
fn Yard.obstacle(self, wagon: Int) -> Obstacle? {
  run = @runs[wagon]
  if run.ahead is some(ahead) and @queues[run.track][0] != wagon { return :wagon(ahead) }

  var track = run.track
  if @plan.tracks[track].exit is not :buffer {
    track = @plan.branch(track, @switches[track].side)
    if @queues[track].last() is some(last) { return :wagon(last) }
  }

  if @plan.tracks[track].exit is :buffer { :buffer(@plan.tracks[track].first_siding) } else { none }
}

fn Yard.position_of(self, obstacle: Obstacle) -> Int {
  match obstacle {
    :wagon(wagon) => @tail(wagon)
    :buffer(siding) => @plan.tracks[@plan.sidings[siding].track].end
  }
}

// The place in `rolling` of a wagon's cut, or none if it's standing.
fn Yard.cut_of(self, wagon: Int) -> Int? {
  if @ledger.entries[wagon].stage != :rolling { return none }
  leader = @runs[wagon].leader
  @rolling.partition_point(cut => cut.leader < leader)
}

fn Yard.move_cut(edit self, index: Int) {
  @rolling[index].speed += @rolling[index].acceleration
  speed = @rolling[index].speed
  leader = @rolling[index].leader
  if @obstacle(leader) is some(obstacle) {
    gap = @position_of(obstacle) - @runs[leader].front
    if gap < speed {
      @shift(index, gap)
      return @couple(index, obstacle)
    }
  }

  @shift(index, speed)
}

fn Yard.shift(edit self, index: Int, distance: Int) {
  require distance >= 0

  for wagon in @rolling[index].wagons {
    @runs[wagon].front += distance
    @runs[wagon].moved = distance
  }
}

fn Yard.couple(edit self, index: Int, obstacle: Obstacle) {
  match obstacle {
    :buffer(siding) => @stop_cut(index, siding, none)
    :wagon(wagon) => {
      ahead = @cut_of(wagon) else return @stop_cut(index, @ledger.entries[wagon].siding, wagon)
      if @rolling[ahead].stops_in is some(siding) { return @stop_cut(index, siding, wagon) }
      @join_cuts(ahead, index, wagon)
    }
  }
}

fn Yard.stop_cut(edit self, index: Int, siding: Int, against: Int?) {
  edit cut = @rolling[index]
  cut.stops_in = siding
  @runs[cut.leader].coupling = Coupling {
    tick: @now,
    speed: cut.speed,
    against,
    is_on_the_move: false,
  }
}

// The two cuts go on as one, with the momentum of both.
fn Yard.join_cuts(edit self, ahead: Int, behind: Int, against: Int) {
  joining = replace(edit @rolling[behind].wagons, [])
  joining_speed = @rolling[behind].speed
  edit cut = @rolling[ahead]

  // The cut ahead can be the faster one, if it too has been held up in this tick.
  speed = (joining_speed - cut.speed).abs()
  @runs[joining[0]].coupling = Coupling { tick: @now, speed, against, is_on_the_move: true }

  momentum = cut.speed * cut.wagons.size + joining_speed * joining.size
  for wagon in joining { @runs[wagon].leader = cut.leader }
  cut.wagons.append(joining)
  cut.speed = momentum / cut.wagons.size
  cut.is_hauled = false
}

// Forgets the cuts that have stopped or joined another.
fn Yard.retire_cuts(edit self) {
  for index in 0..@rolling.size {
    siding = @rolling[index].stops_in else continue
    for wagon in replace(edit @rolling[index].wagons, []) {
      // An overfull siding's wagons stand on the way to other sidings too.
      if @ledger.entries[wagon].siding != siding { @divert(wagon, siding, :blocked(u32(siding))) }
      @ledger.stand(wagon)
    }
  }

  @rolling.retain(cut => not cut.wagons.is_empty())
}
