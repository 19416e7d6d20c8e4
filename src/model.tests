// A plain model of the yard, with no queues, cuts or ledger. It takes no commands from the real
// one. In every tick it works out from the track's geometry where each wagon must be, decides
// afresh about every switch, brake and push, and checks the rules.
import ./controller { SensorTime }
import ./motion
import ./outcome { StrayCause }
import ./plan { Plan }
import ./wagons { Wagon }
import ./yard { Yard }

const mm = 10_000_000
const mm_per_second = 10_000

data Body {
  front: Int = 0,
  was_at: Int = 0,  // a tick ago
  speed: Int,
  acceleration: Int = 0,
  route: List<Int> = [0],  // every track that its front has been on
  group: Int,              // the first of the wagons that it's coupled to
  bound_for: Int,
  stray_cause: StrayCause? = none,
  sensor_times: [SensorTime; 3] = [SensorTime.not_yet(); 3],
  stands_in: Int? = none,
  is_hauled: Bool = false,
  last_hauled_from: Int = -1,
  measured_friction: Int? = none,
  is_stiff: Bool = false,
  is_gone: Bool = false,
  coupled: (Int, Int)? = none,  // the tick and the speed
}

data Blades { is_right: Bool = false, settle_at: Int = 0 }

pub type Model {
  plan: Plan,
  wagons: List<Wagon>,
  now: Int = 0,
  bodies: List<Body> = [],
  blades: List<Blades>,              // for each track
  closings: List<List<(Int, Int)>>,  // likewise, when each in this pass begins and ends
  next_push_at: Int = 0,
  overfull: List<Int> = [],  // sidings, in the order that they became so
  paused_for: Int? = none,
  engine_leaves_at: Int? = none,
  pushes_again: Bool,
  places: List<Int>,  // in the list, for each of `wagons`, which has the passes one after another
  pass_start: Int = 0,
  fetching_from: Int? = none,
}

pub fn Model.new(take plan: Plan, take wagons: List<Wagon>, pushes_again: Bool) -> Model {
  blades = List.filled(plan.tracks.size, Blades {})
  closings = List.filled(plan.tracks.size, List<(Int, Int)>())
  places = List.filled_by(wagons.size, place => place)
  var model = Model { plan, wagons, blades, closings, pushes_again, places }
  model.decide()
  model
}

pub fn Model.tick(edit self) {
  @now += 1
  moving =
    List.filled_by(@bodies.size, wagon => wagon).filter(wagon => @bodies[wagon].stands_in is none)
  for wagon in moving {
    if @bodies[wagon].group == wagon { @roll(wagon) }
  }

  in_turn = moving.sorted_by(wagon => @bodies[wagon].group)
  for wagon in in_turn { @pass_marks(wagon) }
  for wagon in in_turn {
    siding = @bodies[wagon].stands_in else continue
    if siding != @bodies[wagon].bound_for { @divert(wagon, siding, :blocked(u32(siding))) }
  }

  @decide()
}

// The real yard has every wagon, switch and brake just as the model has.
pub fn Model.check_against(self, yard: Yard) {
  expect yard.now == @now and yard.runs.size == @bodies.size and yard.paused_for() == @paused_for
  for track, brake in yard.brakes { expect brake.is_closed(@now) == @is_closed(track) }
  expect yard.held_behind() == @bodies.find_last_where(body => body.holds_the_crest())
  expect yard.engine.map(visit => (visit.siding, visit.until))
    == @engine_leaves_at.map(tick => (@fetching_from else @paused_for else -1, tick))
  for track, switch in yard.switches {
    expect Blades { is_right: switch.side == :right, settle_at: switch.settles_at }
      == @blades[track]
  }

  for wagon, body in @bodies {
    run = yard.runs[wagon]
    expect run.front == body.front and run.stray_cause == body.stray_cause
    expect run.measured_friction == body.measured_friction and run.is_stiff == body.is_stiff
    expect run.coupling.map(coupling => (coupling.tick, coupling.speed)) == body.coupled
    expect yard.ledger.entries[wagon].siding == body.bound_for
  }
}

// Every wagon is where the ledger says, and is a stray if that isn't its destination.
pub fn Model.check_account(self, yard: Yard) {
  expect yard.ledger.entries.size == @wagons.size
  for wagon, entry in yard.ledger.entries {
    body = @bodies.get(wagon) else {
      expect entry.stage == :waiting and @plan.settings.engine_ticks is none
      continue
    }

    expect entry.stage == if body.is_gone { :drawn_off } else { :standing }
    expect entry.siding == body.stands_in
    expect yard.is_stray(wagon) == (body.stands_in != @wagons[wagon].destination)
    expect yard.is_stray(wagon) == (yard.runs[wagon].stray_cause is not none)
    expect yard.place_in_list(wagon) == @places[wagon]
  }

  if not @pushes_again { return }

  // Each wagon has reached its own siding just once, and none is left in another.
  var sorted = List<Int>()
  for wagon, body in @bodies {
    if @is_astray(wagon) { expect body.is_gone } else { sorted.push(@places[wagon]) }
  }

  expect sorted.sorted() == @places[..yard.names.size]
}

fn Model.is_astray(self, wagon: Int) -> Bool {
  @bodies[wagon].stands_in != @wagons[wagon].destination
}

fn Body.track(self) -> Int { @route[@route.size - 1] }

fn Body.holds_the_crest(self) -> Bool { @is_stiff and @stands_in is none }

fn Model.tail(self, wagon: Int) -> Int { @bodies[wagon].front - @wagons[wagon].length() }

fn Model.is_closed(self, track: Int) -> Bool {
  @closings[track].any(((from, until)) => from <= @now < until)
}

fn Model.next_track(self, track: Int) -> Int? {
  match @plan.tracks[track].exit {
    :buffer => none
    :onward => track + 1
    :switch(right) => if @blades[track].is_right { right } else { track + 1 }
  }
}

// The sidings that can be reached from a track, from left to right.
fn Model.sidings_below(self, track: Int) -> List<Int> {
  match @plan.tracks[track].exit {
    :buffer => [@plan.sidings.find_where(siding => siding.track == track) else panic("it's listed")]
    :onward => @sidings_below(track + 1)
    :switch(right) => @sidings_below(track + 1) + @sidings_below(right)
  }
}

// The length of the wagons before `end` that are in a siding or bound for it.
fn Model.booked(self, siding: Int, end: Int) -> Int {
  var length = 0
  for wagon, body in @bodies[..end] {
    if body.bound_for == siding and not body.is_gone { length += @wagons[wagon].length() }
  }

  length
}

fn Model.room_left(self, siding: Int) -> Int {
  @plan.sidings[siding].room - @booked(siding, @bodies.size)
}

// The tracks that a wagon has been on, and then those ahead of it as the switches now lie.
fn Model.line(self, wagon: Int) -> List<Int> {
  var line = copy @bodies[wagon].route
  while @next_track(line[line.size - 1]) is some(next) { line.push(next) }
  line
}

// The wagon whose tail is the nearest on the line ahead.
fn Model.wagon_ahead(self, wagon: Int, line: [Int]) -> Int? {
  var nearest: Int? = none
  for other, body in @bodies {
    tail = @tail(other)
    if body.is_gone or tail < @bodies[wagon].front { continue }
    under_tail = body.route.last_where(track => @plan.tracks[track].start <= tail) else 0
    if line.has(under_tail) and (nearest is not some(best) or tail < @tail(best)) {
      nearest = other
    }
  }

  nearest
}

// Whether two wagons are both on some piece of track.
fn Model.do_overlap(self, wagon: Int, other: Int) -> Bool {
  if @bodies[other].is_gone { return false }
  last_shared = @bodies[wagon].route.last_where(track => @bodies[other].route.has(track)) else 0
  end = min(@plan.tracks[last_shared].end, min(@bodies[wagon].front, @bodies[other].front))
  max(@tail(wagon), @tail(other)) < end
}

fn Model.roll(edit self, wagon: Int) {
  line = @line(wagon)
  siding = @plan.tracks[line[line.size - 1]]
  ahead = @wagon_ahead(wagon, line)
  gap = (ahead.map(other => @tail(other)) else siding.end) - @bodies[wagon].front
  expect gap >= 0
  for other in 0..wagon { expect not @do_overlap(wagon, other) }

  speed = @bodies[wagon].speed + @bodies[wagon].acceleration
  expect speed <= @plan.tracks[@bodies[wagon].track()].top_speed
  for edit body in @bodies {
    if body.group != wagon { continue }
    body.speed = speed
    body.was_at = body.front
    body.front += min(speed, gap)
    if body.front > @plan.tracks[body.track()].end { body.route.push(line[body.route.size]) }
  }

  if speed <= gap { return }
  if ahead is some(other) and @bodies[other].stands_in is none {
    @bodies[wagon].coupled = (@now, (speed - @bodies[other].speed).abs())
    group = @bodies[other].group
    for edit body in @bodies {
      if body.group == wagon { body.group = group }
    }

    joined = @bodies.filter(body => body.group == group)
    for edit body in @bodies {
      if body.group != group { continue }
      body.speed = joined.sum(each => each.speed) / joined.size
      body.is_hauled = false
    }
  } else {
    @bodies[wagon].coupled = (@now, speed)
    stands_in = if ahead is some(other) { @bodies[other].stands_in } else { siding.first_siding }
    for edit body in @bodies {
      if body.group == wagon { body.stands_in = stands_in }
    }
  }
}

// Deals with the sensors and the switch that a wagon's front has passed in this tick.
fn Model.pass_marks(edit self, wagon: Int) {
  body = copy @bodies[wagon]
  track = body.track()
  if body.route.size > 1 and body.was_at <= @plan.tracks[track].start {
    above = body.route[body.route.size - 2]
    @pass_sensors(wagon, above)

    // A stray gets the siding with the most room, or the leftmost of those.
    choices = @sidings_below(track)
    if not choices.has(body.bound_for) {
      siding = choices.sorted_by(choice => -@room_left(choice))[0]
      @divert(wagon, siding, :no_gap(u32(above)))
    }
  }

  @pass_sensors(wagon, track)
}

// The controller gets the sensors' times and the bookings, and nothing else about the wagon.
fn Model.pass_sensors(edit self, wagon: Int, track: Int) {
  if @plan.tracks[track].brake_end is none { return }
  (was_at, front) = (@bodies[wagon].was_at, @bodies[wagon].front)
  for sensor in 0..3 {
    place = @plan.tracks[track].start + sensor * 60 * mm
    if not was_at <= place < front { continue }

    @bodies[wagon].sensor_times[sensor] =
      controller.sensor_time(@now, place - was_at, front - was_at)
    if sensor < 2 { continue }

    // A wagon that was hauled beyond the first sensor isn't measured, but is braked all the same.
    reading = controller.measure(@bodies[wagon].sensor_times, @plan.tracks[track].pull)
    if @bodies[wagon].last_hauled_from <= @plan.tracks[track].start {
      @bodies[wagon].measured_friction = reading.friction
      if @plan.settings.stiff_over is some(figure) and motion.share_of(reading.friction) > figure {
        @bodies[wagon].is_stiff = true
      }
    }

    siding = @bodies[wagon].bound_for
    target = @plan.tracks[@plan.sidings[siding].track].end - @booked(siding, wagon)
    closing = controller.time_brake(@plan, track, reading, siding, target)
    @closings[track].push((@now + closing.from, @now + closing.until))
  }
}

fn Model.divert(edit self, wagon: Int, siding: Int, cause: StrayCause) {
  @bodies[wagon].bound_for = siding
  @bodies[wagon].stray_cause = @bodies[wagon].stray_cause else cause
  @overfull.push_unique(siding)
  @forget_cleared_sidings()
}

fn Model.forget_cleared_sidings(edit self) {
  @overfull = @overfull.filter(siding => {
    track = @plan.tracks[@plan.sidings[siding].track]
    @booked(siding, @bodies.size) > track.end - track.start
  })
}

fn Model.decide(edit self) {
  if @engine_leaves_at == @now {
    if @fetching_from.take() is some(siding) { @fetch_strays(siding) } else { @draw_off() }
    @engine_leaves_at = none
    @forget_cleared_sidings()
  }

  if @pushes_again
      and @engine_leaves_at is none
      and @bodies.size == @wagons.size
      and @bodies.all(body => body.stands_in is not none) {
    @end_pass()
  }

  @push_if_due()
  if @engine_leaves_at is none
      and @paused_for is not none
      and @bodies.all(body => body.stands_in is not none) {
    @engine_leaves_at = @plan.settings.engine_ticks.map(ticks => @now + ticks)
  }

  for track in 0..@plan.tracks.size {
    if @plan.tracks[track].exit is :switch(right) { @work_switch(track, right) }
  }

  for wagon in 0..@bodies.size {
    if @bodies[wagon].group == wagon and @bodies[wagon].stands_in is none { @accelerate(wagon) }
  }
}

fn Model.draw_off(edit self) {
  for edit body in @bodies {
    if body.stands_in == @paused_for { body.is_gone = true }
  }
}

// The engine visits the first siding that still holds a stray. If none does, the strays are the
// next pass, in the list's order.
fn Model.end_pass(edit self) {
  var strays = List<Int>()
  for wagon in @pass_start..@bodies.size {
    if @is_astray(wagon) { strays.push(wagon) }
  }

  @fetching_from = strays
    .filter(wagon => not @bodies[wagon].is_gone)
    .filter_map(wagon => @bodies[wagon].stands_in)
    .min()
  if @fetching_from is not none {
    @engine_leaves_at = @plan.settings.engine_ticks.map(ticks => @now + ticks)
  } else if not strays.is_empty() {
    @pass_start = @wagons.size
    for wagon in strays.sorted_by(wagon => @places[wagon]) {
      @wagons.push(@wagons[wagon])
      @places.push(@places[wagon])
    }

    for edit closings in @closings { closings.clear() }
    @next_push_at = @now
  }
}

// The siding's own wagons stay, in their order, closed up against the buffer stop.
fn Model.fetch_strays(edit self, siding: Int) {
  var route = List<Int>()
  for track in 0..@plan.tracks.size {
    if @sidings_below(track).has(siding) { route.push(track) }
  }

  var front = @plan.tracks[route[route.size - 1]].end
  for wagon, edit body in @bodies {
    if body.is_gone or body.stands_in != siding { continue }
    body.is_gone = @wagons[wagon].destination != siding
    if body.is_gone { continue }

    body.front = front
    body.route = route
    front -= @wagons[wagon].length()
  }
}

// A wagon is pushed as soon as the crest is clear, if it fits in with those that are in its siding
// or bound for it, no siding is overfull, and every stiff wagon has stopped.
fn Model.push_if_due(edit self) {
  wagon = @wagons.get(@bodies.size) else return
  if @now < @next_push_at { return }
  @paused_for = @overfull.first()
  if @paused_for is not none { return }

  for other, body in @bodies {
    if not body.is_gone and @tail(other) < 0 { return }
  }

  if wagon.length() > @room_left(wagon.destination) {
    @paused_for = wagon.destination
    return
  }

  if @bodies.any(body => body.holds_the_crest()) { return }

  speed = @plan.settings.push_speed
  @next_push_at = @now + wagon.length().ceil_div(speed)
  @bodies.push(Body { speed, group: @bodies.size, bound_for: wagon.destination })
}

// A switch is thrown in any tick in which the foremost wagon on its track needs that, and is far
// enough away.
fn Model.work_switch(edit self, track: Int, right: Int) {
  layout = @plan.tracks[track]
  toe = layout.end - 60 * mm
  var foremost: Int? = none
  for wagon, body in @bodies {
    if body.is_gone or not body.route.has(track) or @tail(wagon) >= layout.end { continue }
    if foremost is not some(other) or body.front > @bodies[other].front { foremost = wagon }
  }

  body = @bodies[foremost else return]
  if toe - body.front >= layout.top_speed * @plan.settings.throw_ticks {
    is_right = @sidings_below(right).has(body.bound_for)
    if is_right != @blades[track].is_right {
      @blades[track] = Blades { is_right, settle_at: @now + @plan.settings.throw_ticks }
    }
  }

  // A switch never moves beneath a wagon.
  if 0 < @blades[track].settle_at and @now <= @blades[track].settle_at {
    for wagon, other in @bodies {
      if other.is_gone or not other.route.has(track) { continue }
      expect other.front <= toe or @tail(wagon) >= layout.end
    }
  }
}

fn Model.accelerate(edit self, group: Int) {
  var total = 0, count = 0
  for wagon, body in @bodies {
    if body.group != group { continue }
    track = @plan.tracks[body.track()]
    is_in_brake = track.brake_end is some(end) and track.start + 120 * mm < body.front <= end
    if is_in_brake and @is_closed(body.track()) { total -= @plan.settings.grip }
    total += track.pull - @wagons[wagon].friction
    count += 1
  }

  force = total.floor_div(count)
  for edit body in @bodies {
    if body.group != group { continue }
    body.is_hauled = if body.is_hauled { force <= 0 } else { false }
    if not body.is_hauled and body.speed + force < 5 * mm_per_second {
      body.is_hauled = true
      body.speed = 30 * mm_per_second

      // Any wagon that was due has been pushed by now.
      if @plan.settings.stiff_over is not none and body.measured_friction is none {
        body.is_stiff = true
      }
    }

    if body.is_hauled { body.last_hauled_from = body.front }
    body.acceleration = if body.is_hauled { 0 } else { force }
  }
}
