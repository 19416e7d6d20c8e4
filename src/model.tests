// A plain model of the yard's physics, with no queues, cuts or bookings. It's given the commands
// that the real yard issues, works out from the track's geometry where every wagon must then be,
// and checks the rules in every tick.
import random
import ./outcome { Arrival, Outcome, Stray }
import ./plan { Plan }
import ./train
import ./wagons { Wagons }
import ./yard { Yard }

const mm = 10_000_000
const mm_per_second = 10_000

data Body {
  front: Int = 0,
  speed: Int,
  acceleration: Int = 0,
  route: List<Int> = [0],  // every track that its front has been on
  group: Int,              // the first of the wagons that it's coupled to
  stands_in: Int? = none,
  is_hauled: Bool = false,
  is_gone: Bool = false,
  coupled: (Int, Int)? = none,  // the tick and the speed
}

pub type Model { bodies: List<Body>, is_right: List<Bool>, engine_siding: Int? }

pub fn Model.new(yard: Yard) -> Model {
  var model = Model { bodies: [], is_right: yard.plan.tracks.map(_ => false), engine_siding: none }
  model.obey(yard)
  model
}

// Follows the real yard through the tick that it has just made.
pub fn Model.follow(edit self, yard: Yard) {
  for wagon in 0..@bodies.size {
    if @bodies[wagon].group == wagon and @bodies[wagon].stands_in is none { @roll(yard, wagon) }
  }

  @obey(yard)
  for wagon, body in @bodies {
    expect yard.runs[wagon].front == body.front
    expect yard.runs[wagon].coupling.map(coupling => (coupling.tick, coupling.speed))
      == body.coupled
  }
}

// Every wagon is where the ledger says, and is a stray if that isn't its destination.
pub fn Model.check_account(self, yard: Yard) {
  expect yard.ledger.entries.size == yard.wagons.size
  for wagon, entry in yard.ledger.entries {
    body = @bodies.get(wagon) else {
      expect entry.stage == :waiting and yard.plan.settings.engine_ticks is none
      continue
    }

    expect entry.stage == if body.is_gone { :drawn_off } else { :standing }
    expect entry.siding == body.stands_in
    expect yard.is_stray(wagon) == (body.stands_in != yard.wagons[wagon].destination)
    expect yard.is_stray(wagon) == (yard.runs[wagon].stray_cause is not none)
  }
}

fn Model.next_track(self, plan: Plan, track: Int) -> Int? {
  match plan.tracks[track].exit {
    :buffer => none
    :onward => track + 1
    :switch(right) => if @is_right[track] { right } else { track + 1 }
  }
}

fn Model.tail(self, yard: Yard, wagon: Int) -> Int {
  @bodies[wagon].front - yard.wagons[wagon].length()
}

// The tracks that a wagon has been on, and then those ahead of it as the switches now lie.
fn Model.line(self, plan: Plan, wagon: Int) -> List<Int> {
  var line = copy @bodies[wagon].route
  while @next_track(plan, line[line.size - 1]) is some(next) { line.push(next) }
  line
}

// The wagon whose tail is the nearest on the line ahead.
fn Model.wagon_ahead(self, yard: Yard, wagon: Int, line: [Int]) -> Int? {
  var nearest: Int? = none
  for other, body in @bodies {
    tail = @tail(yard, other)
    if body.is_gone or tail < @bodies[wagon].front { continue }
    under_tail = body.route.last_where(track => yard.plan.tracks[track].start <= tail) else 0
    if line.has(under_tail) and (nearest is not some(best) or tail < @tail(yard, best)) {
      nearest = other
    }
  }

  nearest
}

// Whether two wagons are both on some piece of track.
fn Model.do_overlap(self, yard: Yard, wagon: Int, other: Int) -> Bool {
  if @bodies[other].is_gone { return false }
  last_shared = @bodies[wagon].route.last_where(track => @bodies[other].route.has(track)) else 0
  end = min(yard.plan.tracks[last_shared].end, min(@bodies[wagon].front, @bodies[other].front))
  max(@tail(yard, wagon), @tail(yard, other)) < end
}

fn Model.roll(edit self, yard: Yard, wagon: Int) {
  line = @line(yard.plan, wagon)
  siding = yard.plan.tracks[line[line.size - 1]]
  ahead = @wagon_ahead(yard, wagon, line)
  gap = (ahead.map(other => @tail(yard, other)) else siding.end) - @bodies[wagon].front
  expect gap >= 0
  for other in 0..wagon { expect not @do_overlap(yard, wagon, other) }

  speed = @bodies[wagon].speed + @bodies[wagon].acceleration
  for edit body in @bodies {
    if body.group != wagon { continue }
    body.speed = speed
    body.front += min(speed, gap)
    if body.front > yard.plan.tracks[body.route[body.route.size - 1]].end {
      body.route.push(line[body.route.size])
    }
  }

  if speed <= gap { return }
  if ahead is some(other) and @bodies[other].stands_in is none {
    @bodies[wagon].coupled = (yard.now, (speed - @bodies[other].speed).abs())
    group = @bodies[other].group
    for edit body in @bodies {
      if body.group == wagon { body.group = group }
    }

    joined = @bodies.filter(body => body.group == group)
    for edit body in @bodies {
      if body.group != group { continue }
      body.speed = joined.sum(each => each.speed) / joined.size
      body.is_hauled = false
    }
  } else {
    @bodies[wagon].coupled = (yard.now, speed)
    stands_in = if ahead is some(other) { @bodies[other].stands_in } else { siding.first_siding }
    for edit body in @bodies {
      if body.group == wagon { body.stands_in = stands_in }
    }
  }
}

fn Model.obey(edit self, yard: Yard) {
  if @engine_siding is some(siding) and (yard.engine is not some(visit) or visit.from == yard.now) {
    expect @bodies.all(body => body.stands_in is not none)
    for edit body in @bodies {
      if body.stands_in == siding { body.is_gone = true }
    }
  }

  @engine_siding = yard.engine?.siding
  if yard.runs.size > @bodies.size { @push(yard) }
  @obey_switches(yard)
  for wagon in 0..@bodies.size {
    if @bodies[wagon].group == wagon and @bodies[wagon].stands_in is none {
      @accelerate(yard, wagon)
    }
  }
}

// A switch never moves beneath a wagon.
fn Model.obey_switches(edit self, yard: Yard) {
  for track, switch in yard.switches {
    is_right = switch.side == :right
    if is_right != @is_right[track] {
      expect switch.settles_at == yard.now + yard.plan.settings.throw_ticks
    }

    @is_right[track] = is_right
    if yard.now > switch.settles_at or switch.settles_at == 0 { continue }

    end = yard.plan.tracks[track].end
    for wagon, body in @bodies {
      if body.is_gone or not body.route.has(track) { continue }
      expect body.front <= end - 60 * mm or @tail(yard, wagon) >= end
    }
  }
}

// A wagon is only pushed if it fits in with those that are in its siding or bound for it.
fn Model.push(edit self, yard: Yard) {
  wagon = yard.wagons[@bodies.size]
  var needed = wagon.length()
  for other, body in @bodies {
    if body.is_gone { continue }
    expect @tail(yard, other) >= 0
    siding = body.stands_in else yard.ledger.entries[other].siding
    if siding == wagon.destination { needed += yard.wagons[other].length() }
  }

  expect needed <= yard.plan.sidings[wagon.destination].room
  @bodies.push(Body { speed: yard.plan.settings.push_speed, group: @bodies.size })
}

fn Model.accelerate(edit self, yard: Yard, group: Int) {
  var total = 0, count = 0
  for wagon, body in @bodies {
    if body.group != group { continue }
    index = body.route[body.route.size - 1]
    track = yard.plan.tracks[index]
    is_in_brake = track.brake_end is some(end) and track.start + 120 * mm < body.front <= end
    if is_in_brake and yard.now < yard.brakes_open_at[index] { total -= yard.plan.settings.grip }
    total += track.pull - yard.wagons[wagon].friction
    count += 1
  }

  force = total.floor_div(count)
  for edit body in @bodies {
    if body.group != group { continue }
    body.is_hauled = if body.is_hauled { force <= 0 } else { false }
    if not body.is_hauled and body.speed + force < 5 * mm_per_second {
      body.is_hauled = true
      body.speed = 30 * mm_per_second
    }

    body.acceleration = if body.is_hauled { 0 } else { force }
  }
}

// What a finished yard has come to.
pub fn outcome_of(yard: Yard) -> Outcome {
  var total = Outcome {
    ..Outcome(yard.plan.sidings.size),
    pushed: yard.runs.size,
    ticks: yard.now,
    pauses: yard.pauses.size,
    paused_ticks: yard.pauses.sum(pause => (pause.until else pause.from) - pause.from),
    paused_for: yard.paused_for(),
  }

  for wagon, run in yard.runs {
    coupling = run.coupling else panic("every wagon has coupled by the end")
    var arrival = Arrival()
    arrival.couple(wagon, coupling.against, coupling.speed, coupling.is_on_the_move)
    if run.measured_friction is some(friction) { arrival.measure(friction) }
    if run.has_stalled { arrival.stall() }
    total.arrivals.extend([arrival])
    total.count_coupling(arrival)

    entry = yard.ledger.entries[wagon]
    if entry.stage == :drawn_off { total.drawn_off[entry.siding] += 1 }
    if entry.stage == :standing { total.standing[entry.siding] += 1 }
    if run.stray_cause is some(cause) {
      total.strays.push(Stray { wagon, siding: u32(entry.siding), cause })
    }
  }

  total
}

// A small yard in which much goes wrong: short sidings, fast pushing, and a wide range of friction.
pub fn rough_yard(seed: Int, wagon_count: Int) -> Yard {
  var rng = random.new(seed)
  var text = "push {pick(edit rng, [60, 200, 500, 2000])}\nthrow {pick(edit rng, [1, 30, 80])}\n"
  text.add("grip {pick(edit rng, [20, 150, 500])}\naim {pick(edit rng, [10, 50, 200])}\n")
  if rng.below(4) > 0 { text.add("engine 1\n") }
  add_track(edit rng, edit text, "t", rng.below(4))

  layout = plan.parse(text)
  var rough = train.make_up(wagon_count, seed, layout)
  var wagons = rough.wagons.list()
  for edit wagon in wagons {
    wagon.friction = u16(pick(edit rng, [0, 0, 500, 500, 900, 3000, 8000]))
    wagon.length_mm =
      u16(min(pick(edit rng, [20, 100, 100, 400]), layout.sidings[wagon.destination].room / mm))
  }

  rough.wagons = Wagons.of(wagons)
  Yard(layout, rough)
}

fn pick(edit rng: random.Rng, choices: [Int]) -> Int { choices[rng.below(choices.size)] }

fn add_track(edit rng: random.Rng, edit text: Text, name: Str, depth: Int) {
  fall = pick(edit rng, [0, 5, 30, 60, 200])
  brake = if rng.below(3) == 0 { "brake {pick(edit rng, [1, 80])}" } else { "" }
  if depth == 0 {
    length = if brake.is_empty() { pick(edit rng, [100, 200, 500]) } else { 400 }
    text.add("siding {name} length {length} fall {fall} {brake}\n")
  } else if rng.below(5) == 0 {
    text.add(
      "track {name} length {if brake.is_empty() { 100 } else { 201 }} fall {fall} {brake} to {name}o\n"
    )
    add_track(edit rng, edit text, "{name}o", depth - 1)
  } else {
    text.add("track {name} length 300 fall {fall} {brake} to {name}l {name}r\n")
    add_track(edit rng, edit text, "{name}l", depth - 1)
    add_track(edit rng, edit text, "{name}r", rng.below(depth))
  }
}
