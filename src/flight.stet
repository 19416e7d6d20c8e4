// A wagon's whole run from the crest to its place in a siding, if it meets no other on the way.
//
// Each leg of a run has to wait for a square root from the one before. So many runs are charted
// together, a stage at a time, and the processor works on several of them at once.
import ./brake { Closing }
import ./controller { KnownClosing, Reading }
import ./course { Course }
import ./motion { longest_roll, millimetre, stepped, travel }
import ./plan { Plan, Settings, sensor_spacing, shortest_wagon_mm, stall_speed }
import ./route { Stretch, too_fast }
import ./timetable { Lookup }

// A stretch takes one leg, or up to four if it has a brake, and two more mark the end.
const most_legs = 20

// A flight's brake is always open again by the time that its front is this far beyond it.
const brake_overrun = 10 * millimetre

// A wagon at the greatest acceleration is past that overrun in under half this many ticks. So this
// limit rules out no more, and just keeps the sum for the overrun from overflowing.
const longest_overrun = 100

// The tick of the leg that follows the end of a flight. Unlike `never_reached`, it fits in a leg.
const never_begins = 1 << 30

// The controller's `Decision`, in a form that keeps a leg small.
pub data PackedDecision {
  is_stiff: Bool,
  measured_friction: u16,
  closing_from: i32,
  closing_until: i32,
}

pub inline fn PackedDecision.closing(self) -> Closing {
  Closing { from: @closing_from, until: @closing_until }
}

// Steady acceleration from the tick `at`, which counts from the start of the flight.
pub data Leg {
  position: Int = 0,
  at: i32 = 0,
  speed: i32 = 0,
  acceleration: i32 = 0,
  stretch: u8 = 0,
  decision: PackedDecision? = none,  // if the leg begins at a brake's last sensor
  needs_clear_mm: i32 = -1,  // by default, any wagon that has been pushed is far enough ahead
}

// The front of the wagon ahead has to be beyond this as the leg begins.
pub inline fn Leg.needs_clear(self) -> Int { Int(@needs_clear_mm) * millimetre }

pub inline fn Leg.course(self) -> Course {
  Course { at: @at, position: @position, speed: @speed, acceleration: @acceleration }
}

// The legs of something that isn't known to move.
pub fn standing_at(position: Int) -> [Leg; 2] { [Leg { position }, Leg { at: never_begins }] }

// What was overwritten when a flight was cut short.
pub data Uncut { leg_count: Int = 0, comes_to_rest: Bool = false, legs: [Leg; 2] = [Leg {}; 2] }

pub data Flight {
  siding: Int = 0,
  friction: Int = 0,
  resting_place: Int = 0,
  // After the last leg there's one that stays where the flight ends, and one that never begins.
  legs: [Leg; most_legs] = [Leg {}; most_legs],
  leg_count: Int = 0,
  // If it doesn't come to rest, it ends at something that it takes events to follow.
  comes_to_rest: Bool = false,
  measured_friction: Int? = none,  // at its last brake
  uncut: Uncut = Uncut {},
  // These are only used while it's charted.
  is_charted: Bool = false,
  course: Course = Course { at: 0, position: 0 },
  stretch: Int = 0,
  is_at_brake: Bool = false,
  reading: Reading = Reading.not_yet(),
  closing: Closing? = none,  // if that's already decided for the next brake
  lookup: Lookup? = none,    // while the timetable is part of the way through it
}

// The route to each siding, or an empty one if flights can't go there.
pub fn routes_of(plan: Plan) -> List<List<Stretch>> {
  var routes = route.routes_of(plan, most_legs)
  for siding, edit stretches in routes {
    // No tick may take a wagon past two things, or further than its own length.
    one_tick = shortest_wagon_mm * millimetre
    is_simple = plan.tracks[plan.sidings[siding].track].top_speed < one_tick
      and stretches.all(
        stretch => not stretch.has_brake()
          or (stretch.start > 0 and stretch.end - stretch.brake_end >= one_tick)
      )
      and stretches.size + 3 * stretches.count(stretch => stretch.has_brake()) + 2 <= most_legs
    if not is_simple { stretches.clear() }
  }

  routes
}

// Readies a flight to be charted from its push.
pub inline fn Flight.begin_at_crest(edit self, settings: Settings) {
  @begin(Course { at: 0, position: 0, speed: settings.push_speed }, 0)
}

// The same, from the tick in which it has entered a track of this stretch.
pub inline fn Flight.begin(edit self, course: Course, stretch: Int) {
  @leg_count = 0
  @measured_friction = none
  @resume(course, stretch, none)
}

inline fn Flight.resume(edit self, course: Course, stretch: Int, closing: Closing?) {
  @course = course
  @stretch = stretch
  @closing = closing
  @is_charted = false
  @comes_to_rest = false
}

// Readies it to be charted again from the stretch that it's on in this tick. A brake that was set
// in or before the tick `decided` stays as it was set.
pub fn Flight.rewind(edit self, tick: Int, decided: Int) {
  last = @leg_at(tick)
  stretch = @legs[last].stretch
  var first = last, closing: Closing? = none
  loop {
    leg = @legs[first]
    if leg.decision is some(decision) and leg.at <= decided { closing = decision.closing() }
    if first == 0 or @legs[first - 1].stretch != stretch { break }
    first -= 1
  }

  @leg_count = first
  @resume(@legs[first].course(), stretch, closing)
}

// The last leg that has begun by this tick.
pub inline fn Flight.leg_at(self, tick: Int) -> Int {
  var leg = 0
  while leg + 1 < @leg_count and @legs[leg + 1].at <= tick { leg += 1 }
  leg
}

pub inline fn Flight.last_tick(self) -> Int { @legs[@leg_count].at }

pub inline fn Flight.position_at(self, tick: Int) -> Int {
  if tick >= @last_tick() { return @legs[@leg_count].position }
  @legs[@leg_at(tick)].course().position_at(tick)
}

// How fast it's going as it comes to rest.
pub inline fn Flight.last_speed(self) -> Int {
  @legs[@leg_count - 1].course().speed_at(@last_tick())
}

// The first tick in which the controller finds it stiff.
pub inline fn Flight.found_stiff_at(self) -> Int? {
  @legs[..@leg_count].first_where(leg => leg.decision?.is_stiff == true).map(leg => Int(leg.at))
}

// Ends it in this tick, which its legs have to cover.
pub fn Flight.cut_short(edit self, tick: Int) {
  last = @leg_at(tick)
  @uncut = Uncut {
    leg_count: @leg_count,
    comes_to_rest: @comes_to_rest,
    legs: [@legs[last + 1], @legs[last + 2]],
  }

  @leg_count = last + 1
  @comes_to_rest = false
  @finish(tick, @legs[last].course().position_at(tick))
}

// Undoes the last `cut_short`.
pub fn Flight.restore(edit self) {
  @legs[@leg_count..@leg_count + 2].copy_from(@uncut.legs)
  @leg_count = @uncut.leg_count
  @comes_to_rest = @uncut.comes_to_rest
}

inline fn Flight.finish(edit self, tick: Int, position: Int) {
  @legs[@leg_count] = Leg { at: i32(tick), position }
  @legs[@leg_count + 1].at = never_begins
  @is_charted = true
}

// Charts flights that are ready to be, each for as far as it can go.
pub fn chart(edit flights: [Flight], routes: [List<Stretch>], settings: Settings) {
  var has_more = true
  while has_more {
    var has_brakes = false
    for edit flight in flights {
      if flight.is_charted { continue }
      if not flight.is_at_brake { flight.pass_sensors(routes[flight.siding][flight.stretch]) }
      has_brakes = has_brakes | flight.is_at_brake
    }

    if has_brakes {
      for edit flight in flights {
        if flight.is_at_brake { flight.pass_brake(routes[flight.siding], settings) }
      }
    }

    has_more = false
    for edit flight in flights {
      if flight.is_charted { continue }
      flight.roll_out(routes[flight.siding])
      has_more = has_more or not flight.is_charted
    }
  }
}

// Charts one flight only until it's at a brake, or has ended.
pub fn Flight.chart_to_brake(edit self, route: [Stretch]) {
  while not @is_charted {
    @pass_sensors(route[@stretch])
    if @is_at_brake or @is_charted { return }
    @roll_out(route)
  }
}

pub fn Flight.chart_to_next_brake(edit self, route: [Stretch], settings: Settings) {
  @pass_brake(route, settings)
  if not @is_charted { @roll_out(route) }
  @chart_to_brake(route)
}

inline fn Flight.add_leg(edit self) {
  @legs[@leg_count] = Leg {
    at: i32(@course.at),
    position: @course.position,
    speed: i32(@course.speed),
    acceleration: i32(@course.acceleration),
    stretch: u8(@stretch),
  }

  @leg_count += 1
}

inline fn Flight.give_up(edit self) { @finish(@course.at, @course.position) }

inline fn Flight.pass_sensors(edit self, stretch: Stretch) {
  claim before controller.measure(_, pull) { pull == stretch.pull }

  @course.acceleration = stretch.pull - @friction
  if not stretch.has_brake() or @course.position > stretch.brake_start() { return }

  @add_leg()
  second = stretch.start + sensor_spacing
  (some(at_second), some(at_third)) =
    (passing(@course, second), passing(@course, stretch.brake_start())) else return @give_up()
  times = [
    @course.time_at(stretch.start),
    at_second.time_at(second),
    at_third.time_at(stretch.brake_start()),
  ]
  @reading = controller.measure(times, stretch.pull)
  @course = at_third
  @is_at_brake = true
}

// When the controller closes the brake that a flight is at.
pub inline fn Flight.time_brake(self, route: [Stretch], settings: Settings) -> KnownClosing {
  controller.time_brake_quickly(route[@stretch..], settings, @reading, @resting_place)
}

// Given the same reading, nothing about a flight's friction or its true motion changes the closing.
pub proof fn friction_is_hidden(a: Flight, b: Flight, route: [Stretch], settings: Settings) {
  require a.stretch == b.stretch, a.reading == b.reading, a.resting_place == b.resting_place
  claim if a.time_brake(route, settings) returns one
      and b.time_brake(route, settings) returns other {
    one == other
  }
}

// Charts it from the last sensor until it's free of the brake.
inline fn Flight.pass_brake(edit self, route: [Stretch], settings: Settings) {
  stretch = route[@stretch]
  closing = @closing.take() else @time_brake(route, settings).closing
  (first_leg, read_at) = (@leg_count, @course.at)
  @is_at_brake = false

  is_through = (closing.from <= 0 or @roll_until_closed(read_at + closing.from, stretch))
    and @brake_until(read_at + closing.until, stretch, settings.grip)
  @record_decision(first_leg, closing, stretch, settings)
  if not is_through { @give_up() }
}

// Notes the reading and the closing on the leg that enters the brake.
inline fn Flight.record_decision(
  edit self,
  first_leg: Int,
  closing: Closing,
  stretch: Stretch,
  settings: Settings,
) {
  @measured_friction = @reading.friction
  edit leg = @legs[first_leg]
  leg.needs_clear_mm = i32((stretch.brake_end + brake_overrun) / millimetre)
  leg.decision = PackedDecision {
    is_stiff: controller.is_stiff(@reading, settings),
    measured_friction: u16(@reading.friction),
    closing_from: i32(closing.from),
    closing_until: i32(closing.until),
  }
}

// Adds a leg for the wait in an open brake. Returns false if a flight can't follow it to the end.
inline fn Flight.roll_until_closed(edit self, closes_at: Int, stretch: Stretch) -> Bool {
  @add_leg()
  if not @rolls_in_brake_until(closes_at, stretch) { return false }
  @course = @course.from(closes_at)
  true
}

// Adds a leg for the braking. Returns false if a flight can't follow it to the end.
inline fn Flight.brake_until(edit self, opens_at: Int, stretch: Stretch, grip: Int) -> Bool {
  unbraked = @course.acceleration
  @course.acceleration -= grip
  @add_leg()

  // Nearly always the brake opens while the wagon is still in it.
  if @rolls_in_brake_until(opens_at, stretch) {
    @course = @course.from(opens_at)
  } else {
    out = passing(@course, stretch.brake_end) else return false
    if not opens_within_overrun(out, opens_at, stretch) { return false }
    @course = out
  }

  @course.acceleration = unbraked
  true
}

// Whether a brake that a wagon has just left is sure to be open before it's past the overrun.
inline fn opens_within_overrun(out: Course, opens_at: Int, stretch: Stretch) -> Bool {
  ticks = opens_at - out.at
  0 <= ticks < longest_overrun
    and out.position + travel(out.speed, motion.max_acceleration, ticks)
      <= stretch.brake_end + brake_overrun
}

inline fn Flight.rolls_in_brake_until(self, tick: Int, stretch: Stretch) -> Bool {
  tick - @course.at < longest_roll
    and @course.speed_at(tick) >= stall_speed
    and @course.position_at(tick) <= stretch.brake_end
}

inline fn Flight.roll_out(edit self, route: [Stretch]) {
  @add_leg()
  is_last = @stretch + 1 == route.size
  end = if is_last { @resting_place } else { route[@stretch].end }
  @course = passing(@course, end) else return @give_up()
  if @course.speed > route[@stretch].top_speed { too_fast() }
  @stretch += 1
  if is_last {
    @comes_to_rest = true
    @finish(@course.at, end)
  }
}

// The course from the tick in which it passes a mark, unless it stalls first. It's also none in the
// rare case that the guess at that tick is wrong, which costs less than to mend it.
inline fn passing(course: Course, mark: Int) -> Course? {
  // However the guess was rounded, an answer is the very tick, with the true position and speed.
  claim if result is some(past) {
    past.at > course.at
      and past.position
        == course.position + stepped(course.speed, course.acceleration, past.at - course.at)
      and past.speed == course.speed + course.acceleration * (past.at - course.at)
      and past.position > mark
  }

  claim if result is some(past) and course.position <= mark {
    every ticks in 0..past.at - course.at {
      course.position + stepped(course.speed, course.acceleration, ticks) <= mark
    }
  }

  start = F64(course.speed) + 0.5 * F64(course.acceleration)
  twice = 2.0 * F64(mark - course.position)
  guess = twice / (start + (start * start + F64(course.acceleration) * twice).sqrt())
  past = course.from(course.at + 1 + try guess.to_int(0, longest_roll))
  if past.position - past.speed <= mark < past.position and past.speed >= stall_speed {
    past
  } else {
    none
  }
}
