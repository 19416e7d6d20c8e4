// The simulation behind the report. It gives exactly the result of the yard that's watched, but
// works on a cut only in the few ticks in which something happens to it.
//
// Between those ticks a cut keeps one course. It watches just one thing, the tail of whatever is
// next ahead on its route, which it finds from the queues of its switches. A wagon that meets
// nothing needs no such ticks at all (sorter_flying.stet).
//
// Wagons are pushed in bursts, which end when everything has stopped. Only the present burst is
// held, and a wagon in it is known as a car, by its place in the burst.
import ./account { Account, Rest, Stock }
import ./agenda { Agenda, Event }
import ./books { Books, Permit }
import ./brake { Brake }
import ./controller { Decision, SensorTime }
import ./course { Course, ticks_to_hit, ticks_to_pass }
import ./findings { Findings }
import ./flight { Flight, Leg }
import ./headway { Ahead, Point }
import ./lever { Clearance, Lever }
import ./motion { never_reached }
import ./outcome { Arrival, StrayCause }
import ./plan { Plan, Side, haul_speed, sensor_spacing, stall_speed }
import ./route { Stretch }
import ./timetable { Timetable }
import ./wagons { Wagon, Wagons }

part sorter_checking, sorter_flying, sorter_following, sorter_hauling, sorter_holding
part sorter_pushing, sorter_rolling, sorter_routing

// No car, or no siding. The hot records use this in place of optionals, which are twice the size.
const nobody = -1

// What happened from one rest to a later one, or to the end of the run.
pub data Shift {
  account: Account,
  is_last: Bool,
  arrivals: List<Arrival>,
  ticks: Int,
  pauses: Int,
  paused_ticks: Int,
  paused_for: Int?,
}

// What the sorter needs to know of a track.
data Section {
  start: Int,
  end: Int,
  pull: Int,
  brake_end: Int,       // negative if there's no brake
  sidings: (Int, Int),  // the first that it leads to, and the one after the last
  first_right: Int,     // the first siding that's reached by the right branch
  right: Int,
  level: Int,                      // how many switches are above it
  queue_track: Int,                // the first switch or siding from here down
  next_queues: [u32; 2] = [0; 2],  // the same for each of its branches
  lever: Lever,                    // if it has no switch, this only gives its top speed
  is_siding: Bool,
  last_in_queue: Int = nobody,  // a wagon
  last_checked: Int = nobody,   // likewise
}

// A car's place in the queue of one switch, or of its siding. A car joins all the queues on its
// route as it's pushed. `before` is `nobody` if it's the first of this burst.
data Link {
  track: u32,
  before: i32,
  clearance: Clearance = Clearance.none_yet(),  // behind that car
}

data Car {
  length: Int,
  friction: Int,
  siding: Int,
  resting_place: Int,  // for its front, going by the bookings of the wagons ahead of it
  track: Int = 0,      // under its front when it was last looked at
  first_link: Int,
  mode: Mode = :landed,
  flight_start: Int,
  sensor_times: [SensorTime; 2] = [SensorTime.not_yet(); 2],
  was_hauled: Bool = false,  // since the first of those sensors
  leader: Int,               // the first car of its cut
  setback: Int = 0,          // from the leader's front to its own
  next_in_cut: Int = nobody,
  moved: Int = 0,  // in the tick in which its cut was last bumped
  cut: Cut,        // this has no meaning once it's not a leader
}

// Wagons that are coupled together and roll as one.
data Cut {
  course: Course,  // of its front
  due: Int,        // the last tick of that course, unless it's disturbed before then
  length: Int,
  size: Int = 1,
  last_car: Int,
  haul: Haul = :free,
  bumped_at: Int = -1,  // the last tick in which its cars didn't all move by its speed
  stands_in: Int = nobody,
  watch: Watch = Watch {},
  watcher: Int = nobody,  // the cut that's watching this one
}

// What a cut is following, and how long for.
data Watch {
  cut: Int = nobody,  // or else the buffer stop, or the wagons that an earlier burst left there
  tail: Course = Course { at: 0, position: 0 },
  until: Int = never_reached,  // the last tick of that course
  // Their routes part at the switch on this level, which the follower needs thrown.
  level: Int = 0,
  fork: Int = never_reached,
  last_chance: Int = never_reached,
}

type Sorter {
  plan: read Plan,
  wagons: read Wagons,
  routes: [List<Stretch>],
  timetable: read Timetable,
  sections: List<Section>,
  brakes: List<Brake>,      // for each track, though not all have one
  brakes_open_at: Int = 0,  // the last of them
  now: Int = 0,
  agenda: Agenda = Agenda(),
  books: Books,
  cars: List<Car> = [],
  links: List<Link> = [],
  flights: List<Flight> = [],  // for each car, and some that are still to be pushed
  charted: Int = 0,            // how many of those are in use
  planned: List<Int>,          // for each siding, the length of the flights that are being charted
  flights_end_by: Int = 0,
  first_arrival: Int,  // the wagon that began this shift
  arrivals: List<Arrival> = [],
  line_ends: List<LineEnd>,  // for each siding
  fouled: List<Int> = [],    // sidings that are booked beyond their entrance
  findings: Findings = Findings(),
  next_push_at: Int = 0,
  try_push_at: Int = 0,
  paused_for: Int = nobody,
  paused_at: Int = 0,
  pauses: Int = 0,
  paused_ticks: Int = 0,
}
  // The books are for this train and this plan.
  claim @books.account.train == @wagons.items()
  claim @books.room == @plan.sidings.map(siding => siding.room)

// What's worked out from the plan once, for all shifts.
pub type Layout { sections: List<Section>, routes: List<List<Stretch>>, timetable: Timetable }

pub fn Layout.new(plan: Plan, wagons: Wagons, timetable_size: Int) -> Layout {
  routes = flight.routes_of(plan)
  timetable = Timetable(plan, routes, wagons, timetable_size)
  Layout { sections: sections_of(plan), routes, timetable }
}

fn Sorter.new(
  plan: read Plan,
  layout: read Layout,
  wagons: read Wagons,
  take start: Rest,
) -> Sorter {
  Sorter {
    plan,
    wagons,
    routes: layout.routes,
    timetable: layout.timetable,
    sections: layout.sections,
    brakes: List.filled_by(plan.tracks.size, _ => Brake()),
    first_arrival: start.next_wagon,
    line_ends: List.filled_by(plan.sidings.size, siding => {
      LineEnd {
        position: plan.tracks[plan.sidings[siding].track].end - start.stocks[siding].all.length,
      }
    }),
    books: Books(wagons, plan.sidings.map(siding => siding.room), start),
    planned: List.filled(plan.sidings.size, 0),
  }
}

// Sorts wagons until the engine leaves the yard at rest with `goal` or more of them pushed.
pub fn run_shift(plan: Plan, layout: Layout, wagons: Wagons, take start: Rest, goal: Int) -> Shift {
  claim result.account.train == wagons.items()

  var sorter = Sorter(plan, layout, wagons, start)
  sorter.flights.reserve(2 * chart_batch)
  sorter.cars.reserve(2 * chart_batch)
  is_last = sorter.run(goal)
  Shift {
    account: sorter.books.account,
    is_last,
    arrivals: sorter.arrivals,
    ticks: sorter.now,
    pauses: sorter.pauses,
    paused_ticks: sorter.paused_ticks,
    paused_for: if sorter.paused_for == nobody { none } else { sorter.paused_for },
  }
}

// Returns whether the whole run is over.
fn Sorter.run(edit self, goal: Int) -> Bool {
  loop {
    @run_until_still()
    @end_burst()
    if @paused_for == nobody { return true }
    @now += @plan.settings.engine_ticks else return true
    @draw_off()
    if @next_wagon() >= goal and @is_at_rest() {
      @end_pause()
      return false
    }
  }
}

// Goes on until everything has stopped, and no more wagons can be pushed.
inline fn Sorter.run_until_still(edit self) {
  loop {
    while @agenda.has_due(@try_push_at) {
      event = @agenda.first()
      @now = event.tick
      match event.phase {
        :contact => @collide(event.cut)
        :passing => match @cars[event.cut].mode {
          :landed => @pass_marks(event.cut)
          :to_stray => @fly_astray(event.cut)
          :to_land | :to_rest => @land(event.cut)
        }
        :rebooking => @stand(event.cut)
      }
    }

    if @try_push_at == never_reached { break }
    @now = @try_push_at
    @try_push()
  }

  @now = @settle_all()
}

inline fn Sorter.next_wagon(self) -> Int { @books.next_wagon() }

inline fn Sorter.arrival(self, car: Int) -> edit Arrival {
  @arrivals[@books.first_car() - @first_arrival + car]
}

fn sections_of(plan: Plan) -> List<Section> {
  var sections = List<Section>()
  for index, track in plan.tracks {
    right = plan.branch(index, :right)
    sections.push(Section {
      start: track.start,
      end: track.end,
      pull: track.pull,
      brake_end: track.brake_end else -1,
      sidings: (track.first_siding, track.siding_end),
      first_right: if track.exit is :switch(_) {
        plan.tracks[right].first_siding
      } else {
        track.siding_end
      },
      right,
      level: 0,
      queue_track: index,
      lever: Lever(track, plan.settings.throw_ticks),
      is_siding: track.exit is :buffer,
    })
  }

  for index, track in plan.tracks {
    if track.exit is :buffer { continue }
    level = sections[index].level + Int(track.exit is :switch(_))
    for side in Side.all { sections[plan.branch(index, side)].level = level }
  }

  for index, track in reverse plan.tracks {
    if track.exit is :buffer { continue }
    queues = [
      u32(sections[index + 1].queue_track),
      u32(sections[sections[index].right].queue_track),
    ]
    sections[index].next_queues = queues
    if track.exit is :onward { sections[index].queue_track = queues[0] }
  }

  sections
}

inline fn Section.brake_start(self) -> Int { @start + 2 * sensor_spacing }

inline fn Section.has_brake(self) -> Bool { @brake_end >= 0 }

inline fn Section.leads_to(self, siding: Int) -> Bool {
  (@sidings.0 <= siding) & (siding < @sidings.1)
}

inline fn Section.side_toward(self, siding: Int) -> Side {
  if siding >= @first_right { :right } else { :left }
}

// The track after this one, which is number `track`, on the way to a siding.
inline fn Section.next_toward(self, track: Int, siding: Int) -> Int {
  // The way is as good as random, so it's worked out without a branch.
  track + 1 + Int(siding >= @first_right) * (@right - track - 1)
}

// The branch of this track's switch that doesn't lead to a siding.
fn Section.other_way(self, track: Int, siding: Int) -> Int {
  if siding >= @first_right { track + 1 } else { @right }
}
