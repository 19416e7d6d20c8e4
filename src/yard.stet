// The simulation that's watched, which has the whole yard as it is at any time. It's also the plain
// version that the much faster sorter is tested against.
//
// In each tick the wagons move, then the brakes and switches answer to where
// they've got to, then the next wagon is pushed if it's due, and last the haul chain takes any cut
// that's about to stall.
//
// A wagon is known by its place in the train. Wagons can't overtake, so the one ahead always has a
// lower number, and working in order means that it has always moved first. A stray that's
// pushed again joins the end of the train, so each of its trips has a number of its own.
import ./brake { Brake }
import ./controller { Decision, SensorTime }
import ./ledger { Ledger }
import ./motion { stepped }
import ./names { Names }
import ./outcome { StrayCause }
import ./plan { Plan, Settings, haul_speed, sensor_spacing, stall_speed }
import ./switch { Approach, Switch }
import ./train { Train }
import ./wagons { Wagon }

part yard_rolling, yard_routing, yard_braking, yard_pushing, yard_passes, yard_leaping

// How a wagon's front met what was ahead of it. That happens once to every wagon that's pushed.
pub data Coupling {
  tick: Int,
  speed: Int,     // the difference between the two speeds
  against: Int?,  // a wagon, or none for the buffer stop
  is_on_the_move: Bool,
}

// A wagon that has been pushed.
pub data Run {
  pushed_at: Int,
  front: Int = 0,
  moved: Int = 0,  // in the last tick
  track: Int = 0,  // under its front
  tail_track: Int = 0,
  ahead: Int? = none,  // the wagon before it in its track's queue, when it joined
  leader: Int,         // the first wagon of its cut
  sensor_times: [SensorTime; 3] = [SensorTime.not_yet(); 3],
  was_hauled: Bool = false,        // since it last passed a brake's first sensor
  measured_friction: Int? = none,  // at the last brake that measured it
  is_stiff: Bool = false,          // by any brake's measurement, or by a stall
  coupling: Coupling? = none,
  has_stalled: Bool = false,
  stray_cause: StrayCause? = none,
}

// Wagons that are coupled together and roll as one. Most cuts are a single wagon.
data Cut {
  leader: Int,
  wagons: List<Int>,  // empty once it has joined another cut
  speed: Int,
  acceleration: Int = 0,  // for the next tick
  is_hauled: Bool = false,
  stops_in: Int? = none,  // a siding, in the tick in which it stops
}

pub data Pause { siding: Int, from: Int, until: Int? = none }

// During a pass the engine empties a siding, and between passes it takes just the strays.
pub type Errand = draw_off | fetch_strays

pub data Visit { errand: Errand, siding: Int, from: Int, until: Int }

pub type Yard {
  pub readonly plan: Plan,
  pub readonly wagons: List<Wagon>,
  pub readonly names: Names,
  pub readonly ledger: Ledger,
  pub readonly now: Int = 0,
  pub readonly runs: List<Run> = [],
  rolling: List<Cut> = [],  // in order of their leaders
  // For each track, the wagons that are on any part of it, first to last. The first is the next
  // for its switch.
  pub readonly queues: List<Deque<Int>>,
  pub readonly switches: List<Switch>,  // for each track, though not all have one
  pub readonly brakes: List<Brake>,     // likewise
  next_push_at: Int = 0,
  fouled: List<Int> = [],  // sidings that are booked beyond their entrance
  pub readonly pauses: List<Pause> = [],
  pub readonly engine: Visit? = none,
  pub readonly pushes_again: Bool,
  pub readonly pass_starts: List<Int> = [0],  // the first wagon of each pass so far
  repeated: List<Int> = [],  // for each wagon that has joined the train, its place in the list
  to_visit: List<Int> = [],  // the sidings that still hold the last pass's strays, last first
}

pub fn Yard.new(take plan: Plan, take train: Train, pushes_again: Bool = false) -> Yard {
  require not pushes_again or plan.settings.engine_ticks is not none

  wagons = train.wagons.list()
  var ledger = Ledger(plan.sidings.map(siding => siding.room))
  for wagon in wagons { ledger.add_waiting(wagon.length(), wagon.destination) }

  queues = List.filled_by(plan.tracks.size, _ => Deque<Int>())
  switches = List.filled(plan.tracks.size, Switch())
  brakes = List.filled(plan.tracks.size, Brake())
  var yard = Yard {
    plan,
    wagons,
    names: take train.names,
    ledger,
    queues,
    switches,
    brakes,
    pushes_again,
  }

  yard.push_if_due()
  yard.work_out_forces()
  yard
}

// Whether everything has stopped, and no more wagons can be pushed.
pub fn Yard.is_finished(self) -> Bool {
  is_stuck = @paused_for() is not none and @plan.settings.engine_ticks is none
  @rolling.is_empty() and @engine is none and (@runs.size == @wagons.size or is_stuck)
}

pub fn Yard.run_to_end(edit self) { @run_until(Int.max_value()) }

// Runs up to and including this tick, unless the yard is finished before it.
pub fn Yard.run_until(edit self, tick: Int) {
  while @now < tick and not @is_finished() {
    @leap(@quiet_ticks(min(@ticks_before(tick), longest_leap)))
    @tick()
  }
}

pub fn Yard.tail(self, wagon: Int) -> Int { @runs[wagon].front - @wagons[wagon].length() }

// Whether a wagon is in, or is now bound for, a siding that isn't its own.
pub fn Yard.is_stray(self, wagon: Int) -> Bool {
  @ledger.entries[wagon].siding != @wagons[wagon].destination
}

// In this pass.
pub fn Yard.stray_count(self) -> Int {
  @runs[@pass_start()..].count(run => run.stray_cause is not none)
}

fn Yard.tick(edit self) {
  @now += 1
  for cut in 0..@rolling.size { @move_cut(cut) }

  for cut in 0..@rolling.size {
    for place in 0..@rolling[cut].wagons.size {
      wagon = @rolling[cut].wagons[place]
      @pass_sensors(wagon)
      @follow_route(wagon)
    }
  }

  @retire_cuts()
  @finish_visit()
  @follow_pass()
  @push_if_due()
  @call_engine()
  @work_out_forces()
}
