// Sorts a whole train, on as many cores as that can be done on.
//
// A run is a chain of shifts, each of which begins where the last left the yard at rest. Unless a
// wagon strays, the bookings alone say where that will be. So later shifts are started from a
// forecast, side by side, and each is kept only if it began just where the one before it ended.
import parallel
import ./account { Rest }
import ./outcome { Outcome }
import ./plan { Plan }
import ./sorter { Layout, Shift }
import ./timetable
import ./wagons { Wagon, Wagons }

// None of these makes any difference to the outcome.
pub data Tuning {
  cores: Int,
  shift_size: Int = 1024,  // a shift ends at the first rest after a multiple of this many wagons
  timetable_size: Int? = none,
}

// How many shifts a core is given at a time, if nothing is expected to stray. They're all held
// until the last has ended.
const shifts_per_core = 8

type Job { plan: read Plan, layout: read Layout, wagons: read Wagons, shift_size: Int }

// With `is_brief`, the outcome has no arrivals.
pub fn sort(plan: Plan, wagons: Wagons, is_brief: Bool, tuning: Tuning) -> Outcome {
  layout = Layout(plan, wagons, tuning.timetable_size else timetable.best_size(wagons.size()))
  job = Job { plan, layout, wagons, shift_size: tuning.shift_size }
  var total = Outcome(plan.sidings.size)
  var rest = Rest.at_start(plan.sidings.size)
  var has_tried_mending = false

  // With no engine there's never a rest.
  cores = if plan.settings.engine_ticks is none { 1 } else { tuning.cores }
  loop {
    var may_mend = false
    if cores > 1 and not total.strays.is_empty() and not has_tried_mending {
      has_tried_mending = true
      may_mend = job.soon_forgets(rest, (wagons.size() - rest.next_wagon) / cores)
    }

    lanes = if may_mend { job.run_and_mend(rest, cores) } else { job.run_ahead(rest, total, cores) }
    for lane in take lanes {
      for shift in lane {
        if shift.account.start != rest { break }
        add_shift(edit total, shift, is_brief)
        if shift.is_last { return total }
        rest = shift.account.end
      }
    }
  }
}

// Runs only as far ahead as the forecast is likely to hold, going by the strays so far.
fn Job.run_ahead(self, rest: Rest, so_far: Outcome, cores: Int) -> List<List<Shift>> {
  between_strays = so_far.pushed / (so_far.strays.size + 1)
  least_size = @shift_size.ceil_div(16)
  if cores == 1 or between_strays < 2 * least_size { return [[@run_shift(rest)]] }

  // Short lanes even out the cores' shares.
  size = (between_strays / (2 * cores)).clamp(least_size, @shift_size)
  shifts = (between_strays / (2 * size)).clamp(cores, cores * shifts_per_core)
  lanes = min(shifts, 8 * cores)
  Job { ..self, shift_size: size }.run_lanes(rest, lanes, shifts / lanes)
}

// Splits all that's left among the cores, though strays will spoil the forecasts. Each lane is then
// run again from where the one before it really ended, until that falls in with its first run.
fn Job.run_and_mend(self, rest: Rest, cores: Int) -> List<List<Shift>> {
  shifts = (@wagons.size() - rest.next_wagon) / @shift_size + 1
  var lanes = @run_lanes(rest, cores, shifts.ceil_div(cores))
  ends = lanes.map(lane => if lane.last() is some(last) and not last.is_last {
    last.account.end
  } else {
    none
  })

  lanes.parallel_each((index, edit lane) => {
    if index > 0 and ends[index - 1] is some(end) { @mend(edit lane, end) }
  })

  lanes
}

fn Job.mend(self, edit lane: List<Shift>, take start: Rest) {
  var mended = List<Shift>(), rest = start, spoiled = 0
  loop {
    while spoiled < lane.size and lane[spoiled].account.start.next_wagon < rest.next_wagon {
      spoiled += 1
    }

    if spoiled == lane.size or lane[spoiled].account.start == rest { break }

    shift = @run_shift(rest)
    rest = shift.account.end
    if shift.is_last { spoiled = lane.size }
    mended.push(shift)
  }

  lane.replace_range(0, spoiled, mended)
}

// Whether a stray stops making a difference within so many wagons. It does once the siding would
// have been drawn off before the same wagon either way, so half-filled sidings are tried against
// the real.
fn Job.soon_forgets(self, rest: Rest, wagon_count: Int) -> Bool {
  var other = copy rest
  for siding, edit stock in other.stocks {
    stock.length = (stock.length + @plan.sidings[siding].room / 2) % @plan.sidings[siding].room
  }

  goal = rest.next_wagon + wagon_count
  sorter.forecast(@plan, @wagons, rest, goal) is some(real)
    and sorter.forecast(@plan, @wagons, other, goal) == real
}

fn Job.run_lanes(self, rest: Rest, lane_count: Int, shifts_each: Int) -> List<List<Shift>> {
  var starts: List<Rest> = [rest]
  while starts.size < lane_count {
    last = starts[starts.size - 1]
    starts.push(sorter.forecast(@plan, @wagons, last, @goal_after(last, shifts_each)) else break)
  }

  parallel.map(starts, start => {
    goal = @goal_after(start, shifts_each)
    var lane: List<Shift> = [@run_shift(start)]
    while lane.last() is some(last) and not last.is_last and last.account.end.next_wagon < goal {
      lane.push(@run_shift(last.account.end))
    }

    lane
  })
}

fn Job.goal_after(self, rest: Rest, shifts: Int) -> Int {
  (rest.next_wagon / @shift_size + shifts) * @shift_size
}

fn Job.run_shift(self, rest: Rest) -> Shift {
  sorter.run_shift(@plan, @layout, @wagons, rest, @goal_after(rest, 1))
}

fn add_shift(edit total: Outcome, shift: Shift, is_brief: Bool) {
  for arrival in shift.arrivals { total.count_coupling(arrival) }
  for siding, stock in shift.account.end.stocks {
    total.standing[siding] = stock.count
    total.drawn_off[siding] += shift.account.drawn_off[siding]
  }

  if not is_brief { total.arrivals.extend(shift.arrivals) }
  total.strays.extend(shift.account.strays)
  total.pushed = shift.account.end.next_wagon
  total.ticks += shift.ticks
  total.pauses += shift.pauses
  total.paused_ticks += shift.paused_ticks
  total.paused_for = shift.paused_for
  if total.standing.sum() + total.drawn_off.sum() != total.pushed {
    panic("the sidings have had every wagon that was pushed, and no other")
  }
}
