// Sorts a whole train, on as many cores as that can be done on.
//
// A run is a chain of shifts, each of which begins where the last left the yard at rest. Unless a
// wagon strays, the bookings alone say where that will be. So later shifts are started from a
// forecast, side by side, and each is kept only if it began just where the one before it ended.
import parallel
import ./account { Account, Entry, Rest }
import ./outcome { Outcome, Stray }
import ./plan { Plan }
import ./sorter { Layout, Shift }
import ./timetable
import ./wagons { Wagon, Wagons }

part sorting_passes

// None of these makes any difference to the outcome.
pub data Tuning {
  cores: Int,
  shift_size: Int = 1024,  // a shift ends at the first rest after a multiple of this many wagons
  timetable_size: Int? = none,
}

// How many shifts a core is given at a time, if nothing is expected to stray. They're all held
// until the last has ended.
const shifts_per_core = 8

type Job { plan: read Plan, layout: read Layout, wagons: read Wagons, shift_size: Int }

spec fn Job.has_sorted(self, lane: [Shift]) -> Bool {
  every shift in lane { shift.account.train == @wagons.items() }
}

// With `is_brief`, the outcome has no arrivals.
pub fn sort(plan: Plan, wagons: Wagons, is_brief: Bool, tuning: Tuning) -> Outcome {
  claim any entries: List<Entry> { accounts_for(result, wagons, entries) }
  claim result.standing.size == plan.sidings.size
  claim result.pushed == wagons.size() or result.paused_for is not none

  layout = tuning.layout_for(plan, wagons)
  job = Job { plan, layout, wagons, shift_size: tuning.shift_size }
  var total = Outcome(plan.sidings.size)
  whole = job.run_pass(Rest.at_start(plan.sidings.size), edit total, is_brief, tuning.cores)
  with_counts(total, whole)
}

fn Tuning.layout_for(self, plan: Plan, wagons: Wagons) -> Layout {
  Layout(plan, wagons, @timetable_size else timetable.best_size(wagons.size()))
}

// Sorts the rest of the train, and adds its arrivals, time and pauses to `total`.
fn Job.run_pass(
  self,
  start: Rest,
  edit total: Outcome,
  is_brief: Bool,
  most_cores: Int,
) -> Account {
  claim result.start == start and result.train == @wagons.items()
  claim result.end.next_wagon == @wagons.size() or total.paused_for is not none

  var so_far = Account(@wagons, start), has_tried_mending = false

  // With no engine there's never a rest.
  cores = if @plan.settings.engine_ticks is none { 1 } else { most_cores }
  loop {
    var may_mend = false
    if cores > 1 and not so_far.strays.is_empty() and not has_tried_mending {
      has_tried_mending = true
      may_mend = @soon_forgets(so_far.end, (@wagons.size() - so_far.end.next_wagon) / cores)
    }

    lanes = if may_mend { @run_and_mend(so_far.end, cores) } else { @run_ahead(so_far, cores) }
    for lane in take lanes {
      for shift in lane {
        if shift.account.start != so_far.end { break }
        so_far.extend(shift.account)
        add_shift(edit total, shift, is_brief)
        if not shift.is_last { continue }

        if so_far.end.next_wagon != @wagons.size() and total.paused_for is none {
          panic("a run ends only when the train does, or at a pause")
        }

        return so_far
      }
    }
  }
}

// Whether there's one entry for each wagon that was pushed, the sidings' counts are of just those,
// and so is the list of strays.
spec fn accounts_for(outcome: Outcome, wagons: Wagons, entries: [Entry]) -> Bool {
  entries.size == outcome.pushed
    and outcome.standing.size == outcome.drawn_off.size
    and account.are_for(entries, wagons.items(), 0, outcome.standing.size)
    and every siding, standing in outcome.standing {
      standing + outcome.drawn_off[siding] == account.count_in(entries, siding)
    }
    and account.lists_strays(outcome.strays, entries)
}

// Runs only as far ahead as the forecast is likely to hold, going by the strays so far.
fn Job.run_ahead(self, so_far: Account, cores: Int) -> List<List<Shift>> {
  claim every lane in result { @has_sorted(lane) }

  rest = so_far.end
  between_strays = (rest.next_wagon - so_far.start.next_wagon) / (so_far.strays.size + 1)
  least_size = @shift_size.ceil_div(16)
  if cores == 1 or between_strays < 2 * least_size { return [[@run_shift(rest)]] }

  // Short lanes even out the cores' shares.
  size = (between_strays / (2 * cores)).clamp(least_size, @shift_size)
  shifts = (between_strays / (2 * size)).clamp(cores, cores * shifts_per_core)
  lanes = min(shifts, 8 * cores)
  Job { ..self, shift_size: size }.run_lanes(rest, lanes, shifts / lanes)
}

// Splits all that's left among the cores, though strays will spoil the forecasts. Each lane is then
// run again from where the one before it really ended, until that falls in with its first run.
fn Job.run_and_mend(self, rest: Rest, cores: Int) -> List<List<Shift>> {
  claim every lane in result { @has_sorted(lane) }

  shifts = (@wagons.size() - rest.next_wagon) / @shift_size + 1
  var lanes = @run_lanes(rest, cores, shifts.ceil_div(cores))
  ends = lanes.map(lane => if lane.last() is some(last) and not last.is_last {
    last.account.end
  } else {
    none
  })

  lanes.parallel_each((index, edit lane) => {
    if index > 0 and ends[index - 1] is some(end) { @mend(edit lane, end) }
  })

  lanes
}

fn Job.mend(self, edit lane: List<Shift>, take start: Rest) {
  claim if @has_sorted(old lane) { @has_sorted(lane) }

  var mended = List<Shift>(), rest = start, spoiled = 0
  loop {
    while spoiled < lane.size and lane[spoiled].account.start.next_wagon < rest.next_wagon {
      spoiled += 1
    }

    if spoiled == lane.size or lane[spoiled].account.start == rest { break }

    shift = @run_shift(rest)
    rest = shift.account.end
    if shift.is_last { spoiled = lane.size }
    mended.push(shift)
  }

  lane.replace_range(0, spoiled, mended)
}

// Whether a stray stops making a difference within so many wagons. It does once the siding would
// have been drawn off before the same wagon either way, so half-filled sidings are tried against
// the real.
fn Job.soon_forgets(self, rest: Rest, wagon_count: Int) -> Bool {
  var other = copy rest
  for siding, edit stock in other.stocks {
    stock.all.length =
      (stock.all.length + @plan.sidings[siding].room / 2) % @plan.sidings[siding].room
  }

  goal = rest.next_wagon + wagon_count
  sorter.forecast(@plan, @wagons, rest, goal) is some(real)
    and sorter.forecast(@plan, @wagons, other, goal) == real
}

fn Job.run_lanes(self, rest: Rest, lane_count: Int, shifts_each: Int) -> List<List<Shift>> {
  claim every lane in result { @has_sorted(lane) }

  var starts: List<Rest> = [rest]
  while starts.size < lane_count {
    last = starts[starts.size - 1]
    starts.push(sorter.forecast(@plan, @wagons, last, @goal_after(last, shifts_each)) else break)
  }

  parallel.map(starts, start => {
    goal = @goal_after(start, shifts_each)
    var lane: List<Shift> = [@run_shift(start)]
    while lane.last() is some(last) and not last.is_last and last.account.end.next_wagon < goal {
      lane.push(@run_shift(last.account.end))
    }

    lane
  })
}

fn Job.goal_after(self, rest: Rest, shifts: Int) -> Int {
  (rest.next_wagon / @shift_size + shifts) * @shift_size
}

fn Job.run_shift(self, rest: Rest) -> Shift {
  sorter.run_shift(@plan, @layout, @wagons, rest, @goal_after(rest, 1))
}

fn add_shift(edit total: Outcome, shift: Shift, is_brief: Bool) {
  require shift.arrivals.size == shift.account.end.next_wagon - shift.account.start.next_wagon

  for arrival in shift.arrivals { total.count_coupling(arrival) }
  if not is_brief { total.arrivals.extend(shift.arrivals) }
  total.ticks += shift.ticks
  total.pauses += shift.pauses
  total.paused_ticks += shift.paused_ticks
  total.paused_for = shift.paused_for
}

fn with_counts(take total: Outcome, take whole: Account) -> Outcome {
  Outcome {
    ..total,
    pushed: whole.end.next_wagon,
    standing: whole.end.stocks.map(stock => stock.all.count),
    drawn_off: whole.drawn_off,
    strays: whole.strays,
  }
}
