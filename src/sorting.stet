// Sorts a whole train, a shift at a time.
import ./outcome { Outcome }
import ./plan { Plan }
import ./sorter { Rest, Shift }
import ./train { Wagon }

// With `is_brief`, the outcome has no arrivals. A shift has about `shift_size` wagons, which makes
// no difference to the outcome.
pub fn sort(plan: Plan, wagons: [Wagon], is_brief: Bool, shift_size: Int = 1024) -> Outcome {
  var total = Outcome(plan.sidings.size), rest = Rest.at_start(plan)
  if not is_brief { total.arrivals.reserve_exact(wagons.size) }
  loop {
    shift = sorter.run_shift(plan, wagons, rest, rest.next_wagon + shift_size)
    add_shift(edit total, shift, wagons, is_brief)
    if shift.is_last { return total }
    rest = shift.end
  }
}

fn add_shift(edit total: Outcome, shift: Shift, wagons: [Wagon], is_brief: Bool) {
  for wagon in wagons[shift.start.next_wagon..shift.end.next_wagon] {
    total.arrived[wagon.destination] += 1
  }

  for stray in shift.strays {
    total.arrived[wagons[stray.wagon].destination] -= 1
    total.arrived[stray.siding] += 1
  }

  for arrival in shift.arrivals { total.count_coupling(arrival) }
  for siding, stock in shift.end.stocks { total.standing[siding] = stock.count }
  if not is_brief { total.arrivals.extend(shift.arrivals) }
  total.strays.extend(shift.strays)
  total.pushed = shift.end.next_wagon
  total.ticks += shift.ticks
  total.pauses += shift.pauses
  total.paused_ticks += shift.paused_ticks
  total.paused_for = shift.paused_for
}
