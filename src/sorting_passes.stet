// Sorts a train in passes, until nothing is astray.
//
// As in the yard, a stray that's pushed again joins the end of the train. Between passes the yard
// is at rest, so each pass is run as any train is, from the sidings that the last one left.
part of sorting

// With `is_brief`, the outcome has no arrivals.
pub fn sort_in_passes(plan: Plan, wagons: Wagons, is_brief: Bool, tuning: Tuning) -> Outcome {
  visit_ticks = plan.settings.engine_ticks else panic("it takes an engine to fetch the strays")
  layout = tuning.layout_for(plan, wagons)
  var trips = copy wagons, rest = Rest.at_start(plan.sidings.size)
  var total = Outcome { ..Outcome(plan.sidings.size), pushed: wagons.size() }
  while rest.next_wagon < trips.size() {
    job = Job { plan, layout, wagons: trips, shift_size: tuning.shift_size }
    pass = job.run_pass(rest, edit total, is_brief, tuning.cores)
    if pass.end.next_wagon != trips.size() { panic("with an engine, every pause ends") }
    if pass.strays.size >= trips.size() - rest.next_wagon {
      panic("the first wagon of a pass never strays")
    }

    for stray in pass.strays {
      trips.push(trips.at(stray.wagon))
      total.strays.push(Stray { ..stray, wagon: total.wagon_on(stray.wagon) })
    }

    if not total.strays.is_empty() { total.pass_ends.push(pass.end.next_wagon) }
    for siding, count in pass.own_drawn_off { total.drawn_off[siding] += count }
    total.ticks += visit_ticks * pass.end.stocks.count(stock => stock.count > stock.own.count)
    rest = Rest { ..pass.end, stocks: pass.end.stocks.map(stock => stock.without_strays()) }
  }

  Outcome { ..total, standing: rest.stocks.map(stock => stock.count) }
}
