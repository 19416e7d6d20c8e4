// Sorts a train in passes, until nothing is astray.
//
// As in the yard, a stray that's pushed again joins the end of the train. Between passes the yard
// is at rest, so each pass is run as any train is, from the sidings that the last one left.
part of sorting

// With `is_brief`, the outcome has no arrivals.
pub fn sort_in_passes(plan: Plan, wagons: Wagons, is_brief: Bool, tuning: Tuning) -> Outcome {
  // Each siding ends with as many wagons, standing or drawn off, as the list has for it.
  claim result.pushed == wagons.size()
  claim result.standing.size == result.drawn_off.size == plan.sidings.size
  claim every siding, standing in result.standing {
    standing + result.drawn_off[siding] == count_for(wagons.items(), siding)
  }

  visit_ticks = plan.settings.engine_ticks else panic("it takes an engine to fetch the strays")
  layout = tuning.layout_for(plan, wagons)
  var trips = copy wagons, rest = Rest.at_start(plan.sidings.size)
  var total = Outcome { ..Outcome(plan.sidings.size), pushed: wagons.size() }
  while rest.next_wagon < trips.size() {
    decreases trips.size() - rest.next_wagon
    invariant rest.stocks.size == total.drawn_off.size == plan.sidings.size

    // Between passes no stray is in the yard, and each wagon is either sorted or still to be
    // pushed.
    invariant every siding, stock in rest.stocks {
      stock.all.count == stock.own.count
        and stock.all.count
            + total.drawn_off[siding]
            + count_for(trips.items()[rest.next_wagon..], siding)
          == count_for(wagons.items(), siding)
    }

    job = Job { plan, layout, wagons: trips, shift_size: tuning.shift_size }
    pass = job.run_pass(rest, edit total, is_brief, tuning.cores)
    if pass.end.next_wagon != trips.size() { panic("with an engine, every pause ends") }
    if pass.strays.size >= trips.size() - rest.next_wagon {
      panic("each pass sorts a wagon, since its first never strays")
    }

    line_up_strays(edit trips, pass)
    for stray in pass.strays {
      total.strays.push(Stray { ..stray, wagon: total.wagon_on(stray.wagon) })
    }

    if not total.strays.is_empty() { total.pass_ends.push(pass.end.next_wagon) }
    total.drawn_off = List.filled_by(
      plan.sidings.size,
      siding => total.drawn_off[siding] + pass.own_drawn_off[siding],
    )
    total.ticks += visit_ticks * pass.end.stocks.count(stock => stock.all.count > stock.own.count)
    rest = Rest { ..pass.end, stocks: pass.end.stocks.map(stock => stock.without_strays()) }
  }

  Outcome { ..total, standing: rest.stocks.map(stock => stock.all.count) }
}

spec fn count_for(wagons: [Wagon], siding: Int) -> Int {
  wagons.count(wagon => wagon.destination == siding)
}

// Adds a pass's strays to the end of the train.
fn line_up_strays(edit trips: Wagons, pass: Account) {
  proved require pass.train == trips.items() and pass.end.next_wagon == trips.size()
  spec before = (old trips).items()
  spec astray = pass.entries.filter(entry => entry.siding != entry.wagon.destination)

  // The next pass is just the wagons that went to a wrong siding, once each and in order.
  claim trips.items() == before + astray.map(entry => entry.wagon)
  claim trips.size() == before.size + pass.strays.size
  claim every siding in 0..pass.drawn_off.size {
    account.own_count_in(pass.entries, siding) + count_for(trips.items()[before.size..], siding)
      == count_for(before[pass.start.next_wagon..], siding)
  }

  for index, stray in pass.strays {
    invariant trips.items() == before + astray[..index].map(entry => entry.wagon)

    trips.push(trips.at(stray.wagon))
  }

  prove before[pass.start.next_wagon..] == pass.entries.map(entry => entry.wagon)
  prove trips.items()[before.size..] == astray.map(entry => entry.wagon)
}
