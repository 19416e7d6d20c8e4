// Reads an outcome off the yard that's watched, to check the sorter's and the report by.
import ./outcome { Arrival, Outcome, Stray }
import ./yard { Yard }

// What a finished yard has come to.
pub fn outcome_of(yard: Yard) -> Outcome {
  var total = Outcome {
    ..Outcome(yard.plan.sidings.size),
    pushed: yard.pass_starts.get(1) else yard.runs.size,
    pass_ends: if yard.pass() == 1 { [] } else { yard.pass_starts[1..] + [yard.runs.size] },
    ticks: yard.now,
    pauses: yard.pauses.size,
    paused_ticks: yard.pauses.sum(pause => (pause.until else pause.from) - pause.from),
    paused_for: yard.paused_for(),
  }

  for wagon, run in yard.runs {
    coupling = run.coupling else panic("every wagon has coupled by the end")
    var arrival = Arrival()
    arrival.couple(wagon, coupling.against, coupling.speed, coupling.is_on_the_move)
    if run.measured_friction is some(friction) { arrival.measure(friction) }
    if run.has_stalled { arrival.stall() }
    if run.is_stiff { arrival.find_stiff() }
    total.arrivals.extend([arrival])
    total.count_coupling(arrival)

    entry = yard.ledger.entries[wagon]
    if run.stray_cause is some(cause) {
      total.strays.push(Stray {
        wagon: yard.place_in_list(wagon),
        siding: u32(entry.siding),
        cause,
      })

      if yard.pushes_again { continue }
    }

    if entry.stage == :drawn_off { total.drawn_off[entry.siding] += 1 }
    if entry.stage == :standing { total.standing[entry.siding] += 1 }
  }

  total
}
