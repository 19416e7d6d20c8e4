// Holding the next wagon at the crest until the stiff ones have stopped.
//
// A stiff car keeps to its flight, like any other. So its finding is put down in advance, for the
// tick in which its chart has the reading, and is taken back if it lands before then.
part of sorter

// If a car that has been found stiff is still rolling, the tick in which to look again. That's only
// known for a flight to its place. Any other asks for the push as it stands.
inline fn Sorter.held_until(edit self) -> Int? {
  while @findings.first_holding(@now) is some(car) {
    if @cars[car].mode != :to_rest { return never_reached }
    stops_at = @cars[car].flight_start + @flights[car].last_tick()
    if stops_at > @now { return stops_at }
    @settle(car)
  }

  none
}

// It stays so, whatever a later brake makes of it.
fn Sorter.find_stiff(edit self, car: Int, holds_from: Int) {
  @arrival(car).find_stiff()
  @findings.set(car, holds_from)
}

// Finds a car stiff if it has stalled unmeasured. A wagon that's due in this very tick still goes,
// unless the car was already stiff.
inline fn Sorter.judge_stall(edit self, car: Int) {
  is_measured = @arrival(car).measured_friction() is not none
  if controller.is_stiff_at_stall(is_measured, @plan.settings) and not @arrival(car).is_stiff() {
    @find_stiff(car, @now + 1)
  }
}

// Puts down the finding that a car's flight has, as it's now charted.
inline fn Sorter.foresee_finding(edit self, car: Int) {
  if @plan.settings.stiff_over is none or @arrival(car).is_stiff() { return }
  tick = @flights[car].found_stiff_at() else return @withdraw_finding(car)
  @findings.set(car, holds_from: @cars[car].flight_start + tick)
}

// Takes back a finding that was only foreseen.
inline fn Sorter.withdraw_finding(edit self, car: Int) {
  if @findings.has(car) and not @arrival(car).is_stiff() { _ = @findings.remove(car) }
}

// A flight has come to rest, so a finding that was foreseen for it has come true, and is over.
inline fn Sorter.confirm_finding(edit self, car: Int) {
  if @findings.remove(car) { @arrival(car).find_stiff() }
}

// A car of a cut has stopped. If it was stiff, the next wagon may now be free to go.
inline fn Sorter.end_hold(edit self, car: Int) {
  if @findings.remove(car) { @ask_to_push() }
}
