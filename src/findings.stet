// The cars that the sorter has found stiff, or foresees that it will. Each has the tick from which
// it holds the next wagon at the crest, until it stops.
import ./tournament { Tournament }

pub type Findings { ticks: Tournament }

pub fn Findings.new() -> Findings { Findings { ticks: Tournament() } }

pub inline fn Findings.is_empty(self) -> Bool { @ticks.is_empty() }

// The car whose hold began first, if any has begun by this tick.
pub inline fn Findings.first_holding(self, tick: Int) -> Int? {
  if @ticks.lowest_key() <= tick { @ticks.winner().place } else { none }
}

// Replaces the car's finding.
pub inline fn Findings.set(edit self, car: Int, holds_from: Int) { @ticks.set(car, holds_from) }

pub inline fn Findings.has(self, car: Int) -> Bool { @ticks.has(car) }

// Returns whether the car had a finding.
pub inline fn Findings.remove(edit self, car: Int) -> Bool {
  if not @has(car) { return false }
  @ticks.remove(car)
  true
}

test "a finding holds from its tick until it's removed, and the earliest comes first" {
  var findings = Findings()
  findings.set(40, holds_from: 7)
  findings.set(2, holds_from: 9)
  expect findings.first_holding(6) is none and findings.first_holding(9) == 40

  expect findings.remove(40)
  expect not findings.remove(40)
  expect findings.first_holding(8) is none and findings.first_holding(9) == 2

  expect findings.remove(2)
  expect findings.is_empty()
}
