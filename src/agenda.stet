// The next thing that's due for each cut, and which of those comes first. It's a tournament, so a
// change costs a few comparisons.

// Within a tick, all cuts move and collide, then they pass their sensors and switches, and then
// those that have stopped in the way to another siding are rebooked.
pub type Phase = contact | passing | rebooking

// Events come by their tick, then by their phase, and then in the order of the cuts.
pub data Event { tick: Int, phase: Phase, cut: Int }

// `turn` is four times the tick, plus the phase.
data Entry { turn: Int, cut: Int }

const nothing = Entry { turn: Int.max_value(), cut: 0 }

// The second half has an entry for each cut, and each other place has the earlier of the two below
// it.
pub type Agenda { entries: List<Entry> }

pub fn Agenda.new() -> Agenda { Agenda { entries: List.filled(32, nothing) } }

pub inline fn Agenda.is_empty(self) -> Bool { @entries[1].turn == nothing.turn }

// Whether anything is due in or before this tick.
pub inline fn Agenda.has_due(self, tick: Int) -> Bool { @entries[1].turn >> 2 <= tick }

pub inline fn Agenda.has(self, cut: Int) -> Bool {
  not @is_empty()
    and @entries.get(@entries.size / 2 + cut) is some(entry)
    and entry.turn != nothing.turn
}

pub inline fn Agenda.first(self) -> Event {
  require not @is_empty()

  entry = @entries[1]
  Event { tick: entry.turn >> 2, phase: Phase.all[entry.turn & 3], cut: entry.cut }
}

// Replaces the cut's event.
pub inline fn Agenda.set(edit self, event: Event) {
  @store(event.cut, Entry { turn: 4 * event.tick + Int(event.phase), cut: event.cut })
}

pub inline fn Agenda.remove(edit self, cut: Int) { @store(cut, nothing) }

fn Agenda.store(edit self, cut: Int, entry: Entry) {
  while cut >= @entries.size / 2 { @grow() }

  edit entries = @entries[..]
  var place = entries.size / 2 + cut, turn = entry.turn, first = entry.cut
  if entries[place].turn == turn { return }
  while place > 1 {
    entries[place] = Entry { turn, cut: first }

    // In a tie, the one on the left comes first. Which wins is as good as random, so there's no
    // branch.
    other = entries[place ^ 1]
    first += Int(other.turn - (place & 1) < turn) * (other.cut - first)
    turn = min(turn, other.turn)
    place >>= 1
  }

  entries[1] = Entry { turn, cut: first }
}

// Makes the whole tournament the left half of one that's twice the size.
fn Agenda.grow(edit self) {
  var larger = List.filled(2 * @entries.size, nothing)
  larger[1] = @entries[1]
  for place in 1..@entries.size {
    larger[place + (1 << (place.bit_width() - 1))] = @entries[place]
  }

  @entries = larger
}
