// The next thing that's due for each cut, and which of those comes first.
import ./tournament { Tournament }

// Within a tick, all cuts move and collide, then they pass their sensors and switches, and then
// those that have stopped in the way to another siding are rebooked.
pub type Phase = contact | passing | rebooking

// Events come by their tick, then by their phase, and then in the order of the cuts.
pub data Event { tick: Int, phase: Phase, cut: Int }

// A cut's turn is four times its event's tick, plus the phase.
pub type Agenda { turns: Tournament }

pub fn Agenda.new() -> Agenda { Agenda { turns: Tournament() } }

pub inline fn Agenda.is_empty(self) -> Bool { @turns.is_empty() }

// Whether anything is due in or before this tick.
pub inline fn Agenda.has_due(self, tick: Int) -> Bool { @turns.lowest_key() >> 2 <= tick }

pub inline fn Agenda.first(self) -> Event {
  entry = @turns.winner()
  Event { tick: entry.key >> 2, phase: Phase.all[entry.key & 3], cut: entry.place }
}

// Replaces the cut's event.
pub inline fn Agenda.set(edit self, event: Event) {
  @turns.set(event.cut, 4 * event.tick + Int(event.phase))
}

pub inline fn Agenda.remove(edit self, cut: Int) { @turns.remove(cut) }
