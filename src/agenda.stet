// The next thing that's due for each cut, and which of those comes first. It's a tournament, so a
// change costs a few comparisons and no branches.

// Within a tick, all cuts move and collide, then they pass their sensors and switches, and then
// those that have stopped in the way to another siding are rebooked.
pub type Phase = contact | passing | rebooking

// Events come by their tick, then by their phase, and then in the order of the cuts.
pub data Event { tick: Int, phase: Phase, cut: Int }

// An event is packed into one number, in that order, with its tick and its cut counted from recent
// ones. No wagon rolls for 2^28 ticks, which is over 1 km at the stalling speed, and fewer than
// 2^25 can be pushed in that time.
const cut_bits = 26
const tick_shift = cut_bits + 2
const longest_epoch = 1 << 33
const nothing = Int.max_value()

pub type Agenda {
  // The leaves are the second half, and each other place has the lesser of the two below it.
  keys: List<Int>,
  winner: Int = nothing,
  first_cut: Int = 0,
  epoch: Int = 0,
}

pub fn Agenda.new() -> Agenda { Agenda { keys: List.filled(16, nothing) } }

pub fn Agenda.is_empty(self) -> Bool { @winner == nothing }

// Whether anything is due in or before this tick.
pub inline fn Agenda.has_due(self, tick: Int) -> Bool { not @is_empty() and @first().tick <= tick }

pub inline fn Agenda.first(self) -> Event {
  require not @is_empty()

  phase = (@winner >> cut_bits) & 3
  Event {
    tick: @epoch + (@winner >> tick_shift),
    phase: if phase == 0 { :contact } else if phase == 1 { :passing } else { :rebooking },
    cut: @first_cut + (@winner & ((1 << cut_bits) - 1)),
  }
}

// Makes a place for a cut that comes after all those that have an event.
pub inline fn Agenda.admit(edit self, cut: Int, now: Int) {
  if @is_empty() {
    @first_cut = cut
    @epoch = now
  } else if cut - @first_cut >= @keys.size / 2 or now - @epoch > longest_epoch {
    @recount(cut, now)
  }
}

// Replaces the cut's event.
pub inline fn Agenda.set(edit self, event: Event) {
  leaf = event.cut - @first_cut
  @store(leaf, ((event.tick - @epoch) << tick_shift) + (Int(event.phase) << cut_bits) + leaf)
}

pub inline fn Agenda.remove(edit self, cut: Int) { @store(cut - @first_cut, nothing) }

inline fn Agenda.store(edit self, leaf: Int, key: Int) {
  edit keys = @keys[..]
  var place = keys.size / 2 + leaf, least = key
  while place > 1 {
    keys[place] = least
    least = min(least, keys[place ^ 1])
    place >>= 1
  }

  @winner = least
}

// Counts again from the present, and from the first cut that has an event.
fn Agenda.recount(edit self, cut: Int, now: Int) {
  var leaves = @keys.size / 2
  dropped = @keys[leaves..].find_where(key => key != nothing) else panic("it isn't empty")
  kept = leaves - dropped
  from = leaves + dropped
  @first_cut += dropped
  if 4 * (cut - @first_cut) > 3 * leaves {
    leaves *= 2
    @keys.grow_to(2 * leaves, nothing)
  }

  shift = ((now - @epoch) << tick_shift) + dropped
  for leaf in 0..kept {
    key = @keys[from + leaf]
    @keys[leaves + leaf] = if key == nothing { nothing } else { key - shift }
  }

  @keys[leaves + kept..].fill(nothing)
  for place in reverse 1..leaves { @keys[place] = min(@keys[2 * place], @keys[2 * place + 1]) }
  @winner = @keys[1]
  @epoch = now
}
