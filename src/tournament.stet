// A key for each of some numbered places, and which of those has the lowest. A change costs a few
// comparisons.

pub data Entry { key: Int, place: Int }

const nothing = Entry { key: Int.max_value(), place: 0 }

// The second half has an entry for each place, and each other node has the lower of the two below
// it.
pub type Tournament { nodes: List<Entry> }

pub fn Tournament.new() -> Tournament { Tournament { nodes: List.filled(32, nothing) } }

pub inline fn Tournament.is_empty(self) -> Bool { @nodes[1].key == nothing.key }

// This is the largest Int if it's empty.
pub inline fn Tournament.lowest_key(self) -> Int { @nodes[1].key }

// The entry with the lowest key, or the first of those.
pub inline fn Tournament.winner(self) -> Entry {
  require not @is_empty()

  @nodes[1]
}

pub inline fn Tournament.has(self, place: Int) -> Bool {
  not @is_empty()
    and @nodes.get(@nodes.size / 2 + place) is some(entry)
    and entry.key != nothing.key
}

// Replaces the place's key.
pub inline fn Tournament.set(edit self, place: Int, key: Int) {
  @store(place, Entry { key, place })
}

pub inline fn Tournament.remove(edit self, place: Int) { @store(place, nothing) }

fn Tournament.store(edit self, place: Int, entry: Entry) {
  while place >= @nodes.size / 2 { @grow() }

  edit nodes = @nodes[..]
  var node = nodes.size / 2 + place, key = entry.key, winner = entry.place
  if nodes[node].key == key { return }
  while node > 1 {
    nodes[node] = Entry { key, place: winner }

    // In a tie, the one on the left comes first. Which wins is as good as random, so there's no
    // branch.
    other = nodes[node ^ 1]
    winner += Int(other.key - (node & 1) < key) * (other.place - winner)
    key = min(key, other.key)
    node >>= 1
  }

  nodes[1] = Entry { key, place: winner }
}

// Makes the whole tournament the left half of one that's twice the size.
fn Tournament.grow(edit self) {
  var larger = List.filled(2 * @nodes.size, nothing)
  larger[1] = @nodes[1]
  for node in 1..@nodes.size { larger[node + (1 << (node.bit_width() - 1))] = @nodes[node] }

  @nodes = larger
}
