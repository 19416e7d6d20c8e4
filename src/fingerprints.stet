// Shows quickly that a great many names are all different.
import parallel

// The fingerprints are split by their top bits, so that each group's table stays in a core's cache.
const group_bits = 6
const groups = 1 << group_bits

// So many steps through a table can only come from names that were chosen to collide.
const longest_search = 1000

// Up to eight of the first `size` bytes. There have to be eight to load.
pub inline fn head(bytes: [u8], size: Int) -> u64 {
  unused_bits = 4 * (8 - min(size, 8))
  bytes.load_le64(0) & ((u64.max_value() >> unused_bits) >> unused_bits)
}

// The fingerprint of the first `size` bytes, which have to be followed by 16 more. It's never 0.
pub inline fn of(bytes: [u8], size: Int) -> u64 {
  var print = mix(mix(head(bytes, size)) ^ head(bytes[8..], max(size - 8, 0)))
  for at in 16..size by 8 { print = mix(print ^ head(bytes[at..], size - at)) }
  print | 1
}

inline fn mix(word: u64) -> u64 {
  product = word *% 0x9e37_79b9_7f4a_7c15
  (product ^ (product >> 32)) *% 0xd6e8_feb8_6659_fd93
}

// The fingerprints of some names, in order of their groups.
data Batch { prints: List<u64>, starts: [Int; groups + 1] }

pub type Fingerprints { batches: List<Batch> = [] }

pub fn Fingerprints.new() -> Fingerprints { Fingerprints {} }

inline fn group_of(print: u64) -> Int { Int(print >> (64 - group_bits)) }

pub fn Fingerprints.add(edit self, prints: [u64]) {
  var batch = Batch { prints: List.filled(prints.size, 0), starts: [0; groups + 1] }
  for print in prints { batch.starts[group_of(print)] += 1 }
  for group in 0..groups { batch.starts[group + 1] += batch.starts[group] }
  for print in prints {
    edit start = batch.starts[group_of(print)]
    start -= 1
    batch.prints[start] = print
  }

  @batches.push(batch)
}

pub fn Fingerprints.append(edit self, take more: Fingerprints) {
  @batches.append(take more.batches)
}

// This is always true if a name came twice, and hardly ever otherwise.
pub fn Fingerprints.may_repeat(self) -> Bool {
  if @batches.size == 1 { return groups.any_below(group => @may_repeat_in(group)) }
  parallel.filled_by(groups, group => @may_repeat_in(group)).has(true)
}

fn Fingerprints.may_repeat_in(self, group: Int) -> Bool {
  count = @batches.sum(batch => batch.starts[group + 1] - batch.starts[group])
  bits = (3 * count).bit_width()
  var table = List.filled(1 << bits, u64(0))
  for batch in @batches {
    for print in batch.prints[batch.starts[group]..batch.starts[group + 1]] {
      var place = Int((print <<% group_bits) >> (64 - bits)), steps = 0
      while table[place] != 0 {
        steps += 1
        if table[place] == print or steps > longest_search { return true }
        place = (place + 1) & (table.size - 1)
      }

      table[place] = print
    }
  }

  false
}

test "a repeat is found in any two batches, and different names pass" (first: u8, second: u8) {
  prints = List.filled_by(3000, number => of("a-long-name-for-wagon-{number}{" ".repeat(16)}", 26))
  var all = Fingerprints()
  for batch in prints.chunks(100) { all.add(batch) }
  expect not all.may_repeat()

  all.add([of("x{" ".repeat(16)}", 1), prints[Int(first) * 11 + Int(second) % 11]])
  expect all.may_repeat()
}
