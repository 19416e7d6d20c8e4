// The names of a train's wagons, packed so that each costs two bytes more than its text.
import unicode

// The names of some wagons that follow each other.
pub type Batch {
  pub readonly first: Int,
  pub readonly bytes: List<u8> = [],
  starts: List<u16> = [],
}

pub fn Batch.size(self) -> Int { @starts.size }

// Where a name is in `bytes`. `place` counts from the first wagon of the batch.
pub inline fn Batch.span(self, place: Int) -> (Int, Int) {
  (@starts[place], if place + 1 < @starts.size { @starts[place + 1] } else { @bytes.size })
}

pub type Names {
  pub readonly size: Int = 0,
  pub readonly widest: Int = 0,  // in a terminal's columns
  pub readonly is_ascii: Bool = true,
  batches: List<Batch> = [],  // empty if the wagons are only numbered
}

pub fn Names.new() -> Names { Names {} }

// The names w1, w2 and so on, which take no memory.
pub fn Names.numbered(size: Size) -> Names {
  Names { size, widest: if size == 0 { 0 } else { "w{size}".size } }
}

pub fn Names.add(edit self, name: Str) {
  @is_ascii = @is_ascii and name.bytes.is_ascii()
  @store(name, unicode.display_width(name))
}

inline fn Names.store(edit self, name: [u8], width: Int) {
  if @batches.last() is not some(last) or u16.of(last.bytes.size) is none {
    @batches.push(Batch { first: @size })
  }

  edit batch = @batches[@batches.size - 1]
  batch.starts.push(u16(batch.bytes.size))
  batch.bytes.extend(name)
  @size += 1
  @widest = max(@widest, width)
}

pub fn Names.get(self, wagon: Int) -> Text {
  require 0 <= wagon < @size

  if @batches.is_empty() { return "w{wagon + 1}" }
  batch = @batches[@batches.partition_point(each => each.first <= wagon) - 1]
  (start, end) = batch.span(wagon - batch.first)
  batch.bytes[start..end].utf8() else panic("a name is text")
}

test "names come back as they went in, however long" {
  all: List<Text> = ["a", "tank-1", "x".repeat(65_529), "b", "y".repeat(70_000), "貨車", "c"]
  var names = Names()
  for name in all { names.add(name) }
  expect List.filled_by(names.size, wagon => names.get(wagon)) == all
  expect names.widest == 70_000 and not names.is_ascii
}

test "numbered names begin at w1" {
  names = Names.numbered(10)
  expect names.get(0) == "w1" and names.get(9) == "w10" and names.widest == 3
}
