// The names of a train's wagons, packed so that each costs two bytes more than its text.
import unicode

// How many numbered names make a batch.
const numbered_batch = 2048

// The names of some wagons that follow each other.
pub type Batch {
  pub readonly first: Int,
  pub readonly bytes: List<u8> = [],
  starts: List<u16> = [],
  is_ascii: Bool = true,
}

pub fn Batch.size(self) -> Int { @starts.size }

pub inline fn Batch.has(self, wagon: Int) -> Bool { @first <= wagon < @first + @starts.size }

// Where a wagon's name is in `bytes`.
pub inline fn Batch.span(self, wagon: Int) -> (Int, Int) {
  place = wagon - @first
  (@starts[place], if place + 1 < @starts.size { @starts[place + 1] } else { @bytes.size })
}

fn Batch.name(self, wagon: Int) -> Str {
  (start, end) = @span(wagon)
  @bytes[start..end].utf8() else panic("a name is text")
}

// How many of a terminal's columns a wagon's name takes.
pub inline fn Batch.width(self, wagon: Int) -> Int {
  (start, end) = @span(wagon)
  if @is_ascii { end - start } else { unicode.display_width(@name(wagon)) }
}

pub type Names {
  pub readonly size: Int = 0,
  pub readonly widest: Int = 0,  // in a terminal's columns
  batches: List<Batch> = [],     // empty if the wagons are only numbered
}

pub fn Names.new() -> Names { Names {} }

// The names w1, w2 and so on, which take no memory.
pub fn Names.numbered(size: Size) -> Names {
  Names { size, widest: if size == 0 { 0 } else { "w{size}".size } }
}

pub fn Names.add(edit self, name: Str) {
  @begin_name(unicode.display_width(name))
  edit batch = @batches[@batches.size - 1]
  batch.bytes.extend(name)
  batch.is_ascii = batch.is_ascii and name.bytes.is_ascii()
}

// Adds the first `size` bytes, which are printable ASCII. There have to be 16 to copy.
pub inline fn Names.add_ascii(edit self, bytes: [u8], size: Int) {
  @begin_name(size)
  edit batch = @batches[@batches.size - 1]

  // A copy of one fixed size is much the quicker.
  end = batch.bytes.size + size
  if size <= 16 { batch.bytes.extend(bytes[..16]) } else { batch.bytes.extend(bytes[..size]) }
  batch.bytes.truncate(end)
}

pub fn Names.append(edit self, take later: Names) {
  for batch in take later.batches { @batches.push(Batch { ..batch, first: @size + batch.first }) }
  @size += later.size
  @widest = max(@widest, later.widest)
}

// Gives back the room that was kept for more names.
pub fn Names.shrink(edit self) {
  for edit batch in @batches {
    batch.bytes.shrink_to_fit()
    batch.starts.shrink_to_fit()
  }
}

inline fn Names.begin_name(edit self, width: Int) {
  if @batches.last() is not some(last) or u16.of(last.bytes.size) is none {
    @batches.push(Batch { first: @size })
  }

  edit batch = @batches[@batches.size - 1]
  batch.starts.push(u16(batch.bytes.size))
  @size += 1
  @widest = max(@widest, width)
}

pub fn Names.get(self, wagon: Int) -> Text {
  require 0 <= wagon < @size

  if @batches.is_empty() { return "w{wagon + 1}" }
  @batches[@batches.partition_point(batch => batch.first <= wagon) - 1].name(wagon)
}

pub fn Names.batch_count(self) -> Int {
  if @batches.is_empty() { @size.ceil_div(numbered_batch) } else { @batches.size }
}

pub fn Names.batch(self, index: Int) -> Batch {
  if not @batches.is_empty() { return @batches[index] }

  var batch = Batch { first: index * numbered_batch }
  for wagon in batch.first..min(batch.first + numbered_batch, @size) {
    batch.starts.push(u16(batch.bytes.size))
    batch.bytes.push('w')
    batch.bytes.extend_number(wagon + 1, 10)
  }

  batch
}

test "names come back as they went in, however long" {
  all: List<Text> = ["a", "tank-1", "x".repeat(65_529), "b", "y".repeat(70_000), "貨車", "c"]
  var names = Names()
  for name in all { names.add(name) }
  expect List.filled_by(names.size, wagon => names.get(wagon)) == all
  expect names.widest == 70_000
}

test "numbered names begin at w1" {
  names = Names.numbered(10)
  expect names.get(0) == "w1" and names.get(9) == "w10" and names.widest == 3
}
