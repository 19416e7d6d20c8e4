// Reads a large list of wagons a piece on each core, without holding its text.
//
// This only has to accept a good list. At the first sign of a mistake it gives up, and `parse` then
// finds the mistake and words it.
part of train

const piece_size = 1 << 16

// A piece is read with this much more, in which its last line most likely ends.
const overhang = 256

// Newlines after a piece, so that a line can be loaded 64 bytes at a time, and its words 16.
const padding = 80

const shortest_line = "a to b length 20 friction 0".size

// The wagons on the lines that begin in one part of the file.
data Piece { wagons: Wagons, names: Names, prints: Fingerprints }

data GaveUp {}

// Fails with a Mistake, or with an io.Error.
pub fn read(path: Path, plan: Plan) -> Train {
  // Whatever goes wrong here will go wrong again below, and be reported from there.
  in_pieces = read_in_pieces(path, plan) catch _ { none }
  if in_pieces is some(train) { return train }

  text = io.read_text(path)
  parse_quickly(text, plan) else parse(text, plan)
}

fn read_in_pieces(path: Path, plan: Plan) -> Train? {
  // A pipe can be read only once, and a small file isn't worth the threads.
  stat = try io.stat(path)
  if stat.kind != :file or stat.size <= piece_size { return none }

  file = io.open(path)
  sidings = Sidings(plan)
  file.fail_if_changed(() => {
    size = file.size()
    empty = Piece.new(size / shortest_line + 1)
    cores
      .fold(
        List.filled_by(size.ceil_div(piece_size), index => index * piece_size),
        :in_order,
        empty,
        start => read_piece(file, start, sidings) else fail GaveUp {},
        (edit whole, take piece) => whole.append(piece),
      )
      .into_train()
  })
}

fn read_piece(file: io.File, start: Int, sidings: Sidings) -> Piece? {
  // The byte before the piece says whether a line begins with it.
  from = max(start - 1, 0)
  var bytes = List<u8>(), wanted = piece_size + overhang, has_ended = false
  end = start + piece_size - from
  while not has_ended {
    had = bytes.size
    bytes.grow_to(wanted + padding, 0)
    size = had + file.read_at(from + had, edit bytes[had..wanted])
    bytes.truncate(size)

    // A piece in the middle of one long line has no line of its own.
    has_ended = size < wanted or bytes[end - 1..].has('\n') or (start > 0 and not bytes.has('\n'))
    wanted *= 2
  }

  size = bytes.size
  bytes.grow_by(padding, '\n')
  first_line = if start == 0 { byte_order_mark_size(bytes) } else { bytes.find_or_end('\n') + 1 }
  parse_piece(bytes, first_line, min(end, size), sidings)
}

fn parse_quickly(text: Str, plan: Plan) -> Train? {
  bytes = padded(text)
  (try parse_piece(bytes, byte_order_mark_size(bytes), text.size, Sidings(plan))).into_train()
}

fn byte_order_mark_size(bytes: [u8]) -> Int {
  if bytes.starts_with("\u{feff}") { 3 } else { 0 }
}

fn Piece.new(capacity: Int) -> Piece {
  Piece { wagons: Wagons(capacity), names: Names(), prints: Fingerprints() }
}

fn Piece.append(edit self, take later: Piece) {
  @wagons.extend(later.wagons)
  @names.append(take later.names)
  @prints.append(take later.prints)
}

fn Piece.into_train(take self) -> Train? {
  if @prints.may_repeat() { none } else { Train { wagons: take @wagons, names: take @names } }
}

// Reads the lines that begin from `first_line` up to `end`.
simd fn parse_piece(bytes: [u8], first_line: Int, end: Int, sidings: Sidings) -> Piece? {
  most_lines = max(end - first_line, 0) / shortest_line + 1
  var piece = Piece.new(most_lines), prints = List<u64>(), at = first_line
  prints.reserve_exact(most_lines)
  while at < end {
    line = bytes[at..at + padding]
    if scan_line(line, sidings) is some(found) {
      piece.wagons.push(found.wagon)
      piece.names.add_ascii(line[found.name_start..], found.name_size)
      prints.push(fingerprints.of(line[found.name_start..], found.name_size))
      at += found.size
    } else {
      at += try piece.add_unusual_line(bytes[at..], sidings, edit prints)
    }
  }

  piece.names.shrink()
  piece.prints.add(prints)
  piece
}

// Reads the first line of `bytes` as `parse` would, and returns its size.
fn Piece.add_unusual_line(
  edit self,
  bytes: [u8],
  sidings: Sidings,
  edit prints: List<u64>,
) -> Int? {
  text = try bytes.cut('\n').0.utf8()
  if text.starts_with("\u{feff}") { return none }  // `parse` allows for a second one.

  var line = lines.of(0, text) catch _ { return none }
  is_wagon = has_wagon(line) catch _ { return none }
  if is_wagon {
    (name, siding, length_mm, friction) = read_fields(edit line) catch _ { return none }
    @wagons.push(try sidings.wagon(padded(siding), siding.size, length_mm, friction))
    @names.add(name)
    prints.push(fingerprints.of(padded(name), name.size))
  }

  text.size + 1
}

fn padded(text: Str) -> List<u8> { concat([text, [u8('\n'); padding]]) }

data ScannedLine { size: Int, name_start: Int, name_size: Int, wagon: Wagon }

// Reads a line of the usual kind, which is plain ASCII of under 64 bytes with no comment. A bit for
// each byte shows where all its words are at once.
inline fn scan_line(line: [u8], sidings: Sidings) -> ScannedLine? {
  require line.size == padding

  in_words = bits_where(line, byte => (byte -% '!' <= '~' - '!') & (byte != '#'))
  blanks = bits_where(line, byte => (byte == ' ') | (byte == '\t') | (byte == '\r'))
  size = (~(in_words | blanks)).trailing_zeros()
  if size == 64 or line[size] != '\n' { return none }

  letters = in_words & ((u64(1) << size) - 1)
  var starts = letters & ~(letters <<% 1), ends = ~letters & (letters <<% 1)
  if starts.count_ones() != 7 { return none }

  (name_start, name_size) = next_word(edit starts, edit ends)
  if not is_word(line, next_word(edit starts, edit ends), "to") { return none }
  (siding_start, siding_size) = next_word(edit starts, edit ends)
  if not is_word(line, next_word(edit starts, edit ends), "length") { return none }
  (length_start, length_size) = next_word(edit starts, edit ends)
  if not is_word(line, next_word(edit starts, edit ends), "friction") { return none }
  (friction_start, friction_size) = next_word(edit starts, edit ends)

  length_mm = try small_number(line[length_start..], length_size)
  tenths = try tenths_in(line[friction_start..], friction_size)
  if not shortest_wagon_mm <= length_mm <= longest_wagon_mm or tenths > highest_friction.units {
    return none
  }

  wagon = try sidings.wagon(line[siding_start..], siding_size, length_mm, PerMille.units(tenths))
  ScannedLine { size: size + 1, name_start, name_size, wagon }
}

// A bit for each of the first 64 bytes that passes a test.
inline fn bits_where(bytes: [u8], test: fn(u8) -> Bool) -> u64 {
  require bytes.size >= 64

  var low: u32 = 0, high: u32 = 0
  for k in 0..32 {
    low |= if test(bytes[k]) { u32(1) << k } else { 0 }
  }

  for k in 0..32 {
    high |= if test(bytes[32 + k]) { u32(1) << k } else { 0 }
  }

  u64(low) | (u64(high) << 32)
}

// Takes the first word's start and size, from bits for where the words start and end.
inline fn next_word(edit starts: u64, edit ends: u64) -> (Int, Int) {
  (start, end) = (starts.trailing_zeros(), ends.trailing_zeros())
  starts &= starts -% 1
  ends &= ends -% 1
  (start, end - start)
}

inline fn is_word(line: [u8], word: (Int, Int), wanted: Str) -> Bool {
  word.1 == wanted.size and line[word.0..word.0 + wanted.size] == wanted.bytes
}

// Reads up to four digits. There's no branch on how many, since that's as good as random.
inline fn small_number(bytes: [u8], size: Int) -> Int? {
  if not 1 <= size <= 4 { return none }
  digits = u64((bytes.load_le32(0) ^ 0x3030_3030) <<% (8 * (4 - size)))
  if ((digits + 0x7676_7676) | digits) & 0x8080_8080 != 0 { return none }

  pairs = (digits * 10 + (digits >> 8)) & 0x00ff_00ff
  Int((pairs & 0xff) * 100 + (pairs >> 16))
}

// Reads a whole number, or one with a single decimal place.
inline fn tenths_in(bytes: [u8], size: Int) -> Int? {
  if size < 3 or bytes[size - 2] != '.' { return 10 * try small_number(bytes, size) }
  10 * try small_number(bytes, size - 2) + try bytes[size - 1].to_digit(10)
}

// Finds a siding by its name.
type Sidings { plan: read Plan, slots: List<SidingSlot> }

// `head` is the first eight bytes of the name, and an empty slot has a size of 0.
data SidingSlot { head: u64 = 0, size: Int = 0, siding: u32 = 0, room: Int = 0 }

fn Sidings.new(plan: Plan) -> Sidings {
  var slots = List.filled(8 << plan.sidings.size.bit_width(), SidingSlot {})
  for index, siding in plan.sidings {
    name = padded(siding.name)
    size = siding.name.size
    var slot = first_slot(name, size, slots.size)
    while slots[slot].size != 0 { slot = (slot + 1) % slots.size }
    slots[slot] = SidingSlot {
      head: fingerprints.head(name, size),
      size,
      siding: u32(index),
      room: siding.room,
    }
  }

  Sidings { plan, slots }
}

inline fn first_slot(name: [u8], size: Int, slot_count: Int) -> Int {
  Int(fingerprints.of(name, size) >> 32) & (slot_count - 1)
}

// A wagon for the siding that's named by the first `size` bytes, if there's one and it has the
// room.
inline fn Sidings.wagon(self, name: [u8], size: Int, length_mm: Int, friction: PerMille) -> Wagon? {
  head = fingerprints.head(name, size)
  var place = first_slot(name, size, @slots.size)
  loop {
    slot = @slots[place]
    if slot.size == 0 { return none }
    if slot.head == head
        and slot.size == size
        and (size <= 8 or @plan.sidings[slot.siding].name.bytes == name[..size]) {
      if length_mm * millimetre > slot.room { return none }
      return wagon_of(slot.siding, length_mm, friction)
    }

    place = (place + 1) & (@slots.size - 1)
  }
}
