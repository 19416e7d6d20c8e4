// Reads a large list of wagons a piece on each core, without holding its text.
//
// This only has to accept a good list. At the first sign of a mistake it gives up, and `parse` then
// finds the mistake and words it.
part of train

const piece_size = 1 << 17

// A piece is read with this much more, in which its last line most likely ends.
const overhang = 256

// Newlines after a piece, so that a word can be loaded from anywhere in it.
const padding = 16

const shortest_line = "a to b length 20 friction 0".size

// The wagons on the lines that begin in one part of the file.
data Piece { wagons: List<Wagon>, names: Names, prints: Fingerprints }

data GaveUp {}

// Fails with a Mistake, or with an io.Error.
pub fn read(path: Path, plan: Plan) -> Train {
  // Whatever goes wrong here will go wrong again below, and be reported from there.
  in_pieces = read_in_pieces(path, plan) catch _ { none }
  if in_pieces is some(train) { return train }

  text = io.read_text(path)
  parse_quickly(text, plan) else parse(text, plan)
}

fn read_in_pieces(path: Path, plan: Plan) -> Train? {
  // A pipe can be read only once, and a small file isn't worth the threads.
  stat = try io.stat(path)
  if stat.kind != :file or stat.size <= piece_size { return none }

  file = io.open(path)
  sidings = Sidings(plan)
  file.fail_if_changed(() => {
    size = file.size()
    empty = Piece.new(size / shortest_line + 1)
    cores
      .fold(
        List.filled_by(size.ceil_div(piece_size), index => index * piece_size),
        :in_order,
        empty,
        start => read_piece(file, start, sidings) else fail GaveUp {},
        (edit whole, take piece) => whole.append(piece),
      )
      .into_train()
  })
}

fn read_piece(file: io.File, start: Int, sidings: Sidings) -> Piece? {
  // The byte before the piece says whether a line begins with it.
  from = max(start - 1, 0)
  var bytes = List<u8>(), wanted = piece_size + overhang, has_ended = false
  end = start + piece_size - from
  while not has_ended {
    had = bytes.size
    bytes.grow_to(wanted + padding, 0)
    size = had + file.read_at(from + had, edit bytes[had..wanted])
    bytes.truncate(size)

    // A piece in the middle of one long line has no line of its own.
    has_ended = size < wanted or bytes[end - 1..].has('\n') or (start > 0 and not bytes.has('\n'))
    wanted *= 2
  }

  size = bytes.size
  bytes.grow_by(padding, '\n')
  first_line = if start == 0 { byte_order_mark_size(bytes) } else { bytes.find_or_end('\n') + 1 }
  parse_piece(bytes, first_line, min(end, size), sidings)
}

fn parse_quickly(text: Str, plan: Plan) -> Train? {
  bytes = concat([text, "\n".repeat(padding)])
  (try parse_piece(bytes, byte_order_mark_size(bytes), text.size, Sidings(plan))).into_train()
}

fn byte_order_mark_size(bytes: [u8]) -> Int {
  if bytes.starts_with("\u{feff}") { 3 } else { 0 }
}

fn Piece.new(capacity: Int) -> Piece {
  var piece = Piece { wagons: [], names: Names(), prints: Fingerprints() }
  piece.wagons.reserve_exact(capacity)
  piece
}

fn Piece.append(edit self, take later: Piece) {
  @wagons.extend(later.wagons)
  @names.append(take later.names)
  @prints.append(take later.prints)
}

fn Piece.into_train(take self) -> Train? {
  if @prints.may_repeat() { none } else { Train { wagons: take @wagons, names: take @names } }
}

// Reads the lines that begin from `first_line` up to `end`.
fn parse_piece(bytes: [u8], first_line: Int, end: Int, sidings: Sidings) -> Piece? {
  var piece = Piece.new(max(end - first_line, 0) / shortest_line + 1), at = first_line
  var prints = List<u64>()
  prints.reserve_exact(max(end - first_line, 0) / shortest_line + 1)
  while at < end {
    if scan_line(bytes, at, sidings) is some((name_end, wagon, next_line)) {
      piece.wagons.push(wagon)
      piece.names.add_ascii(bytes[at..name_end])
      prints.push(fingerprints.of(bytes[at..], name_end - at))
      at = next_line
      continue
    }

    text = try bytes[at..].cut('\n').0.utf8()
    at += text.size + 1
    if text.starts_with("\u{feff}") { return none }  // `parse` allows for a second one.

    var line = lines.of(0, text)
    if line.is_done() { continue }
    (name, siding, length_mm, friction) = read_fields(edit line) catch _ { return none }
    bytes_of_name = concat([name, "\n".repeat(padding)])
    piece.wagons.push(
      try sidings.wagon(concat([siding, "\n".repeat(padding)]), siding.size, length_mm, friction)
    )
    piece.names.add(name)
    prints.push(fingerprints.of(bytes_of_name, name.size))
  }

  piece.names.shrink()
  piece.prints.add(prints)
  piece
}

const plain_name = ascii_set_where(c => c is '!'..='~' and c != '#')

// Reads a line of the usual kind: plain ASCII, spaces between the words, and no comment. Returns
// the end of its name, its wagon and the start of the next line.
inline fn scan_line(bytes: [u8], start: Int, sidings: Sidings) -> (Int, Wagon, Int)? {
  name_end = bytes.skip(start, plain_name)
  if name_end == start { return none }

  siding_start = try after_keyword(bytes, name_end, "to ")
  siding_end = bytes.skip(siding_start, plain_name)
  var at = try after_keyword(bytes, siding_end, "length ")
  length_mm = try scan_number(bytes, edit at)
  at = try after_keyword(bytes, at, "friction ")
  var tenths = 10 * try scan_number(bytes, edit at)
  if bytes[at] == '.' and bytes[at + 1].is_digit() {
    tenths += bytes[at + 1] - '0'
    at += 2
  }

  if bytes[at] == '\r' { at += 1 }
  if bytes[at] != '\n' or tenths > highest_friction.units { return none }
  if not shortest_wagon_mm <= length_mm <= longest_wagon_mm { return none }

  wagon = try sidings.wagon(
    bytes[siding_start..],
    siding_end - siding_start,
    length_mm,
    PerMille.units(tenths),
  )
  (name_end, wagon, at + 1)
}

// Passes some spaces, a keyword that ends with a space, and any more spaces.
inline fn after_keyword(bytes: [u8], from: Int, keyword: Str) -> Int? {
  if bytes[from] != ' ' { return none }
  var at = from + 1
  while bytes[at] == ' ' { at += 1 }
  if bytes[at..at + keyword.size] != keyword.bytes { return none }
  at += keyword.size
  while bytes[at] == ' ' { at += 1 }
  at
}

// Reads one to four digits. There's no branch on how many, since that's as good as random.
inline fn scan_number(bytes: [u8], edit at: Int) -> Int? {
  values = u64(bytes.load_le32(at) ^ 0x3030_3030)
  others = (((values & 0x7f7f_7f7f) + 0x7676_7676) | values) & 0x8080_8080
  digits = (others | (1 << 32)).trailing_zeros() / 8
  if digits == 0 { return none }

  at += digits
  aligned = (values << (8 * (4 - digits))) & 0xffff_ffff
  pairs = (aligned * 10 + (aligned >> 8)) & 0x00ff_00ff
  Int((pairs & 0xff) * 100 + (pairs >> 16))
}

// Finds a siding by its name.
type Sidings { plan: read Plan, slots: List<SidingSlot> }

// `head` is the first eight bytes of the name, and an empty slot has a size of 0.
data SidingSlot { head: u64 = 0, size: Int = 0, siding: u32 = 0, room: Int = 0 }

fn Sidings.new(plan: Plan) -> Sidings {
  var slots = List.filled(8 << plan.sidings.size.bit_width(), SidingSlot {})
  for index, siding in plan.sidings {
    name = concat([siding.name, "\n".repeat(padding)])
    size = siding.name.size
    var slot = first_slot(name, size, slots.size)
    while slots[slot].size != 0 { slot = (slot + 1) % slots.size }
    slots[slot] = SidingSlot {
      head: fingerprints.head(name, size),
      size,
      siding: u32(index),
      room: siding.room,
    }
  }

  Sidings { plan, slots }
}

inline fn first_slot(name: [u8], size: Int, slot_count: Int) -> Int {
  Int(fingerprints.of(name, size) >> 32) & (slot_count - 1)
}

// A wagon for the siding that's named by the first `size` bytes, if there's one and it has the
// room.
inline fn Sidings.wagon(self, name: [u8], size: Int, length_mm: Int, friction: PerMille) -> Wagon? {
  head = fingerprints.head(name, size)
  var place = first_slot(name, size, @slots.size)
  loop {
    slot = @slots[place]
    if slot.size == 0 { return none }
    if slot.head == head
        and slot.size == size
        and (size <= 8 or @plan.sidings[slot.siding].name.bytes == name[..size]) {
      if length_mm * millimetre > slot.room { return none }
      return wagon_of(slot.siding, length_mm, friction)
    }

    place = (place + 1) & (@slots.size - 1)
  }
}
