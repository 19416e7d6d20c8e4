// The report's line for each wagon. The columns are measured first, so that batches of lines can
// then be written on any core, and needn't all be held at once.
part of report

const gap = 2
const buffer_stop = "buffer stop"

// Text is copied in blocks of this many bytes. What spills over is overwritten by the next cell.
const block = 16

// A cell that's ready to copy, with its padding. `bytes` goes on for a block beyond `size`.
data Cell { bytes: List<u8>, size: Int }

fn Cell.new(text: Str) -> Cell {
  Cell { bytes: concat([text, " ".repeat(block)]), size: text.size }
}

fn padded(text: Str, width: Int) -> Text { unicode.pad_end(text, width + gap) }

// The cells for a friction, by its tenths. They're as wide as the headings, which is eight bytes.
const friction_cells: List<u64> =
  List.filled_by(highest_friction.units + 1, tenths => eight_bytes("{tenths / 10}.{tenths % 10}"))

// The cells for the usual coupling speeds.
const speed_cells: List<u64> = List.filled_by(1000, speed => eight_bytes("{speed}"))

const dash_cell = eight_bytes("-")

fn eight_bytes(text: Str) -> u64 { text.pad_start(8).bytes.load_le64(0) }

const note_names: [Str; 5] = ["stray", "hard", "on the move", "stalled", "stiff"]

// The end of a line, with a note for each bit that's set. `lead` comes before any notes.
fn notes_cell(bits: Int, lead: Str) -> Cell {
  var notes = List<Str>()
  for bit, name in note_names {
    if (bits >> bit) & 1 == 1 { notes.push(name) }
  }

  Cell(if notes.is_empty() { "\n" } else { "{lead}{notes.join(", ")}\n" })
}

// The trip that each wagon's line tells of. It's empty if there was only one pass.
type LastTrips { trips: List<Int> }

fn LastTrips.new(outcome: Outcome) -> LastTrips {
  if not outcome.has_passes() { return LastTrips { trips: [] } }

  var trips = List.filled_by(outcome.pushed, wagon => wagon)
  for trip in outcome.pushed..outcome.trips() { trips[outcome.wagon_on(trip)] = trip }
  LastTrips { trips }
}

inline fn LastTrips.of(self, wagon: Int) -> Int { @trips.get(wagon) else wagon }

data Columns {
  heading: Text,
  name_width: Int,
  speed_width: Int,
  against_width: Int,
  hard_limit: Int,
  destinations: List<Cell>,  // for each siding
  reached: List<Cell>,       // likewise
  buffer_stop: Cell,
  notes: List<Cell>,
  passes: List<Cell>,  // the note that names each
  notes_after_pass: List<Cell>,
  last_trips: LastTrips,
  waiting: (Cell, Cell),  // what comes before and after the friction of a wagon that wasn't pushed
}

fn Columns.new(plan: Plan, train: Train, outcome: Outcome) -> Columns {
  var is_destination = List.filled(plan.sidings.size, false)
  for wagon in 0..train.wagons.size() { is_destination[train.wagons.at(wagon).destination] = true }

  name_width = max("wagon".size, train.names.widest)
  for_width = siding_width(plan, "for", siding => is_destination[siding])
  reached_width = siding_width(
    plan,
    "went to",
    siding => outcome.standing[siding] + outcome.drawn_off[siding] > 0,
  )
  last_trips = LastTrips(outcome)
  fastest = last_trips.trips.map(trip => Int(outcome.arrivals.at(trip).mm_per_second)).max()
    else (outcome.couplings_at.size - 1)
  speed_width = max("mm/s".size, "{fastest}".size)
  against_width = measure_against(train, outcome, last_trips)
  Columns {
    heading: padded("wagon", name_width)
      + padded("for", for_width)
      + padded("went to", reached_width)
      + "{"mm/s".pad_start(speed_width)}  {padded("against", against_width)}"
      + "friction  measured  notes\n",
    name_width,
    speed_width,
    against_width,
    hard_limit: hard_limit(plan),
    destinations: plan.sidings.map(siding => Cell(padded(siding.name, for_width))),
    reached: plan.sidings.map(siding => Cell(padded(siding.name, reached_width))),
    buffer_stop: Cell(padded(buffer_stop, against_width)),
    notes: List.filled_by(1 << note_names.size, bits => notes_cell(bits, "  ")),
    passes: List.filled_by(outcome.pass_ends.size, index => Cell("  pass {index + 1}")),
    notes_after_pass: List.filled_by(1 << note_names.size, bits => notes_cell(bits, ", ")),
    last_trips,
    waiting: (
      Cell(
        "{padded("-", reached_width)}{"-".pad_start(speed_width)}  {padded("-", against_width)}"
      ),
      Cell("         -  waiting\n"),
    ),
  }
}

fn siding_width(plan: Plan, heading: Str, is_shown: fn(Int) -> Bool) -> Int {
  var width = heading.size
  for index, siding in plan.sidings {
    if is_shown(index) { width = max(width, unicode.display_width(siding.name)) }
  }

  width
}

fn measure_against(train: Train, outcome: Outcome, last_trips: LastTrips) -> Int {
  // The first wagon always ends at a buffer stop.
  var width = if outcome.pushed > 0 { buffer_stop.size } else { "against".size }

  // Names tend to grow along a list, so the widest is soonest found from its end.
  for index in reverse 0..train.names.batch_count() {
    if width >= train.names.widest { break }
    batch = train.names.batch(index)
    for wagon in batch.first..min(batch.first + batch.size(), outcome.pushed) {
      trip = last_trips.of(wagon)
      other = outcome.wagon_on(outcome.arrivals.at(trip).against(trip) else continue)
      width = max(
        width,
        if batch.has(other) {
          batch.width(other)
        } else {
          unicode.display_width(train.names.get(other))
        },
      )
    }
  }

  width
}

// Lines that are being written. There's room in `bytes` beyond `size`.
data Sheet { bytes: List<u8>, size: Int = 0 }

inline fn Sheet.make_room(edit self, size: Int) {
  if @size + size + block > @bytes.size { @bytes.grow_to(2 * (@size + size + block), 0) }
}

inline fn Sheet.add(edit self, cell: Cell) {
  @make_room(cell.size)
  for at in 0..cell.size by block {
    @bytes[@size + at..@size + at + block].copy_from(cell.bytes[at..at + block])
  }

  @size += cell.size
}

inline fn Sheet.add_spaces(edit self, count: Int) {
  @make_room(count)
  for at in 0..count by block { @bytes[@size + at..@size + at + block].fill(' ') }
  @size += count
}

// Adds the last `width` of eight bytes.
inline fn Sheet.add_number(edit self, cell: u64, width: Int) {
  @make_room(8)
  @bytes.store_le64(@size, cell >> (8 * (8 - width)))
  @size += width
}

inline fn Sheet.add_name(edit self, batch: Batch, wagon: Int, width: Int) {
  (start, end) = batch.span(wagon)
  @make_room(end - start)
  if end - start <= block and start + block <= batch.bytes.size {
    @bytes[@size..@size + block].copy_from(batch.bytes[start..start + block])
  } else {
    @bytes[@size..@size + end - start].copy_from(batch.bytes[start..end])
  }

  @size += end - start
  @add_spaces(width + gap - batch.width(wagon))
}

// The lines for one batch of the train's names.
fn wagon_rows(columns: Columns, train: Train, outcome: Outcome, index: Int) -> List<u8> {
  batch = train.names.batch(index)
  var sheet = Sheet { bytes: List.filled(batch.size() * columns.heading.size, 0) }
  strays = outcome.left_astray()
  var next_stray = strays.partition_point(stray => stray.wagon < batch.first)
  for wagon in batch.first..batch.first + batch.size() {
    destination = train.wagons.at(wagon).destination
    friction = friction_cells[motion.share_of(train.wagons.at(wagon).friction).units]
    sheet.add_name(batch, wagon, columns.name_width)
    sheet.add(columns.destinations[destination])
    if wagon >= outcome.pushed {
      sheet.add(columns.waiting.0)
      sheet.add_number(friction, 8)
      sheet.add(columns.waiting.1)
      continue
    }

    trip = columns.last_trips.of(wagon)
    arrival = outcome.arrivals.at(trip)
    is_stray = strays.get(next_stray)?.wagon == wagon
    sheet.add(columns.reached[if is_stray { strays[next_stray].siding } else { destination }])
    next_stray += Int(is_stray)

    speed = arrival.mm_per_second
    sheet.add_number(speed_cells.get(speed) else eight_bytes("{speed}"), columns.speed_width)
    sheet.add_spaces(gap)
    match arrival.against(trip).map(met => outcome.wagon_on(met)) {
      none => sheet.add(columns.buffer_stop)
      some(other) if batch.has(other) => sheet.add_name(batch, other, columns.against_width)
      some(other) => sheet.add(Cell(padded(train.names.get(other), columns.against_width)))
    }

    sheet.add_number(friction, 8)
    sheet.add_spaces(gap)
    sheet.add_number(
      arrival.measured_friction().map(share => friction_cells[share.units]) else dash_cell,
      8,
    )
    bits = note_bits(arrival, is_stray, columns.hard_limit)
    if trip == wagon {
      sheet.add(columns.notes[bits])
    } else {
      sheet.add(columns.passes[outcome.pass_of(trip) - 1])
      sheet.add(columns.notes_after_pass[bits])
    }
  }

  sheet.bytes.truncate(sheet.size)
  sheet.bytes
}

// These are in the order of `note_names`.
fn note_bits(arrival: Arrival, is_stray: Bool, hard_limit: Int) -> Int {
  Int(is_stray)
    + 2 * Int(arrival.mm_per_second > hard_limit)
    + 4 * Int(arrival.is_on_the_move())
    + 8 * Int(arrival.has_stalled())
    + 16 * Int(arrival.is_stiff())
}
