// One frame of the animation: the hill from the side, the yard from above, and a line of status.
import unicode
import ./canvas { Canvas, Cell, Ink }
import ./diagram { Diagram, approach_columns }
import ./outcome
import ./plan { Track, sensor_spacing }
import ./report
import ./yard { Yard }

const hill_rows = 3
const yard_top = hill_rows + 1
const name_columns = 8
const label_columns = name_columns + 11
const narrowest = 40

const destination_inks: [Ink; 6] = [:yellow, :cyan, :magenta, :green, :blue, :orange]
const eighths: [Char; 9] = [' ', '▁', '▂', '▃', '▄', '▅', '▆', '▇', '█']

// `rows` is none if any number will do.
pub data Screen { columns: Int, rows: Int?, has_color: Bool }

// The number of lines is the same in every frame for a given screen.
pub fn frame(yard: Yard, screen: Screen) -> List<Text> {
  width = max(screen.columns, narrowest) - label_columns
  diagram = Diagram(yard.plan, width)

  // The status takes two lines, and the cursor rests on a third.
  all_rows = yard_top + diagram.rows
  height = screen.rows.map(rows => (rows - 3).clamp(0, all_rows)) else all_rows
  var canvas = Canvas(width, height)
  draw_hill(edit canvas, yard, diagram)
  for track in 0..yard.plan.tracks.size { draw_track(edit canvas, yard, diagram, track) }
  draw_waiting(edit canvas, yard, diagram)
  for track, queue in yard.queues {
    for wagon in queue {
      if yard.runs[wagon].track == track { draw_wagon(edit canvas, yard, diagram, wagon) }
    }
  }

  var out = List<Text>()
  for row in 0..height {
    is_siding = row >= yard_top and (row - yard_top) % 2 == 0
    label = if is_siding { label_of(yard, (row - yard_top) / 2, screen.has_color) } else { "" }
    out.push((canvas.line(row, screen.has_color) + label).trim_end())
  }

  out.push(left_out(height < all_rows, width < diagram.width))
  out.push(unicode.truncate(status(yard), width + label_columns - 1))
  out
}

table left_out(is_too_tall: Bool, is_too_wide: Bool) -> Str {
  false | false => ""
  true  | false => "(more sidings below)"
  false | true  => "(more track to the right)"
  true  | true  => "(more below and to the right)"
}

fn ink_of(siding: Int) -> Ink { destination_inks[siding % destination_inks.size] }

// The height of the longest route, stretched to fill its rows.
fn draw_hill(edit canvas: Canvas, yard: Yard, diagram: Diagram) {
  last = yard.plan.tracks.max_by(track => track.end) else panic("a plan has a track")
  route = yard.plan.tracks.filter(track => track.leads_to(last.first_siding))
  fall_to = List.filled_by(canvas.width - approach_columns, column => {
    route.sum(
      track => track.pull
        * ((column * diagram.column_length).clamp(track.start, track.end) - track.start)
    )
  })

  top = 8 * hill_rows
  whole_fall = max(fall_to[fall_to.size - 1], 1)
  for column in 0..canvas.width {
    level = if column < approach_columns {
      top - (approach_columns - column)
    } else {
      top - Int(i128(top - 1) * fall_to[column - approach_columns] / whole_fall)
    }

    for row in 0..hill_rows {
      glyph = eighths[(level - 8 * (hill_rows - 1 - row)).clamp(0, 8)]
      canvas.put(column, row, Cell { glyph, ink: :faint })
    }
  }
}

// Which of a track's cells a position falls in, or how many there are if it's the track's end.
fn cell_at(track: Track, cells: Int, position: Int) -> Int {
  Int(i128(position - track.start) * cells / (track.end - track.start))
}

fn draw_track(edit canvas: Canvas, yard: Yard, diagram: Diagram, index: Int) {
  track = yard.plan.tracks[index]
  strip = diagram.strips[index]
  for column in strip.from + 1..=min(strip.to, canvas.width) {
    canvas.put(column, yard_top + strip.row, Cell { glyph: '─' })
  }

  if track.brake_end is some(brake_end) {
    for sensor in 0..3 {
      (column, row) =
        strip.cell(cell_at(track, strip.size(), track.start + sensor * sensor_spacing))
      if column > strip.from { canvas.put(column, yard_top + row, Cell { glyph: '┄' }) }
    }

    is_closed = yard.brakes[index].is_closed(yard.now)
    for cell in cell_at(track, strip.size(), track.brake_start())..=cell_at(
      track,
      strip.size(),
      brake_end - 1,
    ) {
      column = max(strip.cell(cell).0, strip.from + 1)
      canvas.put(column, yard_top + strip.row, Cell { glyph: '═' })
      if is_closed {
        canvas.put(column, yard_top + strip.row - 1, Cell { glyph: '▼', ink: :alarm })
      }
    }
  }

  match track.exit {
    :buffer => canvas.put(strip.to + 1, yard_top + strip.row, Cell { glyph: '┨' })
    :onward => {}
    :switch(_) => draw_switch(edit canvas, yard, diagram, index)
  }
}

// The way that's set is joined up, and the other is faint.
fn draw_switch(edit canvas: Canvas, yard: Yard, diagram: Diagram, track: Int) {
  switch = yard.switches[track]
  is_moving = switch.is_moving(yard.now)
  for side in plan.Side.all {
    branch = diagram.strips[yard.plan.branch(track, side)]
    ink: Ink = if side == switch.side and not is_moving { :plain } else { :faint }
    for cell in 0..branch.climb.abs() {
      (column, row) = branch.cell(cell)
      glyph = if row != branch.row { '│' } else if side == :left { '╭' } else { '╰' }
      canvas.put(column, yard_top + row, Cell { glyph, ink })
    }
  }

  glyph = if is_moving { '×' } else if switch.side == :left { '╯' } else { '╮' }
  canvas.put(diagram.strips[track].to, yard_top + diagram.strips[track].row, Cell {
    glyph,
    ink: :bright,
  })
}

// A wagon has its destination's color, with that siding's initial at its front. A stray has a red !
// there instead.
fn wagon_cell(yard: Yard, wagon: Int, is_front: Bool) -> Cell {
  destination = yard.wagons[wagon].destination
  if not is_front { return Cell { glyph: '█', ink: ink_of(destination) } }
  if yard.is_stray(wagon) { return Cell { glyph: '!', ink: :alarm, is_inverted: true } }

  initial = yard.plan.sidings[destination].name.char_list()[0]
  glyph = if unicode.char_width(initial) == 1 { unicode.upper_char(initial) } else { '#' }
  Cell { glyph, ink: ink_of(destination), is_inverted: true }
}

// Draws the part of a wagon that's before the crest.
fn draw_on_approach(edit canvas: Canvas, yard: Yard, diagram: Diagram, wagon: Int, front: Int) {
  tail = front - yard.wagons[wagon].length()
  first = approach_columns + tail.floor_div(diagram.column_length)
  end = approach_columns + min(front, 0).floor_div(diagram.column_length)
  for column in max(first, 0)..end {
    cell = wagon_cell(yard, wagon, is_front: front <= 0 and column == end - 1)
    canvas.put(column, yard_top + diagram.strips[0].row, cell)
  }
}

fn draw_waiting(edit canvas: Canvas, yard: Yard, diagram: Diagram) {
  for column in 0..approach_columns {
    canvas.put(column, yard_top + diagram.strips[0].row, Cell { glyph: '─' })
  }

  var front = yard.front_of_train()
  for wagon in yard.runs.size..yard.wagons.size {
    if front < -approach_columns * diagram.column_length { break }
    draw_on_approach(edit canvas, yard, diagram, wagon, front)
    front -= yard.wagons[wagon].length()
  }
}

fn draw_wagon(edit canvas: Canvas, yard: Yard, diagram: Diagram, wagon: Int) {
  siding = yard.ledger.entries[wagon].siding
  front = yard.runs[wagon].front + drawn_off_by(yard, siding)
  tail = front - yard.wagons[wagon].length()
  draw_on_approach(edit canvas, yard, diagram, wagon, front)
  if front <= 0 { return }

  var index = yard.runs[wagon].tail_track
  loop {
    track = yard.plan.tracks[index]
    strip = diagram.strips[index]
    has_front = front <= track.end

    // The cell that its tail is in is left for the front of the wagon behind.
    last = cell_at(track, strip.size(), min(front, track.end) - 1)
    first = if tail <= track.start { 0 } else { cell_at(track, strip.size(), tail - 1) + 1 }
    for cell in (if has_front { min(first, last) } else { first })..=last {
      (column, row) = strip.cell(cell)
      canvas.put(column, yard_top + row, wagon_cell(yard, wagon, has_front and cell == last))
    }

    if has_front or track.exit is :buffer { return }
    index = yard.plan.next_toward(index, siding)
  }
}

// The yard takes a siding's wagons away at the end of the engine's visit. Here they slide out.
// Strays that are being fetched don't, since they'd slide through the wagons that stay.
fn drawn_off_by(yard: Yard, siding: Int) -> Int {
  visit = yard.engine else return 0
  if visit.siding != siding or visit.errand == :fetch_strays { return 0 }
  yard.booked(siding) / (visit.until - visit.from) * (yard.now - visit.from)
}

// A siding's name, and the coupling speed of the last wagon to stop in it.
fn label_of(yard: Yard, siding: Int, has_color: Bool) -> Text {
  name =
    unicode.pad_end(unicode.truncate(yard.plan.sidings[siding].name, name_columns), name_columns)
  label = " " + canvas.inked(name, ink_of(siding), has_color)
  standing = yard.queues[yard.plan.sidings[siding].track].filter(
    each => yard.ledger.entries[each].stage == :standing
  )
  wagon = standing.last() else return label
  last = yard.runs[wagon].coupling else panic("a standing wagon has coupled")
  speed = outcome.mm_per_second(last.speed)
  label + canvas.inked(
    "{"{speed}".pad_start(4)} mm/s",
    if speed > report.hard_limit(yard.plan) { :alarm } else { :plain },
    has_color,
  )
}

fn name_of(yard: Yard, wagon: Int) -> Text { yard.names.get(yard.place_in_list(wagon)) }

fn status(yard: Yard) -> Text {
  doing = if yard.engine is some(visit) {
    name = yard.plan.sidings[visit.siding].name
    match visit.errand {
      :draw_off => "paused: drawing off {name}"
      :fetch_strays => "fetching strays from {name}"
    }
  } else if yard.paused_for() is some(siding) {
    "paused: no room in {yard.plan.sidings[siding].name}"
  } else if yard.wagons.get(yard.runs.size) is some(next) {
    if yard.held_behind() is some(stiff) {
      "held behind {name_of(yard, stiff)}"
    } else {
      "next: {name_of(yard, yard.runs.size)} to {yard.plan.sidings[next.destination].name}"
    }
  } else if yard.is_finished() {
    "finished"
  } else {
    "all pushed"
  }

  pass = if yard.pass() > 1 { "pass {yard.pass()}: " } else { "" }
  pushed = "{yard.runs.size - yard.pass_start()} of {yard.wagons.size - yard.pass_start()} pushed"
  "{report.clock(yard.now)}   {pass}{pushed}   {yard.stray_count()} astray   {doing}"
}
