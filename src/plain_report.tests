// The report written in the plainest way, straight from a finished yard, to check the fast one by.
import unicode
import ./motion { millimetre_per_second }
import ./report { clock }
import ./yard { Coupling, Yard }

// With `is_brief`, there's no line for each wagon.
pub fn text(yard: Yard, is_brief: Bool) -> Text {
  wagons = if is_brief { "" } else { wagon_table(yard) + "\n" }
  "{wagons}{siding_table(yard)}\n{strays(yard)}\n{summary(yard)}"
}

fn mm_per_second(speed: Int) -> Int { (speed + millimetre_per_second / 2) / millimetre_per_second }

// A coupling is hard if it's at more than twice the speed that the brakes aim for.
fn is_hard(yard: Yard, coupling: Coupling) -> Bool {
  mm_per_second(coupling.speed) > hard_limit(yard)
}

fn hard_limit(yard: Yard) -> Int { 2 * mm_per_second(yard.plan.settings.coupling_speed) }

// For each wagon in the list.
fn last_trips(yard: Yard) -> List<Int> {
  var last = Map<Int, Int>()
  for index in 0..yard.wagons.size { last[yard.place_in_list(index)] = index }
  last.values()
}

fn name_of(yard: Yard, index: Int) -> Text { yard.names.get(yard.place_in_list(index)) }

fn pass_of(yard: Yard, index: Int) -> Int { yard.pass_starts.count(start => start <= index) }

fn wagon_table(yard: Yard) -> Text {
  var rows: List<List<Text>> = [
    ["wagon", "for", "went to", "mm/s", "against", "friction", "measured", "notes"],
  ]
  for index in last_trips(yard) { rows.push(wagon_row(yard, index)) }
  unicode.format_table(rows, [:left, :left, :left, :right, :left, :right, :right])
}

fn wagon_row(yard: Yard, index: Int) -> List<Text> {
  wagon = yard.wagons[index]
  destination = yard.plan.sidings[wagon.destination].name
  friction = "{motion.share_of(wagon.friction)}"
  run = yard.runs.get(index)
    else return [yard.names.get(index), destination, "-", "-", "-", friction, "-", "waiting"]

  coupling = run.coupling else panic("every wagon has coupled by the end")

  var notes = List<Text>()
  if pass_of(yard, index) > 1 { notes.push("pass {pass_of(yard, index)}") }
  if yard.is_stray(index) { notes.push("stray") }
  if is_hard(yard, coupling) { notes.push("hard") }
  if coupling.is_on_the_move { notes.push("on the move") }
  if run.has_stalled { notes.push("stalled") }
  if run.is_stiff { notes.push("stiff") }

  var row: List<Text> = [
    name_of(yard, index),
    destination,
    yard.plan.sidings[yard.ledger.entries[index].siding].name,
    "{mm_per_second(coupling.speed)}",
    if coupling.against is some(other) { name_of(yard, other) } else { "buffer stop" },
    friction,
    run.measured_friction.map(measured => "{motion.share_of(measured)}") else "-",
  ]
  if not notes.is_empty() { row.push(notes.join(", ")) }
  row
}

fn siding_table(yard: Yard) -> Text {
  var standing = List.filled(yard.plan.sidings.size, 0)
  var drawn_off = List.filled(yard.plan.sidings.size, 0)
  for index in last_trips(yard) {
    entry = yard.ledger.entries[index]
    if entry.stage == :standing { standing[entry.siding] += 1 }
    if entry.stage == :drawn_off { drawn_off[entry.siding] += 1 }
  }

  var rows: List<List<Text>> = [["siding", "standing", "drawn off"]]
  for index, siding in yard.plan.sidings {
    rows.push([siding.name, "{standing[index]}", "{drawn_off[index]}"])
  }

  unicode.format_table(rows, [:left, :right, :right])
}

fn strays(yard: Yard) -> Text {
  var list = ""
  for index in 0..yard.runs.size {
    pass = if yard.pushes_again { "pass {pass_of(yard, index)}: " } else { "" }
    if yard.is_stray(index) { list.add("  {pass}{stray_line(yard, index)}\n") }
  }

  heading = if yard.pushes_again { "Strays, all pushed again" } else { "Strays" }
  if list.is_empty() { "No strays.\n" } else { "{heading}:\n{list}" }
}

fn stray_line(yard: Yard, index: Int) -> Text {
  wagon = yard.wagons[index]
  sidings = yard.plan.sidings[..]
  why = match yard.runs[index].stray_cause else panic("a stray has been diverted") {
    :no_gap(track) => "no gap to throw the switch on {yard.plan.tracks[track].name}"
    :blocked(siding) => "wagons from {sidings[siding].name} stood in its way"
  }

  reached = sidings[yard.ledger.entries[index].siding].name
  "{name_of(yard, index)} went to {reached}, not {sidings[wagon.destination].name}: {why}"
}

fn summary(yard: Yard) -> Text {
  trips = last_trips(yard)
  astray = trips.count(index => yard.is_stray(index))
  waiting = trips.count(index => index >= yard.runs.size)
  total = trips.size.with_noun("wagon", "wagons")
  var out =
    "{total} in {clock(yard.now)}: {trips.size - astray - waiting} sorted, {astray} astray, "
  out.add("{waiting} waiting.\n")

  couplings = yard.runs.filter_map(run => run.coupling)
  if not couplings.is_empty() {
    speeds = couplings.map(coupling => mm_per_second(coupling.speed)).sorted()
    hard = couplings.count(coupling => is_hard(yard, coupling))
    stalled = yard.runs.count(run => run.has_stalled)
    out.add(
      "Couplings: {speeds[0]} to {speeds[speeds.size - 1]} mm/s, median {speeds[speeds.size / 2]}; "
    )
    out.add("{hard} hard (over {hard_limit(yard)}), {stalled} stalled.\n")
  }

  if yard.paused_for() is some(siding) {
    name = yard.plan.sidings[siding].name
    out.add("Pushing is paused: {name} has no room, and the plan has no engine to empty it.\n")
  } else if not yard.pauses.is_empty() {
    ticks = yard.pauses.sum(pause => (pause.until else yard.now) - pause.from)
    out.add(
      "Pushing paused {yard.pauses.size.with_noun("time", "times")}, for {clock(ticks)} in all.\n"
    )
  }

  if yard.pass() > 1 {
    var sizes = List.filled(yard.pass(), 0)
    for index in 0..yard.runs.size { sizes[pass_of(yard, index) - 1] += 1 }
    out.add("Wagons in each pass: {sizes.map(size => "{size}").join(", ")}.\n")
  }

  out
}
