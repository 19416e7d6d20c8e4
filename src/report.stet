// The report on a finished run.
import cores
import io
import unicode
import ./motion { highest_friction }
import ./names { Batch }
import ./outcome { Arrival, Outcome, Stray, mm_per_second }
import ./plan { Plan }
import ./train { Train }

part report_wagons

// How many strays' lines are written together.
const stray_batch = 1024

// With `is_brief`, there's no line for each wagon.
pub fn print(plan: Plan, train: Train, outcome: Outcome, is_brief: Bool) {
  if not is_brief {
    columns = Columns(plan, train, outcome)
    io.write_stdout(columns.heading)
    print_batches(train.names.batch_count(), batch => wagon_rows(columns, train, outcome, batch))
    io.write_stdout("\n")
  }

  io.write_stdout("{siding_table(plan, outcome)}\n{strays_heading(outcome)}\n")
  print_batches(
    outcome.strays.size.ceil_div(stray_batch),
    batch => stray_lines(plan, train, outcome, batch).into_bytes(),
  )
  io.write_stdout("\n{summary(plan, train, outcome)}")
}

// Batches are written on any core and printed in order, so their lines are never all held at once.
fn print_batches(count: Int, lines_of: concurrent fn(Int) -> List<u8>) {
  _ = cores.fold(
    List.filled_by(count, batch => batch),
    :in_order,
    (),
    batch => lines_of(batch),
    (edit _, take lines) => io.write_stdout(lines),
  )
}

// Minutes, seconds and tenths, as in 2:05.3, with hours in front if there are any.
pub fn clock(tick: Int) -> Text {
  minutes = tick / 60_000
  front = if minutes < 60 { "{minutes}" } else { "{minutes / 60}:{(minutes % 60).zero_pad(2)}" }
  "{front}:{(tick / 1000 % 60).zero_pad(2)}.{tick / 100 % 10}"
}

// A coupling is hard if it's at more than twice the speed that the brakes aim for. This is in mm/s.
pub fn hard_limit(plan: Plan) -> Int { 2 * mm_per_second(plan.settings.coupling_speed) }

fn siding_table(plan: Plan, outcome: Outcome) -> Text {
  var rows: List<List<Text>> = [["siding", "standing", "drawn off"]]
  for index, siding in plan.sidings {
    rows.push([siding.name, "{outcome.standing[index]}", "{outcome.drawn_off[index]}"])
  }

  unicode.format_table(rows, [:left, :right, :right])
}

fn strays_heading(outcome: Outcome) -> Str {
  if outcome.strays.is_empty() { return "No strays." }
  if outcome.has_passes() { "Strays, all pushed again:" } else { "Strays:" }
}

fn stray_lines(plan: Plan, train: Train, outcome: Outcome, batch: Int) -> Text {
  var out = ""
  for index in batch * stray_batch..min((batch + 1) * stray_batch, outcome.strays.size) {
    out.add("  ")

    // It strayed in the pass before that of its next trip.
    if outcome.has_passes() {
      out.add("pass {outcome.pass_of(outcome.pushed + index) - 1}: ")
    }

    add_stray(edit out, plan, train, outcome.strays[index])
  }

  out
}

fn add_stray(edit out: Text, plan: Plan, train: Train, stray: Stray) {
  reached = plan.sidings[stray.siding].name
  destination = plan.sidings[train.wagons.at(stray.wagon).destination].name
  out.add("{train.names.get(stray.wagon)} went to {reached}, not {destination}: ")
  match stray.cause {
    :no_gap(track) => out.add("no gap to throw the switch on {plan.tracks[track].name}\n")
    :blocked(siding) => out.add("wagons from {plan.sidings[siding].name} stood in its way\n")
  }
}

fn summary(plan: Plan, train: Train, outcome: Outcome) -> Text {
  astray = outcome.left_astray().size
  total = train.wagons.size().with_noun("wagon", "wagons")
  var out = "{total} in {clock(outcome.ticks)}: {outcome.pushed - astray} sorted, {astray} astray, "
  out.add("{train.wagons.size() - outcome.pushed} waiting.\n")

  trips = outcome.trips()
  if trips > 0 {
    lowest = outcome.coupling_speed(0)
    highest = outcome.coupling_speed(trips - 1)
    median = outcome.coupling_speed(trips / 2)
    hard = trips - outcome.couplings_at.first_items(hard_limit(plan) + 1).sum()
    out.add("Couplings: {lowest} to {highest} mm/s, median {median}; ")
    out.add("{hard} hard (over {hard_limit(plan)}), {outcome.stalled} stalled.\n")
  }

  if outcome.paused_for is some(siding) {
    name = plan.sidings[siding].name
    out.add("Pushing is paused: {name} has no room, and the plan has no engine to empty it.\n")
  } else if outcome.pauses > 0 {
    times = outcome.pauses.with_noun("time", "times")
    out.add("Pushing paused {times}, for {clock(outcome.paused_ticks)} in all.\n")
  }

  if outcome.has_passes() {
    ends = outcome.pass_ends[..]
    sizes =
      List.filled_by(ends.size, pass => "{ends[pass] - if pass > 0 { ends[pass - 1] } else { 0 }}")
    out.add("Wagons in each pass: {sizes.join(", ")}.\n")
  }

  out
}

test clock {
  0         => "0:00.0"
  125_399   => "2:05.3"
  3_725_000 => "1:02:05.0"
}
