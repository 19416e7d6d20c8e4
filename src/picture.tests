import ./generated_yards { pushing_again, rough_yard }
import ./plan
import ./train

const small = Screen { columns: 60, rows: none, has_color: false }

fn fork_at(tick: Int) -> Yard {
  layout = plan.parse("""
    engine 2
    track hill length 400 fall 50 to lead
    track lead length 300 fall 5 to coal oil
    siding coal length 600 fall 5 brake 150
    siding oil length 200 fall 5
    """)
  wagons = train.parse(
    """
      a to oil length 100 friction 5
      b to coal length 100 friction 5
      c to oil length 100 friction 5
      d to oil length 100 friction 5
      """,
    layout,
  )
  var yard = Yard(layout, wagons)
  yard.run_until(tick)
  yard
}

test "a frame has the hill, the wagons, the switch and a closed brake" {
  expected = """
      ▁▂▃▄▅▆▇██▇▆▅▄▃▂▂▁
    ▇███████████████████▇▆▅▄▄▃▂▁
    █████████████████████████████▇▆▆▆▆▅▅▅▅▅▅▅▅▅▅▅▅▄▄▄▄▄▄▄▄▄▄▄▃▃▃▃▃▃▃▃▃▃▃▃▂▂▂▂▂▂▂▂▂▂▂▁
                                                        ▼▼▼▼▼▼▼▼▼
                                                  ╭──┄──═█████C══──────────────────┨  coal
    ███O█████O────────────────────────────────────╯
                                                  ╰─────█████O┨                       oil      597 mm/s

    0:04.2   3 of 4 pushed   0 astray   next: d to oil
    """
  expect frame(fork_at(4200), Screen { ..small, columns: 100 }).join("\n") == expected
}

test "the status says why pushing has paused" {
  expect status(fork_at(7000)) == "0:07.0   3 of 4 pushed   0 astray   paused: no room in oil"
  expect status(fork_at(12_000)).ends_with("paused: drawing off oil")
}

// All four wagons follow the first into oil, and then the last follows the second into coal.
fn three_passes_at(tick: Int) -> Yard {
  layout = plan.parse("""
    push 500
    engine 2
    track hill length 400 fall 50 to lead
    track lead length 300 fall 5 to coal inner
    track inner length 300 fall 5 to oil milk
    siding coal length 600 fall 5
    siding oil length 600 fall 5
    siding milk length 600 fall 5
    """)
  wagons = train.parse(
    """
      a to oil length 100 friction 5
      b to coal length 100 friction 5
      c to oil length 100 friction 5
      d to milk length 100 friction 5
      """,
    layout,
  )
  var yard = Yard(layout, wagons, pushes_again: true)
  yard.run_until(tick)
  yard
}

fn status_at(tick: Int) -> Text { status(three_passes_at(tick)) }

test status_at {
  2000   => "0:02.0   4 of 4 pushed   2 astray   all pushed"
  3000   => "0:03.0   4 of 4 pushed   2 astray   fetching strays from oil"
  4400   => "0:04.4   pass 2: 1 of 2 pushed   0 astray   next: d to milk"
  7500   => "0:07.5   pass 2: 2 of 2 pushed   1 astray   fetching strays from coal"
  60_000 => "0:10.4   pass 3: 1 of 1 pushed   0 astray   finished"
}

test "a siding's own wagons stay in view while its strays are fetched, and then close up" {
  wide = Screen { ..small, columns: 90 }
  visit = three_passes_at(3000).engine else panic("the engine is at oil")
  for tick in visit.from..visit.until by 100 {
    expect frame(three_passes_at(tick), wide)[6].contains("─███!███O███!██O┨  oil")
  }

  expect frame(three_passes_at(visit.until), wide)[6].contains("─███O██O┨  oil")
}

// All four are stiff. Both a and b are over the crest before that's found, and d has no room.
fn stiff_status_at(tick: Int) -> Text {
  layout = plan.parse("""
    stiff 12
    push 120
    engine 2
    track hill length 400 fall 100 to lead
    track lead length 400 fall 5 brake 100 to coal oil
    siding coal length 600 fall 5
    siding oil length 200 fall 5
    """)
  wagons = train.parse(
    """
      a to coal length 100 friction 40
      b to oil length 100 friction 13
      c to oil length 100 friction 20
      d to oil length 200 friction 20
      """,
    layout,
  )
  var yard = Yard(layout, wagons)
  yard.run_until(tick)
  status(yard)
}

test stiff_status_at {
  1000   => "0:01.0   2 of 4 pushed   0 astray   next: c to oil"
  1500   => "0:01.5   2 of 4 pushed   0 astray   held behind a"
  2200   => "0:02.2   2 of 4 pushed   0 astray   held behind b"
  4000   => "0:04.0   2 of 4 pushed   0 astray   held behind a"
  13_000 => "0:13.0   3 of 4 pushed   0 astray   next: d to oil"
  14_000 => "0:14.0   3 of 4 pushed   0 astray   paused: no room in oil"
  18_000 => "0:18.0   4 of 4 pushed   0 astray   all pushed"
}

test "a short screen says that there's more" {
  lines = frame(fork_at(0), Screen { ..small, rows: 8 })
  expect lines.size == 7 and lines[5] == "(more sidings below)"
}

test "every frame fits its screen" (seed: Int, columns: u8, rows: u8) {
  set_time_limit(120s)
  check_frames_fit(rough_yard(seed, 8), columns, rows)
}

test "every frame of every pass fits its screen" (seed: Int, columns: u8, rows: u8) {
  set_time_limit(120s)
  check_frames_fit(pushing_again(seed, each => rough_yard(each, 5)), columns, rows)
}

fn check_frames_fit(take yard: Yard, columns: u8, rows: u8) {
  screen = Screen { columns: narrowest + Int(columns), rows: 3 + Int(rows), has_color: false }
  height = frame(yard, screen).size
  expect height < 3 + Int(rows)
  while not yard.is_finished() {
    yard.run_until(yard.now + 700)
    lines = frame(yard, screen)
    expect lines.size == height and lines.all(line => unicode.display_width(line) < screen.columns)
  }
}

// A hill that's made of `pieces` short tracks, then a lead, and then a ladder of short sidings.
fn ladder_yard(pieces: Int, lead_mm: Int, switches: Int) -> Yard {
  var text = ""
  for piece in 0..pieces {
    text.add("track h{piece} length 100 fall 8 to h{piece + 1}\n")
  }

  text.add("track h{pieces} length {lead_mm} fall 0 to t0\n")
  for step in 0..switches {
    text.add("track t{step} length 300 fall 0 to s{step} t{step + 1}\n")
    text.add("siding s{step} length 1000 fall 0\n")
  }

  layout = plan.parse("{text}siding t{switches} length 1000 fall 0")
  Yard(layout, train.make_up(1, 1, layout))
}

test "sidings at the end of a long lead are all drawn" {
  expect frame(ladder_yard(0, 20_000, 8), small).join("\n").count("┨") == 9
}

test "a picture that's cut off on the right says so" {
  expect frame(ladder_yard(75, 500, 1), small).has("(more track to the right)")
}

type Few = Int where 0 <= it <= 40
type Lead = Int where 100 <= it <= 100_000

test "every siding is drawn to its buffer stop, unless it can't be and the frame says so" (
  pieces: Few,
  lead_mm: Lead,
  switches: Few,
  spare_columns: Few,
  rows: u8,
) {
  yard = ladder_yard(pieces, lead_mm, switches)
  screen = Screen { columns: narrowest + spare_columns, rows: 3 + Int(rows), has_color: false }
  text = frame(yard, screen).join("\n")

  // The longest route needs a column for each of its tracks, and one for its buffer stop.
  is_too_wide = approach_columns + (pieces + switches + 2) + 1 + label_columns > screen.columns
  is_too_tall = yard_top + 2 * switches + 1 > Int(rows)
  expect text.contains("to the right)") == is_too_wide and text.contains("below") == is_too_tall
  expect is_too_wide or is_too_tall or text.count("┨") == switches + 1
}
