const three_sidings = """
  push 80  # mm/s
  engine 5
  cruise 300

  track hill length 500 fall 40 to lead
  siding c length 900 fall 0
  track lead length 400 fall 2.5 brake 100 to fan c
  track fan length 300 fall 5 to a b
  siding b length 1000 fall 3 brake 180
  siding a length 800 fall 3
  """

fn mistake_in(text: Str) -> Text {
  _ = parse(text) catch e { return "{e.line else 0}: {e.message}" }
  "none"
}

test "tracks are laid out depth first, by their distance from the crest" {
  plan = parse(three_sidings)
  expect plan.tracks.map(track => track.name).join(" ") == "hill lead fan a b c"
  expect plan.tracks.map(track => track.start / millimetre) == [0, 500, 900, 1200, 1200, 900]
  expect plan.tracks.map(track => track.exit)
    == [:onward, :switch(5), :switch(4), :buffer, :buffer, :buffer]
  expect plan.tracks[1].brake_end == 720 * millimetre
}

test "a siding's room begins after its brake" {
  expect parse(three_sidings).sidings.map(siding => siding.room / millimetre) == [800, 700, 900]
}

test "following the route to a siding gets there" {
  plan = parse(three_sidings)
  for index, siding in plan.sidings {
    var track = 0
    while plan.tracks[track].exit != :buffer { track = plan.next_toward(track, index) }
    expect track == siding.track
  }
}

test "the command line's push speed comes before the plan's" {
  expect parse(three_sidings).settings.push_speed == 80 * millimetre_per_second
  expect parse(three_sidings, 20).settings.push_speed == 20 * millimetre_per_second
  expect parse(three_sidings).settings.engine_ticks == 5000
  expect parse(three_sidings).settings.cruise_speed == 300 * millimetre_per_second
}

test "a plan that isn't a tree is refused" {
  hill = "track hill length 500 fall 40 to"
  a = "siding a length 500 fall 0"
  expect mistake_in("# nothing") == "0: the plan has no track"
  expect mistake_in("{hill} a") == "1: there's no track or siding 'a'"
  expect mistake_in("{hill} hill") == "1: there's already a way to 'hill'"
  expect mistake_in("{hill} a a\n{a}") == "1: there's already a way to 'a'"
  expect mistake_in("{hill} a\n{a}\n{a}") == "3: the name 'a' is already used"
  expect mistake_in("{a}\n{hill} a") == "2: there's no way from the crest to 'hill'"
}

test "a comment doesn't swallow a setting after a line that ends in CR alone" {
  expect mistake_in("siding a length 500 fall 0 # coal\rengine 4\n")
    == "1: a line can't end in CR alone, so save the file with LF or CR LF"
}

test "a track has to be long enough for what's on it" {
  sidings = "siding a length 500 fall 0\nsiding b length 500 fall 0"
  expect mistake_in("push 1000\ntrack hill length 141 fall 0 to a b\n{sidings}")
    == "2: 'hill' needs a length of at least 142 for its switch to be thrown in time"
  expect mistake_in("push 1000\ntrack hill length 142 fall 0 to a b\n{sidings}") == "none"
  expect mistake_in("siding a length 300 fall 0 brake 170")
    == "1: 'a' needs a length of at least 311 for its brake and a wagon"
  expect mistake_in("track hill length 999501 fall 0 to a b\n{sidings}")
    == "2: 'a' ends more than 1000000 mm from the crest"
}

test mistake_in {
  "push 5"                           => "1: expected a whole number from 10 to 2000 (mm/s), but found '5'"
  "push 50 60"                       => "1: didn't expect '60'"
  "aim 50\naim 60"                   => "2: 'aim' is already set"
  "siding a length 500"              => "1: expected 'fall' at the end of the line"
  "siding a length 500 fall -1"      => "1: expected a number from 0.0 to 200.0 in steps of 0.1 (per mille), but found '-1'"
  "siding \u{1b}a length 500 fall 1" => "1: a name can't have a control character"
  "signal 3"                         => "1: 'signal' isn't track, siding, push, aim, cruise, throw, grip, engine or stiff"
}

test "stiff is from 0 to 200, with at most one decimal place, and is set just once" {
  a = "siding a length 500 fall 0"
  expect parse(a).settings.stiff_over is none
  expect ["0", "11.5", "200"].filter_map(figure => parse("stiff {figure}\n{a}").settings.stiff_over)
    == [0, 11.5, 200]

  wanted = "1: expected a number from 0.0 to 200.0 in steps of 0.1 (per mille)"
  for figure in ["-0.1", "200.1", "11.55", "very"] {
    expect mistake_in("stiff {figure}") == "{wanted}, but found '{figure}'"
  }

  expect mistake_in("stiff") == "{wanted} at the end of the line"
  expect mistake_in("stiff 12\nstiff 12") == "2: 'stiff' is already set"
}

test "the length that a switch on a slope is said to need is enough" {
  rest = "fall 55 to a b\nsiding a length 900 fall 3\nsiding b length 900 fall 3\nthrow 500"
  expect mistake_in("track hill length 100 {rest}")
    == "1: 'hill' needs a length of at least 385 for its switch to be thrown in time"
  expect mistake_in("track hill length 385 {rest}") == "none"
}

type Mm = Int where 100 <= it <= 600
type Fall = Int where 0 <= it <= 200
type Throw = Int where 1 <= it <= 10_000

// The track `t`, with `hill` above it.
data Trial { hill_fall: Fall, fall: Fall, throw: Throw, brake: Mm?, exit: TrialExit }
type TrialExit = buffer | onward | switch

fn Trial.text(self, length: Int) -> Text {
  layout = "t length {length} fall {@fall} {@brake.map(mm => "brake {mm}") else ""}"
  a = "siding a length 500 fall 0"
  rest = match @exit {
    :buffer => "siding {layout}"
    :onward => "track {layout} to a\n{a}"
    :switch => "track {layout} to a b\n{a}\nsiding b length 500 fall 0"
  }

  "throw {@throw}\ntrack hill length 500 fall {@hill_fall} to t\n{rest}"
}

test "a track that's too short is told the shortest length that will do" (
  trial: Trial,
  length: Mm,
) {
  mistake = mistake_in(trial.text(length))
  if mistake == "none" { return }

  told = mistake.words().filter_map(word => word.to_int())[0]
  expect told > length
  expect mistake_in(trial.text(told)) == "none"
  expect mistake_in(trial.text(told - 1)) == mistake
}

test "a fall of 1 in 160 is told why it's refused" {
  expect mistake_in("siding a length 500 fall 6.25")
    == "1: expected a number from 0.0 to 200.0 in steps of 0.1 (per mille), but found '6.25'"
}
