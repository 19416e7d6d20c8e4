import random
import ./model { outcome_of, rough_yard }
import ./motion
import ./train
import ./yard { Yard }

fn check_against_yard(take yard: Yard, tuning: Tuning) {
  fast = sort(yard.plan, Wagons.of(yard.wagons), is_brief: false, tuning)
  yard.run_to_end()
  expect fast == outcome_of(yard)
}

fn small_tuning(choice: Int) -> Tuning {
  Tuning {
    cores: 1 + choice % 4,
    shift_size: 1 + choice / 4 % 8,
    timetable_size: [0, 7, 100, 400][choice / 32 % 4],
  }
}

test "a rough yard comes to the same as when it's watched" (seed: Int, tuning: u8) {
  set_time_limit(120s)
  check_against_yard(rough_yard(seed, 40), small_tuning(tuning))
}

fn pick(edit rng: random.Rng, choices: [Int]) -> Int { choices[rng.below(choices.size)] }

// Tracks of every kind, often with the same fall as the last, and often as short as they can be.
fn add_track(edit rng: random.Rng, edit text: Text, name: Str, depth: Int, fall_above: Int) {
  fall = if rng.below(2) == 0 { fall_above } else { pick(edit rng, [0, 3, 6, 10, 55, 200]) }
  brake_mm = pick(edit rng, [0, 0, 0, 1, 150, 900])
  brake = if brake_mm > 0 { "brake {brake_mm}" } else { "" }
  least = if brake_mm > 0 { 121 + brake_mm } else { 100 }
  spare = rng.below(pick(edit rng, [1, 200, 2000, 2000, 60_000]))
  if depth == 0 {
    text.add("siding {name} length {least + 20 + spare} fall {fall} {brake}\n")
  } else if rng.below(4) == 0 {
    text.add("track {name} length {least + spare} fall {fall} {brake} to {name}o\n")
    add_track(edit rng, edit text, "{name}o", depth - 1, fall)
  } else {
    text.add("track {name} length {least + 160 + spare} fall {fall} {brake} to {name}l {name}r\n")
    add_track(edit rng, edit text, "{name}l", depth - 1, fall)
    add_track(edit rng, edit text, "{name}r", rng.below(depth), fall)
  }
}

// Wagons that are alike make for ties, and those that aren't make for bumps.
fn varied_yard(seed: Int, wagon_count: Int) -> Yard {
  var rng = random.new(seed)
  loop {
    var text = "push {pick(edit rng, [10, 50, 150, 400, 2000])}\n"
    text.add("throw {pick(edit rng, [1, 10, 80, 300])}\ngrip {pick(edit rng, [1, 20, 150, 500])}\n")
    text.add("aim {pick(edit rng, [10, 50, 300])}\ncruise {pick(edit rng, [10, 450, 2000])}\n")
    if rng.below(8) > 0 { text.add("engine 1\n") }
    add_track(edit rng, edit text, "t", rng.below(6), 55)
    layout = plan.parse(text) catch _ { continue }  // A switch was too near for its top speed.

    lengths = pick(edit rng, [1, 2, 100, 500, 1981])
    frictions = pick(edit rng, [1, 2, 50, 300, 2001])
    var varied = train.make_up(wagon_count, seed, layout)
    var wagons = varied.wagons.list()
    for edit wagon in wagons {
      room = layout.sidings[wagon.destination].room / motion.millimetre
      wagon.length_mm = u16(min(20 + rng.below(lengths), room))
      wagon.friction = u16(motion.pull_of(motion.PerMille.units(rng.below(frictions))))
    }

    varied.wagons = Wagons.of(wagons)
    return Yard(layout, varied)
  }
}

test "a varied yard comes to the same as when it's watched" (seed: Int, tuning: u8) {
  set_time_limit(120s)
  check_against_yard(varied_yard(seed, 30), small_tuning(tuning))
}

// A yard as a club might build it, in which most wagons fly to their places and some just don't.
fn likely_yard(seed: Int, wagon_count: Int) -> Yard {
  var rng = random.new(seed)
  var text = "push {40 + rng.below(260)}\nthrow {1 + rng.below(120)}\nengine {1 + rng.below(4)}\n"
  text.add("grip {pick(edit rng, [40, 150, 500])}\naim {20 + rng.below(80)}\n")
  text.add("track hill length {300 + rng.below(300)} fall {40 + rng.below(30)} to t\n")
  add_likely_track(edit rng, edit text, "t", 1 + rng.below(5))
  layout = plan.parse(text)
  Yard(layout, train.make_up(wagon_count, seed, layout))
}

fn add_likely_track(edit rng: random.Rng, edit text: Text, name: Str, depth: Int) {
  if depth == 0 {
    brake = if rng.below(8) == 0 { "" } else { "brake 150" }
    text.add(
      "siding {name} length {400 + rng.below(2000)} fall {pick(edit rng, [3, 3, 6])} {brake}\n"
    )
    return
  }

  layout = if rng.below(if name == "t" { 1 } else { 6 }) == 0 {
    "length {340 + rng.below(200)} fall 10 brake 150"
  } else {
    "length {240 + rng.below(100)} fall 6"
  }

  text.add("track {name} {layout} to {name}l {name}r\n")
  add_likely_track(edit rng, edit text, "{name}l", depth - 1)
  add_likely_track(edit rng, edit text, "{name}r", rng.below(depth))
}

// Long enough for many bursts, for lanes to be forecast and mended, and for rare meetings.
test "a long train comes to the same as when it's watched" (seed: Int, tuning: u8) {
  set_time_limit(120s)
  yard = match seed.floor_mod(4) {
    0 => rough_yard(seed, 600)
    1 => varied_yard(seed, 600)
    else => likely_yard(seed, 600)
  }

  check_against_yard(yard, Tuning { ..small_tuning(tuning), shift_size: 1 + Int(tuning) % 61 })
}

const club: [u8] = embed "../examples/club.plan"
const wide: [u8] = embed "../examples/wide.plan"

test "the examples come to the same as when they're watched" {
  set_time_limit(120s)
  layout = plan.parse(each(club, wide).utf8_lossy(), each(50, 150, 400))
  check_against_yard(Yard(layout, train.make_up(1000, 1, layout)), Tuning {
    cores: 4,
    shift_size: 20,
    timetable_size: 2000,
  })
}

test "lanes that strays have spoiled are mended, and a brief outcome lacks only the arrivals" {
  set_time_limit(120s)
  layout = plan.parse(club.utf8_lossy(), 150)

  // Sidings fall back into step sooner with wagons of very different lengths.
  var rng = random.new(1), varied = train.make_up(6000, 1, layout).wagons.list()
  for edit wagon in varied { wagon.length_mm = u16(50 + rng.below(700)) }
  wagons = Wagons.of(varied)

  alone = sort(layout, wagons, is_brief: false, Tuning { cores: 1 })
  expect sort(layout, wagons, is_brief: true, Tuning { cores: 3, shift_size: 20 })
    == Outcome { ..alone, arrivals: outcome.Arrivals() }

  job = Job { plan: layout, layout: Layout(layout, wagons, 100), wagons, shift_size: 20 }
  start = Rest.at_start(layout.sidings.size)
  expect job.soon_forgets(start, 400) and alone.strays.size > 10
  shifts = job.run_and_mend(start, 3).flatten()
  expect every index in 1..shifts.size {
    shifts[index].account.start == shifts[index - 1].account.end
  }
}
