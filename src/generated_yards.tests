// The yards that tests draw from a seed. Each kind makes some sort of trouble likely.
import random
import ./motion { millimetre }
import ./plan
import ./train { Train }
import ./wagons { Wagons }
import ./yard { Yard }

pub fn pick(edit rng: random.Rng, choices: [Int]) -> Int { choices[rng.below(choices.size)] }

// A small yard in which much goes wrong: short sidings, fast pushing, and a wide range of friction.
pub fn rough_yard(seed: Int, wagon_count: Int, more_settings: Str = "") -> Yard {
  var rng = random.new(seed)
  var text = "push {pick(edit rng, [60, 200, 500, 2000])}\nthrow {pick(edit rng, [1, 30, 80])}\n"
  text.add("grip {pick(edit rng, [20, 150, 500])}\naim {pick(edit rng, [10, 50, 200])}\n")
  if rng.below(4) > 0 { text.add("engine 1\n") }
  add_rough_track(edit rng, edit text, "t", rng.below(4))

  layout = plan.parse(text + more_settings)
  var rough = train.make_up(wagon_count, seed, layout)
  var wagons = rough.wagons.list()
  for edit wagon in wagons {
    wagon.friction = u16(pick(edit rng, [0, 0, 500, 500, 900, 3000, 8000]))
    wagon.length_mm = u16(
      min(pick(edit rng, [20, 100, 100, 400]), layout.sidings[wagon.destination].room / millimetre)
    )
  }

  rough.wagons = Wagons.of(wagons)
  Yard(layout, rough)
}

fn add_rough_track(edit rng: random.Rng, edit text: Text, name: Str, depth: Int) {
  fall = pick(edit rng, [0, 5, 30, 60, 200])
  brake = if rng.below(3) == 0 { "brake {pick(edit rng, [1, 80])}" } else { "" }
  if depth == 0 {
    length = if brake.is_empty() { pick(edit rng, [100, 200, 500]) } else { 400 }
    text.add("siding {name} length {length} fall {fall} {brake}\n")
  } else if rng.below(5) == 0 {
    text.add(
      "track {name} length {if brake.is_empty() { 100 } else { 201 }} fall {fall} {brake} to {name}o\n"
    )
    add_rough_track(edit rng, edit text, "{name}o", depth - 1)
  } else {
    text.add("track {name} length 300 fall {fall} {brake} to {name}l {name}r\n")
    add_rough_track(edit rng, edit text, "{name}l", depth - 1)
    add_rough_track(edit rng, edit text, "{name}r", rng.below(depth))
  }
}

// Wagons that are alike make for ties, and those that aren't make for bumps.
pub fn varied_yard(seed: Int, wagon_count: Int, more_settings: Str = "") -> Yard {
  var rng = random.new(seed)
  loop {
    var text = "push {pick(edit rng, [10, 50, 150, 400, 2000])}\n"
    text.add("throw {pick(edit rng, [1, 10, 80, 300])}\ngrip {pick(edit rng, [1, 20, 150, 500])}\n")
    text.add("aim {pick(edit rng, [10, 50, 300])}\ncruise {pick(edit rng, [10, 450, 2000])}\n")
    if rng.below(8) > 0 { text.add("engine 1\n") }
    add_varied_track(edit rng, edit text, "t", rng.below(6), 55)

    // A switch was too near for its top speed.
    layout = plan.parse(text + more_settings) catch _ { continue }

    lengths = pick(edit rng, [1, 2, 100, 500, 1981])
    frictions = pick(edit rng, [1, 2, 50, 300, 2001])
    var varied = train.make_up(wagon_count, seed, layout)
    var wagons = varied.wagons.list()
    for edit wagon in wagons {
      room = layout.sidings[wagon.destination].room / millimetre
      wagon.length_mm = u16(min(20 + rng.below(lengths), room))
      wagon.friction = u16(motion.pull_of(motion.PerMille.units(rng.below(frictions))))
    }

    varied.wagons = Wagons.of(wagons)
    return Yard(layout, varied)
  }
}

// Tracks of every kind, often with the same fall as the last, and often as short as they can be.
fn add_varied_track(edit rng: random.Rng, edit text: Text, name: Str, depth: Int, fall_above: Int) {
  fall = if rng.below(2) == 0 { fall_above } else { pick(edit rng, [0, 3, 6, 10, 55, 200]) }
  brake_mm = pick(edit rng, [0, 0, 0, 1, 150, 900])
  brake = if brake_mm > 0 { "brake {brake_mm}" } else { "" }
  least = if brake_mm > 0 { 121 + brake_mm } else { 100 }
  spare = rng.below(pick(edit rng, [1, 200, 2000, 2000, 60_000]))
  if depth == 0 {
    text.add("siding {name} length {least + 20 + spare} fall {fall} {brake}\n")
  } else if rng.below(4) == 0 {
    text.add("track {name} length {least + spare} fall {fall} {brake} to {name}o\n")
    add_varied_track(edit rng, edit text, "{name}o", depth - 1, fall)
  } else {
    text.add("track {name} length {least + 160 + spare} fall {fall} {brake} to {name}l {name}r\n")
    add_varied_track(edit rng, edit text, "{name}l", depth - 1, fall)
    add_varied_track(edit rng, edit text, "{name}r", rng.below(depth), fall)
  }
}

// Every length is a whole number of ticks at the pushing speed, and most frictions just match a
// fall. So wagons keep that speed, and are often exactly level with a mark or with each other.
pub fn round_yard(seed: Int, wagon_count: Int, more_settings: Str = "") -> Yard {
  var rng = random.new(seed)
  falls = [pick(edit rng, [0, 5]), pick(edit rng, [0, 5])]
  loop {
    var text = "push {pick(edit rng, [20, 100, 500, 1000, 2000])}\nengine 1\n"
    text.add("throw {pick(edit rng, [1, 20, 80])}\ngrip {pick(edit rng, [5, 150, 500])}\n")
    text.add("aim {pick(edit rng, [10, 100, 2000])}\ncruise {pick(edit rng, [100, 2000])}\n")
    add_round_track(edit rng, edit text, "t", rng.below(4), falls)

    // A switch was too near for its top speed.
    layout = plan.parse(text + more_settings) catch _ { continue }

    var list = ""
    for number in 0..wagon_count {
      siding = layout.sidings[rng.below(layout.sidings.size)]
      length = min(pick(edit rng, [20, 20, 40, 60, 100]), siding.room / millimetre)
      friction = if rng.below(12) == 0 {
        pick(edit rng, [0, 6, 200])
      } else {
        pick(edit rng, falls)
      }

      list.add("w{number} to {siding.name} length {length} friction {friction}\n")
    }

    return Yard(layout, train.parse(list, layout))
  }
}

fn add_round_track(edit rng: random.Rng, edit text: Text, name: Str, depth: Int, falls: [Int]) {
  brake_mm = pick(edit rng, [0, 0, 20, 80])
  brake = if brake_mm > 0 { "brake {brake_mm}" } else { "" }
  least = if brake_mm > 0 { 200 + brake_mm } else { 100 }
  length = least + 20 * rng.below(pick(edit rng, [1, 10, 100]))
  layout = "{name} length {length} fall {pick(edit rng, falls)} {brake}"
  if depth == 0 {
    text.add("siding {layout}\n")
  } else if rng.below(4) == 0 {
    text.add("track {layout} to {name}o\n")
    add_round_track(edit rng, edit text, "{name}o", depth - 1, falls)
  } else {
    text.add("track {layout} to {name}l {name}r\n")
    add_round_track(edit rng, edit text, "{name}l", depth - 1, falls)
    add_round_track(edit rng, edit text, "{name}r", rng.below(depth), falls)
  }
}

// A yard as a club might build it, in which most wagons fly to their places and some just don't.
pub fn likely_yard(seed: Int, wagon_count: Int, more_settings: Str = "") -> Yard {
  var rng = random.new(seed)
  var text = "push {40 + rng.below(260)}\nthrow {1 + rng.below(120)}\nengine {1 + rng.below(4)}\n"
  text.add("grip {pick(edit rng, [40, 150, 500])}\naim {20 + rng.below(80)}\n")
  text.add("track hill length {300 + rng.below(300)} fall {40 + rng.below(30)} to t\n")
  add_likely_track(edit rng, edit text, "t", 1 + rng.below(5))
  layout = plan.parse(text + more_settings)
  Yard(layout, train.make_up(wagon_count, seed, layout))
}

fn add_likely_track(edit rng: random.Rng, edit text: Text, name: Str, depth: Int) {
  if depth == 0 {
    brake = if rng.below(8) == 0 { "" } else { "brake 150" }
    text.add(
      "siding {name} length {400 + rng.below(2000)} fall {pick(edit rng, [3, 3, 6])} {brake}\n"
    )
    return
  }

  layout = if rng.below(if name == "t" { 1 } else { 6 }) == 0 {
    "length {340 + rng.below(200)} fall 10 brake 150"
  } else {
    "length {240 + rng.below(100)} fall 6"
  }

  text.add("track {name} {layout} to {name}l {name}r\n")
  add_likely_track(edit rng, edit text, "{name}l", depth - 1)
  add_likely_track(edit rng, edit text, "{name}r", rng.below(depth))
}

// Long brakes on slopes, which mostly close late, and often have several wagons in them.
pub fn sloping_yard(seed: Int, wagon_count: Int) -> Yard {
  var rng = random.new(seed)
  var text = "push {15 + rng.below(pick(edit rng, [40, 300]))}\nthrow {1 + rng.below(60)}\n"
  text.add("grip {pick(edit rng, [40, 150, 500])}\naim {pick(edit rng, [10, 50, 50, 400])}\n")
  text.add("cruise {pick(edit rng, [100, 450])}\nengine 1\n")
  text.add("track hill length {300 + rng.below(300)} fall {30 + rng.below(30)} to t\n")
  add_sloping_track(edit rng, edit text, "t", rng.below(4))
  layout = plan.parse(text)
  Yard(layout, train.make_up(wagon_count, seed, layout))
}

fn add_sloping_track(edit rng: random.Rng, edit text: Text, name: Str, depth: Int) {
  brake_mm = pick(edit rng, [150, 600, 1500])
  brake = if rng.below(4) == 0 { "" } else { "brake {brake_mm}" }
  if depth == 0 {
    length = brake_mm + 300 + rng.below(1500)
    text.add("siding {name} length {length} fall {pick(edit rng, [2, 6, 12])} {brake}\n")
    return
  }

  layout = "length {brake_mm + 200 + rng.below(200)} fall {pick(edit rng, [6, 10, 30])} {brake}"
  text.add("track {name} {layout} to {name}l {name}r\n")
  add_sloping_track(edit rng, edit text, "{name}l", depth - 1)
  add_sloping_track(edit rng, edit text, "{name}r", rng.below(depth))
}

// The last brake is on the hill, on a track or in the siding, and may have another above it.
pub fn lone_yard(edit rng: random.Rng, highest_friction: Int, more_settings: Str = "") -> Yard {
  var text = "{more_settings}\ngrip {pick(edit rng, [20, 40, 80, 150, 500])}\n"
  if rng.below(6) > 0 {
    brake = if rng.below(4) == 0 { "brake 150" } else { "" }
    text.add("track hill length {300 + rng.below(400)} fall {20 + rng.below(50)} {brake} to last\n")
  }

  brake_mm = pick(edit rng, [50, 150, 300, 600, 1000])
  if rng.below(3) == 0 {
    length = 220 + brake_mm + rng.below(1500)
    text.add("siding last length {length} fall {2 + rng.below(12)} brake {brake_mm}\n")
  } else {
    length = 121 + brake_mm + rng.below(300)
    text.add("track last length {length} fall {rng.below(80)} brake {brake_mm} to end\n")
    text.add("siding end length {200 + rng.below(2300)} fall {rng.below(7)}\n")
  }

  layout = plan.parse(text)
  friction = "{3 + rng.below(highest_friction - 3)}.{rng.below(10)}"
  wagon = "a to {layout.sidings[0].name} length 100 friction {friction}"
  Yard(layout, train.parse(wagon, layout))
}

// A yard with one of these figures for `stiff`. It's usually the first from this seed on that has a
// brake.
fn with_stiff(seed: Int, figures: Str, make: fn(Int, Str) -> Yard) -> Yard {
  var rng = random.new(~seed)
  choices = figures.words().list()
  yard = make(seed, "stiff {choices[rng.below(choices.size)]}")
  if yard.plan.tracks.any(track => track.brake_end is not none) or rng.below(4) == 0 { return yard }
  with_stiff(seed +% 1, figures, make)
}

// Some of the figures are just the friction of a rough wagon.
pub fn rough_stiff_yard(seed: Int, wagon_count: Int) -> Yard {
  with_stiff(seed, "0 5.1 9 30.6 100", (each, stiff) => rough_yard(each, wagon_count, stiff))
}

// Each kind of yard has figures among its own frictions, and one that only a bump will pass.
pub fn stiff_yard(seed: Int, wagon_count: Int) -> Yard {
  match seed.floor_mod(4) {
    0 => rough_stiff_yard(seed, wagon_count)
    1 => with_stiff(seed, "0 0.1 3 20 150", (each, stiff) => varied_yard(each, wagon_count, stiff))
    2 => with_stiff(seed, "0 5 6", (each, stiff) => round_yard(each, wagon_count, stiff))
    else => with_stiff(seed, "0 6 8.5 12", (each, stiff) => likely_yard(each, wagon_count, stiff))
  }
}

// The first yard from this seed on that has an engine, set to push its strays again.
pub fn pushing_again(seed: Int, make: fn(Int) -> Yard) -> Yard {
  yard = make(seed)
  if yard.plan.settings.engine_ticks is none { return pushing_again(seed +% 1, make) }
  Yard(yard.plan, Train { wagons: Wagons.of(yard.wagons), names: yard.names }, pushes_again: true)
}
