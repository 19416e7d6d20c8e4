import ./brake { Closing }
import ./fixtures { club, fork, yard_of }
import ./generated_yards { pushing_again, rough_stiff_yard, rough_yard }
import ./model { Model }
import ./motion { millimetre, millimetre_per_second }

fn sorted(plan_text: Str, wagons: Str) -> Yard {
  var yard = yard_of(plan_text, wagons)
  yard.run_to_end()
  yard
}

// The siding of each wagon, or - if it's still waiting.
fn Yard.places(self) -> Text {
  @ledger.entries
    .map(entry => if entry.stage == :waiting { "-" } else { @plan.sidings[entry.siding].name[..] })
    .join(" ")
}

fn Yard.coupling(self, wagon: Int) -> Coupling {
  @runs[wagon].coupling else panic("it has coupled")
}

fn Yard.coupling_mm_per_second(self, wagon: Int) -> Int {
  @coupling(wagon).speed / millimetre_per_second
}

test "a wagon arrives at the speed that its fall gives it" {
  // The fall less the friction is 18 mm, and the root of 50² + 2 × 9810 × 18 is 596.
  yard = sorted(fork, "b:5")
  expect yard.coupling_mm_per_second(0) == 596
  expect yard.coupling(0).against is none and yard.runs[0].front == 1300 * millimetre
}

test "wagons with gaps between them reach their own sidings, and stand buffer to buffer" {
  yard = sorted(fork, "a:5 b:9 a:4 b:4")
  expect yard.places() == "a b a b"
  expect yard.runs.map(run => run.front / millimetre) == [1300, 1300, 1200, 1200]
  expect yard.runs.map(run => run.pushed_at) == [0, 2000, 4000, 6000]
}

test "with no time to throw the switch, a wagon follows the one ahead" {
  yard = sorted("push 500\n{fork}", "b:5 a:5")
  expect yard.places() == "b b"
  expect yard.runs.map(run => run.stray_cause) == [none, :no_gap(1)]
}

test "a stray gets the siding with the most room of those that it can still reach" {
  (b, c, expected) = each((600, 700, "c"), (700, 600, "b"), (700, 700, "b"))
  yard = sorted(
    """
      push 500
      track hill length 400 fall 50 to lead
      track lead length 300 fall 5 to a fan
      track fan length 9000 fall 20 to near far
      track far length 900 fall 50 to b c
      siding a length 2000 fall 5
      siding near length 100 fall 5
      siding b length {b} fall 5
      siding c length {c} fall 5
      """,
    "near:0 a:5",
  )
  expect yard.places() == "near {expected}"
}

test "a good roller catches a bad one, and they go on together" {
  yard = sorted("push 300\n{fork}", "a:30 b:0")
  expect yard.coupling(1).is_on_the_move and yard.coupling(1).against == 0
  expect yard.places() == "a a"
}

test "a wagon that stalls is hauled in" {
  yard = sorted(fork, "a:40")
  expect yard.runs[0].has_stalled and yard.coupling_mm_per_second(0) == 30
}

test "a wagon that's slow to leave the crest delays the next" {
  yard = sorted("push 100\nsiding a length 500 fall 0", "a:200 a:200")
  expect yard.runs[1].pushed_at > 3000 and yard.places() == "a a"
}

test "pushing pauses at a full siding, even if later wagons have room" {
  yard = sorted(fork, "a:5 a:5 a:5 a:5 a:5 a:5 a:5 b:5")
  expect yard.places() == "a a a a a a - -"
  expect yard.pauses == [Pause { siding: 0, from: 12_000 }]
}

test "a siding that's exactly full leaves its switch free" {
  expect sorted(fork, "a:5 a:5 a:5 a:5 a:5 a:5 b:5").places() == "a a a a a a b"
}

test "a stray with no room stands on the switch, and stops the pushing" {
  yard =
    sorted("push 500\n{fork.replace("a length 600", "a length 150")}", "a:5 {"b:5 ".repeat(9)}")
  expect yard.runs[1].front == 750 * millimetre and yard.runs[1].stray_cause == :no_gap(1)
  expect yard.runs[3].stray_cause == :blocked(0) and yard.paused_for() == 0
}

test "the engine empties a full siding once all is still, and pushing goes on" {
  yard = sorted("engine 5\n{fork}", "b:5 a:5 a:5 a:5 a:5 a:5 a:15 a:5")
  expect yard.ledger.entries.map(entry => entry.stage) == [
    :standing,
    :drawn_off,
    :drawn_off,
    :drawn_off,
    :drawn_off,
    :drawn_off,
    :drawn_off,
    :standing,
  ]
  resumed = yard.coupling(6).tick + 5000
  expect yard.pauses == [Pause { siding: 0, from: 14_000, until: resumed }]
  expect yard.runs[7].pushed_at == resumed and yard.coupling(7).against is none
}

test "the engine also takes the wagons that stand back over a switch" {
  short_a = fork.replace("a length 600", "a length 150")
  yard = sorted("push 500\nengine 5\n{short_a}", "a:5 {"b:5 ".repeat(9)}")
  expect yard.ledger.entries[3].stage == :drawn_off and yard.is_stray(3)
  expect yard.ledger.entries[9].stage == :standing and not yard.is_stray(9)
}

test "the brakes find any ordinary wagon's friction, and couple it gently" {
  for tenths in 35..=120 {
    yard = sorted(club, "oil:{tenths / 10}.{tenths % 10}")
    measured = yard.runs[0].measured_friction else panic("it passed the sensors")
    expect (measured - yard.wagons[0].friction).abs() <= motion.pull_of(0.1)
    expect 20 <= yard.coupling_mm_per_second(0) <= 75 and not yard.runs[0].has_stalled
  }
}

test "the brakes allow for the wagons that are ahead in the siding" {
  yard = sorted(club, "oil:8 ".repeat(11))
  for wagon in 0..11 {
    expect 20 <= yard.coupling_mm_per_second(wagon) <= 75 and not yard.runs[wagon].has_stalled
  }
}

test "a brake higher up hands a wagon to the next at the cruising speed" {
  var yard = yard_of(club, "oil:4")
  oil = yard.plan.tracks[yard.plan.sidings[yard.wagons[0].destination].track]
  while yard.runs[0].front < oil.brake_start() { yard.tick() }
  expect 448 <= yard.rolling[0].speed / millimetre_per_second <= 452
}

fn check_against_model(take yard: Yard) -> Yard {
  var model = Model(yard.plan, yard.wagons, yard.pushes_again)
  while not yard.is_finished() {
    yard.tick()
    model.tick()
    model.check_against(yard)
  }

  model.check_account(yard)
  yard
}

test "a brake closes once for each wagon, and slows another that's in it then" {
  long_brake = """
    push 100
    track hill length 450 fall 55 to lead
    track lead length 2200 fall 30 brake 2000 to a
    siding a length 1500 fall 2
    """
  var yard = yard_of(long_brake, "a:6 a:6"), changes = List<(Bool, Bool)>()
  _ = check_against_model(yard)
  while not yard.is_finished() {
    yard.tick()
    changes.push((yard.is_braked(0), yard.runs.size > 1 and yard.is_braked(1)))
  }

  changes.dedup()
  expect changes == [(false, false), (true, true), (false, false), (true, true), (false, false)]
}

test "a rough yard agrees with the plain model, and keeps the rules" (seed: Int) {
  set_time_limit(120s)
  _ = check_against_model(rough_yard(seed, 8))
}

test "the rough yards have every kind of trouble" {
  set_time_limit(120s)
  var runs = List<Run>(), drawn_off = 0
  for seed in 0..30 {
    yard = check_against_model(rough_yard(seed, 10))
    runs.extend(yard.runs)
    drawn_off += yard.ledger.entries.count(entry => entry.stage == :drawn_off)
  }

  expect runs.any(run => run.stray_cause is some(:no_gap(_)))
  expect runs.any(run => run.stray_cause is some(:blocked(_)))
  expect runs.any(run => run.coupling?.is_on_the_move == true)
  expect runs.any(run => run.has_stalled) and drawn_off > 0
}

fn Yard.tick_to_end(edit self) {
  while not @is_finished() { @tick() }
}

test "leaping gives exactly the yard that ticking does, wherever it's stopped" (
  seed: Int,
  stride: u16,
) {
  set_time_limit(120s)
  check_leaping(rough_yard(seed, 12), stride)
}

fn check_leaping(take leaping: Yard, stride: u16) {
  var ticking = copy leaping
  while not leaping.is_finished() {
    leaping.run_until(leaping.now + 1 + Int(stride))
    while ticking.now < leaping.now and not ticking.is_finished() { ticking.tick() }
    expect leaping == ticking
  }
}

test "leaping agrees with ticking over a long run on the club's plan" (seed: Int) {
  set_time_limit(120s)
  layout = plan.parse(club, 120)
  var leaping = Yard(layout, train.make_up(60, seed, layout))
  var ticking = copy leaping
  leaping.run_to_end()
  ticking.tick_to_end()
  expect leaping == ticking
}

// Each track adds its margin to the top speed, which here ends up above any wagon's.
test "a switch works at the foot of the longest and steepest hill" {
  set_time_limit(120s)
  var text = "throw 1\n"
  for index in 0..9900 {
    text.add("track t{index} length 100 fall 200 to t{index + 1}\n")
  }

  text.add("track t9900 length 4000 fall 200 brake 100 to a b\n")
  text.add("siding a length 6000 fall 200 brake 1000\nsiding b length 6000 fall 0")
  yard = sorted(text, "b:0 a:0")
  expect yard.places() == "b a" and 62_000 < yard.coupling_mm_per_second(0) < 63_000
}

test "the engine fetches a stray, the others close up, and the stray is pushed at once" {
  var yard = yard_of("push 500\nengine 5\n{fork}", "b:5 a:5 b:5", pushes_again: true)
  yard.run_to_end()
  expect yard.places() == "b b b a" and yard.place_in_list(3) == 1 and yard.pass() == 2
  expect yard.runs[2].front == 1200 * millimetre and yard.coupling(2).against == 1
  expect yard.runs[3].pushed_at == yard.coupling(2).tick + 5000 and yard.pauses.is_empty()
}

test "a brake that the last pass left closed, or due to close, is open for the next" {
  var yard = yard_of("push 500\nengine 1\n{fork}", "b:5 a:5", pushes_again: true)
  closing = Closing { from: each(0, 900_000), until: 1_000_000 }
  for edit brake in yard.brakes { brake.add(closing, read_at: 0, now: 0) }
  while yard.pass() == 1 { yard.tick() }

  expect yard.brakes.all(brake => brake.stays_open_from(yard.now))
}

test "a rough yard that pushes its strays again agrees with the plain model" (seed: Int) {
  set_time_limit(120s)
  _ = check_against_model(pushing_again(seed, each => rough_yard(each, 6)))
}

test "the rough yards have many passes" {
  set_time_limit(120s)
  yards = List.filled_by(10, seed => pushing_again(seed, each => rough_yard(each, 10)))
  expect yards.map(yard => check_against_model(yard).pass()).max() is some(most) and most > 3
}

test "strays are fetched from over a switch, and a wagon that stood there closes up" {
  short_a = fork.replace("a length 600", "a length 200")
  (plan_text, wagons) = ("push 2000\nengine 5\n{short_a}", "a:5 b:5 b:5 a:5")
  expect sorted(plan_text, wagons).runs[3].front == 600 * millimetre

  yard = check_against_model(yard_of(plan_text, wagons, pushes_again: true))
  expect yard.places() == "a a a a b b" and yard.runs[3].front == 800 * millimetre
}

test "leaping gives exactly the yard that ticking does, in every pass" (seed: Int, stride: u16) {
  set_time_limit(120s)
  check_leaping(pushing_again(seed, each => rough_yard(each, 8)), stride)
}

// A wagon is measured on the lead, after 1 to 1.3 s.
const measuring_fork = """
  stiff 12
  track hill length 400 fall 100 to lead
  track lead length 400 fall 5 brake 100 to a b
  siding a length 600 fall 5
  siding b length 600 fall 5
  """

fn Yard.stiff_ones(self) -> List<Bool> { @runs.map(run => run.is_stiff) }

test "the next wagon goes as a stiff one stops, and the rest follow at the usual spacing" {
  yard = check_against_model(yard_of(measuring_fork, "a:40 b:5 a:5"))
  stop = yard.coupling(0).tick
  expect yard.stiff_ones() == [true, false, false] and yard.runs[0].has_stalled
  expect yard.runs.map(run => run.pushed_at) == [0, stop, stop + 2000] and yard.pauses.is_empty()
}

test "a wagon that isn't due when a stiff one stops waits until it is" {
  yard = sorted("push 10\n{measuring_fork}", "a:13 b:5")
  expect yard.runs[0].is_stiff and yard.coupling(0).tick < 10_000
  expect yard.runs[1].pushed_at == 10_000
}

test "a wagon that's exactly at the figure isn't stiff, nor one that rolls home unmeasured" {
  expect sorted("stiff 12\n{club}", "coal:12 grain:12.1").stiff_ones() == [false, true]
  expect sorted("stiff 12\n{fork}", "a:15").stiff_ones() == [false]
}

test "a stall makes an unmeasured wagon stiff, but not one that was measured under the figure" {
  expect sorted("stiff 200\n{fork}", "a:40").stiff_ones() == [true]
  expect sorted(fork, "a:40").stiff_ones() == [false]

  yard = sorted("stiff 30\n{club}", "oil:26")
  expect yard.runs[0].has_stalled and yard.stiff_ones() == [false]
}

test "a good roller isn't made stiff by being hauled past sensors on a fall over the figure" {
  steep_siding = """
    stiff 12
    push 1000
    track hill length 300 fall 200 brake 1 to flat
    track flat length 9000 fall 0 to a
    siding a length 900 fall 15 brake 100
    """
  yard = check_against_model(yard_of(steep_siding, "a:60 a:5"))
  expect yard.runs[1].has_stalled and yard.measured(1) == 5.1
  expect yard.stiff_ones() == [true, false]
}

test "each unmeasured wagon of a cut that stalls is stiff" {
  yard = check_against_model(yard_of("stiff 12\npush 300\n{fork}", "a:90 a:0"))
  expect yard.coupling(1).is_on_the_move and yard.stiff_ones() == [true, true]
}

fn Yard.measured(self, wagon: Int) -> motion.PerMille? {
  @runs[wagon].measured_friction.map(friction => motion.share_of(friction))
}

test "a stiff wagon stays so, and keeps its measurement, when it's hauled past a later brake" {
  yard = sorted("stiff 12\n{club}", "oil:26 coal:5")
  expect yard.measured(0) == 26.0
  expect yard.runs[0].is_stiff and yard.runs[1].pushed_at == yard.coupling(0).tick
}

test "a wagon that's hauled just up to the first sensor is measured, and no further" {
  (fall, measured) = each(("20.1", true), ("20", false))
  flat_hill = "track hill length 200 fall 0 to a\nsiding a length 600 fall {fall} brake 100"
  yard = check_against_model(yard_of(flat_hill, "a:20"))
  expect yard.runs[0].has_stalled and yard.measured(0) == if measured { 20.0 } else { none }
}

test "a hold lasts until all the stiff wagons that were already rolling have stopped" {
  yard = check_against_model(yard_of("push 120\n{measuring_fork}", "a:40 b:13 a:5"))
  expect yard.places() == "a b a" and yard.coupling(1).tick < yard.coupling(0).tick
  expect yard.runs[1].is_stiff and yard.runs[2].pushed_at == yard.coupling(0).tick
}

test "a held wagon that has no room makes a pause from when it's due" {
  short_a = measuring_fork.replace("a length 600", "a length 150")
  yard = check_against_model(yard_of("engine 5\n{short_a}", "a:40 a:5"))
  expect yard.pauses == [Pause { siding: 0, from: 2000, until: yard.coupling(0).tick + 5000 }]
}

test "a rough yard with stiff wagons agrees with the plain model" (seed: Int) {
  set_time_limit(120s)
  _ = check_against_model(rough_stiff_yard(seed, 8))
}

test "a rough yard with stiff wagons agrees with the plain model in every pass" (seed: Int) {
  set_time_limit(120s)
  _ = check_against_model(pushing_again(seed, each => rough_stiff_yard(each, 6)))
}

test "leaping gives exactly the yard that ticking does, through holds" (seed: Int, stride: u16) {
  set_time_limit(120s)
  check_leaping(rough_stiff_yard(seed, 8), stride)
}
