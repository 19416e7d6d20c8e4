import random
import ./fixtures { club, wide, yard_of }
import ./generated_yards {
  likely_yard, pushing_again, rough_yard, round_yard, sloping_yard, stiff_yard, varied_yard,
}
import ./motion
import ./plain_outcome { outcome_of }
import ./train
import ./yard { Yard }

fn check_against_yard(take yard: Yard, tuning: Tuning) {
  wagons = Wagons.of(yard.wagons)
  fast = if yard.pushes_again {
    sort_in_passes(yard.plan, wagons, is_brief: false, tuning)
  } else {
    sort(yard.plan, wagons, is_brief: false, tuning)
  }

  yard.run_to_end()
  expect fast == outcome_of(yard)
}

fn small_tuning(choice: Int) -> Tuning {
  Tuning {
    cores: 1 + choice % 4,
    shift_size: 1 + choice / 4 % 8,
    timetable_size: [0, 7, 100, 400][choice / 32 % 4],
  }
}

test "a rough yard comes to the same as when it's watched" (seed: Int, tuning: u8) {
  set_time_limit(120s)
  check_against_yard(rough_yard(seed, 40), small_tuning(tuning))
}

test "a varied yard comes to the same as when it's watched" (seed: Int, tuning: u8) {
  set_time_limit(120s)
  check_against_yard(varied_yard(seed, 30), small_tuning(tuning))
}

test "a yard that's full of ties comes to the same as when it's watched" (seed: Int, tuning: u8) {
  set_time_limit(120s)
  check_against_yard(round_yard(seed, 100), small_tuning(tuning))
}

test "brakes that close late come to the same as when they're watched" (seed: Int, tuning: u8) {
  set_time_limit(120s)
  check_against_yard(sloping_yard(seed, 80), small_tuning(tuning))
}

// Long enough for many bursts, for lanes to be forecast and mended, and for rare meetings.
test "a long train comes to the same as when it's watched" (seed: Int, tuning: u8) {
  set_time_limit(120s)
  yard = match seed.floor_mod(4) {
    0 => rough_yard(seed, 600)
    1 => varied_yard(seed, 600)
    else => likely_yard(seed, 600)
  }

  check_against_yard(yard, Tuning { ..small_tuning(tuning), shift_size: 1 + Int(tuning) % 61 })
}

test "passes come to the same as when they're watched" (seed: Int, tuning: u8) {
  set_time_limit(120s)
  yard = pushing_again(seed, each => match each.floor_mod(4) {
    0 => rough_yard(each, 40)
    1 => varied_yard(each, 30)
    2 => round_yard(each, 60)
    else => likely_yard(each, 300)
  })

  check_against_yard(yard, small_tuning(tuning))
}

test "holds come to the same as when they're watched" (seed: Int, tuning: u8) {
  set_time_limit(120s)
  check_against_yard(stiff_yard(seed, 120), small_tuning(tuning))
}

test "holds come to the same as when they're watched, in every pass" (seed: Int, tuning: u8) {
  set_time_limit(120s)
  check_against_yard(pushing_again(seed, each => stiff_yard(each, 40)), small_tuning(tuning))
}

test "the examples come to the same as when they're watched" {
  set_time_limit(120s)
  layout = plan.parse(each(club, wide), each(50, 150, 400))
  check_against_yard(Yard(layout, train.make_up(1000, 1, layout)), Tuning {
    cores: 4,
    shift_size: 20,
    timetable_size: 2000,
  })
}

test "the examples' passes come to the same as when they're watched, and sort every wagon" {
  set_time_limit(120s)
  layout = plan.parse(each(club, wide), each(200, 400))
  made_up = train.make_up(600, 1, layout)
  tuning = Tuning { cores: 4, shift_size: 20, timetable_size: 2000 }
  check_against_yard(Yard(layout, made_up, pushes_again: true), tuning)

  sorted = sort_in_passes(layout, made_up.wagons, is_brief: true, tuning)
  expect sorted.has_passes()
  for siding, standing in sorted.standing {
    expect standing + sorted.drawn_off[siding]
      == made_up.wagons.list().count(wagon => wagon.destination == siding)
  }
}

test "lanes that strays have spoiled are mended, and a brief outcome lacks only the arrivals" {
  set_time_limit(120s)
  layout = plan.parse(club, 150)

  // Sidings fall back into step sooner with wagons of very different lengths.
  var rng = random.new(1), varied = train.make_up(6000, 1, layout).wagons.list()
  for edit wagon in varied { wagon.length_mm = u16(50 + rng.below(700)) }
  wagons = Wagons.of(varied)

  alone = sort(layout, wagons, is_brief: false, Tuning { cores: 1 })
  expect sort(layout, wagons, is_brief: true, Tuning { cores: 3, shift_size: 20 })
    == Outcome { ..alone, arrivals: outcome.Arrivals() }

  job = Job { plan: layout, layout: Layout(layout, wagons, 100), wagons, shift_size: 20 }
  start = Rest.at_start(layout.sidings.size)
  expect job.soon_forgets(start, 400) and alone.strays.size > 10
  shifts = job.run_and_mend(start, 3).flatten()
  expect every index in 1..shifts.size {
    shifts[index].account.start == shifts[index - 1].account.end
  }
}

// What follows is too rare for the generated yards to find.

fn check_case(plan_text: Str, wagons: Str) {
  check_against_yard(yard_of(plan_text, wagons), Tuning { cores: 1 })
}

test "a switch that has just enough time, or just too little" {
  set_time_limit(120s)
  friction = each("4", "9")
  for throw in 1..=300 {
    check_case(
      """
        push 250
        throw {throw}
        track hill length 400 fall 50 to lead
        track lead length 300 fall 5 to a b
        siding a length 600 fall 5
        siding b length 600 fall 5
        """,
      "a:100:{friction} b:100:5 a:100:4",
    )
  }
}

test "a flight comes to a brake that a cut has left closed" {
  check_case(
    """
      push 100
      grip 5
      aim 10
      engine 1
      track hill length 100 fall 1 to lead
      track lead length 1040 fall 0 brake 900 to a
      siding a length 2000 fall 200
      """,
    "a:100:0 a:1000:5 a:500:0 a:500:0.5",
  )
}

test "a tail is just level with the crest" {
  check_case(
    """
      push 50
      track hill length 2000 fall 10 to a
      siding a length 2000 fall 10
      """,
    "a:66:176.8 a:217:111.8 a:168:148.4 a:458:25.0 a:170:98.8",
  )
}

test "a brake closes on a cut in the tick that the haul chain lets it go" {
  check_case(
    """
      push 241
      throw 22
      engine 1
      grip 150
      aim 10
      cruise 450
      track hill length 400 fall 59 to t
      track t length 324 fall 6 to tl tr
      track tl length 269 fall 6 to tll tlr
      siding tll length 2033 fall 6 brake 400
      siding tlr length 1289 fall 20 brake 150
      siding tr length 1042 fall 3 brake 20
      """,
    """
      tll:95:4.9 tll:99:4.9 tll:93:4.0 tll:89:4.5 tll:87:4.4 tll:101:4.3 tll:85:4.3 tll:124:4.4
      tll:83:4.4 tll:123:4.5 tll:103:4.4 tll:101:4.3 tll:113:4.2 tll:104:4.1 tll:93:4.8 tll:91:4.3
      tll:115:4.0 tll:123:4.5
      """,
  )
}

test "a front is just level with the end of a closed brake" {
  check_case(
    """
      push 2000
      throw 10
      aim 10
      cruise 2000
      track hill length 2589 fall 0.1 to left right
      siding left length 500 fall 0
      track right length 260 fall 0.1 to a b
      siding a length 500 fall 0
      siding b length 185 fall 0.1 brake 1
      """,
    "b:20:0.1 left:21:0.1",
  )
}

test "a blocked wagon's new booking moves the flights behind it" {
  check_case(
    """
      push 474
      throw 64
      engine 1
      grip 500
      aim 100
      cruise 200
      track hill length 358 fall 25 to t
      track t length 301 fall 10 brake 80 to tl tr
      track tl length 230 fall 6 to tll tlr
      track tll length 371 fall 30 brake 150 to tlll tllr
      siding tlll length 275 fall 20 brake 20
      siding tllr length 905 fall 3 brake 150
      siding tlr length 100 fall 6
      siding tr length 1553 fall 3 brake 80
      """,
    """
      tlr:28:15.6 tlr:23:10.2 tlr:38:13.1 tlr:33:4.7 tlr:28:9.4 tlr:39:9.1 tlr:22:2.5 tlll:28:12.4
      tlll:39:4.1 tlll:20:19.3 tlll:34:7.3 tlll:24:3.1 tlr:36:19.6 tllr:22:1.1 tllr:25:1.4 tr:34:8.3
      tlr:21:4.0 tllr:37:17.5 tr:35:2.0 tllr:36:19.8 tlr:28:18.0 tllr:31:18.6 tr:20:14.2 tlr:23:7.0
      tlll:28:10.5 tr:29:3.5 tr:30:5.2 tlll:22:4.9 tlll:40:12.0 tlll:34:0.4 tlll:37:1.4 tlr:27:9.9
      tlr:37:6.0 tr:24:11.8 tlr:34:13.5 tlr:22:16.0 tr:39:17.9 tlll:27:10.9 tlll:21:6.8 tlll:40:13.2
      tlll:40:12.1 tr:32:14.5 tllr:23:8.4 tllr:27:19.2 tr:37:13.8 tlr:31:1.5 tr:29:19.1 tllr:26:9.8
      tllr:40:18.6 tllr:32:16.6
      """,
  )
}

test "a flight's other legs take no notice of a brake that a cut has left closed" {
  check_case(
    """
      push 233
      throw 99
      engine 1
      grip 5
      aim 10
      cruise 200
      track hill length 542 fall 22 to t
      track t length 318 fall 10 brake 20 to tl tr
      track tl length 250 fall 6 to tll tlr
      track tll length 246 fall 6 to tlll tllr
      siding tlll length 568 fall 6 brake 150
      siding tllr length 1466 fall 3
      siding tlr length 813 fall 3 brake 400
      track tr length 418 fall 10 brake 80 to trl trr
      track trl length 314 fall 6 to trll trlr
      siding trll length 2059 fall 20 brake 400
      siding trlr length 1556 fall 20 brake 400
      siding trr length 1985 fall 3 brake 400
      """,
    """
      trll:92:6.9 trlr:92:6.5 trlr:88:8.2 tllr:84:4.0 trll:82:7.4 tlll:97:7.9 trlr:116:4.6
      tlll:107:7.8 trll:98:8.7 tlr:120:6.9 trll:118:4.8 trll:91:8.9 tlr:88:6.5 trll:86:4.1
      trll:116:5.2 trlr:114:8.5 trll:114:6.1 trr:126:4.5 trll:126:5.3 trll:114:5.2 trll:119:8.0
      trlr:122:7.5 tlll:121:8.5 tlr:101:4.1 trll:117:7.7 tllr:95:4.3 tlll:124:5.9 tlll:120:8.2
      trll:112:8.4 trll:109:6.0 trll:128:5.0 trll:127:4.0 trll:128:8.2 trlr:96:4.7 trll:107:7.2
      trr:90:5.1 trll:115:4.4 tlll:90:6.9 trll:102:7.1 trll:89:5.4 trll:106:7.7 trr:120:4.2
      trlr:100:7.0 trr:80:4.2 trll:108:6.2 trll:112:7.2 trr:128:5.1 trll:119:5.7 trll:91:8.1
      trlr:122:6.1 trll:107:7.8 tllr:129:4.3 trll:95:8.6 trlr:127:5.6 trlr:125:8.1 trll:125:8.7
      tlll:102:7.7 trlr:97:6.6 trr:117:4.2
      """,
  )
}

test "a front is just level with a brake's last sensor" {
  check_case(
    """
      push 10
      throw 80
      grip 1
      aim 300
      cruise 450
      engine 1
      track t length 55610 fall 0 to tl tr
      track tl length 1586 fall 0 brake 900 to tll tlr
      siding tll length 1096 fall 0.1
      siding tlr length 495 fall 0
      track tr length 2091 fall 6 brake 900 to tro
      siding tro length 1909 fall 6
      """,
    """
      tll:20:0.0 tro:20:0.1 tro:20:0.0 tlr:20:0.1 tll:20:0.1 tlr:20:0.0 tlr:20:0.1 tro:20:0.0
      tro:20:0.1 tro:20:0.1 tlr:20:0.0 tro:20:0.1 tll:20:0.1 tlr:20:0.1 tro:20:0.0 tlr:20:0.0
      tlr:20:0.1 tro:20:0.1 tro:20:0.1 tro:20:0.1 tlr:20:0.1 tll:20:0.1 tro:20:0.1 tll:20:0.1
      tll:20:0.1 tll:20:0.0 tro:20:0.1 tlr:20:0.0 tll:20:0.1 tro:20:0.1 tlr:20:0.0 tll:20:0.1
      tll:20:0.1 tro:20:0.1 tll:20:0.1 tlr:20:0.0 tlr:20:0.1 tlr:20:0.1 tll:20:0.1 tlr:20:0.1
      tlr:20:0.1 tro:20:0.1 tro:20:0.1 tlr:20:0.0 tro:20:0.1 tro:20:0.1 tro:20:0.1 tll:20:0.1
      tlr:20:0.1 tll:20:0.1 tll:20:0.1 tll:20:0.1 tlr:20:0.1 tlr:20:0.0 tlr:20:0.1 tlr:20:0.1
      tlr:20:0.1 tlr:20:0.0 tll:20:0.0 tlr:20:0.0 tll:20:0.1 tll:20:0.1 tll:20:0.1 tlr:20:0.1
      tll:20:0.0 tlr:20:0.0 tll:20:0.0 tll:20:0.1 tll:20:0.0 tll:20:0.0 tll:20:0.0 tll:20:0.1
      tll:20:0.1 tll:20:0.0 tll:20:0.1 tll:20:0.1 tll:20:0.1 tll:20:0.1 tll:20:0.1 tll:20:0.1
      tll:20:0.0 tll:20:0.1 tll:20:0.1 tll:20:0.1 tll:20:0.1 tll:20:0.0 tll:20:0.0 tll:20:0.0
      """,
  )
}

test "a cut hears at once that the one ahead of it has joined another" {
  check_case(
    """
      push 500
      grip 50
      aim 2000
      track hill length 100 fall 0.1 to a
      siding a length 1740 fall 0 brake 662
      """,
    "a:20:0.1 a:20:0.1 a:20:0.1 a:40:0.1 a:40:0",
  )
}

test "a wagon that's due in the very millisecond of a stall still goes, and no later one does" {
  // The first wagon stalls at 2310 ms or at 2309, and the second is due at 2310.
  (friction, goes) = each(("38.1", true), ("38.4", false))
  layout = plan.parse("""
    stiff 12
    push 100
    track hill length 300 fall 50 to a
    siding a length 900 fall 0
    """)
  list = "x to a length 231 friction {friction}\ny to a length 20 friction 0"
  var yard = Yard(layout, train.parse(list, layout))
  check_against_yard(yard, Tuning { cores: 1 })

  yard.run_until(2309)
  expect yard.runs[0].has_stalled == not goes
  yard.run_until(2310)
  expect yard.runs[0].is_stiff and yard.runs.size == if goes { 2 } else { 1 }
}

test "a timetable may run out at any entry" {
  set_time_limit(120s)
  layout = plan.parse(wide)
  var yard = Yard(layout, train.make_up(300, 1, layout))
  wagons = Wagons.of(yard.wagons)
  yard.run_to_end()
  plain = outcome_of(yard)
  for size in 0..200 {
    expect sort(layout, wagons, is_brief: false, Tuning { cores: 1, timetable_size: size }) == plain
  }
}

test "a friction may turn up that the timetable didn't sample" {
  set_time_limit(120s)
  layout = plan.parse(club)
  var long = train.make_up(4100, 1, layout)
  for tenths in [0, 35, 120] {
    long.wagons.push(Wagon {
      destination: 0,
      length_mm: 100,
      friction: u16(motion.pull_of(motion.PerMille.units(tenths))),
    })
  }

  check_against_yard(Yard(layout, long), Tuning { cores: 2, timetable_size: 500 })
}

// A wrong forecast would only waste the other cores, so no outcome would show it.
test "with no strays, each lane begins just where the one before it ends" {
  layout = plan.parse(club)
  wagons = train.make_up(2000, 1, layout).wagons
  job = Job { plan: layout, layout: Layout(layout, wagons, 100), wagons, shift_size: 20 }
  lanes = job.run_lanes(Rest.at_start(layout.sidings.size), 40, 2)
  shifts = lanes.flatten()
  expect lanes.size == 40
  expect every index in 1..shifts.size {
    shifts[index].account.start == shifts[index - 1].account.end
  }
}
