import ./motion { millimetre_per_second }

// The ticks in which the brake closes and opens.
fn closing_for(siding: Str, mm_per_second: Int, friction: motion.PerMille) -> (Int, Int) {
  layout = plan.parse("grip 100\nsiding a {siding}")
  wagon = Reading {
    speed: mm_per_second * millimetre_per_second,
    friction: motion.pull_of(friction),
  }

  closing = time_brake(layout, 0, wagon, 0, layout.tracks[0].end)
  (closing.from, closing.until)
}

fn times(second: Int, third: Int) -> [SensorTime; 3] {
  [SensorTime { micros: 0 }, SensorTime { micros: second }, SensorTime { micros: third }]
}

test "a sensor's time falls between the ticks, in steps of its clock" {
  expect sensor_time(5, 0, 700).micros == 4000 and sensor_time(5, 100, 700).micros == 4140
}

test "a wagon that keeps its speed has a friction equal to the slope" {
  expect measure(times(100_000, 200_000), 490)
    == Reading { speed: 600 * millimetre_per_second, friction: 490, past_mid_tick: -500 }
}

test "a wagon that slows has more" {
  // 600 and then 500 mm/s, 0.11 s apart, is 909 mm/s², which leaves 445 mm/s at the last sensor.
  reading = measure(times(100_000, 220_000), 0)
  expect motion.share_of(reading.friction) == 92.7 and reading.speed / millimetre_per_second == 445
}

test "a brake is closed for as long as it takes to lose the spare speed" {
  // From 500 to 50 mm/s, at 981 mm/s².
  expect closing_for("length 1000 fall 5 brake 200", 500, 5) == (0, 459)
}

test "a wagon with no speed to spare isn't braked" {
  expect closing_for("length 1000 fall 0 brake 200", 300, 9) == (0, 0)
}

test "a wagon that's too fast is braked for the whole length of the brake" {
  // It enters at 1000 mm/s, and leaves 100 mm later at 897.
  expect closing_for("length 1000 fall 5 brake 100", 1000, 5) == (0, 105)
}

test "on a steep siding, a wagon is slowed but not stopped, just as it leaves the brake" {
  // It gains 196 mm/s² for 115 mm, and goes from 368 to 50 mm/s in the other 85, at 785 mm/s².
  expect closing_for("length 1000 fall 25 brake 200", 300, 5) == (345, 749)
}

test "a wagon that enters below the aim is braked once it's faster, and not if it never is" {
  // It gains 9.8 mm/s² for 9.8 s, and then goes from 136 to 50 mm/s at 971 mm/s².
  expect closing_for("length 9000 fall 6 brake 900", 40, 5) == (9831, 9919)
  expect closing_for("length 9000 fall 6 brake 20", 40, 5) == (0, 0)
}

test "a brake that only just beats the slope slows the wagon to its very end" {
  // It gains 932 mm/s² for 13 mm, and then takes the other 987 to slow from 315 to 50 mm/s.
  expect closing_for("length 2000 fall 100 brake 1000", 275, 5) == (43, 5449)
}

fn is_stiff_under(setting: Str, friction: Int) -> Bool {
  is_stiff(
    Reading { speed: 0, friction },
    plan.parse("{setting}\nsiding a length 500 fall 0").settings,
  )
}

test "a reading is stiff if it's over the figure, to the nearest tenth" {
  // A friction of 12.05 is 1182.1.
  expect not is_stiff_under("stiff 12", 1182) and is_stiff_under("stiff 12", 1183)
  expect not is_stiff_under("stiff 0", 0) and is_stiff_under("stiff 0", motion.pull_of(0.1))
  expect not is_stiff_under(each("stiff 200", ""), motion.pull_of(200))
}
