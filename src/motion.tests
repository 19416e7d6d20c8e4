test "a slope of one in a thousand gains 9.8 mm/s in a second" {
  expect pull_of(1) * 1000 == 98 * millimetre_per_second / 10
}

test "a share is recovered from its pull" {
  for tenths in 0..=5000 {
    expect share_of(pull_of(PerMille.units(tenths))).units == tenths
  }
}

test "travel adds up the ticks" (start: Speed, acceleration: Acceleration, ticks: u8) {
  var speed: Int = start, distance = 0
  for _ in 0..Int(ticks) {
    speed += acceleration
    distance += speed
  }

  expect travel(start, acceleration, ticks) == distance
}

test "a wagon stays within the distance for every one of the ticks" {
  for distance in 0..40 {
    for speed in -8..=8 {
      for acceleration in -4..=4 {
        ticks = ticks_within(distance, speed, acceleration) else 60
        for tick in 0..=ticks { expect travel(speed, acceleration, tick) <= distance }
      }
    }
  }
}

test "the last of the ticks is within the distance" (
  distance: Distance,
  speed: Speed,
  acceleration: Acceleration,
) {
  if ticks_within(distance, speed, acceleration) is some(ticks) {
    expect 2 * i128(ticks) * speed + i128(acceleration) * ticks * (ticks + 1) <= 2 * distance
  }
}

test "at a model's speeds, no tick is given away" {
  speed = 400 * millimetre_per_second
  expect ticks_within(1001 * millimetre, speed, 0) == 2502
  for acceleration in [-500, 3000] {
    ticks = ticks_within(1000 * millimetre, speed, acceleration) else panic("it gets there")
    expect travel(speed, acceleration, ticks + 1) > 1000 * millimetre
  }

  expect ticks_within(1000 * millimetre, speed, -5000) is none
}
