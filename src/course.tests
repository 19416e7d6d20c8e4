import ./motion { Acceleration, Distance, Speed }

fn plain_ticks_to_hit(gap: Int, speed: Int, acceleration: Int, most: Int) -> Int? {
  var relative_speed = speed, closed = 0
  for tick in 1..=most {
    relative_speed += acceleration
    closed += relative_speed
    if closed > gap { return tick }
  }

  none
}

test "every small gap is closed in the tick that stepping finds" {
  for gap in 0..30 {
    for speed in -9..=9 {
      for acceleration in -4..=4 {
        for most in [0, 1, 2, 5, 40] {
          expect ticks_to_hit(gap, speed, acceleration, most)
            == plain_ticks_to_hit(gap, speed, acceleration, most)
        }
      }
    }
  }
}

test "any gap is closed in the tick that stepping finds" (
  gap: Distance,
  speed: Speed,
  acceleration: Acceleration,
  most: u16,
) {
  expect ticks_to_hit(gap, speed, acceleration, most)
    == plain_ticks_to_hit(gap, speed, acceleration, most)
}

test "a mark that's reached exactly isn't passed until the next tick" (
  speed: Speed,
  acceleration: Acceleration,
  ticks: u8,
) {
  if speed <= 0 or speed + acceleration * (Int(ticks) + 2) <= 0 { return }
  mark = travel(speed, acceleration, Int(ticks) + 1)
  expect ticks_to_pass(mark, speed, acceleration, Int(ticks) + 2) == Int(ticks) + 2
  expect ticks_to_pass(mark - 1, speed, acceleration, Int(ticks) + 2) == Int(ticks) + 1
}
