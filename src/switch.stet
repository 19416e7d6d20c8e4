// A switch and its interlock. Nothing else can move the blades.
import ./plan { Side }

pub type Switch {
  pub readonly side: Side = :left,   // where it's set, or is moving to
  pub readonly settles_at: Int = 0,  // the first tick in which it's still again
}

pub fn Switch.new() -> Switch { Switch {} }

// The next wagon for a switch, once all of those ahead of it are clear.
pub data Approach {
  clearance: Int,  // from its front to the switch, and negative once it's on the switch
  top_speed: Int,
} where top_speed >= 0

pub fn Switch.is_moving(self, now: Int) -> Bool { now < @settles_at }

// How far from a switch a wagon has to be for it to be thrown.
pub fn safe_clearance(top_speed: Int, throw_ticks: Int) -> Int {
  // Whatever its speed, the wagon is short of the switch for as long as the blades move.
  claim every ticks in 0..=throw_ticks {
    every speed in 0..=top_speed { speed * ticks <= result }
  }

  top_speed * throw_ticks
}

// Throws the switch to `side`, unless the wagon might get there before the blades have settled.
// Then the switch stays as it is, and the wagon goes the wrong way.
pub fn Switch.request(edit self, side: Side, wagon: Approach, now: Int, throw_ticks: Int) {
  require throw_ticks >= 0

  // It's thrown exactly when that's needed and there's time.
  claim if side != old @side and wagon.clearance >= wagon.top_speed * throw_ticks {
    @side == side and @settles_at == now + throw_ticks
  } else {
    self == old self
  }

  // Whatever its speed, the wagon is short of the switch for as long as the blades move.
  claim if self != old self {
    every tick in now..=@settles_at {
      every speed in 0..=wagon.top_speed { speed * (tick - now) <= wagon.clearance }
    }
  }

  if side == @side or wagon.clearance < safe_clearance(wagon.top_speed, throw_ticks) { return }
  @side = side
  @settles_at = now + throw_ticks
}

test "a switch is thrown only if it can finish in time" {
  var switch = Switch()
  switch.request(:right, Approach { clearance: 799, top_speed: 10 }, 1000, 80)
  expect switch.side == :left and not switch.is_moving(1000)

  switch.request(:right, Approach { clearance: 800, top_speed: 10 }, 1000, 80)
  expect switch.side == :right and switch.is_moving(1079) and not switch.is_moving(1080)
}

test "a wagon that stands on a switch holds it" {
  var switch = Switch()
  switch.request(:right, Approach { clearance: -1, top_speed: 0 }, 1000, 80)
  expect switch == Switch()
}
