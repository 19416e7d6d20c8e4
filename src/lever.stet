// The sorter's interlock. It keeps to the same rule as the yard's, in two parts: a wagon is given a
// clearance as soon as the switch could be thrown for it, and only with that can it go its own way.
import ./plan { Side, Track }
import ./switch { Approach, Switch }

// A tick in which a switch could be thrown for a wagon, if there's one. Only a lever can give it.
pub type Clearance { pub readonly tick: Int }

const withheld = Int.max_value()

pub inline fn Clearance.none_yet() -> Clearance {
  claim not result.is_given()

  Clearance { tick: withheld }
}

pub inline fn Clearance.is_given(self) -> Bool { @tick != withheld }

pub type Lever {
  pub readonly toe: Int,
  pub readonly end: Int,
  pub readonly top_speed: Int,
  pub readonly throw_ticks: Int,
  pub readonly last_chance: Int,  // it can't be thrown for a wagon whose front is beyond this
  pub readonly side: Side = :left,
}
  claim @last_chance == @toe - @top_speed * @throw_ticks

pub fn Lever.new(track: Track, throw_ticks: Int) -> Lever {
  claim result.toe == track.toe() and result.end == track.end
  claim result.top_speed == track.top_speed and result.throw_ticks == throw_ticks

  Lever {
    toe: track.toe(),
    end: track.end,
    top_speed: track.top_speed,
    throw_ticks,
    last_chance: track.toe() - switch.safe_clearance(track.top_speed, throw_ticks),
  }
}

// Judges the gap between a wagon's front and the tail of the one before it, as they are in a tick.
pub inline fn Lever.judge(self, tick: Size, front: Int, tail_ahead: Int) -> Clearance {
  // There's time exactly when the one is off the switch and the other is far enough from it.
  claim result.is_given() == (tail_ahead >= @end and @toe - front >= @top_speed * @throw_ticks)
  claim if result.is_given() { result.tick == tick }

  // Whatever its speed, the wagon is short of the switch for as long as the blades would move.
  claim if result.is_given() {
    every ticks in 0..=@throw_ticks {
      every speed in 0..=@top_speed { front + speed * ticks <= @toe }
    }
  }

  if tail_ahead >= @end and front <= @last_chance {
    Clearance { tick }
  } else {
    Clearance.none_yet()
  }
}

// Sets the switch for the next wagon to cross it, which then goes the way that `side` says. A wagon
// that's the first of its burst there has the track to itself, and needs no clearance.
pub inline fn Lever.request(edit self, wanted: Side, clearance: Clearance, is_first: Bool) {
  claim self
    == if is_first or clearance.is_given() { Lever { ..old self, side: wanted } } else { old self }

  // Which of these it is can't be foreseen, so there's no branch.
  @side = [@side, wanted][Int(is_first | clearance.is_given())]
}

// Nothing calls this. It proves that a lever and the yard's switch answer a wagon alike.
pub fn agrees_with_yard(
  edit lever: Lever,
  edit switch: Switch,
  wanted: Side,
  now: Size,
  front: Int,
) -> Bool {
  claim result

  if lever.side != switch.side { return true }
  lever.request(wanted, lever.judge(now, front, tail_ahead: lever.end), is_first: false)
  approach = Approach { clearance: lever.toe - front, top_speed: lever.top_speed }
  switch.request(wanted, approach, now, lever.throw_ticks)
  lever.side == switch.side
}

test "a lever is thrown only in a gap that's long enough" {
  track = plan.parse("""
    push 100
    track hill length 1000 fall 0 to a b
    siding a length 900 fall 0
    siding b length 900 fall 0
    """).tracks[0]
  var lever = Lever(track, 80)
  last_chance = track.toe() - 80 * track.top_speed
  lever.request(:right, lever.judge(7, last_chance + 1, track.end), is_first: false)
  lever.request(:right, lever.judge(7, last_chance, track.end - 1), is_first: false)
  expect lever.side == :left

  lever.request(:right, lever.judge(7, last_chance, track.end), is_first: false)
  expect lever.side == :right
}
