// When a track's brake is closed. Each wagon has a closing of its own, and the brake is closed
// during any of them.

// A brake's timing for one wagon. The ticks from..until always count from the wagon's reading,
// which is taken as it passes the last sensor.
pub data Closing { from: Int, until: Int }

pub inline fn Closing.empty() -> Closing { Closing { from: 0, until: 0 } }

pub inline fn Closing.is_empty(self) -> Bool { @until <= @from }

// When a closing happens by the run's clock.
data Period { closes_at: Int, opens_at: Int }

pub type Brake { periods: List<Period> = [] }
  claim every later in 0..@periods.size {
    every earlier in 0..later { @periods[earlier].closes_at <= @periods[later].closes_at }
  }

pub fn Brake.new() -> Brake { Brake {} }

pub spec fn Brake.covers(self, tick: Int) -> Bool {
  any period in @periods { period.closes_at <= tick < period.opens_at }
}

// Adds the closing for a reading that was taken in the tick `read_at`, and forgets those that are
// over.
pub fn Brake.add(edit self, closing: Closing, read_at: Int, now: Int) {
  // One wagon's closing takes nothing from another's, and doesn't fill the gap between them.
  claim every tick in now..Int.max_value() {
    @covers(tick) == ((old self).covers(tick) or closing.from <= tick - read_at < closing.until)
  }

  if closing.is_empty() { return }
  period = Period { closes_at: read_at + closing.from, opens_at: read_at + closing.until }
  if period.opens_at <= now { return }

  @periods.retain(each => each.opens_at > now)
  place = @periods.find_where(each => each.closes_at > period.closes_at) else @periods.size
  @periods.insert(place, period)
}

// The first period that isn't over by this tick.
inline fn Brake.next_period(self, tick: Int) -> Period? {
  @periods.first_where(period => tick < period.opens_at)
}

// Whether it's open in this tick, and isn't due to close.
pub inline fn Brake.stays_open_from(self, tick: Int) -> Bool { @next_period(tick) is none }

pub inline fn Brake.is_closed(self, tick: Int) -> Bool {
  claim result == @covers(tick)

  @next_period(tick) is some(period) and period.closes_at <= tick
}

// The next tick in which it may close or open.
pub inline fn Brake.next_change(self, now: Int) -> Int? {
  claim every tick in now..(result else Int.max_value()) { @covers(tick) == @covers(now) }

  period = try @next_period(now)
  if period.closes_at <= now { period.opens_at } else { period.closes_at }
}

test "a brake is closed during each closing, in whatever order they come, and open between them" {
  var brake = Brake()
  for (from, until) in [(6, 8), (0, 2), (4, 4), (1, 3), (6, 7)] {
    brake.add(Closing { from, until }, read_at: 1, now: 1)
  }

  expect List.filled_by(12, tick => tick).filter(tick => brake.is_closed(tick)) == [1, 2, 3, 7, 8]
  expect [0, 4, 7, 9].map(tick => brake.next_change(tick)) == [1, 7, 9, none]
}
