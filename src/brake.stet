// When a track's brake is closed. Each wagon has a closing of its own, and the brake is closed
// during any of them.

// The ticks from..until.
pub data Closing { from: Int, until: Int }

pub inline fn Closing.empty() -> Closing { Closing { from: 0, until: 0 } }

pub inline fn Closing.is_empty(self) -> Bool { @until <= @from }

// The same closing, if its ticks were counted from `tick`.
pub inline fn Closing.after(self, tick: Int) -> Closing {
  Closing { from: tick + @from, until: tick + @until }
}

spec fn Closing.covers(self, tick: Int) -> Bool { @from <= tick < @until }

pub type Brake { closings: List<Closing> = [] }
  claim every later in 0..@closings.size {
    every earlier in 0..later { @closings[earlier].from <= @closings[later].from }
  }

pub fn Brake.new() -> Brake { Brake {} }

pub spec fn Brake.covers(self, tick: Int) -> Bool {
  any closing in @closings { closing.covers(tick) }
}

// Adds a closing, and forgets those that are over.
pub fn Brake.add(edit self, closing: Closing, now: Int) {
  // One wagon's closing takes nothing from another's, and doesn't fill the gap between them.
  claim every tick in now..Int.max_value() {
    @covers(tick) == ((old self).covers(tick) or closing.covers(tick))
  }

  if closing.is_empty() or closing.until <= now { return }
  @closings.retain(each => each.until > now)
  place = @closings.find_where(each => each.from > closing.from) else @closings.size
  @closings.insert(place, closing)
}

// The first closing that isn't over by this tick.
pub inline fn Brake.next_closing(self, tick: Int) -> Closing? {
  @closings.first_where(closing => tick < closing.until)
}

pub inline fn Brake.is_closed(self, tick: Int) -> Bool {
  claim result == @covers(tick)

  @next_closing(tick) is some(closing) and closing.from <= tick
}

// The next tick in which it may close or open.
pub inline fn Brake.next_change(self, now: Int) -> Int? {
  claim every tick in now..(result else Int.max_value()) { @covers(tick) == @covers(now) }

  closing = try @next_closing(now)
  if closing.from <= now { closing.until } else { closing.from }
}

test "a brake is closed during each closing, in whatever order they come, and open between them" {
  var brake = Brake()
  for (from, until) in [(7, 9), (1, 3), (5, 5), (2, 4), (7, 8)] {
    brake.add(Closing { from, until }, 1)
  }

  expect List.filled_by(12, tick => tick).filter(tick => brake.is_closed(tick)) == [1, 2, 3, 7, 8]
  expect [0, 4, 7, 9].map(tick => brake.next_change(tick)) == [1, 7, 9, none]
}
