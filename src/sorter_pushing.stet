// Pushing the train over the crest, and drawing off the sidings that hold it up.
part of sorter

// Pushes the next wagon if it can go, and sets the tick in which to try again. A pause needs no
// such tick, since it can only be ended by a stray or by the engine.
inline fn Sorter.try_push(edit self) {
  @try_push_at = never_reached
  if @next_wagon() == @wagons.size() { return }
  wagon = @wagons.at(@next_wagon())
  if @fouled.first() is some(siding) { return @pause_for(siding) }
  if @crest_held_until() is some(tick) {
    @try_push_at = tick
    return @end_pause()
  }

  if not has_room(@plan, @stocks, wagon) { return @pause_for(wagon.destination) }

  @end_pause()
  @push(wagon)
}

inline fn has_room(plan: Plan, stocks: [Stock], wagon: Wagon) -> Bool {
  stocks[wagon.destination].length + wagon.length() <= plan.sidings[wagon.destination].room
}

// If the last wagon's tail isn't yet over the crest, the first tick in which it might be.
inline fn Sorter.crest_held_until(edit self) -> Int? {
  last = @cars.size - 1
  if last < 0 or @front_of(last) >= @cars[last].length { return none }
  if @cars[last].mode != :landed { @land(last) }

  cut = @cars[@cars[last].leader].cut
  tail = cut.tail().from(@now)
  @now + ticks_to_pass(
    -tail.position - 1,
    tail.speed,
    tail.acceleration,
    @agenda.first().tick - @now - 1,
  )
}

// Forgets the cars, which have all stopped.
fn Sorter.begin_burst(edit self) {
  @first_car = @next_wagon()
  @cars.clear()
  @links.clear()
  @charted = 0
  @flights_end_by = 0
}

inline fn Sorter.push(edit self, wagon: Wagon) {
  if @cars.size == @charted {
    if @agenda.is_empty() and @flights_end_by <= @now {
      _ = @settle_all()
      @begin_burst()
    }

    @chart_ahead()
  }

  car = @cars.size
  siding = Int(wagon.destination)
  length = wagon.length()
  speed = @plan.settings.push_speed
  @cars.push(Car {
    length,
    friction: wagon.friction,
    siding,
    resting_place: @buffer_of(siding) - @stocks[siding].length,
    first_link: @links.size,
    flight_start: @now,
    leader: car,
    cut: Cut { course: Course { at: @now, position: 0, speed }, due: @now, length, last_car: car },
  })

  @arrivals.push(Arrival())
  @stocks[siding].length += length
  @next_push_at = @now + length.ceil_div(speed)
  @ask_to_push()

  @join_queues(car)
  if @routes[siding].is_empty() {
    @watch_from(car, 0)
    @set_course(car)
  } else {
    @take_off(car)
  }
}

inline fn Sorter.ask_to_push(edit self) {
  if @next_wagon() < @wagons.size() { @try_push_at = max(@now, @next_push_at) }
}

inline fn Sorter.buffer_of(self, siding: Int) -> Int { @sections[@plan.sidings[siding].track].end }

fn Sorter.pause_for(edit self, siding: Int) {
  if @paused_for == siding { return }
  @end_pause()
  @paused_for = siding
  @paused_at = @now
  @pauses += 1
}

inline fn Sorter.end_pause(edit self) {
  if @paused_for == nobody { return }
  @paused_ticks += @now - @paused_at
  @paused_for = nobody
}

// Empties the siding that pushing is waiting for. Everything has stopped by then.
fn Sorter.draw_off(edit self) {
  siding = @paused_for
  @drawn_off[siding] += @stocks[siding].count
  @stocks[siding] = Stock {}
  @fouled.retain(each => each != siding)
  @ask_to_push()
}

// Whether the yard is as a `Rest` says, now that the engine has been.
fn Sorter.is_at_rest(self) -> Bool {
  @fouled.is_empty()
    and has_room(@plan, @stocks, @wagons.at(@next_wagon()))
    and @brakes_open_at <= @now
}

// The first rest with `goal` or more wagons pushed, if no wagon strays and the train goes on so
// long.
pub fn forecast(plan: Plan, wagons: Wagons, take rest: Rest, goal: Int) -> Rest? {
  edit stocks = rest.stocks[..]
  for number in rest.next_wagon..wagons.size() {
    wagon = wagons.at(number)
    is_full = not has_room(plan, stocks, wagon)
    edit stock = stocks[wagon.destination]
    if number >= goal and is_full {
      stock = Stock {}
      return Rest { ..rest, next_wagon: number }
    }

    // Whether it's full is as good as random, so there's no branch on that.
    stock.length = stock.length * Int(not is_full) + wagon.length()
    stock.count = stock.count * Int(not is_full) + 1
    stock.last_wagon = number
  }

  none
}
