// Pushing the train over the crest, and drawing off the sidings that hold it up.
part of sorter

// Pushes the next wagon if it can go, and sets the tick in which to try again. A pause needs no
// such tick, since it can only be ended by a stray or by the engine.
inline fn Sorter.try_push(edit self) {
  @try_push_at = never_reached
  if @next_wagon() == @wagons.size() { return }
  if @fouled.first() is some(siding) { return @pause_for(siding) }
  if @crest_blocked_until() is some(tick) {
    @try_push_at = tick
    return @end_pause()
  }

  // A hold isn't a pause, but a wagon that also has no room makes one all the same.
  if @held_until() is some(tick) and @has_room_for_next() {
    @try_push_at = tick
    return @end_pause()
  }

  if @cars.size == @charted { @get_ready() }
  permit = @books.try_push() else return @pause_for(@wagons.at(@next_wagon()).destination)
  @end_pause()
  @push(permit)
}

fn Sorter.has_room_for_next(self) -> Bool {
  next = @wagons.at(@next_wagon())
  next.length() <= @books.room_left(next.destination)
}

// If the last wagon's tail isn't yet over the crest, the first tick in which it might be.
inline fn Sorter.crest_blocked_until(edit self) -> Int? {
  last = @cars.size - 1
  if last < 0 or @front_of(last) >= @cars[last].length { return none }
  if @cars[last].mode != :landed { @land(last) }

  cut = @cars[@cars[last].leader].cut
  tail = cut.tail().from(@now)
  @now + ticks_to_pass(
    -tail.position - 1,
    tail.speed,
    tail.acceleration,
    @agenda.first().tick - @now - 1,
  )
}

// Enters the cars in the account and forgets them. They've all stopped.
fn Sorter.end_burst(edit self) {
  @check_burst()
  @books.close_burst()
  @cars.clear()
  @links.clear()
  @charted = 0
  @flights_end_by = 0
}

// Charts flights for the next wagons, in a new burst if everything has stopped.
inline fn Sorter.get_ready(edit self) {
  if @agenda.is_empty() and @flights_end_by <= @now {
    _ = @settle_all()
    @end_burst()
  }

  @chart_ahead()
}

inline fn Sorter.push(edit self, permit: Permit) {
  (car, wagon) = (permit.car, permit.wagon)
  siding = Int(wagon.destination)
  length = wagon.length()
  speed = @plan.settings.push_speed
  @cars.push(Car {
    length,
    friction: wagon.friction,
    siding,
    resting_place: @buffer_of(siding) - permit.ahead,
    first_link: @links.size,
    flight_start: @now,
    leader: car,
    cut: Cut { course: Course { at: @now, position: 0, speed }, due: @now, length, last_car: car },
  })

  @arrivals.push(Arrival())
  @next_push_at = @now + length.ceil_div(speed)
  @ask_to_push()

  @join_queues(car)
  if @routes[siding].is_empty() {
    @watch_from(car, 0)
    @set_course(car)
  } else {
    @take_off(car)
  }
}

inline fn Sorter.ask_to_push(edit self) {
  if @next_wagon() < @wagons.size() { @try_push_at = max(@now, @next_push_at) }
}

inline fn Sorter.buffer_of(self, siding: Int) -> Int { @sections[@plan.sidings[siding].track].end }

// The last wagon that earlier bursts have left in a siding.
inline fn Sorter.last_wagon_in(self, siding: Int) -> Int? {
  @books.account.end.stocks[siding].all.last_wagon
}

fn Sorter.pause_for(edit self, siding: Int) {
  if @paused_for == siding { return }
  @end_pause()
  @paused_for = siding
  @paused_at = @now
  @pauses += 1
}

inline fn Sorter.end_pause(edit self) {
  if @paused_for == nobody { return }
  @paused_ticks += @now - @paused_at
  @paused_for = nobody
}

// Empties the siding that pushing is waiting for. Everything has stopped by then.
fn Sorter.draw_off(edit self) {
  siding = @paused_for
  @books.draw_off(siding)
  @line_ends[siding].position = @buffer_of(siding)
  @fouled.retain(each => each != siding)
  @ask_to_push()
}

// Whether the yard is as a `Rest` says, now that the engine has been.
fn Sorter.is_at_rest(self) -> Bool {
  @fouled.is_empty() and @has_room_for_next() and @brakes_open_at <= @now
}

// The first rest with `goal` or more wagons pushed, if no wagon strays and the train goes on so
// long.
pub fn forecast(plan: Plan, wagons: Wagons, take rest: Rest, goal: Int) -> Rest? {
  edit stocks = rest.stocks[..]
  for number in rest.next_wagon..wagons.size() {
    wagon = wagons.at(number)
    edit stock = stocks[wagon.destination]
    is_full = stock.all.length + wagon.length() > plan.sidings[wagon.destination].room
    if number >= goal and is_full {
      stock = Stock {}
      return Rest { ..rest, next_wagon: number }
    }

    stock.empty_if(is_full)
    stock.add(wagon, number, is_own: true)
  }

  none
}
