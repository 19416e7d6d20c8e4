// Most wagons meet nothing until they come to rest, and need no events at all. So each is pushed on
// a charted flight, which is checked against the flights ahead of it. Just before anything could
// disturb it, or once a cut has to watch it, it lands and goes on as a cut of its own.
//
// A flight that has been checked can be trusted by those behind. Only a wagon that's right behind
// can disturb it, and that one lands first, and keeps back all that follow it. What can't be
// foreseen is a stray's new booking, so after one the flights behind it are charted again.
part of sorter

// How many flights are charted together.
const chart_batch = 32

// Whether a car is on its flight, and what comes at the end of that.
type Mode = landed | to_rest | to_land | to_stray

data Ending { tick: Int, mode: Mode }

// Charts flights for the next wagons, up to the first that will have no room.
fn Sorter.chart_ahead(edit self) {
  first = @cars.size
  next = @next_wagon()
  upcoming = min(@wagons.size() - next, chart_batch)

  // Each is aimed behind the last, though none has booked its room yet.
  var count = 0
  while count < upcoming {
    wagon = @wagons.at(next + count)
    planned = @planned[wagon.destination]
    if planned + wagon.length() > @books.room_left(wagon.destination) { break }
    resting_place = @buffer_of(wagon.destination) - @books.booked(wagon.destination) - planned
    if first + count == @flights.size { @flights.push(Flight {}) }
    edit flight = @flights[first + count]
    flight.siding = wagon.destination
    flight.friction = wagon.friction
    flight.resting_place = resting_place
    flight.begin_at_crest(@plan.settings)
    flight.is_charted = @routes[wagon.destination].is_empty()
    @planned[wagon.destination] += wagon.length()
    count += 1
  }

  for flight in @flights[first..first + count] { @planned[flight.siding] = 0 }

  @charted = first + count
  @timetable.look_up(edit @flights[first..@charted], @routes, @plan.settings)
  flight.chart(edit @flights[first..@charted], @routes, @plan.settings)
}

fn Sorter.chart_again(edit self, car: Int) {
  @flights[car].resting_place = @cars[car].resting_place
  flight.chart(edit @flights[car..car + 1], @routes, @plan.settings)
}

// Sends off a car that has just been pushed.
inline fn Sorter.take_off(edit self, car: Int) {
  // A stray has changed the bookings since it was charted.
  if @flights[car].resting_place != @cars[car].resting_place {
    @flights[car].begin_at_crest(@plan.settings)
    @flights[car].resting_place = @cars[car].resting_place
    @timetable.look_up(edit @flights[car..car + 1], @routes, @plan.settings)
    @chart_again(car)
  }

  @check_flight(car, 0)
}

// Finds how far a car's flight is clear from now on, and puts it down for what happens then.
// `level` is that of its next switch.
inline fn Sorter.check_flight(edit self, car: Int, level: Int) {
  @foresee_finding(car)

  start = @cars[car].flight_start
  var place = @cars[car].first_link + level
  var point = Point { tick: i32(@now - start), leg: @flights[car].leg_at(@now - start) }
  var ending = Ending {
    tick: @flights[car].last_tick(),
    mode: if @flights[car].comes_to_rest { :to_rest } else { :to_land },
  }

  var against: Int? = none
  loop {
    link = @links[place]
    if link.before < 0 {
      against = @last_wagon_in(@cars[car].siding)
      break
    }

    is_siding = @sections[link.track].is_siding
    if is_siding or @links[place + 1].before != link.before {
      if @follow_flight(car, place, edit point) is some(mode) {
        ending = Ending { tick: point.tick, mode }
        break
      }

      against = @books.first_car() + link.before
      if is_siding { break }
    }

    place += 1
  }

  if @brakes_open_at > @now and @closed_brake_ahead(car, ending.tick) is some(tick) {
    ending = Ending { tick: tick - 1, mode: :to_land }
  }

  @cars[car].mode = ending.mode
  if ending.mode == :to_rest {
    @arrival(car)
      .couple(@books.first_car() + car, against, @flights[car].last_speed(), is_on_the_move: false)
    @flights_end_by = max(@flights_end_by, start + ending.tick)
  } else {
    tick = max(ending.tick, @now - start)
    @flights[car].cut_short(tick)
    @agenda.set(Event { tick: start + tick, phase: :passing, cut: car })
  }
}

// The first tick, up to `most`, in which a flight comes to a brake that a cut has left closed.
fn Sorter.closed_brake_ahead(self, car: Int, most: Int) -> Int? {
  start = @cars[car].flight_start
  flight = @flights[car]
  for leg in flight.legs[..flight.leg_count] {
    if leg.decision is none or not @now - start <= leg.at <= most { continue }
    track = @routes[flight.siding][leg.stretch].track
    if not @brakes[track].stays_open_from(start + leg.at) { return leg.at }
  }

  none
}

// Where a car's front is now, whether or not it's flying.
inline fn Sorter.front_of(self, car: Int) -> Int {
  wagon = @cars[car]
  if wagon.mode != :landed { return @flights[car].position_at(@now - wagon.flight_start) }
  @cars[wagon.leader].cut.course.position_at(@now) - wagon.setback
}

// Takes a car off its flight, as that is at the end of this tick. The car that it then has to watch
// lands too, and so on, and the foremost is given its course first.
fn Sorter.land(edit self, last: Int) {
  var car = last, landed = List<Int>()
  while car >= 0 and @cars[car].mode != :landed {
    tick = @now - @cars[car].flight_start
    if @cars[car].mode == :to_rest and tick >= @flights[car].last_tick() {
      @settle(car)
      break
    }

    @leave_flight(car, tick)
    @locate(car, @cars[car].cut.course.position)
    landed.push(car)
    car = @link_of(car, @level_to_watch(car, @sections[@cars[car].track].level)).before
  }

  for each in reverse landed {
    @watch_from(each, @sections[@cars[each].track].level)
    @set_course(each)
  }
}

// Gives a car all that its flight had come to by this tick, and its course from there to now.
fn Sorter.leave_flight(edit self, car: Int, tick: Int) {
  @withdraw_clearances(car)

  flight = @flights[car]
  route = @routes[flight.siding]
  start = @cars[car].flight_start
  last = flight.leg_at(tick)
  var measured_friction: Int? = none, is_stiff = false
  for leg in flight.legs[..=last] {
    decision = leg.decision else continue
    is_stiff = is_stiff or decision.is_stiff
    measured_friction = decision.measured_friction
    (closing, read_at) = (decision.closing(), start + leg.at)
    @brakes[route[leg.stretch].track].add(closing, read_at, @now)
    @brakes_open_at = max(@brakes_open_at, read_at + closing.until)
  }

  stretch = route[flight.legs[last].stretch]
  course = Course { ..flight.legs[last].course(), at: start + flight.legs[last].at }
  edit wagon = @cars[car]
  if stretch.has_brake() and course.position <= stretch.brake_start() {
    wagon.sensor_times = [
      course.time_at(stretch.start),
      course.time_ahead_at(stretch.start + sensor_spacing),
    ]
  }

  wagon.mode = :landed
  wagon.track = stretch.track
  wagon.cut.course = course.from(@now)
  if measured_friction is some(friction) { @arrival(car).measure(friction) }
  if is_stiff { @find_stiff(car, @now) } else { @withdraw_finding(car) }
}

// Enters a car whose flight has come to rest in the books.
inline fn Sorter.settle(edit self, car: Int) {
  if @flights[car].measured_friction is some(friction) { @arrival(car).measure(friction) }
  end = @flights[car].legs[@flights[car].leg_count]
  edit wagon = @cars[car]
  wagon.mode = :landed
  wagon.cut.course = Course { at: wagon.flight_start + end.at, position: end.position }
  wagon.cut.due = never_reached
  wagon.cut.stands_in = wagon.siding
  @books.stand(car, wagon.siding)
  @confirm_finding(car)
}

// Settles the flights that are left once no cut is rolling, and returns the tick in which the last
// of them ends.
fn Sorter.settle_all(edit self) -> Int {
  var last = @now
  for car in 0..@cars.size {
    if @cars[car].mode == :landed { continue }
    last = max(last, @cars[car].flight_start + @flights[car].last_tick())
    @settle(car)
  }

  last
}

// Takes a flight the wrong way over the switch that it missed, and on from there.
fn Sorter.fly_astray(edit self, car: Int) {
  @leave_flight(car, @now - @cars[car].flight_start - 1)
  course = @cars[car].cut.course
  @locate(car, course.position - course.speed)
  track = @cars[car].track
  branch = @sections[track].other_way(track, @cars[car].siding)
  @cars[car].track = branch
  @reroute(car, track, branch)

  siding = @cars[car].siding
  level = @sections[branch].level
  stretch = @routes[siding].find_last_where(stretch => stretch.track <= branch)
  if stretch is some(index) and not @is_overbooked(car) {
    @cars[car].flight_start = @now
    @flights[car].siding = siding
    @flights[car].begin(Course { ..course, at: 0 }, index)
    @chart_again(car)
    @agenda.remove(car)
    @check_flight(car, level)
  } else {
    @pass_sensors(car, course.position - course.speed, course.position)
    @watch_from(car, level)
    @set_course(car)
  }

  @revise_flights(car, is_tick_over: false)
}

// Whether a car won't fit in its siding beyond the brake.
fn Sorter.is_overbooked(self, car: Int) -> Bool {
  wagon = @cars[car]
  wagon.resting_place - wagon.length < @buffer_of(wagon.siding) - @plan.sidings[wagon.siding].room
}

// Charts again the flights behind a stray that it may have made a difference to. Unless the tick is
// over, a brake that one of them comes to in this tick is set for the new bookings.
fn Sorter.revise_flights(edit self, stray: Int, is_tick_over: Bool) {
  var has_changed = false
  for car in stray + 1..@cars.size {
    mode = @cars[car].mode
    has_changed = has_changed or @flights[car].resting_place != @cars[car].resting_place
    if mode == :landed or (mode == :to_rest and not has_changed) { continue }

    // One that has come to rest is past changing, and one that strays in this tick is about to.
    tick = @now - @cars[car].flight_start
    if tick >= @flights[car].last_tick() and mode != :to_land { continue }

    if @flights[car].resting_place != @cars[car].resting_place {
      @flights[car].rewind(tick, tick - Int(not is_tick_over))
      @chart_again(car)
    } else if mode != :to_rest {
      @flights[car].restore()
    }

    if @is_overbooked(car) or @flights[car].last_tick() <= tick {
      @cars[car].mode = :to_land
      @flights[car].cut_short(tick)
      @agenda.set(Event { tick: @now, phase: :passing, cut: car })
    } else {
      @withdraw_clearances(car)
      @locate(car, @flights[car].position_at(tick))
      @agenda.remove(car)
      @check_flight(car, @sections[@cars[car].track].level)
    }
  }
}
