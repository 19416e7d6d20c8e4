// Checks a flight against the car that's before it in one queue, which may be a flight or in a cut.
//
// Each `follow` here moves `point` on to when that car is out of the flight's way, and returns
// none. If the flight has to end sooner, `point` is left at its end, and the result says what comes
// then.
part of sorter

inline fn Sorter.follow_flight(edit self, car: Int, place: Int, edit point: Point) -> Mode? {
  link = @links[place]
  if link.clearance.is_given() { return none }
  if @has_come_to_rest(link.before) and @is_clear_of_resting(car, place, point) { return none }

  start = @cars[car].flight_start
  other = @cars[link.before]
  ahead = if other.mode == :landed {
    // A cut's future is unknown, so it's taken to stay where it is.
    Ahead {
      legs: flight.standing_at(@front_of(link.before)),
      lag: i32(start - @now),
      length: other.length,
      known_until: @now - start,
    }
  } else {
    Ahead.flying(@flights[link.before], start - other.flight_start, other.length)
  }

  own = @flights[car]
  section = @sections[link.track]
  if section.is_siding {
    return follow_into_siding(own, edit point, ahead, @is_in_place_for(link.before, own))
  }

  follow_to_switch(own, edit point, ahead, section.lever, start, edit @links[place].clearance)
}

// Whether a car's flight has ended in its place, though it hasn't yet been settled.
inline fn Sorter.has_come_to_rest(self, car: Int) -> Bool {
  @cars[car].mode == :to_rest and @cars[car].flight_start + @flights[car].last_tick() <= @now
}

// A flight that has come to rest needn't be followed, unless it's too late for a clearance.
inline fn Sorter.is_clear_of_resting(edit self, car: Int, place: Int, point: Point) -> Bool {
  link = @links[place]
  if @sections[link.track].is_siding { return true }

  tail = @flights[link.before].resting_place - @cars[link.before].length
  front = point.front_of(@flights[car])
  @ask_for_clearance(place, @cars[car].flight_start + point.tick, front, tail)
}

// Whether a car stands, or is sure to, just where the flight behind it is aimed.
inline fn Sorter.is_in_place_for(self, car: Int, behind: Flight) -> Bool {
  wagon = @cars[car]
  match wagon.mode {
    :to_rest => true
    :to_land | :to_stray => false
    :landed => @cars[wagon.leader].cut.stands_in == behind.siding
      and @front_of(car) - wagon.length == behind.resting_place
  }
}

inline fn follow_into_siding(
  own: Flight,
  edit point: Point,
  ahead: Ahead,
  is_in_place: Bool,
) -> Mode? {
  stops_at = if is_in_place { ahead.known_until } else { never_reached }
  if headway.follow(own, edit point, ahead, clear_at: stops_at) == :clear { none } else { :to_land }
}

// It's followed to the first sign of a gap, or else to its last chance, and the lever decides.
// `start` is the tick in which the flight began.
inline fn follow_to_switch(
  own: Flight,
  edit point: Point,
  ahead: Ahead,
  lever: Lever,
  start: Int,
  edit clearance: Clearance,
) -> Mode? {
  if point.front_of(own) <= lever.last_chance {
    verdict = headway.follow(own, edit point, ahead, limit: lever.last_chance, fork: lever.end)
    if verdict == :interrupted { return :to_land }

    tail = ahead.tail_at(point.tick, point.leg_ahead)
    clearance = lever.judge(start + point.tick, point.front_of(own), tail)
    if clearance.is_given() { return none }
    if verdict == :clear { panic("a gap that a flight was followed to is long enough") }
    if point.tick > ahead.known_until { return :to_land }
  }

  follow_over_switch(own, edit point, ahead, lever.end)
}

// It's too late for the switch, so it goes the other's way, unless the two meet first.
inline fn follow_over_switch(own: Flight, edit point: Point, ahead: Ahead, fork: Int) -> Mode {
  if headway.follow(own, edit point, ahead, limit: fork) != :at_limit { return :to_land }

  beyond = Point { ..point, tick: point.tick + 1 }
  if ahead.tail_at(beyond.tick, beyond.leg_ahead) < beyond.front_of(own) { return :to_land }
  point = beyond
  :to_stray
}
