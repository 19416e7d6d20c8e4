// How cuts roll, brake, couple and stop.
part of sorter

// Takes a cut through a tick in which one of its cars may pass a sensor or the end of a track.
fn Sorter.pass_marks(edit self, leader: Int) {
  edit cut = @cars[leader].cut
  cut.course = cut.course.from(@now)
  course = cut.course
  was_bumped = cut.bumped_at == @now

  var car = leader
  while car != nobody {
    front = course.position - @cars[car].setback
    was_at = front - if was_bumped { @cars[car].moved } else { course.speed }
    @locate(car, was_at)
    @pass_sensors(car, was_at, front)
    if front > @sections[@cars[car].track].end {
      @cross(car)
      @pass_sensors(car, was_at, front)
    }

    car = @cars[car].next_in_cut
  }

  if @cars[leader].cut.stands_in == nobody {
    @set_course(leader)
  } else {
    @agenda.set(Event { tick: @now, phase: :rebooking, cut: leader })
  }
}

// Brings a car's track up to date, since it needs no event to cross to one that's just the same.
inline fn Sorter.locate(edit self, car: Int, front: Int) {
  route = @cars[@cars[car].leader].siding
  edit track = @cars[car].track
  while front > @sections[track].end { track = @sections[track].next_toward(track, route) }
}

inline fn Sorter.pass_sensors(edit self, car: Int, was_at: Int, front: Int) {
  section = @sections[@cars[car].track]
  if not section.has_brake() or was_at > section.brake_start() { return }

  moved = front - was_at
  to_first = section.start - was_at
  for sensor in 0..3 {
    reached = to_first + sensor * sensor_spacing
    if not 0 <= reached < moved { continue }

    time = controller.sensor_time(@now, reached, moved)
    if sensor == 0 { @cars[car].was_hauled = false }
    if sensor < 2 { @cars[car].sensor_times[sensor] = time } else { @set_brake(car, time) }
  }
}

// The car is at a brake's last sensor.
inline fn Car.ask_controller(self, plan: Plan, third_time: SensorTime) -> Decision {
  times = [@sensor_times[0], @sensor_times[1], third_time]
  reading = controller.measure(times, plan.tracks[@track].pull)
  closing = controller.time_brake(plan, @track, reading, @siding, @resting_place)
  is_stiff = controller.is_stiff(reading, plan.settings)
  Decision { measured_friction: reading.friction, is_stiff, closing }
}

// Given the same times and booking, nothing about a car's friction or its true motion changes the
// decision.
pub proof fn friction_is_hidden(a: Car, b: Car, plan: Plan, third_time: SensorTime) {
  require a.sensor_times == b.sensor_times, a.track == b.track
  require a.siding == b.siding, a.resting_place == b.resting_place
  claim if a.ask_controller(plan, third_time) returns one
      and b.ask_controller(plan, third_time) returns other {
    one == other
  }
}

fn Sorter.set_brake(edit self, car: Int, third_time: SensorTime) {
  (track, leader) = (@cars[car].track, @cars[car].leader)
  decision = @cars[car].ask_controller(@plan, third_time)

  // The times of a car that was hauled tell of the chain, and not of its friction.
  if not @cars[car].was_hauled {
    @arrival(car).measure(decision.measured_friction)
    if decision.is_stiff { @find_stiff(car, @now) }
  }

  if decision.closing.is_empty() { return }
  @brakes[track].add(decision.closing, read_at: @now, now: @now)
  @brakes_open_at = max(@brakes_open_at, @now + decision.closing.until)

  // It also slows any cuts ahead that haven't yet left it.
  var follower = leader
  loop {
    watch = @cars[follower].cut.watch
    ahead = watch.cut
    if ahead == nobody or watch.tail.position_at(@now) >= @sections[track].brake_end { return }
    if @cars[ahead].cut.stands_in != nobody { return }
    @set_course(ahead)
    follower = ahead
  }
}

// Works out the forces on a cut, and how long it can go before they or its route might change. It
// may be called again in the same tick, if a brake then closes.
fn Sorter.set_course(edit self, leader: Int) {
  var course = @cars[leader].cut.course.from(@now)
  var force = 0, distance = never_reached, most = motion.longest_roll, is_being_timed = false
  var car = leader
  while car != nobody {
    front = course.position - @cars[car].setback
    @locate(car, front)
    section = @sections[@cars[car].track]
    force += section.pull - @cars[car].friction
    if section.has_brake() and front <= section.brake_start() {
      is_being_timed = true
      mark = if front <= section.start { section.start } else { section.brake_start() }
      distance = min(distance, mark - front)
    } else if front <= section.brake_end
        and @brakes[@cars[car].track].next_change(@now) is some(tick) {
      if @brakes[@cars[car].track].is_closed(@now) { force -= @plan.settings.grip }
      most = min(most, tick - @now)
      distance = min(distance, section.brake_end - front)
    } else {
      distance = min(distance, @end_of_stretch(car) - front)
    }

    car = @cars[car].next_in_cut
  }

  @check_speed(leader, course)
  size = @cars[leader].cut.size
  @apply_force(leader, edit course, if size == 1 { force } else { force.floor_div(size) })

  most = min(most, course.ticks_to_stall())
  @cars[leader].cut.course = course
  @look_ahead(leader)
  edit cut = @cars[leader].cut
  cut.due = @now + ticks_to_event(course, cut.watch, distance, most)
  if is_being_timed {
    @time_cars(leader)
    @mark_hauled_cars(leader)
  }

  @schedule(leader)
  @tell_watcher(leader)
}

// The end of the last track that a car reaches with no change of slope, no sensor and no wrong
// turn.
inline fn Sorter.end_of_stretch(self, car: Int) -> Int {
  wagon = @cars[car]
  route = @cars[wagon.leader].siding
  var track = wagon.track
  loop {
    section = @sections[track]
    if section.is_siding { return section.end }
    track = section.next_toward(track, route)
    next = @sections[track]
    if next.pull != section.pull or next.has_brake() or not next.leads_to(wagon.siding) {
      return section.end
    }
  }
}

// The ticks, up to `most`, until a cut has gone further than `distance`, or has to look at a
// switch.
inline fn ticks_to_event(course: Course, watch: Watch, distance: Int, most: Int) -> Int {
  speed = course.speed
  acceleration = course.acceleration

  // If it's too late for the switch, the cut goes astray as it crosses it.
  to_last_chance = watch.last_chance - course.position
  is_too_late = to_last_chance < speed + acceleration
  limit = min(distance, if is_too_late { watch.fork - course.position } else { to_last_chance })
  ticks = ticks_to_pass(limit, speed, acceleration, most - 1)
  ticks - Int(not is_too_late and motion.travel(speed, acceleration, ticks) > to_last_chance)
}

// A brake's second sensor changes nothing, so each car's time there is worked out in advance and
// needs no event. If the cut's course changes first, it's worked out again.
inline fn Sorter.time_cars(edit self, leader: Int) {
  course = @cars[leader].cut.course
  var car = leader
  while car != nobody {
    edit wagon = @cars[car]
    section = @sections[wagon.track]
    leader_at_sensor = section.start + sensor_spacing + wagon.setback
    if section.has_brake() and course.position <= leader_at_sensor {
      wagon.sensor_times[1] = course.time_ahead_at(leader_at_sensor)
    }

    car = wagon.next_in_cut
  }
}

// Puts a cut down for its next event, or for the contact that comes before it.
inline fn Sorter.schedule(edit self, leader: Int) {
  cut = @cars[leader].cut
  own = cut.course.from(@now)
  tail = cut.watch.tail.from(@now)
  gap = tail.position - own.position
  most = min(cut.due, cut.watch.until) - @now

  // What's ahead has moved first, and may have been stopped short in this very tick.
  contact: Int? = if gap < 0 {
    0
  } else {
    ticks_to_hit(gap, own.speed - tail.speed, own.acceleration - tail.acceleration, most)
  }

  @agenda.set(
    if contact is some(ticks) {
      Event { tick: @now + ticks, phase: :contact, cut: leader }
    } else {
      Event { tick: cut.due, phase: :passing, cut: leader }
    }
  )
}

inline fn Cut.tail(self) -> Course { Course { ..@course, position: @course.position - @length } }

// Passes a cut's new course on to the cut that's following it.
inline fn Sorter.tell_watcher(edit self, leader: Int) {
  cut = @cars[leader].cut
  watcher = cut.watcher
  if watcher == nobody { return }

  (tail, until) = (cut.tail(), cut.due)
  edit watch = @cars[watcher].cut.watch
  watch.tail = tail
  watch.until = until
  @schedule(watcher)
}

// Moves a cut up to what it's watching, which it hits in this tick.
fn Sorter.collide(edit self, leader: Int) {
  @check_speed(leader, @cars[leader].cut.course.from(@now))

  edit cut = @cars[leader].cut
  ahead = cut.watch.cut
  speed = cut.course.speed_at(@now)
  position = cut.watch.tail.position_at(@now)
  moved = position - cut.course.position_at(@now - 1)
  cut.course = Course { at: @now, position, speed }
  @bump(leader, moved)
  @stop_watching(leader)

  if ahead == nobody {
    siding = @cars[leader].siding
    @stop(leader, siding, @last_wagon_in(siding))
  } else if @cars[ahead].cut.stands_in != nobody {
    @stop(leader, @cars[ahead].cut.stands_in, @books.first_car() + @cars[ahead].cut.last_car)
  } else {
    @join(ahead, leader)
  }
}

// Notes how far a cut's cars have moved in this tick, since its speed won't tell.
inline fn Sorter.bump(edit self, leader: Int, moved: Int) {
  require moved >= 0

  @cars[leader].cut.bumped_at = @now
  var car = leader
  while car != nobody {
    @cars[car].moved = moved
    car = @cars[car].next_in_cut
  }
}

inline fn Sorter.stop(edit self, leader: Int, siding: Int, against: Int?) {
  speed = @cars[leader].cut.course.speed
  @arrival(leader).couple(@books.first_car() + leader, against, speed, is_on_the_move: false)

  edit cut = @cars[leader].cut
  cut.course.speed = 0
  cut.due = never_reached
  cut.stands_in = siding

  // A cut that was already wholly beyond its siding's sensors has nothing left to pass.
  was_at = @cars[leader].cut.tail().position - @cars[leader].moved
  if was_at > @sections[@plan.sidings[siding].track].brake_start() {
    @stand(leader)
  } else {
    @agenda.set(Event { tick: @now, phase: :passing, cut: leader })
  }

  @tell_watcher(leader)
}

// The two cuts go on as one, with the momentum of both.
fn Sorter.join(edit self, ahead: Int, behind: Int) {
  joining = @cars[behind].cut
  var cut = copy @cars[ahead].cut
  cut.course = cut.course.from(@now)
  if cut.bumped_at != @now { @bump(ahead, cut.course.speed) }

  // The cut ahead can be the faster one, if it too has been held up in this tick.
  speed = (joining.course.speed - cut.course.speed).abs()
  @arrival(behind).couple(
    @books.first_car() + behind,
    @books.first_car() + cut.last_car,
    speed,
    is_on_the_move: true,
  )

  @cars[cut.last_car].next_in_cut = behind
  var car = behind
  while car != nobody {
    edit wagon = @cars[car]
    wagon.leader = ahead
    wagon.setback += cut.length
    car = wagon.next_in_cut
  }

  size = cut.size + joining.size
  cut.course.speed = (cut.course.speed * cut.size + joining.course.speed * joining.size) / size
  @cars[ahead].cut = Cut {
    ..cut,
    due: @now,
    length: cut.length + joining.length,
    size,
    last_car: joining.last_car,
    haul: :free,
    bumped_at: @now,
    watcher: joining.watcher,
  }

  if joining.watcher != nobody { @cars[joining.watcher].cut.watch.cut = ahead }

  @agenda.remove(behind)
  @agenda.set(Event { tick: @now, phase: :passing, cut: ahead })
  @tell_watcher(ahead)
}

// Enters a cut that has stopped in the books.
fn Sorter.stand(edit self, leader: Int) {
  siding = @cars[leader].cut.stands_in
  var car = leader
  while car != nobody {
    // An overfull siding's wagons stand on the way to other sidings too.
    if @cars[car].siding != siding {
      @rebook(car, siding, :blocked(u32(siding)))
      @revise_flights(car, is_tick_over: true)
    }

    @books.stand(car, siding)
    @end_hold(car)
    car = @cars[car].next_in_cut
  }

  @agenda.remove(leader)
}
