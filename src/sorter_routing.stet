// The queues at the switches, what each cut watches, and what becomes of a stray.
//
// A switch is thrown for a wagon once the one before it in the queue is clear, unless the wagon is
// past its last chance by then. So the blades needn't be followed: a wagon goes its own way exactly
// when the lever gives it a clearance behind that one, or that one goes the same way.
part of sorter

inline fn Sorter.join_queues(edit self, car: Int) {
  siding = @cars[car].siding
  var track = @sections[0].queue_track
  loop {
    edit section = @sections[track]
    before = max(section.last_in_queue - @books.first_car(), nobody)
    @links.push(Link { track: u32(track), before: i32(before) })
    section.last_in_queue = @books.first_car() + car
    if section.is_siding { return }
    track = section.next_queues[Int(siding >= section.first_right)]
  }
}

// The first queue, from this level down, in which a cut still has to wait for the car before it.
inline fn Sorter.level_to_watch(edit self, leader: Int, from: Int) -> Int {
  first_link = @cars[leader].first_link
  var place = first_link + from
  loop {
    link = @links[place]
    section = @sections[link.track]
    if link.before < 0 or section.is_siding { break }

    // The car before it is also before it in the next queue, if they go the same way.
    if @links[place + 1].before != link.before and not link.clearance.is_given() {
      tail = @front_of(link.before) - @cars[link.before].length
      if not @ask_for_clearance(place, @now, @front_of(leader), tail) { break }
    }

    place += 1
  }

  place - first_link
}

// Asks the lever whether it could be thrown in this tick, for the car whose link is at `place`.
inline fn Sorter.ask_for_clearance(
  edit self,
  place: Int,
  tick: Int,
  front: Int,
  tail_ahead: Int,
) -> Bool {
  edit link = @links[place]
  link.clearance = @sections[link.track].lever.judge(tick, front, tail_ahead)
  link.clearance.is_given()
}

// Takes back the clearances that were given for the rest of a flight, which won't now be flown.
fn Sorter.withdraw_clearances(edit self, car: Int) {
  for edit link in @links[@cars[car].first_link..] {
    if link.clearance.tick > @now { link.clearance = Clearance.none_yet() }
    if @sections[link.track].is_siding { return }
  }
}

fn Sorter.watch_from(edit self, leader: Int, from: Int) {
  level = @level_to_watch(leader, from)
  link = @link_of(leader, level)
  if link.before < 0 {
    @cars[leader].cut.watch = Watch {
      tail: Course { at: @now, position: @cars[leader].resting_place },
      level,
    }

    return
  }

  if @cars[link.before].mode != :landed { @land(link.before) }
  ahead = @cars[link.before].leader
  section = @sections[link.track]
  @cars[ahead].cut.watcher = leader
  @cars[leader].cut.watch = Watch {
    cut: ahead,
    tail: @cars[ahead].cut.tail(),
    until: @cars[ahead].cut.due,
    level,
    fork: if section.is_siding { never_reached } else { section.end },
    last_chance: if section.is_siding { never_reached } else { section.lever.last_chance },
  }
}

inline fn Sorter.stop_watching(edit self, leader: Int) {
  ahead = replace(edit @cars[leader].cut.watch.cut, nobody)
  if ahead != nobody { @cars[ahead].cut.watcher = nobody }
}

// Has the switch thrown for a cut, if the one ahead is clear of it and there's still time.
inline fn Sorter.look_ahead(edit self, leader: Int) {
  cut = @cars[leader].cut
  if cut.watch.fork == never_reached { return }
  level = cut.watch.level
  place = @cars[leader].first_link + level
  if not @ask_for_clearance(place, @now, cut.course.position, cut.watch.tail.position_at(@now)) {
    return
  }

  @stop_watching(leader)
  @watch_from(leader, level + 1)
}

// Takes a car's front onto the next track, whichever that is.
inline fn Sorter.cross(edit self, car: Int) {
  track = @cars[car].track
  leader = @cars[car].leader
  section = @sections[track]
  var next = section.next_toward(track, @cars[leader].siding)
  if car == leader and @cars[car].cut.watch.fork == section.end {
    next = section.other_way(track, @cars[car].siding)
  }

  @cars[car].track = next
  if not @sections[next].leads_to(@cars[car].siding) { @go_astray(car, track, next) }
}

// Sends a car that has been taken the wrong way at a switch to the best siding that's left.
fn Sorter.go_astray(edit self, car: Int, switch_track: Int, branch: Int) {
  level = @sections[switch_track].level
  @reroute(car, switch_track, branch)

  leader = @cars[car].leader
  cut = @cars[leader].cut
  (watcher, is_last) = (cut.watcher, cut.last_car == car)
  if car == leader and cut.stands_in == nobody {
    @stop_watching(car)
    @watch_from(car, level + 1)
  }

  // The cut behind may have needed this switch thrown and now not, or the other way about.
  if is_last and watcher != nobody and @cars[watcher].cut.watch.level >= level {
    @stop_watching(watcher)
    @watch_from(watcher, level)
    @cars[watcher].cut.due = @now
    @agenda.set(Event { tick: @now, phase: :passing, cut: watcher })
  }

  @revise_flights(car, is_tick_over: false)
}

fn Sorter.reroute(edit self, car: Int, switch_track: Int, branch: Int) {
  level = @sections[switch_track].level
  link = @link_of(car, level)
  if link.before == nobody or link.clearance.is_given() {
    panic("a wagon strays only if its switch couldn't be thrown")
  }

  @leave_queues_below(car, level)
  @rebook(car, @emptiest_siding(branch), :no_gap(u32(switch_track)))
  @cut_into_queues(car, level, branch)
}

inline fn Sorter.link_of(self, car: Int, level: Int) -> edit Link {
  @links[@cars[car].first_link + level]
}

fn Sorter.leave_queues_below(edit self, car: Int, switch_level: Int) {
  var level = switch_level
  loop {
    level += 1
    link = @link_of(car, level)
    _ = @replace_in_queue(link.track, level, car, link.before)
    if @sections[link.track].is_siding { return }
  }
}

// Gives a car the rest of a new route, and its place among the cars that have booked that already.
fn Sorter.cut_into_queues(edit self, car: Int, switch_level: Int, branch: Int) {
  old_links = replace(edit @cars[car].first_link, @links.size)
  for level in 0..=switch_level { @links.push(@links[old_links + level]) }

  var track = @sections[branch].queue_track
  loop {
    before = @replace_in_queue(track, @sections[track].level, car, car)
    @links.push(Link { track: u32(track), before: i32(before) })
    if @sections[track].is_siding { return }
    track = @sections[@sections[track].next_toward(track, @cars[car].siding)].queue_track
  }
}

// Finds the last car in a queue that's no later than `car`, and returns it. What followed that one
// now follows `replacement`.
fn Sorter.replace_in_queue(edit self, track: Int, level: Int, car: Int, replacement: Int) -> Int {
  var later = @sections[track].last_in_queue - @books.first_car()
  if later <= car {
    @sections[track].last_in_queue = @books.first_car() + replacement
    return max(later, nobody)
  }

  while @link_of(later, level).before > car { later = @link_of(later, level).before }
  edit link = @link_of(later, level)
  link.clearance = Clearance.none_yet()
  replace(edit link.before, i32(replacement))
}

// The siding with the most room left, of those that a track leads to.
fn Sorter.emptiest_siding(self, track: Int) -> Int {
  (first, end) = @sections[track].sidings
  var best = first
  for siding in first + 1..end {
    if @books.room_left(siding) > @books.room_left(best) { best = siding }
  }

  best
}

// Moves a stray's booking, and with it the resting places of the wagons behind.
fn Sorter.rebook(edit self, car: Int, siding: Int, cause: StrayCause) {
  length = @cars[car].length
  left = replace(edit @cars[car].siding, siding)
  var booked_behind = 0
  for edit later in @cars[car + 1..] {
    if later.siding == left { later.resting_place += length }
    if later.siding == siding {
      later.resting_place -= length
      booked_behind += later.length
    }
  }

  @cars[car].resting_place = @buffer_of(siding) - (@books.booked(siding) - booked_behind)
  @books.redirect(car, u32(siding), cause)

  if @is_fouled(siding) { @fouled.push_unique(siding) }
  if not @is_fouled(left) { @fouled.retain(each => each != left) }
  @ask_to_push()
}

// Whether a siding's wagons will stand back beyond its entrance.
fn Sorter.is_fouled(self, siding: Int) -> Bool {
  section = @sections[@plan.sidings[siding].track]
  @books.booked(siding) > section.end - section.start
}
