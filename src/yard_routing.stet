// Passes wagons from queue to queue, and asks for each switch in the gaps between them.
part of yard

fn Yard.follow_route(edit self, wagon: Int) {
  track = @runs[wagon].track
  front = @runs[wagon].front
  if front > @plan.tracks[track].toe() and @switches[track].is_moving(@now) {
    panic("a wagon has reached a moving switch, so it's faster than its track's top speed")
  }

  if front > @plan.tracks[track].end {
    next = @plan.branch(track, @switches[track].side)
    if not @plan.tracks[next].leads_to(@ledger.entries[wagon].siding) {
      @divert(wagon, @emptiest_siding(next), :no_gap(u32(track)))
    }

    @enter(wagon, next)
    @pass_sensors(wagon)
  }

  tail_track = @runs[wagon].tail_track
  if @tail(wagon) >= @plan.tracks[tail_track].end { @leave(wagon, tail_track) }
}

fn Yard.enter(edit self, wagon: Int, track: Int) {
  @runs[wagon].track = track
  @runs[wagon].ahead = @queues[track].last()
  @queues[track].push_back(wagon)
  if @queues[track].size == 1 { @set_switch(track) }
}

fn Yard.leave(edit self, wagon: Int, track: Int) {
  if @queues[track].pop_front() != wagon { panic("wagons leave a track in order") }
  @runs[wagon].tail_track = @plan.next_toward(track, @ledger.entries[wagon].siding)
  @set_switch(track)
}

// This is called whenever a queue has a new first wagon. Those before it are clear of the switch,
// and it only gets nearer, so there's no better moment to wait for.
fn Yard.set_switch(edit self, track: Int) {
  layout = @plan.tracks[track]
  if layout.exit is not :switch(_) { return }

  wagon = @queues[track].first() else return
  side = @plan.side_toward(track, @ledger.entries[wagon].siding)
  approach = Approach { clearance: layout.toe() - @runs[wagon].front, top_speed: layout.top_speed }
  @switches[track].request(side, approach, @now, @plan.settings.throw_ticks)
}

// The siding with the most room left, of those that a track leads to.
fn Yard.emptiest_siding(self, track: Int) -> Int {
  var best = @plan.tracks[track].first_siding
  for siding in best + 1..@plan.tracks[track].siding_end {
    if @ledger.room_left(siding) > @ledger.room_left(best) { best = siding }
  }

  best
}

fn Yard.divert(edit self, wagon: Int, siding: Int, cause: StrayCause) {
  if @runs[wagon].stray_cause is none { @runs[wagon].stray_cause = cause }
  @ledger.redirect(wagon, siding)
  @fouled.push_unique(siding)
  @fouled = @fouled.filter(each => @is_fouled(each))
}

// Whether a siding's wagons will stand back beyond its entrance.
fn Yard.is_fouled(self, siding: Int) -> Bool {
  track = @plan.tracks[@plan.sidings[siding].track]
  @booked(siding) > track.end - track.start
}

// The total length of the wagons that are in a siding or bound for it.
pub fn Yard.booked(self, siding: Int) -> Int {
  @plan.sidings[siding].room - @ledger.room_left(siding)
}
