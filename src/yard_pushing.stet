// Pushing the train over the crest, and drawing off the sidings that hold it up.
part of yard

// The siding that pushing is now waiting for.
pub fn Yard.paused_for(self) -> Int? {
  pause = try @pauses.last()
  if pause.until is none { pause.siding } else { none }
}

// The last wagon that has been found stiff and hasn't yet stopped. None is pushed until it has.
pub fn Yard.held_behind(self) -> Int? {
  claim (result is not none) == @has_stiff_rolling()

  @rolling.flat_map(cut => cut.wagons.filter(wagon => @runs[wagon].is_stiff)).max()
}

spec fn Yard.has_stiff_rolling(self) -> Bool {
  any cut in @rolling {
    any wagon in cut.wagons { @runs.get(wagon)?.is_stiff == true }
  }
}

// Where the front of the first waiting wagon is.
pub fn Yard.front_of_train(self) -> Int {
  pushed_to = min(@now - @next_push_at, 0) * @plan.settings.push_speed
  last = @queues[0].last() else return pushed_to
  min(pushed_to, @tail(last))
}

// A wagon is let go when its front is at the crest.
fn Yard.push_if_due(edit self) {
  spec before = old self
  spec next = before.runs.size

  // A wagon that's held stays waiting, and no other's entry changes.
  claim if before.has_stiff_rolling() {
    @runs == before.runs and @ledger.entries == before.ledger.entries
  }

  // A wagon that has room makes no pause, and goes as soon as no stiff one is rolling.
  claim if before.is_ready(next) {
    @paused_for() is none
      and @pauses.size == before.pauses.size
      and @runs.size == next + if before.has_stiff_rolling() { 0 } else { 1 }
  }

  wagon = @runs.size
  if wagon == @wagons.size or @now < @next_push_at { return }
  if @fouled.first() is some(siding) { return @pause_for(siding) }
  if not @is_crest_clear() { return @end_pause() }

  // A hold isn't a pause, but a wagon that also has no room makes one all the same.
  if @has_room_for(wagon) and @held_behind() is not none { return @end_pause() }
  if not @ledger.try_push(wagon) { return @pause_for(@wagons[wagon].destination) }

  @end_pause()
  speed = @plan.settings.push_speed
  @next_push_at = @now + @wagons[wagon].length().ceil_div(speed)
  @runs.push(Run { pushed_at: @now, leader: wagon })
  @rolling.push(Cut { leader: wagon, wagons: [wagon], speed })
  @enter(wagon, 0)
}

// Whether nothing but a hold could keep a wagon back.
spec fn Yard.is_ready(self, wagon: Int) -> Bool {
  @now >= @next_push_at
    and @fouled.is_empty()
    and wagon < @wagons.size
    and (if @is_crest_clear() returns is_clear { is_clear })
    and @ledger.entries.get(wagon) is some(entry)
    and if @ledger.room_left(entry.siding) returns room { entry.length <= room }
}

fn Yard.has_room_for(self, wagon: Int) -> Bool {
  @ledger.entries[wagon].length <= @ledger.room_left(@ledger.entries[wagon].siding)
}

// A wagon that rolls more slowly than it was pushed delays the next one.
fn Yard.is_crest_clear(self) -> Bool {
  last = @queues[0].last() else return true
  @tail(last) >= 0
}

fn Yard.pause_for(edit self, siding: Int) {
  if @paused_for() == siding { return }
  @end_pause()
  @pauses.push(Pause { siding, from: @now })
}

fn Yard.end_pause(edit self) {
  if edit @pauses.last() is some(pause) and pause.until is none { pause.until = @now }
}

// The engine only comes into the yard once everything has stopped.
fn Yard.call_engine(edit self) {
  if @engine is not none or not @rolling.is_empty() { return }
  if @paused_for() is some(siding) { @send_engine(:draw_off, siding) }
}

fn Yard.send_engine(edit self, errand: Errand, siding: Int) {
  ticks = @plan.settings.engine_ticks else return
  @engine = Visit { errand, siding, from: @now, until: @now + ticks }
}

fn Yard.finish_visit(edit self) {
  visit = @engine else return
  if @now < visit.until { return }

  for wagon in @take_line(visit.siding) {
    if visit.errand == :fetch_strays and not @is_stray(wagon) {
      @close_up(wagon, visit.siding)
    } else {
      @ledger.draw_off(wagon)
    }
  }

  @fouled.retain(siding => siding != visit.siding)
  @engine = none
}

// Takes a siding's wagons out of their queues, with any that stand back on the tracks above it.
// They're returned from first to last.
fn Yard.take_line(edit self, siding: Int) -> List<Int> {
  var line = List<Int>(), track = 0
  loop {
    while @queues[track].first() is some(wagon) and @ledger.entries[wagon].siding == siding {
      // A wagon can be in several queues, but its front is on one track.
      if @runs[wagon].track == track { line.push(wagon) }
      @queues[track].pop_front()
    }

    if @plan.tracks[track].exit is :buffer { return line.sorted() }
    track = @plan.next_toward(track, siding)
  }
}
