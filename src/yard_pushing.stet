// The engine that pushes the train over the crest.
part of yard

// The siding that pushing is now waiting for.
pub fn Yard.paused_for(self) -> Int? {
  pause = try @pauses.last()
  if pause.until is none { pause.siding } else { none }
}

// A wagon is let go when its front is at the crest.
fn Yard.push_if_due(edit self) {
  wagon = @runs.size
  if wagon == @wagons.size or @now < @next_push_at { return }
  if @fouled.first() is some(siding) { return @pause_for(siding) }
  if not @is_crest_clear() { return @end_pause() }
  if not @ledger.try_push(wagon) { return @pause_for(@wagons[wagon].destination) }

  @end_pause()
  speed = @plan.settings.push_speed
  @next_push_at = @now + @wagons[wagon].length.ceil_div(speed)
  @runs.push(Run { pushed_at: @now, leader: wagon })
  @rolling.push(Cut { leader: wagon, wagons: [wagon], speed })
  @enter(wagon, 0)
}

// A wagon that rolls more slowly than it was pushed holds up the next one.
fn Yard.is_crest_clear(self) -> Bool {
  last = @queues[0].last() else return true
  @tail(last) >= 0
}

fn Yard.pause_for(edit self, siding: Int) {
  if @paused_for() == siding { return }
  @end_pause()
  @pauses.push(Pause { siding, from: @now })
}

fn Yard.end_pause(edit self) {
  if edit @pauses.last() is some(pause) and pause.until is none { pause.until = @now }
}
