// Connects the sensors and brakes to the controller.
part of yard

// A closed brake slows any wagon whose front is in it, and not just the one that it was timed for.
pub fn Yard.is_braked(self, wagon: Int) -> Bool {
  @is_in_brake(wagon) and @brakes[@runs[wagon].track].is_closed(@now)
}

fn Yard.is_in_brake(self, wagon: Int) -> Bool {
  run = @runs[wagon]
  track = @plan.tracks[run.track]
  brake_end = track.brake_end else return false
  track.brake_start() < run.front <= brake_end
}

// Records the sensors on the wagon's track that its front has passed in this tick.
fn Yard.pass_sensors(edit self, wagon: Int) {
  track = @plan.tracks[@runs[wagon].track]
  if track.brake_end is none { return }

  start = track.start
  moved = @runs[wagon].moved
  was_at = @runs[wagon].front - moved
  for sensor in 0..3 {
    reached = start + sensor * sensor_spacing - was_at
    if not 0 <= reached < moved { continue }

    @runs[wagon].sensor_times[sensor] = controller.sensor_time(@now, reached, moved)
    if sensor == 0 { @runs[wagon].was_hauled = false }
    if sensor == 2 { @set_brake(wagon) }
  }
}

fn Yard.set_brake(edit self, wagon: Int) {
  track = @runs[wagon].track
  decision = @ask_controller(wagon)
  @brakes[track].add(decision.closing, read_at: @now, now: @now)

  // The times of a wagon that was hauled tell of the chain, and not of its friction.
  edit run = @runs[wagon]
  if run.was_hauled { return }
  run.measured_friction = decision.measured_friction
  if decision.is_stiff { run.is_stiff = true }
}

// The wagon is at a brake's last sensor.
fn Yard.ask_controller(self, wagon: Int) -> Decision {
  track = @runs[wagon].track
  reading = controller.measure(@runs[wagon].sensor_times, @plan.tracks[track].pull)
  siding = @ledger.entries[wagon].siding
  closing = controller.time_brake(@plan, track, reading, siding, @resting_place(wagon))
  is_stiff = controller.is_stiff(reading, @plan.settings)
  Decision { measured_friction: reading.friction, is_stiff, closing }
}

// Given the same times and bookings, nothing about any wagon's friction or true motion changes
// the decision.
pub proof fn friction_is_hidden(a: Yard, b: Yard, wagon: Int) {
  require a.plan == b.plan,
    a.ledger == b.ledger,
    0 <= wagon < a.runs.size,
    a.runs.size == b.runs.size
  require a.runs[wagon].track == b.runs[wagon].track
  require a.runs[wagon].sensor_times == b.runs[wagon].sensor_times
  claim if a.ask_controller(wagon) returns one and b.ask_controller(wagon) returns other {
    one == other
  }
}

// Where a wagon's front will come to rest, going by the bookings of the wagons ahead of it.
fn Yard.resting_place(self, wagon: Int) -> Int {
  siding = @ledger.entries[wagon].siding
  booked_behind = @ledger.entries[wagon..@runs.size].sum(entry => if entry.siding == siding {
    entry.length
  } else {
    0
  })

  @position_of(:buffer(siding)) - (@booked(siding) - booked_behind)
}
