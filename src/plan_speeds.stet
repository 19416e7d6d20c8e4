// Each track's top speed, and the proof that a wagon on its own never beats it.
//
// The argument is by energy. On a track, the square of a wagon's speed is never more than that of
// the track's entry speed, plus twice the pull times the distance that it has come.
part of plan

// The speed of a wagon with no friction at the end of a track, which it entered at `entry_speed`.
// The margin is for a wagon that keeps this track's pull for a tick after it has left.
fn top_speed_after(entry_speed: Int, pull: Int, length: Int) -> Int {
  claim if entry_speed >= 0 and pull >= 0 and length >= 0 {
    result - pull > entry_speed
      and (result - pull) * (result - pull) > entry_speed * entry_speed + 2 * pull * length
  }

  (entry_speed * entry_speed + 2 * pull * length).isqrt() + 2 * pull + 1
}

// A wagon that has had all the energy of a track is still a tick's pull short of its top speed.
spec fn Track.allows_for_its_fall(self) -> Bool {
  @pull >= 0
    and @start <= @end
    and haul_speed <= @entry_speed < @top_speed - @pull
    and (@top_speed - @pull) * (@top_speed - @pull) > @most_energy(@end)
}

spec fn Track.most_energy(self, front: Int) -> Int {
  @entry_speed * @entry_speed + 2 * @pull * (min(front, @end) - @start)
}

spec fn Track.follows(self, above: Track) -> Bool {
  @start == above.end and @entry_speed == above.top_speed
}

// No track leads nowhere. That's so of any plan that `parse` returns.
pub spec fn Plan.is_complete(self) -> Bool { @tracks.last() is some(last) and last.exit is :buffer }

// Everything that can decide a lone wagon's tick. `drag` is its friction and any brake.
pub spec data Tick { drag: u32, is_hauled: Bool, side: Side }

pub spec data LoneWagon { track: Int, front: Int, speed: Int }

// How far a wagon moves in a tick.
pub spec fn Plan.speed_in(self, wagon: LoneWagon, tick: Tick) -> Int {
  if tick.is_hauled { return haul_speed }
  max(wagon.speed + (@tracks.get(wagon.track)?.pull else 0) - tick.drag, 0)
}

// A wagon that has been pushed, and has then rolled for these ticks.
pub spec fn Plan.rolled(self, ticks: [Tick]) -> LoneWagon {
  tick = ticks.last() else return LoneWagon { track: 0, front: 0, speed: @settings.push_speed }
  wagon = @rolled(ticks[..ticks.size - 1])
  track = @tracks.get(wagon.track) else return wagon
  speed = @speed_in(wagon, tick)
  front = wagon.front + speed
  if front <= track.end { return LoneWagon { track: wagon.track, front, speed } }

  match track.exit {
    :buffer => LoneWagon { track: wagon.track, front: track.end, speed: 0 }
    :switch(right) if tick.side == :right => LoneWagon { track: right, front, speed }
    else => LoneWagon { track: wagon.track + 1, front, speed }
  }
}

// Whatever its friction, the brakes, the haul chain and the switches do, a wagon that rolls alone
// never moves further in a tick than the top speed of the track that it's on.
pub proof fn never_beats_top_speed(plan: Plan, ticks: [Tick], next: Tick) {
  require plan.is_complete()
  claim plan.tracks.get(plan.rolled(ticks).track) is some(track)
    and plan.speed_in(plan.rolled(ticks), next) <= track.top_speed

  never_gains_energy(plan, ticks)
}

spec fn Track.accounts_for(self, wagon: LoneWagon) -> Bool {
  wagon.front >= @start
    and wagon.speed >= 0
    and wagon.speed * wagon.speed <= @most_energy(wagon.front)
}

proof fn never_gains_energy(plan: Plan, ticks: [Tick]) {
  require plan.is_complete()
  claim plan.tracks.get(plan.rolled(ticks).track) is some(track)
    and track.accounts_for(plan.rolled(ticks))

  wagon = plan.rolled(ticks)
  if ticks.last() is some(tick) {
    never_gains_energy(plan, ticks[..ticks.size - 1])
    before = plan.rolled(ticks[..ticks.size - 1])
    if plan.tracks.get(before.track) is some(track) {
      keeps_to_track(track, before, plan.speed_in(before, tick))
    }
  }

  // A wagon that has crossed to the next track is within that one's entry speed.
  if plan.tracks.get(wagon.track) is some(track)
      and 0 <= wagon.speed <= track.entry_speed
      and wagon.front >= track.start {
    may_enter(track, wagon)
  }
}

proof fn may_enter(track: Track, wagon: LoneWagon) {
  require track.allows_for_its_fall(),
    0 <= wagon.speed <= track.entry_speed,
    wagon.front >= track.start
  claim track.accounts_for(wagon)
}

proof fn keeps_to_track(track: Track, wagon: LoneWagon, speed: Int) {
  require track.allows_for_its_fall(), track.accounts_for(wagon)
  require 0 <= speed <= max(wagon.speed + track.pull, haul_speed)
  claim speed <= track.top_speed
  claim if wagon.front + speed <= track.end {
    track.accounts_for(LoneWagon { track: wagon.track, front: wagon.front + speed, speed })
  }

  prove wagon.speed < track.top_speed - track.pull

  // This is why: a tick adds no more energy than the pull does over the distance moved.
  prove speed <= haul_speed or speed * speed <= wagon.speed * wagon.speed + 2 * track.pull * speed
}
