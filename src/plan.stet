// The track plan: a tree of tracks, with the crest of the hill at its root and sidings for leaves.
//
// A position is a distance from the crest, so wagons on one route can be compared directly. A track
// has the positions above its start, up to and including its end.
import ./lines { Line, Mistake }
import ./motion { PerMille, millimetre, millimetre_per_second }

part plan_text, plan_speeds

// A switch takes up the last part of its track.
pub const switch_length = 60 * millimetre

// A track with a brake begins with three sensors, and the brake begins at the third.
pub const sensor_spacing = 60 * millimetre

pub const shortest_wagon_mm = 20

// A cut that would be slower than this has stalled, and the haul chain takes it.
pub const stall_speed = 5 * millimetre_per_second
pub const haul_speed = 30 * millimetre_per_second

pub data Settings {
  push_speed: Size = 50 * millimetre_per_second,
  coupling_speed: Int = 50 * millimetre_per_second,  // what the brakes aim for
  cruise_speed: Int = 450 * millimetre_per_second,   // from one brake to the next
  throw_ticks: Int = 80,
  grip: Int = motion.pull_of(150),  // the deceleration in a closed brake
  engine_ticks: Int? = none,        // how long it takes to draw off a siding
  stiff_over: PerMille? = none,     // a wagon that's measured over this has the yard to itself
}

pub type Side = left | right

// The track that follows, or a switch's left branch, is always the next in the plan's list.
pub type Exit = buffer | onward | switch(right: Int)

pub data Track {
  name: Text,
  start: Int,
  end: Int,
  pull: Int,  // the acceleration that the slope gives
  brake_end: Int?,
  exit: Exit,
  entry_speed: Int,  // the top speed of the track above, or of a wagon at the crest
  // No wagon that's alone or leads a cut is faster on this track. One that's drawn along may be,
  // but a switch is never thrown for that one.
  top_speed: Int,
  // The sidings that it leads to are first_siding..siding_end.
  first_siding: Int,
  siding_end: Int,
}

pub data Siding { name: Text, track: Int, room: Int }

// Both lists are in depth-first order, left before right.
pub type Plan {
  pub readonly settings: Settings,
  pub readonly tracks: List<Track>,
  pub readonly sidings: List<Siding>,
}
  // Top speeds are handed down from the crest along every route, and allow for each track's fall.
  claim every track in @tracks { track.allows_for_its_fall() }
  claim if @tracks.first() is some(hill) {
    hill.start == 0 and hill.entry_speed >= @settings.push_speed
  }
  claim every index in 1..@tracks.size {
    @tracks[index - 1].exit is :buffer or @tracks[index].follows(@tracks[index - 1])
  }
  claim every track in @tracks {
    if track.exit is :switch(right) { 0 <= right < @tracks.size and @tracks[right].follows(track) }
  }
  claim every track in @tracks {
    if track.exit is :switch(_) { track.has_time_to_throw(@settings.throw_ticks) }
  }

// A wagon that has just come onto the track, by up to a tick's travel, is far enough from the
// switch for it to be thrown. So the first wagon after a standstill always gets its own way.
spec fn Track.has_time_to_throw(self, throw_ticks: Int) -> Bool {
  (@end - switch_length) - (@start + @top_speed) >= @top_speed * throw_ticks
}

pub fn Track.brake_start(self) -> Int { @start + 2 * sensor_spacing }

// Where the track's switch begins.
pub fn Track.toe(self) -> Int { @end - switch_length }

pub fn Track.leads_to(self, siding: Int) -> Bool { @first_siding <= siding < @siding_end }

// Which way to leave a track for a siding that it leads to.
pub fn Plan.side_toward(self, track: Int, siding: Int) -> Side {
  if @tracks[track + 1].leads_to(siding) { :left } else { :right }
}

pub fn Plan.branch(self, track: Int, side: Side) -> Int {
  if side == :right and @tracks[track].exit is :switch(right) { right } else { track + 1 }
}

pub fn Plan.next_toward(self, track: Int, siding: Int) -> Int {
  @branch(track, @side_toward(track, siding))
}

// How long a track has to be for its switch to be thrown in front of the fastest wagon. That wagon
// may be a tick's travel along the track when it's first seen.
fn length_for_switch(top_speed: Int, settings: Settings) -> Int {
  switch_length + top_speed * (settings.throw_ticks + 1)
}
