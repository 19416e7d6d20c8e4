// What a finished run comes to, which is all that the report needs.
import ./motion { PerMille, millimetre_per_second }

// How a wagon's front met what was ahead of it, and what was noticed on its way there.
pub type Arrival {
  pub readonly mm_per_second: u16 = 0,
  details: u16 = 0,  // the three bits below, and above them the measured friction
  // how much earlier in the train the other wagon is, or 0 for a buffer stop
  places_ahead: u32 = 0,
}

const on_the_move_bit = 1
const stalled_bit = 2
const stiff_bit = 4
const friction_shift = 3

pub fn Arrival.new() -> Arrival { Arrival {} }

pub fn mm_per_second(speed: Int) -> Int {
  (speed + millimetre_per_second / 2) / millimetre_per_second
}

// `speed` is the difference between the two speeds, and `against` is none for the buffer stop.
pub inline fn Arrival.couple(
  edit self,
  wagon: Int,
  against: Int?,
  speed: Int,
  is_on_the_move: Bool,
) {
  @mm_per_second = u16(mm_per_second(speed))
  @places_ahead = u32(wagon - (against else wagon))
  if is_on_the_move { @details |= on_the_move_bit }
}

pub fn Arrival.stall(edit self) { @details |= stalled_bit }

pub fn Arrival.find_stiff(edit self) { @details |= stiff_bit }

pub inline fn Arrival.measure(edit self, friction: Int) {
  tenths_from_one = u16(motion.share_of(friction).units + 1)
  @details =
    (@details & (on_the_move_bit | stalled_bit | stiff_bit)) | (tenths_from_one << friction_shift)
}

pub fn Arrival.against(self, wagon: Int) -> Int? {
  if @places_ahead == 0 { none } else { wagon - @places_ahead }
}

pub fn Arrival.is_on_the_move(self) -> Bool { @details & on_the_move_bit != 0 }

pub fn Arrival.has_stalled(self) -> Bool { @details & stalled_bit != 0 }

pub fn Arrival.is_stiff(self) -> Bool { @details & stiff_bit != 0 }

// At the last brake that measured it.
pub fn Arrival.measured_friction(self) -> PerMille? {
  tenths_from_one = Int(@details >> friction_shift)
  if tenths_from_one == 0 { none } else { PerMille.units(tenths_from_one - 1) }
}

// These are kept in small pages, which can take the memory that reading the list has given back.
pub type Arrivals { pages: List<List<Arrival>> = [] }

const page_size = 1024

pub fn Arrivals.new() -> Arrivals { Arrivals {} }

pub fn Arrivals.extend(edit self, arrivals: [Arrival]) {
  var taken = 0
  while taken < arrivals.size {
    if @pages.last() is not some(last) or last.size == page_size { @pages.push([]) }
    edit page = @pages[@pages.size - 1]
    page.reserve_exact(page_size - page.size)
    more = arrivals[taken..].first_items(page_size - page.size)
    page.extend(more)
    taken += more.size
  }
}

pub inline fn Arrivals.at(self, wagon: Size) -> Arrival {
  @pages[wagon / page_size][wagon % page_size]
}

// Why a wagon went astray: there was no gap at this track's switch, or this siding's wagons stood
// in its way.
pub type StrayCause = no_gap(track: u32) | blocked(siding: u32)

// In an `Outcome`, `wagon` is a place in the list. In an `Account` it's the number of a trip, which
// differs from that after the first pass. `Outcome.wagon_on` turns a trip into a place.
pub data Stray { wagon: Int, siding: u32, cause: StrayCause }

// Each wagon that was pushed has made a trip, which has the same number. If the strays were pushed
// again, there's then one more trip for each of those.
pub data Outcome {
  pushed: Int = 0,
  arrivals: Arrivals = Arrivals {},  // for each trip, or empty for a brief report
  strays: List<Stray> = [],          // in the order of their trips
  pass_ends: List<Int> = [],         // the trips so far after each pass, if any was pushed again
  couplings_at: List<Int> = [],      // how many there were at each speed in mm/s, up to the highest
  stalled: Int = 0,
  standing: List<Int>,   // for each siding
  drawn_off: List<Int>,  // likewise
  ticks: Int = 0,
  pauses: Int = 0,
  paused_ticks: Int = 0,
  paused_for: Int? = none,  // a full siding that ended the run
}

pub fn Outcome.new(siding_count: Size) -> Outcome {
  Outcome { drawn_off: List.filled(siding_count, 0), standing: List.filled(siding_count, 0) }
}

// Whether there were strays, and they were all pushed again.
pub fn Outcome.has_passes(self) -> Bool { not @pass_ends.is_empty() }

// The strays that the run ended with, in the list's order.
pub fn Outcome.left_astray(self) -> [Stray] {
  if @has_passes() { [] } else { @strays }
}

pub fn Outcome.trips(self) -> Int { @pass_ends.last() else @pushed }

// The place in the list of the wagon that made a trip.
pub inline fn Outcome.wagon_on(self, trip: Int) -> Int {
  if trip < @pushed { trip } else { @strays[trip - @pushed].wagon }
}

// The first pass is number 1.
pub fn Outcome.pass_of(self, trip: Int) -> Int {
  @pass_ends.partition_point(end => end <= trip) + 1
}

pub inline fn Outcome.count_coupling(edit self, arrival: Arrival) {
  speed = Int(arrival.mm_per_second)
  if speed >= @couplings_at.size { @couplings_at.grow_to(speed + 1, 0) }
  @couplings_at[speed] += 1
  @stalled += Int(arrival.has_stalled())
}

// The speed of the coupling that has this many before it, from the gentlest up.
pub fn Outcome.coupling_speed(self, rank: Int) -> Int {
  var seen = 0
  for speed, count in @couplings_at {
    seen += count
    if seen > rank { return speed }
  }

  panic("every trip ends in a coupling")
}

test "an arrival keeps each fact apart from the others" {
  var arrival = Arrival()
  expect arrival.measured_friction() is none and arrival.against(9) is none

  arrival.measure(motion.pull_of(200))
  arrival.stall()
  arrival.couple(9, 2, 63_000 * millimetre_per_second, is_on_the_move: true)
  expect arrival.measured_friction() == 200.0 and not arrival.is_stiff()

  arrival.find_stiff()
  arrival.measure(0)
  expect arrival.measured_friction() == 0.0 and arrival.has_stalled() and arrival.is_on_the_move()
  expect arrival.against(9) == 2 and arrival.mm_per_second == 63_000 and arrival.is_stiff()
}
