// Flights as far as their last brakes, charted once for a whole run.
//
// Up to its first brake a flight depends only on the wagon's friction and the shape of its route,
// and up to the next only on those and on when the first was closed. There are few enough such
// beginnings to chart all that a long train will need, and then most of a flight is only looked up.
import ./brake { Closing }
import ./controller { KnownClosing, Reading }
import ./course { Course }
import ./flight { Flight, Leg }
import ./plan { Plan, Settings }
import ./route { Stretch }
import ./wagons { Wagon, Wagons }

// Only the frictions of this many wagons, at the head of the train, are in the table.
const sample_size = 4096

// An entry is only worth charting if it's used many times, and stays in the processor's cache.
pub fn best_size(wagon_count: Int) -> Int { min(wagon_count / 50, 4096) }

// A flight that has come to a brake's last sensor.
data Entry {
  legs: (u32, u32),  // where its legs since the entry before begin and end
  course: Course,
  reading: Reading,
  stretch: u8,
  // The entries that follow, for this closing and for those that only end later.
  shortest: Closing = Closing.empty(),
  later: (u32, u32) = (0, 0),
  when_full: KnownClosing? = none,  // for a wagon whose siding is full
}

// A flight's first entry, and the closing that decides which entry follows that.
pub type Lookup { first: u32, closing: Closing }

pub type Timetable {
  shapes: List<Int> = [],     // for each siding, where the row of `firsts` for its route begins
  frictions: List<u16> = [],  // for each friction, its place in such a row, counting from 1
  firsts: List<u32?> = [],
  entries: List<Entry?> = [],
  legs: List<Leg> = [],
}

// It has no more than `budget` entries.
pub fn Timetable.new(
  plan: Plan,
  routes: [List<Stretch>],
  wagons: Wagons,
  budget: Int,
) -> Timetable {
  var table = Timetable {}, frictions = List<Int>()
  for number in 0..min(wagons.size(), sample_size) {
    wagon = wagons.at(number)
    table.frictions.grow_to(wagon.friction + 1, 0)
    if table.frictions[wagon.friction] > 0 { continue }
    frictions.push(wagon.friction)
    table.frictions[wagon.friction] = u16(frictions.size)
  }

  var rows = Map<List<(Int, Int, Int)>, Int>()
  table.firsts = List.filled(frictions.size + 1, none)
  for siding, route in routes {
    shape = shape_of(route)
    if not rows.has(shape) and not shape.is_empty() and table.entries.size < budget {
      rows[shape] = table.firsts.size
      table.firsts.push(none)
      for friction in frictions { table.add_first(plan, routes, siding, friction, budget) }
    }

    table.shapes.push(rows.get(shape) else 0)
  }

  table
}

// All of a route that a flight has met by the last sensor of its last brake.
fn shape_of(route: [Stretch]) -> List<(Int, Int, Int)> {
  last = route.find_last_where(stretch => stretch.has_brake()) else return []
  List.filled_by(last + 1, index => {
    (route[index].start, route[index].pull, if index < last { route[index].brake_end } else { 0 })
  })
}

fn Timetable.add_first(
  edit self,
  plan: Plan,
  routes: [List<Stretch>],
  siding: Int,
  friction: Int,
  budget: Int,
) {
  route = routes[siding]
  var first = Flight { siding, friction }
  first.begin_at_crest(plan.settings)
  first.chart_to_brake(route)
  index = @entries.size
  if index >= budget { return @firsts.push(none) }

  @firsts.push(u32(index))
  if not first.is_at_brake { return @entries.push(none) }
  @add(first, 0)
  if not route[first.stretch + 1..].any(stretch => stretch.has_brake()) { return }

  // The fuller the siding, the longer the brake is closed. Another siding's closings may be missed.
  buffer = route[route.size - 1].end
  furthest_back = buffer - plan.sidings[siding].room
  when_empty = Flight { ..first, resting_place: buffer }.time_brake(route, plan.settings)
  when_full = Flight { ..first, resting_place: furthest_back }.time_brake(route, plan.settings)
  shortest = when_empty.closing
  count = (when_full.closing.until - shortest.until + 1).clamp(0, budget - @entries.size)
  if edit @entries[index] is some(entry) {
    entry.shortest = shortest
    entry.when_full = when_full
    entry.later = (u32(index + 1), u32(index + 1 + count))
  }

  for until in shortest.until..shortest.until + count {
    var next = copy first
    next.closing = Closing { ..shortest, until }
    next.chart_to_next_brake(route, plan.settings)
    if next.is_at_brake { @add(next, first.leg_count) } else { @entries.push(none) }
  }
}

fn Timetable.add(edit self, charted: Flight, first_leg: Int) {
  start = u32(@legs.size)
  @legs.extend(charted.legs[first_leg..charted.leg_count])
  @entries.push(Entry {
    legs: (start, u32(@legs.size)),
    course: charted.course,
    reading: charted.reading,
    stretch: u8(charted.stretch),
  })
}

// Takes flights that are about to be pushed as far as the table goes, and leaves the rest to be
// charted.
pub fn Timetable.look_up(
  self,
  edit flights: [Flight],
  routes: [List<Stretch>],
  settings: Settings,
) {
  // A friction only picks the run that the sensors would have timed. Beside that reading, the
  // controller gets just the settings, the rest of a flight's route and its booked place.
  claim before controller.time_brake_quickly(rest, given, _, target, _) {
    given == settings and any booked in old flights {
      target == booked.resting_place
        and routes.get(booked.siding) is some(route)
        and rest.size <= route.size
        and rest == route[route.size - rest.size..]
    }
  }

  // The closings are all worked out before any is used, so that their square roots overlap.
  for edit each in flights {
    column = Int(@frictions.get(each.friction) else 0)
    index = @firsts[@shapes[each.siding] + column] else continue
    first = @entries[index] else continue
    if first.later.0 == first.later.1 {
      @apply(first, edit each)
      continue
    }

    timed = controller.time_brake_quickly(
      routes[each.siding][first.stretch..],
      settings,
      first.reading,
      each.resting_place,
      first.when_full,
    )
    each.lookup = Lookup { first: index, closing: timed.closing }
  }

  for edit each in flights {
    if each.lookup.take() is some(lookup) { @finish(lookup, edit each) }
  }
}

// Takes a flight to its first brake, and on to the next if the table has that closing.
inline fn Timetable.finish(self, lookup: Lookup, edit charted: Flight) {
  first = @entries[lookup.first] else panic("a lookup begins at an entry")
  @apply(first, edit charted)

  later = first.later.0 + (lookup.closing.until - first.shortest.until)
  if lookup.closing.from == first.shortest.from
      and first.later.0 <= later < first.later.1
      and @entries[later] is some(second) {
    @apply(second, edit charted)
  } else {
    charted.closing = lookup.closing
  }
}

inline fn Timetable.apply(self, entry: Entry, edit charted: Flight) {
  for leg in @legs[entry.legs.0..entry.legs.1] {
    charted.legs[charted.leg_count] = leg
    charted.leg_count += 1
  }

  charted.course = entry.course
  charted.reading = entry.reading
  charted.stretch = entry.stretch
  charted.is_at_brake = true
}
