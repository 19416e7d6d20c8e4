// The way from the crest to a siding, as the few stretches on which a wagon feels no change.
import ./plan { Plan, Track, sensor_spacing }

// Tracks in a row that have the same slope. Only the first may have a brake.
pub data Stretch {
  track: Int,  // the first
  start: Int,
  track_end: Int,
  end: Int,
  pull: Int,
  top_speed: Int,  // of the last track
  brake_end: Int,  // negative if there's no brake
}

pub inline fn Stretch.has_brake(self) -> Bool { @brake_end >= 0 }

pub inline fn Stretch.brake_start(self) -> Int { @start + 2 * sensor_spacing }

pub fn too_fast() -> never {
  panic("a wagon is faster than its track's top speed, so it could reach a moving switch")
}

// The route to each siding, which is empty if it has more than `most` stretches.
pub fn routes_of(plan: Plan, most: Int) -> List<List<Stretch>> {
  // The tracks are in depth-first order, so only the routes to right branches have to be kept.
  var routes = List<List<Stretch>>(), to_right = List<List<Stretch>>(), route = List<Stretch>()
  for index, track in plan.tracks {
    if route.size <= most { extend(edit route, index, track) }
    if track.exit is :switch(_) { to_right.push(route) }
    if track.exit is :buffer {
      routes.push(if route.size <= most { copy route } else { [] })
      route = to_right.pop() else break
    }
  }

  routes
}

fn extend(edit route: List<Stretch>, index: Int, track: Track) {
  if edit route.last() is some(last) and last.pull == track.pull and track.brake_end is none {
    last.end = track.end
    last.top_speed = track.top_speed
    return
  }

  route.push(Stretch {
    track: index,
    start: track.start,
    track_end: track.end,
    end: track.end,
    pull: track.pull,
    top_speed: track.top_speed,
    brake_end: track.brake_end else -1,
  })
}

test "tracks make one stretch until the slope changes or there's a brake" {
  layout = plan.parse("""
    track hill length 500 fall 40 to lead
    track lead length 400 fall 5 brake 100 to fan c
    track fan length 300 fall 5 to a b
    siding a length 800 fall 5
    siding b length 800 fall 5 brake 100
    siding c length 800 fall 3
    """)
  tracks = routes_of(layout, 3).map(route => route.map(stretch => stretch.track))
  expect tracks == [[0, 1], [0, 1, 4], [0, 1, 5]]
  expect routes_of(layout, 2).map(route => route.is_empty()) == [false, true, true]
}
