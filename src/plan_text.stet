// Reads a plan from its text, which README.md describes.
part of plan

const longest_route_mm = 1_000_000
const steepest_fall: PerMille = 200

// This is more than any wagon goes in a tick, so none can pass a whole track at once.
const shortest_track_mm = 100

pub const slowest_mm_per_second = 10
pub const fastest_mm_per_second = 2000

// A track or a siding as it's written, before it has a place in the tree.
data Draft {
  line: Int,
  name: Text,
  length: Size,
  pull: Size,
  brake_length: Int?,
  branches: List<Text>,
}

// A draft that's waiting for its place, below the track `parent`.
data Pending { draft: Int, parent: Int?, side: Side }

// `push_mm_per_second` overrides the plan's own setting.
pub fn parse(text: Str, push_mm_per_second: Int? = none) -> Plan {
  claim if succeeds { result.is_complete() }

  var settings = Settings {}, drafts = List<Draft>(), given = Set<Text>()
  var all_lines = lines.split(text)
  for edit line in all_lines {
    if line.is_done() { continue }
    if line.eat("track") {
      drafts.push(read_draft(edit line, is_siding: false))
    } else if line.eat("siding") {
      drafts.push(read_draft(edit line, is_siding: true))
    } else {
      name = line.name()
      read_setting(edit line, name, edit settings)
      if given.has(name) { fail line.mistake("'{name}' is already set") }
      given.add(name)
    }

    line.finish()
  }

  if push_mm_per_second is some(speed) { settings.push_speed = speed * millimetre_per_second }
  lay_out(drafts, settings)
}

fn read_setting(edit line: Line, name: Str, edit settings: Settings) {
  match name {
    "push" => settings.push_speed = read_speed(edit line)
    "aim" => settings.coupling_speed = read_speed(edit line)
    "cruise" => settings.cruise_speed = read_speed(edit line)
    "throw" => settings.throw_ticks = line.whole(1, 10_000, "ms")
    "grip" => settings.grip = motion.pull_of(line.per_mille(1, 500))
    "engine" => settings.engine_ticks = 1000 * line.whole(1, 3600, "seconds")
    "stiff" => settings.stiff_over = line.per_mille(0, motion.highest_friction)
    else => fail line.mistake(
      "'{name}' isn't track, siding, push, aim, cruise, throw, grip, engine or stiff"
    )
  }
}

fn read_speed(edit line: Line) -> Int {
  line.whole(slowest_mm_per_second, fastest_mm_per_second, "mm/s") * millimetre_per_second
}

fn read_draft(edit line: Line, is_siding: Bool) -> Draft {
  name = line.name()
  line.keyword("length")
  length = line.whole(shortest_track_mm, longest_route_mm, "mm") * millimetre
  line.keyword("fall")
  pull = motion.pull_of(line.per_mille(0, steepest_fall))

  var brake_length: Int? = none, branches = List<Text>()
  if line.eat("brake") {
    brake_length = line.whole(1, longest_route_mm, "mm") * millimetre
  }

  if not is_siding {
    line.keyword("to")
    branches.push(line.name())
    if not line.is_done() { branches.push(line.name()) }
  }

  Draft { line: line.number, name, length, pull, brake_length, branches }
}

fn Draft.mistake(self, message: Str) -> Mistake { Mistake { line: @line, message } }

fn index_by_name(drafts: [Draft]) -> Map<Text, Int> {
  var indexes = Map<Text, Int>()
  for index, draft in drafts {
    if indexes.has(draft.name) {
      fail draft.mistake("the name '{draft.name}' is already used")
    }

    indexes[draft.name] = index
  }

  indexes
}

// Builds the tree, whose root is the first draft.
fn lay_out(drafts: [Draft], take settings: Settings) -> Plan {
  claim if succeeds { result.is_complete() }

  if drafts.is_empty() {
    fail Mistake { line: none, message: "the plan has no track" }
  }

  indexes = index_by_name(drafts)
  var plan = Plan { settings, tracks: [], sidings: [] }
  var is_reached = List.filled_by(drafts.size, index => index == 0)
  var pending: List<Pending> = [Pending { draft: 0, parent: none, side: :left }]
  while pending.pop() is some(next) {
    invariant every later in pending { (later.parent is none) == plan.tracks.is_empty() }
    invariant plan.tracks.is_empty() == (pending.size == 1 and pending[0].parent is none)
    invariant every later in pending {
      if later.parent is some(parent) {
        0 <= parent < plan.tracks.size and plan.tracks[parent].exit is not :buffer
      }
    }

    invariant every later in pending {
      if later.side == :right and later.parent is some(parent) {
        plan.tracks[parent].has_time_to_throw(plan.settings.throw_ticks)
      }
    }

    invariant if plan.tracks.last() is some(last) and last.exit is not :buffer {
      pending.last()?.parent == plan.tracks.size - 1
    }

    draft = drafts[next.draft]
    track = plan.tracks.size
    plan.add_track(draft, next.parent)
    if next.side == :right and next.parent is some(parent) {
      plan.tracks[parent].exit = :switch(track)
    }

    prove plan.tracks.size == track + 1
    prove (plan.tracks[track].exit is :buffer) == draft.branches.is_empty()
    for position, name in reverse draft.branches {
      invariant position == draft.branches.size or pending.last()?.parent == track

      branch = indexes.get(name) else fail draft.mistake("there's no track or siding '{name}'")
      if is_reached[branch] { fail draft.mistake("there's already a way to '{name}'") }
      is_reached[branch] = true
      pending.push(Pending { draft: branch, parent: track, side: Side.all[position] })
    }
  }

  if is_reached.find(false) is some(index) {
    fail drafts[index].mistake("there's no way from the crest to '{drafts[index].name}'")
  }

  // A track's last siding is that of its last branch.
  for track in reverse 0..plan.tracks.size {
    if plan.tracks[track].exit is :buffer { continue }
    plan.tracks[track].siding_end = plan.tracks[plan.branch(track, :right)].siding_end
  }

  plan
}

fn Plan.add_track(edit self, draft: Draft, parent: Int?) {
  proved require (parent is none) == @tracks.is_empty()
  proved require if @tracks.last() is some(last) and last.exit is not :buffer {
    parent == @tracks.size - 1
  }

  claim if succeeds and draft.branches.size > 1 {
    @tracks[@tracks.size - 1].has_time_to_throw(@settings.throw_ticks)
  }

  (start, entry_speed) = if parent is some(above) {
    (@tracks[above].end, @tracks[above].top_speed)
  } else {
    (0, max(@settings.push_speed, haul_speed))
  }

  end = start + draft.length
  if end > longest_route_mm * millimetre {
    fail draft.mistake("'{draft.name}' ends more than {longest_route_mm} mm from the crest")
  }

  braked_length = draft.brake_length.map(length => 2 * sensor_spacing + length) else 0
  draft.check_length(braked_length, entry_speed, @settings)
  @tracks.push(Track {
    name: draft.name,
    start,
    end,
    pull: draft.pull,
    brake_end: draft.brake_length.map(_ => start + braked_length),
    exit: if draft.branches.is_empty() { :buffer } else { :onward },
    entry_speed,
    top_speed: top_speed_after(entry_speed, draft.pull, draft.length),
    first_siding: @sidings.size,
    siding_end: @sidings.size + 1,
  })

  if draft.branches.is_empty() {
    room = draft.length - braked_length
    @sidings.push(Siding { name: draft.name, track: @tracks.size - 1, room })
  }
}

// A track that's too short is told the one length that meets all of its needs.
fn Draft.check_length(self, braked_length: Int, entry_speed: Int, settings: Settings) {
  claim if succeeds and @branches.size > 1 { is_in_time(@length, entry_speed, @pull, settings) }

  (taken, contents) = match @branches.size {
    0 => (braked_length + shortest_wagon_mm * millimetre, "its brake and a wagon")
    1 => (braked_length, "its sensors and brake")
    else => (braked_length + switch_length, "its brake and its switch")
  }

  roomy = max(@length, taken + millimetre)
  has_switch = @branches.size > 1
  needed = if has_switch { length_in_time(roomy, entry_speed, @pull, settings) } else { roomy }
  if @length < needed {
    purpose = if needed > roomy { "its switch to be thrown in time" } else { contents }
    fail @mistake("'{@name}' needs a length of at least {needed / millimetre} for {purpose}")
  }
}

// The first length, from `least` up, at which a track's switch can be thrown in time. Making a
// track longer raises its top speed, and that calls for more length again.
fn length_in_time(least: Int, entry_speed: Int, pull: Int, settings: Settings) -> Int {
  claim result >= least
  claim is_in_time(result, entry_speed, pull, settings)

  var length = least
  loop {
    too_short = length_for_switch(top_speed_after(entry_speed, pull, length), settings)
    if length > too_short { return length }
    length = too_short.round_down(millimetre) + millimetre
  }
}

spec fn is_in_time(length: Int, entry_speed: Int, pull: Int, settings: Settings) -> Bool {
  if top_speed_after(entry_speed, pull, length) returns top_speed {
    length - switch_length - top_speed >= top_speed * settings.throw_ticks
  }
}
