// The wagons to be sorted, in the order in which they're pushed.
import cores
import io
import random
import ./fingerprints { Fingerprints }
import ./lines { Line }
import ./motion { PerMille, highest_friction, millimetre }
import ./names { Names }
import ./plan { Plan, shortest_wagon_mm }
import ./wagons { Wagon, Wagons }

part train_reading

const longest_wagon_mm = 2000

pub data Train { wagons: Wagons, names: Names }

// Reads lines such as "tank-1 to oil length 110 friction 6.5".
pub fn parse(text: Str, plan: Plan) -> Train {
  var sidings = Map<Text, Int>()
  for index, siding in plan.sidings { sidings[siding.name] = index }

  var train = Train { wagons: Wagons(), names: Names() }
  var seen = Set<Text>()
  var all_lines = lines.split(text)
  for edit line in all_lines {
    if not has_wagon(line) { continue }
    (name, siding, length_mm, friction) = read_fields(edit line)
    if seen.has(name) { fail line.mistake("there's already a wagon '{name}'") }
    seen.add(name)
    destination = sidings.get(siding) else fail line.mistake("the plan has no siding '{siding}'")

    // Pushing would wait for ever for such a wagon.
    room = plan.sidings[destination].room
    if length_mm * millimetre > room {
      fail line.mistake("'{name}' is longer than the {room / millimetre} mm of room in '{siding}'")
    }

    train.names.add(name)
    train.wagons.push(wagon_of(destination, length_mm, friction))
  }

  train
}

// Whether a line is more than a comment. One such as "#12 to oil" was meant for a wagon, and is
// refused so that it isn't lost.
fn has_wagon(line: Line) -> Bool {
  if not line.is_done() { return true }

  var words = line.text.words()
  name = words.next() else return false
  if name.bytes is ['#', '0'..='9', ..] and words.next() == "to" {
    fail line.mistake("'{name}' can't be a wagon, since names can't begin with '#'")
  }

  false
}

// A line's name, siding, length in mm and friction.
fn read_fields(edit line: Line) -> (Text, Text, Int, PerMille) {
  name = line.name()
  line.keyword("to")
  siding = line.name()
  line.keyword("length")
  length_mm = line.whole(shortest_wagon_mm, longest_wagon_mm, "mm")
  line.keyword("friction")
  friction = line.per_mille(0, highest_friction)
  line.finish()
  (name, siding, length_mm, friction)
}

inline fn wagon_of(destination: Int, length_mm: Int, friction: PerMille) -> Wagon {
  Wagon {
    destination: u32(destination),
    length_mm: u16(length_mm),
    friction: u16(motion.pull_of(friction)),
  }
}

// Makes up wagons of 80 to 130 mm, with a friction of 4 to 9 per mille. They're shorter where their
// siding needs that.
pub fn make_up(count: Size, seed: Int, plan: Plan) -> Train {
  var rng = random.new(seed)
  var wagons = Wagons(count)
  for _ in 0..count {
    destination = rng.below(plan.sidings.size)
    length_mm = min(80 + rng.below(51), plan.sidings[destination].room / millimetre)
    wagons.push(wagon_of(destination, length_mm, PerMille.units(40 + rng.below(51))))
  }

  Train { wagons, names: Names.numbered(count) }
}
