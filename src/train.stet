// The wagons to be sorted, in the order in which they're pushed.
import random
import ./lines
import ./motion { PerMille, millimetre }
import ./plan { Plan, shortest_wagon_mm }

const longest_wagon_mm = 2000
pub const highest_friction: PerMille = 200

pub data Wagon {
  name: Text,
  destination: Int,  // a siding
  length: Int,
  friction: Int,  // the deceleration that it causes
}

// Reads lines such as "tank-1 to oil length 110 friction 6.5".
pub fn parse(text: Str, plan: Plan) -> List<Wagon> {
  var sidings = Map<Text, Int>()
  for index, siding in plan.sidings { sidings[siding.name] = index }

  var wagons = List<Wagon>(), names = Set<Text>(), all_lines = lines.split(text)
  for edit line in all_lines {
    name = line.name()
    line.keyword("to")
    siding = line.name()
    line.keyword("length")
    length = line.whole(shortest_wagon_mm, longest_wagon_mm, "mm") * millimetre
    line.keyword("friction")
    friction = motion.pull_of(line.per_mille(0, highest_friction))
    line.finish()

    if names.has(name) { fail line.mistake("there's already a wagon '{name}'") }
    names.add(name)
    destination = sidings.get(siding) else fail line.mistake("the plan has no siding '{siding}'")

    // Pushing would wait for ever for such a wagon.
    room = plan.sidings[destination].room
    if length > room {
      fail line.mistake("'{name}' is longer than the {room / millimetre} mm of room in '{siding}'")
    }

    wagons.push(Wagon { name, destination, length, friction })
  }

  wagons
}

// Makes up wagons of 80 to 130 mm, with a friction of 4 to 9 per mille. They're shorter where their
// siding needs that.
pub fn make_up(count: Size, seed: Int, plan: Plan) -> List<Wagon> {
  var rng = random.new(seed)
  List.filled_by(count, index => {
    destination = rng.below(plan.sidings.size)
    Wagon {
      name: "w{index + 1}",
      destination,
      length: min((80 + rng.below(51)) * millimetre, plan.sidings[destination].room),
      friction: motion.pull_of(PerMille.units(40 + rng.below(51))),
    }
  })
}
