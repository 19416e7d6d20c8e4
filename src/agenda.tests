import random

test "events come in order, as cuts come and go" (seed: Int) {
  var rng = random.new(seed), agenda = Agenda(), due = List<Event>(), now = 0
  longest_wait = [3, 1000, 1 << 28][rng.below(3)]
  for cut in 0..300 {
    due.push(Event { tick: now + rng.below(longest_wait), phase: Phase.all[rng.below(3)], cut })
    agenda.set(due[due.size - 1])

    for _ in 0..rng.below(5) {
      index = due.find_min_by(event => (event.tick, Int(event.phase), event.cut)) else break
      expect agenda.first() == due[index]
      now = due[index].tick
      if rng.below(2) == 0 {
        agenda.remove(due.remove(index).cut)
      } else {
        due[index].tick += rng.below(longest_wait)
        agenda.set(due[index])
      }
    }

    expect agenda.is_empty() == due.is_empty()
    other = rng.below(600)
    expect agenda.turns.has(other) == due.any(event => event.cut == other)
  }
}
