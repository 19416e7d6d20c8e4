// The haul chain, which takes a cut that stalls until the slope takes it again.
part of sorter

type Haul =
  | free
  | hauled
  | let_go(tick: Int)  // a brake that closes later in that tick leaves it on the chain after all

// Gives a course its acceleration, or the chain's speed if the cut would be too slow.
inline fn Sorter.apply_force(edit self, leader: Int, edit course: Course, force: Int) {
  course.acceleration = force
  edit haul = @cars[leader].cut.haul
  if haul.is_on_chain_in(@now) {
    haul = if force > 0 { :let_go(@now) } else { :hauled }
    course.acceleration = max(force, 0)
  } else if course.speed + force < stall_speed {
    haul = :hauled
    course.speed = haul_speed
    course.acceleration = 0
    @stall(leader)
  }
}

inline fn Haul.is_on_chain_in(self, now: Int) -> Bool {
  match self {
    :free => false
    :hauled => true
    :let_go(tick) => tick == now
  }
}

fn Sorter.stall(edit self, leader: Int) {
  var car = leader
  while car != nobody {
    @arrival(car).stall()
    @judge_stall(car)
    car = @cars[car].next_in_cut
  }
}

// Marks the cars of a cut that's on the chain, so that their sensor times aren't taken for a
// measurement. Each car's mark is cleared as it passes a brake's first sensor.
inline fn Sorter.mark_hauled_cars(edit self, leader: Int) {
  if @cars[leader].cut.haul is not :hauled { return }

  var car = leader
  while car != nobody {
    @cars[car].was_hauled = true
    car = @cars[car].next_in_cut
  }
}
