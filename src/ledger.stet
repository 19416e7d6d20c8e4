// Where every wagon is, and how much room that leaves in each siding. A wagon has exactly one
// entry for each trip over the hill, and takes up its room from the moment that it's pushed.

pub type Stage = waiting | rolling | standing | drawn_off

// `siding` is the one that the wagon is now bound for or is in, which may not be its destination.
pub data Entry { length: Int, siding: Int, stage: Stage }

pub type Ledger {
  pub readonly entries: List<Entry>,
  pub readonly room: List<Int>,
  booked: List<Int>,
}
  claim @booked.size == @room.size
  claim every siding in 0..@room.size { @booked[siding] == length_in(@entries, siding) }

// The total length of the wagons that are in a siding or on their way to it.
spec fn length_in(entries: [Entry], siding: Int) -> Int {
  entries.sum(entry => {
    if entry.siding == siding and entry.stage is :rolling | :standing { entry.length } else { 0 }
  })
}

// Whether this wagon's entry is now `entry`, and all else is as it was.
spec fn only_changes(before: Ledger, after: Ledger, wagon: Int, entry: Entry) -> Bool {
  after.room == before.room
    and after.entries.size == before.entries.size
    and every other in 0..before.entries.size {
      after.entries[other] == if other == wagon { entry } else { before.entries[other] }
    }
}

pub fn Ledger.new(take room: List<Int>) -> Ledger {
  claim result.entries.is_empty() and result.room == old room

  booked = List.filled(room.size, 0)
  Ledger { entries: [], room, booked }
}

pub fn Ledger.add_waiting(edit self, length: Int, destination: Int) {
  claim @entries == old @entries + [Entry { length, siding: destination, stage: :waiting }]
  claim @room == old @room

  @entries.push(Entry { length, siding: destination, stage: :waiting })
}

// This is negative if strays have overfilled the siding.
pub fn Ledger.room_left(self, siding: Int) -> Int {
  require 0 <= siding < @room.size
  claim result == @room[siding] - length_in(@entries, siding)

  @room[siding] - @booked[siding]
}

// Books a waiting wagon's room and lets it roll, or returns false if there isn't enough.
pub fn Ledger.try_push(edit self, wagon: Int) -> Bool {
  require @entries[wagon].stage == :waiting
  spec before = (old @entries)[wagon]
  claim result == (length_in(old @entries, before.siding) + before.length <= @room[before.siding])
  claim only_changes(
    old self,
    self,
    wagon,
    if result { Entry { ..before, stage: :rolling } } else { before },
  )

  // A push never leaves a siding with more than it can hold.
  claim if result { length_in(@entries, before.siding) <= @room[before.siding] }

  entry = @entries[wagon]
  if entry.length > @room_left(entry.siding) { return false }
  @booked[entry.siding] += entry.length
  @entries[wagon].stage = :rolling
  true
}

// Moves a stray's booking. It's already rolling, so it goes there even if there's no room.
pub fn Ledger.redirect(edit self, wagon: Int, siding: Int) {
  require @entries[wagon].stage == :rolling
  claim only_changes(old self, self, wagon, Entry { ..(old @entries)[wagon], siding })

  entry = @entries[wagon]
  @booked[entry.siding] -= entry.length
  @booked[siding] += entry.length
  @entries[wagon].siding = siding
}

pub fn Ledger.stand(edit self, wagon: Int) {
  require @entries[wagon].stage == :rolling
  claim only_changes(old self, self, wagon, Entry { ..(old @entries)[wagon], stage: :standing })

  @entries[wagon].stage = :standing
}

pub fn Ledger.draw_off(edit self, wagon: Int) {
  require @entries[wagon].stage == :standing
  claim only_changes(old self, self, wagon, Entry { ..(old @entries)[wagon], stage: :drawn_off })

  entry = @entries[wagon]
  @booked[entry.siding] -= entry.length
  @entries[wagon].stage = :drawn_off
}
