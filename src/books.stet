// The sorter's ledger: the siding that each wagon of the present burst is bound for, and how much
// room that leaves. A wagon is known as a car, by its place in the burst. Once they've all stopped,
// the cars are entered in the account.
import ./account { Account, Rest }
import ./outcome { StrayCause }
import ./wagons { Wagon, Wagons }

// `siding` is the one that the wagon is now bound for or is in, which may not be its destination.
pub data Booking {
  wagon: Wagon,
  siding: u32,
  stray_cause: StrayCause? = none,  // the first
  is_standing: Bool = false,
}

pub type Books {
  pub readonly train: read Wagons,
  pub readonly room: List<Int>,
  pub readonly account: Account,  // of the earlier bursts
  pub readonly bookings: List<Booking>,
  booked: List<Int>,
}
  claim @room.size == @booked.size == @account.end.stocks.size
  claim every siding in 0..@booked.size { @booked[siding] == @length_in(siding) }
  // The cars are the train's next wagons, in order.
  claim @account.train == @train.items()
  claim every car, booking in @bookings {
    @account.train.get(@account.end.next_wagon + car) == booking.wagon
  }

// The total length of the wagons that are in a siding or on their way to it.
pub spec fn Books.length_in(self, siding: Int) -> Int {
  (@account.end.stocks.get(siding)?.all.length else 0) + length_of(@bookings, siding)
}

spec fn length_of(bookings: [Booking], siding: Int) -> Int {
  bookings.sum(booking => if booking.siding == siding { booking.wagon.length() } else { 0 })
}

// Whether the bookings are now these, and all else is as it was.
spec fn only_books(before: Books, after: Books, bookings: [Booking]) -> Bool {
  after.bookings == bookings
    and after.room == before.room
    and identical(after.account, before.account)
}

// The sorter can't push a wagon without one of these. `ahead` is the length of those that were
// already booked for its siding.
pub check Permit { pub car: Int, pub wagon: Wagon, pub ahead: Int }

pub fn Books.new(train: read Wagons, take room: List<Int>, take start: Rest) -> Books {
  require room.size == start.stocks.size
  claim result.account.start == old start and result.account.end == old start
  claim result.room == old room
    and result.bookings.is_empty()
    and result.account.train == train.items()

  booked = start.stocks.map(stock => stock.all.length)
  Books { train, room, account: Account(train, start), bookings: [], booked }
}

// The wagon that began this burst.
pub inline fn Books.first_car(self) -> Int { @account.end.next_wagon }

pub inline fn Books.next_wagon(self) -> Int { @first_car() + @bookings.size }

pub inline fn Books.booked(self, siding: Int) -> Int {
  claim result == @length_in(siding)

  @booked[siding]
}

// This is negative if strays have overfilled the siding.
pub inline fn Books.room_left(self, siding: Int) -> Int {
  claim result == @room[siding] - @length_in(siding)

  @room[siding] - @booked[siding]
}

// Books the next wagon's room and lets it roll, unless there isn't enough.
pub inline fn Books.try_push(edit self) -> Permit? {
  spec wagon = (old @account).train[(old @account).end.next_wagon + (old @bookings).size]
  spec ahead = (old self).length_in(wagon.destination)
  claim (result is not none) == (ahead + wagon.length() <= @room[wagon.destination])
  claim if result is some(permit) {
    permit.car == (old @bookings).size
      and permit.wagon == wagon
      and permit.ahead == ahead
      and only_books(old self, self, old @bookings + [Booking { wagon, siding: wagon.destination }])
  } else {
    only_books(old self, self, old @bookings)
  }

  // A push never leaves a siding with more than it can hold.
  claim if result is not none { @length_in(wagon.destination) <= @room[wagon.destination] }

  next = @train.at(@next_wagon())
  if next.length() > @room_left(next.destination) { return none }
  permit = Permit { car: @bookings.size, wagon: next, ahead: @booked[next.destination] }
  @booked[next.destination] += next.length()
  @bookings.push(Booking { wagon: next, siding: next.destination })
  permit
}

// Moves a stray's booking. It's already rolling, so it goes there even if there's no room.
pub fn Books.redirect(edit self, car: Int, siding: u32, cause: StrayCause) {
  require not @bookings[car].is_standing
  spec before = (old @bookings)[car]
  spec after = Booking { ..before, siding, stray_cause: before.stray_cause else cause }
  claim only_books(old self, self, (old @bookings).with_item_at(car, after))

  edit booking = @bookings[car]
  @booked[booking.siding] -= booking.wagon.length()
  @booked[siding] += booking.wagon.length()
  booking.siding = siding
  if booking.stray_cause is none { booking.stray_cause = cause }
}

// A car stops just once, and in the siding that it's booked for.
pub inline fn Books.stand(edit self, car: Int, siding: Int) {
  require not @bookings[car].is_standing, @bookings[car].siding == siding
  spec after = Booking { ..(old @bookings)[car], is_standing: true }
  claim only_books(old self, self, (old @bookings).with_item_at(car, after))

  @bookings[car].is_standing = true
}

// Enters each car in the account, under the siding that it stands in.
pub fn Books.close_burst(edit self) {
  spec earlier = old @account.entries
  claim every booking in old @bookings { booking.is_standing }
  claim @bookings.is_empty() and @account.entries.size == earlier.size + (old @bookings).size
  claim @account.entries[..earlier.size] == earlier
  claim every car, booking in old @bookings {
    @account.entries[earlier.size + car].siding == booking.siding
  }

  claim @room == old @room
    and @account.start == old @account.start
    and @account.train == old @account.train

  for car, booking in @bookings {
    invariant @account.entries.size == earlier.size + car
      and @account.entries[..earlier.size] == earlier
    invariant every done in 0..car {
      @bookings[done].is_standing
        and @account.entries[earlier.size + done].siding == @bookings[done].siding
    }

    invariant @account.end.stocks.size == @booked.size
    invariant every siding, stock in old @account.end.stocks {
      @account.end.stocks[siding].all.length
        == stock.all.length + length_of(@bookings[..car], siding)
    }

    if not booking.is_standing {
      panic("a burst ends only when all of its wagons have stopped")
    }

    @account.enter(booking.wagon, booking.siding, booking.stray_cause)
  }

  @bookings.clear()
}

// The engine only comes between bursts.
pub fn Books.draw_off(edit self, siding: Int) {
  require @bookings.is_empty()
  claim @length_in(siding) == 0 and @bookings.is_empty() and @room == old @room
  claim every other in 0..@room.size {
    other == siding or @length_in(other) == (old self).length_in(other)
  }

  claim @account.entries == old @account.entries and @account.train == old @account.train

  @account.draw_off(siding)
  @booked[siding] = 0
}
