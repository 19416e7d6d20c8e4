import ./account { Stock, Tally }
import ./motion { millimetre }
import ./outcome { Stray }

// Three wagons for the first of two sidings.
fn three_wagons() -> Wagons {
  Wagons.of([100, 100, 20].map(mm => Wagon { destination: 0, length_mm: u16(mm), friction: 0 }))
}

fn books_for(train: read Wagons) -> Books {
  Books(train, [200 * millimetre, 200 * millimetre], Rest.at_start(2))
}

test "wagons that are still rolling take up room, and an exact fit is allowed" {
  train = three_wagons()
  var books = books_for(train)
  expect books.try_push()?.ahead == 0
  expect books.try_push()?.ahead == 100 * millimetre
  expect books.try_push() is none
  expect books.next_wagon() == 2
}

test "a stray takes its room with it, and is listed with its first cause" {
  train = three_wagons()
  var books = books_for(train)
  _ = books.try_push()
  books.redirect(0, 1, :no_gap(4))
  books.redirect(0, 1, :blocked(1))
  expect books.room_left(0) == 200 * millimetre and books.room_left(1) == 100 * millimetre

  books.stand(0, 1)
  books.close_burst()
  expect books.account.strays == [Stray { wagon: 0, siding: 1, cause: :no_gap(4) }]
}

test "room comes back when a siding is drawn off, and not before" {
  train = three_wagons()
  var books = books_for(train)
  _ = books.try_push()
  books.stand(0, 0)
  books.close_burst()
  expect books.room_left(0) == 100 * millimetre
  one = Tally { length: 100 * millimetre, count: 1, last_wagon: 0 }
  expect books.account.end.stocks[0] == Stock { all: one, own: one }

  books.draw_off(0)
  expect books.room_left(0) == 200 * millimetre and books.account.drawn_off == [1, 0]
}

test "a siding's own wagons are counted apart from its strays" {
  train =
    Wagons.of([0, 1].map(siding => Wagon { destination: u32(siding), length_mm: 100, friction: 0 }))
  var books = books_for(train)
  for _ in 0..2 { _ = books.try_push() }
  books.redirect(1, 0, :no_gap(4))
  for car in 0..2 { books.stand(car, 0) }
  books.close_burst()

  left = books.account.end.stocks[0].without_strays()
  expect left.all == Tally { length: 100 * millimetre, count: 1, last_wagon: 0 }

  books.draw_off(0)
  expect books.account.drawn_off == [2, 0] and books.account.own_drawn_off == [1, 0]
}
