// Two sidings with room for 200, and three wagons for the first.
fn three_wagons() -> Ledger {
  var ledger = Ledger([200, 200])
  for length in [100, 100, 20] { ledger.add_waiting(length, 0) }
  ledger
}

test "wagons that are still rolling take up room, and an exact fit is allowed" {
  var ledger = three_wagons()
  expect ledger.try_push(0)
  expect ledger.try_push(1)
  expect not ledger.try_push(2)
  expect ledger.entries.map(entry => entry.stage) == [:rolling, :rolling, :waiting]
}

test "a stray takes its room with it" {
  var ledger = three_wagons()
  expect ledger.try_push(0)
  ledger.redirect(0, 1)
  expect ledger.room_left(0) == 200 and ledger.room_left(1) == 100
}

test "room comes back when a wagon is drawn off, and not before" {
  var ledger = three_wagons()
  expect ledger.try_push(0)
  ledger.stand(0)
  expect ledger.room_left(0) == 100
  ledger.draw_off(0)
  expect ledger.room_left(0) == 200
}
