import ./train
import ./yard { Yard }

const club: [u8] = embed "../examples/club.plan"

test "a flight is where a lone wagon is, in every tick" {
  set_time_limit(120s)
  layout = plan.parse(club.utf8_lossy())
  friction = each("0", "4", "6", "9", "30")
  var yard = Yard(layout, train.parse("a to oil length 100 friction {friction}", layout))
  siding = Int(yard.wagons[0].destination)
  var flights: List<Flight> = [
    Flight {
      siding,
      friction: yard.wagons[0].friction,
      resting_place: layout.tracks[layout.sidings[siding].track].end,
    },
  ]
  flights[0].begin_at_crest(layout.settings)
  chart(edit flights, routes_of(layout), layout.settings)

  for tick in 0..=flights[0].last_tick() {
    yard.run_until(tick)
    expect flights[0].position_at(tick) == yard.runs[0].front
  }

  // The worst roller stalls, and that's left to the events.
  expect flights[0].comes_to_rest == (friction != "30") and yard.is_finished() == (friction != "30")
}

test "flights don't go where a wagon could pass two things in a tick" {
  hill = "track hill length 400 fall 50 to a\nsiding a length"
  expect routes_of(plan.parse("{hill} 900 fall 5 brake 100"))[0].size == 2
  expect routes_of(plan.parse("{hill} 200000 fall 200"))[0].is_empty()
  expect routes_of(plan.parse("siding a length 900 fall 5 brake 100"))[0].is_empty()
}
