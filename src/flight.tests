import ./fixtures { club, yard_of }

// Returns whether the flight comes to rest.
fn check_flight(plan_text: Str, friction: Str) -> Bool {
  var yard = yard_of(plan_text, "oil:{friction}")
  layout = copy yard.plan
  siding = Int(yard.wagons[0].destination)
  var flights: List<Flight> = [
    Flight {
      siding,
      friction: yard.wagons[0].friction,
      resting_place: layout.tracks[layout.sidings[siding].track].end,
    },
  ]
  flights[0].begin_at_crest(layout.settings)
  chart(edit flights, routes_of(layout), layout.settings)

  for tick in 0..=flights[0].last_tick() {
    yard.run_until(tick)
    expect flights[0].position_at(tick) == yard.runs[0].front
  }

  expect yard.is_finished() == flights[0].comes_to_rest
  flights[0].comes_to_rest
}

test "a flight is where a lone wagon is, in every tick" {
  set_time_limit(120s)
  friction = each("0", "4", "6", "9", "30")

  // The worst roller stalls, and that's left to the events.
  expect check_flight(club, friction) == (friction != "30")
}

test "a flight goes on through a brake that closes late" {
  set_time_limit(120s)
  long_brake = """
    track hill length 450 fall 55 to lead
    track lead length 800 fall 30 brake 600 to oil
    siding oil length 1500 fall 2
    """
  expect check_flight(long_brake, each("4", "6", "8"))
}

test "flights don't go where a wagon could pass two things in a tick" {
  hill = "track hill length 400 fall 50 to a\nsiding a length"
  expect routes_of(plan.parse("{hill} 900 fall 5 brake 100"))[0].size == 2
  expect routes_of(plan.parse("{hill} 200000 fall 200"))[0].is_empty()
  expect routes_of(plan.parse("siding a length 900 fall 5 brake 100"))[0].is_empty()
}
