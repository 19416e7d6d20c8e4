fn two_sidings() -> Plan {
  plan.parse("""
    track hill length 500 fall 40 to coal oil
    siding coal length 800 fall 3
    siding oil length 100 fall 3
    """)
}

fn mistake_in(text: Str) -> Text {
  _ = parse(text, two_sidings()) catch e { return "{e.line else 0}: {e.message}" }
  "none"
}

test "wagons are read in order" {
  text = "# today\ntank to oil length 100 friction 6.5\r\n\nhopper to coal length 90 friction 0"
  train = parse(text, two_sidings())
  expect train.names.get(0) == "tank" and train.names.get(1) == "hopper"
  expect train.wagons == [
    Wagon { destination: 1, length_mm: 100, friction: 637 },
    Wagon { destination: 0, length_mm: 90, friction: 0 },
  ]
}

test "a mistake is reported with its line" {
  tank = "tank to oil length 100 friction 5"
  expect mistake_in("") == "none"
  expect mistake_in("{tank}\n{tank}") == "2: there's already a wagon 'tank'"
  expect mistake_in("van to hill length 90 friction 5") == "1: the plan has no siding 'hill'"
  expect mistake_in("van to oil length 101 friction 5")
    == "1: 'van' is longer than the 100 mm of room in 'oil'"
  expect mistake_in("van oil") == "1: expected 'to', but found 'oil'"
}

test "made-up wagons fit their sidings, and the seed repeats them" (seed: Int) {
  yard = two_sidings()
  wagons = make_up(20, seed, yard).wagons
  expect wagons.size == 20 and wagons == make_up(20, seed, yard).wagons
  expect wagons.all(wagon => wagon.length() <= yard.sidings[wagon.destination].room)
}
