import random
import ./model { outcome_of, rough_yard }
import ./plain_report
import ./wagons { Wagons }
import ./yard { Yard }

fn check_against_plain(take yard: Yard) {
  yard.run_to_end()
  sorted = Train { wagons: Wagons.of(yard.wagons), names: yard.names }
  result = outcome_of(yard)
  columns = Columns(yard.plan, sorted, result)
  var lines = copy columns.heading.bytes
  for batch in 0..sorted.names.batch_count() {
    lines.append(wagon_rows(columns, sorted, result, batch))
  }

  brief = ending(yard.plan, sorted, result)
  expect brief == plain_report.text(yard, is_brief: true)
  expect "{lines.utf8_lossy()}\n{brief}" == plain_report.text(yard, is_brief: false)
}

test "a rough yard's report is the plain one" (seed: Int, wagon_count: u8) {
  check_against_plain(rough_yard(seed, wagon_count % 40))
}

test "names of any width line up, and only those that are shown count" (seed: Int) {
  layout = plan.parse("""
    track hill length 400 fall 50 to 石炭の側線です fan
    track fan length 300 fall 5 to o a-siding-that-no-wagon-is-meant-for
    siding 石炭の側線です length 600 fall 5 brake 100
    siding o length 600 fall 5
    siding a-siding-that-no-wagon-is-meant-for length 600 fall 5
    """)
  var rng = random.new(seed), list = ""
  for number in 0..rng.below(12) {
    stem = ["x", "é", "e\u{301}", "貨", "🚃"][rng.below(5)].repeat(rng.below(20))
    siding = ["石炭の側線です", "o"][rng.below(2)]
    list.add("{stem}{number} to {siding} length 100 friction {rng.below(30)}\n")
  }

  check_against_plain(Yard(layout, train.parse(list, layout)))
}

test "a wagon is named against one in an earlier batch" {
  set_time_limit(120s)
  layout = plan.parse("engine 1\nsiding a length 1000 fall 20")
  check_against_plain(Yard(layout, train.make_up(2100, 1, layout)))

  list = "{"x".repeat(70_000)} to a length 90 friction 5\ny to a length 90 friction 5"
  check_against_plain(Yard(layout, train.parse(list, layout)))
}

test "the column of speeds widens for a fifth digit" {
  layout = plan.parse("siding a length 100000 fall 200")
  check_against_plain(Yard(layout, train.make_up(2, 1, layout)))
}
