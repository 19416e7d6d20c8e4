import random
import ./generated_yards { pushing_again, rough_stiff_yard, rough_yard }
import ./plain_outcome { outcome_of }
import ./plain_report
import ./wagons { Wagons }
import ./yard { Yard }

fn check_against_plain(take yard: Yard) {
  sorted = Train { wagons: Wagons.of(yard.wagons), names: yard.names }
  yard.run_to_end()
  result = outcome_of(yard)
  columns = Columns(yard.plan, sorted, result)
  var lines = copy columns.heading.bytes
  for batch in 0..sorted.names.batch_count() {
    lines.append(wagon_rows(columns, sorted, result, batch))
  }

  var brief = "{siding_table(yard.plan, result)}\n{strays_heading(result)}\n"
  for batch in 0..result.strays.size.ceil_div(stray_batch) {
    brief.add(stray_lines(yard.plan, sorted, result, batch))
  }

  brief.add("\n{summary(yard.plan, sorted, result)}")
  expect brief == plain_report.text(yard, is_brief: true)
  expect "{lines.utf8_lossy()}\n{brief}" == plain_report.text(yard, is_brief: false)
}

test "a rough yard's report is the plain one" (seed: Int, wagon_count: u8) {
  check_against_plain(rough_yard(seed, wagon_count % 40))
}

test "names of any width line up, and only those that are shown count" (seed: Int) {
  layout = plan.parse("""
    track hill length 400 fall 50 to 石炭の側線です fan
    track fan length 300 fall 5 to o a-siding-that-no-wagon-is-meant-for
    siding 石炭の側線です length 600 fall 5 brake 100
    siding o length 600 fall 5
    siding a-siding-that-no-wagon-is-meant-for length 600 fall 5
    """)
  var rng = random.new(seed), list = ""
  for number in 0..rng.below(12) {
    stem = ["x", "é", "e\u{301}", "貨", "🚃"][rng.below(5)].repeat(rng.below(20))
    siding = ["石炭の側線です", "o"][rng.below(2)]
    list.add("{stem}{number} to {siding} length 100 friction {rng.below(30)}\n")
  }

  check_against_plain(Yard(layout, train.parse(list, layout)))
}

test "a wagon is named against one in an earlier batch" {
  set_time_limit(120s)
  layout = plan.parse("engine 1\nsiding a length 1000 fall 20")
  check_against_plain(Yard(layout, train.make_up(2100, 1, layout)))

  list = "{"x".repeat(70_000)} to a length 90 friction 5\ny to a length 90 friction 5"
  check_against_plain(Yard(layout, train.parse(list, layout)))
}

test "the column of speeds widens for a fifth digit" {
  layout = plan.parse("siding a length 100000 fall 200")
  check_against_plain(Yard(layout, train.make_up(2, 1, layout)))
}

test "the report on a rough yard's passes is the plain one" (seed: Int, wagon_count: u8) {
  set_time_limit(120s)
  check_against_plain(pushing_again(seed, each => rough_yard(each, wagon_count % 40)))
}

test "a wagon that's pushed again is named against one in a later batch" {
  set_time_limit(120s)
  layout = plan.parse("""
    push 500
    engine 1
    track hill length 400 fall 50 to lead
    track lead length 300 fall 5 to a b
    siding a length 300 fall 5
    siding b length 600 fall 5
    """)
  list = """
    first to a length 100 friction 5
    stray to b length 100 friction 5
    {"x".repeat(70_000)} to a length 300 friction 5
    full to a length 300 friction 5
    the-last-of-them-all to b length 300 friction 5
    """
  var yard = Yard(layout, train.parse(list, layout), pushes_again: true)
  check_against_plain(yard)
  yard.run_to_end()
  expect yard.place_in_list(5) == 1 and yard.runs[5].coupling?.against == 4
}

test "a speed that only an earlier trip had doesn't widen its column" {
  layout = plan.parse("""
    push 2000
    engine 1
    track hill length 400 fall 0 to fan b
    track fan length 9000 fall 0 to a steep
    siding a length 300 fall 0
    siding steep length 100000 fall 200
    siding b length 300 fall 0
    """)
  list = "first to a length 100 friction 0\nstray to b length 100 friction 5"
  var yard = Yard(layout, train.parse(list, layout), pushes_again: true)
  check_against_plain(yard)
  yard.run_to_end()
  expect outcome_of(yard).arrivals.at(1).mm_per_second >= 10_000 and yard.is_stray(1)
}

test "the report on stiff wagons is the plain one, with passes or without" (seed: Int, count: u8) {
  set_time_limit(120s)
  check_against_plain(rough_stiff_yard(seed, count % 40))
  check_against_plain(pushing_again(seed, each => rough_stiff_yard(each, count % 40)))
}
