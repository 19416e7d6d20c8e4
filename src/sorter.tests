// Spoils a sorter as a bug might, to see that its checks stop it.
import runtime
import sim
import tasks
import ./fixtures { fork }
import ./train

const three_wagons = """
  one to a length 100 friction 5
  two to b length 100 friction 5
  three to b length 100 friction 5
  """

// The message of the panic that ends `work`, or else its kind.
fn stop_in(work: concurrent fn()) -> Text {
  sim.allow_panics(1)
  tasks.isolated(work) catch _ {
    stop = runtime.last_stop() else panic("it was stopped")
    return if stop.message.is_empty() { stop.kind } else { stop.message }
  }

  "none"
}

type Slip =
  | thrown_without_clearance
  | jumped_the_queue
  | stopped_too_soon
  | passed_through
  | stopped_twice
  | strayed_with_a_clearance
  | held_for_ever

fn Sorter.make(edit self, slip: Slip) {
  match slip {
    :thrown_without_clearance => @link_of(1, 0).clearance = Clearance.none_yet()
    :jumped_the_queue => @link_of(2, 0).before = 0
    :stopped_too_soon => @cars[2].cut.course.at = @cars[1].cut.course.at - 1
    :passed_through => @cars[2].cut.course.position += 1
    :stopped_twice => @stand(0)
    :strayed_with_a_clearance => @reroute(1, 1, 2)
    :held_for_ever => @find_stiff(2, @now)
  }
}

fn stop_after(slip: Slip) -> Text {
  stop_in(() => {
    yard = plan.parse(fork) catch _ { panic("it's a plan") }
    wagons = (train.parse(three_wagons, yard) catch _ { panic("it's a train") }).wagons
    layout = Layout(yard, wagons, 0)
    var sorter = Sorter(yard, layout, wagons, Rest.at_start(2))
    sorter.run_until_still()
    sorter.make(slip)
    sorter.end_burst()
  })
}

test stop_after {
  :thrown_without_clearance => "a switch isn't thrown without a clearance"
  :jumped_the_queue         => "wagons come to each switch and siding in order"
  :stopped_too_soon         => "wagons stop in order, each against the last"
  :passed_through           => "wagons stop in order, each against the last"
  :stopped_twice            => "Requires"
  :strayed_with_a_clearance => "a wagon strays only if its switch couldn't be thrown"
  :held_for_ever            => "every hold ends as its stiff wagon stops"
}

test "a wagon that beats the top speed stops the run, whether it's on a flight or in a cut" {
  has_flights = each(true, false)
  message = stop_in(() => {
    yard = plan.parse(fork) catch _ { panic("it's a plan") }
    wagons = (train.parse(three_wagons, yard) catch _ { panic("it's a train") }).wagons
    var layout = Layout(yard, wagons, 0)
    for edit route in layout.routes {
      if has_flights { route[0].pull *= 2 } else { route.clear() }
    }

    if not has_flights { layout.sections[0].pull *= 2 }
    _ = run_shift(yard, layout, wagons, Rest.at_start(2), 3)
  })

  expect message
    == "a wagon is faster than its track's top speed, so it could reach a moving switch"
}
