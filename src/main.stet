// hump PLAN [WAGONS]
//
// Sorts wagons over a model railway's hill, and reports where they went and how hard they coupled.
import cli
import cores
import io
import system
import ./controller
import ./flight
import ./lines { Mistake }
import ./plan { Plan, fastest_mm_per_second, slowest_mm_per_second }
import ./player
import ./report
import ./sorter
import ./sorting { Tuning }
import ./timetable
import ./train { Train }
import ./yard { Yard }

// Only these ask the controller about a brake, and each is proved not to pass on a true friction.
claim never uses controller.measure except [
  yard.Yard.ask_controller,
  sorter.Car.ask_controller,
  flight.Flight.pass_sensors,
]

claim never uses controller.time_brake except [yard.Yard.ask_controller, sorter.Car.ask_controller]

claim never uses controller.time_brake_quickly except [
  flight.Flight.time_brake,
  timetable.Timetable.look_up,
]

type PushSpeed = Int where slowest_mm_per_second <= it <= fastest_mm_per_second
type PlaySpeed = Int where 1 <= it <= 10_000

// A run is held in memory, so a mistyped count mustn't fill it.
type WagonCount = Int where 0 <= it <= 1_000_000

// Sorts wagons over a hill, and reports their coupling speeds and any strays.
data Options {
  plan: cli.File,        // the track plan
  wagons: cli.File?,     // the wagons, in the order that they're pushed
  random: WagonCount?,   // make up N wagons instead
  seed: Int = 1,         // for --random
  push: PushSpeed?,      // push at N mm/s, whatever the plan says
  again: Bool,           // push the strays again, in passes, until none is left
  brief: Bool,           // leave out the line for each wagon
  play: Bool,            // animate the run, and then report
  speed: PlaySpeed = 1,  // play at N times real time
  at: Duration?,         // draw the yard at a time such as 12s, or with --play start there
} where (wagons is none) != (random is none), "give either WAGONS or --random"

Options is cli.Cli { plan as "PLAN", wagons as "WAGONS" }

data BadFile { message: Text }
data NoEngine {}

fn bad_file(file: cli.File, mistake: Mistake) -> BadFile {
  line = if mistake.line is some(number) { ":{number}" } else { "" }
  BadFile { message: "{file.text()}{line}: {mistake.message}" }
}

fn load(options: Options) -> (Plan, Train) {
  plan_text = io.read_text(options.plan.path())
  layout = plan.parse(plan_text, options.push) catch e { fail bad_file(options.plan, e) }
  if options.again and layout.settings.engine_ticks is none { fail NoEngine {} }
  if options.random is some(count) {
    made_up = train.make_up(count, options.seed, layout)
    return (layout, made_up)
  }

  file = options.wagons else panic("Options has either wagons or a count")
  listed = train.read(file.path(), layout) catch Mistake(e) { fail bad_file(file, e) }
  (layout, listed)
}

fn show(layout: Plan, train: Train, options: Options) {
  if options.play or options.at is not none {
    var yard = Yard(layout, train, pushes_again: options.again)
    if options.at is some(time) { yard.run_until(time.ms()) }
    if not options.play { return player.show_still(yard) }
    player.play(edit yard, options.speed)
  }

  tuning = Tuning { cores: cores.count() }
  outcome = if options.again {
    sorting.sort_in_passes(layout, train.wagons, options.brief, tuning)
  } else {
    sorting.sort(layout, train.wagons, options.brief, tuning)
  }

  report.print(layout, train, outcome, options.brief)
}

fn main() -> u8 {
  options = cli.read<Options>("hump") catch e { return cli.report(e) }
  (layout, wagons) = load(options) catch e {
    return match e {
      BadFile(bad) => io.report(1, "hump: {system.unquoted_line(bad.message)}")
      NoEngine(_) => io.report(2, "hump: --again needs an engine, and the plan has none")
      io.Error(reason) => io.report(2, "hump: {reason}")
    }
  }

  show(layout, wagons, options) catch e {
    return io.report(3, "hump: the output is incomplete: {e}")
  }

  0
}
