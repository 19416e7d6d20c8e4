// These tests run the real main on a simulated machine.
import server/scenarios { CommandResult, run_command, start_command, write_file }

const fork = """
  track hill length 400 fall 50 to lead
  track lead length 300 fall 5 to coal oil
  siding coal length 300 fall 5
  siding oil length 600 fall 5
  """

const four_wagons = """
  hopper to coal length 100 friction 5
  tank to oil length 100 friction 40
  long to coal length 200 friction 5
  last to coal length 300 friction 5
  """

fn with_tool(scene: fn()) {
  scenarios.run(main, autostart: false, files: [("plan", fork), ("wagons", four_wagons)], scene)
}

test "the report has each wagon, siding and stray" with scenarios {
  with_tool(() => {
    expected = """
      wagon   for   went to  mm/s  against      friction  measured  notes
      hopper  coal  coal      597  buffer stop       5.0         -  hard
      tank    oil   oil        30  buffer stop      40.0         -  stalled
      long    coal  oil       567  tank              5.0         -  stray, hard, on the move, stalled
      last    coal  -           -  -                 5.0         -  waiting

      siding  standing  drawn off
      coal           1          0
      oil            2          0

      Strays:
        long went to oil, not coal: no gap to throw the switch on lead

      4 wagons in 0:23.5: 2 sorted, 1 astray, 1 waiting.
      Couplings: 30 to 597 mm/s, median 567; 2 hard (over 100), 2 stalled.
      Pushing is paused: coal has no room, and the plan has no engine to empty it.

      """
    expect run_command("plan wagons") == CommandResult { stdout: expected }
  })
}

test "--brief leaves out the wagons, and --push changes the speed" with scenarios {
  with_tool(() => {
    expect run_command("plan wagons --brief").stdout.starts_with("siding ")
    expect run_command("plan --random 2 --push 10").stdout.contains("2 sorted, 0 astray")
  })
}

test "with an engine, a pause ends" with scenarios {
  with_tool(() => {
    write_file("busy", "engine 10\n{fork}")
    report = run_command("busy wagons").stdout
    expect report.contains("coal           1          1\n") and report.contains(" 0 waiting.")
    expect report.ends_with("Pushing paused 1 time, for 0:25.5 in all.\n")
  })
}

test "--at shows one frame, or the last if the run is over by then" with scenarios {
  with_tool(() => {
    expect run_command("plan wagons --at 2.5s").stdout
      .ends_with("0:02.5   2 of 4 pushed   0 astray   next: long to coal\n")
    expect run_command("plan wagons --at 1h").stdout
      .ends_with("0:23.5   3 of 4 pushed   1 astray   paused: no room in coal\n")
  })
}

test "watching a run doesn't change its report" with scenarios {
  with_tool(() => {
    report = run_command("plan wagons").stdout
    played = run_command("plan wagons --play --speed 20").stdout
    expect played.ends_with("\n\n{report}") and not played.contains("\u{1b}")

    // That's 23.5 s, with a frame at the start and then one for each 0.8 s.
    expect played.count(" pushed ") == 31
    expect run_command("plan wagons --play --speed 20 --at 20s").stdout.count(" pushed ") == 6
  })
}

test "on a terminal, each frame is drawn over the last" with scenarios {
  with_tool(() => {
    process = start_command("plan wagons --play --speed 100", has_terminal: true)
    expect process.wait_for_exit(1m) == 0
    expect process.terminal_output().count("\u{1b}[9F") == 6
  })
}

test "the report has the measured friction, and says when a stray was blocked" with scenarios {
  with_tool(() => {
    write_file("braked", fork.replace("oil length 600 fall 5", "oil length 900 fall 5 brake 200"))
    write_file("one", "tank to oil length 100 friction 6.5")
    row = run_command("braked one").stdout.lines()[1].words().list()
    expect row[6..] == ["6.5", "6.5"]

    write_file("two", "hopper to coal length 300 friction 5\ntank to oil length 100 friction 5")
    expect run_command("plan two --push 2000").stdout
      .contains("  tank went to coal, not oil: wagons from coal stood in its way\n")
  })
}

test "an empty train is sorted at once" with scenarios {
  with_tool(() => {
    expect run_command("plan --random 0").stdout
      .ends_with("No strays.\n\n0 wagons in 0:00.0: 0 sorted, 0 astray, 0 waiting.\n")
  })
}

test "a mistake in a file exits with 1, and names the place" with scenarios {
  with_tool(() => {
    write_file("bad", "\nvan to milk length 90 friction 5")
    write_file("empty", "")
    expect run_command("plan bad")
      == CommandResult { exit_code: 1, stderr: "hump: bad:2: the plan has no siding 'milk'\n" }
    expect run_command("empty wagons")
      == CommandResult { exit_code: 1, stderr: "hump: empty: the plan has no track\n" }
  })
}

test "a wrong command line or a missing file exits with 2" with scenarios {
  with_tool(() => {
    expect run_command("plan x")
      == CommandResult { exit_code: 2, stderr: "hump: \"x\": no such file or folder\n" }
    for arguments in ["plan", "plan wagons --random 3", "plan wagons --push 0"] {
      expect run_command(arguments).exit_code == 2
    }
  })
}

// This many lines are several pieces of the file.
fn long_list() -> Text {
  List.filled_by(7000, number => "van-{number} to oil length 100 friction 5.5\n").join("")
}

fn listed_names(report: Str) -> List<Text> {
  report.cut_text("\n\n").0.lines()[1..].map(line => "{line.cut(' ').0}")
}

test "a long list is read whole and in order, wherever its lines fall" with scenarios {
  set_time_limit(120s)
  with_tool(() => {
    // These put a line's start just before, at and just after the start of a piece, and a whole
    // piece inside a line.
    comment = "#".repeat(each(65_531, 65_532, 65_533, 200_000))
    write_file("long", "\u{feff}{comment}\n{long_list()}last to coal length 20 friction 0")
    expect listed_names(run_command("plan long").stdout)
      == List.filled_by(7000, number => "van-{number}") + ["last"]
  })
}

test "a mistake far down a long list is found" with scenarios {
  set_time_limit(120s)
  with_tool(() => {
    write_file("twice", "{long_list()}van-3 to coal length 20 friction 0\nnonsense")
    expect run_command("plan twice") == CommandResult {
      exit_code: 1,
      stderr: "hump: twice:7001: there's already a wagon 'van-3'\n",
    }

    write_file("repeat", "{long_list()}van-3  to coal length 20 friction 0 # again")
    expect run_command("plan repeat").stderr.ends_with(":7001: there's already a wagon 'van-3'\n")

    write_file("binary", concat([long_list(), "# ", [u8(0xff)]]))
    expect run_command("plan binary").exit_code == 2
  })
}
