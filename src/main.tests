// These tests run the real main on a simulated machine. Those here are of the report, the command
// line and watching a run. The other main_*.tests each have a subject, and use these helpers.
import server/scenarios { CommandResult, run_command, start_command, write_file }
import ./fixtures { three_sidings }

const short_fork = """
  track hill length 400 fall 50 to lead
  track lead length 300 fall 5 to coal oil
  siding coal length 300 fall 5
  siding oil length 600 fall 5
  """

const four_wagons = """
  hopper to coal length 100 friction 5
  tank to oil length 100 friction 40
  long to coal length 200 friction 5
  last to coal length 300 friction 5
  """

// The machine has those two as the files "plan" and "wagons".
pub fn with_tool(scene: fn()) {
  scenarios.run(
    main,
    autostart: false,
    files: [("plan", short_fork), ("wagons", four_wagons)],
    scene,
  )
}

// Runs a list, and checks all that is printed.
pub fn check_report(plan_text: Str, options: Str, list: Str, report: Str) {
  with_tool(() => {
    write_file("yard", plan_text)
    write_file("day", list)
    expect run_command("yard day {options}") == CommandResult { stdout: "{report}\n" }
  })
}

test "the report has each wagon, siding and stray" with scenarios {
  with_tool(() => {
    expected = """
      wagon   for   went to  mm/s  against      friction  measured  notes
      hopper  coal  coal      597  buffer stop       5.0         -  hard
      tank    oil   oil        30  buffer stop      40.0         -  stalled
      long    coal  oil       567  tank              5.0         -  stray, hard, on the move, stalled
      last    coal  -           -  -                 5.0         -  waiting

      siding  standing  drawn off
      coal           1          0
      oil            2          0

      Strays:
        long went to oil, not coal: no gap to throw the switch on lead

      4 wagons in 0:23.5: 2 sorted, 1 astray, 1 waiting.
      Couplings: 30 to 597 mm/s, median 567; 2 hard (over 100), 2 stalled.
      Pushing is paused: coal has no room, and the plan has no engine to empty it.

      """
    expect run_command("plan wagons") == CommandResult { stdout: expected }
  })
}

test "the report has the measured friction, and says when a stray was blocked" with scenarios {
  with_tool(() => {
    write_file(
      "braked",
      short_fork.replace("oil length 600 fall 5", "oil length 900 fall 5 brake 200"),
    )
    write_file("one", "tank to oil length 100 friction 6.5")
    row = run_command("braked one").stdout.lines()[1].words().list()
    expect row[6..] == ["6.5", "6.5"]

    write_file("two", "hopper to coal length 300 friction 5\ntank to oil length 100 friction 5")
    expect run_command("plan two --push 2000").stdout
      .contains("  tank went to coal, not oil: wagons from coal stood in its way\n")
  })
}

test "strays are listed with their causes, and one that has no room makes a pause" with scenarios {
  check_report(
    three_sidings.trim_prefix("engine 2\n"),
    "--push 250",
    """
      a to milk length 100 friction 6
      b to oil length 100 friction 8
      c to milk length 110 friction 8
      d to oil length 120 friction 6
      e to milk length 90 friction 6
      f to oil length 110 friction 8
      g to oil length 90 friction 8
      h to coal length 100 friction 5
      """,
    """
      wagon  for   went to  mm/s  against      friction  measured  notes
      a      milk  milk      281  buffer stop       6.0       6.0  hard
      b      oil   milk      287  a                 8.0      44.6  stray, hard, on the move
      c      milk  milk       61  b                 8.0       8.0  on the move
      d      oil   milk      292  c                 6.0      64.8  stray, hard, on the move
      e      milk  milk      237  d                 6.0      97.6  hard, on the move
      f      oil   milk      205  e                 8.0       8.0  stray, hard, on the move
      g      oil   milk      463  f                 8.0       8.0  stray, hard
      h      coal  milk      459  g                 5.0       5.0  stray, hard

      siding  standing  drawn off
      coal           0          0
      oil            0          0
      milk           8          0

      Strays:
        b went to milk, not oil: no gap to throw the switch on inner
        d went to milk, not oil: no gap to throw the switch on inner
        f went to milk, not oil: no gap to throw the switch on inner
        g went to milk, not oil: wagons from milk stood in its way
        h went to milk, not coal: no gap to throw the switch on lead

      8 wagons in 0:05.3: 3 sorted, 5 astray, 0 waiting.
      Couplings: 61 to 463 mm/s, median 287; 7 hard (over 100), 0 stalled.
      Pushing paused 1 time, for 0:00.2 in all.
      """,
  )
}

test "an empty train is sorted at once" with scenarios {
  with_tool(() => {
    expect run_command("plan --random 0").stdout
      .ends_with("No strays.\n\n0 wagons in 0:00.0: 0 sorted, 0 astray, 0 waiting.\n")
  })
}

test "with an engine, a pause ends" with scenarios {
  with_tool(() => {
    write_file("busy", "engine 10\n{short_fork}")
    report = run_command("busy wagons").stdout
    expect report.contains("coal           1          1\n") and report.contains(" 0 waiting.")
    expect report.ends_with("Pushing paused 1 time, for 0:25.5 in all.\n")
  })
}

test "--brief leaves out the wagons, and --push changes the speed" with scenarios {
  with_tool(() => {
    expect run_command("plan wagons --brief").stdout.starts_with("siding ")
    expect run_command("plan --random 2 --push 10").stdout.contains("2 sorted, 0 astray")
  })
}

test "a wrong command line or a missing file exits with 2" with scenarios {
  with_tool(() => {
    expect run_command("plan x")
      == CommandResult { exit_code: 2, stderr: "hump: \"x\": no such file or folder\n" }
    for arguments in ["plan", "plan wagons --random 3", "plan wagons --push 0"] {
      expect run_command(arguments).exit_code == 2
    }
  })
}

test "--at shows one frame, or the last if the run is over by then" with scenarios {
  with_tool(() => {
    expect run_command("plan wagons --at 2.5s").stdout
      .ends_with("0:02.5   2 of 4 pushed   0 astray   next: long to coal\n")
    expect run_command("plan wagons --at 1h").stdout
      .ends_with("0:23.5   3 of 4 pushed   1 astray   paused: no room in coal\n")
  })
}

test "watching a run doesn't change its report" with scenarios {
  with_tool(() => {
    report = run_command("plan wagons").stdout
    played = run_command("plan wagons --play --speed 20").stdout
    expect played.ends_with("\n\n{report}") and not played.contains("\u{1b}")

    // That's 23.5 s, with a frame at the start and then one for each 0.8 s.
    expect played.count(" pushed ") == 31
    expect run_command("plan wagons --play --speed 20 --at 20s").stdout.count(" pushed ") == 6
  })
}

test "on a terminal, each frame is drawn over the last" with scenarios {
  with_tool(() => {
    process = start_command("plan wagons --play --speed 100", has_terminal: true)
    expect process.wait_for_exit(1m) == 0
    expect process.terminal_output().count("\u{1b}[9F") == 6
  })
}
