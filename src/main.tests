// These tests run the real main on a simulated machine.
import server/scenarios { CommandResult, run_command, start_command, write_file }
import ./fixtures { club }

const short_fork = """
  track hill length 400 fall 50 to lead
  track lead length 300 fall 5 to coal oil
  siding coal length 300 fall 5
  siding oil length 600 fall 5
  """

const four_wagons = """
  hopper to coal length 100 friction 5
  tank to oil length 100 friction 40
  long to coal length 200 friction 5
  last to coal length 300 friction 5
  """

fn with_tool(scene: fn()) {
  scenarios.run(
    main,
    autostart: false,
    files: [("plan", short_fork), ("wagons", four_wagons)],
    scene,
  )
}

test "the report has each wagon, siding and stray" with scenarios {
  with_tool(() => {
    expected = """
      wagon   for   went to  mm/s  against      friction  measured  notes
      hopper  coal  coal      597  buffer stop       5.0         -  hard
      tank    oil   oil        30  buffer stop      40.0         -  stalled
      long    coal  oil       567  tank              5.0         -  stray, hard, on the move, stalled
      last    coal  -           -  -                 5.0         -  waiting

      siding  standing  drawn off
      coal           1          0
      oil            2          0

      Strays:
        long went to oil, not coal: no gap to throw the switch on lead

      4 wagons in 0:23.5: 2 sorted, 1 astray, 1 waiting.
      Couplings: 30 to 597 mm/s, median 567; 2 hard (over 100), 2 stalled.
      Pushing is paused: coal has no room, and the plan has no engine to empty it.

      """
    expect run_command("plan wagons") == CommandResult { stdout: expected }
  })
}

test "--brief leaves out the wagons, and --push changes the speed" with scenarios {
  with_tool(() => {
    expect run_command("plan wagons --brief").stdout.starts_with("siding ")
    expect run_command("plan --random 2 --push 10").stdout.contains("2 sorted, 0 astray")
  })
}

test "with an engine, a pause ends" with scenarios {
  with_tool(() => {
    write_file("busy", "engine 10\n{short_fork}")
    report = run_command("busy wagons").stdout
    expect report.contains("coal           1          1\n") and report.contains(" 0 waiting.")
    expect report.ends_with("Pushing paused 1 time, for 0:25.5 in all.\n")
  })
}

test "--at shows one frame, or the last if the run is over by then" with scenarios {
  with_tool(() => {
    expect run_command("plan wagons --at 2.5s").stdout
      .ends_with("0:02.5   2 of 4 pushed   0 astray   next: long to coal\n")
    expect run_command("plan wagons --at 1h").stdout
      .ends_with("0:23.5   3 of 4 pushed   1 astray   paused: no room in coal\n")
  })
}

test "watching a run doesn't change its report" with scenarios {
  with_tool(() => {
    report = run_command("plan wagons").stdout
    played = run_command("plan wagons --play --speed 20").stdout
    expect played.ends_with("\n\n{report}") and not played.contains("\u{1b}")

    // That's 23.5 s, with a frame at the start and then one for each 0.8 s.
    expect played.count(" pushed ") == 31
    expect run_command("plan wagons --play --speed 20 --at 20s").stdout.count(" pushed ") == 6
  })
}

test "on a terminal, each frame is drawn over the last" with scenarios {
  with_tool(() => {
    process = start_command("plan wagons --play --speed 100", has_terminal: true)
    expect process.wait_for_exit(1m) == 0
    expect process.terminal_output().count("\u{1b}[9F") == 6
  })
}

test "the report has the measured friction, and says when a stray was blocked" with scenarios {
  with_tool(() => {
    write_file(
      "braked",
      short_fork.replace("oil length 600 fall 5", "oil length 900 fall 5 brake 200"),
    )
    write_file("one", "tank to oil length 100 friction 6.5")
    row = run_command("braked one").stdout.lines()[1].words().list()
    expect row[6..] == ["6.5", "6.5"]

    write_file("two", "hopper to coal length 300 friction 5\ntank to oil length 100 friction 5")
    expect run_command("plan two --push 2000").stdout
      .contains("  tank went to coal, not oil: wagons from coal stood in its way\n")
  })
}

test "an empty train is sorted at once" with scenarios {
  with_tool(() => {
    expect run_command("plan --random 0").stdout
      .ends_with("No strays.\n\n0 wagons in 0:00.0: 0 sorted, 0 astray, 0 waiting.\n")
  })
}

test "a mistake in a file exits with 1, and names the place" with scenarios {
  with_tool(() => {
    write_file("bad", "\nvan to milk length 90 friction 5")
    write_file("empty", "")
    expect run_command("plan bad")
      == CommandResult { exit_code: 1, stderr: "hump: bad:2: the plan has no siding 'milk'\n" }
    expect run_command("empty wagons")
      == CommandResult { exit_code: 1, stderr: "hump: empty: the plan has no track\n" }
  })
}

test "a wrong command line or a missing file exits with 2" with scenarios {
  with_tool(() => {
    expect run_command("plan x")
      == CommandResult { exit_code: 2, stderr: "hump: \"x\": no such file or folder\n" }
    for arguments in ["plan", "plan wagons --random 3", "plan wagons --push 0"] {
      expect run_command(arguments).exit_code == 2
    }
  })
}

// This many lines are several pieces of the file.
fn long_list() -> Text {
  List.filled_by(7000, number => "van-{number} to oil length 100 friction 5.5\n").join("")
}

fn listed_names(report: Str) -> List<Text> {
  report.cut_text("\n\n").0.lines()[1..].map(line => "{line.cut(' ').0}")
}

test "a long list is read whole and in order, wherever its lines fall" with scenarios {
  set_time_limit(120s)
  with_tool(() => {
    // These put a line's start just before, at and just after the start of a piece, and a whole
    // piece inside a line.
    comment = "#".repeat(each(65_531, 65_532, 65_533, 200_000))
    write_file("long", "\u{feff}{comment}\n{long_list()}last to coal length 20 friction 0")
    expect listed_names(run_command("plan long").stdout)
      == List.filled_by(7000, number => "van-{number}") + ["last"]
  })
}

test "a mistake far down a long list is found" with scenarios {
  set_time_limit(120s)
  with_tool(() => {
    write_file("twice", "{long_list()}van-3 to coal length 20 friction 0\nnonsense")
    expect run_command("plan twice") == CommandResult {
      exit_code: 1,
      stderr: "hump: twice:7001: there's already a wagon 'van-3'\n",
    }

    write_file("repeat", "{long_list()}van-3  to coal length 20 friction 0 # again")
    expect run_command("plan repeat").stderr.ends_with(":7001: there's already a wagon 'van-3'\n")

    write_file("binary", concat([long_list(), "# ", [u8(0xff)]]))
    expect run_command("plan binary").exit_code == 2
  })
}

const three_sidings = """
  engine 2
  track hill length 450 fall 55 to lead
  track lead length 480 fall 10 brake 150 to coal inner
  track inner length 260 fall 6 to oil milk
  siding coal length 620 fall 3 brake 150
  siding oil length 620 fall 3 brake 150
  siding milk length 620 fall 3 brake 150
  """

// Runs a list, and checks all that is printed.
fn check_report(plan_text: Str, options: Str, list: Str, report: Str) {
  with_tool(() => {
    write_file("yard", plan_text)
    write_file("day", list)
    expect run_command("yard day {options}") == CommandResult { stdout: "{report}\n" }
  })
}

fn check_again(plan_text: Str, options: Str, list: Str, report: Str) {
  check_report(plan_text, "--again {options}", list, report)
}

test "--again fetches a stray, and pushes it to its own siding" with scenarios {
  check_again(
    club,
    "",
    """
      a to timber length 100 friction 7
      b to oil length 90 friction 22
      c to timber length 90 friction 5
      d to coal length 100 friction 4
      """,
    """
      wagon  for     went to  mm/s  against      friction  measured  notes
      a      timber  timber     45  buffer stop       7.0       7.0
      b      oil     oil        30  buffer stop      22.0      12.2  stalled
      c      timber  timber     46  a                 5.0       5.0  pass 2
      d      coal    coal       51  buffer stop       4.0       4.0

      siding  standing  drawn off
      coal           1          0
      timber         2          0
      oil            1          0
      steel          0          0
      milk           0          0
      grain          0          0

      Strays, all pushed again:
        pass 1: c went to oil, not timber: no gap to throw the switch on inner

      4 wagons in 1:03.3: 4 sorted, 0 astray, 0 waiting.
      Couplings: 30 to 436 mm/s, median 46; 1 hard (over 100), 2 stalled.
      Wagons in each pass: 4, 1.
      """,
  )
}

test "a stray may stray again, and --brief leaves out only the wagons' lines" with scenarios {
  check_again(
    three_sidings,
    "--push 250 --brief",
    """
      a to milk length 100 friction 7
      b to coal length 120 friction 4
      c to oil length 120 friction 4
      """,
    """
      siding  standing  drawn off
      coal           1          0
      oil            1          0
      milk           1          0

      Strays, all pushed again:
        pass 1: b went to milk, not coal: no gap to throw the switch on lead
        pass 1: c went to milk, not oil: no gap to throw the switch on inner
        pass 2: c went to coal, not oil: no gap to throw the switch on lead

      3 wagons in 0:21.5: 3 sorted, 0 astray, 0 waiting.
      Couplings: 48 to 337 mm/s, median 276; 5 hard (over 100), 0 stalled.
      Wagons in each pass: 3, 2, 1.
      """,
  )
}

test "a stray that's drawn off in a pause needs no visit, and isn't counted as drawn off"
    with scenarios {
  check_again(
    three_sidings,
    "--push 300",
    """
      a to oil length 120 friction 4
      b to oil length 120 friction 7
      c to milk length 90 friction 6
      d to oil length 120 friction 7
      """,
    """
      wagon  for   went to  mm/s  against      friction  measured  notes
      a      oil   oil       305  buffer stop       4.0       4.0  hard
      b      oil   oil       350  a                 7.0     103.6  hard, on the move
      c      milk  milk       49  buffer stop       6.0       6.0  pass 2
      d      oil   oil        52  buffer stop       7.0       7.0

      siding  standing  drawn off
      coal           0          0
      oil            1          2
      milk           1          0

      Strays, all pushed again:
        pass 1: c went to oil, not milk: no gap to throw the switch on inner

      4 wagons in 0:19.5: 4 sorted, 0 astray, 0 waiting.
      Couplings: 49 to 350 mm/s, median 185; 3 hard (over 100), 0 stalled.
      Pushing paused 1 time, for 0:05.2 in all.
      Wagons in each pass: 4, 1.
      """,
  )
}

test "the first wagon of a later pass may cause a pause" with scenarios {
  check_again(
    three_sidings,
    "--push 200",
    """
      a to oil length 120 friction 4
      b to milk length 90 friction 5
      c to oil length 120 friction 7
      d to oil length 120 friction 6
      """,
    """
      wagon  for   went to  mm/s  against      friction  measured  notes
      a      oil   oil        50  buffer stop       4.0       4.0
      b      milk  milk       30  buffer stop       5.0       5.0  stalled
      c      oil   oil        48  buffer stop       7.0       7.0  pass 2
      d      oil   oil        48  a                 6.0       6.0

      siding  standing  drawn off
      coal           0          0
      oil            1          2
      milk           1          0

      Strays, all pushed again:
        pass 1: c went to milk, not oil: no gap to throw the switch on inner

      4 wagons in 0:27.5: 4 sorted, 0 astray, 0 waiting.
      Couplings: 30 to 314 mm/s, median 48; 1 hard (over 100), 2 stalled.
      Pushing paused 2 times, for 0:03.9 in all.
      Wagons in each pass: 4, 1.
      """,
  )
}

test "strays are fetched from over the switches, and are still named as what others met"
    with scenarios {
  check_again(
    three_sidings,
    "--push 250",
    """
      a to milk length 100 friction 6
      b to oil length 100 friction 8
      c to milk length 110 friction 8
      d to oil length 120 friction 6
      e to milk length 90 friction 6
      f to oil length 110 friction 8
      g to oil length 90 friction 8
      """,
    """
      wagon  for   went to  mm/s  against      friction  measured  notes
      a      milk  milk      281  buffer stop       6.0       6.0  hard
      b      oil   oil        30  buffer stop       8.0       8.0  pass 2, stalled
      c      milk  milk       61  b                 8.0       8.0  on the move
      d      oil   oil       247  b                 6.0       6.0  pass 2, hard, on the move, stalled
      e      milk  milk      237  d                 6.0      97.6  hard, on the move
      f      oil   oil       438  d                 8.0      48.7  pass 2, hard, on the move, stalled
      g      oil   oil        50  buffer stop       8.0       8.0  pass 2

      siding  standing  drawn off
      coal           0          0
      oil            1          3
      milk           3          0

      Strays, all pushed again:
        pass 1: b went to milk, not oil: no gap to throw the switch on inner
        pass 1: d went to milk, not oil: no gap to throw the switch on inner
        pass 1: f went to milk, not oil: no gap to throw the switch on inner
        pass 1: g went to milk, not oil: wagons from milk stood in its way

      7 wagons in 0:23.7: 7 sorted, 0 astray, 0 waiting.
      Couplings: 30 to 463 mm/s, median 247; 8 hard (over 100), 3 stalled.
      Pushing paused 2 times, for 0:09.2 in all.
      Wagons in each pass: 7, 4.
      """,
  )
}

test "a wagon that's pushed again couples against one that's later in the list" with scenarios {
  check_again(
    three_sidings,
    "--push 200",
    """
      a to oil length 100 friction 6
      b to milk length 90 friction 8
      c to milk length 90 friction 4
      d to oil length 110 friction 8
      e to oil length 100 friction 5
      """,
    """
      wagon  for   went to  mm/s  against      friction  measured  notes
      a      oil   oil        85  buffer stop       6.0       6.0  stalled
      b      milk  milk       30  c                 8.0       8.0  pass 2, stalled
      c      milk  milk      229  buffer stop       4.0       4.0  hard
      d      oil   oil        51  e                 8.0       8.0  pass 3
      e      oil   oil       422  b                 5.0     108.1  hard, on the move

      siding  standing  drawn off
      coal           0          0
      oil            3          0
      milk           2          0

      Strays, all pushed again:
        pass 1: b went to oil, not milk: no gap to throw the switch on inner
        pass 1: d went to milk, not oil: no gap to throw the switch on inner
        pass 2: d went to milk, not oil: no gap to throw the switch on inner

      5 wagons in 0:31.4: 5 sorted, 0 astray, 0 waiting.
      Couplings: 30 to 422 mm/s, median 272; 5 hard (over 100), 4 stalled.
      Wagons in each pass: 5, 2, 1.
      """,
  )
}

test "with no strays, --again gives the usual report" with scenarios {
  check_again(
    three_sidings,
    "--push 50",
    """
      a to oil length 120 friction 4
      b to milk length 90 friction 5
      c to oil length 120 friction 7
      d to oil length 120 friction 6
      """,
    """
      wagon  for   went to  mm/s  against      friction  measured  notes
      a      oil   oil        50  buffer stop       4.0       4.0
      b      milk  milk       51  buffer stop       5.0       5.0
      c      oil   oil        47  a                 7.0       7.0
      d      oil   oil        49  buffer stop       6.0       6.0

      siding  standing  drawn off
      coal           0          0
      oil            1          2
      milk           1          0

      No strays.

      4 wagons in 0:19.7: 4 sorted, 0 astray, 0 waiting.
      Couplings: 47 to 51 mm/s, median 50; 0 hard (over 100), 0 stalled.
      Pushing paused 1 time, for 0:05.8 in all.
      """,
  )
}

test "--again needs an engine, however it's run" with scenarios {
  with_tool(() => {
    write_file("yard", three_sidings.replace("engine 2\n", ""))
    write_file(
      "day",
      "a to milk length 100 friction 7\nb to coal length 120 friction 4\nc to oil length 120 friction 4",
    )
    expect run_command("yard {each("day", "day --play", "day --at 1s", "--random 0")} --again")
      == CommandResult {
        exit_code: 2,
        stderr: "hump: --again needs an engine, and the plan has none\n",
      }
  })
}

test "--play and --at go on through the passes" with scenarios {
  with_tool(() => {
    write_file("yard", three_sidings)
    run = "yard --random 12 --push 250 --again"
    report = run_command(run).stdout
    played = run_command("{run} --play --speed 20").stdout
    expect played.ends_with("0 astray   finished\n\n{report}")
    expect played.contains("   pass 2: ") and played.contains("   fetching strays from ")
    expect played.contains(run_command("{run} --at 1h").stdout)
  })
}

test "--again changes nothing for an empty train" with scenarios {
  with_tool(() => {
    write_file("yard", three_sidings)
    expect run_command("yard --random 0 --again --play") == run_command("yard --random 0 --play")
  })
}

test "the next wagon waits for a stiff one that stalls, in whichever siding" with scenarios {
  check_report(
    "stiff 12\n{club}",
    "",
    """
      a to timber length 100 friction 7
      b to oil length 100 friction 18
      c to oil length 90 friction 5
      d to coal length 100 friction 4
      """,
    """
      wagon  for     went to  mm/s  against      friction  measured  notes
      a      timber  timber     45  buffer stop       7.0       7.0
      b      oil     oil        30  buffer stop      18.0      18.0  stalled, stiff
      c      oil     oil        46  b                 5.0       5.0
      d      coal    coal       51  buffer stop       4.0       4.0

      siding  standing  drawn off
      coal           1          0
      timber         1          0
      oil            2          0
      steel          0          0
      milk           0          0
      grain          0          0

      No strays.

      4 wagons in 0:58.5: 4 sorted, 0 astray, 0 waiting.
      Couplings: 30 to 51 mm/s, median 46; 0 hard (over 100), 1 stalled.
      """,
  )
}

test "a wagon that's exactly at the figure isn't stiff" with scenarios {
  check_report(
    "stiff 11.5\n{three_sidings}",
    "",
    """
      a to coal length 100 friction 11.5
      b to oil length 100 friction 11.7
      c to milk length 100 friction 5
      """,
    """
      wagon  for   went to  mm/s  against      friction  measured  notes
      a      coal  coal       49  buffer stop      11.5      11.5
      b      oil   oil        45  buffer stop      11.7      11.7  stiff
      c      milk  milk       51  buffer stop       5.0       5.0

      siding  standing  drawn off
      coal           1          0
      oil            1          0
      milk           1          0

      No strays.

      3 wagons in 0:15.7: 3 sorted, 0 astray, 0 waiting.
      Couplings: 45 to 51 mm/s, median 49; 0 hard (over 100), 0 stalled.
      """,
  )
}

test "a stiff wagon that couples on the move hasn't stopped" with scenarios {
  check_report(
    "stiff 12\n{three_sidings}",
    "",
    """
      a to coal length 100 friction 11
      b to oil length 120 friction 4
      c to oil length 110 friction 20
      d to oil length 100 friction 4
      """,
    """
      wagon  for   went to  mm/s  against      friction  measured  notes
      a      coal  coal       52  buffer stop      11.0      11.0
      b      oil   oil        30  buffer stop       4.0       4.0  stalled
      c      oil   oil        68  b                20.0      20.0  on the move, stalled, stiff
      d      oil   oil        51  c                 4.0       4.0

      siding  standing  drawn off
      coal           1          0
      oil            3          0
      milk           0          0

      No strays.

      4 wagons in 0:18.3: 4 sorted, 0 astray, 0 waiting.
      Couplings: 30 to 68 mm/s, median 52; 0 hard (over 100), 2 stalled.
      """,
  )
}

test "a held wagon that has no room is a pause, and a hold alone isn't" with scenarios {
  check_report(
    "stiff 12\n{three_sidings}",
    "",
    """
      a to oil length 200 friction 20
      b to oil length 200 friction 6
      c to milk length 100 friction 18
      d to coal length 100 friction 5
      """,
    """
      wagon  for   went to  mm/s  against      friction  measured  notes
      a      oil   oil        30  buffer stop      20.0      20.0  stalled, stiff
      b      oil   oil        49  buffer stop       6.0       6.0
      c      milk  milk       48  buffer stop      18.0      18.0  stiff
      d      coal  coal       50  buffer stop       5.0       5.0

      siding  standing  drawn off
      coal           1          0
      oil            1          1
      milk           1          0

      No strays.

      4 wagons in 0:30.1: 4 sorted, 0 astray, 0 waiting.
      Couplings: 30 to 50 mm/s, median 49; 0 hard (over 100), 1 stalled.
      Pushing paused 1 time, for 0:09.3 in all.
      """,
  )
}

test "a wagon that was never pushed is just waiting" with scenarios {
  check_report(
    "stiff 12\n{three_sidings.trim_prefix("engine 2")}",
    "",
    """
      a to coal length 100 friction 16
      b to oil length 200 friction 20
      c to oil length 200 friction 6
      d to milk length 100 friction 5
      """,
    """
      wagon  for   went to  mm/s  against      friction  measured  notes
      a      coal  coal       49  buffer stop      16.0      16.0  stiff
      b      oil   oil        30  buffer stop      20.0      20.0  stalled, stiff
      c      oil   -           -  -                 6.0         -  waiting
      d      milk  -           -  -                 5.0         -  waiting

      siding  standing  drawn off
      coal           1          0
      oil            1          0
      milk           0          0

      No strays.

      4 wagons in 0:16.4: 2 sorted, 0 astray, 2 waiting.
      Couplings: 30 to 49 mm/s, median 49; 0 hard (over 100), 1 stalled.
      Pushing is paused: oil has no room, and the plan has no engine to empty it.
      """,
  )
}

test "with stiff 0, each wagon has the yard to itself" with scenarios {
  check_report(
    "stiff 0\n{three_sidings}",
    "--brief",
    """
      a to coal length 100 friction 4
      b to oil length 100 friction 5
      c to milk length 100 friction 6
      """,
    """
      siding  standing  drawn off
      coal           1          0
      oil            1          0
      milk           1          0

      No strays.

      3 wagons in 0:23.4: 3 sorted, 0 astray, 0 waiting.
      Couplings: 49 to 51 mm/s, median 49; 0 hard (over 100), 0 stalled.
      """,
  )
}

fn braked_hill() -> Text {
  three_sidings.replace("fall 10 brake 150", "fall 10").replace("fall 55", "fall 55 brake 70")
}

test "stiff wagons are held behind in every pass, and noted for their last trips" with scenarios {
  check_report(
    "stiff 12\n{braked_hill()}",
    "--push 150 --again",
    """
      a to milk length 130 friction 20
      b to oil length 120 friction 14
      c to milk length 120 friction 4
      d to coal length 130 friction 20
      """,
    """
      wagon  for   went to  mm/s  against      friction  measured  notes
      a      milk  milk       30  buffer stop      20.0      20.0  stalled, stiff
      b      oil   oil        47  buffer stop      14.0      14.0  stiff
      c      milk  milk       49  a                 4.0       4.0
      d      coal  coal       53  buffer stop      20.0      20.0  pass 2, stiff

      siding  standing  drawn off
      coal           1          0
      oil            1          0
      milk           2          0

      Strays, all pushed again:
        pass 1: d went to oil, not coal: no gap to throw the switch on lead

      4 wagons in 0:28.7: 4 sorted, 0 astray, 0 waiting.
      Couplings: 30 to 53 mm/s, median 47; 0 hard (over 100), 2 stalled.
      Wagons in each pass: 4, 1.
      """,
  )
}

test "a figure for stiff that's out of range is refused" with scenarios {
  with_tool(() => {
    write_file("yard", "stiff 200.1\n{three_sidings}")
    write_file("day", "a to coal length 100 friction 7")
    wanted = "a number from 0.0 to 200.0 in steps of 0.1 (per mille)"
    expect run_command("yard day") == CommandResult {
      exit_code: 1,
      stderr: "hump: yard:1: expected {wanted}, but found '200.1'\n",
    }
  })
}

test "watching holds doesn't change the report, and a later pass names its own stiff wagon"
    with scenarios {
  with_tool(() => {
    write_file("yard", "stiff 8\n{three_sidings}")
    run = "yard --random 12 --push 250 --again"
    played = run_command("{run} --play --speed 20").stdout
    expect played.ends_with("0 astray   finished\n\n{run_command(run).stdout}")
    expect played.lines()
      .any(line => line.contains("pass 2: ") and line.ends_with("held behind w4"))
  })
}

const long_brake = """
  track hill length 450 fall 55 to lead
  track lead length 800 fall 30 brake 600 to coal oil
  siding coal length 1500 fall 2
  siding oil length 1500 fall 2
  """

test "a long brake on a slope couples a wagon at about the aim" with scenarios {
  set_time_limit(120s)
  with_tool(() => {
    write_file("yard", "grip {each(150, 500)}\n{long_brake}")
    for tenths in 40..=90 {
      write_file("day", "a to oil length 100 friction {tenths / 10}.{tenths % 10}")
      report = run_command("yard day").stdout
      expect report.lines()[1].words().get(3)?.to_int() is some(speed) and 35 <= speed <= 70
      expect report.ends_with("0 hard (over 100), 0 stalled.\n")
    }
  })
}

test "a brake that's weak enough to close at once keeps its timing" with scenarios {
  check_report(
    "grip 80\n{long_brake}",
    "",
    "a to oil length 100 friction 6",
    """
      wagon  for  went to  mm/s  against      friction  measured  notes
      a      oil  oil        48  buffer stop       6.0       6.0

      siding  standing  drawn off
      coal           0          0
      oil            1          0

      No strays.

      1 wagon in 0:11.2: 1 sorted, 0 astray, 0 waiting.
      Couplings: 48 to 48 mm/s, median 48; 0 hard (over 100), 0 stalled.
      """,
  )
}

test "measured shows the last brake that a wagon wasn't hauled past, or else nothing"
    with scenarios {
  check_report(
    club,
    "--push 10",
    """
      a to oil length 200 friction 25
      b to grain length 100 friction 52
      """,
    """
      wagon  for    went to  mm/s  against      friction  measured  notes
      a      oil    oil        30  buffer stop      25.0      25.0  stalled
      b      grain  grain      30  buffer stop      52.0         -  stalled

      siding  standing  drawn off
      coal           0          0
      timber         0          0
      oil            1          0
      steel          0          0
      milk           0          0
      grain          1          0

      No strays.

      2 wagons in 1:41.1: 2 sorted, 0 astray, 0 waiting.
      Couplings: 30 to 30 mm/s, median 30; 0 hard (over 100), 2 stalled.
      """,
  )
}

test "a wagon that stalls before the first sensors is stiff, and the next waits" with scenarios {
  check_report(
    "stiff 12\n{club}",
    "--push 10",
    """
      a to oil length 200 friction 60
      b to coal length 100 friction 5
      """,
    """
      wagon  for   went to  mm/s  against      friction  measured  notes
      a      oil   oil        30  buffer stop      60.0         -  stalled, stiff
      b      coal  coal       42  buffer stop       5.0       5.0

      siding  standing  drawn off
      coal           1          0
      timber         0          0
      oil            1          0
      steel          0          0
      milk           0          0
      grain          0          0

      No strays.

      2 wagons in 1:50.1: 2 sorted, 0 astray, 0 waiting.
      Couplings: 30 to 42 mm/s, median 42; 0 hard (over 100), 1 stalled.
      """,
  )
}

test "a wagon that stalls unmeasured is stiff whatever the figure" with scenarios {
  check_report(
    "stiff 100\n{club}",
    "",
    """
      a to timber length 100 friction 7
      b to oil length 100 friction 60
      c to coal length 100 friction 5
      d to milk length 90 friction 8
      """,
    """
      wagon  for     went to  mm/s  against      friction  measured  notes
      a      timber  timber     45  buffer stop       7.0       7.0
      b      oil     oil        30  buffer stop      60.0         -  stalled, stiff
      c      coal    coal       53  buffer stop       5.0       5.0
      d      milk    milk       45  buffer stop       8.0       8.0

      siding  standing  drawn off
      coal           1          0
      timber         1          0
      oil            1          0
      steel          0          0
      milk           1          0
      grain          0          0

      No strays.

      4 wagons in 1:51.6: 4 sorted, 0 astray, 0 waiting.
      Couplings: 30 to 53 mm/s, median 45; 0 hard (over 100), 1 stalled.
      """,
  )
}

test "a wagon that stalls is stiff on a route with no brake" with scenarios {
  check_report(
    """
      stiff 12
      track hill length 450 fall 55 to coal oil
      siding coal length 1500 fall 2
      siding oil length 1500 fall 2
      """,
    "",
    """
      a to oil length 100 friction 60
      b to coal length 100 friction 5
      """,
    """
      wagon  for   went to  mm/s  against      friction  measured  notes
      a      oil   oil        30  buffer stop      60.0         -  stalled, stiff
      b      coal  coal      597  buffer stop       5.0         -  hard

      siding  standing  drawn off
      coal           1          0
      oil            1          0

      No strays.

      2 wagons in 1:08.7: 2 sorted, 0 astray, 0 waiting.
      Couplings: 30 to 597 mm/s, median 597; 1 hard (over 100), 1 stalled.
      """,
  )
}

test "a wagon whose name begins with # and a digit is refused, in a list of any size"
    with scenarios {
  set_time_limit(120s)
  with_tool(() => {
    (before, line) = each(("van to coal length 100 friction 5\n", 2), (long_list(), 7001))
    write_file("day", "{before}#12 to oil length 100 friction 5\n")
    expect run_command("plan day") == CommandResult {
      exit_code: 1,
      stderr: "hump: day:{line}: '#12' can't be a wagon, since names can't begin with '#'\n",
    }
  })
}

test "other comments stay comments, and so does any in a plan" with scenarios {
  check_report(
    "#1 to do: paint the hill\n{club}",
    "",
    """
      # 12 to oil length 100 friction 5
      #tank-1 to oil length 110 friction 7.9
      #13 is being painted
      van to oil length 100 friction 5 #14 to follow
      """,
    """
      wagon  for  went to  mm/s  against      friction  measured  notes
      van    oil  oil        46  buffer stop       5.0       5.0

      siding  standing  drawn off
      coal           0          0
      timber         0          0
      oil            1          0
      steel          0          0
      milk           0          0
      grain          0          0

      No strays.

      1 wagon in 0:13.0: 1 sorted, 0 astray, 0 waiting.
      Couplings: 46 to 46 mm/s, median 46; 0 hard (over 100), 0 stalled.
      """,
  )
}

test "strays are listed with their causes, and one that has no room makes a pause" with scenarios {
  check_report(
    three_sidings.trim_prefix("engine 2\n"),
    "--push 250",
    """
      a to milk length 100 friction 6
      b to oil length 100 friction 8
      c to milk length 110 friction 8
      d to oil length 120 friction 6
      e to milk length 90 friction 6
      f to oil length 110 friction 8
      g to oil length 90 friction 8
      h to coal length 100 friction 5
      """,
    """
      wagon  for   went to  mm/s  against      friction  measured  notes
      a      milk  milk      281  buffer stop       6.0       6.0  hard
      b      oil   milk      287  a                 8.0      44.6  stray, hard, on the move
      c      milk  milk       61  b                 8.0       8.0  on the move
      d      oil   milk      292  c                 6.0      64.8  stray, hard, on the move
      e      milk  milk      237  d                 6.0      97.6  hard, on the move
      f      oil   milk      205  e                 8.0       8.0  stray, hard, on the move
      g      oil   milk      463  f                 8.0       8.0  stray, hard
      h      coal  milk      459  g                 5.0       5.0  stray, hard

      siding  standing  drawn off
      coal           0          0
      oil            0          0
      milk           8          0

      Strays:
        b went to milk, not oil: no gap to throw the switch on inner
        d went to milk, not oil: no gap to throw the switch on inner
        f went to milk, not oil: no gap to throw the switch on inner
        g went to milk, not oil: wagons from milk stood in its way
        h went to milk, not coal: no gap to throw the switch on lead

      8 wagons in 0:05.3: 3 sorted, 5 astray, 0 waiting.
      Couplings: 61 to 463 mm/s, median 287; 7 hard (over 100), 0 stalled.
      Pushing paused 1 time, for 0:00.2 in all.
      """,
  )
}

test "a long brake on a slope is timed afresh for each wagon of a train" with scenarios {
  check_report(
    long_brake,
    "--push 20",
    """
      a to oil length 100 friction 6
      b to coal length 120 friction 4
      c to oil length 90 friction 9
      d to coal length 100 friction 7.3
      """,
    """
      wagon  for   went to  mm/s  against      friction  measured  notes
      a      oil   oil        56  buffer stop       6.0       6.0
      b      coal  coal       45  buffer stop       4.0       4.0
      c      oil   oil        64  a                 9.0       9.0
      d      coal  coal       57  b                 7.3       7.3

      siding  standing  drawn off
      coal           2          0
      oil            2          0

      No strays.

      4 wagons in 0:25.5: 4 sorted, 0 astray, 0 waiting.
      Couplings: 45 to 64 mm/s, median 57; 0 hard (over 100), 0 stalled.
      """,
  )
}

test "a closing slows every wagon that's in the brake, even to a stall" with scenarios {
  check_report(
    """
      push 100
      track hill length 450 fall 55 to lead
      track lead length 2200 fall 30 brake 2000 to coal
      siding coal length 1500 fall 2
      """,
    "",
    """
      a to coal length 100 friction 6
      b to coal length 100 friction 6
      """,
    """
      wagon  for   went to  mm/s  against      friction  measured  notes
      a      coal  coal      417  buffer stop       6.0       6.0  hard, stalled
      b      coal  coal      561  a                 6.0       6.0  hard, on the move, stalled

      siding  standing  drawn off
      coal           2          0

      No strays.

      2 wagons in 0:10.4: 2 sorted, 0 astray, 0 waiting.
      Couplings: 417 to 561 mm/s, median 561; 2 hard (over 100), 2 stalled.
      """,
  )
}

test "both files may have a byte order mark and CR LF, and a list may have tabs" with scenarios {
  plan_text = three_sidings.replace("engine 2", "engine 2  # seconds").replace("\n", "\r\n")
  list = [
    "a to oil\tlength\t200 friction 5",
    "b to oil\tlength\t150 friction 7",
    "c to oil\tlength\t20 friction 6",
    "d to coal\tlength\t100 friction 4.5",
  ]
  check_report(
    "\u{feff}{plan_text}\r\n",
    "",
    "\u{feff}{list.join("\r\n")}",
    """
      wagon  for   went to  mm/s  against      friction  measured  notes
      a      oil   oil        51  buffer stop       5.0       5.0
      b      oil   oil        51  a                 7.0       7.0
      c      oil   oil        49  buffer stop       6.0       6.0
      d      coal  coal       50  buffer stop       4.5       4.5

      siding  standing  drawn off
      coal           1          0
      oil            1          2
      milk           0          0

      No strays.

      4 wagons in 0:19.7: 4 sorted, 0 astray, 0 waiting.
      Couplings: 49 to 51 mm/s, median 51; 0 hard (over 100), 0 stalled.
      Pushing paused 1 time, for 0:04.6 in all.
      """,
  )
}

test "a wagon that's due as another stalls still goes, and the next waits for both" with scenarios {
  check_report(
    """
      stiff 12
      push 100
      track hill length 300 fall 50 to coal
      siding coal length 900 fall 0
      """,
    "",
    """
      a to coal length 231 friction 38.1
      b to coal length 20 friction 0
      c to coal length 100 friction 5
      """,
    """
      wagon  for   went to  mm/s  against      friction  measured  notes
      a      coal  coal       30  buffer stop      38.1         -  stalled, stiff
      b      coal  coal      422  a                 0.0         -  hard, on the move, stalled, stiff
      c      coal  coal      460  b                 5.0         -  hard

      siding  standing  drawn off
      coal           3          0

      No strays.

      3 wagons in 0:23.1: 3 sorted, 0 astray, 0 waiting.
      Couplings: 30 to 460 mm/s, median 422; 2 hard (over 100), 2 stalled.
      """,
  )
}

test "a track that's too short for its switch is refused, with the length that it needs"
    with scenarios {
  with_tool(() => {
    write_file(
      "yard",
      """
        throw 500
        track hill length 384 fall 55 to coal oil
        siding coal length 900 fall 3
        siding oil length 900 fall 3
        """,
    )
    write_file("day", "a to coal length 100 friction 5")
    wanted = "a length of at least 385 for its switch to be thrown in time"
    expect run_command("yard day")
      == CommandResult { exit_code: 1, stderr: "hump: yard:2: 'hill' needs {wanted}\n" }
  })
}

test "a wagon may fill its siding's room, but one that's longer is refused" with scenarios {
  with_tool(() => {
    write_file("yard", three_sidings.trim_prefix("engine 2\n"))
    write_file("day", "a to coal length 350 friction 5\nb to oil length 351 friction 5\n")
    expect run_command("yard day") == CommandResult {
      exit_code: 1,
      stderr: "hump: day:2: 'b' is longer than the 350 mm of room in 'oil'\n",
    }
  })
}

test "--at draws a hold, with the next wagon waiting at the crest" with scenarios {
  check_report(
    "stiff 12\n{three_sidings}",
    "--at 6s",
    """
      a to coal length 100 friction 6
      b to oil length 120 friction 20
      c to milk length 100 friction 5
      """,
    """
        ▁▂▃▄▅▆▇██▇▆▅▄▃▂▁
      ▇██████████████████▇▆▅▄▃▂▁
      ███████████████████████████▇▇▇▇▆▆▆▆▆▆▅▅▅▅▅▅▄▄▄▄▄▄▄▃▃▃▃▃▃▃▃▃▃▃▃▂▂▂▂▂▂▂▂▂▂▂▂▂▂▂▂▂▂▁

                                                  ╭─┄─═══════─────────███C─┨            coal
      ─────███M─────────────────┄─┄─═══════───────╮
                                                  │         ╭─┄─═══████O─────────────┨  oil
                                                  ╰─────────╯
                                                            ╰─┄─═══════──────────────┨  milk

      0:06.0   2 of 3 pushed   0 astray   held behind b
      """,
  )
}
