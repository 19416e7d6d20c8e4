// The command with --again, which pushes the strays again in passes.
import server/scenarios { CommandResult, run_command, write_file }
import ./fixtures { club, three_sidings }
import ./main { check_report, with_tool }

fn check_again(plan_text: Str, options: Str, list: Str, report: Str) {
  check_report(plan_text, "--again {options}", list, report)
}

test "--again fetches a stray, and pushes it to its own siding" with scenarios {
  check_again(
    club,
    "",
    """
      a to timber length 100 friction 7
      b to oil length 90 friction 22
      c to timber length 90 friction 5
      d to coal length 100 friction 4
      """,
    """
      wagon  for     went to  mm/s  against      friction  measured  notes
      a      timber  timber     45  buffer stop       7.0       7.0
      b      oil     oil        30  buffer stop      22.0      12.2  stalled
      c      timber  timber     46  a                 5.0       5.0  pass 2
      d      coal    coal       51  buffer stop       4.0       4.0

      siding  standing  drawn off
      coal           1          0
      timber         2          0
      oil            1          0
      steel          0          0
      milk           0          0
      grain          0          0

      Strays, all pushed again:
        pass 1: c went to oil, not timber: no gap to throw the switch on inner

      4 wagons in 1:03.3: 4 sorted, 0 astray, 0 waiting.
      Couplings: 30 to 436 mm/s, median 46; 1 hard (over 100), 2 stalled.
      Wagons in each pass: 4, 1.
      """,
  )
}

test "a stray may stray again, and --brief leaves out only the wagons' lines" with scenarios {
  check_again(
    three_sidings,
    "--push 250 --brief",
    """
      a to milk length 100 friction 7
      b to coal length 120 friction 4
      c to oil length 120 friction 4
      """,
    """
      siding  standing  drawn off
      coal           1          0
      oil            1          0
      milk           1          0

      Strays, all pushed again:
        pass 1: b went to milk, not coal: no gap to throw the switch on lead
        pass 1: c went to milk, not oil: no gap to throw the switch on inner
        pass 2: c went to coal, not oil: no gap to throw the switch on lead

      3 wagons in 0:21.5: 3 sorted, 0 astray, 0 waiting.
      Couplings: 48 to 337 mm/s, median 276; 5 hard (over 100), 0 stalled.
      Wagons in each pass: 3, 2, 1.
      """,
  )
}

test "a stray that's drawn off in a pause needs no visit, and isn't counted as drawn off"
    with scenarios {
  check_again(
    three_sidings,
    "--push 300",
    """
      a to oil length 120 friction 4
      b to oil length 120 friction 7
      c to milk length 90 friction 6
      d to oil length 120 friction 7
      """,
    """
      wagon  for   went to  mm/s  against      friction  measured  notes
      a      oil   oil       305  buffer stop       4.0       4.0  hard
      b      oil   oil       350  a                 7.0     103.6  hard, on the move
      c      milk  milk       49  buffer stop       6.0       6.0  pass 2
      d      oil   oil        52  buffer stop       7.0       7.0

      siding  standing  drawn off
      coal           0          0
      oil            1          2
      milk           1          0

      Strays, all pushed again:
        pass 1: c went to oil, not milk: no gap to throw the switch on inner

      4 wagons in 0:19.5: 4 sorted, 0 astray, 0 waiting.
      Couplings: 49 to 350 mm/s, median 185; 3 hard (over 100), 0 stalled.
      Pushing paused 1 time, for 0:05.2 in all.
      Wagons in each pass: 4, 1.
      """,
  )
}

test "the first wagon of a later pass may cause a pause" with scenarios {
  check_again(
    three_sidings,
    "--push 200",
    """
      a to oil length 120 friction 4
      b to milk length 90 friction 5
      c to oil length 120 friction 7
      d to oil length 120 friction 6
      """,
    """
      wagon  for   went to  mm/s  against      friction  measured  notes
      a      oil   oil        50  buffer stop       4.0       4.0
      b      milk  milk       30  buffer stop       5.0       5.0  stalled
      c      oil   oil        48  buffer stop       7.0       7.0  pass 2
      d      oil   oil        48  a                 6.0       6.0

      siding  standing  drawn off
      coal           0          0
      oil            1          2
      milk           1          0

      Strays, all pushed again:
        pass 1: c went to milk, not oil: no gap to throw the switch on inner

      4 wagons in 0:27.5: 4 sorted, 0 astray, 0 waiting.
      Couplings: 30 to 314 mm/s, median 48; 1 hard (over 100), 2 stalled.
      Pushing paused 2 times, for 0:03.9 in all.
      Wagons in each pass: 4, 1.
      """,
  )
}

test "strays are fetched from over the switches, and are still named as what others met"
    with scenarios {
  check_again(
    three_sidings,
    "--push 250",
    """
      a to milk length 100 friction 6
      b to oil length 100 friction 8
      c to milk length 110 friction 8
      d to oil length 120 friction 6
      e to milk length 90 friction 6
      f to oil length 110 friction 8
      g to oil length 90 friction 8
      """,
    """
      wagon  for   went to  mm/s  against      friction  measured  notes
      a      milk  milk      281  buffer stop       6.0       6.0  hard
      b      oil   oil        30  buffer stop       8.0       8.0  pass 2, stalled
      c      milk  milk       61  b                 8.0       8.0  on the move
      d      oil   oil       247  b                 6.0       6.0  pass 2, hard, on the move, stalled
      e      milk  milk      237  d                 6.0      97.6  hard, on the move
      f      oil   oil       438  d                 8.0      48.7  pass 2, hard, on the move, stalled
      g      oil   oil        50  buffer stop       8.0       8.0  pass 2

      siding  standing  drawn off
      coal           0          0
      oil            1          3
      milk           3          0

      Strays, all pushed again:
        pass 1: b went to milk, not oil: no gap to throw the switch on inner
        pass 1: d went to milk, not oil: no gap to throw the switch on inner
        pass 1: f went to milk, not oil: no gap to throw the switch on inner
        pass 1: g went to milk, not oil: wagons from milk stood in its way

      7 wagons in 0:23.7: 7 sorted, 0 astray, 0 waiting.
      Couplings: 30 to 463 mm/s, median 247; 8 hard (over 100), 3 stalled.
      Pushing paused 2 times, for 0:09.2 in all.
      Wagons in each pass: 7, 4.
      """,
  )
}

test "a wagon that's pushed again couples against one that's later in the list" with scenarios {
  check_again(
    three_sidings,
    "--push 200",
    """
      a to oil length 100 friction 6
      b to milk length 90 friction 8
      c to milk length 90 friction 4
      d to oil length 110 friction 8
      e to oil length 100 friction 5
      """,
    """
      wagon  for   went to  mm/s  against      friction  measured  notes
      a      oil   oil        85  buffer stop       6.0       6.0  stalled
      b      milk  milk       30  c                 8.0       8.0  pass 2, stalled
      c      milk  milk      229  buffer stop       4.0       4.0  hard
      d      oil   oil        51  e                 8.0       8.0  pass 3
      e      oil   oil       422  b                 5.0     108.1  hard, on the move

      siding  standing  drawn off
      coal           0          0
      oil            3          0
      milk           2          0

      Strays, all pushed again:
        pass 1: b went to oil, not milk: no gap to throw the switch on inner
        pass 1: d went to milk, not oil: no gap to throw the switch on inner
        pass 2: d went to milk, not oil: no gap to throw the switch on inner

      5 wagons in 0:31.4: 5 sorted, 0 astray, 0 waiting.
      Couplings: 30 to 422 mm/s, median 272; 5 hard (over 100), 4 stalled.
      Wagons in each pass: 5, 2, 1.
      """,
  )
}

test "with no strays, --again gives the usual report" with scenarios {
  check_again(
    three_sidings,
    "--push 50",
    """
      a to oil length 120 friction 4
      b to milk length 90 friction 5
      c to oil length 120 friction 7
      d to oil length 120 friction 6
      """,
    """
      wagon  for   went to  mm/s  against      friction  measured  notes
      a      oil   oil        50  buffer stop       4.0       4.0
      b      milk  milk       51  buffer stop       5.0       5.0
      c      oil   oil        47  a                 7.0       7.0
      d      oil   oil        49  buffer stop       6.0       6.0

      siding  standing  drawn off
      coal           0          0
      oil            1          2
      milk           1          0

      No strays.

      4 wagons in 0:19.7: 4 sorted, 0 astray, 0 waiting.
      Couplings: 47 to 51 mm/s, median 50; 0 hard (over 100), 0 stalled.
      Pushing paused 1 time, for 0:05.8 in all.
      """,
  )
}

test "--again changes nothing for an empty train" with scenarios {
  with_tool(() => {
    write_file("yard", three_sidings)
    expect run_command("yard --random 0 --again --play") == run_command("yard --random 0 --play")
  })
}

test "--again needs an engine, however it's run" with scenarios {
  with_tool(() => {
    write_file("yard", three_sidings.replace("engine 2\n", ""))
    write_file(
      "day",
      "a to milk length 100 friction 7\nb to coal length 120 friction 4\nc to oil length 120 friction 4",
    )
    expect run_command("yard {each("day", "day --play", "day --at 1s", "--random 0")} --again")
      == CommandResult {
        exit_code: 2,
        stderr: "hump: --again needs an engine, and the plan has none\n",
      }
  })
}

test "--play and --at go on through the passes" with scenarios {
  with_tool(() => {
    write_file("yard", three_sidings)
    run = "yard --random 12 --push 250 --again"
    report = run_command(run).stdout
    played = run_command("{run} --play --speed 20").stdout
    expect played.ends_with("0 astray   finished\n\n{report}")
    expect played.contains("   pass 2: ") and played.contains("   fetching strays from ")
    expect played.contains(run_command("{run} --at 1h").stdout)
  })
}
