// The command on a plan with `stiff`, which holds the next wagon behind a stiff one.
import server/scenarios { run_command, write_file }
import ./fixtures { club, three_sidings }
import ./main { check_report, with_tool }

test "the next wagon waits for a stiff one that stalls, in whichever siding" with scenarios {
  check_report(
    "stiff 12\n{club}",
    "",
    """
      a to timber length 100 friction 7
      b to oil length 100 friction 18
      c to oil length 90 friction 5
      d to coal length 100 friction 4
      """,
    """
      wagon  for     went to  mm/s  against      friction  measured  notes
      a      timber  timber     45  buffer stop       7.0       7.0
      b      oil     oil        30  buffer stop      18.0      18.0  stalled, stiff
      c      oil     oil        46  b                 5.0       5.0
      d      coal    coal       51  buffer stop       4.0       4.0

      siding  standing  drawn off
      coal           1          0
      timber         1          0
      oil            2          0
      steel          0          0
      milk           0          0
      grain          0          0

      No strays.

      4 wagons in 0:58.5: 4 sorted, 0 astray, 0 waiting.
      Couplings: 30 to 51 mm/s, median 46; 0 hard (over 100), 1 stalled.
      """,
  )
}

test "a wagon that's exactly at the figure isn't stiff" with scenarios {
  check_report(
    "stiff 11.5\n{three_sidings}",
    "",
    """
      a to coal length 100 friction 11.5
      b to oil length 100 friction 11.7
      c to milk length 100 friction 5
      """,
    """
      wagon  for   went to  mm/s  against      friction  measured  notes
      a      coal  coal       49  buffer stop      11.5      11.5
      b      oil   oil        45  buffer stop      11.7      11.7  stiff
      c      milk  milk       51  buffer stop       5.0       5.0

      siding  standing  drawn off
      coal           1          0
      oil            1          0
      milk           1          0

      No strays.

      3 wagons in 0:15.7: 3 sorted, 0 astray, 0 waiting.
      Couplings: 45 to 51 mm/s, median 49; 0 hard (over 100), 0 stalled.
      """,
  )
}

test "with stiff 0, each wagon has the yard to itself" with scenarios {
  check_report(
    "stiff 0\n{three_sidings}",
    "--brief",
    """
      a to coal length 100 friction 4
      b to oil length 100 friction 5
      c to milk length 100 friction 6
      """,
    """
      siding  standing  drawn off
      coal           1          0
      oil            1          0
      milk           1          0

      No strays.

      3 wagons in 0:23.4: 3 sorted, 0 astray, 0 waiting.
      Couplings: 49 to 51 mm/s, median 49; 0 hard (over 100), 0 stalled.
      """,
  )
}

test "a stiff wagon that couples on the move hasn't stopped" with scenarios {
  check_report(
    "stiff 12\n{three_sidings}",
    "",
    """
      a to coal length 100 friction 11
      b to oil length 120 friction 4
      c to oil length 110 friction 20
      d to oil length 100 friction 4
      """,
    """
      wagon  for   went to  mm/s  against      friction  measured  notes
      a      coal  coal       52  buffer stop      11.0      11.0
      b      oil   oil        30  buffer stop       4.0       4.0  stalled
      c      oil   oil        68  b                20.0      20.0  on the move, stalled, stiff
      d      oil   oil        51  c                 4.0       4.0

      siding  standing  drawn off
      coal           1          0
      oil            3          0
      milk           0          0

      No strays.

      4 wagons in 0:18.3: 4 sorted, 0 astray, 0 waiting.
      Couplings: 30 to 68 mm/s, median 52; 0 hard (over 100), 2 stalled.
      """,
  )
}

test "a held wagon that has no room is a pause, and a hold alone isn't" with scenarios {
  check_report(
    "stiff 12\n{three_sidings}",
    "",
    """
      a to oil length 200 friction 20
      b to oil length 200 friction 6
      c to milk length 100 friction 18
      d to coal length 100 friction 5
      """,
    """
      wagon  for   went to  mm/s  against      friction  measured  notes
      a      oil   oil        30  buffer stop      20.0      20.0  stalled, stiff
      b      oil   oil        49  buffer stop       6.0       6.0
      c      milk  milk       48  buffer stop      18.0      18.0  stiff
      d      coal  coal       50  buffer stop       5.0       5.0

      siding  standing  drawn off
      coal           1          0
      oil            1          1
      milk           1          0

      No strays.

      4 wagons in 0:30.1: 4 sorted, 0 astray, 0 waiting.
      Couplings: 30 to 50 mm/s, median 49; 0 hard (over 100), 1 stalled.
      Pushing paused 1 time, for 0:09.3 in all.
      """,
  )
}

test "a wagon that was never pushed is just waiting" with scenarios {
  check_report(
    "stiff 12\n{three_sidings.trim_prefix("engine 2")}",
    "",
    """
      a to coal length 100 friction 16
      b to oil length 200 friction 20
      c to oil length 200 friction 6
      d to milk length 100 friction 5
      """,
    """
      wagon  for   went to  mm/s  against      friction  measured  notes
      a      coal  coal       49  buffer stop      16.0      16.0  stiff
      b      oil   oil        30  buffer stop      20.0      20.0  stalled, stiff
      c      oil   -           -  -                 6.0         -  waiting
      d      milk  -           -  -                 5.0         -  waiting

      siding  standing  drawn off
      coal           1          0
      oil            1          0
      milk           0          0

      No strays.

      4 wagons in 0:16.4: 2 sorted, 0 astray, 2 waiting.
      Couplings: 30 to 49 mm/s, median 49; 0 hard (over 100), 1 stalled.
      Pushing is paused: oil has no room, and the plan has no engine to empty it.
      """,
  )
}

test "a wagon that stalls before the first sensors is stiff, and the next waits" with scenarios {
  check_report(
    "stiff 12\n{club}",
    "--push 10",
    """
      a to oil length 200 friction 60
      b to coal length 100 friction 5
      """,
    """
      wagon  for   went to  mm/s  against      friction  measured  notes
      a      oil   oil        30  buffer stop      60.0         -  stalled, stiff
      b      coal  coal       42  buffer stop       5.0       5.0

      siding  standing  drawn off
      coal           1          0
      timber         0          0
      oil            1          0
      steel          0          0
      milk           0          0
      grain          0          0

      No strays.

      2 wagons in 1:50.1: 2 sorted, 0 astray, 0 waiting.
      Couplings: 30 to 42 mm/s, median 42; 0 hard (over 100), 1 stalled.
      """,
  )
}

test "a wagon that stalls unmeasured is stiff whatever the figure" with scenarios {
  check_report(
    "stiff 100\n{club}",
    "",
    """
      a to timber length 100 friction 7
      b to oil length 100 friction 60
      c to coal length 100 friction 5
      d to milk length 90 friction 8
      """,
    """
      wagon  for     went to  mm/s  against      friction  measured  notes
      a      timber  timber     45  buffer stop       7.0       7.0
      b      oil     oil        30  buffer stop      60.0         -  stalled, stiff
      c      coal    coal       53  buffer stop       5.0       5.0
      d      milk    milk       45  buffer stop       8.0       8.0

      siding  standing  drawn off
      coal           1          0
      timber         1          0
      oil            1          0
      steel          0          0
      milk           1          0
      grain          0          0

      No strays.

      4 wagons in 1:51.6: 4 sorted, 0 astray, 0 waiting.
      Couplings: 30 to 53 mm/s, median 45; 0 hard (over 100), 1 stalled.
      """,
  )
}

test "a wagon that stalls is stiff on a route with no brake" with scenarios {
  check_report(
    """
      stiff 12
      track hill length 450 fall 55 to coal oil
      siding coal length 1500 fall 2
      siding oil length 1500 fall 2
      """,
    "",
    """
      a to oil length 100 friction 60
      b to coal length 100 friction 5
      """,
    """
      wagon  for   went to  mm/s  against      friction  measured  notes
      a      oil   oil        30  buffer stop      60.0         -  stalled, stiff
      b      coal  coal      597  buffer stop       5.0         -  hard

      siding  standing  drawn off
      coal           1          0
      oil            1          0

      No strays.

      2 wagons in 1:08.7: 2 sorted, 0 astray, 0 waiting.
      Couplings: 30 to 597 mm/s, median 597; 1 hard (over 100), 1 stalled.
      """,
  )
}

test "a wagon that's due as another stalls still goes, and the next waits for both" with scenarios {
  check_report(
    """
      stiff 12
      push 100
      track hill length 300 fall 50 to coal
      siding coal length 900 fall 0
      """,
    "",
    """
      a to coal length 231 friction 38.1
      b to coal length 20 friction 0
      c to coal length 100 friction 5
      """,
    """
      wagon  for   went to  mm/s  against      friction  measured  notes
      a      coal  coal       30  buffer stop      38.1         -  stalled, stiff
      b      coal  coal      422  a                 0.0         -  hard, on the move, stalled, stiff
      c      coal  coal      460  b                 5.0         -  hard

      siding  standing  drawn off
      coal           3          0

      No strays.

      3 wagons in 0:23.1: 3 sorted, 0 astray, 0 waiting.
      Couplings: 30 to 460 mm/s, median 422; 2 hard (over 100), 2 stalled.
      """,
  )
}

fn braked_hill() -> Text {
  three_sidings.replace("fall 10 brake 150", "fall 10").replace("fall 55", "fall 55 brake 70")
}

test "stiff wagons are held behind in every pass, and noted for their last trips" with scenarios {
  check_report(
    "stiff 12\n{braked_hill()}",
    "--push 150 --again",
    """
      a to milk length 130 friction 20
      b to oil length 120 friction 14
      c to milk length 120 friction 4
      d to coal length 130 friction 20
      """,
    """
      wagon  for   went to  mm/s  against      friction  measured  notes
      a      milk  milk       30  buffer stop      20.0      20.0  stalled, stiff
      b      oil   oil        47  buffer stop      14.0      14.0  stiff
      c      milk  milk       49  a                 4.0       4.0
      d      coal  coal       53  buffer stop      20.0      20.0  pass 2, stiff

      siding  standing  drawn off
      coal           1          0
      oil            1          0
      milk           2          0

      Strays, all pushed again:
        pass 1: d went to oil, not coal: no gap to throw the switch on lead

      4 wagons in 0:28.7: 4 sorted, 0 astray, 0 waiting.
      Couplings: 30 to 53 mm/s, median 47; 0 hard (over 100), 2 stalled.
      Wagons in each pass: 4, 1.
      """,
  )
}

test "--at draws a hold, with the next wagon waiting at the crest" with scenarios {
  check_report(
    "stiff 12\n{three_sidings}",
    "--at 6s",
    """
      a to coal length 100 friction 6
      b to oil length 120 friction 20
      c to milk length 100 friction 5
      """,
    """
        ▁▂▃▄▅▆▇██▇▆▅▄▃▂▁
      ▇██████████████████▇▆▅▄▃▂▁
      ███████████████████████████▇▇▇▇▆▆▆▆▆▆▅▅▅▅▅▅▄▄▄▄▄▄▄▃▃▃▃▃▃▃▃▃▃▃▃▂▂▂▂▂▂▂▂▂▂▂▂▂▂▂▂▂▂▁

                                                  ╭─┄─═══════─────────███C─┨            coal
      ─────███M─────────────────┄─┄─═══════───────╮
                                                  │         ╭─┄─═══████O─────────────┨  oil
                                                  ╰─────────╯
                                                            ╰─┄─═══════──────────────┨  milk

      0:06.0   2 of 3 pushed   0 astray   held behind b
      """,
  )
}

test "watching holds doesn't change the report, and a later pass names its own stiff wagon"
    with scenarios {
  with_tool(() => {
    write_file("yard", "stiff 8\n{three_sidings}")
    run = "yard --random 12 --push 250 --again"
    played = run_command("{run} --play --speed 20").stdout
    expect played.ends_with("0 astray   finished\n\n{run_command(run).stdout}")
    expect played.lines()
      .any(line => line.contains("pass 2: ") and line.ends_with("held behind w4"))
  })
}
