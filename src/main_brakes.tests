// What the command reports of the brakes and their measurements.
import server/scenarios { run_command, write_file }
import ./fixtures { club, long_brake }
import ./main { check_report, with_tool }

test "a long brake on a slope couples a wagon at about the aim" with scenarios {
  set_time_limit(120s)
  with_tool(() => {
    write_file("yard", "grip {each(150, 500)}\n{long_brake}")
    for tenths in 40..=90 {
      write_file("day", "a to oil length 100 friction {tenths / 10}.{tenths % 10}")
      report = run_command("yard day").stdout
      expect report.lines()[1].words().get(3)?.to_int() is some(speed) and 35 <= speed <= 70
      expect report.ends_with("0 hard (over 100), 0 stalled.\n")
    }
  })
}

test "a long brake on a slope is timed afresh for each wagon of a train" with scenarios {
  check_report(
    long_brake,
    "--push 20",
    """
      a to oil length 100 friction 6
      b to coal length 120 friction 4
      c to oil length 90 friction 9
      d to coal length 100 friction 7.3
      """,
    """
      wagon  for   went to  mm/s  against      friction  measured  notes
      a      oil   oil        56  buffer stop       6.0       6.0
      b      coal  coal       45  buffer stop       4.0       4.0
      c      oil   oil        64  a                 9.0       9.0
      d      coal  coal       57  b                 7.3       7.3

      siding  standing  drawn off
      coal           2          0
      oil            2          0

      No strays.

      4 wagons in 0:25.5: 4 sorted, 0 astray, 0 waiting.
      Couplings: 45 to 64 mm/s, median 57; 0 hard (over 100), 0 stalled.
      """,
  )
}

test "a brake that's weak enough to close at once keeps its timing" with scenarios {
  check_report(
    "grip 80\n{long_brake}",
    "",
    "a to oil length 100 friction 6",
    """
      wagon  for  went to  mm/s  against      friction  measured  notes
      a      oil  oil        48  buffer stop       6.0       6.0

      siding  standing  drawn off
      coal           0          0
      oil            1          0

      No strays.

      1 wagon in 0:11.2: 1 sorted, 0 astray, 0 waiting.
      Couplings: 48 to 48 mm/s, median 48; 0 hard (over 100), 0 stalled.
      """,
  )
}

test "a closing slows every wagon that's in the brake, even to a stall" with scenarios {
  check_report(
    """
      push 100
      track hill length 450 fall 55 to lead
      track lead length 2200 fall 30 brake 2000 to coal
      siding coal length 1500 fall 2
      """,
    "",
    """
      a to coal length 100 friction 6
      b to coal length 100 friction 6
      """,
    """
      wagon  for   went to  mm/s  against      friction  measured  notes
      a      coal  coal      417  buffer stop       6.0       6.0  hard, stalled
      b      coal  coal      561  a                 6.0       6.0  hard, on the move, stalled

      siding  standing  drawn off
      coal           2          0

      No strays.

      2 wagons in 0:10.4: 2 sorted, 0 astray, 0 waiting.
      Couplings: 417 to 561 mm/s, median 561; 2 hard (over 100), 2 stalled.
      """,
  )
}

test "measured shows the last brake that a wagon wasn't hauled past, or else nothing"
    with scenarios {
  check_report(
    club,
    "--push 10",
    """
      a to oil length 200 friction 25
      b to grain length 100 friction 52
      """,
    """
      wagon  for    went to  mm/s  against      friction  measured  notes
      a      oil    oil        30  buffer stop      25.0      25.0  stalled
      b      grain  grain      30  buffer stop      52.0         -  stalled

      siding  standing  drawn off
      coal           0          0
      timber         0          0
      oil            1          0
      steel          0          0
      milk           0          0
      grain          1          0

      No strays.

      2 wagons in 1:41.1: 2 sorted, 0 astray, 0 waiting.
      Couplings: 30 to 30 mm/s, median 30; 0 hard (over 100), 2 stalled.
      """,
  )
}
