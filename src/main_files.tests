// How the command reads a plan and a list of wagons, and what it refuses.
import server/scenarios { CommandResult, run_command, write_file }
import ./fixtures { club, three_sidings }
import ./main { check_report, with_tool }

test "a mistake in a file exits with 1, and names the place" with scenarios {
  with_tool(() => {
    write_file("bad", "\nvan to milk length 90 friction 5")
    write_file("empty", "")
    expect run_command("plan bad")
      == CommandResult { exit_code: 1, stderr: "hump: bad:2: the plan has no siding 'milk'\n" }
    expect run_command("empty wagons")
      == CommandResult { exit_code: 1, stderr: "hump: empty: the plan has no track\n" }
  })
}

test "both files may have a byte order mark and CR LF, and a list may have tabs" with scenarios {
  plan_text = three_sidings.replace("engine 2", "engine 2  # seconds").replace("\n", "\r\n")
  list = [
    "a to oil\tlength\t200 friction 5",
    "b to oil\tlength\t150 friction 7",
    "c to oil\tlength\t20 friction 6",
    "d to coal\tlength\t100 friction 4.5",
  ]
  check_report(
    "\u{feff}{plan_text}\r\n",
    "",
    "\u{feff}{list.join("\r\n")}",
    """
      wagon  for   went to  mm/s  against      friction  measured  notes
      a      oil   oil        51  buffer stop       5.0       5.0
      b      oil   oil        51  a                 7.0       7.0
      c      oil   oil        49  buffer stop       6.0       6.0
      d      coal  coal       50  buffer stop       4.5       4.5

      siding  standing  drawn off
      coal           1          0
      oil            1          2
      milk           0          0

      No strays.

      4 wagons in 0:19.7: 4 sorted, 0 astray, 0 waiting.
      Couplings: 49 to 51 mm/s, median 51; 0 hard (over 100), 0 stalled.
      Pushing paused 1 time, for 0:04.6 in all.
      """,
  )
}

test "other comments stay comments, and so does any in a plan" with scenarios {
  check_report(
    "#1 to do: paint the hill\n{club}",
    "",
    """
      # 12 to oil length 100 friction 5
      #tank-1 to oil length 110 friction 7.9
      #13 is being painted
      van to oil length 100 friction 5 #14 to follow
      """,
    """
      wagon  for  went to  mm/s  against      friction  measured  notes
      van    oil  oil        46  buffer stop       5.0       5.0

      siding  standing  drawn off
      coal           0          0
      timber         0          0
      oil            1          0
      steel          0          0
      milk           0          0
      grain          0          0

      No strays.

      1 wagon in 0:13.0: 1 sorted, 0 astray, 0 waiting.
      Couplings: 46 to 46 mm/s, median 46; 0 hard (over 100), 0 stalled.
      """,
  )
}

test "a track that's too short for its switch is refused, with the length that it needs"
    with scenarios {
  with_tool(() => {
    write_file(
      "yard",
      """
        throw 500
        track hill length 384 fall 55 to coal oil
        siding coal length 900 fall 3
        siding oil length 900 fall 3
        """,
    )
    write_file("day", "a to coal length 100 friction 5")
    wanted = "a length of at least 385 for its switch to be thrown in time"
    expect run_command("yard day")
      == CommandResult { exit_code: 1, stderr: "hump: yard:2: 'hill' needs {wanted}\n" }
  })
}

test "a figure for stiff that's out of range is refused" with scenarios {
  with_tool(() => {
    write_file("yard", "stiff 200.1\n{three_sidings}")
    write_file("day", "a to coal length 100 friction 7")
    wanted = "a number from 0.0 to 200.0 in steps of 0.1 (per mille)"
    expect run_command("yard day") == CommandResult {
      exit_code: 1,
      stderr: "hump: yard:1: expected {wanted}, but found '200.1'\n",
    }
  })
}

test "a wagon may fill its siding's room, but one that's longer is refused" with scenarios {
  with_tool(() => {
    write_file("yard", three_sidings.trim_prefix("engine 2\n"))
    write_file("day", "a to coal length 350 friction 5\nb to oil length 351 friction 5\n")
    expect run_command("yard day") == CommandResult {
      exit_code: 1,
      stderr: "hump: day:2: 'b' is longer than the 350 mm of room in 'oil'\n",
    }
  })
}

// This many lines are several pieces of the file.
fn long_list() -> Text {
  List.filled_by(7000, number => "van-{number} to oil length 100 friction 5.5\n").join("")
}

fn listed_names(report: Str) -> List<Text> {
  report.cut_text("\n\n").0.lines()[1..].map(line => "{line.cut(' ').0}")
}

test "a long list is read whole and in order, wherever its lines fall" with scenarios {
  set_time_limit(120s)
  with_tool(() => {
    // These put a line's start just before, at and just after the start of a piece, and a whole
    // piece inside a line.
    comment = "#".repeat(each(65_531, 65_532, 65_533, 200_000))
    write_file("long", "\u{feff}{comment}\n{long_list()}last to coal length 20 friction 0")
    expect listed_names(run_command("plan long").stdout)
      == List.filled_by(7000, number => "van-{number}") + ["last"]
  })
}

test "a mistake far down a long list is found" with scenarios {
  set_time_limit(120s)
  with_tool(() => {
    write_file("twice", "{long_list()}van-3 to coal length 20 friction 0\nnonsense")
    expect run_command("plan twice") == CommandResult {
      exit_code: 1,
      stderr: "hump: twice:7001: there's already a wagon 'van-3'\n",
    }

    write_file("repeat", "{long_list()}van-3  to coal length 20 friction 0 # again")
    expect run_command("plan repeat").stderr.ends_with(":7001: there's already a wagon 'van-3'\n")

    write_file("binary", concat([long_list(), "# ", [u8(0xff)]]))
    expect run_command("plan binary").exit_code == 2
  })
}

test "a wagon whose name begins with # and a digit is refused, in a list of any size"
    with scenarios {
  set_time_limit(120s)
  with_tool(() => {
    (before, line) = each(("van to coal length 100 friction 5\n", 2), (long_list(), 7001))
    write_file("day", "{before}#12 to oil length 100 friction 5\n")
    expect run_command("plan day") == CommandResult {
      exit_code: 1,
      stderr: "hump: day:{line}: '#12' can't be a wagon, since names can't begin with '#'\n",
    }
  })
}
