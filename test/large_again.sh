#!/bin/sh
# Sorts the most wagons that --random allows in passes, pushed so fast that many stray again and
# again, and checks from the report alone that each ends in its own siding and is counted once.
set -eu
plan=$(dirname "$0")/../examples/club.plan
count=1000000

"$PROGRAM" "$plan" --random $count --push 200 --again > report
STET_CORES=1 "$PROGRAM" "$plan" --random $count --push 200 --again | cmp - report

awk -v count=$count '
  function check(holds, rule) { if (!holds) { print "failed: " rule; failed = 1; exit 1 } }
  NF == 0 { section++; is_heading = 1; next }
  NR == 1 || is_heading && section < 3 { is_heading = 0; next }
  section == 0 {
    check($1 == "w" ++wagons && $2 == $3, "each wagon has one line, in order, and is in its own siding")
    arrived[$3]++
    if (match($0, / pass [0-9]+/)) { trips_left[$1] = substr($0, RSTART + 6, RLENGTH - 6) - 1 }
  }
  section == 1 { check($2 + $3 == arrived[$1], "a siding has its own wagons"); held += $2 + $3 }
  section == 2 {
    pass = $2 + 0
    check(pass * count + substr($3, 2) > last, "strays are listed by pass, and then in order")
    last = pass * count + substr($3, 2)
    check(++strayed[$3] == pass && trips_left[$3]-- > 0, "a wagon strays in each pass before its last")
    strays[pass]++
  }
  section == 3 { line = $0 }
  END {
    if (failed) exit 1
    check(wagons == count && held == count && pass > 3, "every wagon is in a siding")
    for (wagon in trips_left) check(trips_left[wagon] == 0, "every trip that strayed is listed")
    sizes = count
    for (each = 1; each <= pass; each++) sizes = sizes ", " strays[each]
    check(line == "Wagons in each pass: " sizes ".", "a pass is the strays of the last")
  }
' report
