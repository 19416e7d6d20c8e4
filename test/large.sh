#!/bin/sh
# Sorts the most wagons that --random allows, pushed fast enough for many to stray, and checks from
# the report alone that each is accounted for exactly once.
set -eu
plan=$(dirname "$0")/../examples/club.plan
count=1000000

"$PROGRAM" "$plan" --random $count --push 150 > report

awk -v count=$count '
  function check(holds, rule) { if (!holds) { print "failed: " rule; failed = 1; exit 1 } }
  NF == 0 { section++; is_heading = 1; next }
  NR == 1 || is_heading && section < 3 { is_heading = 0; next }
  section == 0 {
    check($1 == "w" ++wagons, "each wagon has one line, in order")
    arrived[$3]++
    if ($2 != $3) { astray[$1] = $3 ","; strays++ }
  }
  section == 1 { check($2 + $3 == arrived[$1], "a siding has the wagons that went to it"); held += $2 + $3 }
  section == 2 { check(astray[$1] == $4, "a listed stray is astray"); delete astray[$1]; listed++ }
  END {
    if (failed) exit 1
    check(wagons == count && held == count, "every wagon is in a siding")
    check(strays > 0 && listed == strays, "every stray is listed")
  }
' report
