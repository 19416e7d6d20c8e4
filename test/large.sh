#!/bin/sh
# Sorts the most wagons that --random allows, pushed fast enough for many to stray, and checks from
# the report alone that each is accounted for exactly once.
set -eu
here=$(dirname "$0")
plan=$here/../examples/club.plan
count=1000000

"$PROGRAM" "$plan" --random $count --push 150 > report

cat > rules.awk <<'END_OF_RULES'
  section == "wagons" {
    check($1 == "w" wagons, "each wagon has one line, in order")
    if ($2 != $3) { astray[$1] = $3 ","; strays++ }
  }
  section == "strays" { check(astray[$1] == $4, "a listed stray is astray"); delete astray[$1]; listed++ }
  END { check(strays > 0 && listed == strays, "every stray is listed") }
END_OF_RULES
awk -v count=$count -f "$here/report.awk" -f rules.awk report
