#!/bin/sh
# Sorts the most wagons that --random allows in passes, pushed so fast that many stray again and
# again, and checks from the report alone that each ends in its own siding and is counted once.
set -eu
here=$(dirname "$0")
plan=$here/../examples/club.plan
count=1000000

"$PROGRAM" "$plan" --random $count --push 200 --again > report
STET_CORES=1 "$PROGRAM" "$plan" --random $count --push 200 --again | cmp - report

cat > rules.awk <<'END_OF_RULES'
  section == "wagons" {
    check($1 == "w" wagons && $2 == $3, "each wagon has one line, in order, and is in its own siding")
    if (match($0, / pass [0-9]+/)) { trips_left[$1] = substr($0, RSTART + 6, RLENGTH - 6) - 1 }
  }
  section == "strays" {
    pass = $2 + 0
    check(pass * count + substr($3, 2) > last, "strays are listed by pass, and then in order")
    last = pass * count + substr($3, 2)
    check(++strayed[$3] == pass && trips_left[$3]-- > 0, "a wagon strays in each pass before its last")
    strays[pass]++
  }
  section == "summary" { line = $0 }
  END {
    check(pass > 3, "wagons stray in many passes")
    for (wagon in trips_left) check(trips_left[wagon] == 0, "every trip that strayed is listed")
    sizes = count
    for (each = 1; each <= pass; each++) sizes = sizes ", " strays[each]
    check(line == "Wagons in each pass: " sizes ".", "a pass is the strays of the last")
  }
END_OF_RULES
awk -v count=$count -f "$here/report.awk" -f rules.awk report
