#!/bin/sh
# Runs the built program, $PROGRAM, on the examples.
set -eu
examples=$(dirname "$0")/../examples

"$PROGRAM" "$examples/club.plan" "$examples/morning.wagons" > report
grep -q '^8 wagons in .* 0 waiting\.$' report || { cat report; exit 1; }

# That's the report that the README shows.
sed -n '/^    wagon /,/^    Couplings/s/^ \{0,4\}//p' "$examples/../README.md" | diff - report

code=0
"$PROGRAM" missing --random 1 2> error || code=$?
[ "$code" = 2 ]
grep -q 'no such file or folder' error

# The club's plan sorts a long day's wagons with no strays, and couples 99 in 100 of them gently.
"$PROGRAM" "$examples/club.plan" --random 5000 > report
grep -q ' 5000 sorted, 0 astray, 0 waiting\.$' report
[ "$(grep -c '^w.* hard' report)" -lt 50 ]

"$PROGRAM" "$examples/club.plan" "$examples/morning.wagons" --play --speed 100 > frames
grep -q '8 of 8 pushed   0 astray   finished' frames
