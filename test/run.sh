#!/bin/sh
# Runs the built program, $PROGRAM, on the examples.
set -eu
examples=$(dirname "$0")/../examples

"$PROGRAM" "$examples/club.plan" "$examples/morning.wagons" > report
grep -q '^8 wagons in .* 0 waiting\.$' report || { cat report; exit 1; }

code=0
"$PROGRAM" missing --random 1 2> error || code=$?
[ "$code" = 2 ]
grep -q 'no such file or folder' error
