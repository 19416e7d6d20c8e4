#!/bin/sh
# Sorts long trains on one core and on all of them, and checks that the reports are the same.
set -eu
here=$(dirname "$0")
examples=$here/../examples
count=500000

awk -v count=$count -f "$here/wagons.awk" "$examples/wide.plan" > wagons
"$PROGRAM" "$examples/wide.plan" wagons --push 90 > report
STET_CORES=1 "$PROGRAM" "$examples/wide.plan" wagons --push 90 | cmp - report

# Each wagon has its line, in order, with its own siding and friction.
awk '{ print $1, $3, $7 }' wagons > listed
head -n $((count + 1)) report | awk 'NR > 1 { print $1, $2, $($5 == "buffer" ? 7 : 6) }' | cmp - listed

# These are the checksums of what the yard that's watched comes to, which is too slow to run here.
[ "$("$PROGRAM" "$examples/club.plan" --random 200000 --push 150 | cksum)" = "1401614241 13640568" ]
[ "$("$PROGRAM" "$examples/wide.plan" --random 200000 --push 150 | cksum)" = "191779235 13715101" ]
