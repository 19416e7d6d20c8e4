#!/bin/sh
# Times each program that's named on five large loads, and checks that they all print the same.
#
#     stet build -o tmp/new && bench/loads.sh tmp/old tmp/new
set -eu
club=$(dirname "$0")/../examples/club.plan
wide=$(dirname "$0")/../examples/wide.plan
work=$(mktemp -d)
trap 'rm -r "$work"' EXIT

awk -v count=500000 -f "$(dirname "$0")/../test/wagons.awk" "$club" > "$work/club.wagons"
awk -v count=500000 -f "$(dirname "$0")/../test/wagons.awk" "$wide" > "$work/wide.wagons"

# Prints the best time of five runs, and the peak memory of the last.
measure() {
  for _ in 1 2 3 4 5; do
    rm -f "$work/report"
    start=$(date +%s%N)
    /usr/bin/time -f %M -o "$work/memory" "$@" > "$work/report"
    echo $((($(date +%s%N) - start) / 1000000))
  done | sort -n | head -n 1 | tr '\n' ' '
  printf 'ms, %s MB' $(($(cat "$work/memory") / 1024))
}

load() {
  title=$1
  shift
  printf '%-20s' "$title"
  rm -f "$work/first"
  for program in $programs; do
    printf '%20s' "$(measure "$program" "$@")"
    [ -e "$work/first" ] || cp "$work/report" "$work/first"
    cmp "$work/first" "$work/report"
  done
  echo
}

programs=$*
load 'club, 50 mm/s' "$club" "$work/club.wagons"
load 'club, 150 mm/s' "$club" "$work/club.wagons" --push 150
load 'wide, 50 mm/s' "$wide" "$work/wide.wagons"
load 'wide, 150 mm/s' "$wide" "$work/wide.wagons" --push 150
load 'a million, brief' "$club" --random 1000000 --brief
