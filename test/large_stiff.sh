#!/bin/sh
# Sorts a million wagons, of which one in twenty is stiff, and checks from the report alone that the
# holds lose none, count none twice, and spare the club most of its strays and hard couplings.
set -eu
here=$(dirname "$0")
club=$here/../examples/club.plan
count=1000000

{ echo "stiff 12"; cat "$club"; } > plan
awk -v count=$count -f "$here/wagons.awk" "$club" |
  awk 'NR % 20 == 0 { $7 = 13 + NR / 20 % 13 } { print }' > wagons
"$PROGRAM" plan wagons > report
STET_CORES=1 "$PROGRAM" plan wagons | cmp - report
"$PROGRAM" "$club" wagons > unheld

cat > rules.awk <<'END_OF_RULES'
  section == "wagons" {
    check(substr($1, index($1, "-") + 1) + 0 == wagons, "each wagon has one line, in order")
    check($($5 == "buffer" ? 8 : 7) <= 12 || $NF == "stiff", "one that measures over 12 is stiff")
  }
END_OF_RULES
awk -v count=$count -f "$here/report.awk" -f rules.awk report

for note in ' stray' ' hard'; do
  [ $((4 * $(grep -c "$note" report))) -lt "$(grep -c "$note" unheld)" ]
done

# The yard that's watched comes to the same time and strays. It's slower, so it has fewer wagons.
head -n 100000 wagons > fewer
watched=$("$PROGRAM" plan fewer --at 1000h | awk 'END { print $1 ":", $6, $8 }')
[ "$("$PROGRAM" plan fewer --brief | awk '/ wagons in .* waiting/ { print $4, $7, "finished" }')" = "$watched" ]
