# Takes apart a full report on `count` wagons, and checks that each is counted once, in the siding
# that it went to. A script's own rules come after these. They see each line but the headings, with
# `section` as "wagons", "sidings", "strays" or "summary", and `wagons` as the count so far.
function check(holds, rule) { if (!holds) { print "failed: " rule; failed = 1; exit 1 } }

BEGIN { split("wagons sidings strays summary", sections); section = sections[++section_number] }
NF == 0 { section = sections[++section_number]; lines_in_section = 0; next }
++lines_in_section == 1 && section != "summary" { next }

section == "wagons" { wagons++; arrived[$3]++ }

section == "sidings" {
  check($2 + $3 == arrived[$1], "a siding has the wagons that went to it")
  in_sidings += $2 + $3
}

END {
  if (failed) exit 1
  check(wagons == count && in_sidings == count, "every wagon is in a siding")
}
