# Reads a plan, and writes a list of `count` ordinary wagons for its sidings.
$1 == "siding" { sidings[siding_count++] = $2 }

END {
  split("hopper tank van bolster flat", kinds)
  srand(1)
  for (number = 1; number <= count; number++) {
    printf "%s-%d to %s length %d friction %.1f\n", kinds[1 + int(rand() * 5)], number,
      sidings[int(rand() * siding_count)], 80 + int(rand() * 51), 4 + int(rand() * 51) / 10
  }
}
