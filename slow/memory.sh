#!/bin/sh
# README.md's rule for a planner's memory has to be within a factor of two of the most that a program
# takes. That depends on the machine, so run this by hand, from the project's top. It needs GNU time.
set -e
stet build bench/memory/main.stet -o tmp/memory
status=0

# Takes the vehicles, the tiles and the share of each map that's missing.
measure() {
  needed=$(/usr/bin/time -f %M -o tmp/memory.txt tmp/memory "$@")
  awk -v vehicles="$1" -v tiles="$2" -v missing="$3" -v needed="$needed" '{
    words = int((vehicles + 63) / 64)
    gap_bytes = 8 * missing * tiles
    rule = tiles * (8 + 8 * words) + needed * (16 + words)
    rule += vehicles * (300 + (gap_bytes < tiles / 8 ? gap_bytes : tiles / 8))
    taken = 1024 * $1
    printf "%d vehicles, %d tiles, %g%% missing: %.0f MiB, and %.0f by the rule\n",
      vehicles, tiles, 100 * missing, taken / 2^20, rule / 2^20
    exit taken > 2 * rule || rule > 2 * taken
  }' tmp/memory.txt || status=1
}

for size in "1 4000000" "12 4000000" "64 1000000" "65 1000000" "1024 65536" "10000 65536" \
    "100000 4096" "1000000 100"; do
  for missing in 0.001 0.05 0.1 0.5 1; do measure $size $missing; done
done

exit $status
