#!/bin/sh
# With no limit on ingredients, the city may take at most twice as long in parts as with whole replies.
# Those are the first two runs that it logs. Times are noisy, so this takes the best of three of each.
# Run it from the project's top, on a quiet machine.
set -e
stet build bench/city/main.stet -o tmp/city
for round in 1 2 3; do
  tmp/city > /dev/null 2> tmp/city_times.txt
  head -n 2 tmp/city_times.txt
done | awk '
  { ms = $(NF - 1); kind = NR % 2; if (!best[kind] || ms < best[kind]) best[kind] = ms }
  END {
    print "whole replies: " best[1] " ms, parts: " best[0] " ms"
    exit !(NR == 6 && best[0] <= 2 * best[1])
  }'
