#!/bin/sh
# Large fleets on large maps, through the built program. It panics at the first plan that differs
# from the plain planner's, and the counts show that there were plans to compare.
set -e
stet build tests/compare/main.stet -o tmp/compare
tmp/compare > tmp/compare.txt
diff - tmp/compare.txt <<END
1100 vehicles, 70000 tiles: 720 plans agree
2100 vehicles, 8193 tiles: 2400 plans agree
130 vehicles, 4097 tiles: 11944 plans agree
130 vehicles, 400 tiles: 28848 plans agree
20 vehicles, 4200 tiles: 28848 plans agree
1100 vehicles, 70000 tiles, limits in bytes: 240 plans agree
130 vehicles, 400 tiles, limits in bytes: 28848 plans agree
END
