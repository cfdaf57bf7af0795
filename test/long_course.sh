#!/bin/sh
# Runs the built program on a course of 30 legs and a map of four million cells, which is the load
# that it's tuned for.
set -eu

"$PROGRAM" sample map unused --size 2000
tr , '\n' > course <<END
275 1165, 196 883, 109 705, 249 494, 197 468, 163 152, 268 144, 582 11
282 198, 274 516, 578 731, 632 1003, 794 1317, 751 1630, 694 1748, 363 1705
181 1617, 148 1634, 5 1902, 188 1972, 224 1955, 425 1949, 603 1676, 768 1797
959 1921, 1314 1979, 1487 1876, 1700 1857, 1932 1800, 1944 1767, 1997 1698
END

timeout 60 "$PROGRAM" plan map course > report
tail -n 1 report | grep -qx 'total   27583 m  33704 m  240:24'

# This report agrees with a slow planner's, which sweeps the whole map from every control and floods
# the ground around each waypoint. The way by the path on leg 5-6 is only checked by eye.
test "$(cksum < report)" = "436823539 1387"

# The picture's routes rest on the same checks. The labels' places are only checked by eye.
test "$(cksum < routes.png)" = "1586066864 3281825"

# Listing the points adds a line for each route, and changes nothing else.
timeout 60 "$PROGRAM" plan map course --points -o listed.png > listed
head -n "$(wc -l < report)" listed | diff - report
cmp listed.png routes.png
test "$(grep -c ' fastest: ' listed)" = 30
test "$(grep -c ' next best: ' listed)" = "$(grep -c '%)$' report)"

# The same course with 100 closures of 20 points: zigzag barriers, toothed areas, and a passage over
# each barrier.
awk 'BEGIN {
  for (i = 0; i < 100; i++) {
    x = 60 + int(i / 3) % 3 * 170 + int(i / 27) * 420
    y = 60 + int(i / 3) * 410 % 1830
    printf "%s", i % 3 == 0 ? "barrier" : i % 3 == 1 ? "passage" : "area"
    for (k = 0; k < 20; k++) {
      if (i % 3 == 0) printf "  %d %d", x + 9 * k, y + k % 2 * 12
      if (i % 3 == 1) printf "  %d %d", x + 80 + k % 2, y - 20 + 3 * k
      if (i % 3 == 2) printf "  %d %d", x + 9 * (k < 10 ? k : 19 - k), y + (k < 10 ? 40 : 90) + k % 2 * 9
    }
    print ""
  }
}' >> course

status=0
timeout 60 "$PROGRAM" plan map course > closed || status=$?
test "$status" = 1  # Two of the controls are on closed ground.

# This is the program's own answer, with no separate check, so it only shows that nothing changed.
test "$(cksum < closed)" = "1277828620 1886"
