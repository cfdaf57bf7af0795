#!/bin/sh
# Runs the built program on a course of 30 legs and a map of four million cells, which is the load
# that it's tuned for. The checksums were confirmed with a slow version of the program, which swept
# the whole map from every control and flooded the ground around each waypoint.
set -eu

"$PROGRAM" sample map unused --size 2000
tr , '\n' > course <<END
275 1165, 196 883, 109 705, 249 494, 197 468, 163 152, 268 144, 582 11
282 198, 274 516, 578 731, 632 1003, 794 1317, 751 1630, 694 1748, 363 1705
181 1617, 148 1634, 5 1902, 188 1972, 224 1955, 425 1949, 603 1676, 768 1797
959 1921, 1314 1979, 1487 1876, 1700 1857, 1932 1800, 1944 1767, 1997 1698
END

timeout 60 "$PROGRAM" plan map course > report
tail -n 1 report | grep -qx 'total   27583 m  33704 m  240:24'
test "$(cksum < report)" = "2746563673 1381"
test "$(cksum < routes.png)" = "1350937036 3281344"
