#!/bin/sh
# The sweeps look for stale tiles 64 at a time, and only a map of over 1,024 x 2,048 cells has a
# wave with more than that. This compares them with the plain version on such a map.
set -eu

"$PROGRAM" sample map unused --size 2300
printf '%s\n' '275 1165' '2100 300' > course

"$PROGRAM" plan map course | grep -q '^total '
"$PROGRAM" check map course > compared
echo "0 of 10,580,000 times differ from the plain version's" | diff - compared
