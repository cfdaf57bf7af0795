#!/bin/sh
# Runs the built program on a dozen legs and half a million cells. The other tests run vector code
# a lane at a time, so this is where the real instructions are compared with the plain version.
set -eu

"$PROGRAM" sample map course

timeout 10 "$PROGRAM" plan map course > report
test "$(grep -c '^[S0-9]*-[F0-9]* .* m .* m .*[0-9]:[0-9][0-9]' report)" = 12
grep -q '^total ' report

"$PROGRAM" check map course > compared
echo "0 of 6,516,432 times differ from the plain version's" | diff - compared

# The picture is saved in pieces, and a device has to be written another way.
"$PROGRAM" plan map course -o /dev/null | diff - report
