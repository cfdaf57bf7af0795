#!/bin/sh
# Runs the built program on a dozen legs and half a million cells. The other tests run vector code
# a lane at a time, so this is where the real instructions are compared with the plain version.
set -eu

"$PROGRAM" sample map course

timeout 10 "$PROGRAM" plan map course > report
test "$(grep -c '^[S0-9]*-[F0-9]* .* m .* m .*[0-9]:[0-9][0-9]' report)" = 12
grep -q '^total ' report

"$PROGRAM" check map course > compared
echo "0 of 6,516,432 times differ from the plain version's" | diff - compared

# The picture is saved in pieces, and a device has to be written another way.
"$PROGRAM" plan map course -o /dev/null | diff - report

# The vector instructions leave out closed cells, and measure slopes toward them, as the plain
# version does.
cat >> course <<END
area 300 250  420 280  310 400  430 390
barrier 354 707  380 420  707 300
passage 250 330  600 360
END

"$PROGRAM" check map course | diff - compared
"$PROGRAM" plan map course | grep -q 'ignoring the closures saves'
