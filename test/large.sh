#!/bin/sh
# Runs machines far larger than a desk's through the built program, $PROGRAM.
set -eu
. "$(dirname "$0")/machines.sh"

# A ring of 1,000 wheels, with a bobbin in every other notch of both its tracks.
full_ring 1000 0 red red > ring
"$PROGRAM" braid ring -n 4 > out
grep -qx 'machine: 1,000 wheels, 2,000 bobbins on 2 tracks' out
grep -qx 'repeat: 2000 steps, 4000 mm of cord' out
if grep -q warning out; then exit 1; fi
"$PROGRAM" crossings ring > out
tail -n 1 out | grep -q '^step 48,'
"$PROGRAM" picture ring -n 2 > out
tail -n 1 out | grep -qx '</svg>'

# The two bobbins first meet at a step that's 25,000 modulo 100,000 and 25,001 modulo 100,001.
printf 'wheel A 100000\nwheel B 100001 on A 90\n' > late
echo 'bobbins red A.1 B.1' >> late
if "$PROGRAM" braid late 2> err; then exit 1; fi
grep -q 'rejected at step 10000025000:' err

# With wheels twenty times that size, looking at every step on the way would take ten minutes.
printf 'wheel A 2000000\nwheel B 2000001 on A 90\n' > later
echo 'bobbins red A.1 B.1' >> later
if timeout 30 "$PROGRAM" braid later 2> err; then exit 1; fi
grep -q 'rejected at step 4000000500000:' err

# Lone wheels of every size up to 100 have a repeat of 41 digits, which brings every bobbin home.
awk 'BEGIN { for (n = 2; n <= 100; n++) printf "wheel W%d %d at %d 0\nbobbins red W%d.1\n", n, n, 300 * n, n }' > sizes
repeat=69720375229712477164533808935312303556800
"$PROGRAM" braid sizes > out
grep -q "^repeat: $repeat steps" out
grep -q '^warning: 99 groups' out
"$PROGRAM" bobbins sizes 0 > start
"$PROGRAM" bobbins sizes $repeat > end
cmp start end

# The largest wheel is searched from every direction, and the longest picture is drawn.
printf 'wheel A 5000000\nbobbins red A.1 A.77\n' > largest
"$PROGRAM" braid largest -n 0 > out
grep -q '^repeat: 5000000 steps' out
if grep -q warning out; then exit 1; fi
printf 'wheel A 3\nwheel B 3 on A 90\nswitch all=pass\nbobbins red A.1 B.2 A.2\n' > plait
"$PROGRAM" picture plait -n 1000000 | tail -n 1 | grep -qx '</svg>'

# The widest picture is drawn too.
passing_ring 5000 | "$PROGRAM" load - x. | "$PROGRAM" picture - -n 0 > out
grep -q '>machine: 5,000 wheels, 10,000 bobbins on 2 tracks<' out
tail -n 1 out | grep -qx '</svg>'
