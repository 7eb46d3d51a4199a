#!/bin/sh
# Loads lace grids through the built program, $PROGRAM. The laboratory allows five seconds for each.
set -eu
. "$(dirname "$0")/machines.sh"

lace 24 8 2 'rd r d - d r d d' > lace

# No shifts work for x......, which auto has to find out before it takes a longer pattern.
code=0
timeout 5 "$PROGRAM" load lace x...... > out 2> err || code=$?
[ "$code" = 1 ] || { echo "x......: expected exit code 1, but got $code"; exit 1; }
grep -q pattern err
[ ! -s out ]

timeout 5 "$PROGRAM" load lace auto > out 2> err
[ ! -s err ]
"$PROGRAM" load lace x............. | cmp - out
"$PROGRAM" braid out -n 0 | grep -qx 'machine: 576 wheels, 240 bobbins on 45 tracks'
