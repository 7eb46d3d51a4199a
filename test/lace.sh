#!/bin/sh
# Loads lace grids through the built program, $PROGRAM. The laboratory allows five seconds for each.
set -eu

awk 'BEGIN { split("rd r d - d r d d", s)
  for (y = 0; y < 24; y++) for (x = 0; x < 24; x++) { w = "W" x "_" y; p = s[y % 4 * 2 + x % 2 + 1]
    print "wheel", w, 8, "at", 16 * x, 16 * y
    if (p ~ /r/ && x < 23) print "switch " w "-W" x + 1 "_" y "=pass"
    if (p ~ /d/ && y < 23) print "switch " w "-W" x "_" y + 1 "=pass" } }' > lace

# No shifts work for x......, which auto has to find out before it takes a longer pattern.
code=0
timeout 5 "$PROGRAM" load lace x...... > out 2> err || code=$?
[ "$code" = 1 ] || { echo "x......: expected exit code 1, but got $code"; exit 1; }
grep -q pattern err
[ ! -s out ]

timeout 5 "$PROGRAM" load lace auto > out 2> err
[ ! -s err ]
"$PROGRAM" load lace x............. | cmp - out
"$PROGRAM" braid out -n 0 | grep -qx 'machine: 576 wheels, 240 bobbins on 45 tracks'
