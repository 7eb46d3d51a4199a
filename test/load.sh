#!/bin/sh
# Loads large machines through the built program, $PROGRAM.
set -eu
. "$(dirname "$0")/machines.sh"

# Checks that the file `loaded` doesn't collide, and has this many bobbins.
expect_bobbins() {
  "$PROGRAM" bobbins loaded 0 > out
  [ "$(wc -l < out)" -eq "$1" ] || { echo "expected $1 bobbins, but got $(wc -l < out)"; exit 1; }
}

# The laboratory allows two seconds for each of these.
grid 12 > wheels
timeout 2 "$PROGRAM" load wheels auto -s all=pass > loaded
expect_bobbins 48
ring 50000 > wheels
timeout 2 "$PROGRAM" load wheels x. -s all=pass > loaded
expect_bobbins 100000

# The largest ring, with each of its wheels a track of its own.
ring 1250000 | "$PROGRAM" load - auto > loaded
expect_bobbins 2500000

# The same, with a bobbin in every other wheel. Each new track has to miss two of those.
{
  ring 1250000
  awk 'BEGIN { for (i = 1; i < 1250000; i += 2) print "bobbins red W" i ".1" }'
} | "$PROGRAM" load - x... --add > loaded
expect_bobbins 1250000
