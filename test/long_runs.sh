#!/bin/sh
# Runs round braiders for a long time through the built program, $PROGRAM. The checksums are of what
# the program printed before it was tuned, when it took every step in the plainest way.
set -eu

# A ring of $1 wheels, with a bobbin in every other notch of both tracks. The second track's start
# $2 notches along, so that they don't collide with the first's.
ring() {
  awk -v n="$1" 'BEGIN { printf "ring 4"; for (i = 0; i < n; i++) printf " W%d", i; print "\nswitch all=pass" }' > wheels
  cat wheels
  "$PROGRAM" tracks wheels | awk -v shift="$2" '/^track/ {
    printf "bobbins %s", second ? "ivory" : "crimson"
    for (i = 3 + second * shift; i <= NF; i += 2) printf " %s", $i
    print ""
    second = 1
  }'
}

expect_checksum() {
  expected=$1
  shift
  actual=$("$PROGRAM" "$@" | cksum)
  [ "$actual" = "$expected" ] || { echo "$*: expected $expected, but got $actual"; exit 1; }
}

ring 72 1 > round
ring 50000 0 > wide
expect_checksum '3992528042 41813508' picture round -n 288
expect_checksum '774491756 1926401738' crossings round -n 100000
expect_checksum '332346080 936302784' braid round -n 20000
expect_checksum '1540782276 800106' braid wide -n 0
