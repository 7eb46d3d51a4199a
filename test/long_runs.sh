#!/bin/sh
# Runs round braiders for a long time through the built program, $PROGRAM. The checksums are of what
# the program printed before it was tuned, when it took every step in the plainest way.
set -eu
. "$(dirname "$0")/machines.sh"

expect_checksum() {
  expected=$1
  shift
  actual=$("$PROGRAM" "$@" | cksum)
  [ "$actual" = "$expected" ] || { echo "$*: expected $expected, but got $actual"; exit 1; }
}

full_ring 72 1 crimson ivory > round
full_ring 50000 0 crimson ivory > wide
expect_checksum '3992528042 41813508' picture round -n 288
expect_checksum '774491756 1926401738' crossings round -n 100000
expect_checksum '332346080 936302784' braid round -n 20000
expect_checksum '1540782276 800106' braid wide -n 0
