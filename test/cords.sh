#!/bin/sh
# Finds the groups of very large cords with the built program, $PROGRAM. The checksums are of what
# it printed when it tried every pair of strands.
set -eu

# A lace of $1 by $1 wheels with $2 notches. Its switches repeat every $3 columns, and $4 says for
# each wheel of the repeat whether it passes to the right, and whether it passes downward.
lace() {
  awk -v n="$1" -v size="$2" -v width="$3" -v passes="$4" 'BEGIN { height = split(passes, s) / width
    for (y = 0; y < n; y++) for (x = 0; x < n; x++) { w = "W" x "_" y; p = s[y % height * width + x % width + 1]
      print "wheel", w, size, "at", 2 * size * x, 2 * size * y
      if (p ~ /r/ && x < n - 1) print "switch " w "-W" x + 1 "_" y "=pass"
      if (p ~ /d/ && y < n - 1) print "switch " w "-W" x "_" y + 1 "=pass" } }' | "$PROGRAM" load - auto
}

# The laboratory allows five seconds, on four cores. Other scripts share those while this one runs,
# so its limits are on the processor time of all the cores together.
limited() { (ulimit -t "$seconds"; exec "$PROGRAM" "$@"); }

expect_braid() {
  cat > machine
  limited braid machine -n 0 > out || { echo "$1: exit code $?"; exit 1; }
  [ "$(cksum < out)" = "$2" ] || { echo "$1: expected $2, but got $(cksum < out)"; exit 1; }
}

seconds=10
lace 192 4 3 'rd r r rd rd rd d d d' | expect_braid 'the net' '1999084770 147569'

seconds=5
printf 'wheel A 100001\nwheel B 100001 on A 90\n' | limited settings - -l x. > out
printf 'tried 2, run 1, one cord 1\ngroups 1, bobbins 100001, repeat 200002: A-B=pass\n' | cmp - out

# Laces that are whole, or have one loose loop, or thousands, or fall into dozens of large pieces.
seconds=20
lace 128 8 2 '- rd r rd' | expect_braid 'chain mail' '245028919 46973'
lace 128 8 4 'rd d rd d rd r - d - - rd rd' | expect_braid 'a loose loop' '1977528041 202756'
lace 128 8 2 'd r rd d rd rd' | expect_braid 'many loose loops' '2791265144 235782'
lace 128 4 3 'r - rd - rd rd rd r rd d r d' | expect_braid 'large pieces' '2161819923 196265'

# Plaits that are lopsided, or lack a strand, or have all their bobbins in one stretch of track.
seconds=5
printf 'wheel A 70001\nwheel B 30001 on A 130\nswitch all=pass\n' | "$PROGRAM" load - x. > plait
expect_braid 'a lopsided plait' '1024333840 300107' < plait
sed 's/ A\.1 / /' plait | expect_braid 'a missing strand' '3379238676 300101'
awk 'BEGIN { printf "wheel A 100001\nwheel B 100001 on A 90\nswitch all=pass\nbobbins red"
  for (i = 1; i <= 40000; i++) printf " A.%d", i; print "" }' | expect_braid 'a ribbon' '1266356465 749061'
