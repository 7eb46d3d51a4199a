#!/bin/sh
# Finds the groups of very large cords with the built program, $PROGRAM. The checksums are of what
# it printed when it tried every pair of strands.
set -eu
. "$(dirname "$0")/machines.sh"

# Runs the program for at most $1 seconds of processor time, on all the cores together. The
# laboratory allows five seconds on four cores, which is up to 20 of these. The clock wouldn't do,
# since other scripts share the cores while this one runs.
limited() { (ulimit -t "$1"; shift; exec "$PROGRAM" "$@"); }

# Braids the machine on standard input. The arguments are its name, its limit and its checksum.
expect_braid() {
  name=$1 seconds=$2 expected=$3
  cat > machine
  limited "$seconds" braid machine -n 0 > out || { echo "$name: exit code $?"; exit 1; }
  [ "$(cksum < out)" = "$expected" ] || { echo "$name: expected $expected, but got $(cksum < out)"; exit 1; }
}

loaded_lace() { lace "$@" | "$PROGRAM" load - auto; }

loaded_lace 192 4 3 'rd r r rd rd rd d d d' | expect_braid 'the net' 10 '1999084770 147569'

printf 'wheel A 100001\nwheel B 100001 on A 90\n' | limited 5 settings - -l x. > out
printf 'tried 2, run 1, one cord 1\ngroups 1, bobbins 100001, repeat 200002: A-B=pass\n' | cmp - out

# Laces that are whole, or have one loose loop, or thousands, or fall into dozens of large pieces.
loaded_lace 128 8 2 '- rd r rd' | expect_braid 'chain mail' 20 '245028919 46973'
loaded_lace 128 8 4 'rd d rd d rd r - d - - rd rd' | expect_braid 'a loose loop' 20 '1977528041 202756'
loaded_lace 128 8 2 'd r rd d rd rd' | expect_braid 'many loose loops' 20 '2791265144 235782'
loaded_lace 128 4 3 'r - rd - rd rd rd r rd d r d' | expect_braid 'large pieces' 20 '2161819923 196265'

# Plaits that are lopsided, or lack a strand, or have all their bobbins in one stretch of track.
printf 'wheel A 70001\nwheel B 30001 on A 130\nswitch all=pass\n' | "$PROGRAM" load - x. > plait
expect_braid 'a lopsided plait' 5 '1024333840 300107' < plait
sed 's/ A\.1 / /' plait | expect_braid 'a missing strand' 5 '3379238676 300101'
awk 'BEGIN { printf "wheel A 100001\nwheel B 100001 on A 90\nswitch all=pass\nbobbins red"
  for (i = 1; i <= 40000; i++) printf " A.%d", i; print "" }' | expect_braid 'a ribbon' 5 '1266356465 749061'
