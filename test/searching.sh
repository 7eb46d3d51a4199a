#!/bin/sh
# Checks when the built program, $PROGRAM, says that it's still searching. This takes a real clock,
# so the cases run a few at a time.
set -eu
. "$(dirname "$0")/machines.sh"

# Ruling out the short patterns for this grid takes hours.
{ grid 20; echo 'switch all=pass'; } > grid

# The least shifts for this lace aren't found in minutes.
lace 24 4 2 'rd rd rd rd r rd r rd' > slow_lace

# Stops the program after $2 seconds, and expects it to have said so $1 times by then.
expect_notes() {
  notes=$1 seconds=$2
  shift 2
  err=$(mktemp ./err.XXXXXX)
  code=0
  timeout "$seconds" "$PROGRAM" "$@" > "$err.out" 2> "$err" || code=$?
  [ "$code" = 124 ] && [ ! -s "$err.out" ] && [ "$(wc -l < "$err")" -eq "$notes" ] \
    && [ "$(grep -c 'searching.*very long.*longer pattern' "$err")" -eq "$notes" ] \
    || { echo "$*: expected $notes notes in $seconds s, but got exit code $code: $(cat "$err")"; exit 1; }
}

on_one_core() { (export STET_CORES=1; expect_notes "$@"); }
with_late_file() { { sleep 6; cat grid; } | expect_notes "$@"; }

# The time that a quick load spends waiting for its reader doesn't count.
with_late_reader() {
  ring 50000 | "$PROGRAM" load - x. 2> quick.err | { sleep 7; cat > quick.out; }
  [ -s quick.out ] && [ ! -s quick.err ] || { echo "a quick load said: $(cat quick.err)"; exit 1; }
}

{ cat grid; echo 'bobbins red W0.1'; } > started
{ expect_notes 1 12 load grid auto; expect_notes 0 4 load grid auto; with_late_reader; } &
pids=$!
{ expect_notes 1 9 load slow_lace x.......................; expect_notes 1 9 load started auto --add; } &
pids="$pids $!"
{ on_one_core 1 9 load slow_lace auto; expect_notes 0 7 settings grid W0-W1 -l auto; with_late_file 0 10 load - auto; } &
pids="$pids $!"

failed=0
for pid in $pids; do wait "$pid" || failed=1; done
exit $failed
