#!/bin/sh
# Checks when the built program, $PROGRAM, says that it's still searching.
set -eu

# Ruling out the short patterns for this grid takes hours.
awk 'BEGIN { for (i = 0; i < 400; i++) print "wheel W" i, 4, "at", 8 * (i % 20), 8 * int(i / 20)
  print "switch all=pass" }' > grid

# Stops the program after $2 seconds, and expects it to have said so $1 times by then.
expect_notes() {
  notes=$1 seconds=$2
  shift 2
  err=$(mktemp ./err.XXXXXX)
  code=0
  timeout "$seconds" "$PROGRAM" "$@" > "$err.out" 2> "$err" || code=$?
  [ "$code" = 124 ] && [ ! -s "$err.out" ] && [ "$(wc -l < "$err")" -eq "$notes" ] \
    && [ "$(grep -c 'searching.*very long.*longer pattern' "$err")" -eq "$notes" ] \
    || { echo "$*: expected $notes notes in $seconds s, but got exit code $code: $(cat "$err")"; exit 1; }
}

expect_notes 1 12 load grid auto
