# Prints the machines that the scripts beside it use. It has no #! line, so it isn't run as a test.

# A ring of $1 wheels with 4 notches, with every switch keeping.
ring() {
  awk -v n="$1" 'BEGIN { printf "ring 4"; for (i = 0; i < n; i++) printf " W%d", i; print "" }'
}

# A ring of $1 wheels with every switch passing, which makes two tracks.
passing_ring() {
  ring "$1"
  echo 'switch all=pass'
}

# The same, with a bobbin in every other notch of both tracks, in the colors $3 and $4. The second
# track's start $2 notches along, so that they don't collide with the first's.
full_ring() {
  passing_ring "$1"
  passing_ring "$1" | "$PROGRAM" tracks - | awk -v shift="$2" -v one="$3" -v other="$4" '/^track/ {
    printf "bobbins %s", second ? other : one
    for (i = 3 + second * shift; i <= NF; i += 2) printf " %s", $i
    print ""
    second = 1
  }'
}

# A grid of $1 by $1 wheels with 4 notches, with every switch keeping.
grid() {
  awk -v n="$1" 'BEGIN { for (i = 0; i < n * n; i++) print "wheel W" i, 4, "at", 8 * (i % n), 8 * int(i / n) }'
}

# A lace of $1 by $1 wheels with $2 notches. Its switches repeat every $3 columns, and $4 says for
# each wheel of the repeat whether it passes to the right (r), and whether it passes downward (d).
lace() {
  awk -v n="$1" -v size="$2" -v width="$3" -v passes="$4" 'BEGIN { height = split(passes, s) / width
    for (y = 0; y < n; y++) for (x = 0; x < n; x++) { w = "W" x "_" y; p = s[y % height * width + x % width + 1]
      print "wheel", w, size, "at", 2 * size * x, 2 * size * y
      if (p ~ /r/ && x < n - 1) print "switch " w "-W" x + 1 "_" y "=pass"
      if (p ~ /d/ && y < n - 1) print "switch " w "-W" x "_" y + 1 "=pass" } }'
}
