# Reviews

## 2027-01-09, at c5cb054
I found one bug, which is about time. I saw no wrong answer, lost data or panic.

### Bug: `load` runs for minutes on a lace grid that's none of README.md's three slow cases
This is a 24 by 24 grid, listed row by row, whose switches repeat every 2 columns and 4 rows:

    awk 'BEGIN { split("rd r d - d r d d", s)
      for (y = 0; y < 24; y++) for (x = 0; x < 24; x++) { w = "W" x "_" y; p = s[y % 4 * 2 + x % 2 + 1]
        print "wheel", w, 8, "at", 16 * x, 16 * y
        if (p ~ /r/ && x < 23) print "switch " w "-W" x + 1 "_" y "=pass"
        if (p ~ /d/ && y < 23) print "switch " w "-W" x "_" y + 1 "=pass" } }' > lace.txt
    maypole load lace.txt auto

- **The right answer** is what `load lace.txt x.............` prints in 15 ms, with 240 bobbins on 45 tracks. No other pattern that `auto` tries can be loaded. The only one that takes a search to rule out is `x......`, and a plain search in Python does that in 5 ms.
- **The program** had printed nothing when I stopped it after 9 minutes. `load lace.txt x......`, which should exit with 1, did the same. `settings lace.txt W0_0-W1_0 -l auto`, with two settings, wasn't done after a minute.
- **Why it counts:** NOTES.md lets `load` be slow in the cases that README.md gives, and README.md says that there are three. Here the tracks don't all cross each other: the pattern fits 45, and no five of those all meet. The wheels are in order, and there's no `--add`.

A second grid is slow too, though its pattern is long enough to load:

    awk 'BEGIN { for (y = 0; y < 24; y++) for (x = 0; x < 24; x++) print "wheel W" x "_" y, 4, "at", 8 * x, 8 * y
      print "switch all=pass"
      for (y = 0; y < 23; y++) for (x = 0; x < 24; x += 2) if (y % 4 > 1) print "switch W" x "_" y "-W" x "_" y + 1 "=keep" }' > lace2.txt
    maypole load lace2.txt auto

It has 24 tracks, each of which meets at most 10 others. The right answer is an `x` and 23 dots, with 96 bobbins. Neither `auto` nor that pattern was done after 400 s. My search finds shifts that work in 30 ms, and `braid` accepts them. But it hadn't found the least ones after 5 minutes, so this grid may really be hard under that rule.

Such grids are rare. I saw about five among 300,000 with repeating switches, and none was smaller than 24 by 24.

### For the owner to decide
These are gaps that README.md or NOTES.md names. I tried each, and it could hurt a user.
- **Should two strands that twist and then untwist count as one cord?** Take `wheel A 4`, `wheel B 4 at 0 8`, `wheel C 4 at 8 0`, `wheel D 4 at 8 8`, `switch all=pass A-C=keep` and `bobbins red B.3 B.1`. The repeat's six crossings undo each other, and `braid` draws no crossing at all. Yet there's no warning, and `settings` counts it under "one cord". That's the rule in NOTES.md, but these strands would fall apart.
- **Should `load` say something, or give up, when its search is long?** It prints nothing, so a user can't tell seconds from days. That goes for the bug above, for `load auto` on the 20 by 20 grid, which you've accepted, and for the slow case of `--add` that NOTES.md asks about. In that one, 2 of my 20 tries weren't done after 15 s.

### What I tried
- **A separate model in Python,** on about 28,000 random trees, rings, grids and honeycombs, some turned, shuffled or with cores. It agreed on refusals, first bad steps, repeats, and what `load --add` places, with and without bobbins to keep. Groups differed on 23 machines, all with strands that only graze. Crossings differed on 43, all with two strands abreast to within 0.002 at the start or end.
- **One command against another:** 3,600 surveys against `load` and `braid`, 1,900 diagrams of up to 6,000 steps against `crossings`, `crossings` past step 1,000,000,000, and the colored diagram against the plain one.
- **Pictures** of 15 rings, grids and pairs, with the strands traced back out of the SVG. Each pair's twist matched the model to within one crossing, which the hidden top of the cord can account for. I didn't look at a rendered picture.
- **Odd input:** a byte order mark, CR LF, bytes that aren't UTF-8, wheels named `all` and `bobbins`, odd colors, steps and `-s`, and the largest positions and take-up. Also links, pipes, a folder, closed streams and a full disk.
- **Size:** grids of up to 160 by 160, and `load auto` piped into `braid` on the ring of 1,250,000 wheels, which took 2 s.
