# Reviews

## 2027-01-09, at c5cb054
I found one bug, which is about time. I saw no wrong answer, lost data or panic.

### Bug: `load` runs for minutes on a lace grid that's none of README.md's three slow cases
This is a 24 by 24 grid, listed row by row, whose switches repeat every 2 columns and 4 rows:

    awk 'BEGIN { split("rd r d - d r d d", s)
      for (y = 0; y < 24; y++) for (x = 0; x < 24; x++) { w = "W" x "_" y; p = s[y % 4 * 2 + x % 2 + 1]
        print "wheel", w, 8, "at", 16 * x, 16 * y
        if (p ~ /r/ && x < 23) print "switch " w "-W" x + 1 "_" y "=pass"
        if (p ~ /d/ && y < 23) print "switch " w "-W" x "_" y + 1 "=pass" } }' > lace.txt
    maypole load lace.txt auto

- **The right answer** is what `load lace.txt x.............` prints in 15 ms, with 240 bobbins on 45 tracks. No other pattern that `auto` tries can be loaded. The only one that takes a search to rule out is `x......`, and a plain search in Python does that in 5 ms.
- **The program** had printed nothing when I stopped it after 9 minutes. `load lace.txt x......`, which should exit with 1, did the same. `settings lace.txt W0_0-W1_0 -l auto`, with two settings, wasn't done after a minute.
- **Why it counts:** NOTES.md lets `load` be slow in the cases that README.md gives, and README.md says that there are three. Here the tracks don't all cross each other: the pattern fits 45, and no five of those all meet. The wheels are in order, and there's no `--add`.

A second grid is slow too, though its pattern is long enough to load:

    awk 'BEGIN { for (y = 0; y < 24; y++) for (x = 0; x < 24; x++) print "wheel W" x "_" y, 4, "at", 8 * x, 8 * y
      print "switch all=pass"
      for (y = 0; y < 23; y++) for (x = 0; x < 24; x += 2) if (y % 4 > 1) print "switch W" x "_" y "-W" x "_" y + 1 "=keep" }' > lace2.txt
    maypole load lace2.txt auto

It has 24 tracks, each of which meets at most 10 others. The right answer is an `x` and 23 dots, with 96 bobbins. Neither `auto` nor that pattern was done after 400 s. My search finds shifts that work in 30 ms, and `braid` accepts them. But it hadn't found the least ones after 5 minutes, so this grid may really be hard under that rule.

Such grids are rare. I saw about five among 300,000 with repeating switches, and none was smaller than 24 by 24.

### For the owner to decide
These are gaps that README.md or NOTES.md names. I tried each, and it could hurt a user.
- **Should two strands that twist and then untwist count as one cord?** Take `wheel A 4`, `wheel B 4 at 0 8`, `wheel C 4 at 8 0`, `wheel D 4 at 8 8`, `switch all=pass A-C=keep` and `bobbins red B.3 B.1`. The repeat's six crossings undo each other, and `braid` draws no crossing at all. Yet there's no warning, and `settings` counts it under "one cord". That's the rule in NOTES.md, but these strands would fall apart.
- **Should `load` say something, or give up, when its search is long?** It prints nothing, so a user can't tell seconds from days. That goes for the bug above, for `load auto` on the 20 by 20 grid, which you've accepted, and for the slow case of `--add` that NOTES.md asks about. In that one, 2 of my 20 tries weren't done after 15 s.

### What I tried
- **A separate model in Python,** on about 28,000 random trees, rings, grids and honeycombs, some turned, shuffled or with cores. It agreed on refusals, first bad steps, repeats, and what `load --add` places, with and without bobbins to keep. Groups differed on 23 machines, all with strands that only graze. Crossings differed on 43, all with two strands abreast to within 0.002 at the start or end.
- **One command against another:** 3,600 surveys against `load` and `braid`, 1,900 diagrams of up to 6,000 steps against `crossings`, `crossings` past step 1,000,000,000, and the colored diagram against the plain one.
- **Pictures** of 15 rings, grids and pairs, with the strands traced back out of the SVG. Each pair's twist matched the model to within one crossing, which the hidden top of the cord can account for. I didn't look at a rendered picture.
- **Odd input:** a byte order mark, CR LF, bytes that aren't UTF-8, wheels named `all` and `bobbins`, odd colors, steps and `-s`, and the largest positions and take-up. Also links, pipes, a folder, closed streams and a full disk.
- **Size:** grids of up to 160 by 160, and `load auto` piped into `braid` on the ring of 1,250,000 wheels, which took 2 s.

## 2027-01-09, at 2cfd2fa
This one looked where the review above didn't. I found one bug, which is about time on large machines. I saw no wrong answer, lost data or panic. The code hasn't changed since that review, so its bug and its questions are still open.

### Bug: `braid -n 0` takes minutes on a large machine that isn't a long row
This is a 192 by 192 lace grid, whose switches repeat every 3 columns and 3 rows:

    awk -v n=192 'BEGIN { for (y = 0; y < n; y++) for (x = 0; x < n; x++) { w = "W" x "_" y
      print "wheel", w, 4, "at", 8 * x, 8 * y
      if (y % 3 < 2 && x < n - 1) print "switch " w "-W" x + 1 "_" y "=pass"
      if ((y % 3 || x % 3 == 0) && y < n - 1) print "switch " w "-W" x "_" y + 1 "=pass" } }' > net.txt
    maypole load net.txt auto > loaded.txt
    maypole braid loaded.txt -n 0

- **The right answer** is 24,576 bobbins on 8,128 tracks, a repeat of 3,449,160 steps and no warning, within seconds. A plain C program that just runs these bobbins for 16 steps finds in under 2 s that no part only lies on top, from any of the directions. `load` and `bobbins` each take 0.1 s on this machine.
- **The program** gave that answer after 176 s. With n at 48, 96 and 144, it took 0.5 s, 7 s and 46 s, so the time goes at least with the square of the bobbins.
- **Why it counts:** NOTES.md lets only a very long row be slow to search for groups, and README.md says that otherwise memory is usually the limit. This machine has fewer wheels and bobbins than README.md's ring that takes 20 ms. It's far larger than a desk's, though.

A plait on two large wheels is as slow. This took 118 s, though one wheel with 200,000 bobbins takes 0.5 s:

    printf 'wheel A 100001\nwheel B 100001 on A 90\nswitch all=pass\n' | maypole load - x. | maypole braid - -n 0

### For the owner to decide
These are gaps that README.md names. I tried each, and it could hurt a user.
- **Should strands be flagged if they only ever lie on top as seen from the front?** Take `wheel A 5`, `wheel B 4 on A 130`, `wheel C 5 on B 90`, `wheel D 3 on C 50`, `switch all=pass` and `bobbins red B.3 A.2`. `crossings` shows that strand 2 only ever goes over strand 1, and `braid` draws no crossing. Yet there's no warning, and `settings` counts one cord, since the front falls between two of the directions that are tried. I saw 3 such machines in 40,000 random tries with two bobbins.
- **Should `picture` refuse, or warn of, a very wide cord?** On README.md's ring of 50,000 wheels, the default of 48 steps is under half the limit. It took 15 minutes and 1.8 GB, and printed 5.7 GB. A ring of 5,000 took 17 s.
- **May a late collision be slow to find if bobbins keep arriving?** Take `wheel A 2496000` and `wheel B 2496064 on A 90`, with a bobbin in every 64th notch from A.1 and from B.2, and two more in A.10 and B.40. It's rejected at step 97,344,623,991, after 42 s. I built this one on purpose, and doubt that a user would meet it.

### What I tried
- **The braid that a picture paints.** I read each crossing back out of the SVG, with the strand that's painted on top, and checked that one more repeat of cord adds exactly the braid that `crossings` lists. That held for about 1,200 machines of up to 64 strands, some with cores or another take-up. I also drew three pictures with a rough renderer of my own, which leaves out text, and they look right.
- **Pictures on 1, 2, 3 and 4 cores** were the same to the byte, for 500 machines and lengths.
- **Groups against the braid itself,** on about 12,000 random machines. No two strands in different groups were twisted together. But 45 had no warning though their repeat braids nothing at all, so the question above about strands that twist and untwist isn't about one odd machine.
- **Older builds,** on 2,000 random machines. `load`, `settings`, `braid`, `tracks` and `crossings` print just what they did before `--add` (18142b3). `tracks` and `crossings` also match the first version (a1d2a32), so their notch numbers haven't moved.
- **50,000 damaged files,** cut short, shuffled, with a line twice, or with odd numbers, names and colors. None caused a panic, and all that `load` printed for them read back and ran. I also tried odd white space, and `-s` on both sides of the command.
- **Size, in other shapes:** 90,000 lone wheels, 22,500 cores in one sheath, a flat braid of 40,005 strands, and large rings that are sparse or have every switch keeping. `braid -n 0` took under 2 s on each.
