# Maypole braiding machine

A desk model of a cord braider. You lay out meshing notched wheels, place colored bobbins and set the switches that pass them from wheel to wheel. It finds the repeat, draws the braid and flags groups of strands that never interlace. A setting that would cause a collision is rejected at its first bad step.

    stet build -o tmp/maypole

    tmp/maypole braid machines/plait.txt -n 2
    tmp/maypole picture machines/maypole.txt > tmp/cord.svg
    tmp/maypole braid machines/six.txt -s A-D=keep -s B-E=keep -s C-F=keep   # two loose cords
    tmp/maypole braid machines/six.txt -s B-E=keep                           # a collision
    tmp/maypole load machines/six.txt auto -s B-E=keep | tmp/maypole braid - # loaded so as to run
    tmp/maypole settings machines/six.txt -l auto                            # every setting, loaded

The first of those prints:

```
machine: 2 wheels, 3 bobbins on 1 track
repeat: 6 steps, 12 mm of cord

after 2 steps:
1   3   2
 ╲ ╱    │
  ╱     │
 ╱ ╲    │
3   1   2
│    ╲ ╱
│     ╲
│    ╱ ╲
3   2   1
```

| Command | Prints |
|-|-|
| `braid FILE [-n STEPS]` | The repeat, any loose groups, and a diagram of the braid, in color on a terminal |
| `picture FILE [-n STEPS]` | An SVG of the wheels and their tracks, beside the cord as it looks under tension |
| `crossings FILE [-n STEPS]` | Each crossing, with its step and the strand that's on top |
| `tracks FILE` | The wheels, the switches, and each track's notches in order, with bobbin numbers in parentheses. It works even if the setting collides |
| `bobbins FILE STEP` | Where each bobbin is after that many steps |
| `load FILE PATTERN [-a]` | The machine's file, with new bobbins that never collide. With `-a`, it keeps the file's own |
| `settings FILE [SWITCH...] [-l PATTERN]` | Each setting of the switches that runs, with its groups, bobbins and repeat |

`-s A-B=keep` sets a switch on top of the file's setting, and can be repeated. It can also have several settings, as in `-s "all=pass A-B=keep"`. A FILE of `-` is standard input. The exit code is 1 for a collision or a pattern that `load` can't place, and 2 for a bad file or command line, or output that can't be written.

A machine has at most 5,000,000 notches in all. A picture has at most 10,000 bobbins and 1,000,000 steps, and its steps times its bobbins are at most 10,000,000. Anything larger is refused with exit code 2, before any collision is reported.

## Describing a machine
machines/ has five to start from.

| Line | Meaning |
|-|-|
| `wheel A 4` | A wheel with 4 notches, at 0 0. Its radius is its number of notches |
| `wheel B 4 at 8 0` | One at a position, with x to the right and y toward you |
| `wheel C 5 on B 90` | One that touches B, in the direction 90 degrees clockwise from the top |
| `ring 4 A B C D` | A ring of 4-notch wheels around 0 0, clockwise from the top |
| `switch all=pass A-B=keep` | Wheels that touch have a switch, which keeps each bobbin on its wheel until you set it to pass |
| `bobbins red A.1 B.3` | Bobbins of a CSS color, written without spaces, in those notches. They're numbered in the order that you place them |
| `takeup 2` | The whole millimeters of cord that the roller draws in each step. The default is 2 |
| `// …` | A comment |

In one step, every wheel turns by one notch. The first wheel turns clockwise, and drives the rest. A wheel's notches are numbered clockwise from its top, where they stand between steps. Two bobbins collide if they reach the point where their wheels touch at the same time.

## Loading a machine
A PATTERN has 1 to 24 characters, `x` for a bobbin and `.` for an empty notch, with at least one `x`. `load` sets the file's bobbins aside, and repeats the pattern along every track whose length is a multiple of the pattern's, in the order that `tracks` lists its notches. The other tracks stay empty.

Each track has its own shift. With a shift of 1, the pattern begins at the second notch, and wraps around. Of all the shifts with which nothing ever collides, `load` takes those with the least for track 1, then the least for track 2, and so on. It exits with 1 if no track fits, or no shifts work. The pattern `auto` tries `x`, `x.`, `x..` and so on up to 24 characters, and takes the one that places the most bobbins, or the shortest on a tie.

It prints the file's lines without its `bobbins` lines, then a `switch` line if `-s` was given, and then a line for each track. Loaded tracks are crimson, ivory, teal and gold in turn.

`load` never gives up. If it's still searching five seconds after it has read its file, it says so once on standard error, and goes on. That may take very long, and naming a longer pattern may be quicker. The same goes for `--add`, but `settings` says nothing.

### Filling just the empty tracks
With `-a` (`--add`), `load` keeps the file's bobbins, each with its number, color and notch. So you can place a stripe by hand and fill the rest, or follow one pattern with another:

    tmp/maypole load machines/six.txt auto -s "A-D=keep B-E=keep E-F=keep" | tmp/maypole load - auto --add

A track is already loaded if it has any of the file's bobbins, with the switches as the file and `-s` set them, and it gets no more. The pattern goes on the empty tracks that it fits, with the least shifts at which nothing collides, counting the file's bobbins. `auto` counts only the bobbins that it adds. It exits with 1 if the pattern fits no empty track, if no shifts work, or if the file's own bobbins collide.

All of the file's lines are printed, and a track that had bobbins gets a line such as `// track 1 is already loaded`. The colors skip one turn for each such track, wherever it's listed. On a file with no bobbins, `--add` changes nothing. `settings` doesn't take it.

## Surveying the settings
`settings` tries every setting of the switches that you name, such as `A-B`, or of all of them if you name none. It varies at most 20, and the others stay as the file and `-s` set them. Each setting uses the file's bobbins, so there have to be some. With `-l PATTERN` (`--load`), each is loaded afresh instead, as `load` would do it. For machines/plait.txt, it prints:

```
tried 2, run 2, one cord 1
groups 1, bobbins 3, repeat 6: A-B=pass
groups 2, bobbins 3, repeat 3: A-B=keep
```

A setting runs unless it collides or can't be loaded, and one cord means one group. The fewest groups come first, and then the most bobbins. On a tie, the first switch that differs decides, with pass before keep. You can paste a line's settings into `-s`, in quotes. The exit code is 0 even if no setting runs.

## The warning about loose groups
Two groups never interlace if they share no wheel, or if one only ever lies on top of the other, as seen from some direction. The directions are every 15 degrees, all the way around. They're counted from the line between the centers of the two wheels at the first switch that `tracks` lists, however it's set, or from the front if there's no switch. So it doesn't matter which way the machine faces, unless two strands only just graze. Strands that part only between two of those directions aren't flagged, unless they braid nothing. Crossings and lanes are always seen from the front.

A loaded track's cores are the loaded tracks that it goes around and shares no wheel with. If it goes clockwise around one of them and anticlockwise around another, as the strand of a soutache does, it weaves between them, and counts as sharing a wheel with each of its cores. Any other core is flagged as loose, even if strands wind tightly around it. That includes a single core in a sheath, and several that each track goes around in just one direction.

Last, each group is combed, if it has at most 16 strands and its own repeat is at most 1,000 steps, whatever the whole machine's is. If its strands, run alone for that repeat, could be combed straight with their ends held, it braids nothing, and each strand is a group by itself. That's so even where the diagram still draws crossings, as when strands twist and later untwist. A plait can't be combed straight, so it stays whole. So does any group past those limits. One strand that could slip out of a group that holds may go unflagged.

## What's proved, and what's tested
The proofs start from a layout, which says which way each wheel turns and which notches meet at each switch. For any layout, switches and bobbins, it's proved that:
- A step turns each wheel by one notch in its own direction, and hands a bobbin to another wheel just where a switch is set to pass.
- Wheels that have a switch between them turn opposite ways, and no notch passes two switches in a step.
- No notch holds two bobbins, at the start or after any number of steps, and no bobbin is lost. Placing a bobbin is refused just if its notch is taken.
- In a setting that's accepted, no two bobbins ever meet at a switch. In one that's rejected, the two bobbins that are named do meet at that switch at that step, and none meet sooner.
- Jumping to a step gives the same notches as taking every step.
- After the repeat, every bobbin is back in its starting notch, and at no earlier step are they all back.
- How far apart two bobbins are along their tracks decides just which pairs of notches they'll ever stand in together. The search for groups relies on that, but the search itself is only tested.
- The bobbins that `load` places never collide. The tracks that fit get the pattern, with the least shifts that work, and the others get none. It refuses a pattern just if no track fits or no shifts work, and refuses `auto` just if that's so of all the patterns that it tries.
- The same holds with `--add`, where only an empty track can fit. The new bobbins never collide with the ones that are kept, and never join them on a track.
- A survey lists no setting twice, and puts the fewest groups first and then the most bobbins. It judges that a setting runs just if the bobbins never collide, or with `-l`, just if it can be loaded. That it judges each setting in turn, and lists just those that run, is only tested.
- A picture's cord is never worked out for more steps or bobbins than its limits allow.

It's also proved that no layout has more than 5,000,000 notches, and that wheels are refused for their total just if they have more. That a size is refused at once, and that a picture within its limits is drawn, are only tested.

The proofs don't say that the program can't panic, or run out of time or memory. Nor do they cover the code that hands them the file's switches and bobbins, or that prints their answers. So it's only tested that `--add` is given all of the file's bobbins to keep, and that what `load` prints reads back as it was placed.

Only tested:
- **Working out the layout** from the wheels' sizes and places, and refusing wheels that couldn't turn. A separate model of wheels that roll on each other (src/model.tests) has to agree on refusals, paths, collisions and repeats, for rings, rows, trees, slanted grids and separate trains. Wheels that are right on a limit are checked in exact arithmetic.
- **The groups.** They're compared with running a whole repeat, on machines with cores and separate trains too, and each has to stay whole when it's run alone. A separate model looks from all 24 directions (src/turning.tests), and a machine that's turned and moved has to keep its groups. On grids with cores, a strand whose crossings hook two of them in opposite ways has to be in their group. There are two checks on the braid itself (src/braids.tests): groups that share no wheel and don't weave could be braided one after the other, and the others' braid passes a test for lying side by side.
- **Combing.** The test of a braid is exact. It's compared with a separate model, which slides a loop around each strand down the braid (src/braids.tests), on random machines and on every short braid of three strands. Past the limits on combing, nothing checks that strands with no warning do hold together.
- **Which pattern `auto` takes,** against trying every shift of every pattern on a real machine, with and without bobbins to keep.
- **That `--add` keeps each bobbin's number, color and notch,** by reading back what it prints for random files, and that it changes nothing on those with no bobbins.
- **Which settings a survey lists, and their numbers.** It finds groups and repeats by the same code as `braid`. On random machines, its whole output is compared with running `load` and `braid` on each setting.
- **The crossings,** against a plain version, and that the diagram and the tightened cord keep the same braid.
- **The shortcuts** that are listed below. Each is compared with a plain version, and the cord's shape has to match to the bit. That's on random machines of up to a few dozen wheels, and on round, flat and square braids of about 36 strands. The quick check for groups is also tried on long rows, grids, and rings with kept switches. So are the layers and patches that part a large cord, with their sizes turned down. Larger runs are only checked by test/large.sh, test/load.sh, test/settings.sh and test/lace.sh, and against the checksums in test/long_runs.sh and test/cords.sh.
- **Reading the file** and the patterns, and all that's printed. That includes when `load` says that it's still searching (test/searching.sh).

## How it works
One step is a permutation, packed in a table of 32-bit notch numbers, and its cycles are the tracks. The repeat is the least common multiple of the lengths of the tracks that have bobbins. Collisions are found by comparing timetables that are packed 64 steps to a word, and groups from the crossings of a single step, so neither has to run the repeat. Only combing runs one, and it then decides by Dynnikov's coordinates. The search for a first bad step skips the stretches in which no bobbin arrives, so one at step four trillion takes 0.15 s.

A long run mostly repeats itself, and the program does that work once:
- `crossings` keeps one repeat's lines, if they fit in 8 MB, and prints them again with new step numbers.
- `braid` takes steps until the diagram settles into a motif, and then prints copies of it.
- `picture` tightens one lap of the cord's middle in place of all those that are exactly like it. The rest of the cord is shared among the cores.
- A large cord is first checked for groups from the crossings in a few of its notches, which usually show that it holds together.

Any other large cord is parted without trying each pair of its strands, since those that one strand lies on are in a few stretches of each track. A wide lace is first looked at in small patches, and crossings between distant strands are then kept only where they could join two parts.

These times are on four cores, with the output thrown away. Through a pipe, the two that print gigabytes take 0.3 to 0.5 s.

| Machine | Command | Prints | Time | Memory |
|-|-|-|-|-|
| A ring of 72 wheels, with 144 bobbins | `picture -n 288` | 42 MB | 60 ms | 13 MB |
| The same | `crossings -n 100000` | 1.9 GB | 15 ms | 6 MB |
| The same | `braid -n 20000` | 0.9 GB | 12 ms | 11 MB |
| A ring of 50,000 wheels, with 100,000 bobbins | `braid -n 0` | 0.8 MB | 20 ms | 20 MB |
| A 192 by 192 net, with 24,576 bobbins | `braid -n 0` | 0.1 MB | 0.7 s | 0.2 GB |
| A plait of 100,001 strands, on two wheels | `braid -n 0` | 0.8 MB | 0.2 s | 90 MB |

Memory is usually the limit on size. It's about 90 bytes a notch to find the repeat and the groups of such a ring, and about 200 more to take steps, plus the drawing. Two bobbins on a wheel of 5,000,000 notches take 1.7 GB to search for groups, and 6 GB to picture. A picture that's right on its limits takes 2 s and 0.4 GB for machines/maypole.txt, but a cord that doesn't settle into laps can take minutes, and 7 GB or more. A 192 by 192 lace that falls into many pieces can take 7 s and 0.6 GB. Time is the limit for a very long row, whichever way it faces, where the work can grow with the square of its length: finding two loose strands on a row of 20,000 wheels takes about 15 s.

### Where loading and surveying get slow
Two tracks that meet rule out some gaps between their shifts, so `load` searches among the shifts without running the machine. It remembers its dead ends, and goes straight back to the track that's to blame. A long search also spends a little of its time taking the tightest tracks first, which usually soon rules out a pattern that a few tracks have no room for, wherever they're listed. Unless a row says otherwise, these have 4-notch wheels and every switch passing.

| Machine | Command | Time | Memory |
|-|-|-|-|
| A 12 by 12 grid | `load auto` | under 10 ms | under 15 MB |
| A 15 by 15 or an 18 by 18 grid | `load auto` | 1 s | under 15 MB |
| A 20 by 20 grid | `load auto` | not done after 100 s | under 15 MB |
| The 24 by 24 lace in test/lace.sh | `load auto` | under 10 ms | under 15 MB |
| A ring of 50,000 wheels | `load x.` | 30 ms | under 15 MB |
| A ring of 1,250,000, with every switch keeping | `load auto` | 1.6 s | 0.5 GB |
| The same, with a bobbin in every other wheel | `load auto --add` | 2 s | 0.5 GB |
| machines/square.txt, with 4,096 settings | `settings -l auto` | 60 ms | under 15 MB |
| A ring of 20, with 1,048,576 settings | `settings -l auto` | 15 s | 140 MB |

**`load` can take exponential time,** and has no limit on it. These are the kinds that we know of:
- Many tracks all cross each other, and the pattern is a little too short for them. An n by n grid has n tracks, which need a pattern of at least n characters. Ruling out one of 12 takes a second, and each character more takes several times as long. `auto` has to rule out the short patterns first, so on such a grid, name one that's long enough. The 20 by 20 grid takes an `x` and 19 dots in 20 ms.
- Dozens of long tracks run through a lace, each meeting only some of the others, and the pattern is barely long enough, or not quite. Some shifts may be easy to find, but not the least. One such lace is a 24 by 24 grid with every switch passing, except for those below every other wheel in two rows of every four (lace2.txt in REVIEWS.md). Neither `auto` nor an `x` and 23 dots is done after minutes.
- Hundreds of tracks mesh in a grid, and the file lists the wheels in no order. A shuffled 30 by 30 grid of 12-notch wheels, with every switch keeping, can take over 5 s for a pattern such as `xxxx........`, which is placed at once if the wheels are listed row by row.
- With `--add`, hundreds of tracks mesh in a grid, and the file's bobbins leave the pattern barely enough room, or not quite enough. On that 30 by 30 grid, listed row by row, with a bobbin in each of 100 scattered wheels, about half of the tries at `xxxx........` weren't done after 10 s. With 50 such wheels, every try was quick.

**`settings` takes twice as long for each switch that it varies.** Each setting costs about as much as `braid -n 0`, and a `load` too with `-l`, so a machine that's slow for those is slow here many times over. Each core works on a setting of its own, with its own memory, and nothing is printed until all are done.
