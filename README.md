# Maypole braiding machine

This program is a desk model of a machine that braids cord. It's for anyone who wants to see, or to show, how a braid is made. You describe a machine in a short text file, and the program runs it and draws the cord. It warns you if the strands wouldn't hold together, and refuses a machine whose bobbins would collide.

## How a braider works
A machine has flat **wheels** that touch and turn each other, like gears. Around each wheel's rim are **notches**, and a notch can hold one **bobbin** of yarn. In one **step**, every wheel turns by one notch, and a roller draws a little of the finished cord away.

Wherever two wheels touch, there's a **switch**. If it's set to `pass`, a bobbin that arrives there crosses to the other wheel. If it's set to `keep`, the bobbin stays on its own. Two bobbins **collide** if they reach a switch at the same time.

So each bobbin goes around a closed path of notches, which is called its **track**. As the bobbins go around each other, their strands cross and make the braid. The **repeat** is the number of steps after which every bobbin is first back in its starting notch.

## Describe a machine, braid it and picture it
This file, machines/plait.txt, describes two wheels of three notches each. The switch between them passes, and there are three bobbins. `A.1` means notch 1 of wheel A.

```
// The three-strand plait: one track, in a figure of eight.
wheel A 3
wheel B 3 on A 90
switch all=pass
bobbins crimson A.1
bobbins gold B.2
bobbins teal A.2
```

Build the program, and braid for two steps:

    stet build -o tmp/maypole
    tmp/maypole braid machines/plait.txt -n 2

```
machine: 2 wheels, 3 bobbins on 1 track
repeat: 6 steps, 12 mm of cord

after 2 steps:
1   3   2
 ╲ ╱    │
  ╱     │
 ╱ ╲    │
3   1   2
│    ╲ ╱
│     ╲
│    ╱ ╲
3   2   1
```

Read the diagram from the top down. The numbers are the bobbins, in the order that the file places them, and at each crossing the unbroken strand is on top.

To see the wheels and their tracks beside the cord as it looks under tension, make a picture, and open it in a browser:

    tmp/maypole picture machines/plait.txt > tmp/cord.svg

You can try another setting of a switch with `-s`. If this one keeps, the plait falls into two **groups** of strands, and the program warns you:

    tmp/maypole braid machines/plait.txt -n 0 -s A-B=keep

```
machine: 2 wheels, 3 bobbins on 2 tracks
repeat: 3 steps, 6 mm of cord
warning: 2 groups never interlace with each other
  group: 1 (crimson), 3 (teal)
  group: 2 (gold)

after 0 steps:
1   3   2
```

A setting that would cause a collision is rejected at its first bad step:

    tmp/maypole braid machines/six.txt -s B-E=keep

```
maypole: rejected at step 3: bobbins 3 and 5 collide at switch E-F
```

### The commands
| Command | What it prints |
|-|-|
| `braid FILE [-n STEPS]` | The repeat, any loose groups, and a diagram, in color on a terminal |
| `picture FILE [-n STEPS]` | An SVG of the machine and its cord |
| `crossings FILE [-n STEPS]` | Each crossing, with its step and the strand that's on top |
| `tracks FILE` | The wheels, the switches and each track's notches in order, with bobbin numbers in parentheses, even if the setting collides |
| `bobbins FILE STEP` | Where each bobbin is after that many steps |
| `load FILE PATTERN [--add]` | The machine's file, with new bobbins that never collide |
| `settings FILE [SWITCH...] [-l PATTERN]` | A survey of the settings that run, with each one's groups, bobbins and repeat |

A FILE of `-` is standard input. `-s` sets switches on top of the file's settings. It can be repeated, or have several, as in `-s "all=pass A-B=keep"`.

### The lines of a machine's file
machines/ has five files to start from.

| Line | Meaning |
|-|-|
| `wheel A 4` | A wheel with 4 notches, at 0 0. Its radius is its number of notches |
| `wheel B 4 at 8 0` | One at a position, with x to the right and y toward you |
| `wheel C 5 on B 90` | One that touches B, in the direction 90 degrees clockwise from the top |
| `ring 4 A B C D` | A ring of 4-notch wheels around 0 0, clockwise from the top |
| `switch all=pass A-B=keep` | Settings for the switches. Each keeps until you set it to pass |
| `bobbins red A.1 B.3` | Bobbins of a CSS color, written without spaces, in those notches |
| `takeup 2` | The whole millimeters of cord that the roller draws in a step. The default is 2 |
| `// …` | A comment |

The first wheel turns clockwise, and drives the rest. A wheel's notches are numbered clockwise from its top, where they stand between steps.

## What's proved, and what's only tested
The proofs start from a layout, which says which way each wheel turns and which notches meet. The terms for loading and surveys are explained in the next section. For any layout, switches and bobbins, these things are proved:
- A step turns each wheel by one notch, and hands a bobbin across just where a switch passes. Wheels with a switch between them turn opposite ways, and no notch passes two switches in a step.
- No notch ever holds two bobbins, and no bobbin is lost. Placing one is refused just if its notch is taken.
- In a setting that's accepted, no bobbins ever collide. In one that's rejected, the two that are named do collide at that switch and step, and none collide sooner.
- After the repeat, every bobbin is back in its starting notch, and that doesn't happen sooner. Jumping to a step gives the same notches as taking every step.
- The bobbins that `load` places never collide. The tracks that fit get the pattern, with the least shifts that work, and the others get none. It refuses just if none of the patterns that it tries can be loaded. With `--add`, new bobbins never collide with the kept ones, or join them on a track.
- A survey lists no setting twice, and puts the fewest groups first and then the most bobbins. It judges that a setting runs just if nothing collides, or with `-l`, just if it can be loaded.
- No layout has more than 5,000,000 notches, and wheels are refused for their total just if they have more. No picture's cord is worked out past its limits.

The proofs don't say that the program can't panic, or run out of time or memory. Nor do they cover the code that hands them the file's switches and bobbins. These things are only tested:
- **Working out the layout,** and refusing wheels that couldn't turn. A separate model of rolling wheels has to agree.
- **The groups.** They're compared with a model that runs a whole repeat, and with checks on the braid itself. One fact that the search relies on is proved: how far apart two bobbins are decides which notches they'll ever stand in together. Past the limits on combing, which are given below, nothing checks that strands with no warning do hold together.
- **The crossings,** and that the diagram and the picture show the same braid.
- **Which pattern `auto` takes,** that `--add` keeps all of the file's bobbins as they were, and that what `load` prints reads back as it was placed.
- **That a survey tries every setting,** and lists just those that run, with the numbers that `load` and `braid` give.
- **The shortcuts for speed.** Each is compared with a plain version, on machines of up to about a hundred wheels. Larger runs are checked only by the scripts in test/.
- **Reading the file and printing the answers.** That includes refusing a size at once, drawing a picture that's within its limits, and saying that a search is still going.

## The finer rules
NOTES.md has the rules that aren't given here.

### Limits and exit codes
A machine has at most 5,000,000 notches in all. A picture has at most 10,000 bobbins and 1,000,000 steps, and its steps times its bobbins are at most 10,000,000. Anything larger is refused before any collision is reported.

The exit code is 1 for a collision, or a pattern that `load` can't place. It's 2 for a bad file or command line, a size past a limit, or output that can't be written.

### Loading a machine
`load` sets the file's bobbins aside, and places new ones in a pattern. A pattern has 1 to 24 characters, with `x` for a bobbin and `.` for an empty notch, and at least one `x`. It's repeated along each track that it fits, in the order that `tracks` lists the notches. It fits if the track's length is a multiple of its own, and other tracks stay empty.

Each track has its own shift. With a shift of 1, the pattern begins at the second notch, and wraps around. Of the shifts with which nothing collides, `load` takes the least for track 1, then the least for track 2, and so on. It refuses the pattern if no track fits, or no shifts work. The pattern `auto` tries `x`, `x.`, `x..` and so on up to 24 characters, and takes the one that adds the most bobbins, or the shortest on a tie.

It prints the file without its `bobbins` lines, then a `switch` line if `-s` was given, and then a line for each track. Loaded tracks are crimson, ivory, teal and gold in turn.

With `--add` (`-a`), it keeps the file's lines and bobbins, and fills only the tracks that have none once the switches are set. It also refuses a file whose own bobbins collide. Each track that had bobbins is noted as already loaded, and skips one turn of the colors, wherever it's listed. Here the first load places one bobbin, and the second adds four, to make one cord of five:

    tmp/maypole load machines/six.txt auto -s A-B=keep | tmp/maypole load - auto --add | tmp/maypole braid - -n 0

```
machine: 6 wheels, 5 bobbins on 2 tracks
repeat: 16 steps, 32 mm of cord

after 0 steps:
1   2   5   3   4
```

### Surveying the settings
`settings` tries every setting of the switches that you name, or of all of them if you name none. It varies at most 20, and leaves the others as they're set. It uses the file's bobbins, so there have to be some. With `-l PATTERN` (`--load`), it loads each setting afresh instead. It doesn't take `--add`.

    tmp/maypole settings machines/plait.txt

```
tried 2, run 2, one cord 1
groups 1, bobbins 3, repeat 6: A-B=pass
groups 2, bobbins 3, repeat 3: A-B=keep
```

A setting runs unless it collides or can't be loaded, and one cord means one group. The fewest groups come first, and then the most bobbins. On a tie, the first switch that differs decides, with pass before keep. The exit code is 0 even if no setting runs.

### Loose groups
Strands are flagged as separate groups in three cases:
1. **They share no wheel.** So a core is loose from the sheath that winds around it. A track's cores are the loaded tracks that it goes around and shares no wheel with. Only if it goes clockwise around one and anticlockwise around another, as in a soutache, does it weave between them, and count as sharing a wheel with each of its cores.
2. **One group only ever lies on top of the other,** as seen from some direction. The directions are every 15 degrees, from the line between the two wheels' centers at the first switch that `tracks` lists, or from the front if there's no switch. Strands that part only between two directions aren't caught this way.
3. **A group could be combed straight,** with its ends held, after running alone for its own repeat. Each strand is then a group, even if the diagram draws crossings. This is tried last, and only on groups of at most 16 strands whose own repeat is at most 1,000 steps.

One strand that could slip out of a group that holds may go unflagged.

## Time and memory
The repeat, collisions and groups are found from the tracks and the crossings of one step, so only combing has to run a repeat. These times are on four cores, with the output thrown away.

| Machine | Command | Time | Memory |
|-|-|-|-|
| A ring of 72 wheels, with 144 bobbins | `picture -n 288` | 0.1 s | 13 MB |
| A ring of 50,000 wheels, with 100,000 bobbins | `braid -n 0` | 30 ms | 20 MB |
| A 192 by 192 net, with 24,576 bobbins | `braid -n 0` | 0.8 s | 0.2 GB |
| A 15 by 15 grid, with every switch passing | `load auto` | 1 s | under 15 MB |
| A ring of 1,250,000 wheels, with every switch keeping | `load auto` | 1.4 s | 0.6 GB |
| machines/square.txt, with 4,096 settings | `settings -l auto` | 70 ms | under 15 MB |

### What can be slow or large
- **A huge machine** is usually limited by memory. A ring takes about 90 bytes a notch, and 200 more to take steps. Two bobbins on a wheel of 5,000,000 notches take 1.7 GB to search for groups, and 6 GB to picture.
- **A picture on its limits** takes 2 s and 0.4 GB for machines/maypole.txt. A cord that doesn't settle into a repeating shape can take minutes, and 7 GB or more.
- **A large lace that falls into many pieces** can take 7 s and 0.6 GB, at 192 by 192 wheels.
- **A very long row,** at any slant, can take time that grows with the square of its length. Finding two loose strands on 20,000 wheels takes about 15 s.
- **A late collision on two huge wheels** can be slow to find, if bobbins keep arriving at their switch.
- **`settings`** takes twice as long for each switch that it varies, and prints nothing until it's done. Each setting costs about a `braid -n 0`, and a `load` too with `-l`, and each core needs the memory for one. With `-l auto`, a ring of 20 takes 15 s and 140 MB.

**`load` can take exponential time,** with or without `--add`, and never gives up. If it's still searching five seconds after it has read its file, it says so once on standard error, though `settings -l` doesn't. Naming a longer pattern may be quicker. We know of four slow kinds:
- Many tracks all cross each other, and the pattern is a little too short. An n by n grid with every switch passing needs n characters, and `auto` has to rule out the shorter patterns first. At 20 by 20, it isn't done after 100 s, but an `x` and 19 dots takes 20 ms.
- Dozens of long tracks run through a lace, each meeting only some of the others, and the pattern is barely long enough, or not quite. Take a 24 by 24 grid whose switches all pass, except those below every other wheel in two rows of every four (slow_lace in test/searching.sh). Neither `auto` nor an `x` and 23 dots is done after minutes.
- Hundreds of tracks mesh in a grid, and the file lists the wheels in no order. A shuffled 30 by 30 grid of 12-notch wheels, with every switch keeping, can take over 5 s for `xxxx........`. Listed row by row, it's quick.
- With `--add`, the file's bobbins leave hundreds of tracks barely enough room, or not quite enough. On that grid, listed row by row with bobbins in 100 scattered wheels, half of our tries weren't done after 10 s.
