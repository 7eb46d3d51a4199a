# Notes

## Open questions about the spec
None.

## Rules that must always hold
1. No notch ever holds two bobbins, and no bobbin is lost.
2. A setting that would cause a collision is rejected at its first bad step, however late that comes, and no other setting is.
3. After the reported repeat every bobbin is back in exactly its starting notch, and that doesn't happen sooner.
4. The crossings that are recorded and drawn are the ones that the bobbins' paths make, with the right strand on top.
5. Bobbins that hold each other are never flagged as separate groups. That includes a strand and the cores that it weaves between, but no other core. A group that braids nothing is always split into single strands, if it's within README.md's limits on combing. Turning the whole machine on the desk, with its bobbins on the same paths, doesn't change its groups, unless two strands only just graze.
6. A machine that couldn't turn, because its wheels overlap, jam or are out of time, is refused.
7. A notch's number in a saved file always names the same notch. That includes the numbers that rounding picks, where a notch is exactly a fiftieth of a step from a mesh or from the top.
8. What `load` prints never collides, and it refuses a pattern only if no track fits or no shifts work. With `--add`, only an empty track can fit, and shifts work only if the file's bobbins don't collide either, with the new ones or each other. Each of those keeps its number, color and notch, and if there are none, `--add` changes nothing.
9. The survey lists every setting that runs, once, and no other, with the groups and repeat that `braid` gives it.

## Other rules
### Wheels and files
- Two wheels mesh if their rims are within 0.05 of touching. Otherwise they have to be at least 2 apart. Both limits allow a millionth for rounding.
- A loop of wheels has to have an even number of them, with notches that meet to within a fiftieth of a step. Two meshes on one wheel have to be at least a notch apart, or up to a fiftieth less if no notch would pass both in one step. These limits allow a millionth too.
- A wheel has at least 2 notches, and a machine has at least one wheel. Positions and angles are from -1e9 to 1e9. A wheel's name has only ASCII letters, digits and `_`. Yarn has to be opaque.
- Wheels that aren't joined to the first form trains of their own. The first wheel of each turns clockwise, with notch 1 at the top.
- Later switch settings and `takeup` lines override earlier ones, and a setting holds for the whole run. The settings in a `-s` can have any white space around them, and a `-s` with none is refused.

### Running and drawing
- Bobbins that reach a switch together collide whichever way it's set, and those that start in notches that face each other collide at step 0. Of several collisions in one step, the one reported is at the switch that `tracks` lists first.
- A meeting counts as in a step if it comes up to a fiftieth of a step after its end. In a loop that's a little out of time, the earlier of its two wheels decides.
- The repeat needn't be a whole number of a wheel's turns, and colors don't shorten it. With no bobbins, it's 1 step.
- Without `-n`, `braid` and `crossings` show one repeat, up to 48 steps, and `picture` shows 48. The repeat, the groups and collisions never depend on `-n`.
- Crossings are seen from the front of the machine, and lanes count from the left. `crossings` lists them all, while the diagram leaves out pairs that undo each other.
- Each part that's split off as a group is judged again by itself, and only the groups that are left are combed. A lone strand is a group too. A track goes around another if, in one lap, it makes more turns around it one way than the other. Two strands only just graze if, from one of the directions, they come within 0.1 of being abreast and get no farther than that past each other. That may or may not count as a crossing.
- The picture shows the bobbins in their starting notches, and the cord from the steps that led up to that, with yarn 2 mm thick. Its limits on steps apply to the default of 48 too. If it has too many bobbins as well as too many steps for them, the bobbins are reported.
- Each kind of case that README.md lists as slow is allowed to be, and has no limit on its time.

### Loading and surveying
- `load` copies the file's lines byte for byte, with any CR LF, byte order mark or comment that isn't UTF-8. Without `--add`, a `bobbins` line goes whole, with its comment. The lines that it adds end in LF, and its `switch` line has one space between settings.
- A track fits a pattern by the pattern's whole length, so `x.x.` leaves a track of 6 notches empty, though `x.` loads it.
- `auto` passes over the patterns that can't be loaded, and is refused only if none can.
- With `--add`, the pattern goes on all the empty tracks that it fits, or is refused if one of them has no shift left. If the file's own bobbins collide, their first bad step is named as `braid` names it. That comes first even if no empty track fits, so the message has the word "pattern" too. Nothing says "still searching" during that check, though its time counts toward the five seconds.
- `load` and `settings -l` refuse a mistake in a `bobbins` line, even when they set those lines aside. Bobbins that only collide are no mistake.
- A bad pattern is reported first, then a bad file or `-s`, an unknown switch, too many switches, and a lack of bobbins.
- `settings` takes `all` as a switch's name, which varies every switch. A machine with no switches has one setting.
