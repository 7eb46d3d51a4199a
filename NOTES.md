# Notes

## Open questions about the spec
None.

## Rules that must always hold
1. No notch ever holds two bobbins, and no bobbin is lost.
2. A setting that would cause a collision is rejected at its first bad step, however late that comes, and no other setting is.
3. After the reported repeat every bobbin is back in exactly its starting notch, and that doesn't happen sooner.
4. The crossings that are recorded and drawn are the ones that the bobbins' paths make, with the right strand on top.
5. Bobbins that hold each other in the cord are never flagged as separate groups. That includes a strand and the cores that it weaves between. No other core counts as held.
6. A machine that couldn't turn, because its wheels overlap, jam or are out of time, is refused.
7. Notch numbers stay as they are, so that saved files keep working. That includes the ones that rounding picks, where a notch is exactly a fiftieth of a step from a mesh or from the top.
8. Turning a whole machine on the desk, with its bobbins on the same paths, doesn't change its groups, unless two strands only just graze as seen from one of the directions.
9. What `load` prints never collides, and it refuses a pattern only if no track fits or no shifts work. With `--add`, only an empty track can fit, and shifts work only if the file's bobbins don't collide either, with the new ones or each other.
10. The survey lists every setting that runs, once, and no other, with the groups and repeat that `braid` gives it.
11. With `--add`, each of the file's bobbins keeps its number, color and notch.
12. On a file with no bobbins, `--add` changes nothing.
13. A group that braids nothing is always split into single strands, if it has at most 16 and its own repeat is at most 1,000 steps.

## Other rules
- Bobbins that reach a switch together collide, whichever way it's set.
- A notch is named by where it stands between steps, like an hour on a clock. So after the repeat, a wheel needn't have made a whole number of turns.
- A setting holds for the whole run.
- Two wheels mesh if their rims are within 0.05 of touching. Otherwise they have to be at least 2 apart. Both limits allow a millionth for rounding.
- A loop of wheels has to have an even number of them, with notches that meet to within a fiftieth of a step. Two meshes on one wheel have to be at least a notch apart, or up to a fiftieth less if no notch would pass both in one step. These limits allow a millionth too.
- A meeting counts as in a step if it comes up to a fiftieth of a step after its end. In a loop that's a little out of time, the earlier of its two wheels decides.
- A wheel has at least 2 notches, and a machine has at least one wheel. Positions and angles are from -1e9 to 1e9. A wheel's name has only ASCII letters, digits and `_`.
- Wheels that aren't joined to the first form trains of their own. The first wheel of each turns clockwise, with notch 1 at the top.
- Later switch settings and `takeup` lines override earlier ones. Yarn has to be opaque.
- Bobbins that start in notches that face each other collide at step 0. Of several collisions in one step, the one reported is at the switch that `tracks` lists first.
- With no bobbins, the repeat is 1 step. Colors don't shorten the repeat.
- Crossings are seen from the front of the machine, and lanes count from the left. `crossings` lists them all, while the diagram leaves out pairs that undo each other.
- Groups "never interlace" if they share no wheel, or if one only ever lies on top of the other, as seen from one of the directions that README.md gives. A track that weaves between its cores counts as sharing a wheel with each of them. Each part is then judged again by itself. So any other core is flagged as loose from its sheath, and so is a lone strand. Only the groups that are left are then combed, each as a whole.
- A track goes around another if, in one lap, it makes more turns around it one way than the other.
- Two strands only just graze if they come within 0.1 of being abreast, and get no farther than that past each other. That may or may not count as a crossing.
- Without `-n`, `braid` and `crossings` show one repeat, up to 48 steps, and `picture` shows 48. The repeat, the groups and collisions never depend on `-n`.
- The picture shows the bobbins in their starting notches, and the cord from the steps that led up to that, with yarn 2 mm thick. Its limits on steps apply to the default of 48 too. If it has too many bobbins as well as too many steps for them, the bobbins are reported.
- A very long row may be slow to search for groups, at any slant.
- A late collision on two huge wheels may be slow to find, if bobbins keep arriving at their switch.
- `load` may be slow in the cases that README.md gives, with or without `--add`, and has no limit on its time.
- `load` says that it's still searching only during its search for shifts. So `--add` says nothing while it's checking whether the file's own bobbins collide, though that time counts toward the five seconds.
- One `-s` can have several settings, with any white space around them. They apply in order. One that has none is refused.
- `load` copies the file's lines byte for byte, with any CR LF, byte order mark or comment that isn't UTF-8. Without `--add`, a `bobbins` line goes whole, with its comment. The lines that it adds end in LF, and its `switch` line has one space between settings.
- A track fits a pattern by the pattern's whole length, so `x.x.` leaves a track of 6 notches empty, though `x.` loads it.
- With `--add`, the pattern still goes on all the empty tracks that it fits, or on none. So if the file's bobbins leave one of them no shift, the pattern is refused.
- If the file's own bobbins collide, `load --add` names their first bad step as `braid` does. That comes first even if the pattern fits no empty track, so the message has the word "pattern" too.
- `load` and `settings -l` refuse a mistake in a `bobbins` line, even when they set those lines aside. Bobbins that only collide are no mistake.
- `auto` passes over the patterns that can't be loaded, and is refused only if none can.
- A bad pattern is reported first, then a bad file or `-s`, an unknown switch, too many switches, and a lack of bobbins.
- `settings` takes `all` as a switch's name. It varies every switch, as naming none does.
- A machine with no switches has one setting.
