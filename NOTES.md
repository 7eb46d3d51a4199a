# Notes

## Open questions about the spec
- **What is a collision?** Where two wheels mesh, their facing notches close into one. We take two bobbins that arrive there together to collide, whichever way that switch is set, as they would on a real braider.
- **What is "its starting notch"?** A wheel's notches are all alike, so we name a notch by where it stands between steps, like an hour on a clock. After the repeat every bobbin stands exactly where it started, though a wheel needn't have made a whole number of turns.
- **What is "never interlace"?** We flag groups that share no wheel, or of which one only ever lies on one side of the other. Strands that twist and later untwist do go over and under each other, so they aren't flagged.
- **Can a switch move while the machine runs?** We assume not: a setting holds for the whole run.

## Rules that must always hold
1. No notch ever holds two bobbins, and no bobbin is lost.
2. A setting that would cause a collision is rejected at its first bad step, however late that comes, and no other setting is.
3. After the reported repeat every bobbin is back in exactly its starting notch, and that doesn't happen sooner.
4. The crossings that are recorded and drawn are the ones that the bobbins' paths make, with the right strand on top.
5. Bobbins that hold each other in the cord are never flagged as separate groups.
6. A machine that couldn't turn, because its wheels overlap, jam or are out of time, is refused.
