// Away from its ends, a cord repeats, with other bobbins in the same places. A fold stands for such
// a stretch by one lap of it. The pull of the ends spreads inward from round to round, and as soon
// as it would change a hidden lap by a single bit, that lap is unfolded.
import ./crossings { Bobbin }
import ./slice { Points, Room, Slice, followed_by, undone }

// The laps that come right after a stored one, each of `period` slices. In each lap, bobbin i is
// where bobbin `shift[i]` was in the lap before.
pub data Laps { period: Size, count: Size, shift: List<Bobbin> }

// `upper` ends with the stored lap, and has at least one slice before that. Then come the hidden
// laps, and then `lower`, which isn't empty. `full_shift` leads from the last hidden lap to the
// stored one, and `spare` is room for a copy of that lap.
pub type Fold {
  upper: List<Slice>,
  pub readonly laps: Laps,
  lower: List<Slice>,
  full_shift: List<Bobbin>,
  spare: List<Slice>,
}

pub fn Fold.new(take upper: List<Slice>, take laps: Laps, take lower: Slice) -> Fold {
  require upper.size > laps.period > 0

  var full_shift = List.filled_by(laps.shift.size, i => Bobbin(i))
  for _ in 0..laps.count { full_shift = followed_by(full_shift, laps.shift) }
  Fold { spare: copy upper.last_items(laps.period), upper, laps, lower: [lower], full_shift }
}

pub fn Fold.top(self) -> read Points { @upper[0].points }
pub fn Fold.bottom(self) -> read Points { @lower[@lower.size - 1].points }

fn Fold.stored_lap(self) -> [Slice] { @upper.last_items(@laps.period) }

// Has the effect of relaxing each of the slices that it stands for, from the top down.
pub fn Fold.relax(
  edit self,
  above: Points,
  below: Points,
  centers: Points,
  pull: F64,
  edit room: Room,
) {
  // The last hidden lap is like the stored one only if what comes after it is too.
  next_shift = followed_by(@full_shift, @laps.shift)
  if @laps.count > 0
      and not @lower[0].points.is_relabeling_of(@stored_lap()[0].points, next_shift) {
    @lower = @stored_lap().map(slice => slice.relabeled(@full_shift)) + replace(edit @lower, [])
    @drop_lap()
  }

  var done = 0
  while @laps.count > 0 {
    for i, edit slice in @spare { slice.copy_from(@upper[@upper.size - @laps.period + i]) }
    next_points = @spare[0].points.relabeled(@laps.shift)
    relax_from(edit @upper, done, above, next_points, centers, pull, edit room)
    if @does_repeat() {
      last = @upper[@upper.size - 1].points.relabeled(@full_shift)
      return relax_from(edit @lower, 0, last, below, centers, pull, edit room)
    }

    done = @upper.size
    for slice in @spare { @upper.push(slice.relabeled(@laps.shift)) }
    @drop_lap()
  }

  relax_from(edit @upper, done, above, @lower[0].points, centers, pull, edit room)
  relax_from(edit @lower, 0, @upper[@upper.size - 1].points, below, centers, pull, edit room)
}

// Whether the first hidden lap would do just what the stored one has done in this round. It has to
// follow on from the same points, and have no ties that its bobbins' numbers would settle.
fn Fold.does_repeat(self) -> Bool {
  last = @upper.size - 1
  @upper[last].points.is_relabeling_of(@upper[last - @laps.period].points, @laps.shift)
    and not @stored_lap().any(slice => slice.broke_tie_by_number)
}

fn Fold.drop_lap(edit self) {
  @laps.count -= 1
  @full_shift = followed_by(undone(@laps.shift), @full_shift)
}

fn relax_from(
  edit slices: [Slice],
  first: Size,
  above: Points,
  below: Points,
  centers: Points,
  pull: F64,
  edit room: Room,
) {
  for at in first..slices.size {
    var slice = replace(edit slices[at], Slice(Points.empty()))
    slice.relax(
      if at > 0 { slices[at - 1].points } else { above },
      if at + 1 < slices.size { slices[at + 1].points } else { below },
      centers,
      pull,
      edit room,
    )
    slices[at] = slice
  }
}

// Gives up the slices above and below that it doesn't need, which is all of them if it hides none.
pub fn Fold.spill(edit self) -> (List<Slice>, List<Slice>) {
  if @laps.count == 0 { return (replace(edit @upper, []), replace(edit @lower, [])) }
  needed = @upper.split_off(@upper.size - @laps.period - 1)
  (replace(edit @upper, needed), @lower.split_off(1))
}

// The slices above the hidden laps, and those below.
pub fn Fold.into_slices(take self) -> (List<Slice>, List<Slice>) { (take @upper, take @lower) }
