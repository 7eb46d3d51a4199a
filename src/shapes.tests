// Wheels in every kind of arrangement, for tests to run.
import math { pi }
import random
import vectors { vec2 }
import ./layout { Disc, WheelSize, heading }
import ./model { Model }

// A wheel of this size that's `apart` from the other's rim, this many turns from its top.
pub fn beside(other: Disc, size: WheelSize, turns: F64, apart: F64 = 0.0) -> Disc {
  Disc { size, center: other.center + heading(turns).scale(other.radius() + F64(size) + apart) }
}

pub fn ring(count: Size, size: WheelSize) -> List<Disc> {
  radius = F64(size) / (pi / F64(count)).sin()
  List.filled_by(count, i => Disc { size, center: heading(F64(i) / F64(count)).scale(radius) })
}

// The wheels have these two sizes in turn, like a chessboard's colors.
pub fn grid(columns: Size, rows: Size, sizes: [WheelSize; 2] = [4, 4]) -> List<Disc> {
  List.filled_by(columns * rows, i => Disc {
    size: sizes[(i % columns + i / columns) % 2],
    center: vec2(F64(i % columns), F64(i / columns)).scale(F64(sizes[0] + sizes[1])),
  })
}

pub fn row(sizes: [WheelSize]) -> List<Disc> {
  var discs: List<Disc> = [Disc { size: sizes[0], center: vec2(0.0, 0.0) }]
  for size in sizes[1..] { discs.push(beside(discs[discs.size - 1], size, 0.25)) }
  discs
}

// Wheels that branch off one another, at whole degrees.
fn tree(edit rng: random.Rng, most: Size) -> List<Disc> {
  var discs = row([2 + rng.below(7)])
  for _ in 1..most {
    discs.push(beside(discs[rng.below(discs.size)], 2 + rng.below(6), F64(rng.below(360)) / 360.0))
    model = Model(discs)
    if not model.faults().is_empty() or model.contacts().size >= discs.size { _ = discs.pop() }
  }

  discs
}

// A ring, which may have a core inside it, a grid, a row or a tree.
fn random_shape(edit rng: random.Rng, most: Size) -> List<Disc> {
  count = 1 + rng.below(most)
  match rng.below(5) {
    0 => ring(6 + count / 2 * 2, 3 + rng.below(4))
    1 => ring(12 + count / 4 * 2, 4 + rng.below(2))
      + row(if rng.below(2) == 0 { [2 + rng.below(5)] } else { [3, 3] })
    2 => grid(count.ceil_div(3), 1 + rng.below(3), if rng.below(4) == 0 { [8, 12] } else { [4, 4] })
    3 => row(List.filled_by(count, _ => [2, 3, 4, 4, 4, 5][rng.below(6)]))
    else => tree(edit rng, count)
  }
}

fn maybe_slant(edit rng: random.Rng, edit discs: [Disc]) {
  slant = if rng.below(2) == 0 { 0.0 } else { F64(rng.below(360)) / 360.0 }
  for edit disc in discs {
    disc.center = heading(slant + 0.25).scale(disc.center.x) - heading(slant).scale(disc.center.y)
  }
}

// A grid in which a few inner wheels are too small to mesh, and so can carry cores. Some have an
// empty place beside them, or another wheel that meshes with them.
pub fn cored_grid(edit rng: random.Rng) -> List<Disc> {
  (columns, rows) = (6 + rng.below(5), 3 + rng.below(3))
  var discs = grid(columns, rows)
  inner = List
    .filled_by(discs.size, i => i)
    .filter(i => 0 < i % columns < columns - 1 and 0 < i / columns < rows - 1)
  holes = rng.sample(inner, min(2 + rng.below(4), inner.size))
  for hole in holes { discs[hole].size = 2 }
  for hole in holes.sorted().reversed() {
    if not holes.has(hole - 1) or rng.below(3) == 0 { continue }
    if rng.below(2) == 0 {
      _ = discs.remove(hole)
    } else {
      discs.push(beside(discs[hole], 2, 0.75))
    }
  }

  maybe_slant(edit rng, edit discs)
  if rng.below(2) == 0 { rng.shuffle(edit discs) }
  discs
}

// Up to three shapes, each of about `most` wheels or fewer. They're often slanted, and their wheels
// are often listed out of order.
pub fn random_discs(edit rng: random.Rng, most: Size) -> List<Disc> {
  var discs = List<Disc>(), right_edge = 0.0
  for _ in 0..[1, 1, 2, 3][rng.below(4)] {
    var shape = random_shape(edit rng, most)
    maybe_slant(edit rng, edit shape)
    left_edge = shape.map(disc => disc.center.x - disc.radius()).min() else 0.0
    for edit disc in shape { disc.center.x += right_edge + 3.0 - left_edge }
    right_edge = shape.map(disc => disc.center.x + disc.radius()).max() else 0.0
    discs.append(shape)
  }

  if rng.below(2) == 0 { rng.shuffle(edit discs) }

  // Whether a tree's meshes that are all but a notch apart are crowded depends on its timing.
  if Model(discs).faults().has(:crowded) { random_discs(edit rng, most) } else { discs }
}

// The lines of a machine's file for these wheels, which are named W0, W1 and so on.
pub fn wheel_lines(discs: [Disc]) -> Text {
  var text = ""
  for i, disc in discs {
    text.add("wheel W{i} {disc.size} at {disc.center.x} {disc.center.y}\n")
  }

  text
}
