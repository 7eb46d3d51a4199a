// The plain version of tension, which slice.stet and cord.stet have to match to the bit.
import ./crossings { Bobbin }
import ./layout { Point }
import ./slice { max_move, max_reach, tension, thickness }

// One round of tension on one slice, as plainly as it can be done.
pub fn plain_relax(
  edit slice: [Point],
  edit order: [Bobbin],
  above: [Point],
  below: [Point],
  centers: [Point],
  pull: F64,
) {
  for i in 0..slice.size {
    straightening = (above[i] + below[i] - slice[i].scale(2.0)).scale(tension)
    inward = limited(centers[i] - slice[i], max_reach).scale(pull)
    slice[i] = slice[i] + limited(straightening + inward, max_move)
  }

  push_apart(edit slice, edit order)
}

fn limited(move: Point, most: F64) -> Point {
  if move.length_squared() > most * most { move.scale(most / move.length()) } else { move }
}

// `order` is kept from left to right, so that each strand need only look at those nearly abreast.
fn push_apart(edit slice: [Point], edit order: [Bobbin]) {
  order.sort_with((a, b) => slice[a].x < slice[b].x)
  for rank, a in order {
    for b in order[rank + 1..] {
      apart = slice[b] - slice[a]
      if apart.x >= thickness { break }
      if apart.length_squared() >= thickness * thickness { continue }
      push = apart.normalize_or_zero().scale((thickness - apart.length()) / 2.0)
      slice[a] = slice[a] - push
      slice[b] = slice[b] + push
    }
  }
}
