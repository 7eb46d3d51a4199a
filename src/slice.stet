// A cut across the cord, and what one round of tension does to it.
part sparse

import vectors { vec2 }
import ./crossings { Bobbin }
import ./layout { Point }

// In millimeters, which are the plate's units too. Bobbins are this far apart, so no strands
// overlap before they're pulled.
pub const thickness = layout.clearance

pub const tension = 0.4

// Farther from its center than this, a strand is gathered no harder.
pub const max_reach = 4.0 * thickness

// A strand moves only this far at a time, so that it can't slip through another.
pub const max_move = thickness / 20.0

// Points are worked on this many at a time.
pub const block = 8

// A point for each bobbin's strand, and then zeros to fill the last block.
pub type Points { pub readonly count: Size, pub readonly xs: List<F64>, pub readonly ys: List<F64> }

pub inline fn Points.of(count: Size, point: fn(Size) -> Point) -> Points {
  var xs = List.filled(count.round_up(block), 0.0), ys = List.filled(count.round_up(block), 0.0)
  for i in 0..count {
    found = point(i)
    (xs[i], ys[i]) = (found.x, found.y)
  }

  Points { count, xs, ys }
}

pub inline fn Points.at(self, bobbin: Size) -> Point { vec2(@xs[bobbin], @ys[bobbin]) }

pub fn Points.empty() -> Points { Points { count: 0, xs: [], ys: [] } }

// Bobbin i takes the point of bobbin `shift[i]`.
pub fn Points.relabeled(self, shift: [Bobbin]) -> Points { Points.of(@count, i => @at(shift[i])) }

// It compares bits, since even the sign of a zero could tell two runs apart.
pub fn Points.is_relabeling_of(self, other: Points, shift: [Bobbin]) -> Bool {
  for i, source in shift {
    if @xs[i].bits() != other.xs[source].bits() or @ys[i].bits() != other.ys[source].bits() {
      return false
    }
  }

  true
}

// These work on lists that give a bobbin for each bobbin.
pub fn followed_by(first: [Bobbin], second: [Bobbin]) -> List<Bobbin> {
  first.map(bobbin => second[bobbin])
}

pub fn undone(shift: [Bobbin]) -> List<Bobbin> {
  var reverse_shift = List.filled(shift.size, Bobbin(0))
  for bobbin, source in shift { reverse_shift[source] = Bobbin(bobbin) }
  reverse_shift
}

// Room to work in, which any number of slices can use in turn.
pub type Room { xs: List<F64>, ys: List<F64>, is_paired: List<Bool>, touching: List<u64> = [] }

pub fn Room.new(strands: Size) -> Room {
  Room {
    xs: List.filled(strands + block, 0.0),
    ys: List.filled(strands + block, 0.0),
    is_paired: List.filled(strands, false),
  }
}

// `order` has the strands from left to right, so that each need only look at those nearly abreast.
// Strands that are exactly abreast keep the order that they had, which at first is by number.
// `near` has the pairs that can touch while the strands stay near `anchors`. The slice is sparse if
// no strand is in two of them. The lists are empty until the first round. `broke_tie_by_number` is
// about the last round that it had.
pub type Slice {
  pub readonly points: Points,
  order: List<Bobbin> = [],
  anchors: Points = Points.empty(),
  near: List<Pair> = [],
  is_sparse: Bool = false,
  pub readonly broke_tie_by_number: Bool = false,
}

pub fn Slice.new(take points: Points) -> Slice { Slice { points } }
pub fn Slice.into_points(take self) -> Points { take @points }

// Copies what `relabeled` needs, into the room that it already has.
pub fn Slice.copy_from(edit self, other: Slice) {
  @points.xs.copy_from(other.points.xs)
  @points.ys.copy_from(other.points.ys)
  @order.clear()
  @order.extend(other.order)
}

pub fn Slice.relabeled(self, shift: [Bobbin]) -> Slice {
  Slice { points: @points.relabeled(shift), order: followed_by(@order, undone(shift)) }
}

// Pulls each strand toward its neighbors in the slices above and below, and toward its center.
// Then it pushes apart those that overlap.
pub fn Slice.relax(
  edit self,
  above: Points,
  below: Points,
  centers: Points,
  pull: F64,
  edit room: Room,
) {
  is_first_round = @order.is_empty()
  is_anchored = @anchors.count == @points.count
  if not is_anchored { @anchors = @points }
  has_drifted = tighten(edit @points, above, below, centers, @anchors, pull, edit room)
  if is_first_round {
    @order = List.filled_by(@points.count, i => Bobbin(i)).sorted_by(bobbin => @points.xs[bobbin])
  }

  sort_by_x(edit @order, @points.xs)
  @broke_tie_by_number = is_first_round and has_tie(@order, @points.xs)
  if has_drifted or not is_anchored { @find_near(edit room) }
  if not @is_sparse or not push_pairs_apart(edit @points, @near, edit room) {
    push_apart(edit @points, @order)
  }
}

// Returns true if a strand ends up too far from its anchor.
simd fn tighten(
  edit points: Points,
  above: Points,
  below: Points,
  centers: Points,
  anchors: Points,
  pull: F64,
  edit room: Room,
) -> Bool {
  size = points.xs.size
  edit xs = points.xs[..size]
  edit ys = points.ys[..size]
  (above_xs, above_ys) = (above.xs[..size], above.ys[..size])
  (below_xs, below_ys) = (below.xs[..size], below.ys[..size])
  (center_xs, center_ys) = (centers.xs[..size], centers.ys[..size])
  (anchor_xs, anchor_ys) = (anchors.xs[..size], anchors.ys[..size])

  // The square roots are slow, and overlap best in a loop of their own.
  edit scales = room.xs[..size]
  var at: Size = 0, drifted: u32 = 0
  while at + block <= size {
    var scale = [0.0; block]
    for k in 0..block {
      scale[k] =
        limiting_scale(center_xs[at + k] - xs[at + k], center_ys[at + k] - ys[at + k], max_reach)
    }

    for k in 0..block { scales[at + k] = scale[k] }
    at += block
  }

  at = 0
  while at + block <= size {
    var move_x = [0.0; block], move_y = [0.0; block], is_too_far: u32 = 0
    for k in 0..block {
      (i, x, y) = (at + k, xs[at + k], ys[at + k])
      move_x[k] =
        (above_xs[i] + below_xs[i] - x * 2.0) * tension + (center_xs[i] - x) * scales[i] * pull
      move_y[k] =
        (above_ys[i] + below_ys[i] - y * 2.0) * tension + (center_ys[i] - y) * scales[i] * pull
      is_too_far |= bit_if(move_x[k] * move_x[k] + move_y[k] * move_y[k] > max_move * max_move, k)
    }

    if is_too_far != 0 {
      for k in 0..block {
        scale = limiting_scale(move_x[k], move_y[k], max_move)
        (move_x[k], move_y[k]) = (move_x[k] * scale, move_y[k] * scale)
      }
    }

    for k in 0..block { xs[at + k] += move_x[k] }
    for k in 0..block { ys[at + k] += move_y[k] }
    for k in 0..block {
      (x, y) = (xs[at + k] - anchor_xs[at + k], ys[at + k] - anchor_ys[at + k])
      drifted |= bit_if(x * x + y * y > max_drift * max_drift, k)
    }

    at += block
  }

  drifted != 0
}

inline fn limiting_scale(x: F64, y: F64, most: F64) -> F64 {
  squared = x * x + y * y
  if squared > most * most { most / squared.sqrt() } else { 1.0 }
}

// A stable sort, which passes quickly over those that are in order already.
fn sort_by_x(edit order: [Bobbin], xs: [F64]) {
  var last = -F64.infinity(), rank: Size = 0
  while rank + 4 <= order.size {
    (a, b, c, d) = (xs[order[rank]], xs[order[rank + 1]], xs[order[rank + 2]], xs[order[rank + 3]])
    if a < last or b < a or c < b or d < c { break }
    (last, rank) = (d, rank + 4)
  }

  // Strands seldom pass each other, and then only their neighbors.
  for next in rank..order.size {
    bobbin = order[next]
    var place = next
    while place > 0 and xs[bobbin] < xs[order[place - 1]] {
      order[place] = order[place - 1]
      place -= 1
    }

    order[place] = bobbin
  }
}

fn has_tie(order: [Bobbin], xs: [F64]) -> Bool {
  for rank in 1..order.size {
    if xs[order[rank - 1]] == xs[order[rank]] { return true }
  }

  false
}

inline fn bit_if(is_set: Bool, k: Int) -> u32 {
  if is_set { u32(1) << k } else { 0 }
}

// Each push can affect the next, so they're in the order of the strands.
fn push_apart(edit points: Points, order: [Bobbin]) {
  for rank, a in order {
    for b in order[rank + 1..] {
      apart = points.at(b) - points.at(a)
      if apart.x >= thickness { break }
      if apart.length_squared() < thickness * thickness {
        push(edit points.xs, edit points.ys, a, b, apart)
      }
    }
  }
}

inline fn push(edit xs: [F64], edit ys: [F64], a: Bobbin, b: Bobbin, apart: Point) {
  move = apart.normalize_or_zero().scale((thickness - apart.length()) / 2.0)
  (xs[a], ys[a]) = (xs[a] - move.x, ys[a] - move.y)
  (xs[b], ys[b]) = (xs[b] + move.x, ys[b] + move.y)
}
