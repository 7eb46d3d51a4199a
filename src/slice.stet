// A cut across the cord, and what one round of tension does to it.
import vectors { vec2 }
import ./crossings { Bobbin }
import ./layout { Point }

// In millimeters, which are the plate's units too. Bobbins are this far apart, so no strands
// overlap before they're pulled.
pub const thickness = layout.clearance

pub const tension = 0.4

// Farther from its center than this, a strand is gathered no harder.
pub const max_reach = 4.0 * thickness

// A strand moves only this far at a time, so that it can't slip through another.
pub const max_move = thickness / 20.0

// The pairs of strands that could touch are listed, and that list holds until a strand has drifted
// this far in x or in y.
const max_drift = 0.3

// Two strands' drifts, and a little more to cover rounding.
const leeway = 2.0 * max_drift + 0.01

// Points are worked on this many at a time.
pub const block = 8

// A point for each bobbin's strand, and then zeros to fill the last block.
pub type Points { pub readonly count: Size, pub readonly xs: List<F64>, pub readonly ys: List<F64> }

pub inline fn Points.of(count: Size, point: fn(Size) -> Point) -> Points {
  var xs = List.filled(count.round_up(block), 0.0), ys = List.filled(count.round_up(block), 0.0)
  for i in 0..count {
    found = point(i)
    (xs[i], ys[i]) = (found.x, found.y)
  }

  Points { count, xs, ys }
}

pub inline fn Points.at(self, bobbin: Size) -> Point { vec2(@xs[bobbin], @ys[bobbin]) }

pub fn Points.empty() -> Points { Points { count: 0, xs: [], ys: [] } }

// Bobbin i takes the point of bobbin `shift[i]`.
pub fn Points.relabeled(self, shift: [Bobbin]) -> Points { Points.of(@count, i => @at(shift[i])) }

// It compares bits, since even the sign of a zero could tell two runs apart.
pub fn Points.is_relabeling_of(self, other: Points, shift: [Bobbin]) -> Bool {
  for i, source in shift {
    if @xs[i].bits() != other.xs[source].bits() or @ys[i].bits() != other.ys[source].bits() {
      return false
    }
  }

  true
}

// These work on lists that give a bobbin for each bobbin.
pub fn followed_by(first: [Bobbin], second: [Bobbin]) -> List<Bobbin> {
  first.map(bobbin => second[bobbin])
}

pub fn undone(shift: [Bobbin]) -> List<Bobbin> {
  var reverse_shift = List.filled(shift.size, Bobbin(0))
  for bobbin, source in shift { reverse_shift[source] = Bobbin(bobbin) }
  reverse_shift
}

// Two places in a slice's order, of which `left` is the earlier.
data Pair { left: u32, right: u32 }

// `order` has the strands from left to right, so that each need only look at those nearly abreast.
// `near` has the pairs that can touch while the strands stay near `anchors`, and is sorted. All
// three are empty until the first round. Strands that are exactly abreast keep the order that they
// had, which in that round is the order of their numbers.
pub type Slice {
  pub readonly points: Points,
  order: List<Bobbin> = [],
  anchors: Points = Points.empty(),
  near: List<Pair> = [],
  pub readonly broke_tie_by_number: Bool = false,
}

pub fn Slice.new(take points: Points) -> Slice { Slice { points } }
pub fn Slice.into_points(take self) -> Points { take @points }

// Copies what `relabeled` needs, into the room that it already has.
pub fn Slice.copy_from(edit self, other: Slice) {
  @points.xs.copy_from(other.points.xs)
  @points.ys.copy_from(other.points.ys)
  @order.clear()
  @order.extend(other.order)
}

pub fn Slice.relabeled(self, shift: [Bobbin]) -> Slice {
  Slice { points: @points.relabeled(shift), order: followed_by(@order, undone(shift)) }
}

// Pulls each strand toward its neighbors in the slices above and below, and toward its center.
// Then it pushes apart those that overlap.
pub fn Slice.relax(edit self, above: Points, below: Points, centers: Points, pull: F64) {
  is_first_round = @order.is_empty()
  if is_first_round { @order = List.filled_by(@points.count, i => Bobbin(i)) }
  tighten(edit @points, above, below, centers, pull)
  was_sorted = sort_by_x(edit @order, @points.xs)
  @broke_tie_by_number = is_first_round and has_tie(@order, @points.xs)
  if not was_sorted or @anchors.count == 0 or has_drifted(@points, @anchors) { @find_near() }
  push_near_apart(edit @points.xs, edit @points.ys, @anchors, @order, @near)
}

simd fn tighten(edit points: Points, above: Points, below: Points, centers: Points, pull: F64) {
  size = points.xs.size
  edit xs = points.xs[..size]
  edit ys = points.ys[..size]
  (above_xs, above_ys) = (above.xs[..size], above.ys[..size])
  (below_xs, below_ys) = (below.xs[..size], below.ys[..size])
  (center_xs, center_ys) = (centers.xs[..size], centers.ys[..size])
  var at: Size = 0
  while at + block <= size {
    var move_x = [0.0; block], move_y = [0.0; block], is_too_far: u32 = 0
    for k in 0..block {
      (x, y) = (xs[at + k], ys[at + k])
      (inward_x, inward_y) = (center_xs[at + k] - x, center_ys[at + k] - y)
      scale = limiting_scale(inward_x, inward_y, max_reach)
      move_x[k] =
        (above_xs[at + k] + below_xs[at + k] - x * 2.0) * tension + inward_x * scale * pull
      move_y[k] =
        (above_ys[at + k] + below_ys[at + k] - y * 2.0) * tension + inward_y * scale * pull
    }

    for k in 0..block {
      is_too_far |= if move_x[k] * move_x[k] + move_y[k] * move_y[k] > max_move * max_move {
        u32(1) << k
      } else {
        0
      }
    }

    if is_too_far != 0 {
      for k in 0..block {
        scale = limiting_scale(move_x[k], move_y[k], max_move)
        (move_x[k], move_y[k]) = (move_x[k] * scale, move_y[k] * scale)
      }
    }

    for k in 0..block { xs[at + k] += move_x[k] }
    for k in 0..block { ys[at + k] += move_y[k] }
    at += block
  }
}

inline fn limiting_scale(x: F64, y: F64, most: F64) -> F64 {
  squared = x * x + y * y
  if squared > most * most { most / squared.sqrt() } else { 1.0 }
}

simd fn has_drifted(points: Points, anchors: Points) -> Bool {
  size = points.xs.size
  (xs, ys, anchor_xs, anchor_ys) =
    (points.xs[..size], points.ys[..size], anchors.xs[..size], anchors.ys[..size])
  var drifted = [u64(0); block], at: Size = 0
  while at + block <= size {
    for k in 0..block {
      drifted[k] |= u64(is_adrift(xs[at + k] - anchor_xs[at + k], ys[at + k] - anchor_ys[at + k]))
    }

    at += block
  }

  var any_drifted: u64 = 0
  for k in 0..block { any_drifted |= drifted[k] }
  any_drifted != 0
}

inline fn is_adrift(x: F64, y: F64) -> Bool { (x.abs() > max_drift) | (y.abs() > max_drift) }

// Returns true if nothing had to move.
fn sort_by_x(edit order: [Bobbin], xs: [F64]) -> Bool {
  var last = -F64.infinity()
  for bobbin in order {
    if xs[bobbin] < last {
      order.sort_with((a, b) => xs[a] < xs[b])
      return false
    }

    last = xs[bobbin]
  }

  true
}

fn has_tie(order: [Bobbin], xs: [F64]) -> Bool {
  for rank in 1..order.size {
    if xs[order[rank - 1]] == xs[order[rank]] { return true }
  }

  false
}

fn Slice.find_near(edit self) {
  @anchors = @points
  @near.clear()
  for left, a in @order {
    for right in left + 1..@order.size {
      apart = @points.at(@order[right]) - @points.at(a)
      if apart.x >= thickness + leeway { break }
      least = vec2(max(apart.x - leeway, 0.0), max(apart.y.abs() - leeway, 0.0))
      if least.length_squared() < thickness * thickness {
        @near.push(Pair { left: u32(left), right: u32(right) })
      }
    }
  }
}

// Does just what `push_apart` would from the first pair, but skips those that can't touch.
fn push_near_apart(edit xs: [F64], edit ys: [F64], anchors: Points, order: [Bobbin], near: [Pair]) {
  var pushed = Pair { left: 0, right: 0 }
  for pair in near {
    (a, b) = (order[pair.left], order[pair.right])
    apart = vec2(xs[b] - xs[a], ys[b] - ys[a])
    if apart.length_squared() >= thickness * thickness { continue }

    // An earlier push can put a strand out of order, so that it hides the ones after it.
    first_unseen = Int(if pushed.left == pair.left { pushed.right } else { pair.left }) + 1
    if order[first_unseen..pair.right].any(other => xs[other] - xs[a] >= thickness) { continue }

    push(edit xs, edit ys, a, b, apart)
    pushed = pair
    if is_adrift(xs[a] - anchors.xs[a], ys[a] - anchors.ys[a])
        | is_adrift(xs[b] - anchors.xs[b], ys[b] - anchors.ys[b]) {
      return push_apart(edit xs, edit ys, order, pair)
    }
  }
}

// Goes through the pairs that come after this one.
fn push_apart(edit xs: [F64], edit ys: [F64], order: [Bobbin], done: Pair) {
  for left in Int(done.left)..order.size {
    a = order[left]
    for b in order[(if left == done.left { Int(done.right) } else { left }) + 1..] {
      apart = vec2(xs[b] - xs[a], ys[b] - ys[a])
      if apart.x >= thickness { break }
      if apart.length_squared() < thickness * thickness { push(edit xs, edit ys, a, b, apart) }
    }
  }
}

inline fn push(edit xs: [F64], edit ys: [F64], a: Bobbin, b: Bobbin, apart: Point) {
  move = apart.normalize_or_zero().scale((thickness - apart.length()) / 2.0)
  (xs[a], ys[a]) = (xs[a] - move.x, ys[a] - move.y)
  (xs[b], ys[b]) = (xs[b] + move.x, ys[b] + move.y)
}
