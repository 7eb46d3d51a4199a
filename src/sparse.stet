// The quick way to push strands apart, for a sparse slice, where no strand is near two others.
part of slice

// The pairs of strands that could touch are listed. That list holds until a strand has drifted or
// been pushed farther than these.
const max_drift = 0.3
const max_push = 1.1 * max_move

// It's far more than any rounding error.
const margin = 0.001
const near_distance = thickness + 2.0 * (max_drift + max_push) + margin

data Pair { a: Bobbin, b: Bobbin }

fn Slice.find_near(edit self, edit room: Room) {
  @anchors.xs.copy_from(@points.xs)
  @anchors.ys.copy_from(@points.ys)
  @near.clear()
  @is_sparse = find_lone_pairs(@points, @order, edit @near, edit room)
}

// Gives up, and returns false, if a strand is near two others.
simd fn find_lone_pairs(
  points: Points,
  order: [Bobbin],
  edit pairs: List<Pair>,
  edit room: Room,
) -> Bool {
  edit xs = room.xs[..order.size + block]
  edit ys = room.ys[..order.size + block]
  edit is_paired = room.is_paired[..order.size]
  xs[order.size..].fill(F64.infinity())
  is_paired.fill(false)
  for rank, bobbin in order {
    (xs[rank], ys[rank]) = (points.xs[bobbin], points.ys[bobbin])
  }

  for left in 0..order.size {
    var first = left + 1
    loop {
      var near: u32 = 0
      (later_xs, later_ys) = (xs[first..first + block], ys[first..first + block])
      for k in 0..block {
        (x, y) = (later_xs[k] - xs[left], later_ys[k] - ys[left])
        near |= bit_if(x * x + y * y < near_distance * near_distance, k)
      }

      if near != 0 {
        right = first + near.trailing_zeros()
        if near & (near - 1) != 0 or is_paired[left] or is_paired[right] { return false }
        (is_paired[left], is_paired[right]) = (true, true)
        pairs.push(Pair { a: order[left], b: order[right] })
      }

      if later_xs[block - 1] - xs[left] >= near_distance { break }
      first += block
    }
  }

  true
}

// In a sparse slice, no push affects another, so this has the same result as `push_apart`. It moves
// nothing, and returns false, if it can't be sure of that: if a push could bring other strands
// together, or take one so far right that `push_apart` would stop looking at it.
simd fn push_pairs_apart(edit points: Points, pairs: [Pair], edit room: Room) -> Bool {
  size = points.xs.size
  edit xs = points.xs[..size]
  edit ys = points.ys[..size]
  count = pairs.size.round_up(block)
  edit move_xs = room.xs[..count]
  edit move_ys = room.ys[..count]
  for i, pair in pairs {
    (move_xs[i], move_ys[i]) = (xs[pair.b] - xs[pair.a], ys[pair.b] - ys[pair.a])
  }

  room.touching.clear()
  var at: Size = 0, touching: u64 = 0, unsure: u64 = 0
  while at + block <= count {
    var x = [0.0; block], y = [0.0; block], close: u32 = 0, doubtful: u32 = 0
    for k in 0..block { (x[k], y[k]) = (move_xs[at + k], move_ys[at + k]) }
    for k in 0..block {
      squared = x[k] * x[k] + y[k] * y[k]
      (inverse, push) = (1.0 / squared.sqrt(), (thickness - squared.sqrt()) / 2.0)
      close |= bit_if(squared < thickness * thickness, k)
      doubtful |= bit_if((push > max_push) | (x[k].abs() > thickness - margin), k)
      (x[k], y[k]) = (x[k] * inverse * push, y[k] * inverse * push)
    }

    for k in 0..block { move_xs[at + k] = x[k] }
    for k in 0..block { move_ys[at + k] = y[k] }

    // The last block is filled out with whatever was in the room.
    close &= (u32(1) << min(pairs.size - at, block)) - 1
    touching |= u64(close) << (at % 64)
    unsure |= close & doubtful
    at += block
    if at % 64 == 0 or at == count { room.touching.push(replace(edit touching, 0)) }
  }

  if unsure != 0 { return false }
  for index, word in room.touching {
    var bits = word
    while bits != 0 {
      i = 64 * index + bits.trailing_zeros()
      bits &= bits - 1
      (pair, x, y) = (pairs[i], move_xs[i], move_ys[i])
      (xs[pair.a], ys[pair.a]) = (xs[pair.a] - x, ys[pair.a] - y)
      (xs[pair.b], ys[pair.b]) = (xs[pair.b] + x, ys[pair.b] + y)
    }
  }

  true
}
