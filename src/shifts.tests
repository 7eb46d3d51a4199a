import random

// The plain version goes back one track at a time, and learns nothing.
fn plain_shifts(
  count: Size,
  period: Size,
  clashes: [Clash],
  chosen: [Size],
  blocks: [Block] = [],
) -> List<Size>? {
  if blocks.any(block => chosen.get(block.track) == block.shift) { return none }
  for clash in clashes {
    if clash.later < chosen.size
        and (chosen[clash.earlier] + clash.gap) % period == chosen[clash.later] {
      return none
    }
  }

  if chosen.size == count { return copy chosen }
  for shift in 0..period {
    if plain_shifts(count, period, clashes, chosen + [shift], blocks) is some(found) {
      return found
    }
  }

  none
}

test "the shifts are the first that a plain search finds" (seed: u64) {
  var rng = random.new(seed), clashes = List<Clash>()
  (count, period) = (1 + rng.below(8), 1 + rng.below(5))
  for _ in 0..rng.below(2 * count * period) {
    (a, b, gap) = (rng.below(count), rng.below(count), rng.below(period))
    if a == b and gap == 0 and rng.below(10) > 0 { continue }
    clashes.push(Clash { earlier: min(a, b), later: max(a, b), gap })
  }

  expect least_shifts(count, period, clashes) == plain_shifts(count, period, clashes, [])
}

test "the shifts are a plain search's if all tracks clash, which makes bans too long to keep" (
  seed: u64,
) {
  var rng = random.new(seed), clashes = List<Clash>()
  (count, period) = [(8, 4), (10, 5), (12, 5)][rng.below(3)]
  for later in 0..count {
    for earlier in 0..later {
      clashes.push(Clash { earlier, later, gap: rng.below(period) })
    }
  }

  expect least_shifts(count, period, clashes) == plain_shifts(count, period, clashes, [])
}

test "the shifts are a plain search's if some are blocked" (seed: u64) {
  var rng = random.new(seed), clashes = List<Clash>()
  (count, period) = (1 + rng.below(8), 1 + rng.below(5))
  for _ in 0..rng.below(count * period) {
    (a, b, gap) = (rng.below(count), rng.below(count), rng.below(period))
    if a != b {
      clashes.push(Clash { earlier: min(a, b), later: max(a, b), gap })
    }
  }

  blocks = List.filled_by(rng.below(count * period), _ => Block {
    track: rng.below(count),
    shift: rng.below(period),
  })

  expect least_unblocked_shifts(count, period, clashes, blocks)
    == plain_shifts(count, period, clashes, [], blocks)
}

// The two tracks can't have the same shift.
fn differ(earlier: Size, later: Size) -> Clash { Clash { earlier, later, gap: 0 } }

test "a dead end at the end of a long ladder doesn't try all the ways to shift the ladder" {
  var clashes: List<Clash> = [differ(0, 1)]
  for track in 2..1000 {
    clashes.push(differ(track - 2, track))
    if track % 2 == 1 { clashes.push(differ(track - 1, track)) }
  }

  // Four tracks can't all differ with only three shifts.
  clashes.append([differ(998, 1000), differ(999, 1000), differ(998, 1001), differ(999, 1001)])
  expect least_shifts(1002, 3, clashes) is not none
  expect least_shifts(1002, 3, clashes + [differ(1000, 1001)]) is none
}

test "the last track of a long loop can move the second, or rule out every shift" {
  count = each(20_000, 20_001)
  loop_of_tracks = List.filled_by(count - 1, i => differ(i, i + 1)) + [differ(0, count - 1)]
  expect (least_shifts(count, 2, loop_of_tracks) is none) == (count % 2 == 1)

  // These leave the last track only the second's shift, which then can't be 1.
  tied = [1, 2].map(gap => Clash { earlier: 1, later: count - 1, gap })
  shifts = least_shifts(
    count,
    3,
    loop_of_tracks + tied + [Clash { earlier: 0, later: count - 1, gap: 1 }],
  ) else panic("the loop has room to turn")
  expect shifts[..4] == [0, 2, 0, 1] and shifts[count - 1] == 2
}

test "a block at the end of a long row can move the first track, or rule out every shift" {
  row = List.filled_by(20_000, i => differ(i, i + 1))
  last = Block { track: 20_000, shift: 0 }
  expect least_unblocked_shifts(20_001, 2, row, [last])
    == List.filled_by(20_001, i => Size((i + 1) % 2))
  expect least_unblocked_shifts(20_001, 2, row, [last, Block { track: 0, shift: 1 }]) is none
}

// Easy tracks, each of which clashes with a few of those before it, and a knot of a few more that
// can't all differ. Each of those clashes with some easy ones too, and the tracks are in any order.
test "a small knot of tracks is soon ruled out, however many easy ones hide it" (seed: u64) {
  var rng = random.new(seed), pairs = List<(Size, Size, Size)>()
  (easy, period) = (20 + rng.below(200), 4 + rng.below(4))
  for track in 1..easy + period + 1 {
    for _ in 0..period - 1 {
      pairs.push((rng.below(min(track, easy)), track, rng.below(period)))
    }

    for other in easy..max(easy, track) { pairs.push((other, track, 0)) }
  }

  var order = List.filled_by(easy + period + 1, i => Size(i))
  if rng.below(2) == 0 { rng.shuffle(edit order) }
  clashes = pairs.map(((a, b, gap)) => if order[a] < order[b] {
    Clash { earlier: order[a], later: order[b], gap }
  } else {
    Clash { earlier: order[b], later: order[a], gap: (period - gap) % period }
  })

  expect least_shifts(order.size, period, clashes) is none
}
