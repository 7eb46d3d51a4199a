import random

// The plain version has a list of cells for each row, and searches them all.
fn plain_add(edit rows: List<List<Cell>>, lanes: Size, crossing: Crossing) -> Int {
  lane = Int(crossing.lane)
  (cell, opposite) = if crossing.is_left_over {
    (Cell.left_over, Cell.right_over)
  } else {
    (Cell.right_over, Cell.left_over)
  }

  last = rows.find_last_where(row => row[max(lane - 1, 0)..=lane + 1].any(c => c is not :straight))
    else -1
  if last >= 0 and rows[last][lane] == opposite {
    rows[last][lane] = :straight
  } else {
    if last + 1 == rows.size { rows.push(List.filled(lanes, Cell.straight)) }
    rows[last + 1][lane] = cell
  }

  last
}

// Long twists leave long gaps in the lanes beside them, and are then partly undone.
fn random_crossings(edit rng: random.Rng, lanes: Size) -> List<Crossing> {
  var crossings = List<Crossing>(), done = List<Crossing>()
  for _ in 0..8 {
    if rng.below(3) == 0 {
      for _ in 0..rng.below(80) {
        last = done.pop() else break
        crossings.push(Crossing { ..last, is_left_over: not last.is_left_over })
      }
    } else {
      lane = u32(max(0, lanes - 2 - rng.below(4)))
      twist = Crossing { lane, left: 0, right: 0, is_left_over: rng.below(2) == 0 }
      count = [1, 2, near_rows - 1, near_rows, near_rows + 1][rng.below(5)]
      crossings.grow_by(count, twist)
      done.grow_by(count, twist)
    }
  }

  crossings
}

test "the packed rows are the plain ones" (seed: u64) {
  var rng = random.new(seed)
  lanes = [2, 3, 5, 35][rng.below(4)]
  var rows = Rows(lanes), plain = List<List<Cell>>()
  for crossing in random_crossings(edit rng, lanes) {
    expect rows.add(crossing) == plain_add(edit plain, lanes, crossing)
  }

  plain.retain(row => row.any(cell => cell is not :straight))
  expect rows.height() == plain.size
  for index, row in plain {
    packed = rows.words_of(index, index + 1)
    expect List.filled_by(lanes, lane => cell_at(packed, lane)) == row
    var visited = List.filled(lanes, Cell.straight)
    each_crossing(packed, (lane, is_left_over) => {
      visited[lane] = if is_left_over { :left_over } else { :right_over }
    })

    expect visited == row
  }
}
