import random
import ./crossings { Crossing }
import ./pen { Pen }
import ./rows { Rows, cell_at }
import ./test_machines { machine_of }

fn expect_pens_lines(count: Size, seed: u64) {
  var rng = random.new(seed), rows = Rows(count), text = List<u8>()
  var lanes = List.filled_by(count, i => Bobbin(i))
  rng.shuffle(edit lanes)
  for _ in 0..1 + rng.below(40) {
    lane = u32(rng.below(count - 1))
    _ = rows.add(Crossing { lane, left: 0, right: 0, is_left_over: rng.below(2) == 0 })
  }

  row = rows.words_of(0, 1)
  stencil = Stencil.of(count) else panic("the labels are short")
  stencil.add_crossings(row, edit text)
  stencil.add_labels(lanes, edit text)
  pen = Pen(List.filled(count, machine_of("wheel A 4\nbobbins red A.1").plan.colors[0]), :plain)
  cells = List.filled_by(count, lane => cell_at(row, lane))
  expect text.utf8_lossy() == pen.crossings(lanes, cells) + pen.labels(lanes)
}

test "a stencil draws what a pen does" (seed: u64, extra: u8) {
  expect_pens_lines(2 + Int(extra) / 3, seed)
}

test "a stencil draws what a pen does in wider lanes" {
  expect_pens_lines(each(999, 1000), u64(each(1, 2)))
}

expect Stencil.of(10_000_000) is none
