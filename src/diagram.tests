import ./fingerprint { fingerprint, recorded_braid }
import ./pen { to_left, to_right }
import ./samples { maypole, plait, square }
import ./test_machines { Wide, crossings_of, machine_of, random_machine, varied_machine }

fn drawn(
  diagram: Diagram,
  yarns: [Color],
  palette: ColorSupport,
  sizes: BufferSizes = BufferSizes {},
) -> Text {
  var text = ""
  diagram.write(yarns, palette, sizes, bytes => text.add(bytes.utf8_lossy()))
  text
}

// Reads the crossings back from the middle line of each row.
fn read_back(drawing: Str) -> List<(Int, Bool)> {
  var found = List<(Int, Bool)>()
  for index, line in drawing.lines() {
    if index % 4 != 2 { continue }
    for column, glyph in line.char_list() {
      if "{glyph}" == to_right or "{glyph}" == to_left {
        found.push((column / 4, "{glyph}" == to_right))
      }
    }
  }

  found
}

test "the drawing shows the braid that was recorded" (seed: u64) {
  machine = random_machine(seed)
  count = machine.plan.starts.size
  drawing = drawn(Diagram(machine, 9), machine.plan.colors, :plain)
  expect fingerprint(count, read_back(drawing)) == fingerprint(count, recorded_braid(machine, 9))
}

test "a strand that only passes in front of another and comes back is pulled straight" {
  machine = machine_of("wheel A 4\nwheel B 2 at 0 20\nbobbins red A.4 B.1")
  expect crossings_of(machine, 4).size > 0
  expect drawn(Diagram(machine, 4), machine.plan.colors, :plain) == "1   2\n"
}

test "on a terminal, each strand has its yarn's color" {
  machine = machine_of("wheel A 4\nbobbins #102030 A.1")
  expect drawn(Diagram(machine, 1), machine.plan.colors, :true_color).contains("38;2;16;32;48m1")
}

// The plain version takes every step, and draws every row with a pen.
fn plain_drawing(machine: Machine, steps: Size, palette: ColorSupport) -> Text {
  var lanes = Diagram(machine, 1).top, rows = Rows(machine.plan.starts.size)
  for crossing in crossings_of(machine, steps) { _ = rows.add(crossing) }
  pen = Pen(machine.plan.colors, palette)
  var text = pen.labels(lanes)
  for index in 0..rows.height() {
    cells = List.filled_by(lanes.size, lane => cell_at(rows.words_of(index, index + 1), lane))
    text.add(pen.crossings(lanes, cells))
    for lane, cell in cells {
      if cell is not :straight { lanes.swap(lane, lane + 1) }
    }

    text.add(pen.labels(lanes))
  }

  text
}

fn expect_plain_drawing(machine: Machine, steps: Size, palette: ColorSupport = :plain) {
  (diagram, expected) = (Diagram(machine, steps), plain_drawing(machine, steps, palette))
  for (chunk, kept) in [(1, 1 << 20), (700, 2000)] {
    expect drawn(diagram, machine.plan.colors, palette, BufferSizes { chunk, kept }) == expected
  }
}

test "a motif is drawn as taking every step draws it" (seed: u64, steps: u8) {
  expect_plain_drawing(random_machine(seed), steps)
}

test "a larger machine's motif is drawn as taking every step draws it" (seed: u64, steps: u8) {
  set_time_limit(120s)
  expect_plain_drawing(varied_machine(seed, 7), steps / 2)
}

test "a wide machine's diagram settles into a motif" {
  set_time_limit(120s)
  wide = each(Wide.all)
  (machine, steps) = (wide.machine(), if wide is :large_round { 260 } else { 45 })
  expect Diagram(machine, steps).motif.copies > 1
  expect_plain_drawing(machine, steps)
}

test "a machine with no bobbins has an empty diagram" {
  expect_plain_drawing(machine_of("wheel A 4"), each(0, 3))
}

test "the sample machines' diagrams settle into a motif" {
  machine = machine_of(each(plait, maypole, square))
  expect Diagram(machine, 1 << 50).rows.height() < 200
  expect_plain_drawing(machine, each(100..104), each(ColorSupport.plain, ColorSupport.true_color))
}

test "cords that grow at different rates have no motif" {
  machine = machine_of("wheel A 4\nwheel B 6 at 20 0\nbobbins red A.1 A.3 B.1 B.4")
  expect Diagram(machine, 200).motif.copies == 0
  expect_plain_drawing(machine, 200)
}

test "the diagram skips the steps of a braid that keeps undoing itself" {
  machine = machine_of("wheel A 4\nwheel B 2 at 0 20\nbobbins red A.4 B.1")
  expect drawn(Diagram(machine, 1 << 50), machine.plan.colors, :plain) == "1   2\n"
}

test "before any step, the strands are in the lanes that they start from" (seed: u64) {
  expect_plain_drawing(random_machine(seed), 0)
}
