import ./helpers { crossings_of, fingerprint, machine_of, random_machine }

fn drawn(diagram: Diagram, yarns: [Yarn], palette: ColorSupport) -> Text {
  var text = ""
  diagram.write(yarns, palette, bytes => text.add(bytes.utf8_lossy()))
  text
}

// Reads the crossings back from the middle line of each row.
fn read_back(drawing: Str) -> List<(Int, Bool)> {
  var found = List<(Int, Bool)>()
  for index, line in drawing.lines() {
    if index % 4 != 2 { continue }
    for column, glyph in line.char_list() {
      if "{glyph}" == to_right or "{glyph}" == to_left {
        found.push((column / 4, "{glyph}" == to_right))
      }
    }
  }

  found
}

test "the drawing shows the braid that was recorded" (seed: u64) {
  machine = random_machine(seed)
  count = machine.plan.starts.size
  recorded = crossings_of(machine, 9).map(crossing => (Int(crossing.lane), crossing.is_left_over))
  drawing = drawn(Diagram(machine, 9), machine.plan.yarns, :plain)
  expect fingerprint(count, read_back(drawing)) == fingerprint(count, recorded)
}

test "a strand that only passes in front of another and comes back is pulled straight" {
  machine = machine_of("wheel A 4\nwheel B 2 at 0 20\nbobbins red A.4 B.1")
  expect crossings_of(machine, 4).size > 0
  expect drawn(Diagram(machine, 4), machine.plan.yarns, :plain) == "1   2\n"
}

test "on a terminal, each strand has its yarn's color" {
  machine = machine_of("wheel A 4\nbobbins #102030 A.1")
  expect drawn(Diagram(machine, 1), machine.plan.yarns, :true_color).contains("38;2;16;32;48m1")
}

test "lanes widen for labels of four digits" {
  yarn = machine_of("wheel A 4\nbobbins red A.1").plan.yarns[0]
  pen = Pen(List.filled(1001, yarn), :plain)
  expect pen.labels([999, 1000]) == "1000  1001\n"
  lines =
    pen.crossings([999, 1000], [:left_over, :straight]).replace(to_right, "L").replace(to_left, "R")
  expect lines == " L   R\n  L R\n   L\n  R L\n R   L\n"
}
