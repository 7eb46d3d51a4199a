const sample = """
  // The bobbins can come before their wheels.
  bobbins red B.2 A.1
  wheel A 3
  wheel B 4 on A 90  // to the right
  wheel C 3 at 14 0
  switch all=pass C-B=keep
  bobbins #00f C.3
  takeup 7
  """

test "every kind of line is read" {
  plan = parse(sample)
  expect plan.layout.meshes.map(mesh => plan.layout.switch_name(mesh.meeting)) == ["A-B", "B-C"]
  expect plan.switches == [:pass, :keep]
  expect plan.starts.map(start => plan.layout.notch_name(start)) == ["B.2", "A.1", "C.3"]
  expect plan.colors.map(color => color.blue()) == [0, 0, 255]
  expect List.filled_by(3, bobbin => plan.color_name(bobbin)) == ["red", "red", "#00f"]
  expect plan.takeup == 7
}

test "each wheel turns by one notch, and a switch that passes hands bobbins across" {
  expect parse("wheel A 4\nwheel B 4 on A 90").step().targets == [1, 2, 3, 0, 7, 4, 5, 6]
  expect parse("wheel A 4\nwheel B 4 on A 90\nswitch A-B=pass").step().targets
    == [7, 2, 3, 0, 1, 4, 5, 6]
}

test "an even ring closes, with its notches in time" {
  (count, size) = (each(4, 6, 8, 14, 50), each(4, 5, 6))
  names = List.filled_by(count, i => "W{i}").join(" ")
  expect parse("ring {size} {names}").layout.meshes.size == count
}

test "a square of wheels closes when it's slanted by a fiftieth of a notch" {
  square = "wheel A 4\nwheel B 4 on A 91.8\nwheel C 4 on B 181.8\nwheel D 4 on A 181.8"
  expect parse(square).layout.meshes.size == 4
}

test "a ring goes clockwise from the top, and so do the degrees of a wheel that's on another" {
  wheels = parse("ring 4 A B C D\nwheel E 3 on B 90\nwheel F 5 on C 210").layout.wheels
  expect wheels.map(wheel => wheel.disc.center.map(n => (n * 10.0).round() / 10.0)) == [
    vec2(0.0, -5.7),
    vec2(5.7, 0.0),
    vec2(0.0, 5.7),
    vec2(-5.7, 0.0),
    vec2(12.7, 0.0),
    vec2(-4.5, 13.5),
  ]
}

test "a mistake is reported with its line" {
  (line, message) = each(
    ("wheel A 4 at 20 0", "there's already a wheel A"),
    ("wheel B-1 4 at 20 0", "a wheel's name has only letters, digits and _, unlike B-1"),
    ("wheel B 1 at 20 0", "a wheel has from 2 to 5,000,000 notches, not 1"),
    ("wheel B 4000000000", "a wheel has from 2 to 5,000,000 notches, not 4000000000"),
    ("ring 5000001 B C", "a wheel has from 2 to 5,000,000 notches, not 5000001"),
    ("wheel B 4 at nan 0", "expected a number from -1e9 to 1e9, not nan"),
    ("wheel B 4 on B 90", "no earlier line has a wheel B"),
    ("wheel B 4 on A", "expected wheel NAME NOTCHES, and then at X Y or on WHEEL DEGREES"),
    ("ring 4 B", "expected ring NOTCHES, and then the names of two or more wheels"),
    ("switch A-B=pass", "there's no switch A-B"),
    ("switch all", "expected a setting such as all=pass or A-B=keep, not all"),
    ("bobbins red A.1 A.1", "notch A.1 already holds a bobbin"),
    ("bobbins red A.5", "wheel A has notches 1 to 4, not 5"),
    ("bobbins red A.0", "wheel A has notches 1 to 4, not 0"),
    ("bobbins red Z.1", "there's no wheel Z"),
    ("bobbins red A1", "expected a notch such as A.1, not A1"),
    ("bobbins plaid A.1", "expected a color such as red or #cc3311, not plaid"),
    ("bobbins #f008 A.1", "yarn can't be see-through, as #f008 is"),
    ("takeup 0", "expected takeup, and then a whole number of millimeters from 1 up"),
    ("gear B 4", "expected wheel, ring, switch, bobbins or takeup, not gear"),
  )
  expect parse("wheel A 4\n\n{line}") fails LineError(error)
    and error == LineError { line_number: 3, message }
}

test "a misspelled line is blamed, and not the line that needed it" {
  expect parse("whel A 4\nwheel B 4 on A 90") fails LineError { line_number: 1, .. }
}

test "a damaged file is read or refused, without a panic" (position: u16, new_byte: u8?) {
  var input = copy sample.bytes
  index = Int(position) % input.size
  if new_byte is some(byte) { input[index] = byte } else { input.truncate(index) }
  _ = parse(input.utf8_lossy()).step() catch _ { return }
}

test "a file without its bobbins keeps every byte of its other lines" {
  kept = concat(["// bobbins caf", [0xe9], "\n\r\nwheel bobbins 4 \r\n"])
  expect without_bobbins(concat([kept, "\t bobbins red bobbins.1\r\n\n"])) == concat([kept, "\n"])
  expect without_bobbins("\u{feff}wheel A 4") == "\u{feff}wheel A 4\n".bytes
  expect without_bobbins("\u{feff}bobbins red A.1\nwheel A 4\nbobbins red A.2")
    == "wheel A 4\n".bytes
}

test "a file with all its lines keeps every byte, and ends in a newline" {
  file = concat(["\u{feff}wheel A 4\r\n\nbobbins red A.1 // caf", [0xe9], each("", "\r")])
  expect all_lines(file) == concat([file, "\n"])
  expect all_lines(concat([file, "\n"])) == concat([file, "\n"])
}
