// Reads the text that describes a machine. README.md gives the format.
import colors
import math { pi }
import vectors { vec2 }
import ./layout { Disc, Layout, Point, WheelSize, heading, max_notches }
import ./names { Names }
import ./permutation { Notch }
import ./plan { Plan, Switch, Takeup }

// Farther out than this, a float is too coarse to place a wheel.
const max_coordinate = 1e9

const name_characters = ascii_set_where(c => c is 'a'..='z' | 'A'..='Z' | '0'..='9' | '_')

pub data Mistake { message: Text }
pub data LineError { line_number: Size, message: Text }

// The plan in a file's bytes, with what each -s was given on top of the file's switches.
pub fn plan_of(bytes: [u8], switches: [Text]) -> Plan {
  var plan = if bytes.utf8() is some(text) { parse(text) } else { parse(bytes.utf8_lossy()) }

  set_switches(edit plan, switches)
  plan
}

// The wheels are read first, since the other lines need to know how they mesh.
pub fn parse(text: Str) -> Plan {
  var wheels = Wheels {}
  each_statement(text, statement => wheels.add(statement))
  var plan = Plan(Layout(take wheels.names, take wheels.discs))
  each_statement(text, statement => set_up(edit plan, statement))
  plan
}

fn each_statement(text: Str, handle: fn(Statement) fails Mistake) {
  for index, line in lines_of(text) {
    handle(statement_in(line) else continue) catch mistake {
      fail LineError { line_number: index + 1, message: mistake.message }
    }
  }
}

data Statement { keyword: Str, rest: Str }

fn lines_of(text: Str) -> List<Str> { text.trim_prefix("\u{feff}").lines() }

// A line can be very long, so it's split only after its first word. That word says how much further
// to split it.
fn statement_in(line: Str) -> Statement? {
  words = line.cut_text("//").0.words_n(2)
  Statement { keyword: try words.first(), rest: words.get(1) else "" }
}

// A file's lines, byte for byte, each ending in a newline.
pub fn all_lines(file: [u8]) -> List<u8> {
  claim result.starts_with(file) and result.ends_with("\n") and result.size <= file.size + 1

  concat([file, if file.ends_with("\n") { "" } else { "\n" }])
}

// A file's other lines, byte for byte, each ending in a newline.
pub fn without_bobbins(file: [u8]) -> List<u8> {
  text = file.utf8_lossy()
  originals = file.split('\n').list()
  var kept = List<u8>()
  for index, line in lines_of(text) {
    if statement_in(line) is some(statement) and statement.keyword == "bobbins" { continue }
    kept.extend(originals[index])
    kept.push('\n')
  }

  kept
}

fn mistake(take message: Text) -> Mistake { Mistake { message } }

type Wheels { names: Names = Names(), discs: List<Disc> = [] }

fn Wheels.add(edit self, statement: Statement) {
  match statement.keyword {
    "wheel" => match statement.rest.words().list() {
      [name, size] => @lay(name, wheel_size(size), vec2(0.0, 0.0))
      [name, size, "at", x, y] => @lay(name, wheel_size(size), vec2(number(x), number(y)))
      [name, size, "on", other, degrees] => @lay_on(name, wheel_size(size), other, number(degrees))
      else => fail mistake("expected wheel NAME NOTCHES, and then at X Y or on WHEEL DEGREES")
    }
    "ring" => match statement.rest.words_n(2) {
      [size, names] if names.words_n(2).size == 2 => @lay_ring(wheel_size(size), names)
      else => fail mistake("expected ring NOTCHES, and then the names of two or more wheels")
    }
    "switch" | "bobbins" | "takeup" => {}
    else => fail mistake("expected wheel, ring, switch, bobbins or takeup, not {statement.keyword}")
  }
}

fn Wheels.lay(edit self, name: Str, size: WheelSize, center: Point) {
  @add_name(name)
  @discs.push(Disc { size, center })
}

fn Wheels.add_name(edit self, name: Str) {
  if not name.bytes.all(c => name_characters.has(c)) {
    fail mistake("a wheel's name has only letters, digits and _, unlike {name}")
  }

  if not @names.add(name) { fail mistake("there's already a wheel {name}") }
}

fn Wheels.lay_on(edit self, name: Str, size: WheelSize, other: Str, degrees: F64) {
  base = @discs[@names.find(other) else fail mistake("no earlier line has a wheel {other}")]
  center = base.center + heading(degrees / 360.0).scale(base.radius() + F64(size))
  @lay(name, size, center)
}

fn Wheels.lay_ring(edit self, size: WheelSize, names: Str) {
  count = names.words().count()
  @names.make_room(count)
  for name in names.words() { @add_name(name) }
  radius = F64(size) / (pi / F64(count)).sin()
  first = @discs.size
  @discs.grow_by(count, Disc { size, center: vec2(0.0, 0.0) })
  @discs[first..].parallel_each((index, edit disc) => {
    disc.center = heading(F64(index) / F64(count)).scale(radius)
  })
}

fn wheel_size(word: Str) -> WheelSize {
  if word.to_int() is some(n) and WheelSize.of(n) is some(size) { return size }
  fail mistake("a wheel has from 2 to {max_notches.with_commas()} notches, not {word}")
}

fn number(word: Str) -> F64 {
  if word.to_float() is some(n) and n.abs() <= max_coordinate { return n }
  fail mistake("expected a number from -1e9 to 1e9, not {word}")
}

fn set_up(edit plan: Plan, statement: Statement) {
  match (statement.keyword, statement.rest.words_n(2)[..]) {
    ("switch", []) =>
      fail mistake("expected switch, and then settings such as all=pass or A-B=keep")
    ("switch", _) => for setting in statement.rest.words() { set_switch(edit plan, setting) }
    ("bobbins", [color, notches]) => place_bobbins(edit plan, color, notches)
    ("bobbins", _) => fail mistake("expected bobbins COLOR, and then notches such as A.1")
    ("takeup", [length]) if length.to_int() is some(n) and Takeup.of(n) is some(takeup) =>
      plan.takeup = takeup
    ("takeup", _) =>
      fail mistake("expected takeup, and then a whole number of millimeters from 1 up")
    else => {}  // The wheels have been laid already.
  }
}

fn place_bobbins(edit plan: Plan, color_name: Str, notches: Str) {
  color = colors.parse(color_name)
    else fail mistake("expected a color such as red or #cc3311, not {color_name}")
  if color.alpha() < 255 {
    fail mistake("yarn can't be see-through, as {color_name} is")
  }

  var notch: Notch = 0
  for word in notches.words() {
    notch = find_notch(plan.layout, word, notch)
    if not plan.place(notch, color, color_name) {
      fail mistake("notch {word} already holds a bobbin")
    }
  }
}

fn find_notch(layout: Layout, word: Str, near: Notch) -> Notch {
  (name, some(digits)) = word.cut('.') else fail mistake("expected a notch such as A.1, not {word}")
  index = layout.names.find_near(name, layout.wheel_indexes[near])
    else fail mistake("there's no wheel {name}")
  wheel = layout.wheels[index]
  if digits.parse_digits(10) is some(n) and 1 <= n <= wheel.disc.size {
    return wheel.first_notch + Notch(n - 1)
  }

  fail mistake("wheel {name} has notches 1 to {wheel.disc.size}, not {digits}")
}

// Applies settings such as A-B=keep, in order, on top of a file's. Each option has one or more.
fn set_switches(edit plan: Plan, options: [Text]) {
  for option in options {
    if option.is_blank() {
      fail mistake("expected a setting such as all=pass or A-B=keep")
    }

    for setting in option.words() { set_switch(edit plan, setting) }
  }
}

fn set_switch(edit plan: Plan, setting: Str) {
  (name, value) = setting.cut('=')
  switch = Switch.from_name(value else "")
    else fail mistake("expected a setting such as all=pass or A-B=keep, not {setting}")
  if name == "all" {
    for mesh in 0..plan.switches.size { plan.set_switch(mesh, switch) }
  } else {
    plan.set_switch(
      plan.layout.find_switch(name) else fail mistake("there's no switch {name}"),
      switch,
    )
  }
}
