// Reads the text that describes a machine. README.md gives the format.
import colors
import math { pi }
import vectors { vec2 }
import ./layout { Disc, Layout, Point, WheelSize, heading }
import ./permutation { Notch }
import ./plan { Plan, Switch, Takeup }

// Farther out than this, a float is too coarse to place a wheel.
const max_coordinate = 1e9

const name_characters = ascii_set_where(c => c is 'a'..='z' | 'A'..='Z' | '0'..='9' | '_')

pub data Mistake { message: Text }
pub data LineError { line_number: Size, message: Text }

// The wheels are read first, since the other lines need to know how they mesh.
pub fn parse(text: Str) -> Plan {
  var wheels = Wheels {}
  each_statement(text, words => wheels.add(words))
  var plan = Plan(Layout(wheels.discs))
  names = Names(plan.layout)
  each_statement(text, words => set_up(edit plan, names, words))
  plan
}

fn each_statement(text: Str, handle: fn([Str]) fails Mistake) {
  for index, line in text.trim_prefix("\u{feff}").lines() {
    words = line.cut_text("//").0.words().list()
    if words.is_empty() { continue }
    handle(words) catch mistake {
      fail LineError { line_number: index + 1, message: mistake.message }
    }
  }
}

fn mistake(take message: Text) -> Mistake { Mistake { message } }

type Wheels { discs: List<Disc> = [], indexes: Map<Text, Size> = Map() }

fn Wheels.add(edit self, words: [Str]) {
  match words {
    ["wheel", name, size] => @lay(name, wheel_size(size), vec2(0.0, 0.0))
    ["wheel", name, size, "at", x, y] => @lay(name, wheel_size(size), vec2(number(x), number(y)))
    ["wheel", name, size, "on", other, degrees] =>
      @lay_on(name, wheel_size(size), other, number(degrees))
    ["wheel", ..] =>
      fail mistake("expected wheel NAME NOTCHES, and then at X Y or on WHEEL DEGREES")
    ["ring", size, _, _, ..] => @lay_ring(wheel_size(size), words[2..])
    ["ring", ..] => fail mistake("expected ring NOTCHES, and then the names of two or more wheels")
    ["switch" | "bobbins" | "takeup", ..] => {}
    else => fail mistake("expected wheel, ring, switch, bobbins or takeup, not {words[0]}")
  }
}

fn Wheels.lay(edit self, name: Str, size: WheelSize, center: Point) {
  if not name.bytes.all(c => name_characters.has(c)) {
    fail mistake("a wheel's name has only letters, digits and _, unlike {name}")
  }

  if @indexes.has(name) { fail mistake("there's already a wheel {name}") }
  @indexes[name] = @discs.size
  @discs.push(Disc { name, size, center })
}

fn Wheels.lay_on(edit self, name: Str, size: WheelSize, other: Str, degrees: F64) {
  base = @discs[@indexes.get(other) else fail mistake("no earlier line has a wheel {other}")]
  center = base.center + heading(degrees / 360.0).scale(base.radius() + F64(size))
  @lay(name, size, center)
}

fn Wheels.lay_ring(edit self, size: WheelSize, names: [Str]) {
  radius = F64(size) / (pi / F64(names.size)).sin()
  for index, name in names {
    @lay(name, size, heading(F64(index) / F64(names.size)).scale(radius))
  }
}

fn wheel_size(word: Str) -> WheelSize {
  if word.to_int() is some(n) and WheelSize.of(n) is some(size) { return size }
  fail mistake("a wheel has from 2 to 4294967295 notches, not {word}")
}

fn number(word: Str) -> F64 {
  if word.to_float() is some(n) and n.abs() <= max_coordinate { return n }
  fail mistake("expected a number from -1e9 to 1e9, not {word}")
}

fn set_up(edit plan: Plan, names: Names, words: [Str]) {
  match words {
    ["switch", _, ..] => for setting in words[1..] { set_switch(edit plan, names, setting) }
    ["switch"] => fail mistake("expected switch, and then settings such as all=pass or A-B=keep")
    ["bobbins", color, _, ..] => place_bobbins(edit plan, names, color, words[2..])
    ["bobbins", ..] => fail mistake("expected bobbins COLOR, and then notches such as A.1")
    ["takeup", length] if length.to_int() is some(n) and Takeup.of(n) is some(takeup) =>
      plan.takeup = takeup
    ["takeup", ..] =>
      fail mistake("expected takeup, and then a whole number of millimeters from 1 up")
    else => {}  // The wheels have been laid already.
  }
}

fn place_bobbins(edit plan: Plan, names: Names, color_name: Str, notches: [Str]) {
  color = colors.parse(color_name)
    else fail mistake("expected a color such as red or #cc3311, not {color_name}")
  if color.alpha() < 255 {
    fail mistake("yarn can't be see-through, as {color_name} is")
  }

  for word in notches {
    notch = find_notch(plan.layout, names, word)
    if not plan.place(notch, color, color_name) {
      fail mistake("notch {word} already holds a bobbin")
    }
  }
}

fn find_notch(layout: Layout, names: Names, word: Str) -> Notch {
  (name, some(digits)) = word.cut('.') else fail mistake("expected a notch such as A.1, not {word}")
  wheel = layout.wheels[names.wheels.get(name) else fail mistake("there's no wheel {name}")]
  if digits.parse_digits(10) is some(n) and 1 <= n <= wheel.disc.size {
    return wheel.first_notch + Notch(n - 1)
  }

  fail mistake("wheel {name} has notches 1 to {wheel.disc.size}, not {digits}")
}

// Applies settings such as A-B=keep, in order, on top of a file's.
pub fn set_switches(edit plan: Plan, settings: [Text]) {
  names = Names(plan.layout)
  for setting in settings { set_switch(edit plan, names, setting) }
}

fn set_switch(edit plan: Plan, names: Names, setting: Str) {
  (name, value) = setting.cut('=')
  switch = Switch.from_name(value else "")
    else fail mistake("expected a setting such as all=pass or A-B=keep, not {setting}")
  if name == "all" {
    for mesh in 0..plan.switches.size { plan.set_switch(mesh, switch) }
  } else {
    plan.set_switch(names.switches.get(name) else fail mistake("there's no switch {name}"), switch)
  }
}

// The index of each wheel and each switch. A switch's two wheels can come in either order.
type Names { wheels: Map<Text, Size> = Map(), switches: Map<Text, Size> = Map() }

fn Names.new(layout: Layout) -> Names {
  var names = Names {}
  for index, wheel in layout.wheels { names.wheels[wheel.disc.name] = index }
  for index, mesh in layout.meshes {
    left = layout.wheel_of(mesh.meeting.left).disc.name
    right = layout.wheel_of(mesh.meeting.right).disc.name
    names.switches["{left}-{right}"] = index
    names.switches["{right}-{left}"] = index
  }

  names
}
