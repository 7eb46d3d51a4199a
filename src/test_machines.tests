// Makes machines for tests, and runs them.
import colors
import random
import ./crossings { Bobbin, Crossing, Recorder }
import ./layout { Disc, WheelSize }
import ./machine { Machine, Rejection }
import ./machine_file
import ./paths { Paths }
import ./permutation { Notch }
import ./plan { Plan }
import ./shapes { grid, random_discs, ring, row, wheel_lines }
import ./tracks { Tracks }

pub fn machine_of(text: Str) -> Machine { Machine(machine_file.parse(text)) }

// A ring, a grid or a crooked chain, with random switches, and random bobbins that don't collide.
pub fn random_machine(seed: u64) -> Machine {
  var rng = random.new(seed)
  var plan = machine_file.parse(random_wheels(edit rng))
  for mesh in 0..plan.switches.size {
    if rng.below(5) > 0 { plan.set_switch(mesh, :pass) }
  }

  for _ in 0..2 + rng.below(7) {
    var fuller = plan
    _ = fuller.place(u32(rng.below(plan.layout.notch_count())), colors.rgb(255, 0, 0), "red")
    plan = Machine(fuller).plan catch Rejection(_) { continue }
  }

  Machine(plan)
}

fn random_wheels(edit rng: random.Rng) -> Text {
  var text = ""
  match rng.below(3) {
    0 => text.add("ring {4 + rng.below(2)} A B C D{if rng.below(2) == 0 { " E F" } else { "" }}")
    1 => for i in 0..2 + rng.below(5) { text.add("wheel W{i} 4 at {8 * (i / 2)} {8 * (i % 2)}\n") }
    else => {
      heading = rng.below(360)
      text.add("wheel W0 {2 + rng.below(5)}\n")
      for i in 1..1 + rng.below(4) {
        text.add("wheel W{i} {3 + rng.below(4)} on W{i - 1} {heading + rng.below(40)}\n")
      }
    }
  }

  text
}

// Up to three shapes of about `most` wheels or fewer, which are well loaded.
pub fn varied_machine(seed: u64, most: Size) -> Machine {
  var rng = random.new(seed)
  discs = random_discs(edit rng, most)
  loaded_machine(edit rng, discs, [0, 0, 1, 5][rng.below(4)])
}

// Each has more lanes than a word of a row, and the last more than two digits can number.
pub table Wide | bobbins: Size {
  round        | 36
  flat         | 37
  square       | 36
  large_round  | 108
}

pub fn Wide.machine(self) -> Machine {
  discs = match self {
    :round => ring(18, 4)
    :flat => row([5] + List.filled(16, 4) + [5])
    :square => grid(9, 9)
    :large_round => ring(54, 4)
  }

  var rng = random.new(2)  // This seed loads them fully.
  machine = loaded_machine(edit rng, discs, 0)
  expect machine.plan.starts.size == @bobbins
  machine
}

// These all have enough notches for a glance, and the longest for the second glance too.
pub type LargeShape =
  | flat_braid
  | long_flat_braid
  | even_row
  | square
  | strip
  | long_strip
  | odd_ring
  | cut_ring
  | ring_cut_twice

pub fn LargeShape.machine(self, seed: u64) -> Machine {
  (discs, kept) = match self {
    :flat_braid => (long_row(5, 32, 5), 0)
    :long_flat_braid => (long_row(3, 98, 3), 0)
    :even_row => (long_row(4, 34, 4), 0)
    :square => (grid(6, 6), 0)
    :strip => (grid(16, 2), 0)
    :long_strip => (grid(60, 2), 0)
    :odd_ring => (ring(30, 5), 0)
    :cut_ring => (ring(30, 5), 1)
    :ring_cut_twice => (ring(72, 4), 2)
  }

  var rng = random.new(seed)
  loaded_machine(edit rng, discs, kept, longest_repeat: 1000)
}

// A row of four-notch wheels, between two others.
fn long_row(first: WheelSize, count: Size, last: WheelSize) -> List<Disc> {
  row([first] + List.filled(count, 4) + [last])
}

// Up to `kept` switches keep their bobbins. Most tracks are loaded evenly, or nearly so, in three
// colors. The repeat is kept short enough for a test to run all of it.
pub fn loaded_machine(
  edit rng: random.Rng,
  discs: [Disc],
  kept: Size,
  longest_repeat: Int = 240,
) -> Machine {
  var empty = machine_file.parse("{wheel_lines(discs)}switch all=pass"), starts = List<Notch>()
  for _ in 0..min(kept, empty.switches.size) {
    empty.set_switch(rng.below(empty.switches.size), :keep)
  }

  gap = [2, 2, 2, 3, 4, 6, 0, 0][rng.below(8)]
  for cycle in Tracks(empty.step()).cycles {
    if rng.below(10) == 0 { continue }
    for attempt in 0..12 {
      fuller = starts + some_notches(edit rng, cycle, if gap == 0 { 0 } else { gap + attempt / 4 })
      if fits(empty, fuller, longest_repeat) {
        starts = fuller
        break
      }
    }
  }

  // Uneven shapes seldom take even loads, so they're filled up one bobbin at a time.
  if gap > 0 and 8 * starts.size < empty.layout.notch_count() {
    for _ in 0..60 {
      fuller = starts + [Notch(rng.below(empty.layout.notch_count()))]
      if fits(empty, fuller, longest_repeat) { starts = fuller }
    }
  }

  if rng.below(2) == 0 { rng.shuffle(edit starts) }
  with_bobbins(empty, starts) else panic("their order doesn't make bobbins collide")
}

// They're this far apart, and one may be missing. With no gap, there are just a few, anywhere.
fn some_notches(edit rng: random.Rng, cycle: [Notch], gap: Size) -> List<Notch> {
  if gap == 0 { return rng.sample(cycle, min(1 + rng.below(3), cycle.size)) }
  first = rng.below(cycle.size)
  var notches = List.filled_by(max(1, cycle.size / gap), i => cycle[(first + i * gap) % cycle.size])
  if rng.below(8) == 0 { _ = notches.remove(rng.below(notches.size)) }
  notches
}

pub fn fits(empty: Plan, starts: [Notch], longest_repeat: Int) -> Bool {
  with_bobbins(empty, starts) is some(machine) and repeat_of(machine) <= longest_repeat
}

// It's none if they collide.
pub fn with_bobbins(take plan: Plan, starts: [Notch]) -> Machine? {
  for start in starts {
    name = ["red", "gold", "royalblue"][start % 3]
    _ = plan.place(start, colors.parse(name) else panic("it's a color"), name)
  }

  Machine(plan) catch Rejection(_) { return none }
}

// The same wheels and switches.
pub fn unloaded(machine: Machine) -> Plan {
  var empty = Plan(machine.plan.layout)
  for mesh, switch in machine.plan.switches { empty.set_switch(mesh, switch) }
  empty
}

// The same machine, with just these of its bobbins.
pub fn with_only(machine: Machine, starts: [Notch]) -> Machine {
  with_bobbins(unloaded(machine), starts) else panic("fewer bobbins can't collide")
}

pub fn all_bobbins(machine: Machine) -> List<Bobbin> {
  List.filled_by(machine.plan.starts.size, i => Bobbin(i))
}

pub fn repeat_of(machine: Machine) -> Int {
  Int(machine.repeat().to_u64() else panic("a test's machine is small"))
}

pub fn crossings_of(machine: Machine, steps: Int) -> List<Crossing> {
  paths = Paths(machine.plan)
  var recorder = Recorder(paths, machine.plan.starts), found = List<Crossing>()
  for _ in 0..steps {
    recorder.advance(machine.tracks.step, paths, crossing => found.push(crossing))
  }

  found
}
