// Machines for tests to run.
import colors
import random
import ./crossings { Bobbin, Crossing, Recorder }
import ./layout { Point }
import ./machine { Machine, Rejection }
import ./machine_file
import ./paths { Paths }
import ./slice { max_move, max_reach, tension, thickness }

pub fn machine_of(text: Str) -> Machine { Machine(machine_file.parse(text)) }

// A ring, a grid or a crooked chain, with random switches, and random bobbins that don't collide.
pub fn random_machine(seed: u64) -> Machine {
  var rng = random.new(seed)
  var plan = machine_file.parse(random_wheels(edit rng))
  for mesh in 0..plan.switches.size {
    if rng.below(5) > 0 { plan.set_switch(mesh, :pass) }
  }

  for _ in 0..2 + rng.below(7) {
    var fuller = plan
    _ = fuller.place(u32(rng.below(plan.layout.notch_count())), colors.rgb(255, 0, 0), "red")
    plan = Machine(fuller).plan catch Rejection(_) { continue }
  }

  Machine(plan)
}

fn random_wheels(edit rng: random.Rng) -> Text {
  var text = ""
  match rng.below(3) {
    0 => text.add("ring {4 + rng.below(2)} A B C D{if rng.below(2) == 0 { " E F" } else { "" }}")
    1 => for i in 0..2 + rng.below(5) { text.add("wheel W{i} 4 at {8 * (i / 2)} {8 * (i % 2)}\n") }
    else => {
      heading = rng.below(360)
      text.add("wheel W0 {2 + rng.below(5)}\n")
      for i in 1..1 + rng.below(4) {
        text.add("wheel W{i} {3 + rng.below(4)} on W{i - 1} {heading + rng.below(40)}\n")
      }
    }
  }

  text
}

pub fn repeat_of(machine: Machine) -> Int {
  Int(machine.repeat().to_u64() else panic("a test's machine is small"))
}

pub fn crossings_of(machine: Machine, steps: Int) -> List<Crossing> {
  paths = Paths(machine.plan)
  var recorder = Recorder(paths, machine.plan.starts), found = List<Crossing>()
  for _ in 0..steps {
    recorder.advance(machine.tracks.step, paths, crossing => found.push(crossing))
  }

  found
}

// Says what braid these crossings make, by what they do to a row of numbers (the Burau
// representation, modulo a prime). Crossings that make the same braid give the same row. Each is a
// lane, and whether its left strand is on top.
pub fn fingerprint(lane_count: Size, crossings: [(Int, Bool)]) -> List<Int> {
  (prime, t, inverse) = (1_000_000_007, 3, 333_333_336)
  var row = List.filled_by(lane_count, lane => (lane + 2).pow(5))
  for (lane, is_left_over) in crossings {
    (a, b) = (row[lane], row[lane + 1])
    row[lane] = if is_left_over { ((1 - t) * a + t * b).floor_mod(prime) } else { b }
    row[lane + 1] = if is_left_over {
      a
    } else {
      (inverse * a + (1 - inverse) * b).floor_mod(prime)
    }
  }

  row
}

// One round of tension on one slice, as plainly as it can be done.
pub fn plain_relax(
  edit slice: [Point],
  edit order: [Bobbin],
  above: [Point],
  below: [Point],
  centers: [Point],
  pull: F64,
) {
  for i in 0..slice.size {
    straightening = (above[i] + below[i] - slice[i].scale(2.0)).scale(tension)
    inward = limited(centers[i] - slice[i], max_reach).scale(pull)
    slice[i] = slice[i] + limited(straightening + inward, max_move)
  }

  push_apart(edit slice, edit order)
}

fn limited(move: Point, most: F64) -> Point {
  if move.length_squared() > most * most { move.scale(most / move.length()) } else { move }
}

// `order` is kept from left to right, so that each strand need only look at those nearly abreast.
fn push_apart(edit slice: [Point], edit order: [Bobbin]) {
  order.sort_with((a, b) => slice[a].x < slice[b].x)
  for rank, a in order {
    for b in order[rank + 1..] {
      apart = slice[b] - slice[a]
      if apart.x >= thickness { break }
      if apart.length_squared() >= thickness * thickness { continue }
      push = apart.normalize_or_zero().scale((thickness - apart.length()) / 2.0)
      slice[a] = slice[a] - push
      slice[b] = slice[b] + push
    }
  }
}
