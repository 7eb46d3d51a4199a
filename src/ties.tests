// Which bobbins share a wheel, or count as sharing one, from following each through a whole repeat.
import math { tau }
import random
import ./crossings { Bobbin }
import ./layout { Point }
import ./machine { Machine }
import ./machine_file
import ./paths { Paths, samples_per_step }
import ./permutation { Notch }
import ./shapes { cored_grid, wheel_lines }
import ./test_machines { fits, repeat_of, with_bobbins }

// `cores` has the bobbins that each goes around and shares no wheel with, and whether it goes
// clockwise around them.
pub type Ties { sharing: Set<(Bobbin, Bobbin)>, cores: List<List<(Bobbin, Bool)>> }

pub fn Ties.new(machine: Machine) -> Ties {
  (starts, paths, sharing) = (machine.plan.starts, Paths(machine.plan), plain_sharing(machine))
  var cores = List.filled(starts.size, List<(Bobbin, Bool)>()), laps = Map<(u32, u32), F64>()
  for a, start in starts {
    for b, other in starts {
      if sharing.has((Bobbin(a), Bobbin(b))) { continue }
      tracks = (machine.tracks.seats[start].track, machine.tracks.seats[other].track)

      // The other bobbin itself may stand at a kept switch, right on this one's path.
      hub = machine.plan.layout.wheel_of(other).disc.center
      turns = laps.get_or_insert_by(tracks, () => turns_around(machine, paths, start, hub))
      if turns.abs() > 0.5 { cores[a].push((Bobbin(b), turns > 0.0)) }
    }
  }

  Ties { sharing, cores }
}

// The pairs that would count as sharing a wheel if the machine had only these bobbins.
pub fn Ties.among(self, group: [Bobbin]) -> Set<(Bobbin, Bobbin)> {
  var pairs = @sharing
  for (a, core) in @woven_among(group) { pairs.extend([(a, core), (core, a)]) }
  pairs
}

// Each of these bobbins that weaves between some of the others, paired with each of its cores.
pub fn Ties.woven_among(self, group: [Bobbin]) -> List<(Bobbin, Bobbin)> {
  group.flat_map(a => {
    cores = @cores[a].filter(core => group.has(core.0))
    weaves = cores.any(core => core.1) and cores.any(core => not core.1)
    if weaves { cores.map(core => (a, core.0)) } else { [] }
  })
}

// The pairs of bobbins that come to the same wheel, in a whole repeat.
fn plain_sharing(machine: Machine) -> Set<(Bobbin, Bobbin)> {
  var notches = machine.plan.starts, pairs = Set<(Bobbin, Bobbin)>()
  var visitors = List.filled(machine.plan.layout.wheels.size, Set<Bobbin>())
  for _ in 0..repeat_of(machine) {
    machine.tracks.step.advance(edit notches)
    for bobbin, notch in notches {
      visitors[machine.plan.layout.wheel_indexes[notch]].add(Bobbin(bobbin))
    }
  }

  for bobbins in visitors {
    for a in bobbins {
      for b in bobbins { pairs.add((a, b)) }
    }
  }

  pairs
}

// How far someone at this point turns, to watch a bobbin go once around its track.
fn turns_around(machine: Machine, paths: Paths, start: Notch, point: Point) -> F64 {
  var notch = start, before = paths.at_rest(start) - point, angle = 0.0
  for _ in 0..machine.tracks.length_at(start) {
    notch = machine.tracks.step.targets[notch]
    for sample in 0..samples_per_step {
      now = paths.on_way_to(notch, sample) - point
      angle += before.cross(now).atan2(before.dot(now))
      before = now
    }
  }

  angle / tau
}

// A grid with room for cores, and a bobbin or two on most of the tracks that can take them. Few
// grids have a figure of eight, so for most seeds they're drawn until one does.
pub fn cored_machine(seed: u64) -> Machine {
  var rng = random.new(seed), starts = List<Notch>()
  var empty = empty_cored_machine(edit rng)
  if rng.below(4) > 0 {
    while not has_figure_of_eight(empty) { empty = empty_cored_machine(edit rng) }
  }

  var cycles = empty.tracks.cycles
  rng.shuffle(edit cycles)
  for cycle in cycles {
    for notch in rng.sample(cycle, [0, 1, 1, 1, 1, 1, 1, 2][rng.below(8)]) {
      if fits(empty.plan, starts + [notch], 400) { starts.push(notch) }
    }
  }

  with_bobbins(empty.plan, starts) else panic("they were found to fit")
}

fn empty_cored_machine(edit rng: random.Rng) -> Machine {
  var plan = machine_file.parse("{wheel_lines(cored_grid(edit rng))}switch all=pass")
  for _ in 0..[0, 0, 2, 6][rng.below(4)] { plan.set_switch(rng.below(plan.switches.size), :keep) }
  Machine(plan)
}

// Whether a track goes opposite ways around two of the small wheels that it's too long to be on.
fn has_figure_of_eight(machine: Machine) -> Bool {
  paths = Paths(machine.plan)
  small = machine.plan.layout.wheels.filter(wheel => wheel.disc.size == 2)
  machine.tracks.cycles.filter(cycle => cycle.size > 16).any(cycle => {
    turns = small.map(wheel => turns_around(machine, paths, cycle[0], wheel.disc.center))
    turns.any(n => n > 0.5) and turns.any(n => n < -0.5)
  })
}
