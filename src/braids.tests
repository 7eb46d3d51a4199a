// Finds out whether strands hold each other from the braid that they make, with no thought of
// which wheels they share or which of them is on top.
import ./crossings { Bobbin }
import ./fingerprint { burau, fingerprint, prime }
import ./layout { Point }
import ./machine { Machine }
import ./paths { Paths, samples_per_step }
import ./test_machines { repeat_of }

// Where each strand is at one moment.
type Frame = List<Point>

// Each crossing's lane, and whether its left strand is on top. They're seen from a slant, which is
// seldom one of the program's views.
fn crossings_in(frames: [Frame]) -> List<(Int, Bool)> {
  var lanes = List.filled_by(frames[0].size, i => i).sorted_by(i => slanted(frames[0][i]).x)
  var crossings = List<(Int, Bool)>()
  for frame in frames {
    points = frame.map(slanted)
    for next in 1..lanes.size {
      for lane in reverse 0..next {
        (left, right) = (points[lanes[lane]], points[lanes[lane + 1]])
        if left.x <= right.x { break }
        crossings.push((lane, left.y > right.y))
        lanes.swap(lane, lane + 1)
      }
    }
  }

  crossings
}

fn slanted(point: Point) -> Point {
  (cos, sin) = (0.37.cos(), 0.37.sin())
  Point { x: cos * point.x - sin * point.y, y: sin * point.x + cos * point.y }
}

// The frames of these bobbins alone.
fn run(machine: Machine, paths: Paths, bobbins: [Bobbin], steps: Int) -> List<Frame> {
  var notches = bobbins.map(bobbin => machine.plan.starts[bobbin])
  var frames: List<Frame> = [notches.map(notch => paths.at_rest(notch))]
  for _ in 0..steps {
    machine.tracks.step.advance(edit notches)
    for sample in 0..samples_per_step {
      frames.push(notches.map(notch => paths.on_way_to(notch, sample)))
    }
  }

  frames
}

// The frames that draw these bobbins in from their rims after this many steps, so that others can
// pass them.
fn stepping_aside(machine: Machine, paths: Paths, bobbins: [Bobbin], steps: Int) -> List<Frame> {
  var notches = bobbins.map(bobbin => machine.plan.starts[bobbin])
  for _ in 0..steps { machine.tracks.step.advance(edit notches) }
  List.filled_by(5, quarters => notches.map(notch => {
    disc = machine.plan.layout.wheel_of(notch).disc
    paths.at_rest(notch).mix(disc.center, F64(quarters) / 4.0 / disc.radius())
  }))
}

// The moving strands come after the still ones, or before them.
fn after(still: Frame, moving: [Frame]) -> List<Frame> { moving.map(frame => still + frame) }
fn before(still: Frame, moving: [Frame]) -> List<Frame> { moving.map(frame => frame + still) }

// Whether these bobbins could take their steps while the others wait, and the others take theirs
// afterward, and still make the same braid. A core and its sheath can, and strands that go through
// each other can't.
pub fn can_take_turns(machine: Machine, ones: [Bobbin], others: [Bobbin], steps: Int) -> Bool {
  paths = Paths(machine.plan)
  (first, second) = (run(machine, paths, ones, steps), run(machine, paths, others, steps))
  waiting = stepping_aside(machine, paths, others, 0)
  finished = stepping_aside(machine, paths, ones, steps)
  (waiting_aside, finished_aside) = (waiting[waiting.size - 1], finished[finished.size - 1])
  in_turns = after(first[0], waiting)
    + before(waiting_aside, first + finished)
    + after(finished_aside, waiting.reversed() + second)
    + before(second[second.size - 1], finished.reversed())
  count = ones.size + others.size
  fingerprint(count, crossings_in(in_turns))
    == fingerprint(count, crossings_in(run(machine, paths, ones + others, steps)))
}

// Whether a whole repeat of these groups' braid could be their own braids, lying side by side. If
// it is, from whatever side it's seen, the trace of its Burau matrix is the sum of theirs. That
// shows up a plait too, though none of its strands are twisted together.
pub fn falls_apart(machine: Machine, groups: [List<Bobbin>]) -> Bool {
  paths = Paths(machine.plan)
  whole = burau_trace(machine, paths, groups.flat_map(group => copy group))
  (whole - groups.sum(group => burau_trace(machine, paths, group))) % prime == 0
}

fn burau_trace(machine: Machine, paths: Paths, bobbins: [Bobbin]) -> Int {
  crossings = crossings_in(run(machine, paths, bobbins, repeat_of(machine)))
  List
    .filled_by(
      bobbins.size,
      lane => burau(List.filled_by(bobbins.size, i => Int(i == lane)), crossings)[lane],
    )
    .sum()
}

// Whether these bobbins' strands, run alone for their own repeat, could be combed straight with
// their ends held. That's so just if a loop around each strand could slide down the whole braid,
// and be the same loop at the bottom (Artin's theorem).
pub fn combs_straight(machine: Machine, bobbins: [Bobbin]) -> Bool {
  crossings = crossings_in(run(machine, Paths(machine.plan), bobbins, own_repeat(machine, bobbins)))

  // Most braids that hold would make the loops far too long to follow.
  fingerprint(bobbins.size, crossings) == fingerprint(bobbins.size, [])
    and keeps_loops(bobbins.size, crossings)
}

pub fn own_repeat(machine: Machine, bobbins: [Bobbin]) -> Int {
  starts = bobbins.map(bobbin => machine.plan.starts[bobbin])
  var notches = copy starts, steps = 0
  while steps == 0 or notches != starts {
    machine.tracks.step.advance(edit notches)
    steps += 1
  }

  steps
}

// A loop lists the strands that it goes around, from 1, with a minus for going the other way.
pub fn keeps_loops(lane_count: Size, crossings: [(Int, Bool)]) -> Bool {
  first: List<List<Int>> = List.filled_by(lane_count, lane => [lane + 1])
  var loops = copy first
  for (lane, is_left_over) in crossings {
    (left, right) = (loops[lane], loops[lane + 1])
    loops[lane] = if is_left_over { taut(left + right + backward(left)) } else { right }
    loops[lane + 1] = if is_left_over { left } else { taut(backward(right) + left + right) }
  }

  loops == first
}

fn backward(turns: [Int]) -> List<Int> { turns.reversed().map(turn => -turn) }

fn taut(turns: [Int]) -> List<Int> {
  var kept = List<Int>()
  for turn in turns {
    if kept.last() == -turn { _ = kept.pop() } else { kept.push(turn) }
  }

  kept
}
