// The shape of the finished cord. The roller draws the bobbins' paths out into slices, and tension
// then pulls the strands together until they press on each other.
import vectors { vec2 }
import ./crossings { Bobbin }
import ./layout { Point }
import ./machine { Machine }
import ./paths { Paths, samples_per_step }

// In millimeters, which are the plate's units too. Bobbins are this far apart, so no strands
// overlap before they're pulled.
pub const thickness = layout.clearance

// Both ends are held where the bobbins were, so the strands fan out over this many slices.
pub const fan_slices = 3 * samples_per_step

const rounds = 800
const tension = 0.4
const gathering = 0.002

// A strand moves only this far at a time, so that it can't slip through another.
const max_move = thickness / 20.0

// A cut across the cord, with a point for each bobbin's strand.
pub type Slice = List<Point>

// The cord from this many steps, with a fan at each end. The last slice is the newest, and has the
// bobbins in their starting notches.
pub fn shape(machine: Machine, groups: [List<Bobbin>], steps: Size) -> List<Slice> {
  var slices = slack_slices(machine, steps + 2 * fan_slices / samples_per_step)
  centers = centers_of(machine, groups)
  var orders = List.filled(slices.size, List.filled_by(centers.size, i => Bobbin(i)))
  for _ in 0..rounds {
    for at in 1..slices.size - 1 {
      from_end = min(at, slices.size - 1 - at)
      pull = if from_end < fan_slices { 0.0 } else { gathering }
      slices.edit_three(
        at - 1,
        at,
        at + 1,
        (above, slice, below) => tighten(edit slice, above, below, centers, pull),
      )
      push_apart(edit slices[at], edit orders[at])
    }
  }

  slices
}

// The run is periodic, so the steps that led up to its start are found by going backward.
fn slack_slices(machine: Machine, steps: Size) -> List<Slice> {
  paths = Paths(machine.plan)
  var notches = machine.plan.starts, slices = List<Slice>()
  for _ in 0..steps {
    for sample in reverse 0..samples_per_step {
      slices.push(notches.map(notch => paths.on_way_to(notch, sample)))
    }

    for edit notch in notches { notch = machine.tracks.step.sources[notch] }
  }

  slices.push(notches.map(notch => paths.at_rest(notch)))
  slices.reverse()
  slices
}

// Each strand is gathered toward the middle of its own group's tracks, so loose groups hang apart.
fn centers_of(machine: Machine, groups: [List<Bobbin>]) -> List<Point> {
  middles = machine.tracks.cycles.map(
    cycle => mean(cycle.map(notch => machine.plan.layout.point(notch, 0.0)))
  )
  var centers = machine.plan.starts.map(start => middles[machine.tracks.seats[start].track])
  for group in groups {
    center = mean(group.map(bobbin => centers[bobbin]))
    for bobbin in group { centers[bobbin] = center }
  }

  centers
}

fn mean(points: [Point]) -> Point {
  var total: Point = vec2(0.0, 0.0)
  for point in points { total = total + point }
  total.scale(1.0 / F64(points.size))
}

fn tighten(edit slice: [Point], above: [Point], below: [Point], centers: [Point], pull: F64) {
  for i in 0..slice.size {
    straightening = (above[i] + below[i] - slice[i].scale(2.0)).scale(tension)
    inward = limited(centers[i] - slice[i], 4.0 * thickness).scale(pull)
    slice[i] = slice[i] + limited(straightening + inward, max_move)
  }
}

fn limited(move: Point, most: F64) -> Point {
  if move.length_squared() > most * most { move.scale(most / move.length()) } else { move }
}

// `order` is kept from left to right, so that each strand need only look at those nearly abreast.
fn push_apart(edit slice: [Point], edit order: [Bobbin]) {
  order.sort_with((a, b) => slice[a].x < slice[b].x)
  for rank, a in order {
    for b in order[rank + 1..] {
      apart = slice[b] - slice[a]
      if apart.x >= thickness { break }
      if apart.length_squared() >= thickness * thickness { continue }
      push = apart.normalize_or_zero().scale((thickness - apart.length()) / 2.0)
      slice[a] = slice[a] - push
      slice[b] = slice[b] + push
    }
  }
}
