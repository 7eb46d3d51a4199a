// The shape of the finished cord. The roller draws the bobbins' paths out into slices, and tension
// then pulls the strands together until they press on each other.
import vectors { vec2 }
import ./crossings { Bobbin }
import ./layout { Point }
import ./machine { Machine }
import ./paths { Paths, samples_per_step }
import ./slice { Points, Slice }
import ./tension { Link, pull_tight }

// Both ends are held where the bobbins were, so the strands fan out over this many slices.
pub const fan_slices = 3 * samples_per_step

const gathering = 0.002

// The cord from this many steps, with a fan at each end. The last slice is the newest, and has the
// bobbins in their starting notches.
pub fn shape(
  machine: Machine,
  groups: [List<Bobbin>],
  steps: Size,
  rounds: Size = 800,
) -> List<Points> {
  slack = slack_slices(machine, steps + 2 * fan_slices / samples_per_step)
  var links = List.filled_by(slack.size, at => {
    from_end = min(at, slack.size - 1 - at)
    pull = if from_end < fan_slices { 0.0 } else { gathering }
    Link { slice: Slice(slack[at]), pull, due: if from_end == 0 { 0 } else { rounds } }
  })

  pull_tight(edit links, centers_of(machine, groups))
  links.map(link => link.slice.points)
}

// The run is periodic, so the steps that led up to its start are found by going backward.
fn slack_slices(machine: Machine, steps: Size) -> List<Points> {
  paths = Paths(machine.plan)
  var notches = machine.plan.starts, slices = List<Points>()
  for _ in 0..steps {
    for sample in reverse 0..samples_per_step {
      slices.push(Points.of(notches.size, i => paths.on_way_to(notches[i], sample)))
    }

    for edit notch in notches { notch = machine.tracks.step.sources[notch] }
  }

  slices.push(Points.of(notches.size, i => paths.at_rest(notches[i])))
  slices.reverse()
  slices
}

// Each strand is gathered toward the middle of its own group's tracks, so loose groups hang apart.
fn centers_of(machine: Machine, groups: [List<Bobbin>]) -> Points {
  middles = machine.tracks.cycles.map(
    cycle => mean(cycle.map(notch => machine.plan.layout.point(notch, 0.0)))
  )
  var centers = machine.plan.starts.map(start => middles[machine.tracks.seats[start].track])
  for group in groups {
    center = mean(group.map(bobbin => centers[bobbin]))
    for bobbin in group { centers[bobbin] = center }
  }

  Points.of(centers.size, i => centers[i])
}

fn mean(points: [Point]) -> Point {
  var total: Point = vec2(0.0, 0.0)
  for point in points { total = total + point }
  total.scale(1.0 / F64(points.size))
}
