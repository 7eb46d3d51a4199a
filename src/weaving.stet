// Finds the tracks that weave between their cores, as the strand of a soutache does.
//
// A track's cores are the loaded tracks that it goes around and shares no wheel with. It weaves
// between them if it goes clockwise around one and anticlockwise around another.
import ./layout { Point }
import ./machine { Machine }

// A track, and the center of one of its wheels. Another track that shares no wheel with it goes
// around all of it just as it does around that point.
data Mark { track: Size, point: Point }

// Each track that weaves, paired with each of its cores, if only these tracks are loaded. Both go
// by their indexes among them.
pub fn woven_pairs(machine: Machine, tracks: [Size]) -> List<(Size, Size)> {
  if tracks.size < 3 { return [] }
  wheels = machine.plan.layout.wheels
  routes = tracks.map(track => route_of(machine, track))
  marks = List
    .filled_by(tracks.size, track => Mark { track, point: wheels[routes[track][0]].disc.center })
    .sorted_by(mark => mark.point.x)

  var pairs = List<(Size, Size)>()
  for track, route in routes {
    // Cutting across its own wheels takes a track past no core.
    circled = circled_by(route.map(wheel => wheels[wheel].disc.center), marks)
    if not goes_both_ways(circled) { continue }
    visited = Set.of(route)
    cores = circled.filter(other => not routes[other.track].any(wheel => visited.has(wheel)))
    if goes_both_ways(cores) { pairs.append(cores.map(core => (track, core.track))) }
  }

  pairs
}

// The wheels that a track visits, in order.
fn route_of(machine: Machine, track: Size) -> List<u32> {
  var route = machine.tracks.cycles[track].map(notch => machine.plan.layout.wheel_indexes[notch])
  route.dedup()
  route
}

// A track, and the number of times that a loop goes clockwise around it, less anticlockwise.
data Circled { track: Size, turns: Int }

fn goes_both_ways(circled: [Circled]) -> Bool {
  circled.any(other => other.turns > 0) and circled.any(other => other.turns < 0)
}

// The marks that a loop through these corners goes around. They have to be in order of x.
//
// Each time around a mark, the loop passes behind it once: to the right if it goes clockwise.
fn circled_by(corners: [Point], marks: [Mark]) -> List<Circled> {
  var low = corners[0], high = low
  for corner in corners { (low, high) = (low.min(corner), high.max(corner)) }
  near = marks[first_from(marks, low.x)..first_from(marks, high.x)].filter(
    mark => low.y < mark.point.y < high.y
  )
  var circled = near.map(mark => Circled { track: mark.track, turns: 0 })
  for i, from in corners {
    to = corners[(i + 1) % corners.size]
    (left, right, turn) = if from.x < to.x { (from, to, 1) } else { (to, from, -1) }
    for at in first_from(near, left.x)..first_from(near, right.x) {
      if (right - left).cross(near[at].point - left) > 0.0 { circled[at].turns += turn }
    }
  }

  circled.filter(other => other.turns != 0)
}

fn first_from(marks: [Mark], x: F64) -> Size { marks.partition_point(mark => mark.point.x < x) }
