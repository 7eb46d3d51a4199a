// Which strands go over which, as seen from each direction around the machine.
import parallel
import vectors { vec2 }
import ./crossings { Lanes }
import ./layout { Layout, Point, heading }
import ./machine { Machine }
import ./paths { exact_point_on_way, last_sample, samples_per_step, seen_from }
import ./permutation { Notch }
import ./spacings { Spacings, spacing }

// The spacings at which the first bobbin ever goes over the second, as seen from one direction.
pub data View { overs: Spacings }

// Lifting a strand drags up those that go over it, and pressing it drags down those that go under.
pub type Pull = lift | press

// The views are 15 degrees apart. Half a turn is enough, since what only lies on top from one side
// only lies underneath from the other.
const view_turns: List<Point> = List.filled_by(12, i => heading(0.25 + F64(15 * i) / 360.0))

// What's on the viewer's right in each view. They're counted from the line through the first
// switch, so that they turn with the machine.
pub fn viewpoints(layout: Layout) -> List<Point> {
  var line: Point = vec2(1.0, 0.0)
  if layout.meshes.first() is some(mesh) {
    line = layout.wheel_of(mesh.meeting.right).disc.center
      - layout.wheel_of(mesh.meeting.left).disc.center
  }

  first = line.normalize() else panic("wheels that mesh don't overlap")
  view_turns.map(turn => first.rotate(turn))
}

// The views from each direction, of bobbins that start a step in these notches.
//
// One step with a bobbin in every notch shows all the crossings that any step can have, so there's
// no need to run a whole repeat. Some of those bobbins collide, but at spacings that the machine's
// own don't have.
pub fn views_of(machine: Machine, notches: [Notch]) -> List<View> {
  var views = empty_views()
  add_crossings(edit views, machine, notches, [notches.size], (_, _) => true)
  views
}

pub fn empty_views() -> List<View> { view_turns.map(_ => View { overs: Spacings() }) }

// The notches are one patch after another, of these sizes. This adds the crossings within each
// patch to the views, for the pairs of indexes in `notches` that are wanted.
pub inline fn add_crossings(
  edit views: [View],
  machine: Machine,
  notches: [Notch],
  sizes: [Size],
  is_wanted: pure fn(Size, Size) -> Bool,
) {
  (plan, tracks) = (machine.plan, machine.tracks)
  at_rest = parallel.map(notches, notch => exact_point_on_way(plan, notch, last_sample))
  samples = List.filled_by(samples_per_step, sample => {
    parallel.map(notches, notch => exact_point_on_way(plan, tracks.step.targets[notch], sample))
  })

  rights = viewpoints(plan.layout)
  views.parallel_each((index, edit view) => {
    right = rights[index]
    var first = 0
    for size in sizes {
      var lanes = Lanes.of(size, i => seen_from(at_rest[first + i], right))
      for points in samples {
        lanes.move_to(
          i => seen_from(points[first + i], right),
          crossing => {
            (over, under) = (first + crossing.over(), first + crossing.under())
            if is_wanted(over, under) {
              view.overs.add(spacing(tracks, notches[over], notches[under]))
            }
          },
        )
      }

      first += size
    }
  })
}
