// Sorts the bobbins into groups that never interlace with each other.
//
// Strands hold together only if their tracks share wheels, and none of them can be lifted off the
// rest. Counting twists wouldn't do, since no two strands of a plait are twisted together.
import graph { UnionFind }
import ./crossings { Bobbin, Recorder }
import ./machine { Machine }
import ./paths { Paths }
import ./permutation { Notch }
import ./tracks { Tracks }

// The groups, and the bobbins in each, are in order. A cord that holds together is one group.
pub fn groups_of(machine: Machine) -> List<List<Bobbin>> {
  paths = Paths(machine.plan)
  regions = regions_of(machine)
  views = [View(machine, regions, paths), View(machine, regions, paths.from_the_side())]
  starts = machine.plan.starts
  var unsure = List<List<Bobbin>>(), groups = List<List<Bobbin>>()
  for _, group in List
      .filled_by(starts.size, i => Bobbin(i))
      .group_by(bobbin => regions[starts[bobbin]]) {
    unsure.push(group)
  }

  while unsure.pop() is some(group) {
    if lift_apart(machine, views, group) is some((one, other)) {
      unsure.push(one)
      unsure.push(other)
    } else {
      groups.push(group.sorted())
    }
  }

  groups.sorted_by(group => group[0])
}

// A number for each notch, which is the same for wheels that are joined by tracks with bobbins.
fn regions_of(machine: Machine) -> List<Size> {
  layout = machine.plan.layout
  var joined = UnionFind.new()
  for track in machine.loaded_tracks() {
    cycle = machine.tracks.cycles[track]
    for notch in cycle {
      _ = joined.union(layout.wheel_indexes[cycle[0]], layout.wheel_indexes[notch])
    }
  }

  labels = joined.labels(layout.wheels.size)
  layout.wheel_indexes.map(wheel => labels[wheel])
}

// Two tracks, and how far a bobbin on the first is ahead of one on the second, modulo the greatest
// common divisor of their lengths. A step never changes that, and two bobbins sooner or later stand
// in every pair of notches that has their spacing.
type Spacing = (u32, u32, u32)

fn spacing(tracks: Tracks, a: Notch, b: Notch) -> Spacing {
  (first, second) = (tracks.seats[a], tracks.seats[b])
  period = tracks.length_at(a).gcd(tracks.length_at(b))
  (first.track, second.track, u32((Int(first.offset) - second.offset).floor_mod(period)))
}

// The spacings at which the first bobbin ever goes over the second, as seen from one side.
type View { overs: Set<Spacing> }

// One step with a bobbin in every notch shows all the crossings that any step can have, so there's
// no need to run a whole repeat. Some of those bobbins collide, but at spacings that the machine's
// own don't have.
fn View.new(machine: Machine, regions: [Size], paths: Paths) -> View {
  var notches = List<Notch>()
  for track in machine.loaded_tracks() { notches.extend(machine.tracks.cycles[track]) }
  var recorder = Recorder(paths, notches), overs = Set<Spacing>()
  recorder.advance(machine.tracks.step, paths, crossing => {
    (over, under) = (notches[crossing.over()], notches[crossing.under()])
    if regions[over] == regions[under] { overs.add(spacing(machine.tracks, over, under)) }
  })

  View { overs }
}

// Splits the group in two, if from some side one part only ever lies on top of the other.
fn lift_apart(machine: Machine, views: [View], group: [Bobbin]) -> (List<Bobbin>, List<Bobbin>)? {
  starts = machine.plan.starts
  for view in views {
    for is_lifting in [true, false] {
      parts = drag_along(group, (moving, other) => {
        (over, under) = if is_lifting { (other, moving) } else { (moving, other) }
        view.overs.has(spacing(machine.tracks, starts[over], starts[under]))
      })

      if not parts.1.is_empty() { return parts }
    }
  }

  none
}

// Pulls on the group's first strand. Returns those that come with it, and those that stay.
fn drag_along(group: [Bobbin], drags: fn(Bobbin, Bobbin) -> Bool) -> (List<Bobbin>, List<Bobbin>) {
  var dragged = copy group[..1], staying = copy group[1..], done = 0
  while done < dragged.size {
    moving = dragged[done]
    for i in reverse 0..staying.size {
      if drags(moving, staying[i]) { dragged.push(staying.swap_remove(i)) }
    }

    done += 1
  }

  (dragged, staying)
}
