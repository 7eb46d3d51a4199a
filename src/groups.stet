// Sorts the bobbins into groups that never interlace with each other.
//
// Strands hold together only if their tracks share wheels, and none of them can be lifted off the
// rest. Counting twists wouldn't do, since no two strands of a plait are twisted together.
import graph { UnionFind }
import ./crossings { Bobbin, Lanes }
import ./machine { Machine }
import ./paths { from_the_side, last_sample, point_on_way, samples_per_step }
import ./permutation { Notch }
import ./tracks { Tracks }

// The groups, and the bobbins in each, are in order. A cord that holds together is one group.
pub fn groups_of(machine: Machine) -> List<List<Bobbin>> {
  var groups = List<List<Bobbin>>()
  for region in take regions_of(machine) {
    notches = region.tracks.flat_map(track => copy machine.tracks.cycles[track])
    groups.append(split_up(machine, views_of(machine, notches), take region.bobbins))
  }

  groups.sort_by(group => group[0])
  groups
}

fn split_up(machine: Machine, views: [View], take bobbins: List<Bobbin>) -> List<List<Bobbin>> {
  var unsure: List<List<Bobbin>> = [bobbins], groups = List<List<Bobbin>>()
  while unsure.pop() is some(group) {
    if lift_apart(machine, views, group) is some((one, other)) {
      unsure.push(one)
      unsure.push(other)
    } else {
      groups.push(group.sorted())
    }
  }

  groups
}

// Loaded tracks that are joined by the wheels that they share, and their bobbins, both in order.
data Region { tracks: List<Size> = [], bobbins: List<Bobbin> = [] }

fn regions_of(machine: Machine) -> List<Region> {
  (tracks, loaded) = (machine.tracks, machine.loaded_tracks())
  var joined = UnionFind.new(), last_joined = (0, 0)
  for wheel in machine.plan.layout.wheels {
    var first: Int? = none
    for seat in tracks.seats[wheel.first_notch..wheel.first_notch + wheel.disc.size] {
      if not machine.loading.is_loaded(seat.track) { continue }
      other = first else Int(seat.track)
      first = other
      pair = (min(other, seat.track), max(other, seat.track))
      if pair.0 != pair.1 and replace(edit last_joined, pair) != pair {
        _ = joined.union(pair.0, pair.1)
      }
    }
  }

  // The lowest track of each region is the root of the others.
  var regions = List<Region>(), indexes = List.filled(tracks.cycles.size, 0)
  for track in loaded {
    root = joined.find(track)
    if root == track { regions.push(Region {}) }
    indexes[track] = if root == track { regions.size - 1 } else { indexes[root] }
    regions[indexes[track]].tracks.push(track)
  }

  for bobbin, start in machine.plan.starts {
    regions[indexes[tracks.seats[start].track]].bobbins.push(Bobbin(bobbin))
  }

  regions
}

// Two tracks, and how far a bobbin on the first is ahead of one on the second, modulo the greatest
// common divisor of their lengths. A step never changes that, and two bobbins sooner or later stand
// in every pair of notches that has their spacing.
type Spacing = (u32, u32, u32)

fn spacing(tracks: Tracks, a: Notch, b: Notch) -> Spacing {
  (first, second) = (tracks.seats[a], tracks.seats[b])
  period = tracks.length_at(a).gcd(tracks.length_at(b))
  (first.track, second.track, u32((Int(first.offset) - second.offset).floor_mod(period)))
}

// The spacings at which the first bobbin ever goes over the second, as seen from one side.
type View { overs: Set<Spacing> }

// The views from the front and from the side, of bobbins that start a step in these notches.
//
// One step with a bobbin in every notch shows all the crossings that any step can have, so there's
// no need to run a whole repeat. Some of those bobbins collide, but at spacings that the machine's
// own don't have.
fn views_of(machine: Machine, notches: [Notch]) -> [View; 2] {
  (plan, tracks) = (machine.plan, machine.tracks)
  var points = notches.map(notch => point_on_way(plan, notch, last_sample))
  var front = Lanes.of(notches.size, i => points[i])
  var side = Lanes.of(notches.size, i => from_the_side(points[i]))
  var views = [View { overs: Set() }, View { overs: Set() }]
  for sample in 0..samples_per_step {
    points.parallel_each((i, edit point) => {
      point = point_on_way(plan, tracks.step.targets[notches[i]], sample)
    })

    front.move_to(
      i => points[i],
      crossing => views[0].overs.add(
        spacing(tracks, notches[crossing.over()], notches[crossing.under()])
      ),
    )
    side.move_to(
      i => from_the_side(points[i]),
      crossing => views[1].overs.add(
        spacing(tracks, notches[crossing.over()], notches[crossing.under()])
      ),
    )
  }

  views
}

// Splits the group in two, if from some side one part only ever lies on top of the other.
fn lift_apart(machine: Machine, views: [View], group: [Bobbin]) -> (List<Bobbin>, List<Bobbin>)? {
  starts = machine.plan.starts
  for view in views {
    for is_lifting in [true, false] {
      parts = drag_along(group, (moving, other) => {
        (over, under) = if is_lifting { (other, moving) } else { (moving, other) }
        view.overs.has(spacing(machine.tracks, starts[over], starts[under]))
      })

      if not parts.1.is_empty() { return parts }
    }
  }

  none
}

// Pulls on the group's first strand. Returns those that come with it, and those that stay.
fn drag_along(group: [Bobbin], drags: fn(Bobbin, Bobbin) -> Bool) -> (List<Bobbin>, List<Bobbin>) {
  var dragged = copy group[..1], staying = copy group[1..], done = 0
  while done < dragged.size {
    moving = dragged[done]
    for i in reverse 0..staying.size {
      if drags(moving, staying[i]) { dragged.push(staying.swap_remove(i)) }
    }

    done += 1
  }

  (dragged, staying)
}
