// Sorts the bobbins into groups that never interlace with each other.
//
// Strands hold together only if all of this is so:
// 1. Their tracks share wheels, or one weaves between the others (regions.stet).
// 2. None of them can be lifted off the rest, as seen from any direction (views.stet).
// 3. They can't be combed straight (combing.stet).
//
// Counting twists wouldn't do, since no two strands of a plait are twisted together.
import ./combing { braids_nothing }
import ./crossings { Bobbin }
import ./glance { is_plainly_whole }
import ./layers { Layering, split_by_layers }
import ./machine { Machine }
import ./patches { is_wide_lace, split_by_patches }
import ./regions { Region, parts_by_region, regions_of }
import ./spacings { spacing }
import ./views { Pull, View, views_of }

// The groups, and the bobbins in each, are in order. A cord that holds together is one group.
pub fn groups_of(machine: Machine) -> List<List<Bobbin>> {
  var groups = List<List<Bobbin>>()
  for region in take regions_of(machine) {
    for part in take split_region(machine, region) {
      if part.size > 1 and braids_nothing(machine, part) {
        for bobbin in part { groups.push([bobbin]) }
      } else {
        groups.push(part)
      }
    }
  }

  groups.sort_by(group => group[0])
  groups
}

// The rule for splitting a region, which goes on until no part can be lifted apart. A strand that's
// lifted off may be all that joined two tracks, so what's left is sorted into regions again.
fn split_by_pairs(
  machine: Machine,
  views: [View],
  take bobbins: List<Bobbin>,
) -> List<List<Bobbin>> {
  var unsure: List<List<Bobbin>> = [bobbins], groups = List<List<Bobbin>>()
  while unsure.pop() is some(group) {
    if lift_apart(machine, views, group) is some((one, other)) {
      unsure.push(one)
      unsure.push(other)
      continue
    }

    parts = parts_by_region(machine, group)
    if parts.size == 1 { groups.append(parts) } else { unsure.append(parts) }
  }

  groups
}

// Splits the group in two, if in some view one part only ever lies on top of the other.
fn lift_apart(machine: Machine, views: [View], group: [Bobbin]) -> (List<Bobbin>, List<Bobbin>)? {
  starts = machine.plan.starts
  for view in views {
    for pull in Pull.all {
      parts = drag_along(group, (moving, other) => {
        (over, under) = if pull is :lift { (other, moving) } else { (moving, other) }
        view.overs.has(spacing(machine.tracks, starts[over], starts[under]))
      })

      if not parts.1.is_empty() { return parts }
    }
  }

  none
}

// Pulls on the group's first strand. Returns those that come with it, and those that stay.
fn drag_along(group: [Bobbin], drags: fn(Bobbin, Bobbin) -> Bool) -> (List<Bobbin>, List<Bobbin>) {
  var dragged = copy group[..1], staying = copy group[1..], done = 0
  while done < dragged.size {
    moving = dragged[done]
    for i in reverse 0..staying.size {
      if drags(moving, staying[i]) { dragged.push(staying.swap_remove(i)) }
    }

    done += 1
  }

  (dragged, staying)
}

// That's the whole rule. The rest of this file chooses among three shortcuts for large regions.
// Each gives the same parts as `split_by_pairs` does, and is tested against it.
fn split_region(machine: Machine, take region: Region) -> List<List<Bobbin>> {
  // A glance sees only some of the crossings. If those hold the region together, all of them do.
  if is_plainly_whole(machine, region) { return [take region.bobbins] }

  // Patches leave out only crossings between strands that are already known to hold together.
  if is_wide_lace(region) { return split_by_patches(machine, region) }

  views = views_of(machine, region.notches(machine))
  split_up(machine, views, take region.bobbins)
}

// It's quickest to try each pair of strands in a group that has at most this many.
const few_strands = 256

// Layers make the same splits as pairs do, but all at once. They cut a large group down first, and
// pairs then finish its small parts.
pub fn split_up(
  machine: Machine,
  views: [View],
  take bobbins: List<Bobbin>,
  few: Size = few_strands,
) -> List<List<Bobbin>> {
  if bobbins.size <= few { return split_by_pairs(machine, views, bobbins) }
  Layering { whole, small } = split_by_layers(machine, views, bobbins, few)
  whole + small.flat_map(part => split_by_pairs(machine, views, part))
}
