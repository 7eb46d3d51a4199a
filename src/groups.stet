// Sorts the bobbins into groups that never interlace with each other.
//
// Strands hold together only if their tracks share wheels, or one weaves between the others, and
// none of them can be lifted off the rest, and they can't be combed straight. Counting twists
// wouldn't do, since no two strands of a plait are twisted together.
import ./combing { braids_nothing }
import ./crossings { Bobbin }
import ./glance { is_plainly_whole }
import ./layers { Layering, split_by_layers }
import ./layout { Layout }
import ./machine { Machine }
import ./permutation { Notch }
import ./regions { Region, parts_by_region, regions_of }
import ./spacings { spacing }
import ./views { Pull, View, add_crossings, empty_views, views_of }

// It's quickest to try each pair of strands in a group that has at most this many.
const few_strands = 256

// A region with more tracks and more bobbins than these is first looked at in patches, which are
// about this many wheels wide.
const max_unpatched_tracks = 32
const max_unpatched_bobbins = 1024
const patch_width = 6

// The groups, and the bobbins in each, are in order. A cord that holds together is one group.
pub fn groups_of(machine: Machine) -> List<List<Bobbin>> {
  var groups = List<List<Bobbin>>()
  for region in take regions_of(machine) {
    if is_plainly_whole(machine, region) {
      groups.push(take region.bobbins)
    } else if region.tracks.size > max_unpatched_tracks
        and region.bobbins.size > max_unpatched_bobbins {
      groups.append(split_by_patches(machine, region, patch_width))
    } else {
      views = views_of(machine, region.notches(machine))
      groups.append(split_up(machine, views, take region.bobbins))
    }
  }

  var combed = List<List<Bobbin>>()
  for group in take groups {
    if group.size > 1 and braids_nothing(machine, group) {
      for bobbin in group { combed.push([bobbin]) }
    } else {
      combed.push(group)
    }
  }

  combed.sort_by(group => group[0])
  combed
}

// Most of a wide lace's crossings are between strands that are far apart, and there are too many to
// keep. Those within small patches are usually enough to hold nearly all of it together. More
// crossings can only join those parts, so none is needed between tracks that lie in the same one.
fn split_by_patches(machine: Machine, region: Region, width: Size) -> List<List<Bobbin>> {
  (starts, seats, notches) = (machine.plan.starts, machine.tracks.seats, region.notches(machine))
  patches = patches_of(machine.plan.layout, notches, width)
  var views = empty_views()
  add_crossings(
    edit views,
    machine,
    patches.flatten(),
    patches.map(patch => patch.size),
    (_, _) => true,
  )
  parts = split_up(machine, views, region.bobbins)
  if parts.size == 1 or patches.size == 1 { return parts }

  // The part that has all of a track's bobbins, if one does.
  var homes = Map<u32, Size?>()
  for index, part in parts {
    for bobbin in part {
      edit home = homes.get_or_insert(seats[starts[bobbin]].track, index)
      if home != index { home = none }
    }
  }

  notch_homes =
    notches.map(notch => homes.get(seats[notch].track) else panic("its track is loaded"))
  add_crossings(
    edit views,
    machine,
    notches,
    [notches.size],
    (a, b) => notch_homes[a] is none or notch_homes[a] != notch_homes[b],
  )
  split_up(machine, views, region.bobbins)
}

// Deals the notches' wheels into strips from left to right, and cuts those into patches.
fn patches_of(layout: Layout, notches: [Notch], width: Size) -> List<List<Notch>> {
  wheels = notches.group_by(notch => layout.wheel_indexes[notch]).values()
  var patches = List<List<Notch>>()
  by_x = wheels.sorted_by(own => layout.wheel_of(own[0]).disc.center.x)
  for strip in overlapping(by_x, width * wheels.size.isqrt()) {
    by_y = strip.sorted_by(own => layout.wheel_of(own[0]).disc.center.y)
    for patch in overlapping(by_y, width * width) { patches.push(patch.flat_map(own => copy own)) }
  }

  patches
}

// Stretches of this size that overlap by a quarter, so that neighbors are together in one of them.
fn overlapping(wheels: [List<Notch>], size: Size) -> List<[List<Notch>]> {
  step = size - size / 4
  List.filled_by(
    max(wheels.size - size, 0).ceil_div(step) + 1,
    i => wheels[i * step..].first_items(size),
  )
}

// The same groups as `split_by_pairs` finds. Layers cut a large group down first, since it has too
// many pairs to try.
fn split_up(
  machine: Machine,
  views: [View],
  take bobbins: List<Bobbin>,
  few: Size = few_strands,
) -> List<List<Bobbin>> {
  if bobbins.size <= few { return split_by_pairs(machine, views, bobbins) }
  Layering { whole, small } = split_by_layers(machine, views, bobbins, few)
  whole + small.flat_map(part => split_by_pairs(machine, views, part))
}

// Splits a region until no part can be lifted apart. A strand that's lifted off may be all that
// joined two tracks, so what's left is sorted into regions again.
fn split_by_pairs(
  machine: Machine,
  views: [View],
  take bobbins: List<Bobbin>,
) -> List<List<Bobbin>> {
  var unsure: List<List<Bobbin>> = [bobbins], groups = List<List<Bobbin>>()
  while unsure.pop() is some(group) {
    if lift_apart(machine, views, group) is some((one, other)) {
      unsure.push(one)
      unsure.push(other)
      continue
    }

    parts = parts_by_region(machine, group)
    if parts.size == 1 { groups.append(parts) } else { unsure.append(parts) }
  }

  groups
}

// Splits the group in two, if in some view one part only ever lies on top of the other.
fn lift_apart(machine: Machine, views: [View], group: [Bobbin]) -> (List<Bobbin>, List<Bobbin>)? {
  starts = machine.plan.starts
  for view in views {
    for pull in Pull.all {
      parts = drag_along(group, (moving, other) => {
        (over, under) = if pull is :lift { (other, moving) } else { (moving, other) }
        view.overs.has(spacing(machine.tracks, starts[over], starts[under]))
      })

      if not parts.1.is_empty() { return parts }
    }
  }

  none
}

// Pulls on the group's first strand. Returns those that come with it, and those that stay.
fn drag_along(group: [Bobbin], drags: fn(Bobbin, Bobbin) -> Bool) -> (List<Bobbin>, List<Bobbin>) {
  var dragged = copy group[..1], staying = copy group[1..], done = 0
  while done < dragged.size {
    moving = dragged[done]
    for i in reverse 0..staying.size {
      if drags(moving, staying[i]) { dragged.push(staying.swap_remove(i)) }
    }

    done += 1
  }

  (dragged, staying)
}
