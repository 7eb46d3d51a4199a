// A shortcut that splits a wide lace without keeping all of its crossings.
//
// Most of those are between strands that are far apart, and there are too many to keep. Those
// within small patches are usually enough to hold nearly all of it together. More crossings can
// only join those parts, so none is needed between tracks that lie in the same one. All the others
// are then added, and the region is split afresh.
import ./crossings { Bobbin }
import ./groups { split_up }
import ./layout { Layout }
import ./machine { Machine }
import ./permutation { Notch }
import ./regions { Region }
import ./views { add_crossings, empty_views }

// A region with more tracks and more bobbins than these is first looked at in patches, which are
// about this many wheels wide.
const max_unpatched_tracks = 32
const max_unpatched_bobbins = 1024
const patch_width = 6

pub fn is_wide_lace(region: Region) -> Bool {
  region.tracks.size > max_unpatched_tracks and region.bobbins.size > max_unpatched_bobbins
}

pub fn split_by_patches(
  machine: Machine,
  region: Region,
  width: Size = patch_width,
) -> List<List<Bobbin>> {
  (starts, seats, notches) = (machine.plan.starts, machine.tracks.seats, region.notches(machine))
  patches = patches_of(machine.plan.layout, notches, width)
  var views = empty_views()
  add_crossings(
    edit views,
    machine,
    patches.flatten(),
    patches.map(patch => patch.size),
    (_, _) => true,
  )
  parts = split_up(machine, views, region.bobbins)
  if parts.size == 1 or patches.size == 1 { return parts }

  // The part that has all of a track's bobbins, if one does.
  var homes = Map<u32, Size?>()
  for index, part in parts {
    for bobbin in part {
      edit home = homes.get_or_insert(seats[starts[bobbin]].track, index)
      if home != index { home = none }
    }
  }

  notch_homes =
    notches.map(notch => homes.get(seats[notch].track) else panic("its track is loaded"))
  add_crossings(
    edit views,
    machine,
    notches,
    [notches.size],
    (a, b) => notch_homes[a] is none or notch_homes[a] != notch_homes[b],
  )
  split_up(machine, views, region.bobbins)
}

// Deals the notches' wheels into strips from left to right, and cuts those into patches.
fn patches_of(layout: Layout, notches: [Notch], width: Size) -> List<List<Notch>> {
  wheels = notches.group_by(notch => layout.wheel_indexes[notch]).values()
  var patches = List<List<Notch>>()
  by_x = wheels.sorted_by(own => layout.wheel_of(own[0]).disc.center.x)
  for strip in overlapping(by_x, width * wheels.size.isqrt()) {
    by_y = strip.sorted_by(own => layout.wheel_of(own[0]).disc.center.y)
    for patch in overlapping(by_y, width * width) { patches.push(patch.flat_map(own => copy own)) }
  }

  patches
}

// Stretches of this size that overlap by a quarter, so that neighbors are together in one of them.
fn overlapping(wheels: [List<Notch>], size: Size) -> List<[List<Notch>]> {
  step = size - size / 4
  List.filled_by(
    max(wheels.size - size, 0).ceil_div(step) + 1,
    i => wheels[i * step..].first_items(size),
  )
}
