// A slow model of the groups, which runs a whole repeat and takes none of groups.stet's shortcuts.
import ./braids { combs_straight, own_repeat }
import ./crossings { Bobbin, Lanes }
import ./layout { Point }
import ./machine { Machine }
import ./paths { Sample, exact_point_on_way, last_sample, samples_per_step, seen_from }
import ./permutation { Notch }
import ./test_machines { all_bobbins, crossings_of, repeat_of }
import ./ties { Ties }
import ./turning { sights_of }
import ./views { viewpoints }

// Whether a goes over b, for each pair, in a whole repeat. There's a set for each view.
pub fn plain_overs(machine: Machine) -> List<Set<(Bobbin, Bobbin)>> {
  viewpoints(machine.plan.layout).map(right => {
    var notches = machine.plan.starts, overs = Set<(Bobbin, Bobbin)>()
    var lanes = Lanes.of(notches.size, i => seen(machine, notches[i], last_sample, right))
    for _ in 0..repeat_of(machine) {
      machine.tracks.step.advance(edit notches)
      for sample in 0..samples_per_step {
        lanes.move_to(
          i => seen(machine, notches[i], sample, right),
          crossing => overs.add((crossing.over(), crossing.under())),
        )
      }
    }

    overs
  })
}

fn seen(machine: Machine, notch: Notch, sample: Sample, right: Point) -> Point {
  seen_from(exact_point_on_way(machine.plan, notch, sample), right)
}

// Tries every way of splitting the group in two.
pub fn plain_groups(group: [Bobbin], views: [Set<(Bobbin, Bobbin)>]) -> List<List<Bobbin>> {
  for mask in 1..(1 << group.size) - 1 {
    top = group.filter(a => (mask >> (group.find(a) else 0)) & 1 == 1)
    bottom = group.filter(a => not top.has(a))
    if views.any(overs => bottom.all(a => top.all(b => not overs.has((a, b))))) {
      return plain_groups(top, views) + plain_groups(bottom, views)
    }
  }

  [copy group]
}

// Splits the group for as long as some of it isn't linked to the rest, by its ties or in a view.
pub fn linked_parts(
  group: [Bobbin],
  ties: Ties,
  views: [Set<(Bobbin, Bobbin)>],
) -> List<List<Bobbin>> {
  for links in [ties.among(group)] + views {
    for first in group {
      var part = Set.of([first]), size = 0
      while part.size > size and part.size < group.size {
        size = part.size
        part.extend(group.filter(b => part.any(a => links.has((a, b)))))
      }

      if part.size == group.size { continue }
      return linked_parts(group.filter(a => part.has(a)), ties, views)
        + linked_parts(group.filter(a => not part.has(a)), ties, views)
    }
  }

  if group.is_empty() { [] } else { [copy group] }
}

// The groups that a whole repeat shows, before any is combed.
pub fn uncombed_groups(machine: Machine) -> List<List<Bobbin>> {
  linked_parts(all_bobbins(machine), Ties(machine), plain_overs(machine))
}

// Each group that's within the limits, and could be combed straight, becomes single strands.
pub fn plainly_combed(machine: Machine, groups: [List<Bobbin>]) -> List<List<Bobbin>> {
  var combed = List<List<Bobbin>>()
  for group in groups {
    if group.size <= 16 and own_repeat(machine, group) <= 1000 and combs_straight(machine, group) {
      for bobbin in group { combed.push([bobbin]) }
    } else {
      combed.push(group)
    }
  }

  combed.sorted()
}

// The groups if no graze counts as a crossing, and if every graze does.
pub fn groups_all_around(machine: Machine) -> (List<List<Bobbin>>, List<List<Bobbin>>) {
  (sights, ties) = (sights_of(machine), Ties(machine))
  bobbins = all_bobbins(machine)
  (
    plainly_combed(machine, linked_parts(bobbins, ties, sights.map(sight => sight.clear))),
    plainly_combed(machine, linked_parts(bobbins, ties, sights.map(sight => sight.close))),
  )
}

// For each pair that crosses, in both orders, the crossings of one hand less those of the other.
pub fn twists_of(machine: Machine) -> Map<(Bobbin, Bobbin), Int> {
  var twists = Map<(Bobbin, Bobbin), Int>()
  for crossing in crossings_of(machine, repeat_of(machine)) {
    for pair in [(crossing.left, crossing.right), (crossing.right, crossing.left)] {
      twists.get_or_insert(pair, 0) += if crossing.is_left_over { 1 } else { -1 }
    }
  }

  twists
}

// Each strand that's twisted one way with a core and the other way with another, with all of its
// cores. These cores are on wheels that mesh with nothing.
pub fn weaves_in_braid(machine: Machine) -> List<List<Bobbin>> {
  (layout, starts) = (machine.plan.layout, machine.plan.starts)
  meshed = Set.of(layout.meshes.flat_map(mesh => {
    [mesh.meeting.left, mesh.meeting.right].map(notch => layout.wheel_indexes[notch])
  }))

  var cores = Map<Bobbin, List<(Bobbin, Int)>>()
  for (a, b), twist in twists_of(machine) {
    (wheel, other) = (layout.wheel_indexes[starts[a]], layout.wheel_indexes[starts[b]])
    if twist != 0 and meshed.has(wheel) and not meshed.has(other) {
      cores.get_or_insert(a, []).push((b, twist))
    }
  }

  cores.filter_map((strand, twists) => {
    if twists.all(twist => twist.1 > 0) or twists.all(twist => twist.1 < 0) { return none }
    twists.map(twist => twist.0) + [strand]
  })
}
