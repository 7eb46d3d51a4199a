// Sorts bobbins by the wheels that their tracks share. Strands in different regions can't hold each
// other, whatever goes over what.
import graph { UnionFind }
import ./crossings { Bobbin }
import ./machine { Machine }
import ./permutation { Notch }
import ./weaving { woven_pairs }

// Loaded tracks that are joined by shared wheels or by weaving, and their bobbins, both in order.
pub data Region { tracks: List<Size> = [], bobbins: List<Bobbin> = [] }

pub fn Region.notches(self, machine: Machine) -> List<Notch> {
  @tracks.flat_map(track => copy machine.tracks.cycles[track])
}

pub fn regions_of(machine: Machine) -> List<Region> {
  regions_among(machine, List.filled_by(machine.plan.starts.size, i => Bobbin(i)))
}

// The group's bobbins, sorted into the regions that they'd have with no others.
pub fn parts_by_region(machine: Machine, group: [Bobbin]) -> List<List<Bobbin>> {
  regions_among(machine, group.sorted()).map(region => region.bobbins)
}

// The regions that these bobbins would have with no others. They have to be in order.
fn regions_among(machine: Machine, bobbins: [Bobbin]) -> List<Region> {
  (starts, seats) = (machine.plan.starts, machine.tracks.seats)
  var tracks = bobbins.map(bobbin => Size(seats[starts[bobbin]].track))
  tracks.dedup()  // Most bobbins are on the same track as the one before.
  tracks.sort()
  tracks.dedup()
  if tracks.size == 1 { return [Region { tracks, bobbins: copy bobbins }] }

  // From here on, a track goes by its index among those.
  var joined = UnionFind.new(), first_visitors = Map<u32, Size>()
  for index, track in tracks {
    var last_joined = index
    for notch in machine.tracks.cycles[track] {
      other = first_visitors.get_or_insert(machine.plan.layout.wheel_indexes[notch], index)
      if replace(edit last_joined, other) != other { _ = joined.union(other, index) }
    }
  }

  for (track, core) in woven_pairs(machine, tracks) { _ = joined.union(track, core) }

  // The lowest track of each region is the root of the others.
  var regions = List<Region>(), homes = List<Size>()
  for index, track in tracks {
    root = joined.find(index)
    if root == index { regions.push(Region {}) }
    homes.push(if root == index { regions.size - 1 } else { homes[root] })
    regions[homes[index]].tracks.push(track)
  }

  for bobbin in bobbins {
    index = tracks.partition_point(track => track < seats[starts[bobbin]].track)
    regions[homes[index]].bobbins.push(bobbin)
  }

  regions
}
