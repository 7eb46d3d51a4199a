// A shortcut that shows a large region to be whole, from the crossings in just a few of its
// notches.
//
// Whether two bobbins cross depends on no others, so those are some of the region's real crossings,
// and the rest could only hold it together more. If its tracks are all as long as each other, a few
// are often enough.
import ./machine { Machine }
import ./regions { Region }
import ./views { Pull, View, views_of }

// A large region is first looked at in this many of its notches, and then in this many.
const glances = [32, 96]

// Whether a glance shows that no part of the region can be lifted off. If it doesn't, the region
// may still be whole.
pub fn is_plainly_whole(machine: Machine, region: Region) -> Bool {
  tracks = machine.tracks
  length = tracks.cycles[region.tracks[0]].size
  if region.tracks.any(track => tracks.cycles[track].size != length) { return false }
  for glance in glances {
    if 4 * glance > length * region.tracks.size or glance < 2 * region.tracks.size { continue }

    // Tracks that go opposite ways are side by side at the end of one and the start of the other.
    reach = glance / (2 * region.tracks.size)
    notches = region.tracks.flat_map(
      track => tracks.cycles[track][..reach] + tracks.cycles[track][length - reach..]
    )
    if views_of(machine, notches).all(view => holds_together(machine, region, view)) { return true }
  }

  false
}

fn holds_together(machine: Machine, region: Region, view: View) -> Bool {
  drags_all(machine, region, view, :lift) and drags_all(machine, region, view, :press)
}

// A bobbin drags the one that's this much farther along a track, which is an index in the region.
data Drag { track: Size, ahead: Size }

// Whether pulling on one strand drags all the others, in a region whose tracks have one length.
//
// Moving every bobbin on by `period` steps leaves the same notches filled, and the same spacings.
// So if the first bobbin drags the one that's a period ahead, that one drags the next, and so on.
// It's then enough that some bobbin has been dragged at each place within a period.
fn drags_all(machine: Machine, region: Region, view: View, pull: Pull) -> Bool {
  patterns = machine.occupancy.patterns
  length = machine.tracks.cycles[region.tracks[0]].size
  var period = 1, drags = List.filled(region.tracks.size, List<Drag>()), places_left = 0
  for track in region.tracks {
    period *= patterns[track].size / period.gcd(patterns[track].size)
  }

  for track in region.tracks {
    places_left += patterns[track].count(is_filled => is_filled) * (period / patterns[track].size)
  }

  for (over_track, under_track, lead) in view.overs.list() {
    over = region.tracks.partition_point(track => track < over_track)
    under = region.tracks.partition_point(track => track < under_track)
    if pull is :lift {
      drags[under].push(Drag { track: over, ahead: lead })
    } else {
      drags[over].push(Drag { track: under, ahead: length - lead })
    }
  }

  first = patterns[region.tracks[0]].find(true) else panic("a region's tracks are loaded")
  var is_reached = List.filled(region.tracks.size * length, false)
  var is_place_dragged = List.filled(region.tracks.size * period, false)
  var dragged: List<(Size, Size)> = [(0, first)], done = 0
  is_reached[first] = true
  while done < dragged.size {
    (track, offset) = dragged[done]
    done += 1
    if not replace(edit is_place_dragged[track * period + offset % period], true) {
      places_left -= 1
    }

    if places_left == 0 and is_reached[(first + period) % length] { return true }
    for drag in drags[track] {
      other = if offset + drag.ahead >= length {
        offset + drag.ahead - length
      } else {
        offset + drag.ahead
      }

      if replace(edit is_reached[drag.track * length + other], true) { continue }
      pattern = patterns[region.tracks[drag.track]]
      if pattern[other % pattern.size] { dragged.push((drag.track, other)) }
    }
  }

  false
}
