// Loads a machine's tracks with a pattern, each shifted so that no bobbins ever collide.
import ./collision { seats_of }
import ./layout { Mesh }
import ./pattern { Pattern }
import ./permutation { Notch }
import ./shifts { Clash, least_shifts }
import ./tracks { Tracks }

// Each track's filled notches, in the track's order.
pub data Load { tracks: List<List<Notch>> }

pub table Misfit | message: Str {
  no_track       | "no track's length is a multiple of the pattern's"
  no_shifts      | "the pattern collides, however it's shifted"
}

// Takes the pattern that places the most bobbins without a collision, or the first on a tie.
pub fn load_best(tracks: Tracks, meshes: [Mesh], patterns: [Pattern]) -> Load {
  var misfit = Misfit.no_track
  for pattern in patterns.sorted_by(pattern => -bobbin_count(tracks, pattern)) {
    return load(tracks, meshes, pattern) catch reason {
      if reason is :no_shifts { misfit = reason }
      continue
    }
  }

  fail misfit
}

fn bobbin_count(tracks: Tracks, pattern: Pattern) -> Int {
  tracks.cycles.sum(cycle => pattern.bobbins_on(cycle.size))
}

fn load(tracks: Tracks, meshes: [Mesh], pattern: Pattern) -> Load {
  if not tracks.cycles.any(cycle => pattern.fits(cycle.size)) { fail Misfit.no_track }
  shifts = least_shifts(tracks.cycles.size, pattern.period, clashes_of(tracks, meshes, pattern))
    else fail Misfit.no_shifts
  Load {
    tracks: List.filled_by(
      shifts.size,
      track => filled(tracks.cycles[track], pattern, shifts[track]),
    ),
  }
}

fn filled(cycle: [Notch], pattern: Pattern, shift: Size) -> List<Notch> {
  var notches = List<Notch>()
  if not pattern.fits(cycle.size) { return notches }
  for offset, notch in cycle {
    if pattern.has_bobbin(offset - shift) { notches.push(notch) }
  }

  notches
}

// The pattern slides past both notches of a meeting together, so they're always the same distance
// apart in it. They collide just if the pattern has two bobbins that far apart.
fn clashes_of(tracks: Tracks, meshes: [Mesh], pattern: Pattern) -> List<Clash> {
  period = pattern.period
  distances = List.filled_by(period, apart => apart).filter(apart => pattern.has_pair(apart))
  var clashes = Set<Clash>()
  for mesh in meshes {
    (earlier, later) = seats_of(tracks, mesh.meeting)
    if not pattern.fits(tracks.cycles[earlier.track].size) { continue }
    if not pattern.fits(tracks.cycles[later.track].size) { continue }
    for apart in distances {
      gap = (Int(later.offset) - earlier.offset - apart).floor_mod(period)
      _ = clashes.add(Clash { earlier: earlier.track, later: later.track, gap })
    }
  }

  clashes.keys()
}
