// Loads a machine's tracks with a pattern, each shifted so that no bobbins ever collide.
part proofs/loader

import ./collision { Meeting, seats_of }
import ./layout { Mesh }
import ./loading { repeated }
import ./machine { collide_at, ever_collide }
import ./pattern { Pattern }
import ./permutation { Notch }
import ./shifts { Clash, avoids, comes_first, has_gap, least_shifts }
import ./tracks { Seat, Steps, Tracks, comes_from_behind }

// Each track's filled notches, in the track's order.
pub data Load { tracks: List<List<Notch>> }

pub table Misfit | message: Str {
  no_track       | "no track's length is a multiple of the pattern's"
  no_shifts      | "the pattern collides, however it's shifted"
}

pub spec fn Load.starts(self) -> [Notch] { @tracks.flat_map(notches => notches) }

// These notches repeat the pattern along each track whose length is a multiple of its own,
// beginning that track's shift from its first notch. The other tracks are empty.
pub spec fn is_laid(starts: [Notch], tracks: Tracks, pattern: Pattern, shifts: [Size]) -> Bool {
  shifts.size == tracks.cycles.size
    and (every start in starts { start < tracks.step.size() })
    and every notch, seat in tracks.seats {
      starts.has(Notch(notch))
        == (is_fitted(tracks, pattern, seat)
          and repeated(pattern.marks, seat.offset - shifts[seat.track]))
    }
}

pub spec fn is_fitted(tracks: Tracks, pattern: Pattern, seat: Seat) -> Bool {
  seat.track < tracks.cycles.size and tracks.cycles[seat.track].size % pattern.marks.size == 0
}

// Any number of bobbins, for claims about every way to place them.
pub spec data Bobbins { starts: List<Notch> }

// Nothing ever collides if the pattern is laid with these shifts.
pub spec fn shifts_work(tracks: Tracks, meshes: [Mesh], pattern: Pattern, shifts: [Size]) -> Bool {
  any laid: Bobbins {
    is_laid(laid.starts, tracks, pattern, shifts)
      and not ever_collide(tracks.step, laid.starts, meshes)
  }
}

pub spec fn can_load(tracks: Tracks, meshes: [Mesh], pattern: Pattern) -> Bool {
  (any cycle in tracks.cycles { cycle.size % pattern.marks.size == 0 })
    and any shifts: List<Size> { shifts_work(tracks, meshes, pattern, shifts) }
}

// The load has the pattern, and no shifts that work come before its own.
pub spec fn has_least_shifts(load: Load, tracks: Tracks, meshes: [Mesh], pattern: Pattern) -> Bool {
  any shifts: List<Size> {
    is_laid(load.starts(), tracks, pattern, shifts) and every other: List<Size> {
      if shifts_work(tracks, meshes, pattern, other) { comes_first(shifts, other) }
    }
  }
}

// Takes the pattern that places the most bobbins without a collision, or the first on a tie.
pub fn load_best(tracks: Tracks, meshes: [Mesh], patterns: [Pattern]) -> Load {
  proved require are_seated(meshes, tracks)
  claim succeeds == any pattern in patterns { can_load(tracks, meshes, pattern) }
  claim if succeeds { not ever_collide(tracks.step, result.starts(), meshes) }
  claim if succeeds {
    any pattern in patterns { has_least_shifts(result, tracks, meshes, pattern) }
  }

  var misfit = Misfit.no_track
  ranked = patterns.sorted_by(pattern => -bobbin_count(tracks, pattern))
  for done, pattern in ranked {
    invariant every tried in ranked[..done] { not can_load(tracks, meshes, tried) }

    return load(tracks, meshes, pattern) catch reason {
      if reason is :no_shifts { misfit = reason }
      continue
    }
  }

  fail misfit
}

fn bobbin_count(tracks: Tracks, pattern: Pattern) -> Int {
  tracks.cycles.sum(cycle => pattern.bobbins_on(cycle.size))
}

fn load(tracks: Tracks, meshes: [Mesh], pattern: Pattern) -> Load {
  proved require are_seated(meshes, tracks)
  claim succeeds == can_load(tracks, meshes, pattern)
  claim if succeeds { not ever_collide(tracks.step, result.starts(), meshes) }
  claim if succeeds { has_least_shifts(result, tracks, meshes, pattern) }

  if not tracks.cycles.any(cycle => pattern.fits(cycle.size)) { fail Misfit.no_track }
  clashes = clashes_of(tracks, meshes, pattern)
  prove every other: List<Size> {
    if shifts_work(tracks, meshes, pattern, other) {
      other.size == tracks.cycles.size and avoids(other, pattern.period, clashes)
    }
  } by {
    prove every laid: Bobbins {
      if is_laid(laid.starts, tracks, pattern, other) {
        ever_collide(tracks.step, laid.starts, meshes) or avoids(other, pattern.period, clashes)
      }
    } by {
      clashes_decide(tracks, meshes, pattern, clashes, other, laid.starts)
    }
  }

  shifts = least_shifts(tracks.cycles.size, pattern.period, clashes) else fail Misfit.no_shifts
  found = lay(tracks, pattern, shifts)
  proof clashes_decide(tracks, meshes, pattern, clashes, shifts, found.starts())
  found
}

fn lay(tracks: Tracks, pattern: Pattern, shifts: [Size]) -> Load {
  proved require shifts.size == tracks.cycles.size
  claim is_laid(result.starts(), tracks, pattern, shifts)

  Load {
    tracks: List.filled_by(
      shifts.size,
      track => filled(tracks.cycles[track], pattern, shifts[track]),
    ),
  }
}

fn filled(cycle: [Notch], pattern: Pattern, shift: Size) -> List<Notch> {
  claim is_filling(result, cycle, pattern, shift)

  var notches = List<Notch>()
  if not pattern.fits(cycle.size) { return notches }
  for offset, notch in cycle {
    if pattern.has_bobbin(offset - shift) { notches.push(notch) }
  }

  notches
}

// Two tracks that are braided together have the same clashes again and again, so repeats are left
// out.
fn clashes_of(tracks: Tracks, meshes: [Mesh], pattern: Pattern) -> List<Clash> {
  proved require are_seated(meshes, tracks)
  claim lists_clashes(result, tracks, meshes, pattern)

  distances = pattern.distances()
  var clashes = Set<Clash>()
  for done, mesh in meshes {
    invariant lists_clashes(clashes.keys(), tracks, meshes[..done], pattern)

    more = clashes_at(tracks, mesh.meeting, pattern, distances)
    spec before = clashes.keys()
    clashes.extend(more)
    proof lists_one_more(before, more, clashes.keys(), tracks, meshes[..done + 1], pattern)
  }

  clashes.keys()
}

// The pattern slides past both notches of a meeting together, so they're always the same distance
// apart in it. They collide just if the pattern has two bobbins that far apart.
fn clashes_at(
  tracks: Tracks,
  meeting: Meeting,
  pattern: Pattern,
  distances: [Size],
) -> List<Clash> {
  proved require pattern.has_distances(distances)
  claim has_clashes(result, tracks, meeting, pattern)
  claim every clash in result {
    any apart in 0..pattern.period { is_clash(clash, tracks, meeting, pattern, apart) }
  }

  (earlier, later) = seats_of(tracks, meeting)
  if not pattern.fits(tracks.cycles[earlier.track].size) { return [] }
  if not pattern.fits(tracks.cycles[later.track].size) { return [] }
  clashes = distances.map(apart => Clash {
    earlier: earlier.track,
    later: later.track,
    gap: (Int(later.offset) - earlier.offset - apart).floor_mod(pattern.period),
  })

  prove every i, clash in clashes { is_clash(clash, tracks, meeting, pattern, distances[i]) }
  clashes
}
