// Loads a machine's tracks with a pattern, each shifted so that no bobbins ever collide. A track
// that has bobbins to be kept gets no more.
part proofs/loader

import ./collision { Meeting, seats_of }
import ./kept { Kept, in_time_meets, meeting_is_in_time }
import ./layout { Mesh }
import ./machine { Machine, collide_at, ever_collide }
import ./occupancy { repeated }
import ./pattern { Pattern }
import ./permutation { Notch }
import ./plan { Plan }
import ./shifts { Block, Clash, avoids, comes_first, has_gap, is_unblocked, least_unblocked_shifts }
import ./tracks { Seat, Steps, Tracks, comes_from_behind }

// The notches that each track has new bobbins in, in the track's order.
pub data Load { tracks: List<List<Notch>> }

pub table Misfit | message: Str {
  no_track       | "no track's length is a multiple of the pattern's"
  no_empty_track | "the pattern fits no empty track"
  no_shifts      | "the pattern collides, however it's shifted"
}

pub spec fn Load.starts(self) -> [Notch] { @tracks.flat_map(notches => notches) }

// These notches repeat the pattern along each empty track whose length is a multiple of its own,
// beginning that track's shift from its first notch. None is on any other track.
pub spec fn is_laid(
  starts: [Notch],
  tracks: Tracks,
  kept: Kept,
  pattern: Pattern,
  shifts: [Size],
) -> Bool {
  shifts.size == tracks.cycles.size
    and (every start in starts { start < tracks.step.size() })
    and every notch, seat in tracks.seats {
      starts.has(Notch(notch))
        == (is_fitted(tracks, kept, pattern, seat)
          and repeated(pattern.marks, seat.offset - shifts[seat.track]))
    }
}

pub spec fn is_fitted(tracks: Tracks, kept: Kept, pattern: Pattern, seat: Seat) -> Bool {
  kept.leaves_room(tracks, seat.track, pattern)
}

// Any number of bobbins, for claims about every way to place them.
pub spec data Bobbins { starts: List<Notch> }

// Nothing ever collides if the pattern is laid with these shifts.
pub spec fn shifts_work(
  tracks: Tracks,
  meshes: [Mesh],
  kept: Kept,
  pattern: Pattern,
  shifts: [Size],
) -> Bool {
  any laid: Bobbins {
    is_laid(laid.starts, tracks, kept, pattern, shifts)
      and not ever_collide(tracks.step, kept.starts + laid.starts, meshes)
  }
}

pub spec fn can_load(tracks: Tracks, meshes: [Mesh], kept: Kept, pattern: Pattern) -> Bool {
  (any track in 0..tracks.cycles.size { kept.leaves_room(tracks, track, pattern) })
    and any shifts: List<Size> { shifts_work(tracks, meshes, kept, pattern, shifts) }
}

// The load has the pattern, and no shifts that work come before its own.
pub spec fn has_least_shifts(
  load: Load,
  tracks: Tracks,
  meshes: [Mesh],
  kept: Kept,
  pattern: Pattern,
) -> Bool {
  any shifts: List<Size> {
    is_laid(load.starts(), tracks, kept, pattern, shifts) and every other: List<Size> {
      if shifts_work(tracks, meshes, kept, pattern, other) { comes_first(shifts, other) }
    }
  }
}

// A plan that's ready to be loaded, around the bobbins that it keeps.
pub type Loader { pub readonly plan: Plan, pub readonly tracks: Tracks, pub readonly kept: Kept }
  claim are_seated(@plan.layout.meshes, @tracks) and @kept.is_on(@tracks)
  claim not ever_collide(@tracks.step, @kept.starts, @plan.layout.meshes)

// It keeps none of the plan's bobbins, so they may collide.
pub fn Loader.afresh(take plan: Plan) -> Loader {
  claim identical(result.plan, old plan) and identical(result.tracks, Tracks((old plan).step()))
  claim identical(result.kept, Kept(result.tracks, []))

  tracks = Tracks(plan.step())
  Loader { kept: Kept(tracks, []), plan, tracks }
}

// It keeps all of the machine's bobbins.
pub fn Loader.adding_to(take machine: Machine) -> Loader {
  claim result.kept.starts == (old machine).plan.starts

  (plan, tracks) = machine.into_plan_and_tracks()
  Loader { kept: Kept(tracks, plan.starts), plan, tracks }
}

pub inline fn Loader.best_load(self, patterns: [Pattern]) -> Load {
  load_best(@tracks, @plan.layout.meshes, @kept, patterns)
}

pub fn Loader.into_plan(take self) -> Plan { take @plan }

// Takes the pattern that adds the most bobbins without a collision, or the first on a tie.
fn load_best(tracks: Tracks, meshes: [Mesh], kept: Kept, patterns: [Pattern]) -> Load {
  proved require are_seated(meshes, tracks) and kept.is_on(tracks)
  proved require not ever_collide(tracks.step, kept.starts, meshes)
  claim succeeds == any pattern in patterns { can_load(tracks, meshes, kept, pattern) }
  claim if succeeds {
    not ever_collide(tracks.step, kept.starts + result.starts(), meshes)
  }

  claim if succeeds {
    any pattern in patterns { has_least_shifts(result, tracks, meshes, kept, pattern) }
  }

  // No new bobbin takes a kept one's notch, or joins it on its track.
  claim if succeeds {
    every start in result.starts() {
      start < tracks.seats.size
        and every other in kept.starts { tracks.seats[start].track != tracks.seats[other].track }
    }
  }

  var misfit = Misfit.no_track
  ranked = patterns.sorted_by(pattern => -bobbin_count(tracks, kept, pattern))
  for done, pattern in ranked {
    invariant every tried in ranked[..done] { not can_load(tracks, meshes, kept, tried) }

    return load(tracks, meshes, kept, pattern) catch reason {
      // Once a pattern has fitted and collided, it would be untrue to report that no track fits.
      if misfit is not :no_shifts { misfit = reason }
      continue
    }
  }

  fail misfit
}

fn bobbin_count(tracks: Tracks, kept: Kept, pattern: Pattern) -> Int {
  var count = 0
  for track, cycle in tracks.cycles {
    if not kept.is_loaded[track] { count += pattern.bobbins_on(cycle.size) }
  }

  count
}

fn load(tracks: Tracks, meshes: [Mesh], kept: Kept, pattern: Pattern) -> Load {
  proved require are_seated(meshes, tracks) and kept.is_on(tracks)
  proved require not ever_collide(tracks.step, kept.starts, meshes)
  claim succeeds == can_load(tracks, meshes, kept, pattern)
  claim if succeeds {
    not ever_collide(tracks.step, kept.starts + result.starts(), meshes)
  }

  claim if succeeds { has_least_shifts(result, tracks, meshes, kept, pattern) }

  if not kept.has_any_room(tracks, pattern) {
    fail if kept.starts.is_empty() { Misfit.no_track } else { Misfit.no_empty_track }
  }

  clashes = clashes_of(tracks, meshes, kept, pattern)
  blocks = kept.blocks(tracks, meshes, pattern)
  prove every other: List<Size> {
    if shifts_work(tracks, meshes, kept, pattern, other) {
      other.size == tracks.cycles.size
        and avoids(other, pattern.period, clashes)
        and is_unblocked(other, pattern.period, blocks)
    }
  } by {
    prove every laid: Bobbins {
      if is_laid(laid.starts, tracks, kept, pattern, other) {
        ever_collide(tracks.step, kept.starts + laid.starts, meshes)
          or (avoids(other, pattern.period, clashes)
            and is_unblocked(other, pattern.period, blocks))
      }
    } by {
      clashes_decide(tracks, meshes, kept, pattern, clashes, other, laid.starts)
      blocks_decide(tracks, meshes, kept, pattern, blocks, other, laid.starts)
    }
  }

  shifts = least_unblocked_shifts(tracks.cycles.size, pattern.period, clashes, blocks)
    else fail Misfit.no_shifts
  found = lay(tracks, kept, pattern, shifts)
  proof clashes_decide(tracks, meshes, kept, pattern, clashes, shifts, found.starts())
  proof blocks_decide(tracks, meshes, kept, pattern, blocks, shifts, found.starts())
  found
}

fn lay(tracks: Tracks, kept: Kept, pattern: Pattern, shifts: [Size]) -> Load {
  proved require shifts.size == tracks.cycles.size
  claim is_laid(result.starts(), tracks, kept, pattern, shifts)

  Load {
    tracks: List.filled_by(shifts.size, track => if kept.is_loaded[track] {
      []
    } else {
      filled(tracks.cycles[track], pattern, shifts[track])
    }),
  }
}

fn filled(cycle: [Notch], pattern: Pattern, shift: Size) -> List<Notch> {
  claim is_filling(result, cycle, pattern, shift)

  var notches = List<Notch>()
  if not pattern.fits(cycle.size) { return notches }
  for offset, notch in cycle {
    if pattern.has_bobbin(offset - shift) { notches.push(notch) }
  }

  notches
}

// Two tracks that are braided together have the same clashes again and again, so repeats are left
// out.
fn clashes_of(tracks: Tracks, meshes: [Mesh], kept: Kept, pattern: Pattern) -> List<Clash> {
  proved require are_seated(meshes, tracks)
  claim lists_clashes(result, tracks, meshes, kept, pattern)

  distances = pattern.distances()
  var clashes = Set<Clash>()
  for done, mesh in meshes {
    invariant lists_clashes(clashes.keys(), tracks, meshes[..done], kept, pattern)

    more = clashes_at(tracks, mesh.meeting, kept, pattern, distances)
    spec before = clashes.keys()
    clashes.extend(more)
    proof lists_one_more(before, more, clashes.keys(), tracks, meshes[..done + 1], kept, pattern)
  }

  clashes.keys()
}

// The pattern slides past both notches of a meeting together, so they're always the same distance
// apart in it. They collide just if the pattern has two bobbins that far apart.
fn clashes_at(
  tracks: Tracks,
  meeting: Meeting,
  kept: Kept,
  pattern: Pattern,
  distances: [Size],
) -> List<Clash> {
  proved require pattern.has_distances(distances)
  claim has_clashes(result, tracks, meeting, kept, pattern)
  claim every clash in result {
    any apart in 0..pattern.period { is_clash(clash, tracks, meeting, kept, pattern, apart) }
  }

  (earlier, later) = seats_of(tracks, meeting)
  if not kept.has_room(tracks, earlier.track, pattern) { return [] }
  if not kept.has_room(tracks, later.track, pattern) { return [] }
  clashes = distances.map(apart => Clash {
    earlier: earlier.track,
    later: later.track,
    gap: (Int(later.offset) - earlier.offset - apart).floor_mod(pattern.period),
  })

  prove every i, clash in clashes {
    is_clash(clash, tracks, meeting, kept, pattern, distances[i])
  }

  clashes
}
