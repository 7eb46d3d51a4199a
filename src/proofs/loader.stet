part of loader

pub spec fn are_seated(meshes: [Mesh], tracks: Tracks) -> Bool {
  every mesh in meshes {
    mesh.meeting.left < tracks.seats.size and mesh.meeting.right < tracks.seats.size
  }
}

spec fn is_filling(notches: [Notch], cycle: [Notch], pattern: Pattern, shift: Int) -> Bool {
  if cycle.size % pattern.marks.size != 0 { return notches.is_empty() }
  (every offset, notch in cycle {
    if repeated(pattern.marks, offset - shift) { notches.has(notch) }
  })
    and every notch in notches {
      any offset in 0..cycle.size {
        cycle[offset] == notch and repeated(pattern.marks, offset - shift)
      }
    }
}

// With this clash, the meeting's notches are `apart` in the pattern, and so are two of its bobbins.
spec fn is_clash(
  clash: Clash,
  tracks: Tracks,
  meeting: Meeting,
  kept: Kept,
  pattern: Pattern,
  apart: Int,
) -> Bool {
  if meeting.left >= tracks.seats.size or meeting.right >= tracks.seats.size { return false }
  (earlier, later) = seat_pair(tracks, meeting)
  is_fitted(tracks, kept, pattern, earlier)
    and is_fitted(tracks, kept, pattern, later)
    and pattern.is_paired(apart)
    and clash.earlier == earlier.track
    and clash.later == later.track
    and clash.gap == (later.offset - earlier.offset - apart).floor_mod(pattern.period)
}

spec fn seat_pair(tracks: Tracks, meeting: Meeting) -> (Seat, Seat) {
  none_seat = Seat { track: 0, offset: 0 }
  (left, right) =
    (tracks.seats.get(meeting.left) else none_seat, tracks.seats.get(meeting.right) else none_seat)
  if left.track <= right.track { (left, right) } else { (right, left) }
}

spec fn has_clashes(
  clashes: [Clash],
  tracks: Tracks,
  meeting: Meeting,
  kept: Kept,
  pattern: Pattern,
) -> Bool {
  (earlier, later) = seat_pair(tracks, meeting)
  every apart in 0..pattern.period {
    if is_fitted(tracks, kept, pattern, earlier)
        and is_fitted(tracks, kept, pattern, later)
        and pattern.is_paired(apart) {
      any clash in clashes { is_clash(clash, tracks, meeting, kept, pattern, apart) }
    }
  }
}

// These are all the meshes' clashes, and no others.
spec fn lists_clashes(
  clashes: [Clash],
  tracks: Tracks,
  meshes: [Mesh],
  kept: Kept,
  pattern: Pattern,
) -> Bool {
  (every mesh in meshes { has_clashes(clashes, tracks, mesh.meeting, kept, pattern) })
    and every clash in clashes {
      any mesh in meshes {
        any apart in 0..pattern.period {
          is_clash(clash, tracks, mesh.meeting, kept, pattern, apart)
        }
      }
    }
}

proof fn same_mark(pattern: Pattern, a: Int, b: Int) {
  require (a - b) % pattern.period == 0
  claim repeated(pattern.marks, a) == repeated(pattern.marks, b)
}

// Each step slides the pattern one notch along its track.
proof fn slides(
  tracks: Tracks,
  kept: Kept,
  pattern: Pattern,
  shifts: [Size],
  starts: [Notch],
  notch: Notch,
  steps: Int,
) {
  require is_laid(starts, tracks, kept, pattern, shifts), notch < tracks.step.size(), steps >= 0
  claim tracks.step.fills(starts, notch, steps)
    == (is_fitted(tracks, kept, pattern, tracks.seats[notch])
      and repeated(
        pattern.marks,
        tracks.seats[notch].offset - shifts[tracks.seats[notch].track] - steps,
      ))

  seat = tracks.seats[notch]
  cycle = tracks.cycles[seat.track]
  offset = (seat.offset - steps).floor_mod(cycle.size)
  prove every start in starts {
    (tracks.step.after(start, steps) == notch) == (start == cycle[offset])
  } by {
    comes_from_behind(tracks, start, notch, steps)
  }

  prove tracks.step.fills(starts, notch, steps) == starts.has(cycle[offset])
  if is_fitted(tracks, kept, pattern, seat) {
    prove (offset - shifts[seat.track]).floor_mod(pattern.marks.size)
      == (seat.offset - shifts[seat.track] - steps).floor_mod(pattern.marks.size)
  }
}

proof fn clash_collides(
  tracks: Tracks,
  meeting: Meeting,
  kept: Kept,
  pattern: Pattern,
  shifts: [Size],
  starts: [Notch],
  clash: Clash,
  apart: Int,
  at: Int,
) {
  require is_laid(starts, tracks, kept, pattern, shifts),
    is_clash(clash, tracks, meeting, kept, pattern, apart)
  require has_gap(shifts, pattern.period, clash.earlier, clash.later, clash.gap)
  require repeated(pattern.marks, at), repeated(pattern.marks, at + apart)
  claim any steps: Steps { collide_at(tracks.step, starts, meeting, steps.count) }

  (earlier, later) = seat_pair(tracks, meeting)
  (first, second) = (earlier.offset - shifts[earlier.track], later.offset - shifts[later.track])
  steps = Steps { count: (first - at).floor_mod(pattern.period) + pattern.period }
  same_mark(pattern, first - steps.count, at)
  same_mark(pattern, second - steps.count, at + apart)
  slides(tracks, kept, pattern, shifts, starts, meeting.left, steps.count)
  slides(tracks, kept, pattern, shifts, starts, meeting.right, steps.count)
}

proof fn collision_clashes(
  tracks: Tracks,
  meeting: Meeting,
  kept: Kept,
  pattern: Pattern,
  shifts: [Size],
  starts: [Notch],
  clashes: [Clash],
  steps: Int,
) {
  require meeting.left < tracks.seats.size, meeting.right < tracks.seats.size
  require is_laid(starts, tracks, kept, pattern, shifts),
    has_clashes(clashes, tracks, meeting, kept, pattern)
  require collide_at(tracks.step, starts, meeting, steps)
  claim not avoids(shifts, pattern.period, clashes)

  slides(tracks, kept, pattern, shifts, starts, meeting.left, steps)
  slides(tracks, kept, pattern, shifts, starts, meeting.right, steps)
  (earlier, later) = seat_pair(tracks, meeting)
  (first, second) = (earlier.offset - shifts[earlier.track], later.offset - shifts[later.track])
  (at, apart) =
    ((first - steps).floor_mod(pattern.period), (second - first).floor_mod(pattern.period))
  same_mark(pattern, first - steps, at)
  same_mark(pattern, second - steps, at + apart)
  prove pattern.is_paired(apart)
}

// The bobbins collide just if their shifts have one of the clashes.
proof fn clashes_decide(
  tracks: Tracks,
  meshes: [Mesh],
  kept: Kept,
  pattern: Pattern,
  clashes: [Clash],
  shifts: [Size],
  starts: [Notch],
) {
  require are_seated(meshes, tracks), lists_clashes(clashes, tracks, meshes, kept, pattern)
  require is_laid(starts, tracks, kept, pattern, shifts)
  claim ever_collide(tracks.step, starts, meshes) == not avoids(shifts, pattern.period, clashes)

  prove every mesh in meshes {
    every steps: Steps {
      if collide_at(tracks.step, starts, mesh.meeting, steps.count) {
        not avoids(shifts, pattern.period, clashes)
      }
    }
  } by {
    collision_clashes(tracks, mesh.meeting, kept, pattern, shifts, starts, clashes, steps.count)
  }

  prove every clash in clashes {
    every mesh in meshes {
      every apart in 0..pattern.period {
        every at in 0..pattern.period {
          if is_clash(clash, tracks, mesh.meeting, kept, pattern, apart)
              and has_gap(shifts, pattern.period, clash.earlier, clash.later, clash.gap)
              and repeated(pattern.marks, at)
              and repeated(pattern.marks, at + apart) {
            ever_collide(tracks.step, starts, meshes)
          }
        }
      }
    }
  } by {
    clash_collides(tracks, mesh.meeting, kept, pattern, shifts, starts, clash, apart, at)
  }
}

proof fn lists_one_more(
  before: [Clash],
  more: [Clash],
  after: [Clash],
  tracks: Tracks,
  meshes: [Mesh],
  kept: Kept,
  pattern: Pattern,
) {
  require meshes.size > 0, lists_clashes(before, tracks, meshes[..meshes.size - 1], kept, pattern)
  require has_clashes(more, tracks, meshes[meshes.size - 1].meeting, kept, pattern)
  require every clash in more {
    any apart in 0..pattern.period {
      is_clash(clash, tracks, meshes[meshes.size - 1].meeting, kept, pattern, apart)
    }
  }

  require every clash in before { after.has(clash) }
  require every clash in more { after.has(clash) }
  require every clash in after { before.has(clash) or more.has(clash) }
  claim lists_clashes(after, tracks, meshes, kept, pattern)
}
