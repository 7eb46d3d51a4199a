part of loader

pub spec fn are_seated(meshes: [Mesh], tracks: Tracks) -> Bool {
  every mesh in meshes {
    mesh.meeting.left < tracks.seats.size and mesh.meeting.right < tracks.seats.size
  }
}

spec fn is_filling(notches: [Notch], cycle: [Notch], pattern: Pattern, shift: Int) -> Bool {
  if cycle.size % pattern.marks.size != 0 { return notches.is_empty() }
  (every offset, notch in cycle {
    if repeated(pattern.marks, offset - shift) { notches.has(notch) }
  })
    and every notch in notches {
      any offset in 0..cycle.size {
        cycle[offset] == notch and repeated(pattern.marks, offset - shift)
      }
    }
}

// With this clash, the meeting's notches are `apart` in the pattern, and so are two of its bobbins.
spec fn is_clash(
  clash: Clash,
  tracks: Tracks,
  meeting: Meeting,
  kept: Kept,
  pattern: Pattern,
  apart: Int,
) -> Bool {
  if meeting.left >= tracks.seats.size or meeting.right >= tracks.seats.size { return false }
  (earlier, later) = seat_pair(tracks, meeting)
  is_fitted(tracks, kept, pattern, earlier)
    and is_fitted(tracks, kept, pattern, later)
    and pattern.is_paired(apart)
    and clash.earlier == earlier.track
    and clash.later == later.track
    and clash.gap == (later.offset - earlier.offset - apart).floor_mod(pattern.period)
}

spec fn seat_pair(tracks: Tracks, meeting: Meeting) -> (Seat, Seat) {
  none_seat = Seat { track: 0, offset: 0 }
  (left, right) =
    (tracks.seats.get(meeting.left) else none_seat, tracks.seats.get(meeting.right) else none_seat)
  if left.track <= right.track { (left, right) } else { (right, left) }
}

spec fn has_clashes(
  clashes: [Clash],
  tracks: Tracks,
  meeting: Meeting,
  kept: Kept,
  pattern: Pattern,
) -> Bool {
  (earlier, later) = seat_pair(tracks, meeting)
  every apart in 0..pattern.period {
    if is_fitted(tracks, kept, pattern, earlier)
        and is_fitted(tracks, kept, pattern, later)
        and pattern.is_paired(apart) {
      any clash in clashes { is_clash(clash, tracks, meeting, kept, pattern, apart) }
    }
  }
}

// These are all the meshes' clashes, and no others.
spec fn lists_clashes(
  clashes: [Clash],
  tracks: Tracks,
  meshes: [Mesh],
  kept: Kept,
  pattern: Pattern,
) -> Bool {
  (every mesh in meshes { has_clashes(clashes, tracks, mesh.meeting, kept, pattern) })
    and every clash in clashes {
      any mesh in meshes {
        any apart in 0..pattern.period {
          is_clash(clash, tracks, mesh.meeting, kept, pattern, apart)
        }
      }
    }
}

proof fn same_mark(pattern: Pattern, a: Int, b: Int) {
  require (a - b) % pattern.period == 0
  claim repeated(pattern.marks, a) == repeated(pattern.marks, b)
}

// Each step slides the pattern one notch along its track.
proof fn slides(
  tracks: Tracks,
  kept: Kept,
  pattern: Pattern,
  shifts: [Size],
  starts: [Notch],
  notch: Notch,
  steps: Int,
) {
  require is_laid(starts, tracks, kept, pattern, shifts), notch < tracks.step.size(), steps >= 0
  claim tracks.step.fills(starts, notch, steps)
    == (is_fitted(tracks, kept, pattern, tracks.seats[notch])
      and repeated(
        pattern.marks,
        tracks.seats[notch].offset - shifts[tracks.seats[notch].track] - steps,
      ))

  seat = tracks.seats[notch]
  cycle = tracks.cycles[seat.track]
  offset = (seat.offset - steps).floor_mod(cycle.size)
  prove every start in starts {
    (tracks.step.after(start, steps) == notch) == (start == cycle[offset])
  } by {
    comes_from_behind(tracks, start, notch, steps)
  }

  prove tracks.step.fills(starts, notch, steps) == starts.has(cycle[offset])
  if is_fitted(tracks, kept, pattern, seat) {
    prove (offset - shifts[seat.track]).floor_mod(pattern.marks.size)
      == (seat.offset - shifts[seat.track] - steps).floor_mod(pattern.marks.size)
  }
}

proof fn clash_collides(
  tracks: Tracks,
  meeting: Meeting,
  kept: Kept,
  pattern: Pattern,
  shifts: [Size],
  starts: [Notch],
  clash: Clash,
  apart: Int,
  at: Int,
) {
  require is_laid(starts, tracks, kept, pattern, shifts),
    is_clash(clash, tracks, meeting, kept, pattern, apart)
  require has_gap(shifts, pattern.period, clash.earlier, clash.later, clash.gap)
  require repeated(pattern.marks, at), repeated(pattern.marks, at + apart)
  claim any steps: Steps { collide_at(tracks.step, starts, meeting, steps.count) }

  (earlier, later) = seat_pair(tracks, meeting)
  (first, second) = (earlier.offset - shifts[earlier.track], later.offset - shifts[later.track])
  steps = Steps { count: (first - at).floor_mod(pattern.period) + pattern.period }
  same_mark(pattern, first - steps.count, at)
  same_mark(pattern, second - steps.count, at + apart)
  slides(tracks, kept, pattern, shifts, starts, meeting.left, steps.count)
  slides(tracks, kept, pattern, shifts, starts, meeting.right, steps.count)
}

proof fn collision_clashes(
  tracks: Tracks,
  meeting: Meeting,
  kept: Kept,
  pattern: Pattern,
  shifts: [Size],
  starts: [Notch],
  clashes: [Clash],
  steps: Int,
) {
  require meeting.left < tracks.seats.size, meeting.right < tracks.seats.size
  require is_laid(starts, tracks, kept, pattern, shifts),
    has_clashes(clashes, tracks, meeting, kept, pattern)
  require collide_at(tracks.step, starts, meeting, steps)
  claim not avoids(shifts, pattern.period, clashes)

  slides(tracks, kept, pattern, shifts, starts, meeting.left, steps)
  slides(tracks, kept, pattern, shifts, starts, meeting.right, steps)
  (earlier, later) = seat_pair(tracks, meeting)
  (first, second) = (earlier.offset - shifts[earlier.track], later.offset - shifts[later.track])
  (at, apart) =
    ((first - steps).floor_mod(pattern.period), (second - first).floor_mod(pattern.period))
  same_mark(pattern, first - steps, at)
  same_mark(pattern, second - steps, at + apart)
  prove pattern.is_paired(apart)
}

// The bobbins collide just if their shifts have one of the clashes.
proof fn clashes_decide(
  tracks: Tracks,
  meshes: [Mesh],
  kept: Kept,
  pattern: Pattern,
  clashes: [Clash],
  shifts: [Size],
  starts: [Notch],
) {
  require are_seated(meshes, tracks), lists_clashes(clashes, tracks, meshes, kept, pattern)
  require is_laid(starts, tracks, kept, pattern, shifts)
  claim ever_collide(tracks.step, starts, meshes) == not avoids(shifts, pattern.period, clashes)

  prove every mesh in meshes {
    every steps: Steps {
      if collide_at(tracks.step, starts, mesh.meeting, steps.count) {
        not avoids(shifts, pattern.period, clashes)
      }
    }
  } by {
    collision_clashes(tracks, mesh.meeting, kept, pattern, shifts, starts, clashes, steps.count)
  }

  prove every clash in clashes {
    every mesh in meshes {
      every apart in 0..pattern.period {
        every at in 0..pattern.period {
          if is_clash(clash, tracks, mesh.meeting, kept, pattern, apart)
              and has_gap(shifts, pattern.period, clash.earlier, clash.later, clash.gap)
              and repeated(pattern.marks, at)
              and repeated(pattern.marks, at + apart) {
            ever_collide(tracks.step, starts, meshes)
          }
        }
      }
    }
  } by {
    clash_collides(tracks, mesh.meeting, kept, pattern, shifts, starts, clash, apart, at)
  }
}

proof fn lists_one_more(
  before: [Clash],
  more: [Clash],
  after: [Clash],
  tracks: Tracks,
  meshes: [Mesh],
  kept: Kept,
  pattern: Pattern,
) {
  require meshes.size > 0, lists_clashes(before, tracks, meshes[..meshes.size - 1], kept, pattern)
  require has_clashes(more, tracks, meshes[meshes.size - 1].meeting, kept, pattern)
  require every clash in more {
    any apart in 0..pattern.period {
      is_clash(clash, tracks, meshes[meshes.size - 1].meeting, kept, pattern, apart)
    }
  }

  require every clash in before { after.has(clash) }
  require every clash in more { after.has(clash) }
  require every clash in after { before.has(clash) or more.has(clash) }
  claim lists_clashes(after, tracks, meshes, kept, pattern)
}

// A kept bobbin that meets a new one blocks the new one's shift.
proof fn collision_blocks(
  tracks: Tracks,
  kept: Kept,
  pattern: Pattern,
  shifts: [Size],
  starts: [Notch],
  held: Notch,
  free: Notch,
  steps: Int,
) {
  require kept.is_on(tracks), is_laid(starts, tracks, kept, pattern, shifts)
  require held < tracks.seats.size, free < tracks.seats.size, steps >= 0
  require tracks.step.fills(kept.starts, held, steps), tracks.step.fills(starts, free, steps)
  claim kept.is_block_at(block_of(tracks, pattern, shifts, free), tracks, held, free, pattern)

  slides(tracks, kept, pattern, shifts, starts, free, steps)
  seat = tracks.seats[free]
  at = seat.offset - shifts[seat.track] % pattern.period
  meeting_is_in_time(kept, tracks, held, pattern, at, steps)
}

// The block that would rule out the shift of this notch's track.
spec fn block_of(tracks: Tracks, pattern: Pattern, shifts: [Size], notch: Notch) -> Block {
  track = tracks.seats.get(notch)?.track else 0
  Block { track, shift: (shifts.get(track) else 0) % pattern.period }
}

proof fn block_collides(
  tracks: Tracks,
  kept: Kept,
  pattern: Pattern,
  shifts: [Size],
  starts: [Notch],
  held: Notch,
  free: Notch,
  block: Block,
) {
  require is_laid(starts, tracks, kept, pattern, shifts),
    kept.is_block_at(block, tracks, held, free, pattern)
  require (shifts[block.track] - block.shift) % pattern.period == 0
  claim any steps: Steps {
    steps.count > 0
      and tracks.step.fills(kept.starts, held, steps.count)
      and tracks.step.fills(starts, free, steps.count)
  }

  offset = tracks.seats[free].offset
  in_time_meets(kept, tracks, held, pattern, offset - block.shift)
  prove every steps: Steps {
    if steps.count > 0 and repeated(pattern.marks, offset - block.shift - steps.count) {
      tracks.step.fills(starts, free, steps.count)
    }
  } by {
    slides(tracks, kept, pattern, shifts, starts, free, steps.count)
    same_mark(
      pattern,
      offset - block.shift - steps.count,
      offset - shifts[block.track] - steps.count,
    )
  }
}

// One of the meeting's notches has a kept bobbin after this many steps, and the other a new one.
spec fn is_mixed(
  tracks: Tracks,
  kept: Kept,
  starts: [Notch],
  meeting: Meeting,
  steps: Int,
) -> Bool {
  (tracks.step.fills(kept.starts, meeting.left, steps)
      and tracks.step.fills(starts, meeting.right, steps))
    or (tracks.step.fills(kept.starts, meeting.right, steps)
      and tracks.step.fills(starts, meeting.left, steps))
}

// With the kept bobbins, the new ones collide just if they do alone, or a shift is blocked.
proof fn blocks_decide(
  tracks: Tracks,
  meshes: [Mesh],
  kept: Kept,
  pattern: Pattern,
  blocks: [Block],
  shifts: [Size],
  starts: [Notch],
) {
  require are_seated(meshes, tracks),
    kept.is_on(tracks),
    not ever_collide(tracks.step, kept.starts, meshes)
  require kept.lists_blocks(blocks, tracks, meshes, pattern),
    is_laid(starts, tracks, kept, pattern, shifts)
  claim ever_collide(tracks.step, kept.starts + starts, meshes)
    == (ever_collide(tracks.step, starts, meshes)
      or not is_unblocked(shifts, pattern.period, blocks))

  prove every mesh in meshes {
    every steps: Steps {
      if steps.count >= 0 and is_mixed(tracks, kept, starts, mesh.meeting, steps.count) {
        not is_unblocked(shifts, pattern.period, blocks)
      }
    }
  } by {
    (left, right) = (mesh.meeting.left, mesh.meeting.right)
    if tracks.step.fills(kept.starts, left, steps.count)
        and tracks.step.fills(starts, right, steps.count) {
      collision_blocks(tracks, kept, pattern, shifts, starts, left, right, steps.count)
    } else {
      collision_blocks(tracks, kept, pattern, shifts, starts, right, left, steps.count)
    }
  }

  prove every block in blocks {
    every mesh in meshes {
      if kept.is_block(block, tracks, mesh.meeting, pattern)
          and (shifts[block.track] - block.shift) % pattern.period == 0 {
        any steps: Steps {
          steps.count > 0 and is_mixed(tracks, kept, starts, mesh.meeting, steps.count)
        }
      }
    }
  } by {
    (left, right) = (mesh.meeting.left, mesh.meeting.right)
    if kept.is_block_at(block, tracks, left, right, pattern) {
      block_collides(tracks, kept, pattern, shifts, starts, left, right, block)
    } else {
      block_collides(tracks, kept, pattern, shifts, starts, right, left, block)
    }
  }

  prove every mesh in meshes {
    every steps: Steps {
      collide_at(tracks.step, kept.starts + starts, mesh.meeting, steps.count)
        == (collide_at(tracks.step, starts, mesh.meeting, steps.count)
          or ((steps.count > 0 or (steps.count == 0 and mesh.meeting.faces_at_rest))
            and is_mixed(tracks, kept, starts, mesh.meeting, steps.count)))
    }
  }
}
