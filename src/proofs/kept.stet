part of kept

// The bobbin that starts in `start` reaches `held` in this many steps, modulo the greatest common
// divisor of its track's length and the period.
spec fn is_in_time(tracks: Tracks, start: Notch, held: Notch, period: Size, steps: Int) -> Bool {
  start < tracks.seats.size
    and held < tracks.seats.size
    and tracks.seats[start].track == tracks.seats[held].track
    and (tracks.seats[held].offset - steps - tracks.seats[start].offset)
        % tracks.length_at(held).gcd(period)
      == 0
}

// A kept bobbin is in time to meet one of the pattern's, in a notch that starts `at` this place.
pub spec fn Kept.runs_into(self, tracks: Tracks, held: Notch, pattern: Pattern, at: Int) -> Bool {
  any place in 0..pattern.period {
    pattern.marks[place]
      and any start in @starts { is_in_time(tracks, start, held, pattern.period, at - place) }
  }
}

// These are the bobbins' seats, each folded to the period.
spec fn is_folding(folded: Set<Seat>, tracks: Tracks, starts: [Notch], period: Size) -> Bool {
  period > 0 and (every start in starts { start < tracks.seats.size }) and every seat: Seat {
    folded.has(seat) == any start in starts { is_folded_seat(seat, tracks, start, 0, period) }
  }
}

spec fn is_folded_seat(seat: Seat, tracks: Tracks, notch: Notch, steps: Int, period: Size) -> Bool {
  notch < tracks.seats.size
    and seat.track == tracks.seats[notch].track
    and seat.offset
      == (tracks.seats[notch].offset - steps).floor_mod(tracks.length_at(notch).gcd(period))
}

// With this shift, a new bobbin in `free` would meet a kept one in `held`.
pub spec fn Kept.is_block_at(
  self,
  block: Block,
  tracks: Tracks,
  held: Notch,
  free: Notch,
  pattern: Pattern,
) -> Bool {
  free < tracks.seats.size
    and block.track == tracks.seats[free].track
    and block.shift < pattern.period
    and @leaves_room(tracks, block.track, pattern)
    and @runs_into(tracks, held, pattern, tracks.seats[free].offset - block.shift)
}

pub spec fn Kept.is_block(
  self,
  block: Block,
  tracks: Tracks,
  meeting: Meeting,
  pattern: Pattern,
) -> Bool {
  @is_block_at(block, tracks, meeting.left, meeting.right, pattern)
    or @is_block_at(block, tracks, meeting.right, meeting.left, pattern)
}

// These are all the meshes' blocks, and no others.
pub spec fn Kept.lists_blocks(
  self,
  blocks: [Block],
  tracks: Tracks,
  meshes: [Mesh],
  pattern: Pattern,
) -> Bool {
  every block: Block {
    blocks.has(block) == any mesh in meshes { @is_block(block, tracks, mesh.meeting, pattern) }
  }
}

proof fn lists_one_more(
  kept: Kept,
  before: [Block],
  more: [Block],
  after: [Block],
  tracks: Tracks,
  meshes: [Mesh],
  pattern: Pattern,
) {
  require meshes.size > 0, kept.lists_blocks(before, tracks, meshes[..meshes.size - 1], pattern)
  require every block: Block {
    more.has(block) == kept.is_block(block, tracks, meshes[meshes.size - 1].meeting, pattern)
  }

  require every block in before { after.has(block) }
  require every block in more { after.has(block) }
  require every block in after { before.has(block) or more.has(block) }
  claim kept.lists_blocks(after, tracks, meshes, pattern)
}

// A bobbin is in time just if it starts in the seat that folding finds.
proof fn folding_decides(
  folded: Set<Seat>,
  tracks: Tracks,
  starts: [Notch],
  period: Size,
  seat: Seat,
  held: Notch,
  steps: Int,
) {
  require is_folding(folded, tracks, starts, period),
    is_folded_seat(seat, tracks, held, steps, period)
  claim folded.has(seat) == any start in starts { is_in_time(tracks, start, held, period, steps) }

  prove every start in starts {
    is_folded_seat(seat, tracks, start, 0, period) == is_in_time(tracks, start, held, period, steps)
  } by {
    same_remainder(
      tracks.seats[held].offset - steps,
      tracks.seats[start].offset,
      tracks.length_at(held).gcd(period),
    )
  }
}

proof fn same_remainder(a: Int, b: Int, divisor: Int) {
  require divisor > 0
  claim ((a - b) % divisor == 0) == (a.floor_mod(divisor) == b.floor_mod(divisor))
}

// Bobbins that meet are in time.
pub proof fn meeting_is_in_time(
  kept: Kept,
  tracks: Tracks,
  held: Notch,
  pattern: Pattern,
  at: Int,
  steps: Int,
) {
  require kept.is_on(tracks), held < tracks.seats.size, steps >= 0
  require tracks.step.fills(kept.starts, held, steps), repeated(pattern.marks, at - steps)
  claim kept.runs_into(tracks, held, pattern, at)

  place = (at - steps).floor_mod(pattern.period)
  prove every start in kept.starts {
    if tracks.step.after(start, steps) == held {
      is_in_time(tracks, start, held, pattern.period, at - place)
    }
  } by {
    comes_from_behind(tracks, start, held, steps)
  }
}

// Bobbins that are in time meet, sooner or later.
pub proof fn in_time_meets(kept: Kept, tracks: Tracks, held: Notch, pattern: Pattern, at: Int) {
  require kept.runs_into(tracks, held, pattern, at)
  claim any steps: Steps {
    steps.count > 0
      and tracks.step.fills(kept.starts, held, steps.count)
      and repeated(pattern.marks, at - steps.count)
  }

  prove every place in 0..pattern.period {
    every start in kept.starts {
      if pattern.marks[place] and is_in_time(tracks, start, held, pattern.period, at - place) {
        any steps: Steps {
          steps.count > 0
            and tracks.step.after(start, steps.count) == held
            and repeated(pattern.marks, at - steps.count)
        }
      }
    }
  } by {
    pair_meets(tracks, start, held, pattern, at, place)
  }
}

proof fn pair_meets(
  tracks: Tracks,
  start: Notch,
  held: Notch,
  pattern: Pattern,
  at: Int,
  place: Int,
) {
  require 0 <= place < pattern.period,
    pattern.marks[place],
    is_in_time(tracks, start, held, pattern.period, at - place)
  claim any steps: Steps {
    steps.count > 0
      and tracks.step.after(start, steps.count) == held
      and repeated(pattern.marks, at - steps.count)
  }

  (ahead, length) = (tracks.seats[held].offset - tracks.seats[start].offset, tracks.length_at(held))
  coincides(ahead, length, at - place, pattern.period)
  steps = Steps { count: coincidence(ahead, length, at - place, pattern.period) }
  comes_from_behind(tracks, start, held, steps.count)
  same_remainder(tracks.seats[held].offset - steps.count, tracks.seats[start].offset, length)
  prove tracks.seats[start].offset < length
  prove tracks.step.after(start, steps.count) == held
  prove (at - steps.count).floor_mod(pattern.period) == place
  prove repeated(pattern.marks, at - steps.count)
}
