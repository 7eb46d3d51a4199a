// The bobbins that a load leaves where they are, and the shifts that would run a pattern into them.
part proofs/kept

import ./collision { Meeting }
import ./layout { Mesh }
import ./occupancy { repeated }
import ./pattern { Pattern }
import ./permutation { Notch }
import ./proofs/remainders { coincidence, coincides }
import ./shifts { Block }
import ./tracks { Seat, Steps, Tracks, comes_from_behind }

// `is_loaded` says for each track whether it has any of these bobbins.
pub type Kept { pub readonly starts: List<Notch>, pub readonly is_loaded: List<Bool> }

// The bobbins are in these tracks' notches, and a track counts as loaded just if it has one.
pub spec fn Kept.is_on(self, tracks: Tracks) -> Bool {
  @is_loaded.size == tracks.cycles.size
    and (every start in @starts { start < tracks.seats.size })
    and every track, is_loaded in @is_loaded {
      is_loaded == any start in @starts { tracks.seats[start].track == track }
    }
}

pub fn Kept.new(tracks: Tracks, starts: [Notch]) -> Kept {
  claim result.starts == starts and result.is_on(tracks)

  var is_loaded = List.filled(tracks.cycles.size, false)
  for start in starts { is_loaded[tracks.seats[start].track] = true }
  Kept { starts, is_loaded }
}

// The track is empty, and its length is a multiple of the pattern's.
pub spec fn Kept.leaves_room(self, tracks: Tracks, track: Int, pattern: Pattern) -> Bool {
  0 <= track < tracks.cycles.size
    and tracks.cycles[track].size % pattern.marks.size == 0
    and @is_loaded.get(track) == false
}

pub inline fn Kept.has_room(self, tracks: Tracks, track: Size, pattern: Pattern) -> Bool {
  claim result == @leaves_room(tracks, track, pattern)

  pattern.fits(tracks.cycles[track].size) and not @is_loaded[track]
}

pub fn Kept.has_any_room(self, tracks: Tracks, pattern: Pattern) -> Bool {
  claim result == any track in 0..tracks.cycles.size { @leaves_room(tracks, track, pattern) }

  for track in 0..tracks.cycles.size {
    if @has_room(tracks, track, pattern) { return true }
  }

  false
}

// The shifts with which a track that has room for the pattern would collide with these bobbins.
pub fn Kept.blocks(self, tracks: Tracks, meshes: [Mesh], pattern: Pattern) -> List<Block> {
  proved require @is_on(tracks)
  claim @lists_blocks(result, tracks, meshes, pattern)

  if @starts.is_empty() { return [] }
  folded = Set.of(@starts.map(start => fold(tracks, start, 0, pattern.period)))
  var blocks = Set<Block>()
  for done, mesh in meshes {
    invariant @lists_blocks(blocks.keys(), tracks, meshes[..done], pattern)

    (left, right) = (mesh.meeting.left, mesh.meeting.right)
    more = @blocks_at(tracks, folded, left, right, pattern)
      + @blocks_at(tracks, folded, right, left, pattern)
    prove every block: Block {
      more.has(block) == @is_block(block, tracks, mesh.meeting, pattern)
    }

    spec before = blocks.keys()
    blocks.extend(more)
    proof lists_one_more(self, before, more, blocks.keys(), tracks, meshes[..done + 1], pattern)
  }

  blocks.keys()
}

// The shifts with which a new bobbin in `free` would meet a kept one in `held`.
fn Kept.blocks_at(
  self,
  tracks: Tracks,
  folded: Set<Seat>,
  held: Notch,
  free: Notch,
  pattern: Pattern,
) -> List<Block> {
  proved require @is_on(tracks) and is_folding(folded, tracks, @starts, pattern.period)
  claim every block: Block {
    result.has(block) == @is_block_at(block, tracks, held, free, pattern)
  }

  var blocks = List<Block>()
  seat = tracks.seats[free]
  if not @is_loaded[tracks.seats[held].track] { return blocks }
  if not @has_room(tracks, seat.track, pattern) { return blocks }
  for shift in 0..pattern.period {
    invariant every block: Block {
      blocks.has(block)
        == (block.shift < shift and @is_block_at(block, tracks, held, free, pattern))
    }

    if @meets(tracks, folded, held, pattern, Int(seat.offset) - shift) {
      blocks.push(Block { track: seat.track, shift })
    }
  }

  blocks
}

// The seat from which a bobbin reaches this notch in so many steps. By the Chinese remainder
// theorem, a pattern of this period can't tell apart two seats of a track that agree modulo the
// greatest common divisor of the two lengths, so the seat is folded to that.
fn fold(tracks: Tracks, notch: Notch, steps: Int, period: Size) -> Seat {
  claim is_folded_seat(result, tracks, notch, steps, period)

  seat = tracks.seats[notch]
  offset = (Int(seat.offset) - steps).floor_mod(tracks.length_at(notch).gcd(period))
  Seat { track: seat.track, offset: u32(offset) }
}

// Whether a kept bobbin is ever in `held` just as one of the pattern's is in the notch that meets
// it. That notch starts `at` this place in the pattern.
fn Kept.meets(
  self,
  tracks: Tracks,
  folded: Set<Seat>,
  held: Notch,
  pattern: Pattern,
  at: Int,
) -> Bool {
  proved require is_folding(folded, tracks, @starts, pattern.period)
  claim result == @runs_into(tracks, held, pattern, at)

  for place in 0..pattern.period {
    if not pattern.marks[place] { continue }
    seat = fold(tracks, held, at - place, pattern.period)
    proof folding_decides(folded, tracks, @starts, pattern.period, seat, held, at - place)
    if folded.has(seat) { return true }
  }

  false
}
