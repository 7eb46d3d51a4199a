// The bobbins that a load leaves where they are, and the shifts that would run a pattern into them.
import ./collision { Meeting }
import ./layout { Mesh }
import ./pattern { Pattern }
import ./permutation { Notch }
import ./shifts { Block }
import ./tracks { Seat, Tracks }

// `is_loaded` says for each track whether it has any of these bobbins.
pub type Kept { pub readonly starts: List<Notch>, pub readonly is_loaded: List<Bool> }

pub fn Kept.new(tracks: Tracks, starts: [Notch]) -> Kept {
  var is_loaded = List.filled(tracks.cycles.size, false)
  for start in starts { is_loaded[tracks.seats[start].track] = true }
  Kept { starts, is_loaded }
}

// The track is empty, and its length is a multiple of the pattern's.
pub spec fn Kept.leaves_room(self, tracks: Tracks, track: Int, pattern: Pattern) -> Bool {
  0 <= track < tracks.cycles.size
    and tracks.cycles[track].size % pattern.marks.size == 0
    and @is_loaded.get(track) == false
}

pub inline fn Kept.has_room(self, tracks: Tracks, track: Size, pattern: Pattern) -> Bool {
  pattern.fits(tracks.cycles[track].size) and not @is_loaded[track]
}

pub fn Kept.has_any_room(self, tracks: Tracks, pattern: Pattern) -> Bool {
  for track in 0..tracks.cycles.size {
    if @has_room(tracks, track, pattern) { return true }
  }

  false
}

// The shifts with which a track that has room for the pattern would collide with these bobbins.
pub fn Kept.blocks(self, tracks: Tracks, meshes: [Mesh], pattern: Pattern) -> List<Block> {
  if @starts.is_empty() { return [] }
  folded = Set.of(@starts.map(start => fold(tracks, start, 0, pattern.period)))
  var blocks = Set<Block>()
  for mesh in meshes {
    (held, free) = @held_first(tracks, mesh.meeting)
    seat = tracks.seats[free]
    if not @is_loaded[tracks.seats[held].track] { continue }
    if not @has_room(tracks, seat.track, pattern) { continue }
    for shift in 0..pattern.period {
      if meets(tracks, folded, held, pattern, Int(seat.offset) - shift) {
        blocks.add(Block { track: seat.track, shift })
      }
    }
  }

  blocks.keys()
}

// If just one of the meeting's notches is on a loaded track, it comes first.
fn Kept.held_first(self, tracks: Tracks, meeting: Meeting) -> (Notch, Notch) {
  (left, right) = (meeting.left, meeting.right)
  if @is_loaded[tracks.seats[left].track] { (left, right) } else { (right, left) }
}

// The seat from which a bobbin reaches this notch in so many steps. By the Chinese remainder
// theorem, a pattern of this period can't tell apart two seats of a track that agree modulo the
// greatest common divisor of the two lengths, so the seat is folded to that.
fn fold(tracks: Tracks, notch: Notch, steps: Int, period: Size) -> Seat {
  seat = tracks.seats[notch]
  offset = (Int(seat.offset) - steps).floor_mod(tracks.length_at(notch).gcd(period))
  Seat { track: seat.track, offset: u32(offset) }
}

// Whether a kept bobbin is ever in `held` just as one of the pattern's is in the notch that meets
// it. That notch starts `at` this place in the pattern.
fn meets(tracks: Tracks, folded: Set<Seat>, held: Notch, pattern: Pattern, at: Int) -> Bool {
  for place in 0..pattern.period {
    if pattern.marks[place] and folded.has(fold(tracks, held, at - place, pattern.period)) {
      return true
    }
  }

  false
}
