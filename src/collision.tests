import random
import ./permutation { Permutation }

// The plain version takes every step. Any two tracks are back where they began within size² steps.
fn plain_first_collision(targets: [Notch], meetings: [Meeting], starts: [Notch]) -> Collision? {
  var notches = copy starts
  for step in 0..=targets.size * targets.size {
    for index, meeting in meetings {
      if (step > 0 or meeting.faces_at_rest)
          and notches.has(meeting.left)
          and notches.has(meeting.right) {
        return Collision { step, meeting: index }
      }
    }

    for edit notch in notches { notch = targets[notch] }
    if step > 0 and notches == starts.map(start => targets[start]) { break }
  }

  none
}

fn collision_of(tracks: Tracks, meetings: [Meeting], starts: [Notch]) -> Collision? {
  first_collision(tracks, meetings, Occupancy(tracks, starts))
}

// Each track's notches are numbered in order, after those of the track before.
fn tracks_of(lengths: [Int]) -> Tracks {
  var step = Permutation.identity(lengths.sum()), first = 0
  for length in lengths {
    for n in 1..length { step.exchange(Notch(first), Notch(first + n)) }
    first += length
  }

  Tracks(step)
}

test "the first collision is the one that taking every step finds" (seed: u64) {
  var rng = random.new(seed)

  // A shared factor lets some settings run forever, and takes some periods past one word.
  factor = [1, 2, 3, 8, 70][rng.below(5)]
  tracks =
    tracks_of(List.filled_by(1 + rng.below(3), _ => factor * (2 + rng.below(max(2, 30 / factor)))))
  size = tracks.step.size()
  meetings = List.filled_by(rng.below(5), _ => Meeting {
    left: Notch(rng.below(size)),
    right: Notch(rng.below(size)),
    faces_at_rest: rng.below(2) == 0,
  })

  starts = List.filled_by(rng.below(7), _ => Notch(rng.below(size)))
  expect collision_of(tracks, meetings, starts)
    == plain_first_collision(tracks.step.targets, meetings, starts)
}

test "a collision may come only after a million steps" {
  meeting = Meeting { left: 0, right: 1000, faces_at_rest: true }
  expect collision_of(tracks_of([1000, 1001]), [meeting], [1, 1001])
    == Collision { step: 1_000_999, meeting: 0 }
}

test "bobbins that start just past a meeting don't collide until they come around to it" {
  tracks = tracks_of([4, 6])
  expect collision_of(tracks, [Meeting { left: 0, right: 4, faces_at_rest: false }], [0, 4])?.step
    == 12
  expect collision_of(tracks, [Meeting { left: 0, right: 4, faces_at_rest: true }], [0, 4])?.step
    == 0
}

test "tracks that are loaded evenly collide when taking every step says" (seed: u64) {
  var rng = random.new(seed), starts = List<Notch>()
  tracks = tracks_of(List.filled_by(1 + rng.below(3), _ => 12 * (1 + rng.below(2))))
  for cycle in tracks.cycles {
    gap = [2, 3, 4, 6][rng.below(4)]
    for offset in rng.below(gap)..cycle.size by gap { starts.push(cycle[offset]) }
  }

  meetings = List.filled_by(rng.below(4), _ => Meeting {
    left: Notch(rng.below(tracks.step.size())),
    right: Notch(rng.below(tracks.step.size())),
    faces_at_rest: rng.below(2) == 0,
  })

  expect collision_of(tracks, meetings, starts)
    == plain_first_collision(tracks.step.targets, meetings, starts)
}

// The plain version looks at a meeting just when a bobbin reaches its left notch, lap after lap.
fn first_hit_by_laps(tracks: Tracks, meeting: Meeting, starts: [Notch]) -> Int? {
  (left, right) = (tracks.seats[meeting.left], tracks.seats[meeting.right])
  (left_length, right_length) = (tracks.length_at(meeting.left), tracks.length_at(meeting.right))
  seats = starts.map(start => tracks.seats[start])
  var hits = List<Int>()
  for a in seats.filter(seat => seat.track == left.track) {
    for b in seats.filter(seat => seat.track == right.track) {
      for lap in 0..right_length {
        step = (Int(left.offset) - a.offset).floor_mod(left_length) + lap * left_length
        if (b.offset + step) % right_length == right.offset {
          hits.push(step)
          break
        }
      }
    }
  }

  hits.min()
}

// These collisions are about 10^11 steps off, so looking at every step would run out of time.
test "on long tracks, the work grows with their length, and not with the step that's found" {
  var rng = random.new(u64(each(0..4))), starts = List<Notch>()
  length = 1_000_001 + 2 * rng.below(10_000)
  tracks = tracks_of([length, length + 1, length + 2].first_items(2 + rng.below(2)))
  for cycle in tracks.cycles { starts.append(rng.sample(cycle, 1 + rng.below(2))) }
  meetings = List.filled_by(tracks.cycles.size - 1, track => Meeting {
    left: tracks.cycles[track][rng.below(length)],
    right: tracks.cycles[track + 1][rng.below(length)],
    faces_at_rest: true,
  })

  steps = meetings.filter_map(meeting => first_hit_by_laps(tracks, meeting, starts))
  expect steps.size == meetings.size
  expect collision_of(tracks, meetings, starts)?.step == steps.min()
}
