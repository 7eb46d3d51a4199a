import random
import ./permutation { Permutation }

// The plain version takes every step. Any two tracks are back where they began within size² steps.
fn plain_first_collision(targets: [Notch], meetings: [Meeting], starts: [Notch]) -> Collision? {
  var notches = copy starts
  for step in 0..=targets.size * targets.size {
    for index, meeting in meetings {
      if (step > 0 or meeting.faces_at_rest)
          and notches.has(meeting.left)
          and notches.has(meeting.right) {
        return Collision { step, meeting: index }
      }
    }

    for edit notch in notches { notch = targets[notch] }
    if step > 0 and notches == starts.map(start => targets[start]) { break }
  }

  none
}

fn collision_of(tracks: Tracks, meetings: [Meeting], starts: [Notch]) -> Collision? {
  first_collision(tracks, meetings, Loading(tracks, starts))
}

// Each track's notches are numbered in order, after those of the track before.
fn tracks_of(lengths: [Int]) -> Tracks {
  var step = Permutation.identity(lengths.sum()), first = 0
  for length in lengths {
    for n in 1..length { step.exchange(Notch(first), Notch(first + n)) }
    first += length
  }

  Tracks(step)
}

test "the first collision is the one that taking every step finds" (seed: u64) {
  var rng = random.new(seed)

  // A shared factor lets some settings run forever, and takes some periods past one word.
  factor = [1, 2, 3, 8, 70][rng.below(5)]
  tracks =
    tracks_of(List.filled_by(1 + rng.below(3), _ => factor * (2 + rng.below(max(2, 30 / factor)))))
  size = tracks.step.size()
  meetings = List.filled_by(rng.below(5), _ => Meeting {
    left: Notch(rng.below(size)),
    right: Notch(rng.below(size)),
    faces_at_rest: rng.below(2) == 0,
  })

  starts = List.filled_by(rng.below(7), _ => Notch(rng.below(size)))
  expect collision_of(tracks, meetings, starts)
    == plain_first_collision(tracks.step.targets, meetings, starts)
}

test "a collision may come only after a million steps" {
  meeting = Meeting { left: 0, right: 1000, faces_at_rest: true }
  expect collision_of(tracks_of([1000, 1001]), [meeting], [1, 1001])
    == Collision { step: 1_000_999, meeting: 0 }
}

test "bobbins that start just past a meeting don't collide until they come around to it" {
  tracks = tracks_of([4, 6])
  expect collision_of(tracks, [Meeting { left: 0, right: 4, faces_at_rest: false }], [0, 4])?.step
    == 12
  expect collision_of(tracks, [Meeting { left: 0, right: 4, faces_at_rest: true }], [0, 4])?.step
    == 0
}

test "tracks that are loaded evenly collide when taking every step says" (seed: u64) {
  var rng = random.new(seed), starts = List<Notch>()
  tracks = tracks_of(List.filled_by(1 + rng.below(3), _ => 12 * (1 + rng.below(2))))
  for cycle in tracks.cycles {
    gap = [2, 3, 4, 6][rng.below(4)]
    for offset in rng.below(gap)..cycle.size by gap { starts.push(cycle[offset]) }
  }

  meetings = List.filled_by(rng.below(4), _ => Meeting {
    left: Notch(rng.below(tracks.step.size())),
    right: Notch(rng.below(tracks.step.size())),
    faces_at_rest: rng.below(2) == 0,
  })

  expect collision_of(tracks, meetings, starts)
    == plain_first_collision(tracks.step.targets, meetings, starts)
}
