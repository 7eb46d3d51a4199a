// Puts tracks in an order in which a search soon finds out if no shifts work.
import ./shifts { Clash }

// Some tracks in order, and for each track, its index among them.
pub type Ranking { pub readonly tracks: List<Size>, pub readonly ranks: List<Size?> }
  claim every track, rank in @ranks {
    if rank is some(index) { index < @tracks.size and @tracks[index] == track }
  }

// Ranks every track that has a clash. The next is always the one that the ranked tracks leave the
// least room, which counts for more the more it's been blamed.
pub fn Ranking.new(clashes: [Clash], blame: [Size]) -> Ranking {
  claim result.ranks.size == blame.size and every track in result.tracks { track < blame.size }

  var rivals = List.filled(blame.size, List<Size>()), pressures = List.filled(blame.size, 0)
  for clash in clashes {
    rivals[clash.earlier].push(clash.later)
    rivals[clash.later].push(clash.earlier)
  }

  // A track waits once more each time that it's pressed harder.
  var waiting = Heap.of(
    List.filled_by(blame.size, track => (0, blame[track], rivals[track].size, Size(track))),
    (a, b) => a > b,
  )
  var tracks = List<Size>(), ranks: List<Size?> = List.filled(blame.size, none)
  while waiting.pop((a, b) => a > b) is some((_, _, _, track)) {
    if ranks[track] is not none or rivals[track].is_empty() { continue }
    ranks[track] = tracks.size
    tracks.push(track)
    for rival in rivals[track] {
      if ranks[rival] is not none { continue }
      pressures[rival] += 1 + blame[rival]
      waiting.push((pressures[rival], blame[rival], rivals[rival].size, rival), (a, b) => a > b)
    }
  }

  Ranking { tracks, ranks }
}

test "the track with the most clashes comes first, unless another has been blamed" {
  clashes = [(0, 1, 0), (1, 3, 0), (1, 3, 1), (3, 4, 0), (3, 4, 1), (3, 4, 2)].map(
    ((earlier, later, gap)) => Clash { earlier, later, gap }
  )
  expect Ranking(clashes, [0, 0, 0, 0, 0]).tracks == [3, 4, 1, 0]
  expect Ranking(clashes, [0, 1, 0, 0, 0]).tracks == [1, 3, 4, 0]
}
