import random
import ./spacings { Spacings }
import ./test_machines { machine_of }

test "two strands are in one layer just if each drags the other, pair by pair" (seed: u64) {
  var rng = random.new(seed), spacings = Spacings()

  // Each wheel is a track, and their lengths have all sorts of common divisors.
  sizes = List.filled_by(1 + rng.below(5), _ => [2, 5, 6, 12, 18, 36, 150, 200][rng.below(8)])
  lines = List.filled_by(sizes.size, i => "wheel W{i} {sizes[i]} at {500 * i} 0\n")
  tracks = machine_of(lines.join("")).tracks
  seats = rng.sample(tracks.seats, min(1 + rng.below(40), tracks.seats.size))
  for _ in 0..rng.below(4 * sizes.size * sizes.size) {
    (over, under) = (rng.below(sizes.size), rng.below(sizes.size))
    (period, first) = (sizes[over].gcd(sizes[under]), rng.below(200))
    for lead in first..=first + rng.below(1 + period / 8) {
      spacings.add((u32(over), u32(under), u32(lead % period)))
    }
  }

  var drags = seats.map(a => seats.map(b => {
    period = sizes[a.track].gcd(sizes[b.track])
    a == b or spacings.has((a.track, b.track, u32((Int(a.offset) - b.offset).floor_mod(period))))
  }))

  for between in 0..seats.size {
    for a in 0..seats.size {
      for b in 0..seats.size {
        if drags[a][between] and drags[between][b] { drags[a][b] = true }
      }
    }
  }

  layers = layers_of(tracks, seats, spacings.runs())
  for a in 0..seats.size {
    for b in 0..seats.size {
      expect (layers[a] == layers[b]) == (drags[a][b] and drags[b][a])
    }
  }
}
