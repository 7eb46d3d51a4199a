import random
import ./plain_tension { plain_relax }

// Strands start anywhere, and often abreast or in one place, so they push each other hard.
fn random_points(edit rng: random.Rng, count: Size, spread: Int) -> List<Point> {
  List.filled_by(count, _ => vec2(F64(rng.below(spread)) / 4.0, F64(rng.below(spread)) / 4.0))
}

fn points_of(points: [Point]) -> Points { Points.of(points.size, i => points[i]) }

test "each round moves the strands just as the plain version does" (seed: u64) {
  var rng = random.new(seed)
  (count, spread, pull) = (rng.below(20), 4 + rng.below(80), [0.0, 0.002][rng.below(2)])
  (above, below) = (random_points(edit rng, count, spread), random_points(edit rng, count, spread))
  centers = random_points(edit rng, count, spread)
  var plain = random_points(edit rng, count, spread), order = List.filled_by(count, i => Bobbin(i))
  var slice = Slice(points_of(plain)), room = Room(count)
  for _ in 0..20 {
    slice.relax(points_of(above), points_of(below), points_of(centers), pull, edit room)
    plain_relax(edit plain, edit order, above, below, centers, pull)
    expect slice.points == points_of(plain) and slice.order == order
  }
}

// Each pair is drawn toward its own middle, from any direction.
test "a sparse slice moves as the plain version does, with more pairs than a word has bits" {
  angles = each(0.0, 0.25, 0.013)
  (count, drift) = (140, each(0.0, 0.5))
  middles = List.filled_by(count, i => vec2(F64(i / 2 % 9), F64(i / 18)).scale(7.0))
  var plain = List.filled_by(
    count,
    i => middles[i] + layout.heading(angles * F64(1 + i / 2 * 4) + F64(i) / 2.0).scale(1.2),
  )
  pulls = middles.map(middle => middle + vec2(0.0, drift))
  var slice = Slice(points_of(plain))
  var order = List.filled_by(count, i => Bobbin(i))
  var room = Room(count)
  for _ in 0..8 {
    slice.relax(points_of(pulls), points_of(pulls), points_of(middles), 0.002, edit room)
    plain_relax(edit plain, edit order, pulls, pulls, middles, 0.002)
    expect slice.is_sparse and slice.near.size == 70 and slice.points == points_of(plain)
  }
}
