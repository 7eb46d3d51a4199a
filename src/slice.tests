import random
import ./helpers { plain_relax }

// Strands start anywhere, and often abreast or in one place, so they push each other hard.
fn random_points(edit rng: random.Rng, count: Size, spread: Int) -> List<Point> {
  List.filled_by(count, _ => vec2(F64(rng.below(spread)) / 4.0, F64(rng.below(spread)) / 4.0))
}

fn points_of(points: [Point]) -> Points { Points.of(points.size, i => points[i]) }

test "each round moves the strands just as the plain version does" (seed: u64) {
  var rng = random.new(seed)
  (count, spread, pull) = (rng.below(20), 4 + rng.below(80), [0.0, 0.002][rng.below(2)])
  (above, below) = (random_points(edit rng, count, spread), random_points(edit rng, count, spread))
  centers = random_points(edit rng, count, spread)
  var plain = random_points(edit rng, count, spread), order = List.filled_by(count, i => Bobbin(i))
  var slice = Slice(points_of(plain)), room = Room(count)
  for _ in 0..20 {
    slice.relax(points_of(above), points_of(below), points_of(centers), pull, edit room)
    plain_relax(edit plain, edit order, above, below, centers, pull)
    expect slice.points == points_of(plain) and slice.order == order
  }
}
