// Facts about remainders, for proofs about things that repeat.

// Wrapping a number around by a multiple of the period first makes no difference.
pub proof fn wraps_within(n: Int, multiple: Int, period: Int) {
  require period > 0, multiple > 0, multiple % period == 0
  claim n.floor_mod(multiple) % period == n.floor_mod(period)
}

// Euclid's algorithm, extended: `a * result.0 + b * result.1` is the greatest common divisor.
spec fn bezout(a: Int, b: Int) -> (Int, Int) {
  decreases max(b, 0)

  if a <= 0 or b <= 0 { return (1, 0) }
  (u, v) = bezout(b, a % b)
  (v, u - a / b * v)
}

spec fn combination(a: Int, b: Int) -> Int { a * bezout(a, b).0 + b * bezout(a, b).1 }

proof fn combination_divides_both(a: Int, b: Int) {
  require a > 0, b >= 0
  decreases b
  claim 0 < combination(a, b) <= a and a % combination(a, b) == 0 and b % combination(a, b) == 0

  if b > 0 { combination_divides_both(b, a % b) }
}

// The Chinese remainder theorem. If x and y agree modulo the greatest common divisor of a and b,
// this positive number agrees with x modulo a, and with y modulo b.
pub spec fn coincidence(x: Int, a: Int, y: Int, b: Int) -> Int {
  if a <= 0 or b <= 0 or combination(a, b) <= 0 { return 0 }
  (x + a * bezout(a, b).0 * ((y - x) / combination(a, b))).floor_mod(a * b) + a * b
}

pub proof fn coincides(x: Int, a: Size, y: Int, b: Size) {
  require a > 0, b > 0, (y - x) % a.gcd(b) == 0
  claim coincidence(x, a, y, b) > 0
  claim (coincidence(x, a, y, b) - x) % a == 0 and (coincidence(x, a, y, b) - y) % b == 0

  combination_divides_both(a, b)
  common = combination(a, b)
  prove a.gcd(b) % common == 0
  times = (y - x) / common
  prove y - x == common * times

  // The number that's x plus a multiple of a is also y less a multiple of b.
  (u, v) = bezout(a, b)
  n = x + a * u * times
  prove n == y - b * v * times
}
