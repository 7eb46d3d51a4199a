// Tells whether two lists of crossings make the same braid. A crossing here is just a lane, and
// whether its left strand is on top.
import ./machine { Machine }
import ./test_machines { crossings_of }

// The crossings that the program records in this many steps.
pub fn recorded_braid(machine: Machine, steps: Int) -> List<(Int, Bool)> {
  crossings_of(machine, steps).map(crossing => (Int(crossing.lane), crossing.is_left_over))
}

// Says what braid these crossings make, by what they do to a row of numbers (the Burau
// representation, modulo a prime). Crossings that make the same braid give the same row.
pub fn fingerprint(lane_count: Size, crossings: [(Int, Bool)]) -> List<Int> {
  burau(List.filled_by(lane_count, lane => (lane + 2).pow(5)), crossings)
}

pub const prime = 1_000_000_007

pub fn burau(take row: List<Int>, crossings: [(Int, Bool)]) -> List<Int> {
  (t, inverse) = (3, 333_333_336)
  for (lane, is_left_over) in crossings {
    (a, b) = (row[lane], row[lane + 1])
    row[lane] = if is_left_over { ((1 - t) * a + t * b).floor_mod(prime) } else { b }
    row[lane + 1] = if is_left_over {
      a
    } else {
      (inverse * a + (1 - inverse) * b).floor_mod(prime)
    }
  }

  row
}
