import random
import ./groups { split_plainly }
import ./regions { regions_of }
import ./shapes { grid }
import ./test_machines { loaded_machine, varied_machine }
import ./ties { cored_machine }

// A grid with many kept switches, and so with many tracks, of which some are loose.
fn random_lace(seed: u64) -> Machine {
  var rng = random.new(seed)
  (columns, rows) = (4 + rng.below(6), 4 + rng.below(6))
  loaded_machine(edit rng, grid(columns, rows), rng.below(columns * rows), longest_repeat: 1 << 40)
}

test "looking at patches first never changes the groups, however small they are" (seed: u64) {
  set_time_limit(120s)
  for machine in [random_lace(seed), varied_machine(seed, 12), cored_machine(seed)] {
    for region in regions_of(machine) {
      expected = split_plainly(machine, region).sorted()
      for width in [1, 2, 4] {
        expect split_by_patches(machine, region, width).sorted() == expected
      }
    }
  }
}
