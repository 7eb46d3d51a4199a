import random
import ./braids { can_take_turns }
import ./groups_model { linked_parts }
import ./shapes { grid }
import ./test_machines { all_bobbins, loaded_machine, varied_machine, with_only }
import ./ties { Ties }

test "an empty track doesn't part the loaded ones that share a wheel with it" (seed: u64) {
  var rng = random.new(seed)
  full = loaded_machine(edit rng, grid(4, 4), rng.below(3))
  starts = rng.sample(full.plan.starts, min(2 + rng.below(2), full.plan.starts.size))
  machine = with_only(full, starts)
  expect regions_of(machine).map(region => region.bobbins).sorted()
    == linked_parts(List.filled_by(starts.size, i => Bobbin(i)), Ties(machine), []).sorted()
}

test "a region is braided just the same if all other bobbins wait for it" (seed: u64) {
  set_time_limit(120s)
  machine = varied_machine(seed, 9)
  bobbins = all_bobbins(machine)
  for region in regions_of(machine) {
    expect can_take_turns(
      machine,
      region.bobbins,
      bobbins.filter(a => not region.bobbins.has(a)),
      12,
    )
  }
}
