import random
import ./braids { keeps_loops }
import ./test_machines { machine_of }

// Lanes count from 1 here, and a minus puts the right strand on top.
fn twists(lanes: [Int]) -> List<Twist> {
  lanes.map(lane => Twist { lane: u32(lane.abs() - 1), is_left_over: lane > 0 })
}

fn undone(lanes: [Int]) -> List<Int> { lanes.reversed().map(lane => -lane) }

fn random_lanes(edit rng: random.Rng, strands: Size, count: Size) -> List<Int> {
  List.filled_by(count, _ => (1 + rng.below(strands - 1)) * [1, -1][rng.below(2)])
}

test "bands and numbers agree with sliding loops, on every braid of 3 strands and 6 crossings" {
  for code in 0..4096 {
    braid = twists(List.filled_by(6, i => [1, -1, 2, -2][(code >> (2 * i)) & 3]))
    expected = keeps_loops(3, braid.map(twist => (Int(twist.lane), twist.is_left_over)))
    expect keeps_bands(3, braid) == expected and keeps_numbers(3, braid) == expected
  }
}

// A straight braid, which is made by adding strands that slide past each other, here and there.
fn tousled(edit rng: random.Rng, strands: Size, count: Size) -> List<Int> {
  var lanes = List<Int>()
  for _ in 0..count {
    (a, b) = (1 + rng.below(strands - 1), 1 + rng.below(strands - 1))
    slide: List<Int> = if (a - b).abs() == 1 { [a, b, a, -b, -a, -b] } else { [a, b, -a, -b] }
    at = rng.below(lanes.size + 1)
    lanes = lanes[..at] + (if rng.below(2) == 0 { slide } else { undone(slide) }) + lanes[at..]
  }

  lanes
}

test "a tousled braid is straight, but not if one of its crossings is turned over" (seed: u64) {
  var rng = random.new(seed)
  strands = 2 + rng.below(15)
  var lanes = tousled(edit rng, strands, 1 + rng.below(60))
  expect is_straight(strands, twists(lanes))
  lanes[rng.below(lanes.size)] *= -1
  expect not keeps_bands(strands, twists(lanes))
}

test "a long plait that's then unpicked is straight, though its bands pass 64 bits" {
  plait = List.filled_by(600, i => [1, -2][i % 2])
  expect is_straight(3, twists(plait + [1, 2, 1, -2, -1, -2] + undone(plait)))
  expect not keeps_bands(3, twists(plait + [1, 1, -2, -2] + undone(plait)))
}

test "a twist of the whole cord isn't straight, since its ends are held" {
  strands = each(2, 3, 16)
  whole_turn = List.filled_by(strands * (strands - 1), i => 1 + i % (strands - 1))
  expect not keeps_bands(strands, twists(whole_turn))
}

// From Bigelow, "The Burau representation is not faithful for n = 5" (1999).
test "a braid that holds isn't called straight, even if it passes the quick test" {
  (first, second) = ([4, -5, -2, 1], [-4, 5, 5, 2, -1, -1])
  (a, b) = (undone(first) + [3] + first, undone(second) + [3] + second)
  braid = twists(undone(a) + undone(b) + a + b)
  expect keeps_numbers(6, braid) and not is_straight(6, braid)
}

// Bobbins that follow one another around a figure of eight twist like a ribbon, and then untwist.
fn is_ribbon_combed(strands: Size, repeat: Size) -> Bool {
  notches = List.filled_by(strands, i => "A.{i + 1}").join(" ")
  wheels = "wheel A 100\nwheel B {repeat - 100} on A 90\nswitch all=pass\n"
  braids_nothing(
    machine_of("{wheels}bobbins red {notches}"),
    List.filled_by(strands, i => Bobbin(i)),
  )
}

test is_ribbon_combed {
  2, 200   => true
  16, 1000 => true
  17, 1000 => false
  16, 1001 => false
  2, 1001  => false
}
