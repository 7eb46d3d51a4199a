import random
import ./model { Model }
import ./shapes { beside }

fn discs(rows: [(WheelSize, F64, F64)]) -> List<Disc> {
  rows.map(((size, x, y)) => Disc { size, center: vec2(x, y) })
}

// The wheels are named A, B, C and so on.
fn layout_of(take wheels: List<Disc>) -> Layout {
  var names = Names()
  for i in 0..wheels.size { _ = names.add("{Char(u8('A' + i))}") }
  Layout(names, wheels)
}

fn meetings(layout: Layout) -> List<Text> {
  layout.meshes.map(
    mesh => "{layout.notch_name(mesh.meeting.left)} {layout.notch_name(mesh.meeting.right)}"
  )
}

test "in a square of four wheels, neighbors turn opposite ways and their notches face each other" {
  layout = layout_of(discs([(4, 0.0, 0.0), (4, 8.0, 0.0), (4, 8.0, 8.0), (4, 0.0, 8.0)]))
  expect layout.wheels.map(wheel => wheel.turn.sign) == [1, -1, 1, -1]
  expect meetings(layout) == ["A.2 B.4", "A.3 D.1", "B.3 C.1", "C.4 D.2"]
  expect layout.meshes.all(mesh => mesh.meeting.faces_at_rest)
  expect ["A-B", "D-A", "B-C", "D-C"].filter_map(name => layout.find_switch(name)) == [0, 1, 2, 3]
  expect ["A-C", "D-D", "A-E", "A", "A-B-C", "-"].all(name => layout.find_switch(name) is none)
}

test "a machine that couldn't turn is refused" {
  expect layout_of(discs([(4, 0.0, 0.0), (4, 7.9, 0.0)])) fails :bad_pair("A", "B", :overlapping)
  expect layout_of(discs([(9, 0.0, 0.0), (2, 1.0, 0.0)])) fails :bad_pair("A", "B", :overlapping)
  expect layout_of(discs([(4, 0.0, 0.0), (4, -9.9, 0.0)])) fails :bad_pair("A", "B", :too_close)
  expect layout_of(discs([(6, 0.0, 0.0), (6, 12.0, 0.0), (6, 6.0, 10.39)])) fails :bad_pair(
    "B",
    "C",
    :jammed,
  )
  expect layout_of(discs([
    (3, 0.0, 0.0),
    (3, 6.0, 0.0),
    (3, 6.0, 6.0),
    (3, 0.0, 6.0),
  ])) fails :bad_pair("A", _, :crowded)

  // A rhombus with angles of 80 and 100 degrees.
  expect layout_of(discs([
    (8, 0.0, 0.0),
    (8, 16.0, 0.0),
    (8, 18.78, 15.76),
    (8, 2.78, 15.76),
  ])) fails :bad_pair("C", "D", :out_of_time)
  expect layout_of(discs([(4_999_999, 0.0, 0.0), (2, 1e10, 0.0)])) fails :too_many_notches
}

test "a gap that's right on a limit is accepted, however it rounds" {
  expect layout_of(discs([(4, 6.4, 0.0), (4, 16.4, 0.0)])).meshes.is_empty()
  expect layout_of(discs([(4, 0.0, 0.0), (4, each(7.95, 8.05), 0.0)])).meshes.size == 1

  // The outer wheels' centers are 9 and 12 from the hub's, at a right angle, and so 15 apart.
  (hub, turns) = (Disc { size: 4, center: vec2(0.0, 0.0) }, F64(each(0..13)) / 360.0)
  expect layout_of([hub, beside(hub, 5, turns), beside(hub, 8, turns + 0.25)]).meshes.size == 2
}

test "a gap that's just past a limit is refused" {
  (x, fault) =
    each((7.9499, Fault.overlapping), (8.0501, Fault.too_close), (9.9999, Fault.too_close))
  expect layout_of(discs([(4, 0.0, 0.0), (4, x, 0.0)])) fails :bad_pair("A", "B", found)
    and found == fault
}

test "meshes that are all but a notch apart are refused just if a notch would pass both in a step" {
  hub = Disc { size: 100, center: vec2(0.0, 0.0) }
  expect layout_of([hub, beside(hub, 2, 0.00025), beside(hub, 2, 0.01015)]) fails :bad_pair(
    "A",
    "C",
    :crowded,
  )
  expect meetings(layout_of([hub, beside(hub, 2, 0.005), beside(hub, 2, 0.0149)])).size == 2
}

fn anywhere(edit rng: random.Rng, size: WheelSize) -> Disc {
  Disc { size, center: vec2(F64(rng.below(20_000)), F64(rng.below(20_000))).scale(0.1) }
}

// An angle on a wheel, in hundredths of a notch. It's on or near one of the timing's limits.
fn near_a_limit(edit rng: random.Rng, size: WheelSize) -> Int {
  100 * rng.below(size) + [0, 1, 2, 3, 49, 50, 97, 98, 99][rng.below(9)]
}

// Whole hundredths of a notch give the right answer with no rounding.
test "meshes near the timing's limits are accepted if exact arithmetic would accept them" (
  seed: u64,
) {
  var rng = random.new(seed)
  hub = anywhere(edit rng, 4 + rng.below(20))
  first = near_a_limit(edit rng, hub.size)
  angles = [first, first + 97 + rng.below(5)]
  wheels = [hub] + angles.map(angle => beside(hub, 2, F64(angle) / F64(100 * hub.size)))

  // A meeting that's exactly a fiftieth after a step's end can count as in that step or the next.
  (earlier, later) = (
    angles.map(angle => Notch((angle - 2).ceil_div(100) % hub.size)),
    angles.map(angle => Notch((angle - 1).ceil_div(100) % hub.size)),
  )
  if angles[1] - angles[0] >= 98 and earlier[0] != earlier[1] {
    meshes = layout_of(wheels).meshes
    expect meshes.size == 2
    for i, mesh in meshes {
      expect mesh.meeting.left == earlier[i] or mesh.meeting.left == later[i]
      expect mesh.meeting.faces_at_rest
        == (mesh.meeting.left == earlier[i] and (angles[i] + 2) % 100 <= 4)
    }
  } else if angles[1] - angles[0] < 98 or earlier == later {
    expect layout_of(wheels) fails :bad_pair("A", _, :crowded)
  }
}

// The angles are in hundredths of a notch. The loop is out of time by four times its skew.
fn rhombus(corner: Disc, slant: Int, skew: F64) -> List<Disc> {
  turns = F64(slant) / F64(100 * corner.size)
  across = turns + 0.25 + skew / F64(100 * corner.size)
  next = beside(corner, corner.size, turns)
  [corner, next, beside(next, corner.size, across), beside(corner, corner.size, across)]
}

test "a loop that's in time to a fiftieth is accepted, at any slant and in any place" (seed: u64) {
  var rng = random.new(seed)
  corner = anywhere(edit rng, 4 + 4 * rng.below(3))
  slant = near_a_limit(edit rng, corner.size)

  // A skew would bring a four-notch wheel's meshes less than a notch apart.
  skew = if corner.size == 4 { 0.0 } else { [-0.5, 0.0, 0.5][rng.below(3)] }
  expect layout_of(rhombus(corner, slant, skew)).meshes.size == 4
  if skew != 0.0 {
    expect layout_of(rhombus(corner, slant, 1.01 * skew)) fails :bad_pair(_, _, :out_of_time)
  }
}

// A loop of wheels, which is a little out of shape, or else a single wheel.
fn random_loop(edit rng: random.Rng) -> List<Disc> {
  (size, angle) = (3 + rng.below(8), rng.float())
  var wheels = discs([(size, 0.0, 0.0)])
  count = [1, 3, 4, 4, 5, 6][rng.below(6)]
  skew = [0.0, 0.002, 0.1][rng.below(3)] * rng.float()
  for i in 0..count - 1 {
    // Skewing two opposite sides alike keeps the loop closed.
    is_skewed = count % 2 == 0 and i % (count / 2) == 0
    wheels.push(
      beside(wheels[i], size, angle + F64(i) / F64(count) + if is_skewed { skew } else { 0.0 })
    )
  }

  wheels
}

fn expect_as_modeled(wheels: List<Disc>) {
  model = Model(wheels)
  var faults = model.faults()
  layout = layout_of(wheels) catch error {
    if List.filled_by(wheels.size, wheel => model.is_in_doubt(wheel)).has(true) {
      faults.add(:crowded)
    }

    expect error is :bad_pair(_, _, fault) and faults.has(fault)
    return
  }

  expect faults.is_empty()
  expect layout.meshes.map(mesh => layout.wheels_at(mesh))
    == model.contacts().map(((a, b)) => (u32(a), u32(b)))
}

test "a machine is refused just if the model couldn't turn, and for one of its reasons" (
  seed: u64,
) {
  var rng = random.new(seed)
  for _ in 0..10 {
    var wheels = random_loop(edit rng)
    for _ in 0..rng.below(4) {
      apart = [0.0, 0.0, 0.0, 0.04, -0.04, 0.06, -0.06, 1.95, 2.05, 9.0][rng.below(10)]
      wheels.push(beside(wheels[rng.below(wheels.size)], 2 + rng.below(9), rng.float(), apart))
    }

    rng.shuffle(edit wheels)
    expect_as_modeled(wheels)
  }
}

test "a loop's play can leave it open which step a meeting is in" {
  wheels = discs([(4, 0.4565, -7.987), (4, 8.4466, -7.5876), (4, 7.99, 0.3993), (4, 0.0, 0.0)])
  expect Model(wheels).faults().is_empty() and layout_of(wheels).meshes.size == 4
  expect [0, 1, 2, 3].any(wheel => Model(wheels).is_in_doubt(wheel))
}

test "a machine with two odd loops can be refused for the even loop around both" {
  wheels = discs([
    (10, -5.235, 19.303),
    (10, 19.976, -0.986),
    (10, 11.505, 30.246),
    (10, 0.0, 0.0),
    (8, 37.514, 2.987),
    (10, 27.086, 17.707),
  ])
  expect Model(wheels).faults().has_all(Set.of([Fault.jammed, Fault.out_of_time]))
  expect layout_of(wheels) fails :bad_pair("B", "E", :out_of_time)
}

test "the notches of a mesh are in the same place when they meet, at any angle" (seed: u64) {
  var rng = random.new(seed), chain = discs([(2 + rng.below(9), 0.0, 0.0)])
  for _ in 0..4 {
    last = chain[chain.size - 1]
    size = 4 + rng.below(5)
    center = last.center + heading(0.15 + 0.2 * rng.float()).scale(last.radius() + F64(size))
    chain.push(Disc { size, center })
  }

  rng.shuffle(edit chain)
  layout = layout_of(chain)
  expect layout.meshes.size == 4
  for mesh in layout.meshes {
    expect (
      layout.point(mesh.meeting.left, mesh.lag) - layout.point(mesh.meeting.right, mesh.lag)
    ).length() < 1e-9
  }
}

test "past_whole and within_turn give floor_mod's answers to the bit" (
  whole: i8,
  power: u8,
  is_below: Bool,
) {
  for part in [0.0, 0.3, 0.5.powi(Int(power) % 70)] {
    n = (if is_below { -1.0 } else { 1.0 }) * (F64(whole % 9) + part)
    expect past_whole(n).bits() == n.floor_mod(1.0).bits()
    expect within_turn(n, 4.0).bits() == n.floor_mod(4.0).bits()
  }
}
