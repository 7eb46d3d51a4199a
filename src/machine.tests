import random
import ./machine_file
import ./model { Model, Rider }
import ./paths { point_on_way, samples_per_step }
import ./shapes { random_discs, wheel_lines }

// A model of a grid of four-notch wheels, which shares nothing with the program. A bobbin is on one
// side of a wheel: 0 is the top, 1 the right, 2 the bottom and 3 the left.
data Spot { column: Int, row: Int, side: Int }
data Grid { columns: Int, rows: Int, passes: List<Spot>, bobbins: List<Spot> }

fn Spot.wheel(self) -> Text { "c{@column}r{@row}" }
fn Spot.name(self) -> Text { "{@wheel()}.{@side + 1}" }

fn Spot.facing(self) -> Spot {
  Spot {
    column: @column + [0, 1, 0, -1][@side],
    row: @row + [-1, 0, 1, 0][@side],
    side: (@side + 2) % 4,
  }
}

fn Grid.moved(self, spot: Spot) -> Spot {
  turned = Spot {
    ..spot,
    side: (spot.side + if (spot.column + spot.row) % 2 == 0 { 1 } else { 3 }) % 4,
  }

  if @passes.has(turned) or @passes.has(turned.facing()) { turned.facing() } else { turned }
}

fn random_grid(seed: u64) -> Grid {
  var rng = random.new(seed), passes = List<Spot>(), spots = List<Spot>()
  (columns, rows) = (1 + rng.below(4), 1 + rng.below(3))
  for i in 0..4 * columns * rows {
    spot = Spot { column: i / 4 % columns, row: i / 4 / columns, side: i % 4 }
    spots.push(spot)
    is_mesh = spot.side is 1 | 2 and spot.facing().column < columns and spot.facing().row < rows
    if is_mesh and rng.below(3) > 0 { passes.push(spot) }
  }

  rng.shuffle(edit spots)
  Grid { columns, rows, passes, bobbins: copy spots.first_items(rng.below(6)) }
}

fn Grid.file(self) -> Text {
  var text = ""
  for row in 0..@rows {
    for column in 0..@columns {
      text.add("wheel c{column}r{row} 4 at {8 * column} {8 * row}\n")
    }
  }

  for spot in @passes {
    text.add("switch {spot.wheel()}-{spot.facing().wheel()}=pass\n")
  }

  for spot in @bobbins { text.add("bobbins red {spot.name()}\n") }
  text
}

test "a grid runs, repeats and collides as the model does" (seed: u64) {
  grid = random_grid(seed)
  var history: List<List<Spot>> = [grid.bobbins]
  loop {
    spots = history[history.size - 1]
    if spots.any(spot => spots.has(spot.facing())) {
      expect Machine(machine_file.parse(grid.file())) fails Rejection(rejection)
        and rejection.step == history.size - 1
        and spots[rejection.first].facing() == spots[rejection.second]
      return
    }

    if history.size > 1 and spots == grid.bobbins { break }
    history.push(spots.map(spot => grid.moved(spot)))
  }

  machine = Machine(machine_file.parse(grid.file()))
  expect machine.repeat() == Nat.from_u64(u64(history.size - 1))
  for step, spots in history {
    notches = machine.notches_after(Nat.from_u64(u64(step)))
    expect notches.map(notch => machine.plan.layout.notch_name(notch))
      == spots.map(spot => spot.name())
  }
}

// A machine's file, and the same machine in the model.
data Setup { file: Text, model: Model, riders: List<Rider> }

fn random_setup(seed: u64) -> Setup {
  var rng = random.new(seed)
  discs = random_discs(edit rng, 9)
  var setup = Setup { file: wheel_lines(discs), model: Model(discs), riders: [] }
  for (a, b) in setup.model.contacts() {
    if rng.below(4) == 0 { continue }
    setup.model.passes.add((a, b))
    setup.file.add("switch W{b}-W{a}=pass\n")
  }

  for _ in 0..rng.below(7) {
    wheel = rng.below(discs.size)
    number = 1 + rng.below(discs[wheel].size)
    rider = setup.model.rider(wheel, number)
    if setup.riders.has(rider) { continue }
    setup.riders.push(rider)
    setup.file.add("bobbins red W{wheel}.{number}\n")
  }

  setup
}

fn notch_names(model: Model, riders: [Rider]) -> List<Text> {
  riders.map(rider => "W{rider.wheel}.{model.notch_number(rider)}")
}

// Some repeats and first collisions are too far off for the model, which stops after this step.
const last_modeled_step = 150

test "any machine runs, repeats and collides as the model of rolling wheels does" (seed: u64) {
  Setup { file, model, riders: starts } = random_setup(seed)
  plan = machine_file.parse(file)
  var riders = starts, crash = model.crash_at_rest(starts), step = 0, is_home = false
  var history: List<List<Text>> = [notch_names(model, starts)]
  while crash is none and not is_home and step < last_modeled_step {
    step += 1
    crash = model.crash_in_next_step(riders)
    riders = riders.map(rider => model.moved(rider, 1.0))
    history.push(notch_names(model, riders))
    is_home = history[step] == history[0]
  }

  if crash is some(found) {
    switch_name = "W{found.contact.0}-W{found.contact.1}"
    expect Machine(plan) fails Rejection(rejection)
      and rejection == Rejection { step, switch_name, first: found.first, second: found.second }
    return
  }

  // A collision that the model didn't get to can't be compared.
  machine = Machine(plan) catch rejection {
    if not is_home and rejection.step > step { return }
    fail rejection
  }

  repeat = machine.repeat().to_u64() else panic("a test's machine is small")
  expect if is_home { repeat == u64(step) } else { repeat > u64(step) }
  for steps, names in history {
    notches = machine.notches_after(Nat.from_u64(u64(steps)))
    expect notches.map(notch => plan.layout.notch_name(notch)) == names
  }
}

test "from every notch, a bobbin takes the model's path to the model's next notch" (seed: u64) {
  Setup { file, model, .. } = random_setup(seed)
  plan = machine_file.parse(file)
  step = plan.step()
  for index, wheel in plan.layout.wheels {
    for number in 1..=wheel.disc.size {
      (rider, target) = (model.rider(index, number), step.targets[wheel.first_notch + number - 1])
      expect [plan.layout.notch_name(target)] == notch_names(model, [model.moved(rider, 1.0)])
      for sample in 0..samples_per_step {
        expected = model.point(model.moved(rider, F64(sample + 1) / F64(samples_per_step)))

        // Within the timing's tolerance of a mesh, the two rims are less than this far apart.
        expect (point_on_way(plan, target, sample) - expected).length() < 0.01
      }
    }
  }
}

test "bobbins collide at a mesh whichever way its switch is set" {
  text = "wheel A 4\nwheel B 4 on A 90\nswitch A-B={each("keep", "pass")}\nbobbins red A.4 B.2"
  expect Machine(machine_file.parse(text)) fails Rejection {
    step: 2,
    switch_name: "A-B",
    first: 0,
    second: 1,
  }
}
