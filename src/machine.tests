import random
import ./machine_file

// A model of a grid of four-notch wheels, which shares nothing with the program. A bobbin is on one
// side of a wheel: 0 is the top, 1 the right, 2 the bottom and 3 the left.
data Spot { column: Int, row: Int, side: Int }
data Grid { columns: Int, rows: Int, passes: List<Spot>, bobbins: List<Spot> }

fn Spot.wheel(self) -> Text { "c{@column}r{@row}" }
fn Spot.name(self) -> Text { "{@wheel()}.{@side + 1}" }

fn Spot.facing(self) -> Spot {
  Spot {
    column: @column + [0, 1, 0, -1][@side],
    row: @row + [-1, 0, 1, 0][@side],
    side: (@side + 2) % 4,
  }
}

fn Grid.moved(self, spot: Spot) -> Spot {
  turned = Spot {
    ..spot,
    side: (spot.side + if (spot.column + spot.row) % 2 == 0 { 1 } else { 3 }) % 4,
  }

  if @passes.has(turned) or @passes.has(turned.facing()) { turned.facing() } else { turned }
}

fn random_grid(seed: u64) -> Grid {
  var rng = random.new(seed), passes = List<Spot>(), spots = List<Spot>()
  (columns, rows) = (1 + rng.below(4), 1 + rng.below(3))
  for i in 0..4 * columns * rows {
    spot = Spot { column: i / 4 % columns, row: i / 4 / columns, side: i % 4 }
    spots.push(spot)
    is_mesh = spot.side is 1 | 2 and spot.facing().column < columns and spot.facing().row < rows
    if is_mesh and rng.below(3) > 0 { passes.push(spot) }
  }

  rng.shuffle(edit spots)
  Grid { columns, rows, passes, bobbins: copy spots.first_items(rng.below(6)) }
}

fn Grid.file(self) -> Text {
  var text = ""
  for row in 0..@rows {
    for column in 0..@columns {
      text.add("wheel c{column}r{row} 4 at {8 * column} {8 * row}\n")
    }
  }

  for spot in @passes {
    text.add("switch {spot.wheel()}-{spot.facing().wheel()}=pass\n")
  }

  for spot in @bobbins { text.add("bobbins red {spot.name()}\n") }
  text
}

test "a grid runs, repeats and collides as the model does" (seed: u64) {
  grid = random_grid(seed)
  var history: List<List<Spot>> = [grid.bobbins]
  loop {
    spots = history[history.size - 1]
    if spots.any(spot => spots.has(spot.facing())) {
      expect Machine(machine_file.parse(grid.file())) fails Rejection(rejection)
        and rejection.step == history.size - 1
        and spots[rejection.first].facing() == spots[rejection.second]
      return
    }

    if history.size > 1 and spots == grid.bobbins { break }
    history.push(spots.map(spot => grid.moved(spot)))
  }

  machine = Machine(machine_file.parse(grid.file()))
  expect machine.repeat() == Nat.from_u64(u64(history.size - 1))
  for step, spots in history {
    notches = machine.notches_after(Nat.from_u64(u64(step)))
    expect notches.map(notch => machine.plan.layout.notch_name(notch))
      == spots.map(spot => spot.name())
  }
}

test "bobbins collide at a mesh whichever way its switch is set" {
  text = "wheel A 4\nwheel B 4 on A 90\nswitch A-B={each("keep", "pass")}\nbobbins red A.4 B.2"
  expect Machine(machine_file.parse(text)) fails Rejection {
    step: 2,
    switch_name: "A-B",
    first: 0,
    second: 1,
  }
}
