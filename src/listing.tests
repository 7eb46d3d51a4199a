import ./samples { plait }
import ./test_machines { Wide, machine_of, random_machine, repeat_of, varied_machine }

// The plain version takes every step, and writes each line afresh.
fn plain_listing(machine: Machine, steps: Size) -> Text {
  plan = machine.plan
  paths = Paths(plan)
  var recorder = Recorder(paths, plan.starts), text = ""
  for step in 1..=steps {
    recorder.advance(machine.tracks.step, paths, crossing => {
      (over, under) = (bobbin_name(plan, crossing.over()), bobbin_name(plan, crossing.under()))
      side = if crossing.is_left_over { "right" } else { "left" }
      text.add("step {step}, lane {crossing.lane + 1}: {over} goes {side} over {under}\n")
    })
  }

  text
}

fn listing(machine: Machine, steps: Size, sizes: BufferSizes) -> Text {
  var text = ""
  write_crossings(machine, steps, sizes, bytes => text.add(bytes.utf8_lossy()))
  text
}

test "the listing is the plain one, whether or not a repeat is kept" (seed: u64, steps: u8) {
  machine = random_machine(seed)
  expected = plain_listing(machine, steps)
  for (chunk, kept) in [(1, 1 << 20), (700, 1 << 20), (700, 2000), (1 << 20, 0)] {
    expect listing(machine, steps, BufferSizes { chunk, kept }) == expected
  }
}

test "a larger machine's listing is the plain one, into a third repeat" (seed: u64) {
  set_time_limit(120s)
  machine = varied_machine(seed, 7)
  steps = min(2 * repeat_of(machine) + 3, 120)
  expect listing(machine, steps, BufferSizes { chunk: 5000 }) == plain_listing(machine, steps)
}

test "a wide machine's listing is the plain one, though its repeat takes many sheets" {
  set_time_limit(120s)
  machine = each(Wide.round, Wide.flat, Wide.square).machine()
  steps = 2 * repeat_of(machine) + 31
  expect listing(machine, steps, BufferSizes { chunk: 50_000 }) == plain_listing(machine, steps)
}

test "a line's number can grow to any length" {
  first = each(1, 9, 99_999_990, 99_999_999, 1 << 55)
  var sheet = Sheet {}
  for step in [first, first, first + 1] {
    sheet.begin_line(step, opening_of(step))
    sheet.text.extend("1: x\n")
  }

  for later in 1..=12 {
    sheet.renumber(1)
    lines = "step {first + later}, lane 1: x\n".repeat(2)
    expect sheet.text_through(first + later).utf8() == lines
    expect sheet.text.utf8() == "{lines}step {first + later + 1}, lane 1: x\n"
  }
}

test "a run with no crossings ends after one repeat" {
  expect listing(machine_of("wheel A 4\nbobbins red A.1"), 1 << 50, BufferSizes {}) == ""
}

test "a short repeat is printed to any step" {
  (machine, steps) = (machine_of(plait), each(1199, 1200, 1201, 3001))
  expect listing(machine, steps, BufferSizes { chunk: 4000 }) == plain_listing(machine, steps)
}
