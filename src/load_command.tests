// Runs the `load` command, with and without --add.
import random
import server/scenarios { CommandResult }
import ./main { plait_drawing, refusal, run_tool }
import ./plan { Plan }
import ./samples { plait, six, square }
import ./shapes { wheel_lines }
import ./test_machines { varied_machine }

with scenarios

test "load replaces a file's bobbins, and says which tracks stay empty" {
  file = """
    wheel A 4
    wheel B 4 at 24 0

    bobbins red A.1 // to be replaced
    wheel C 4 on A 90  // the middle
    wheel D 4 on C 90
    wheel E 3 at 0 20
    wheel F 4 at 20 20
    """
  expect run_tool("load - xx..", input: file) == CommandResult {
    stdout: """
      wheel A 4
      wheel B 4 at 24 0

      wheel C 4 on A 90  // the middle
      wheel D 4 on C 90
      wheel E 3 at 0 20
      wheel F 4 at 20 20
      bobbins crimson A.1 A.2
      bobbins ivory B.3 B.2
      bobbins teal C.3 C.2
      bobbins gold D.1 D.2
      // track 5 is empty
      bobbins crimson F.1 F.2

      """,
  }
}

test "load puts every -s on one line, and what it prints can be braided" {
  loaded =
    run_tool("load - x. -s 'B-A=keep \n all=keep ' -s all=pass", input: "{plait}bobbins red B.1")
  expect loaded.stdout.lines()[4..]
    == ["switch B-A=keep all=keep all=pass", "bobbins crimson A.1 B.2 A.2"]
  expect run_tool("braid - -n 2", input: loaded.stdout) == CommandResult { stdout: plait_drawing }
}

test "load exits with 1 if no track fits, or no shifts work" {
  expect run_tool("load - x.", input: square)
    == refusal(1, "the pattern collides, however it's shifted")
  expect run_tool("load plait x.x.")
    == refusal(1, "no track's length is a multiple of the pattern's")
}

test "load exits with 2 for a bad pattern, or a bad file" {
  text = each("", "..", "X.", "x .", "Auto", "x".repeat(25))
  expect run_tool("load plait '{text}'") == refusal(
    2,
    "expected auto or a pattern of 1 to 24 x's and dots with at least one x, not \"{text}\"",
  )
  expect run_tool("load - x.", input: "wheel A 4\nbobbins red B.1")
    == refusal(2, "line 2: there's no wheel B")
}

test "auto finds twelve strands for a setting that collides with the file's own" {
  expect run_tool("load - auto -s 'all=pass E-B=keep'", input: six) == CommandResult {
    stdout: six.cut_text("bobbins").0 + """
      switch all=pass E-B=keep
      bobbins crimson A.1 B.3 C.1 F.1 E.3 A.3
      bobbins ivory A.2 D.4 E.4 F.4 F.2 B.2

      """,
  }
}

test "auto takes the shortest on a tie, and goes up to 24 characters" {
  // Both x.. and x.... place one bobbin.
  expect run_tool("load - auto", input: "wheel A 5\nwheel B 3 on A 90").stdout.lines()[2..]
    == ["// track 1 is empty", "bobbins crimson B.1"]
  expect run_tool("load - auto", input: "wheel A 23\nwheel B 29 on A 90").stdout.lines()[2..]
    == ["bobbins crimson A.1", "// track 2 is empty"]
  expect run_tool("load - auto", input: "wheel A 29\nwheel B 31 on A 90")
    == refusal(1, "the pattern collides, however it's shifted")
}

// The file is printed whole, and then these lines.
fn expect_added(options: Str, file: Str, lines: [Str]) {
  expect run_tool("load - {options}", input: file)
    == CommandResult { stdout: "{file.trim_suffix("\n")}\n{lines.join("\n")}\n" }
}

test "--add fills the track that a first load left empty" {
  first_load = """
    switch A-D=keep B-E=keep E-F=keep
    bobbins crimson A.1
    // track 2 is empty

    """
  expect_added("auto --add", six.cut_text("bobbins").0 + first_load, [
    "// track 1 is already loaded",
    "bobbins ivory D.1",
  ])
}

test "--add can put several bobbins on the track that a first load left empty" {
  first_load = "switch A-B=keep\nbobbins crimson A.1\n// track 2 is empty\n"
  expect_added("auto --add", six.cut_text("bobbins").0 + first_load, [
    "// track 1 is already loaded",
    "bobbins ivory B.4 F.4 F.2 B.2",
  ])
}

test "--add keeps a stripe that was placed by hand" {
  file = """
    wheel A 3 at 0 40
    wheel B 3 on A 90
    bobbins navy A.1 A.2  // the stripe
    bobbins white B.2

    ring 4 C D E F
    wheel G 5 at 40 0
    switch all=pass
    """
  expect_added("x. -a", file, [
    "// track 1 is already loaded",
    "bobbins ivory C.1 D.4 E.3 F.2",
    "bobbins teal F.1 F.3 D.3 D.1",
    "// track 4 is empty",
  ])
}

test "--add goes by the tracks that -s makes" {
  file = "wheel A 4\nwheel B 4 on A 90\nwheel C 4 on B 90\nswitch all=pass\nbobbins navy A.2\n"
  expect_added("x... --add -s B-C=keep", file, [
    "switch B-C=keep",
    "// track 1 is already loaded",
    "bobbins ivory C.1",
  ])
}

test "with --add, auto counts only the bobbins that it adds" {
  file = """
    wheel A 8
    wheel B 8 at 20 0
    wheel C 8 at 40 0
    wheel D 3 at 0 20
    wheel E 3 on D 90
    wheel F 2 at 40 20
    bobbins red A.1 B.2 C.3 C.4

    """
  expect_added("auto --add", file, [
    "// track 1 is already loaded",
    "// track 2 is already loaded",
    "// track 3 is already loaded",
    "bobbins gold D.1",
    "bobbins crimson E.3",
    "// track 6 is empty",
  ])
}

test "--add skips a color for each loaded track, even one that's listed later" {
  (count, color) = each((1, "ivory"), (2, "teal"), (4, "crimson"))
  loaded = List.filled_by(count, i => i + 2)
  wheels = loaded.map(n => "wheel W{n} 2 at {10 * n} 0\nbobbins red W{n}.1 W{n}.2\n")
  lines = ["bobbins {color} A.1"] + loaded.map(n => "// track {n} is already loaded")
  expect_added("x. -a", "wheel A 2\n{wheels.join("")}", lines.map(line => line[..]))
}

test "--add loads a file with no bobbins as a plain load does" {
  expect_added("x. --add", "ring 4 A B C D\nswitch all=pass\n", [
    "bobbins crimson A.1 B.4 C.3 D.2",
    "bobbins ivory D.1 D.3 B.3 B.1",
  ])
}

test "--add exits with 1 if the pattern fits no empty track, or there is none" {
  expect run_tool(
    "load - x. --add",
    input: each(plait, "wheel A 4\nwheel B 5 at 20 0\nbobbins red A.1\n"),
  ) == refusal(1, "the pattern fits no empty track")
  expect run_tool("load plait auto -a") == refusal(1, "the pattern fits no empty track")
}

// A.1 and B.1 reach the switch together, and so do A.2 and B.4.
const two_wheels = "wheel A 4\nwheel B 4 on A 90\n"

test "--add shifts even the first track clear of the file's bobbins" {
  expect_added("x... -a", "{two_wheels}bobbins red B.1 B.4", [
    "bobbins ivory A.3",
    "// track 2 is already loaded",
  ])
}

test "--add shifts every copy of the pattern clear of the file's bobbins" {
  expect_added("x.. --add", "wheel A 6\nwheel B 6 on A 90\nbobbins navy B.1 B.3\n", [
    "bobbins ivory A.3 A.6",
    "// track 2 is already loaded",
  ])
}

test "--add refuses a pattern that can't miss the file's bobbins, and auto passes over it" {
  file = "{two_wheels}bobbins red B.1 B.4\n"
  expect run_tool("load - x. -a", input: file)
    == refusal(1, "the pattern collides, however it's shifted")
  expect run_tool("load - auto -a", input: file) == run_tool("load - x... -a", input: file)
}

test "--add rejects a file whose own bobbins collide, whether or not the pattern fits" {
  file = "wheel A 7\nwheel B 9 on A 90\nbobbins red B.1 A.1\n{each("", "wheel C 4 at 0 40")}"
  expect run_tool("load - x. -a", input: file) == refusal(
    1,
    "rejected at step 30: bobbins 1 and 2 collide at switch A-B, even without the pattern",
  )
}

// A machine's wheels and switches, among these lines. They end in LF or CR LF, or the last may not.
fn untidy_file(edit rng: random.Rng, plan: Plan, bobbin_lines: [Text]) -> Text {
  layout = plan.layout
  wheels = wheel_lines(layout.wheels.map(wheel => wheel.disc))
  var lines: List<Text> = wheels.lines().map(line => copy line)
  for index, mesh in layout.meshes {
    lines.push("switch {layout.switch_name(mesh.meeting)}={plan.switches[index].name}")
  }

  for line in bobbin_lines { lines.insert(rng.below(lines.size + 1), line) }
  (start, end) = (["", "\u{feff}"][rng.below(2)], ["", "\n", "\r", "\n\n", " // end"][rng.below(5)])
  start + lines.join(["\n", "\r\n"][rng.below(2)]) + end
}

const some_patterns: List<Text> = ["auto", "auto", "x", "x.", "x..", "x...", "xx.."]

test "with --add, any file's bobbins keep their numbers, colors and notches, and none collide" (
  seed: u64,
) {
  var rng = random.new(seed)
  machine = varied_machine(seed, 6)
  (plan, gone) = (machine.plan, rng.below(machine.tracks.cycles.size))
  starts = plan.starts.filter(start => machine.tracks.seats[start].track != gone)
  bobbin_lines = starts.map(start => "bobbins #00{start % 10} {plan.layout.notch_name(start)}")
  file = untidy_file(edit rng, plan, bobbin_lines)
  text = some_patterns[rng.below(some_patterns.size)]
  added = run_tool("load - {text} --add", input: file)
  if added.exit_code == 1 {
    expect added.stdout == "" and added.stderr.contains("pattern")
    return
  }

  before = run_tool("bobbins - 0", input: file)
  after = run_tool("bobbins - 0", input: added.stdout)
  expect before.exit_code == 0 and after.exit_code == 0 and added.stdout.starts_with(file)
  expect after.stdout.starts_with(before.stdout) and after.stdout.size > before.stdout.size
}

test "on any file with no bobbins, --add changes nothing, even in a refusal" (seed: u64) {
  var rng = random.new(seed)
  file = untidy_file(edit rng, varied_machine(seed, 6).plan, [])
  command =
    "load - {some_patterns[rng.below(some_patterns.size)]}{["", " -s all=keep"][rng.below(2)]}"
  expect run_tool("{command} --add", input: file) == run_tool(command, input: file)
}
