// These tests run the real main on a simulated machine.
import random
import server/scenarios { CommandResult, run_command }
import ./helpers { varied_machine }
import ./samples { flat, maypole, plait, six, square }
import ./shapes { wheel_lines }

const plait_drawing: Str = embed "../test/expected/plait.txt"
const six_survey: Str = embed "../test/expected/six.txt"

with scenarios

// Runs one command, on a disk that has three of the samples and any other files that are given.
fn run_tool(arguments: Str, input: [u8] = [], files: [(Str, [u8])] = []) -> CommandResult {
  var outcome = CommandResult {}
  samples: List<(Str, [u8])> = [("maypole", maypole), ("plait", plait), ("six", six)]
  scenarios.run(main, autostart: false, files: samples + files, () => {
    outcome = run_command(arguments, input)
  })

  outcome
}

fn refusal(exit_code: u8, message: Str) -> CommandResult {
  CommandResult { exit_code, stderr: "maypole: {message}\n" }
}

test "braid reports the repeat" {
  expect run_tool("braid maypole").stdout
    .starts_with("machine: 8 wheels, 16 bobbins on 2 tracks\nrepeat: 16 steps, 32 mm of cord\n")
}

test "braid draws the strand on top without a gap" {
  expect run_tool("braid plait -n 2") == CommandResult { stdout: plait_drawing }
}

test "braid flags groups that never interlace" {
  expect not run_tool("braid plait").stdout.contains("warning")
  expect run_tool("braid plait -s all=keep").stdout.lines()[2..5] == [
    "warning: 2 groups never interlace with each other",
    "  group: 1 (crimson), 3 (teal)",
    "  group: 2 (gold)",
  ]
}

fn expect_braid(file: Str, stdout: Text) {
  expect run_tool("braid - -n 0", input: file) == CommandResult { stdout }
}

test "two strands of a plait are flagged, whichever way it faces" {
  expect_braid(
    "wheel A 3\nwheel B 3 on A {each(90, 135)}\nswitch all=pass\nbobbins red A.1 A.2",
    """
      machine: 2 wheels, 2 bobbins on 1 track
      repeat: 6 steps, 12 mm of cord
      warning: 2 groups never interlace with each other
        group: 1 (red)
        group: 2 (red)

      after 0 steps:
      1   2

      """,
  )
}

test "so they are if the plait is at a slant to the first switch" {
  wheels = "wheel A 3\nwheel B 3 on A 90\nwheel C 3 on B 135\n"
  expect_braid(
    "{wheels}switch B-C=pass\nbobbins red B.1\nbobbins gold B.2",
    """
      machine: 3 wheels, 2 bobbins on 1 track
      repeat: 6 steps, 12 mm of cord
      warning: 2 groups never interlace with each other
        group: 1 (red)
        group: 2 (gold)

      after 0 steps:
      1   2

      """,
  )
}

test "a whole plait isn't flagged at a slant" {
  expect_braid(
    "wheel A 3\nwheel B 3 on A 135\nswitch all=pass\nbobbins red A.1 B.2 B.3",
    """
      machine: 2 wheels, 3 bobbins on 1 track
      repeat: 6 steps, 12 mm of cord

      after 0 steps:
      1   3   2

      """,
  )
}

// A bobbin in W00.2 goes in a figure of eight around the two small wheels.
fn soutache_wheels() -> Text {
  var text = ""
  for row in 0..3 {
    for column in 0..6 {
      size = if (row, column) is (1, 1) | (1, 4) { 2 } else { 4 }
      text.add("wheel W{row}{column} {size} at {8 * column} {8 * row}\n")
    }
  }

  "{text}switch all=pass\n"
}

test "soutache holds together" {
  expect_braid(
    "{soutache_wheels()}bobbins crimson W00.2\nbobbins gold W11.1\nbobbins teal W14.1",
    """
      machine: 18 wheels, 3 bobbins on 3 tracks
      repeat: 24 steps, 48 mm of cord

      after 0 steps:
      1   2   3

      """,
  )
}

test "with only one of its cores, it's flagged" {
  expect_braid(
    "{soutache_wheels()}bobbins crimson W00.2\nbobbins gold W11.1",
    """
      machine: 18 wheels, 2 bobbins on 2 tracks
      repeat: 24 steps, 48 mm of cord
      warning: 2 groups never interlace with each other
        group: 1 (crimson)
        group: 2 (gold)

      after 0 steps:
      1   2

      """,
  )
}

// Its two strands twist, and then untwist.
const untwisting = """
  wheel A 4
  wheel B 4 at 0 8
  wheel C 4 at 8 0
  wheel D 4 at 8 8
  switch all=pass A-C=keep
  bobbins red B.3 B.1

  """

test "strands that twist and then untwist are flagged" {
  expect_braid(untwisting, """
    machine: 4 wheels, 2 bobbins on 1 track
    repeat: 16 steps, 32 mm of cord
    warning: 2 groups never interlace with each other
      group: 1 (red)
      group: 2 (red)

    after 0 steps:
    2   1

    """)
}

test "picture and settings go by the same groups" {
  expect run_tool("picture - -n 2", input: untwisting).stdout.contains(">warning: 2 groups")
  expect run_tool("settings - A-C", input: untwisting).stdout
    .contains("groups 2, bobbins 2, repeat 16: A-C=keep\n")
}

test "strands are flagged if one lies on top from the front, between two of the directions" {
  wheels = "wheel A 5\nwheel B 4 on A 130\nwheel C 5 on B 90\nwheel D 3 on C 50\n"
  expect_braid(
    "{wheels}switch all=pass\nbobbins red B.3 A.2",
    """
      machine: 4 wheels, 2 bobbins on 1 track
      repeat: 17 steps, 34 mm of cord
      warning: 2 groups never interlace with each other
        group: 1 (red)
        group: 2 (red)

      after 0 steps:
      2   1

      """,
  )
}

test "strands that braid nothing are flagged, though the diagram draws crossings" {
  file = "{six.cut_text("bobbins").0}bobbins red A.1 F.4 F.2"
  expect run_tool("braid -", input: file).stdout.contains("\u{2572}")

  expect_braid(file, """
    machine: 6 wheels, 3 bobbins on 1 track
    repeat: 24 steps, 48 mm of cord
    warning: 3 groups never interlace with each other
      group: 1 (red)
      group: 2 (red)
      group: 3 (red)

    after 0 steps:
    1   2   3

    """)
}

test "a group is combed for its own repeat, however long the machine's is" {
  others = """
    wheel E 63 at 200 0
    wheel F 3 at 0 100
    wheel G 3 on F 90
    switch F-G=pass
    bobbins navy E.1
    bobbins gold F.1 G.2 F.2
    """
  expect_braid(untwisting + others, """
    machine: 7 wheels, 6 bobbins on 3 tracks
    repeat: 1008 steps, 2016 mm of cord
    warning: 4 groups never interlace with each other
      group: 1 (red)
      group: 2 (red)
      group: 3 (navy)
      group: 4 (gold), 5 (gold), 6 (gold)

    after 0 steps:
    2   1   4   6   5   3

    """)
}

test "tracks lists the way that each bobbin goes, even if the setting collides" {
  expect run_tool("tracks - -s A-B=keep", input: "{plait}bobbins red B.1") == CommandResult {
    stdout: """
      wheel A: 3 notches, clockwise
      wheel B: 3 notches, counterclockwise
      switch A-B: keep
      track 1: A.1(1) A.2(3) A.3
      track 2: B.1(4) B.3 B.2(2)

      """,
  }
}

test "bobbins says where they are after any number of steps" {
  home = CommandResult { stdout: "1 (crimson) A.1\n2 (gold) B.2\n3 (teal) A.2\n" }
  expect run_tool("bobbins plait 0") == home
  expect run_tool("bobbins plait 600000000000000000000000000000") == home
  expect run_tool("bobbins plait 1").stdout == "1 (crimson) B.3\n2 (gold) B.1\n3 (teal) A.3\n"
  expect run_tool("bobbins plait -1").exit_code == 2
}

test "crossings lists one repeat, or the steps that are asked for" {
  expect run_tool("crossings plait").stdout.lines().size == 6
  expect run_tool("crossings plait -n 2").stdout == """
    step 1, lane 1: 3 (teal) goes left over 1 (crimson)
    step 2, lane 2: 1 (crimson) goes right over 2 (gold)

    """
  expect run_tool("crossings plait -n -1").exit_code == 2
}

test "without -n, a long repeat is shown for 48 steps, and its groups don't depend on -n" {
  file = "wheel A 7\nwheel B 9 at 30 0\nbobbins red A.1 A.3 B.1 B.4"
  report = run_tool("braid -", input: file).stdout
  expect report.contains("repeat: 63 steps") and report.contains("\nafter 48 steps:\n")
  expect run_tool("braid - -n 0", input: file).stdout.lines()[..5] == report.lines()[..5]
  expect run_tool("crossings -", input: file) == run_tool("crossings - -n 48", input: file)
}

test "picture shows each switch's setting in its color" {
  (setting, color) = each(("pass", "#48aa60"), ("keep", "#a8aeb4"))
  expect run_tool("picture plait -n 0 -s all={setting}").stdout.contains("r='15' fill='{color}'")
}

test "picture prints an SVG with the summary, the wheels and each yarn" {
  svg = run_tool("picture plait -n {each(0, 2)} -s all=keep").stdout
  expect svg.starts_with("<svg xmlns=") and svg.ends_with("</svg>\n")
  expect svg.contains(">repeat: 3 steps, 6 mm of cord<") and svg.contains(">warning: 2 groups")
  expect svg.contains(">A ↻<") and svg.contains(">B ↺<")
  for yarn in ["#dc143c", "#ffd700", "#008080"] { expect svg.contains("stroke='{yarn}'") }
  expect run_tool("picture - -n 1", input: "wheel A 2").exit_code == 0
  expect run_tool("picture plait -n 72057594037927936").exit_code == 2
}

test "a collision is rejected with nothing printed, even if it comes after the steps to show" {
  // The bobbins reach the mesh in the steps that are 3 modulo 9, and 2 modulo 7.
  command = each("braid - -n 0", "picture - -n 0", "crossings - -n 0", "bobbins - 0")
  expect run_tool(command, input: "wheel A 7\nwheel B 9 on A 90\nbobbins red B.1 A.1")
    == refusal(1, "rejected at step 30: bobbins 1 and 2 collide at switch A-B")
}

test "a collision exits with 1, and bad input with 2" {
  expect run_tool("braid -", input: "{plait}bobbins red B.1")
    == refusal(1, "rejected at step 1: bobbins 1 and 4 collide at switch A-B")
  expect run_tool("braid absent") == refusal(2, "\"absent\": no such file or folder")
  expect run_tool("braid -", input: "") == refusal(2, "the machine has no wheels")
  expect run_tool("braid -", input: "wheel A 4\nwheel B 4") == refusal(2, "wheels A and B overlap")
  expect run_tool("braid -", input: "wheel A 4\nbobbins red B.1")
    == refusal(2, "line 2: there's no wheel B")
  expect run_tool("braid -", input: "wheel A 5000000\nwheel B 2 on A 90")
    == refusal(2, "the wheels have more than 5,000,000 notches in all")
  expect run_tool("braid -", input: "wheel A 4000000000\nbobbins red A.1")
    == refusal(2, "line 1: a wheel has from 2 to 5,000,000 notches, not 4000000000")
  expect run_tool("braid plait --switch A-C=keep") == refusal(2, "--switch: there's no switch A-C")
}

test "every command refuses a machine of more than 5,000,000 notches" {
  command = each("bobbins - 0", "tracks -", "crossings - -n 0", "braid - -n 0", "picture - -n 0")
  expect run_tool(command, input: "wheel A 2500000\nwheel B 2500001 on A 90\nbobbins red A.1")
    == refusal(2, "the wheels have more than 5,000,000 notches in all")
}

test "a picture that's too long is refused, even if the setting collides" {
  expect run_tool("picture - -n 1000001", input: "{plait}bobbins red B.1")
    == refusal(2, "--steps must be 0 to 1000000 (see --help)")
  expect run_tool("picture maypole -n 1000000000")
    == refusal(2, "--steps must be 0 to 1000000 (see --help)")
  expect run_tool("picture maypole -n 625001{each("", " -s A-B=keep")}") == refusal(
    2,
    "with 16 bobbins, a picture has at most 625,000 steps, since steps times bobbins can't pass 10,000,000",
  )
}

test "a picture that's right on a limit isn't, so its collision is reported" {
  command = each("picture six -n 1000000 -s B-E=keep", "picture maypole -n 625000 -s A-B=keep")
  expect run_tool(command).exit_code == 1
}

// A wheel with a bobbin in every notch.
fn full_wheel(bobbins: Size) -> Text {
  "wheel A {bobbins}\nbobbins red {List.filled_by(bobbins, i => "A.{i + 1}").join(" ")}\n"
}

test "a picture of more than 10,000 bobbins is refused, even with no steps" {
  set_time_limit(120s)
  expect run_tool("picture - -n 0", input: full_wheel(10_001))
    == refusal(2, "a picture has at most 10,000 bobbins, not 10,001")
}

test "that comes before any collision or limit on its steps, and only in a picture" {
  set_time_limit(120s)
  colliding = "wheel B 10000 on A 90\nbobbins red B.1"
  expect run_tool("picture -{each("", " -n 1000000")}", input: full_wheel(10_000) + colliding)
    == refusal(2, "a picture has at most 10,000 bobbins, not 10,001")
  expect run_tool("picture -", input: full_wheel(9_999) + colliding).exit_code == 1
  expect run_tool("bobbins - 0", input: full_wheel(10_001)).exit_code == 0
}

test "the other commands can take more steps than a picture" {
  expect run_tool("crossings - -n 1000001", input: "wheel A 2") == CommandResult {}
  expect run_tool("braid - -n 1000001", input: "wheel A 2").exit_code == 0
}

test "a machine can have just 5,000,000 notches" {
  set_time_limit(120s)
  expect run_tool("bobbins - 5000007", input: "wheel A 5000000\nbobbins red A.1")
    == CommandResult { stdout: "1 (red) A.8\n" }
}

test "a comment doesn't have to be UTF-8" {
  file = concat(["// caf", [0xe9], "\n", plait])
  expect run_tool("braid latin1 -n 2", files: [("latin1", file)])
    == CommandResult { stdout: plait_drawing }
}

test "one -s can have several settings, which apply in order" {
  command = each("braid six", "picture six -n 1", "crossings six", "tracks six", "bobbins six 5")
  apart = run_tool("{command} -s A-D=keep -s B-E=keep -s C-F=keep")
  expect apart.exit_code == 0 and apart != run_tool(command)
  expect run_tool("{command} -s 'A-D=keep B-E=keep C-F=keep'") == apart
  expect run_tool("{command} -s ' A-B=keep  all=pass D-A=keep ' -s 'B-E=keep C-F=keep'") == apart
}

test "a -s with a bad setting among others, or with none, is refused" {
  expect run_tool("braid plait -s 'A-B=keep A-C=keep'")
    == refusal(2, "--switch: there's no switch A-C")
  expect run_tool("braid plait -s '{each("", " ")}'")
    == refusal(2, "--switch: expected a setting such as all=pass or A-B=keep")
}

test "load replaces a file's bobbins, and says which tracks stay empty" {
  file = """
    wheel A 4
    wheel B 4 at 24 0

    bobbins red A.1 // to be replaced
    wheel C 4 on A 90  // the middle
    wheel D 4 on C 90
    wheel E 3 at 0 20
    wheel F 4 at 20 20
    """
  expect run_tool("load - xx..", input: file) == CommandResult {
    stdout: """
      wheel A 4
      wheel B 4 at 24 0

      wheel C 4 on A 90  // the middle
      wheel D 4 on C 90
      wheel E 3 at 0 20
      wheel F 4 at 20 20
      bobbins crimson A.1 A.2
      bobbins ivory B.3 B.2
      bobbins teal C.3 C.2
      bobbins gold D.1 D.2
      // track 5 is empty
      bobbins crimson F.1 F.2

      """,
  }
}

test "load puts every -s on one line, and what it prints can be braided" {
  loaded =
    run_tool("load - x. -s 'B-A=keep \n all=keep ' -s all=pass", input: "{plait}bobbins red B.1")
  expect loaded.stdout.lines()[4..]
    == ["switch B-A=keep all=keep all=pass", "bobbins crimson A.1 B.2 A.2"]
  expect run_tool("braid - -n 2", input: loaded.stdout) == CommandResult { stdout: plait_drawing }
}

test "load exits with 1 if no track fits, or no shifts work" {
  expect run_tool("load - x.", input: square)
    == refusal(1, "the pattern collides, however it's shifted")
  expect run_tool("load plait x.x.")
    == refusal(1, "no track's length is a multiple of the pattern's")
}

test "load exits with 2 for a bad pattern, or a bad file" {
  text = each("", "..", "X.", "x .", "Auto", "x".repeat(25))
  expect run_tool("load plait '{text}'") == refusal(
    2,
    "expected auto or a pattern of 1 to 24 x's and dots with at least one x, not \"{text}\"",
  )
  expect run_tool("load - x.", input: "wheel A 4\nbobbins red B.1")
    == refusal(2, "line 2: there's no wheel B")
}

test "auto finds twelve strands for a setting that collides with the file's own" {
  expect run_tool("load - auto -s 'all=pass E-B=keep'", input: six) == CommandResult {
    stdout: six.cut_text("bobbins").0 + """
      switch all=pass E-B=keep
      bobbins crimson A.1 B.3 C.1 F.1 E.3 A.3
      bobbins ivory A.2 D.4 E.4 F.4 F.2 B.2

      """,
  }
}

test "auto takes the shortest on a tie, and goes up to 24 characters" {
  // Both x.. and x.... place one bobbin.
  expect run_tool("load - auto", input: "wheel A 5\nwheel B 3 on A 90").stdout.lines()[2..]
    == ["// track 1 is empty", "bobbins crimson B.1"]
  expect run_tool("load - auto", input: "wheel A 23\nwheel B 29 on A 90").stdout.lines()[2..]
    == ["bobbins crimson A.1", "// track 2 is empty"]
  expect run_tool("load - auto", input: "wheel A 29\nwheel B 31 on A 90")
    == refusal(1, "the pattern collides, however it's shifted")
}

// The file is printed whole, and then these lines.
fn expect_added(options: Str, file: Str, lines: [Str]) {
  expect run_tool("load - {options}", input: file)
    == CommandResult { stdout: "{file.trim_suffix("\n")}\n{lines.join("\n")}\n" }
}

test "--add fills the track that a first load left empty" {
  first_load = """
    switch A-D=keep B-E=keep E-F=keep
    bobbins crimson A.1
    // track 2 is empty

    """
  expect_added("auto --add", six.cut_text("bobbins").0 + first_load, [
    "// track 1 is already loaded",
    "bobbins ivory D.1",
  ])
}

test "--add keeps a stripe that was placed by hand" {
  file = """
    wheel A 3 at 0 40
    wheel B 3 on A 90
    bobbins navy A.1 A.2  // the stripe
    bobbins white B.2

    ring 4 C D E F
    wheel G 5 at 40 0
    switch all=pass
    """
  expect_added("x. -a", file, [
    "// track 1 is already loaded",
    "bobbins ivory C.1 D.4 E.3 F.2",
    "bobbins teal F.1 F.3 D.3 D.1",
    "// track 4 is empty",
  ])
}

test "--add goes by the tracks that -s makes" {
  file = "wheel A 4\nwheel B 4 on A 90\nwheel C 4 on B 90\nswitch all=pass\nbobbins navy A.2\n"
  expect_added("x... --add -s B-C=keep", file, [
    "switch B-C=keep",
    "// track 1 is already loaded",
    "bobbins ivory C.1",
  ])
}

test "with --add, auto counts only the bobbins that it adds" {
  file = """
    wheel A 8
    wheel B 8 at 20 0
    wheel C 8 at 40 0
    wheel D 3 at 0 20
    wheel E 3 on D 90
    wheel F 2 at 40 20
    bobbins red A.1 B.2 C.3 C.4

    """
  expect_added("auto --add", file, [
    "// track 1 is already loaded",
    "// track 2 is already loaded",
    "// track 3 is already loaded",
    "bobbins gold D.1",
    "bobbins crimson E.3",
    "// track 6 is empty",
  ])
}

test "the colors skip a turn for each loaded track, even one that's listed later" {
  (count, color) = each((1, "ivory"), (2, "teal"), (4, "crimson"))
  loaded = List.filled_by(count, i => i + 2)
  wheels = loaded.map(n => "wheel W{n} 2 at {10 * n} 0\nbobbins red W{n}.1 W{n}.2\n")
  lines = ["bobbins {color} A.1"] + loaded.map(n => "// track {n} is already loaded")
  expect_added("x. -a", "wheel A 2\n{wheels.join("")}", lines.map(line => line[..]))
}

test "--add loads a file with no bobbins as ever" {
  expect_added("x. --add", "ring 4 A B C D\nswitch all=pass\n", [
    "bobbins crimson A.1 B.4 C.3 D.2",
    "bobbins ivory D.1 D.3 B.3 B.1",
  ])
}

test "--add exits with 1 if the pattern fits no empty track, or there is none" {
  expect run_tool(
    "load - x. --add",
    input: each(plait, "wheel A 4\nwheel B 5 at 20 0\nbobbins red A.1\n"),
  ) == refusal(1, "the pattern fits no empty track")
  expect run_tool("load plait auto -a") == refusal(1, "the pattern fits no empty track")
}

// A.1 and B.1 reach the switch together, and so do A.2 and B.4.
const two_wheels = "wheel A 4\nwheel B 4 on A 90\n"

test "--add shifts even the first track clear of the file's bobbins" {
  expect_added("x... -a", "{two_wheels}bobbins red B.1 B.4", [
    "bobbins ivory A.3",
    "// track 2 is already loaded",
  ])
}

test "--add refuses a pattern that can't miss the file's bobbins, and auto passes over it" {
  file = "{two_wheels}bobbins red B.1 B.4\n"
  expect run_tool("load - x. -a", input: file)
    == refusal(1, "the pattern collides, however it's shifted")
  expect run_tool("load - auto -a", input: file) == run_tool("load - x... -a", input: file)
}

test "--add rejects a file whose own bobbins collide, whether or not the pattern fits" {
  file = "wheel A 7\nwheel B 9 on A 90\nbobbins red B.1 A.1\n{each("", "wheel C 4 at 0 40")}"
  expect run_tool("load - x. -a", input: file) == refusal(
    1,
    "rejected at step 30: bobbins 1 and 2 collide at switch A-B, even without the pattern",
  )
}

// A machine's wheels and switches, among these lines. They end in LF or CR LF, or the last may not.
fn untidy_file(edit rng: random.Rng, plan: Plan, bobbin_lines: [Text]) -> Text {
  layout = plan.layout
  wheels = wheel_lines(layout.wheels.map(wheel => wheel.disc))
  var lines: List<Text> = wheels.lines().map(line => copy line)
  for index, mesh in layout.meshes {
    lines.push("switch {layout.switch_name(mesh.meeting)}={plan.switches[index].name}")
  }

  for line in bobbin_lines { lines.insert(rng.below(lines.size + 1), line) }
  (start, end) = (["", "\u{feff}"][rng.below(2)], ["", "\n", "\r", "\n\n", " // end"][rng.below(5)])
  start + lines.join(["\n", "\r\n"][rng.below(2)]) + end
}

const some_patterns: List<Text> = ["auto", "auto", "x", "x.", "x..", "x...", "xx.."]

test "with --add, any file's bobbins keep their numbers, colors and notches, and none collide" (
  seed: u64,
) {
  var rng = random.new(seed)
  machine = varied_machine(seed, 6)
  (plan, gone) = (machine.plan, rng.below(machine.tracks.cycles.size))
  starts = plan.starts.filter(start => machine.tracks.seats[start].track != gone)
  bobbin_lines = starts.map(start => "bobbins #00{start % 10} {plan.layout.notch_name(start)}")
  file = untidy_file(edit rng, plan, bobbin_lines)
  text = some_patterns[rng.below(some_patterns.size)]
  added = run_tool("load - {text} --add", input: file)
  if added.exit_code == 1 {
    expect added.stdout == "" and added.stderr.contains("pattern")
    return
  }

  before = run_tool("bobbins - 0", input: file)
  after = run_tool("bobbins - 0", input: added.stdout)
  expect before.exit_code == 0 and after.exit_code == 0 and added.stdout.starts_with(file)
  expect after.stdout.starts_with(before.stdout) and after.stdout.size > before.stdout.size
}

test "on any file with no bobbins, --add changes nothing, even in a refusal" (seed: u64) {
  var rng = random.new(seed)
  file = untidy_file(edit rng, varied_machine(seed, 6).plan, [])
  command =
    "load - {some_patterns[rng.below(some_patterns.size)]}{["", " -s all=keep"][rng.below(2)]}"
  expect run_tool("{command} --add", input: file) == run_tool(command, input: file)
}

test "only load takes --add" {
  command = each("settings plait", "settings plait -l auto", "braid plait")
  expect run_tool("{command} {each("-a", "--add")}").exit_code == 2
}

test "settings lists those that run, with the fewest groups first" {
  expect run_tool("settings -{each("", " all", " B-E all")}", input: six)
    == CommandResult { stdout: six_survey }
  expect run_tool("settings plait") == CommandResult {
    stdout: """
      tried 2, run 2, one cord 1
      groups 1, bobbins 3, repeat 6: A-B=pass
      groups 2, bobbins 3, repeat 3: A-B=keep

      """,
  }
}

test "settings varies each named switch once, and leaves the others as they're set" {
  expect run_tool("settings - F-E A-B E-F -s 'D-E=keep A-B=keep'", input: six) == CommandResult {
    stdout: """
      tried 4, run 3, one cord 1
      groups 1, bobbins 8, repeat 24: A-B=pass E-F=keep
      groups 5, bobbins 8, repeat 8: A-B=keep E-F=pass
      groups 8, bobbins 8, repeat 16: A-B=keep E-F=keep

      """,
  }
}

test "a survey can have no switches, or no setting that runs, and has no commas" {
  expect run_tool("settings -", input: "wheel A 1000\nbobbins red A.1")
    == CommandResult { stdout: "tried 1, run 1, one cord 1\ngroups 1, bobbins 1, repeat 1000:\n" }

  expect run_tool("settings -", input: "{square}bobbins red A.2 B.4")
    == CommandResult { stdout: "tried 4096, run 0, one cord 0\n" }
}

test "settings refuses an unknown switch, too many, or a machine with no bobbins" {
  name = each("A-C", "A", "A-B=keep")
  expect run_tool("settings plait A-B {name}") == refusal(2, "there's no switch {name}")
  ring = "ring 4 {List.filled_by(22, i => "W{i}").join(" ")}\nbobbins red W0.1\n"
  expect run_tool("settings -", input: ring)
    == refusal(2, "a survey varies at most 20 switches, not 22")
  expect run_tool("settings - {List.filled_by(21, i => "W{i}-W{i + 1}").join(" ")}", input: ring)
    == refusal(2, "a survey varies at most 20 switches, not 21")
  expect run_tool("settings -{" W0-W1".repeat(21)}", input: ring).stdout.starts_with("tried 2, ")
  expect run_tool("settings -", input: "ring 4 A B C D\nswitch all=pass\n")
    == refusal(2, "the machine has no bobbins, so place some or add -l auto")
}

test "settings -l loads each setting afresh, whether or not the file has bobbins" {
  expect run_tool("settings - -l auto", input: each(flat, flat.cut_text("bobbins").0))
    == CommandResult {
      stdout: """
        tried 8, run 8, one cord 5
        groups 1, bobbins 9, repeat 18: A-B=pass B-C=pass C-D=pass
        groups 1, bobbins 3, repeat 9: A-B=pass B-C=keep C-D=keep
        groups 1, bobbins 3, repeat 9: A-B=keep B-C=keep C-D=pass
        groups 1, bobbins 1, repeat 5: A-B=pass B-C=pass C-D=keep
        groups 1, bobbins 1, repeat 5: A-B=keep B-C=pass C-D=pass
        groups 2, bobbins 6, repeat 9: A-B=pass B-C=keep C-D=pass
        groups 2, bobbins 4, repeat 4: A-B=keep B-C=keep C-D=keep
        groups 2, bobbins 2, repeat 5: A-B=keep B-C=pass C-D=keep

        """,
    }
}

test "a setting that can't be loaded doesn't run, but a bad pattern is refused" {
  command = "settings - E-B A-D C-F B-E --load x.. -s 'D-E=keep E-F=keep'"
  expect run_tool(command, input: six) == CommandResult {
    stdout: """
      tried 8, run 2, one cord 2
      groups 1, bobbins 8, repeat 24: A-D=pass B-E=pass C-F=pass
      groups 1, bobbins 4, repeat 12: A-D=keep B-E=keep C-F=keep

      """,
  }

  text = each("", "..")
  expect run_tool("settings plait -l '{text}'") == run_tool("load plait '{text}'")
}

// The line that a survey should have for these settings, going by what `load` and `braid` print.
data Line { groups: Int, bobbins: Int, text: Text }

fn line_for(file: Str, settings: Str, pattern_text: Str?) -> Line? {
  var command = "braid - -n 0 -s '{settings}'", input: Text = file
  if pattern_text is some(text) {
    loaded = run_tool("load - {text} -s '{settings}'", input: file)
    if loaded.exit_code == 1 { return none }
    (command, input) = ("braid - -n 0", loaded.stdout)
  }

  braided = run_tool(command, input: input)
  if braided.exit_code == 1 and pattern_text is none { return none }
  expect braided.exit_code == 0
  words = braided.stdout.words().list()
  groups = max(1, words.count(word => word == "group:"))
  bobbins = words[3].to_int() else panic("the first line counts the bobbins")
  repeat = words[(words.find("repeat:") else panic("the second line has it")) + 1]
  Line {
    groups,
    bobbins,
    text: "groups {groups}, bobbins {bobbins}, repeat {repeat}: {settings}\n",
  }
}

test "a survey of any machine says what load and braid say of each setting" (seed: u64) {
  var rng = random.new(seed)
  plan = varied_machine(seed, 6).plan
  layout = plan.layout
  names = layout.meshes.map(mesh => layout.switch_name(mesh.meeting))
  if names.is_empty() or plan.starts.is_empty() { return }
  var file = wheel_lines(layout.wheels.map(wheel => wheel.disc))
  for index, name in names { file.add("switch {name}={plan.switches[index].name}\n") }
  file.add("bobbins red {plan.starts.map(start => layout.notch_name(start)).join(" ")}\n")
  named = rng.sample(names, min(1 + rng.below(3), names.size))
  pattern_text: Str? = if rng.below(2) == 0 {
    none
  } else {
    ["auto", "x.", "x..", "xx.."][rng.below(4)]
  }

  var settings: List<Text> = [""]
  for name in names.filter(name => named.has(name)) {
    settings = settings.flat_map(start => ["pass", "keep"].map(value => "{start} {name}={value}"))
  }

  lines = settings.filter_map(setting => line_for(file, setting.trim(), pattern_text))
  cords = lines.count(line => line.groups == 1)
  sorted = lines.sorted_by(line => -line.bobbins).sorted_by(line => line.groups)
  option = if pattern_text is some(text) { " -l {text}" } else { "" }
  expect run_tool("settings - {named.join(" ")}{option}", input: file).stdout
    == "tried {settings.size}, run {lines.size}, one cord {cords}\n{sorted.map(line => line.text).join("")}"
}
