// Runs the `braid` command.
import server/scenarios { CommandResult }
import ./main { plait_drawing, run_tool }
import ./samples { plait, six, untwisting }

const repeat_drawing: Str = embed "../test/expected/plait_repeat.txt"

with scenarios

test "braid reports the repeat" {
  expect run_tool("braid maypole").stdout
    .starts_with("machine: 8 wheels, 16 bobbins on 2 tracks\nrepeat: 16 steps, 32 mm of cord\n")
}

test "braid draws the strand on top without a gap" {
  expect run_tool("braid plait -n 2") == CommandResult { stdout: plait_drawing }
}

test "without -n, braid draws one repeat, whose length goes by the take-up" {
  expect run_tool("braid -", input: "{plait}takeup 5\n") == CommandResult { stdout: repeat_drawing }
}

test "braid flags groups that never interlace" {
  expect not run_tool("braid plait").stdout.contains("warning")
  expect run_tool("braid plait -s all=keep").stdout.lines()[2..5] == [
    "warning: 2 groups never interlace with each other",
    "  group: 1 (crimson), 3 (teal)",
    "  group: 2 (gold)",
  ]
}

fn expect_braid(file: Str, stdout: Text) {
  expect run_tool("braid - -n 0", input: file) == CommandResult { stdout }
}

test "two strands of a plait are flagged, whichever way it faces" {
  expect_braid(
    "wheel A 3\nwheel B 3 on A {each(90, 135)}\nswitch all=pass\nbobbins red A.1 A.2",
    """
      machine: 2 wheels, 2 bobbins on 1 track
      repeat: 6 steps, 12 mm of cord
      warning: 2 groups never interlace with each other
        group: 1 (red)
        group: 2 (red)

      after 0 steps:
      1   2

      """,
  )
}

test "two strands of a plait are flagged if it's at a slant to the first switch" {
  wheels = "wheel A 3\nwheel B 3 on A 90\nwheel C 3 on B 135\n"
  expect_braid(
    "{wheels}switch B-C=pass\nbobbins red B.1\nbobbins gold B.2",
    """
      machine: 3 wheels, 2 bobbins on 1 track
      repeat: 6 steps, 12 mm of cord
      warning: 2 groups never interlace with each other
        group: 1 (red)
        group: 2 (gold)

      after 0 steps:
      1   2

      """,
  )
}

test "a whole plait isn't flagged at a slant" {
  expect_braid(
    "wheel A 3\nwheel B 3 on A 135\nswitch all=pass\nbobbins red A.1 B.2 B.3",
    """
      machine: 2 wheels, 3 bobbins on 1 track
      repeat: 6 steps, 12 mm of cord

      after 0 steps:
      1   3   2

      """,
  )
}

// A bobbin in W00.2 goes in a figure of eight around the two small wheels.
fn soutache_wheels() -> Text {
  var text = ""
  for row in 0..3 {
    for column in 0..6 {
      size = if (row, column) is (1, 1) | (1, 4) { 2 } else { 4 }
      text.add("wheel W{row}{column} {size} at {8 * column} {8 * row}\n")
    }
  }

  "{text}switch all=pass\n"
}

test "soutache holds together" {
  expect_braid(
    "{soutache_wheels()}bobbins crimson W00.2\nbobbins gold W11.1\nbobbins teal W14.1",
    """
      machine: 18 wheels, 3 bobbins on 3 tracks
      repeat: 24 steps, 48 mm of cord

      after 0 steps:
      1   2   3

      """,
  )
}

test "a soutache with only one of its cores is flagged" {
  expect_braid(
    "{soutache_wheels()}bobbins crimson W00.2\nbobbins gold W11.1",
    """
      machine: 18 wheels, 2 bobbins on 2 tracks
      repeat: 24 steps, 48 mm of cord
      warning: 2 groups never interlace with each other
        group: 1 (crimson)
        group: 2 (gold)

      after 0 steps:
      1   2

      """,
  )
}

test "strands that twist and then untwist are flagged" {
  expect_braid(untwisting, """
    machine: 4 wheels, 2 bobbins on 1 track
    repeat: 16 steps, 32 mm of cord
    warning: 2 groups never interlace with each other
      group: 1 (red)
      group: 2 (red)

    after 0 steps:
    2   1

    """)
}

test "strands are flagged if one lies on top from the front, between two of the directions" {
  wheels = "wheel A 5\nwheel B 4 on A 130\nwheel C 5 on B 90\nwheel D 3 on C 50\n"
  expect_braid(
    "{wheels}switch all=pass\nbobbins red B.3 A.2",
    """
      machine: 4 wheels, 2 bobbins on 1 track
      repeat: 17 steps, 34 mm of cord
      warning: 2 groups never interlace with each other
        group: 1 (red)
        group: 2 (red)

      after 0 steps:
      2   1

      """,
  )
}

test "strands that braid nothing are flagged, though the diagram draws crossings" {
  file = "{six.cut_text("bobbins").0}bobbins red A.1 F.4 F.2"
  expect run_tool("braid -", input: file).stdout.contains("\u{2572}")

  expect_braid(file, """
    machine: 6 wheels, 3 bobbins on 1 track
    repeat: 24 steps, 48 mm of cord
    warning: 3 groups never interlace with each other
      group: 1 (red)
      group: 2 (red)
      group: 3 (red)

    after 0 steps:
    1   2   3

    """)
}

test "a group is combed for its own repeat, however long the machine's is" {
  others = """
    wheel E 63 at 200 0
    wheel F 3 at 0 100
    wheel G 3 on F 90
    switch F-G=pass
    bobbins navy E.1
    bobbins gold F.1 G.2 F.2
    """
  expect_braid(untwisting + others, """
    machine: 7 wheels, 6 bobbins on 3 tracks
    repeat: 1008 steps, 2016 mm of cord
    warning: 4 groups never interlace with each other
      group: 1 (red)
      group: 2 (red)
      group: 3 (navy)
      group: 4 (gold), 5 (gold), 6 (gold)

    after 0 steps:
    2   1   4   6   5   3

    """)
}
