// These tests run the real main on a simulated machine.
import server/scenarios { CommandResult, run_command }

const plait: Str = embed "../machines/plait.txt"
const maypole: Str = embed "../machines/maypole.txt"
const plait_drawing: Str = embed "../test/expected/plait.txt"

fn with_tool(scene: fn()) {
  scenarios.run(main, autostart: false, files: [("plait", plait), ("maypole", maypole)], scene)
}

fn refusal(exit_code: u8, message: Str) -> CommandResult {
  CommandResult { exit_code, stderr: "maypole: {message}\n" }
}

test "braid reports the repeat" with scenarios {
  with_tool(() => {
    expect run_command("braid maypole").stdout
      .starts_with("machine: 8 wheels, 16 bobbins on 2 tracks\nrepeat: 16 steps, 32 mm of cord\n")
  })
}

test "braid draws the strand on top without a gap" with scenarios {
  with_tool(() => {
    expect run_command("braid plait -n 2") == CommandResult { stdout: plait_drawing }
  })
}

test "braid flags groups that never interlace" with scenarios {
  with_tool(() => {
    expect not run_command("braid plait").stdout.contains("warning")
    expect run_command("braid plait -s all=keep").stdout.lines()[2..5] == [
      "warning: 2 groups never interlace with each other",
      "  group: 1 (crimson), 3 (teal)",
      "  group: 2 (gold)",
    ]
  })
}

test "tracks lists the way that each bobbin goes, even if the setting collides" with scenarios {
  with_tool(() => {
    expect run_command("tracks - -s A-B=keep", input: "{plait}bobbins red B.1") == CommandResult {
      stdout: """
        wheel A: 3 notches, clockwise
        wheel B: 3 notches, counterclockwise
        switch A-B: keep
        track 1: A.1(1) A.2(3) A.3
        track 2: B.1(4) B.3 B.2(2)

        """,
    }
  })
}

test "bobbins says where they are after any number of steps" with scenarios {
  with_tool(() => {
    home = CommandResult { stdout: "1 (crimson) A.1\n2 (gold) B.2\n3 (teal) A.2\n" }
    expect run_command("bobbins plait 0") == home
    expect run_command("bobbins plait 600000000000000000000000000000") == home
    expect run_command("bobbins plait 1").stdout == "1 (crimson) B.3\n2 (gold) B.1\n3 (teal) A.3\n"
    expect run_command("bobbins plait -1").exit_code == 2
  })
}

test "crossings lists one repeat, or the steps that are asked for" with scenarios {
  with_tool(() => {
    expect run_command("crossings plait").stdout.lines().size == 6
    expect run_command("crossings plait -n 2").stdout == """
      step 1, lane 1: 3 (teal) goes left over 1 (crimson)
      step 2, lane 2: 1 (crimson) goes right over 2 (gold)

      """
    expect run_command("crossings plait -n -1").exit_code == 2
  })
}

test "picture prints an SVG with the summary, the wheels and each yarn" with scenarios {
  with_tool(() => {
    svg = run_command("picture plait -n {each(0, 2)} -s all=keep").stdout
    expect svg.starts_with("<svg xmlns=") and svg.ends_with("</svg>\n")
    expect svg.contains(">repeat: 3 steps, 6 mm of cord<") and svg.contains(">warning: 2 groups")
    expect svg.contains(">A ↻<") and svg.contains(">B ↺<")
    for yarn in ["#dc143c", "#ffd700", "#008080"] { expect svg.contains("stroke='{yarn}'") }
    expect run_command("picture - -n 1", input: "wheel A 2").exit_code == 0
    expect run_command("picture plait -n 72057594037927936").exit_code == 2
  })
}

test "a collision exits with 1, and bad input with 2" with scenarios {
  with_tool(() => {
    expect run_command("braid -", input: "{plait}bobbins red B.1")
      == refusal(1, "rejected at step 1: bobbins 1 and 4 collide at switch A-B")
    expect run_command("braid absent") == refusal(2, "\"absent\": no such file or folder")
    expect run_command("braid -", input: "") == refusal(2, "the machine has no wheels")
    expect run_command("braid -", input: "wheel A 4\nwheel B 4")
      == refusal(2, "wheels A and B overlap")
    expect run_command("braid -", input: "wheel A 4\nbobbins red B.1")
      == refusal(2, "line 2: there's no wheel B")
    expect run_command("braid plait --switch A-C=keep")
      == refusal(2, "--switch: there's no switch A-C")
  })
}
