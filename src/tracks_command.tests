// Runs the `tracks` command.
import server/scenarios { CommandResult }
import ./main { run_tool }
import ./samples { plait }

with scenarios

test "tracks lists the way that each bobbin goes, even if the setting collides" {
  expect run_tool("tracks - -s A-B=keep", input: "{plait}bobbins red B.1") == CommandResult {
    stdout: """
      wheel A: 3 notches, clockwise
      wheel B: 3 notches, counterclockwise
      switch A-B: keep
      track 1: A.1(1) A.2(3) A.3
      track 2: B.1(4) B.3 B.2(2)

      """,
  }
}
