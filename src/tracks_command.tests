// Runs the `tracks` command.
import server/scenarios { CommandResult }
import ./main { refusal, run_tool }
import ./samples { plait, six }

with scenarios

test "tracks lists the way that each bobbin goes, even if the setting collides" {
  expect run_tool("tracks - -s A-B=keep", input: "{plait}bobbins red B.1") == CommandResult {
    stdout: """
      wheel A: 3 notches, clockwise
      wheel B: 3 notches, counterclockwise
      switch A-B: keep
      track 1: A.1(1) A.2(3) A.3
      track 2: B.1(4) B.3 B.2(2)

      """,
  }
}

test "tracks lists a grid's switches by their first wheels, with -s on top of the file's" {
  expect run_tool("tracks - -s B-E=keep", input: six) == CommandResult {
    stdout: """
      wheel A: 4 notches, clockwise
      wheel B: 4 notches, counterclockwise
      wheel C: 4 notches, clockwise
      wheel D: 4 notches, counterclockwise
      wheel E: 4 notches, clockwise
      wheel F: 4 notches, counterclockwise
      switch A-B: pass
      switch A-D: pass
      switch B-C: pass
      switch B-E: keep
      switch C-F: pass
      switch D-E: pass
      switch E-F: pass
      track 1: A.1 B.4 B.3 C.4(7) C.1(5) C.2(6) F.1(8) E.2 E.3 D.2(2) A.3(1) A.4
      track 2: A.2 D.1 D.4(4) D.3(3) E.4 E.1 F.4 F.3 F.2 C.3 B.2 B.1

      """,
  }
}

test "tracks refuses wheels that jam" {
  expect run_tool("tracks -", input: "ring 8 A B C\n")
    == refusal(2, "wheels B and C jam, since they close a loop of an odd number of wheels")
}
