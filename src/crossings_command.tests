// Runs the `crossings` command.
import server/scenarios { CommandResult }
import ./main { run_tool }
import ./samples { plait }

with scenarios

test "crossings lists one repeat, or the steps that are asked for" {
  expect run_tool("crossings plait").stdout.lines().size == 6
  expect run_tool("crossings plait -n 2").stdout == """
    step 1, lane 1: 3 (teal) goes left over 1 (crimson)
    step 2, lane 2: 1 (crimson) goes right over 2 (gold)

    """
  expect run_tool("crossings plait -n -1").exit_code == 2
}

test "crossings goes on past the repeat, whatever the take-up" {
  expect run_tool("crossings - -n 11", input: "{plait}takeup 5\n") == CommandResult {
    stdout: """
      step 1, lane 1: 3 (teal) goes left over 1 (crimson)
      step 2, lane 2: 1 (crimson) goes right over 2 (gold)
      step 3, lane 1: 2 (gold) goes left over 3 (teal)
      step 4, lane 2: 3 (teal) goes right over 1 (crimson)
      step 5, lane 1: 1 (crimson) goes left over 2 (gold)
      step 6, lane 2: 2 (gold) goes right over 3 (teal)
      step 7, lane 1: 3 (teal) goes left over 1 (crimson)
      step 8, lane 2: 1 (crimson) goes right over 2 (gold)
      step 9, lane 1: 2 (gold) goes left over 3 (teal)
      step 10, lane 2: 3 (teal) goes right over 1 (crimson)
      step 11, lane 1: 1 (crimson) goes left over 2 (gold)

      """,
  }
}
