// Runs the `crossings` command.
import server/scenarios
import ./main { run_tool }

with scenarios

test "crossings lists one repeat, or the steps that are asked for" {
  expect run_tool("crossings plait").stdout.lines().size == 6
  expect run_tool("crossings plait -n 2").stdout == """
    step 1, lane 1: 3 (teal) goes left over 1 (crimson)
    step 2, lane 2: 1 (crimson) goes right over 2 (gold)

    """
  expect run_tool("crossings plait -n -1").exit_code == 2
}
