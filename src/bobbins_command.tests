// Runs the `bobbins` command.
import server/scenarios { CommandResult }
import ./main { run_tool }

with scenarios

test "bobbins says where they are after any number of steps" {
  home = CommandResult { stdout: "1 (crimson) A.1\n2 (gold) B.2\n3 (teal) A.2\n" }
  expect run_tool("bobbins plait 0") == home
  expect run_tool("bobbins plait 600000000000000000000000000000") == home
  expect run_tool("bobbins plait 1").stdout == "1 (crimson) B.3\n2 (gold) B.1\n3 (teal) A.3\n"
  expect run_tool("bobbins plait -1").exit_code == 2
}
