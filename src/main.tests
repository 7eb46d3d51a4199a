// Runs the real main on a simulated machine. The tests here are of what the commands share. Each
// command has its own too, such as braid_command.tests.
import server/scenarios { CommandResult, run_command }
import ./samples { maypole, plait, six }

pub const plait_drawing: Str = embed "../test/expected/plait.txt"

with scenarios

// Runs one command, on a disk that has three of the samples and any other files that are given.
pub fn run_tool(arguments: Str, input: [u8] = [], files: [(Str, [u8])] = []) -> CommandResult {
  var outcome = CommandResult {}
  samples: List<(Str, [u8])> = [("maypole", maypole), ("plait", plait), ("six", six)]
  scenarios.run(main, autostart: false, files: samples + files, () => {
    outcome = run_command(arguments, input)
  })

  outcome
}

pub fn refusal(exit_code: u8, message: Str) -> CommandResult {
  CommandResult { exit_code, stderr: "maypole: {message}\n" }
}

test "without -n, a long repeat is shown for 48 steps, and its groups don't depend on -n" {
  file = "wheel A 7\nwheel B 9 at 30 0\nbobbins red A.1 A.3 B.1 B.4"
  report = run_tool("braid -", input: file).stdout
  expect report.contains("repeat: 63 steps") and report.contains("\nafter 48 steps:\n")
  expect run_tool("braid - -n 0", input: file).stdout.lines()[..5] == report.lines()[..5]
  expect run_tool("crossings -", input: file) == run_tool("crossings - -n 48", input: file)
}

test "a collision is rejected with nothing printed, even if it comes after the steps to show" {
  // The bobbins reach the mesh in the steps that are 3 modulo 9, and 2 modulo 7.
  command = each("braid - -n 0", "picture - -n 0", "crossings - -n 0", "bobbins - 0")
  expect run_tool(command, input: "wheel A 7\nwheel B 9 on A 90\nbobbins red B.1 A.1")
    == refusal(1, "rejected at step 30: bobbins 1 and 2 collide at switch A-B")
}

test "a collision is rejected at its own step, even past the 48 that are shown by default" {
  file = "wheel A 11\nwheel B 13 on A 90\nbobbins red A.1\nbobbins gold B.1\n"
  collision = "rejected at step 69: bobbins 1 and 2 collide at switch A-B"
  expect run_tool("braid - -n 2", input: file) == refusal(1, collision)
  expect run_tool("load - x. --add", input: "{file}wheel C 4 at 0 40\n")
    == refusal(1, "{collision}, even without the pattern")
}

test "a collision exits with 1, and bad input with 2" {
  expect run_tool("braid -", input: "{plait}bobbins red B.1")
    == refusal(1, "rejected at step 1: bobbins 1 and 4 collide at switch A-B")
  expect run_tool("braid absent") == refusal(2, "\"absent\": no such file or folder")
  expect run_tool("braid -", input: "") == refusal(2, "the machine has no wheels")
  expect run_tool("braid -", input: "wheel A 4\nwheel B 4") == refusal(2, "wheels A and B overlap")
  expect run_tool("braid -", input: "wheel A 4\nbobbins red B.1")
    == refusal(2, "line 2: there's no wheel B")
  expect run_tool("braid -", input: "wheel A 5000000\nwheel B 2 on A 90")
    == refusal(2, "the wheels have more than 5,000,000 notches in all")
  expect run_tool("braid -", input: "wheel A 4000000000\nbobbins red A.1")
    == refusal(2, "line 1: a wheel has from 2 to 5,000,000 notches, not 4000000000")
  expect run_tool("braid plait --switch A-C=keep") == refusal(2, "--switch: there's no switch A-C")
}

test "every command refuses a machine of more than 5,000,000 notches" {
  command = each("bobbins - 0", "tracks -", "crossings - -n 0", "braid - -n 0", "picture - -n 0")
  expect run_tool(command, input: "wheel A 2500000\nwheel B 2500001 on A 90\nbobbins red A.1")
    == refusal(2, "the wheels have more than 5,000,000 notches in all")
}

test "a machine can have just 5,000,000 notches" {
  set_time_limit(120s)
  expect run_tool("bobbins - 5000007", input: "wheel A 5000000\nbobbins red A.1")
    == CommandResult { stdout: "1 (red) A.8\n" }
}

test "a comment doesn't have to be UTF-8" {
  file = concat(["// caf", [0xe9], "\n", plait])
  expect run_tool("braid latin1 -n 2", files: [("latin1", file)])
    == CommandResult { stdout: plait_drawing }
}

test "one -s can have several settings, which apply in order" {
  command = each("braid six", "picture six -n 1", "crossings six", "tracks six", "bobbins six 5")
  apart = run_tool("{command} -s A-D=keep -s B-E=keep -s C-F=keep")
  expect apart.exit_code == 0 and apart != run_tool(command)
  expect run_tool("{command} -s 'A-D=keep B-E=keep C-F=keep'") == apart
  expect run_tool("{command} -s ' A-B=keep  all=pass D-A=keep ' -s 'B-E=keep C-F=keep'") == apart
}

test "a -s with a bad setting among others, or with none, is refused" {
  expect run_tool("braid plait -s 'A-B=keep A-C=keep'")
    == refusal(2, "--switch: there's no switch A-C")
  expect run_tool("braid plait -s '{each("", " ")}'")
    == refusal(2, "--switch: expected a setting such as all=pass or A-B=keep")
}

test "only load takes --add" {
  command = each("settings plait", "settings plait -l auto", "braid plait")
  expect run_tool("{command} {each("-a", "--add")}").exit_code == 2
}
