// Runs the `settings` command.
import random
import server/scenarios { CommandResult }
import ./main { refusal, run_tool }
import ./samples { flat, six, square, untwisting }
import ./shapes { wheel_lines }
import ./test_machines { varied_machine }

with scenarios

const six_survey: Str = embed "../test/expected/six.txt"

test "settings lists those that run, with the fewest groups first" {
  expect run_tool("settings -{each("", " all", " B-E all")}", input: six)
    == CommandResult { stdout: six_survey }
  expect run_tool("settings plait") == CommandResult {
    stdout: """
      tried 2, run 2, one cord 1
      groups 1, bobbins 3, repeat 6: A-B=pass
      groups 2, bobbins 3, repeat 3: A-B=keep

      """,
  }
}

test "settings varies each named switch once, and leaves the others as they're set" {
  expect run_tool("settings - F-E A-B E-F -s 'D-E=keep A-B=keep'", input: six) == CommandResult {
    stdout: """
      tried 4, run 3, one cord 1
      groups 1, bobbins 8, repeat 24: A-B=pass E-F=keep
      groups 5, bobbins 8, repeat 8: A-B=keep E-F=pass
      groups 8, bobbins 8, repeat 16: A-B=keep E-F=keep

      """,
  }
}

test "a survey parts strands that twist and then untwist, as braid does" {
  expect run_tool("settings - A-C", input: untwisting).stdout
    .contains("groups 2, bobbins 2, repeat 16: A-C=keep\n")
}

test "a survey can have no switches, or no setting that runs, and has no commas" {
  expect run_tool("settings -", input: "wheel A 1000\nbobbins red A.1")
    == CommandResult { stdout: "tried 1, run 1, one cord 1\ngroups 1, bobbins 1, repeat 1000:\n" }

  expect run_tool("settings -", input: "{square}bobbins red A.2 B.4")
    == CommandResult { stdout: "tried 4096, run 0, one cord 0\n" }
}

test "settings refuses an unknown switch, too many, or a machine with no bobbins" {
  name = each("A-C", "A", "A-B=keep")
  expect run_tool("settings plait A-B {name}") == refusal(2, "there's no switch {name}")
  ring = "ring 4 {List.filled_by(22, i => "W{i}").join(" ")}\nbobbins red W0.1\n"
  expect run_tool("settings -", input: ring)
    == refusal(2, "a survey varies at most 20 switches, not 22")
  expect run_tool("settings - {List.filled_by(21, i => "W{i}-W{i + 1}").join(" ")}", input: ring)
    == refusal(2, "a survey varies at most 20 switches, not 21")
  expect run_tool("settings -{" W0-W1".repeat(21)}", input: ring).stdout.starts_with("tried 2, ")
  expect run_tool("settings -", input: "ring 4 A B C D\nswitch all=pass\n")
    == refusal(2, "the machine has no bobbins, so place some or add -l auto")
}

test "settings -l loads each setting afresh, whether or not the file has bobbins" {
  expect run_tool("settings - -l auto", input: each(flat, flat.cut_text("bobbins").0))
    == CommandResult {
      stdout: """
        tried 8, run 8, one cord 5
        groups 1, bobbins 9, repeat 18: A-B=pass B-C=pass C-D=pass
        groups 1, bobbins 3, repeat 9: A-B=pass B-C=keep C-D=keep
        groups 1, bobbins 3, repeat 9: A-B=keep B-C=keep C-D=pass
        groups 1, bobbins 1, repeat 5: A-B=pass B-C=pass C-D=keep
        groups 1, bobbins 1, repeat 5: A-B=keep B-C=pass C-D=pass
        groups 2, bobbins 6, repeat 9: A-B=pass B-C=keep C-D=pass
        groups 2, bobbins 4, repeat 4: A-B=keep B-C=keep C-D=keep
        groups 2, bobbins 2, repeat 5: A-B=keep B-C=pass C-D=keep

        """,
    }
}

test "a setting that can't be loaded doesn't run, but a bad pattern is refused" {
  command = "settings - E-B A-D C-F B-E --load x.. -s 'D-E=keep E-F=keep'"
  expect run_tool(command, input: six) == CommandResult {
    stdout: """
      tried 8, run 2, one cord 2
      groups 1, bobbins 8, repeat 24: A-D=pass B-E=pass C-F=pass
      groups 1, bobbins 4, repeat 12: A-D=keep B-E=keep C-F=keep

      """,
  }

  text = each("", "..")
  expect run_tool("settings plait -l '{text}'") == run_tool("load plait '{text}'")
}

// The line that a survey should have for these settings, going by what `load` and `braid` print.
data Line { groups: Int, bobbins: Int, text: Text }

fn line_for(file: Str, settings: Str, pattern_text: Str?) -> Line? {
  var command = "braid - -n 0 -s '{settings}'", input: Text = file
  if pattern_text is some(text) {
    loaded = run_tool("load - {text} -s '{settings}'", input: file)
    if loaded.exit_code == 1 { return none }
    (command, input) = ("braid - -n 0", loaded.stdout)
  }

  braided = run_tool(command, input: input)
  if braided.exit_code == 1 and pattern_text is none { return none }
  expect braided.exit_code == 0
  words = braided.stdout.words().list()
  groups = max(1, words.count(word => word == "group:"))
  bobbins = words[3].to_int() else panic("the first line counts the bobbins")
  repeat = words[(words.find("repeat:") else panic("the second line has it")) + 1]
  Line {
    groups,
    bobbins,
    text: "groups {groups}, bobbins {bobbins}, repeat {repeat}: {settings}\n",
  }
}

test "a survey of any machine says what load and braid say of each setting" (seed: u64) {
  var rng = random.new(seed)
  plan = varied_machine(seed, 6).plan
  layout = plan.layout
  names = layout.meshes.map(mesh => layout.switch_name(mesh.meeting))
  if names.is_empty() or plan.starts.is_empty() { return }
  var file = wheel_lines(layout.wheels.map(wheel => wheel.disc))
  for index, name in names { file.add("switch {name}={plan.switches[index].name}\n") }
  file.add("bobbins red {plan.starts.map(start => layout.notch_name(start)).join(" ")}\n")
  named = rng.sample(names, min(1 + rng.below(3), names.size))
  pattern_text: Str? = if rng.below(2) == 0 {
    none
  } else {
    ["auto", "x.", "x..", "xx.."][rng.below(4)]
  }

  var settings: List<Text> = [""]
  for name in names.filter(name => named.has(name)) {
    settings = settings.flat_map(start => ["pass", "keep"].map(value => "{start} {name}={value}"))
  }

  lines = settings.filter_map(setting => line_for(file, setting.trim(), pattern_text))
  cords = lines.count(line => line.groups == 1)
  sorted = lines.sorted_by(line => -line.bobbins).sorted_by(line => line.groups)
  option = if pattern_text is some(text) { " -l {text}" } else { "" }
  expect run_tool("settings - {named.join(" ")}{option}", input: file).stdout
    == "tried {settings.size}, run {lines.size}, one cord {cords}\n{sorted.map(line => line.text).join("")}"
}
