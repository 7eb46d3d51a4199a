// Runs the `picture` command.
import server/scenarios { CommandResult }
import ./main { refusal, run_tool }
import ./samples { plait, untwisting }

with scenarios

test "picture shows each switch's setting in its color" {
  (setting, color) = each(("pass", "#48aa60"), ("keep", "#a8aeb4"))
  expect run_tool("picture plait -n 0 -s all={setting}").stdout.contains("r='15' fill='{color}'")
}

test "picture prints an SVG with the summary, the wheels and each yarn" {
  svg = run_tool("picture plait -n {each(0, 2)} -s all=keep").stdout
  expect svg.starts_with("<svg xmlns=") and svg.ends_with("</svg>\n")
  expect svg.contains(">repeat: 3 steps, 6 mm of cord<") and svg.contains(">warning: 2 groups")
  expect svg.contains(">A ↻<") and svg.contains(">B ↺<")
  for yarn in ["#dc143c", "#ffd700", "#008080"] { expect svg.contains("stroke='{yarn}'") }
  expect run_tool("picture - -n 1", input: "wheel A 2").exit_code == 0
  expect run_tool("picture plait -n 72057594037927936").exit_code == 2
}

test "a picture flags strands that twist and then untwist, as braid does" {
  expect run_tool("picture - -n 2", input: untwisting).stdout.contains(">warning: 2 groups")
}

test "a picture that's too long is refused, even if the setting collides" {
  expect run_tool("picture - -n 1000001", input: "{plait}bobbins red B.1")
    == refusal(2, "--steps must be 0 to 1000000 (see --help)")
  expect run_tool("picture maypole -n 1000000000")
    == refusal(2, "--steps must be 0 to 1000000 (see --help)")
  expect run_tool("picture maypole -n 625001{each("", " -s A-B=keep")}") == refusal(
    2,
    "with 16 bobbins, a picture has at most 625,000 steps, since steps times bobbins can't pass 10,000,000",
  )
}

test "a picture that's right on a limit is allowed, so its collision is reported" {
  command = each("picture six -n 1000000 -s B-E=keep", "picture maypole -n 625000 -s A-B=keep")
  expect run_tool(command).exit_code == 1
}

// A wheel with a bobbin in every notch.
fn full_wheel(bobbins: Size) -> Text {
  "wheel A {bobbins}\nbobbins red {List.filled_by(bobbins, i => "A.{i + 1}").join(" ")}\n"
}

test "a picture of more than 10,000 bobbins is refused, even with no steps" {
  set_time_limit(120s)
  expect run_tool("picture - -n 0", input: full_wheel(10_001))
    == refusal(2, "a picture has at most 10,000 bobbins, not 10,001")
}

test "only a picture refuses too many bobbins, and before any collision or limit on its steps" {
  set_time_limit(120s)
  colliding = "wheel B 10000 on A 90\nbobbins red B.1"
  expect run_tool("picture -{each("", " -n 1000000")}", input: full_wheel(10_000) + colliding)
    == refusal(2, "a picture has at most 10,000 bobbins, not 10,001")
  expect run_tool("picture -", input: full_wheel(9_999) + colliding).exit_code == 1
  expect run_tool("bobbins - 0", input: full_wheel(10_001)).exit_code == 0
}

test "crossings and braid can take more steps than a picture" {
  expect run_tool("crossings - -n 1000001", input: "wheel A 2") == CommandResult {}
  expect run_tool("braid - -n 1000001", input: "wheel A 2").exit_code == 0
}
