// What the commands print, apart from their drawings and the list of crossings.
import big { Nat }
import ./crossings { Bobbin }
import ./kept { Kept }
import ./layout { Layout }
import ./loader { Load }
import ./machine { Machine, Rejection }
import ./plan { Plan }
import ./survey { Outcome, Varied }
import ./tracks { Tracks }

pub fn summary(machine: Machine, groups: [List<Bobbin>]) -> Text {
  plan = machine.plan
  wheels = plan.layout.wheels.size.with_noun("wheel", "wheels")
  bobbins = plan.starts.size.with_noun("bobbin", "bobbins")
  tracks = machine.loaded_tracks().size.with_noun("track", "tracks")
  var text = "machine: {wheels}, {bobbins} on {tracks}\nrepeat: {repeat_text(machine)}\n"
  if groups.size > 1 {
    text.add("warning: {groups.size} groups never interlace with each other\n")
    for group in groups {
      text.add("  group: {group.map(bobbin => bobbin_name(plan, bobbin)).join(", ")}\n")
    }
  }

  text
}

fn repeat_text(machine: Machine) -> Text {
  repeat = machine.repeat()
  length = repeat.mul(Nat.from_u64(u64(machine.plan.takeup)))
  unit = if repeat.to_u64() == 1 { "step" } else { "steps" }
  "{repeat.decimal()} {unit}, {length.decimal()} mm of cord"
}

// This needs only a plan, so that it can help to mend a setting that collides.
pub fn track_list(plan: Plan) -> Text {
  layout = plan.layout
  var text = ""
  for index, wheel in layout.wheels {
    text.add("wheel {layout.names.at(index)}: {wheel.disc.size} notches, {wheel.turn.name}\n")
  }

  for index, mesh in layout.meshes {
    text.add("switch {layout.switch_name(mesh.meeting)}: {plan.switches[index].name}\n")
  }

  holders = Map.of_pairs(List.filled_by(plan.starts.size, bobbin => (plan.starts[bobbin], bobbin)))
  for index, cycle in Tracks(plan.step()).cycles {
    text.add("track {index + 1}:")
    for notch in cycle {
      text.add(" {layout.notch_name(notch)}")
      if holders.get(notch) is some(bobbin) { text.add("({bobbin + 1})") }
    }

    text.add("\n")
  }

  text
}

const yarn_names: List<Text> = ["crimson", "ivory", "teal", "gold"]

// The lines that `load` adds to a file. `options` has what each -s was given.
pub fn load_lines(layout: Layout, options: [Text], kept: Kept, load: Load) -> Text {
  var text = "", loaded = kept.is_loaded.count(is_loaded => is_loaded)
  if not options.is_empty() {
    text.add("switch {options.join(" ").words().list().join(" ")}\n")
  }

  for index, notches in load.tracks {
    if notches.is_empty() {
      state = if kept.is_loaded[index] { "already loaded" } else { "empty" }
      text.add("// track {index + 1} is {state}\n")
      continue
    }

    text.add("bobbins {yarn_names[loaded % yarn_names.size]}")
    for notch in notches { text.add(" {layout.notch_name(notch)}") }
    text.add("\n")
    loaded += 1
  }

  text
}

// There can be a million lines, so they're passed on one at a time.
pub fn write_survey<E>(
  layout: Layout,
  varied: Varied,
  outcomes: [Outcome],
  write: fn([u8]) fails E,
) {
  cords = outcomes.count(outcome => outcome.groups == 1)
  write("tried {varied.setting_count()}, run {outcomes.size}, one cord {cords}\n")
  names = varied.meshes.map(mesh => layout.switch_name(layout.meshes[mesh].meeting))
  for outcome in outcomes {
    var line =
      "groups {outcome.groups}, bobbins {outcome.bobbins}, repeat {outcome.repeat.decimal()}:"
    for index, name in names {
      line.add(" {name}={varied.switch_in(outcome.setting, index).name}")
    }

    line.add("\n")
    write(line)
  }
}

pub fn positions(machine: Machine, steps: Nat) -> Text {
  var text = ""
  for bobbin, notch in machine.notches_after(steps) {
    text.add("{bobbin_name(machine.plan, bobbin)} {machine.plan.layout.notch_name(notch)}\n")
  }

  text
}

pub fn rejection(rejected: Rejection) -> Text {
  "rejected at step {rejected.step}: bobbins {rejected.first + 1} and {rejected.second + 1} collide at switch {rejected.switch_name}"
}

// Users count bobbins from 1, in the order that their file places them.
pub fn bobbin_name(plan: Plan, bobbin: Size) -> Text { "{bobbin + 1} ({plan.color_name(bobbin)})" }
