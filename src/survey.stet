// Tries every setting of some switches, to see which run and what cords they make.
import big { Nat }
import colors
import parallel
import ./groups { groups_of }
import ./layout { Layout }
import ./loader { Misfit, load_best }
import ./machine { Machine, Rejection }
import ./pattern { Pattern }
import ./plan { Plan, Switch }
import ./tracks { Tracks }

const max_varied = 20

// The meshes whose switches are varied, in order.
pub type Varied { pub readonly meshes: List<Size> }

pub type SurveyError = unknown_switch(name: Text) | too_many_switches(count: Size) | no_bobbins

pub fn SurveyError.message(self) -> Text {
  match self {
    :unknown_switch(name) => "there's no switch {name}"
    :too_many_switches(count) => "a survey varies at most {max_varied} switches, not {count}"
    :no_bobbins => "the machine has no bobbins, so place some or add -l auto"
  }
}

// No names at all mean every switch.
pub fn Varied.new(layout: Layout, names: [Text]) -> Varied {
  var meshes = List<Size>()
  for name in names {
    if name == "all" { continue }
    meshes.push(layout.find_switch(name) else fail SurveyError.unknown_switch(name))
  }

  if names.is_empty() or names.has("all") {
    meshes = List.filled_by(layout.meshes.size, mesh => mesh)
  }

  meshes.sort()
  meshes.dedup()
  if meshes.size > max_varied { fail SurveyError.too_many_switches(meshes.size) }
  Varied { meshes }
}

pub fn Varied.setting_count(self) -> Size { 1 << @meshes.size }

// A setting is a number with a bit for each varied switch. The first switch has the highest, and
// keep is 1, so the numbers are in the order that breaks ties.
pub fn Varied.switch_in(self, setting: Size, index: Size) -> Switch {
  if (setting >> (@meshes.size - 1 - index)) & 1 == 1 { :keep } else { :pass }
}

// What a setting that runs makes.
pub data Outcome { setting: Size, groups: Size, bobbins: Size, repeat: Nat }

// The settings that run, with the fewest groups first, and then the most bobbins. Each is loaded
// with the best of the patterns, or has the plan's own bobbins if there are none.
pub fn survey(plan: Plan, varied: Varied, patterns: [Pattern]) -> List<Outcome> {
  if plan.starts.is_empty() and patterns.is_empty() { fail SurveyError.no_bobbins }
  tried = parallel.filled_by(
    varied.setting_count(),
    setting => outcome_of(plan, varied, setting, patterns),
  )
  var outcomes = tried.filter_map(outcome => outcome)
  outcomes.sort_by(outcome => (outcome.groups, -outcome.bobbins))
  outcomes
}

fn outcome_of(take plan: Plan, varied: Varied, setting: Size, patterns: [Pattern]) -> Outcome? {
  for index, mesh in varied.meshes { plan.set_switch(mesh, varied.switch_in(setting, index)) }
  if not patterns.is_empty() {
    reload(edit plan, patterns) catch Misfit(_) { return none }
  }

  machine = Machine(plan) catch Rejection(_) { return none }
  Outcome {
    setting,
    groups: groups_of(machine).size,
    bobbins: machine.plan.starts.size,
    repeat: machine.repeat(),
  }
}

// An outcome doesn't depend on the colors, so one will do.
fn reload(edit plan: Plan, patterns: [Pattern]) {
  load = load_best(Tracks(plan.step()), plan.layout.meshes, patterns)
  plan.remove_bobbins()
  for notches in load.tracks {
    for notch in notches { _ = plan.place(notch, colors.rgb(0, 0, 0), "black") }
  }
}
