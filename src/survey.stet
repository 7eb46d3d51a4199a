// Tries every setting of some switches, to see which run and what cords they make.
import big { Nat }
import colors
import parallel
import ./groups { groups_of }
import ./kept { Kept }
import ./layout { Layout }
import ./loader { Load, Loader, Misfit, can_load }
import ./machine { Machine, Rejection, ever_collide }
import ./pattern { Pattern }
import ./plan { Plan, Switch }
import ./tracks { Tracks }

const max_varied = 20

// The meshes whose switches are varied, in order.
pub type Varied { pub readonly meshes: List<Size> }
  claim @meshes.size <= 20
  claim every j in 0..@meshes.size {
    every i in 0..j { @meshes[i] < @meshes[j] }
  }

pub type SurveyError = unknown_switch(name: Text) | too_many_switches(count: Size) | no_bobbins

pub fn SurveyError.message(self) -> Text {
  match self {
    :unknown_switch(name) => "there's no switch {name}"
    :too_many_switches(count) => "a survey varies at most {max_varied} switches, not {count}"
    :no_bobbins => "the machine has no bobbins, so place some or add -l auto"
  }
}

// No names at all mean every switch.
pub fn Varied.new(layout: Layout, names: [Text]) -> Varied {
  var meshes = List<Size>()
  for name in names {
    if name == "all" { continue }
    meshes.push(layout.find_switch(name) else fail SurveyError.unknown_switch(name))
  }

  if names.is_empty() or names.has("all") {
    meshes = List.filled_by(layout.meshes.size, mesh => mesh)
  }

  meshes.sort()
  meshes.dedup()
  if meshes.size > max_varied { fail SurveyError.too_many_switches(meshes.size) }
  Varied { meshes }
}

pub fn Varied.setting_count(self) -> Size { 1 << @meshes.size }

// A setting is a number with a bit for each varied switch. The first switch has the highest, and
// keep is 1, so the numbers are in the order that breaks ties.
pub fn Varied.switch_in(self, setting: Size, index: Size) -> Switch {
  if (setting >> (@meshes.size - 1 - index)) & 1 == 1 { :keep } else { :pass }
}

// What a setting that runs makes.
pub data Outcome { setting: Size, groups: Size, bobbins: Size, repeat: Nat }

// The settings that run, with the fewest groups first, and then the most bobbins. Each is loaded
// with the best of the patterns, or has the plan's own bobbins if there are none.
pub fn survey(plan: Plan, varied: Varied, patterns: [Pattern]) -> List<Outcome> {
  claim fails == (plan.starts.is_empty() and patterns.is_empty())
  claim if succeeds {
    every setting in 0..varied.setting_count() {
      if outcome_of(plan, varied, setting, patterns) is some(outcome) { result.has(outcome) }
    }
  }

  claim if succeeds {
    every outcome in result {
      outcome.setting < varied.setting_count()
        and outcome_of(plan, varied, outcome.setting, patterns) == outcome
    }
  }

  claim if succeeds {
    every j in 0..result.size {
      every i in 0..j { is_listed_before(result[i], result[j]) }
    }
  }

  claim if succeeds {
    every j in 0..result.size {
      every i in 0..j { result[i].setting != result[j].setting }
    }
  }

  if plan.starts.is_empty() and patterns.is_empty() { fail SurveyError.no_bobbins }
  tried = parallel.filled_by(
    varied.setting_count(),
    setting => outcome_of(plan, varied, setting, patterns),
  )
  var outcomes = List<Outcome>()
  for done, outcome in tried {
    invariant every listed in outcomes { listed.setting < done and tried[listed.setting] == listed }
    invariant every earlier in tried[..done] {
      if earlier is some(found) { outcomes.has(found) }
    }

    invariant every j in 0..outcomes.size {
      every i in 0..j { outcomes[i].setting < outcomes[j].setting }
    }

    if outcome is some(found) { outcomes.push(found) }
  }

  outcomes.sort_by(outcome => (outcome.groups, -outcome.bobbins))
  outcomes
}

spec fn is_listed_before(a: Outcome, b: Outcome) -> Bool {
  if a.groups != b.groups { return a.groups < b.groups }
  if a.bobbins != b.bobbins { a.bobbins > b.bobbins } else { a.setting < b.setting }
}

fn outcome_of(plan: Plan, varied: Varied, setting: Size, patterns: [Pattern]) -> Outcome? {
  claim if result is some(outcome) { outcome.setting == setting }

  machine = try machine_for(with_setting(plan, varied, setting), patterns)
  Outcome {
    setting,
    groups: groups_of(machine).size,
    bobbins: machine.plan.starts.size,
    repeat: machine.repeat(),
  }
}

fn with_setting(take plan: Plan, varied: Varied, setting: Size) -> Plan {
  claim identical(result.layout, (old plan).layout) and result.starts == (old plan).starts
  claim every index, mesh in varied.meshes {
    mesh < result.switches.size and result.switches[mesh] == varied.switch_in(setting, index)
  }

  claim every mesh, switch in (old plan).switches {
    varied.meshes.has(mesh) or result.switches[mesh] == switch
  }

  for index, mesh in varied.meshes { plan.set_switch(mesh, varied.switch_in(setting, index)) }
  plan
}

// It's none if the plan's setting doesn't run.
fn machine_for(take plan: Plan, patterns: [Pattern]) -> Machine? {
  claim (result is not none)
    == if patterns.is_empty() {
      not ever_collide((old plan).step(), (old plan).starts, (old plan).layout.meshes)
    } else {
      tracks = Tracks((old plan).step())
      any pattern in patterns {
        can_load(tracks, (old plan).layout.meshes, Kept(tracks, []), pattern)
      }
    }

  if not patterns.is_empty() {
    loader = Loader.afresh(plan)
    load = loader.best_load(patterns) catch Misfit(_) { return none }
    plan = loader.into_plan()
    reload(edit plan, load)
  }

  Machine(plan) catch Rejection(_) { return none }
}

// An outcome doesn't depend on the colors, so one will do.
fn reload(edit plan: Plan, load: Load) {
  claim identical(plan.layout, old plan.layout) and plan.switches == old plan.switches
  claim every start in plan.starts { load.starts().has(start) }
  claim every start in load.starts() { plan.starts.has(start) }

  plan.remove_bobbins()
  for start in load.tracks.flat_map(notches => copy notches) {
    _ = plan.place(start, colors.rgb(0, 0, 0), "black")
  }
}
