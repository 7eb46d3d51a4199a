// A plan that's been accepted, because its bobbins never collide.
import big { Nat }
import ./collision { first_collision }
import ./loading { Loading }
import ./permutation { Notch, are_apart }
import ./plan { Plan }
import ./tracks { Steps, Tracks, all_home }

pub type Machine {
  pub readonly plan: Plan,
  pub readonly tracks: Tracks,
  pub readonly loading: Loading,
}
  claim @tracks.step.size() == @plan.layout.notch_count()

// The two bobbins, which are indexes in the plan, would meet at this switch.
pub data Rejection { step: Int, switch_name: Text, first: Size, second: Size }

pub fn Machine.new(take plan: Plan) -> Machine {
  tracks = Tracks(plan.step())
  machine = Machine { loading: Loading(tracks, plan.starts), tracks, plan }
  meetings = machine.plan.layout.meshes.map(mesh => mesh.meeting)
  found = first_collision(machine.tracks, meetings, machine.loading) else return machine

  // Jumping to that step names the bobbins, and confirms what the search found.
  notches = machine.notches_after(Nat.from_u64(u64(found.step)))
  meeting = meetings[found.meeting]
  left = notches.find(meeting.left) else panic("a collision has a bobbin on its left")
  right = notches.find(meeting.right) else panic("a collision has a bobbin on its right")
  switch_name = machine.plan.layout.switch_name(meeting)
  fail Rejection {
    step: found.step,
    switch_name,
    first: min(left, right),
    second: max(left, right),
  }
}

// Where each bobbin is after this many steps.
pub fn Machine.notches_after(self, steps: Nat) -> List<Notch> {
  claim result.size == @plan.starts.size
  claim every i in 0..result.size {
    result[i] == @tracks.step.after(@plan.starts[i], steps.value())
  }

  claim are_apart(result)

  notches = @plan.starts.map(start => @tracks.jump(start, steps))
  prove every i in 0..notches.size {
    every j in 0..i { notches[i] != notches[j] }
  } by {
    permutation.bobbins_stay_apart(@tracks.step, @plan.starts[i], @plan.starts[j], steps.value())
  }

  notches
}

// The first step after which every bobbin is back in its starting notch.
pub fn Machine.repeat(self) -> Nat {
  claim result.value() > 0 and all_home(@tracks.step, @plan.starts, result.value())
  claim every sooner: Steps {
    if 0 < sooner.count < result.value() { not all_home(@tracks.step, @plan.starts, sooner.count) }
  }

  @tracks.repeat(@plan.starts)
}

// The tracks that have bobbins on them.
pub fn Machine.loaded_tracks(self) -> List<Size> {
  List
    .filled_by(@tracks.cycles.size, track => Size(track))
    .filter(track => @loading.is_loaded(track))
}
