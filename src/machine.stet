// A plan that's been accepted, because its bobbins never collide.
import big { Nat }
import ./collision { Meeting, first_collision, is_hit }
import ./layout { Mesh }
import ./occupancy { Occupancy }
import ./permutation { Notch, Permutation, are_apart }
import ./plan { Plan }
import ./tracks { Steps, Tracks, all_home }

pub type Machine {
  pub readonly plan: Plan,
  pub readonly tracks: Tracks,
  pub readonly occupancy: Occupancy,
}
  claim @plan.moves_by(@tracks.step)
  claim @occupancy.describes(@tracks, @plan.starts)
  claim every mesh in @plan.layout.meshes {
    every steps: Steps {
      not collide_at(@tracks.step, @plan.starts, mesh.meeting, steps.count)
    }
  }

// Both of the meeting's notches have a bobbin after this many steps. At the start, that's a
// collision only if the notches face each other.
pub spec fn collide_at(step: Permutation, starts: [Notch], meeting: Meeting, steps: Int) -> Bool {
  (steps > 0 or (steps == 0 and meeting.faces_at_rest))
    and step.fills(starts, meeting.left, steps)
    and step.fills(starts, meeting.right, steps)
}

// Two of these bobbins meet at a switch, sooner or later.
pub spec fn ever_collide(step: Permutation, starts: [Notch], meshes: [Mesh]) -> Bool {
  any mesh in meshes {
    any steps: Steps { collide_at(step, starts, mesh.meeting, steps.count) }
  }
}

// The two bobbins, which are indexes in the plan, would meet at this switch.
pub data Rejection { step: Int, switch_name: Text, first: Size, second: Size }

// The rejection's bobbins collide at its step and its switch, and none collide before that step.
spec fn is_first_bad_step(plan: Plan, step: Permutation, rejection: Rejection) -> Bool {
  rejection.first < rejection.second < plan.starts.size
    and (any mesh in plan.layout.meshes {
      rejection.switch_name == plan.layout.switch_name(mesh.meeting)
        and collide_at(
          step,
          [plan.starts[rejection.first], plan.starts[rejection.second]],
          mesh.meeting,
          rejection.step,
        )
    })
    and every mesh in plan.layout.meshes {
      every sooner in 0..rejection.step { not collide_at(step, plan.starts, mesh.meeting, sooner) }
    }
}

pub fn Machine.new(take plan: Plan) -> Machine {
  claim if succeeds { identical(result.plan, old plan) }
  claim if fails Rejection(rejection) { is_first_bad_step(old plan, (old plan).step(), rejection) }

  tracks = Tracks(plan.step())
  occupancy = Occupancy(tracks, plan.starts)
  meetings = plan.layout.meshes.map(mesh => mesh.meeting)
  prove every meeting in meetings {
    every steps: Steps {
      collide_at(tracks.step, plan.starts, meeting, steps.count)
        == is_hit(tracks, occupancy, meeting, steps.count)
    }
  }

  found = first_collision(tracks, meetings, occupancy)
    else return Machine { plan, tracks, occupancy }

  // Jumping to that step names the bobbins.
  steps = Nat.from_u64(u64(found.step))
  notches = plan.starts.map(start => tracks.jump(start, steps))
  meeting = meetings[found.meeting]
  left = notches.find(meeting.left) else panic("a collision has a bobbin on its left")
  right = notches.find(meeting.right) else panic("a collision has a bobbin on its right")
  fail Rejection {
    step: found.step,
    switch_name: plan.layout.switch_name(meeting),
    first: min(left, right),
    second: max(left, right),
  }
}

pub fn Machine.into_plan_and_tracks(take self) -> (Plan, Tracks) {
  claim identical(result.0, old @plan) and identical(result.1, old @tracks)

  (take @plan, take @tracks)
}

// Where each bobbin is after this many steps.
pub fn Machine.notches_after(self, steps: Nat) -> List<Notch> {
  claim result.size == @plan.starts.size
  claim every i in 0..result.size {
    result[i] == @tracks.step.after(@plan.starts[i], steps.value())
  }

  claim are_apart(result)

  notches = @plan.starts.map(start => @tracks.jump(start, steps))
  prove every i in 0..notches.size {
    every j in 0..i { notches[i] != notches[j] }
  } by {
    // They start apart, and a permutation never brings two notches together.
    permutation.bobbins_stay_apart(@tracks.step, @plan.starts[i], @plan.starts[j], steps.value())
  }

  notches
}

// The first step after which every bobbin is back in its starting notch.
pub fn Machine.repeat(self) -> Nat {
  claim result.value() > 0 and all_home(@tracks.step, @plan.starts, result.value())
  claim every sooner: Steps {
    if 0 < sooner.count < result.value() { not all_home(@tracks.step, @plan.starts, sooner.count) }
  }

  @tracks.repeat(@plan.starts)
}

// The tracks that have bobbins on them.
pub fn Machine.loaded_tracks(self) -> List<Size> {
  List
    .filled_by(@tracks.cycles.size, track => Size(track))
    .filter(track => @occupancy.is_loaded(track))
}
