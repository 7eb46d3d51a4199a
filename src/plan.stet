// What the user has set up: the wheels, the switches between them, the bobbins and the take-up
// roller.
import colors { Color }
import ./layout { Layout, Mesh, Wheel }
import ./permutation { Notch, Permutation, are_apart }

// Whether a bobbin that reaches a mesh stays on its wheel, or is handed to the other.
pub type Switch = keep | pass

// The millimeters of cord that the roller draws away in each step.
pub type Takeup = Int where it >= 1

// The yarn of the bobbins from `first_bobbin` on. The color's name is as the user wrote it.
data Yarn { first_bobbin: Size, color_name: Text }

// There's a switch for each mesh, and a start and a color for each bobbin.
pub type Plan {
  pub readonly layout: Layout,
  pub readonly switches: List<Switch>,
  pub readonly starts: List<Notch>,
  pub readonly colors: List<Color> = [],
  pub takeup: Takeup = 2,
  yarns: List<Yarn> = [],
  is_filled: List<Bool>,
}
  claim @switches.size == @layout.meshes.size
  claim are_apart(@starts)
  claim @is_filled.size == @layout.notch_count()
  claim every start in @starts { start < @layout.notch_count() and @is_filled[start] }
  claim every notch, is_filled in @is_filled {
    if is_filled { @starts.has(Notch(notch)) }
  }
  claim @colors.size == @starts.size

pub fn Plan.new(take layout: Layout) -> Plan {
  claim identical(result.layout, old layout) and result.starts.is_empty()
  claim every switch in result.switches { switch is :keep }

  switches = List.filled(layout.meshes.size, Switch.keep)
  Plan { is_filled: List.filled(layout.notch_count(), false), layout, switches, starts: [] }
}

// Returns false if the notch already has a bobbin.
pub fn Plan.place(edit self, notch: Notch, color: Color, color_name: Str) -> Bool {
  require notch < @layout.notch_count()
  claim result == not (old @starts).has(notch)
  claim @starts == if result { old @starts + [notch] } else { old @starts }
  claim @colors == if result { old @colors + [color] } else { old @colors }
  claim identical(@layout, old @layout) and @switches == old @switches

  if @is_filled[notch] { return false }
  if not (@yarns.last() is some(yarn) and yarn.color_name == color_name) {
    @yarns.push(Yarn { first_bobbin: @starts.size, color_name })
  }

  @is_filled[notch] = true
  @starts.push(notch)
  @colors.push(color)
  true
}

pub fn Plan.remove_bobbins(edit self) {
  claim @starts.is_empty() and identical(@layout, old @layout) and @switches == old @switches

  @starts.clear()
  @colors.clear()
  @yarns.clear()
  @is_filled.fill(false)
}

pub fn Plan.color_name(self, bobbin: Size) -> Str {
  @yarns[@yarns.partition_point(yarn => yarn.first_bobbin <= bobbin) - 1].color_name
}

pub fn Plan.set_switch(edit self, mesh: Size, switch: Switch) {
  claim identical(self, Plan { ..old self, switches: (old @switches).with_item_at(mesh, switch) })

  @switches[mesh] = switch
}

// Where a notch stands once its wheel has turned. Notches are numbered clockwise.
pub spec fn turned(wheel: Wheel, notch: Int) -> Int {
  ahead = if wheel.turn is :clockwise { 1 } else { -1 }
  wheel.first_notch + (notch - wheel.first_notch + ahead).floor_mod(wheel.disc.size)
}

// Where a bobbin ends up, if its wheel is bringing it to this notch. It changes wheels just if the
// notch has met another at a switch that's set to pass.
pub spec fn handed_on(meshes: [Mesh], switches: [Switch], notch: Int) -> Int {
  index = meshes.find_where(mesh => notch == mesh.meeting.left or notch == mesh.meeting.right)
    else return notch
  meeting = meshes[index].meeting
  if switches.get(index) is not some(:pass) { return notch }
  if notch == meeting.left { meeting.right } else { meeting.left }
}

// The step moves every notch's bobbin as this plan's wheels and switches do.
pub spec fn Plan.moves_by(self, step: Permutation) -> Bool {
  step.size() == @layout.notch_count() and every wheel in @layout.wheels {
    every notch, target in step.targets {
      if wheel.has(notch) {
        target == handed_on(@layout.meshes, @switches, turned(wheel, notch))
      }
    }
  }
}

// One step: each wheel turns by a notch, and each switch that's set to pass exchanges the two
// notches that met at it.
pub fn Plan.step(self) -> Permutation {
  claim @moves_by(result)

  var step = Permutation.identity(@layout.notch_count())
  for done, wheel in @layout.wheels {
    invariant every notch, index in @layout.wheel_indexes {
      step.targets[notch] == if index < done { turned(@layout.wheels[index], notch) } else { notch }
    }

    turn(edit step, wheel)
  }

  spec unswitched = step.targets
  for index, mesh in @layout.meshes {
    invariant every notch, target in unswitched {
      step.targets[notch] == handed_on(@layout.meshes[..index], @switches, target)
    }

    if @switches[index] is :pass { step.exchange(mesh.meeting.left, mesh.meeting.right) }
  }

  step
}

// Turns a wheel that has stood still so far, by exchanging its first notch with each of the others.
inline fn turn(edit step: Permutation, wheel: Wheel) {
  proved require wheel.first_notch + wheel.disc.size <= step.size()
  proved require every notch, target in step.targets {
    if wheel.has(notch) { target == notch }
  }

  claim step.size() == (old step).size()
  claim every notch, target in old step.targets {
    step.targets[notch] == if wheel.has(notch) { turned(wheel, notch) } else { target }
  }

  (first, size) = (wheel.first_notch, wheel.disc.size)
  for i in 1..size {
    invariant every notch, target in old step.targets {
      // How many turns it takes the first notch to get to this one.
      turns = if wheel.turn is :clockwise or notch == first {
        notch - first
      } else {
        first + size - notch
      }

      step.targets[notch]
        == if not wheel.has(notch) or turns >= i {
          target
        } else if turns == i - 1 {
          first
        } else {
          turned(wheel, notch)
        }
    }

    other = if wheel.turn is :clockwise { i } else { size - i }
    step.exchange(first, first + Notch(other))
  }
}
