// What the user has set up: the wheels, the switches between them, the bobbins and the take-up
// roller.
import colors { Color }
import ./layout { Layout }
import ./permutation { Notch, Permutation, are_apart }

// Whether a bobbin that reaches a mesh stays on its wheel, or is handed to the other.
pub type Switch = keep | pass

// The millimeters of cord that the roller draws away in each step.
pub type Takeup = Int where it >= 1

// The yarn of the bobbins from `first_bobbin` on. The color's name is as the user wrote it.
data Yarn { first_bobbin: Size, color_name: Text }

// There's a switch for each mesh, and a start and a color for each bobbin.
pub type Plan {
  pub readonly layout: Layout,
  pub readonly switches: List<Switch>,
  pub readonly starts: List<Notch>,
  pub readonly colors: List<Color> = [],
  pub takeup: Takeup = 2,
  yarns: List<Yarn> = [],
  is_filled: List<Bool>,
}
  claim are_apart(@starts)
  claim @is_filled.size == @layout.notch_count()
  claim every start in @starts { start < @layout.notch_count() and @is_filled[start] }

pub fn Plan.new(take layout: Layout) -> Plan {
  switches = List.filled(layout.meshes.size, Switch.keep)
  Plan { is_filled: List.filled(layout.notch_count(), false), layout, switches, starts: [] }
}

// Returns false if the notch already has a bobbin.
pub fn Plan.place(edit self, notch: Notch, color: Color, color_name: Str) -> Bool {
  require notch < @layout.notch_count()

  if @is_filled[notch] { return false }
  if not (@yarns.last() is some(yarn) and yarn.color_name == color_name) {
    @yarns.push(Yarn { first_bobbin: @starts.size, color_name })
  }

  @is_filled[notch] = true
  @starts.push(notch)
  @colors.push(color)
  true
}

pub fn Plan.color_name(self, bobbin: Size) -> Str {
  @yarns[@yarns.partition_point(yarn => yarn.first_bobbin <= bobbin) - 1].color_name
}

pub fn Plan.set_switch(edit self, mesh: Size, switch: Switch) { @switches[mesh] = switch }

// One step: each wheel turns by a notch, and each switch that's set to pass exchanges the two
// notches that met at it.
pub fn Plan.step(self) -> Permutation {
  claim result.size() == @layout.notch_count()

  var step = Permutation.identity(@layout.notch_count())
  for wheel in @layout.wheels {
    for i in 1..wheel.disc.size {
      other = if wheel.turn is :clockwise { i } else { wheel.disc.size - i }
      step.exchange(wheel.first_notch, wheel.first_notch + Notch(other))
    }
  }

  for index, mesh in @layout.meshes {
    if @switches[index] is :pass { step.exchange(mesh.meeting.left, mesh.meeting.right) }
  }

  step
}
