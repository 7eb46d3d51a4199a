// What the user has set up: the wheels, the switches between them, the bobbins and the take-up
// roller.
import colors { Color }
import ./layout { Layout }
import ./permutation { Notch, Permutation, are_apart }

// Whether a bobbin that reaches a mesh stays on its wheel, or is handed to the other.
pub type Switch = keep | pass

// The millimeters of cord that the roller draws away in each step.
pub type Takeup = Int where it >= 1

// The color's name is as the user wrote it.
pub data Yarn { name: Text, color: Color }

// There's a switch for each mesh, and a start and a yarn for each bobbin.
pub type Plan {
  pub readonly layout: Layout,
  pub readonly switches: List<Switch>,
  pub readonly starts: List<Notch>,
  pub readonly yarns: List<Yarn>,
  pub takeup: Takeup = 2,
  filled: Set<Notch> = Set(),
}
  claim are_apart(@starts)
  claim every start in @starts { start < @layout.notch_count() and @filled.has(start) }

pub fn Plan.new(take layout: Layout) -> Plan {
  switches = List.filled(layout.meshes.size, Switch.keep)
  Plan { layout, switches, starts: [], yarns: [] }
}

// Returns false if the notch already has a bobbin.
pub fn Plan.place(edit self, notch: Notch, take yarn: Yarn) -> Bool {
  require notch < @layout.notch_count()

  if @filled.has(notch) { return false }
  @filled.add(notch)
  @starts.push(notch)
  @yarns.push(yarn)
  true
}

pub fn Plan.set_switch(edit self, mesh: Size, switch: Switch) { @switches[mesh] = switch }

// One step: each wheel turns by a notch, and each switch that's set to pass exchanges the two
// notches that met at it.
pub fn Plan.step(self) -> Permutation {
  claim result.size() == @layout.notch_count()

  var step = Permutation.identity(@layout.notch_count())
  for wheel in @layout.wheels {
    for i in 1..wheel.disc.size {
      other = if wheel.turn is :clockwise { i } else { wheel.disc.size - i }
      step.exchange(wheel.first_notch, wheel.first_notch + Notch(other))
    }
  }

  for index, mesh in @layout.meshes {
    if @switches[index] is :pass { step.exchange(mesh.meeting.left, mesh.meeting.right) }
  }

  step
}
