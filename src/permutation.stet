// One step of the whole machine, as a permutation that's packed into a table of 32-bit notch
// numbers.

// Notches are numbered from 0, across all the wheels.
pub type Notch = u32
pub type NotchCount = Int where 0 <= it <= 0xffff_ffff

// A bobbin in notch n moves to targets[n]. It came from sources[n].
pub type Permutation { pub readonly targets: List<Notch>, pub readonly sources: List<Notch> }
  claim @targets.size == @sources.size <= 0xffff_ffff
  claim every n in 0..@targets.size { @targets[n] < @targets.size and @sources[@targets[n]] == n }
  claim every n in 0..@sources.size { @sources[n] < @sources.size and @targets[@sources[n]] == n }

pub fn Permutation.identity(size: NotchCount) -> Permutation {
  claim result.size() == size
  claim every n in 0..size { result.targets[n] == n }

  unmoved = List.filled_by(size, n => Notch(n))
  Permutation { targets: unmoved, sources: unmoved }
}

pub fn Permutation.size(self) -> Size { @targets.size }

// What used to arrive in notch a now arrives in b, and the other way around.
pub fn Permutation.exchange(edit self, a: Notch, b: Notch) {
  require a < @size(), b < @size()
  claim @size() == (old self).size()
  claim every n in 0..@size() {
    before = (old @targets)[n]
    @targets[n] == if before == a { b } else if before == b { a } else { before }
  }

  @targets.swap(@sources[a], @sources[b])
  @sources.swap(a, b)
}

// Moves every bobbin one step. Each item of `notches` is where one bobbin is.
pub fn Permutation.advance(self, edit notches: [Notch]) {
  require every notch in notches { notch < @size() }
  claim every i in 0..notches.size { notches[i] == @targets[(old notches)[i]] }
  claim if are_apart(old notches) { are_apart(notches) }

  for edit notch in notches { notch = @targets[notch] }
}

// No notch holds two bobbins.
pub spec fn are_apart(notches: [Notch]) -> Bool {
  every i in 0..notches.size {
    every j in 0..i { notches[i] != notches[j] }
  }
}

// Where a bobbin is after it has taken each of this many steps.
pub spec fn Permutation.after(self, start: Int, steps: Int) -> Int {
  claim if 0 <= start < @targets.size { 0 <= result < @targets.size }

  if steps <= 0 or not 0 <= start < @targets.size { return start }
  @targets[@after(start, steps - 1)]
}

// Whether one of the bobbins that start in `starts` is in this notch after this many steps.
pub spec fn Permutation.fills(self, starts: [Notch], notch: Int, steps: Int) -> Bool {
  any start in starts { @after(start, steps) == notch }
}

// Two bobbins that start in different notches are in different notches after any number of steps.
pub proof fn bobbins_stay_apart(step: Permutation, a: Int, b: Int, steps: Int) {
  require 0 <= a < step.size(), 0 <= b < step.size(), a != b
  claim step.after(a, steps) != step.after(b, steps)
}

test "exchanges build a rotation, which moves all the bobbins together" {
  var step = Permutation.identity(4), notches: List<Notch> = [0, 2, 3]
  step.exchange(1, 2)
  step.exchange(0, 1)
  expect step.targets == [1, 2, 0, 3] and step.sources == [2, 0, 1, 3]
  step.advance(edit notches)
  expect notches == [1, 0, 3]
}
