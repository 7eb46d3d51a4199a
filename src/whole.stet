// A whole number of any size, which takes no allocation for as long as it fits in an Int.
import big { Integer }

// A number is large only if it can't be small, so equal numbers are the same case.
pub type Whole = small(Int) | large(Integer)

fn Whole.of(take n: Integer) -> Whole {
  if n.to_int() is some(small) { :small(small) } else { :large(n) }
}

fn Whole.integer(self) -> Integer {
  match self {
    :small(n) => Integer.from_int(n)
    :large(n) => n
  }
}

pub inline fn Whole.add(self, other: Whole) -> Whole {
  if self is :small(a) and other is :small(b) and a.checked_add(b) is some(n) { return :small(n) }
  Whole.of(@integer().add(other.integer()))
}

pub inline fn Whole.sub(self, other: Whole) -> Whole {
  if self is :small(a) and other is :small(b) and a.checked_sub(b) is some(n) { return :small(n) }
  Whole.of(@integer().sub(other.integer()))
}

pub inline fn Whole.neg(self) -> Whole { Whole.small(0).sub(self) }

pub inline fn Whole.at_least_0(self) -> Whole {
  if @is_negative() { :small(0) } else { self }
}

pub inline fn Whole.at_most_0(self) -> Whole {
  if @is_negative() { self } else { :small(0) }
}

inline fn Whole.is_negative(self) -> Bool {
  match self {
    :small(n) => n < 0
    :large(n) => n.negative
  }
}

test "a Whole is exact on both sides of an Int's limits" {
  ends = [Int.min_value(), Int.min_value() + 1, -1, 0, 1, Int.max_value()]
  (a, b) = (ends[each(0..6)], ends[each(0..6)])
  sum = Whole.small(a).add(:small(b))
  expect sum.integer().to_i128() == i128(a) + b
  expect sum.neg().integer().to_i128() == -(i128(a) + b)
  expect sum.at_least_0().integer().to_i128() == max(i128(a) + b, 0)
  expect sum.at_most_0().integer().to_i128() == min(i128(a) + b, 0)
  expect sum.sub(:small(b)) == :small(a)
}
