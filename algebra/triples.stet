// Arithmetic on three integers of any size.

import big { Integer, Nat }
import ./gcd { divides }
import ./vectors { Vector }

pub data Triple { x: Integer, y: Integer, w: Integer }

pub spec fn Triple.value(self) -> Vector { Vector { x: @x.value(), y: @y.value(), w: @w.value() } }

pub fn Triple.new(x: Int, y: Int, w: Int) -> Triple {
  claim result.value() == Vector { x, y, w }

  Triple { x: Integer.from_int(x), y: Integer.from_int(y), w: Integer.from_int(w) }
}

pub spec fn vector_of(numbers: [Integer; 3]) -> Vector {
  Vector { x: numbers[0].value(), y: numbers[1].value(), w: numbers[2].value() }
}

pub fn Triple.of(numbers: [Integer; 3]) -> Triple {
  claim result.value() == vector_of(numbers)

  Triple { x: numbers[0], y: numbers[1], w: numbers[2] }
}

pub fn Triple.numbers(self) -> [Integer; 3] { [@x, @y, @w] }

pub fn Triple.is_zero(self) -> Bool {
  claim result == @value().is_zero()

  @x.is_zero() and @y.is_zero() and @w.is_zero()
}

pub fn Triple.times(self, k: Integer) -> Triple {
  claim result.value() == @value().times(k.value())

  Triple { x: k.mul(@x), y: k.mul(@y), w: k.mul(@w) }
}

pub fn Triple.add(self, other: Triple) -> Triple {
  claim result.value() == @value().plus(other.value())

  Triple { x: @x.add(other.x), y: @y.add(other.y), w: @w.add(other.w) }
}

pub fn Triple.dot(self, other: Triple) -> Integer {
  claim result.value() == vectors.dot(@value(), other.value())

  @x.mul(other.x).add(@y.mul(other.y)).add(@w.mul(other.w))
}

pub fn Triple.cross(self, other: Triple) -> Triple {
  claim result.value() == vectors.cross(@value(), other.value())

  Triple {
    x: @y.mul(other.w).sub(@w.mul(other.y)),
    y: @w.mul(other.x).sub(@x.mul(other.w)),
    w: @x.mul(other.y).sub(@y.mul(other.x)),
  }
}

// Returns the step from this point to another, times both their w's.
pub fn Triple.step_to(self, other: Triple) -> Triple {
  claim result.value() == vectors.step(@value(), other.value())

  other.times(@w).add(@times(other.w.neg()))
}

// Returns the proportional triple whose numbers share no factor, and whose last one that isn't 0
// is positive.
pub fn Triple.reduced(self) -> Triple {
  proved require not @value().is_zero()
  claim @value().reduces_to(result.value())

  (_, lowest) = @factored()
  lowest
}

// Returns what `reduced` divides by, and its result.
pub fn Triple.factored(self) -> (Integer, Triple) {
  proved require not @value().is_zero()
  claim result.0.value() == @value().scale(), @value().reduces_to(result.1.value())

  proof vectors.content_divides(@value())
  scale = Integer.from_sign_and_magnitude(@ends_negative(), @content())
  lowest = @divided(scale)
  proof vectors.scaling(lowest.value(), scale.value())
  (scale, lowest)
}

pub fn Triple.content(self) -> Nat {
  claim result.value() == @value().content()

  gcd.gcd(gcd.gcd(@w.magnitude, @y.magnitude), @x.magnitude)
}

pub fn Triple.ends_negative(self) -> Bool {
  claim result == (@value().last() < 0)

  last = @last()
  last.negative and not last.is_zero()
}

// The last number that isn't 0, if there is one.
pub fn Triple.last(self) -> read Integer {
  if not @w.is_zero() { @w } else if not @y.is_zero() { @y } else { @x }
}

pub fn Triple.divided(self, divisor: Integer) -> Triple {
  proved require divisor.value() != 0, @value().is_divisible_by(divisor.value())
  claim result.value().times(divisor.value()) == @value()

  Triple { x: quotient(@x, divisor), y: quotient(@y, divisor), w: quotient(@w, divisor) }
}

fn quotient(n: Integer, divisor: Integer) -> Integer {
  proved require divisor.value() != 0, divides(divisor.value(), n.value())
  claim result.value() * divisor.value() == n.value()

  if divisor.to_int() == 1 { return n }
  division = n.div_rem_truncated(divisor) else never
  division.quotient
}

pub proof fn equal_by_value(a: Triple, b: Triple) {
  claim (a == b) == (a.value() == b.value())

  a.x.equals_by_value(b.x)
  a.y.equals_by_value(b.y)
  a.w.equals_by_value(b.w)
}
