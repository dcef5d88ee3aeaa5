// A conic's equation as its user writes it, for the package's claims. None of this is ever built.

part lemmas/equations

import big { Integer }
import ./rows { Factors, Rows }
import ./vectors { Vector }

pub spec data Equation { a: Int, b: Int, c: Int, d: Int, e: Int, f: Int }

pub spec fn equation_of(k: [Integer; 6]) -> Equation {
  Equation {
    a: k[0].value(),
    b: k[1].value(),
    c: k[2].value(),
    d: k[3].value(),
    e: k[4].value(),
    f: k[5].value(),
  }
}

pub spec fn equation_of_ints(k: [Int; 6]) -> Equation {
  Equation { a: k[0], b: k[1], c: k[2], d: k[3], e: k[4], f: k[5] }
}

// The equation's left side, which is 0 at its solutions.
pub spec fn Equation.at(self, point: Vector) -> Int {
  Vector { x, y, w } = point
  @a * x * x + @b * x * y + @c * y * y + @d * x * w + @e * y * w + @f * w * w
}

pub spec fn Equation.is_zero(self) -> Bool {
  @a == 0 and @b == 0 and @c == 0 and @d == 0 and @e == 0 and @f == 0
}

pub spec fn Equation.times(self, k: Int) -> Equation {
  Equation { a: k * @a, b: k * @b, c: k * @c, d: k * @d, e: k * @e, f: k * @f }
}

pub spec fn Equation.is_proportional_to(self, other: Equation) -> Bool {
  any k: Factors {
    k.left != 0 and k.right != 0 and @times(k.left) == other.times(k.right)
  }
}

// The first coefficient that isn't 0, if there is one.
pub spec fn Equation.first(self) -> Int {
  if @a != 0 { return @a }
  if @b != 0 { return @b }
  if @c != 0 { return @c }
  if @d != 0 { @d } else if @e != 0 { @e } else { @f }
}

spec data Factoring { factor: Int, rest: Equation }

// The coefficients share no factor, and the first that isn't 0 is positive.
pub spec fn Equation.is_lowest(self) -> Bool {
  @first() > 0 and every way: Factoring { way.factor <= 1 or self != way.rest.times(way.factor) }
}

// The symmetric matrix whose form is twice the left side.
pub spec fn Equation.matrix(self) -> Rows {
  Rows {
    x: Vector { x: 2 * @a, y: @b, w: @d },
    y: Vector { x: @b, y: 2 * @c, w: @e },
    w: Vector { x: @d, y: @e, w: 2 * @f },
  }
}
