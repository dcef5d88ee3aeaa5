// Solves as² + 2bst + ct² = 0 for the proportion s : t, in integers.

part lemmas/quadratics

import big { Integer }
import ./gcd { absolute }
import ./roots { floor_root, is_floor_root }

pub spec data Quadratic { a: Int, b: Int, c: Int }

pub spec data Proportion { s: Int, t: Int }

pub spec fn Proportion.is_zero(self) -> Bool { @s == 0 and @t == 0 }

pub spec fn Proportion.is_like(self, other: Proportion) -> Bool { @s * other.t == @t * other.s }

pub spec fn Quadratic.is_zero(self) -> Bool { @a == 0 and @b == 0 and @c == 0 }

pub spec fn Quadratic.discriminant(self) -> Int { @b * @b - @a * @c }

pub spec fn Quadratic.at(self, x: Proportion) -> Int {
  @a * x.s * x.s + 2 * @b * x.s * x.t + @c * x.t * x.t
}

pub spec fn Quadratic.is_solved_by(self, x: Proportion) -> Bool { not x.is_zero() and @at(x) == 0 }

// Both solve it, and nothing else does.
pub spec fn Quadratic.is_solved_by_just(self, x: Proportion, y: Proportion) -> Bool {
  @is_solved_by(x) and @is_solved_by(y) and every other: Proportion {
    if @is_solved_by(other) { other.is_like(x) or other.is_like(y) }
  }
}

pub data Solution { s: Integer, t: Integer }

pub spec fn Solution.value(self) -> Proportion { Proportion { s: @s.value(), t: @t.value() } }

pub type Solutions = one(Solution) | two(Solution, Solution) | imaginary | irrational | everything

pub fn solve(a: Integer, b: Integer, c: Integer) -> Solutions {
  spec q = Quadratic { a: a.value(), b: b.value(), c: c.value() }

  claim (result is :everything) == q.is_zero()
  claim (result is :imaginary) == (q.discriminant() < 0)
  claim (result is :two(_, _) | :irrational) == (q.discriminant() > 0)
  claim if result is :imaginary | :irrational {
    every x: Proportion { not q.is_solved_by(x) }
  }

  claim if result is :one(x) { q.is_solved_by_just(x.value(), x.value()) }
  claim if result is :two(x, y) {
    q.is_solved_by_just(x.value(), y.value()) and not x.value().is_like(y.value())
  }

  if a.is_zero() and b.is_zero() and c.is_zero() { return :everything }

  discriminant = b.mul(b).sub(a.mul(c))
  if discriminant.negative {
    prove discriminant.value() < 0
    proof solutions_need_a_square(q, 0)
    return :imaginary
  }

  root = floor_root(discriminant.magnitude).to_integer()
  if root.mul(root).compare(discriminant) != 0 {
    proof solutions_need_a_square(q, root.value())
    return :irrational
  }

  first = solution_for(root, a, b, c)
  if root.is_zero() {
    proof formula_gives_all(q, 0, first.value(), first.value())
    return :one(first)
  }

  second = solution_for(root.neg(), a, b, c)
  proof formula_gives_all(q, root.value(), first.value(), second.value())
  :two(first, second)
}

// The quadratic formula gives s : t in two forms. Both are needed, since one may be 0 : 0.
fn solution_for(root: Integer, a: Integer, b: Integer, c: Integer) -> Solution {
  spec q = Quadratic { a: a.value(), b: b.value(), c: c.value() }

  proved require not q.is_zero(), root.value() * root.value() == q.discriminant()
  claim q.formula_gives(root.value(), result.value())

  s = root.sub(b)
  if s.is_zero() and a.is_zero() {
    Solution { s: c, t: root.add(b).neg() }
  } else {
    Solution { s, t: a }
  }
}
