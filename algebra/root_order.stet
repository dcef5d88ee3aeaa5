// Which of two points is further along a line, for the package's claims. None of this is ever
// built.

import ./root_crossings
import ./root_vectors { RootVector, are_incident, plain }
import ./rows { Rows }
import ./vectors { Vector, dot, step }

// a + b√d is positive, where d is: neither term is negative, or the positive one has the larger
// square.
pub spec fn is_positive(a: Int, b: Int, d: Int) -> Bool {
  opaque
  (a > 0 and (b >= 0 or a * a > b * b * d)) or (b > 0 and (a >= 0 or b * b * d > a * a))
}

// Like `step`, for points that share their d and have no root in w.
pub spec fn root_step(from: RootVector, to: RootVector) -> RootVector {
  root = step(Vector { ..from.root, w: from.whole.w }, Vector { ..to.root, w: to.whole.w })
  RootVector { whole: step(from.whole, to.whole), root, d: from.d }
}

// Neither is at infinity, and they're written so that `root_step` points from one to the other.
pub spec fn are_comparable(p: RootVector, q: RootVector) -> Bool {
  p.d == q.d and p.d > 0 and p.whole.w > 0 and q.whole.w > 0 and p.root.w == 0 and q.root.w == 0
}

// The step from p to q has a positive dot product with the direction.
pub spec fn is_behind(p: RootVector, q: RootVector, direction: Vector) -> Bool {
  gap = root_step(p, q)
  are_comparable(p, q) and is_positive(dot(direction, gap.whole), dot(direction, gap.root), gap.d)
}

// Two different crossings of one line, neither of which is at infinity.
pub spec fn are_two_crossings(conic: Rows, line: Vector, p: RootVector, q: RootVector) -> Bool {
  conic.is_symmetric()
    and not line.is_zero()
    and not conic.contains(line)
    and p.is_lowest()
    and q.is_lowest()
    and p != q
    and p.crosses(conic, line)
    and q.crosses(conic, line)
    and not p.is_at_infinity()
    and not q.is_at_infinity()
}

pub proof fn crossings_are_plain_or_conjugate(
  conic: Rows,
  line: Vector,
  p: RootVector,
  q: RootVector,
) {
  require are_two_crossings(conic, line, p, q)
  claim (p.root.is_zero() and q.root.is_zero()) or q == p.conjugate()
  claim are_comparable(p, q)

  if not p.root.is_zero() {
    root_crossings.only_the_conjugate_crosses_too(conic, line, p, q)
  }

  if not q.root.is_zero() {
    root_crossings.only_the_conjugate_crosses_too(conic, line, q, p)
  }
}

pub proof fn step_is_along_the_line(line: Vector, from: Vector, to: Vector) {
  require from.is_lowest(), to.is_lowest(), from != to
  require not from.is_at_infinity(), not to.is_at_infinity()
  require dot(line, from) == 0, dot(line, to) == 0
  claim step(from, to).is_along(line), not step(from, to).is_zero()
  claim line.is_zero() or line.is_finite_line()

  vectors.proportional_is_equal(from, to)
  if step(from, to).is_zero() { no_step_is_one_point(from, to) }
}

proof fn no_step_is_one_point(from: Vector, to: Vector) {
  require not from.is_at_infinity(), step(from, to).is_zero()
  claim vectors.are_proportional(from, to)
}

// A line has just one direction, apart from scale.
pub proof fn steps_are_parallel(line: Vector, u: Vector, v: Vector) {
  require line.is_finite_line(), u.is_along(line), v.is_along(line)
  claim vectors.are_proportional(u, v)
}

// So the dot product of two steps along a line says whether they go the same way.
proof fn steps_are_not_at_right_angles(line: Vector, u: Vector, v: Vector) {
  require line.is_finite_line(), u.is_along(line), v.is_along(line)
  require not u.is_zero(), not v.is_zero()
  claim dot(u, v) != 0
}

// There's never a tie.
pub proof fn one_crossing_is_behind(
  conic: Rows,
  line: Vector,
  p: RootVector,
  q: RootVector,
  direction: Vector,
) {
  require are_two_crossings(conic, line, p, q), line.is_finite_line()
  require direction.is_along(line), not direction.is_zero()
  claim are_comparable(p, q), is_behind(p, q, direction) != is_behind(q, p, direction)

  crossings_are_plain_or_conjugate(conic, line, p, q)
  root_vectors.plain_incidence(plain(line), p)
  root_vectors.plain_incidence(plain(line), q)
  gap = root_step(p, q)
  (a, b) = (dot(direction, gap.whole), dot(direction, gap.root))

  // Plain points differ only in their whole parts, and conjugates only in their roots.
  if p.root.is_zero() and q.root.is_zero() {
    step_is_along_the_line(line, p.whole, q.whole)
    steps_are_not_at_right_angles(line, direction, gap.whole)
    prove a != 0, b == 0
  } else {
    steps_are_not_at_right_angles(line, direction, p.root)
    prove a == 0, b == -2 * p.whole.w * dot(direction, p.root)
  }
}

// Every line but the one at infinity has just one point there.
pub proof fn one_point_is_at_infinity(line: Vector, p: RootVector, q: RootVector) {
  require p.is_lowest(), q.is_lowest(), p.is_at_infinity(), q.is_at_infinity()
  require line.is_finite_line(), are_incident(plain(line), p), are_incident(plain(line), q)
  claim p == q

  root_vectors.plain_incidence(plain(line), p)
  root_vectors.plain_incidence(plain(line), q)
  prove p.root.is_zero(), q.root.is_zero()
  steps_are_parallel(line, p.whole, q.whole)
  vectors.proportional_is_equal(p.whole, q.whole)
}

pub proof fn order_follows_the_walk(p: RootVector, q: RootVector, a: Vector, b: Vector) {
  require is_behind(p, q, step(a, b))
  claim not is_behind(p, q, step(b, a))
}

pub proof fn no_walk_starts_ahead(a: Vector, b: Vector) {
  claim not is_behind(plain(b), plain(a), step(a, b))
}
