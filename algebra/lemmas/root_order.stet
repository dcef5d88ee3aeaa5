// Why a walk passes one of two crossings before the other.

part of root_order

// Two different crossings of one line, neither of which is at infinity.
pub spec fn are_two_crossings(conic: Rows, line: Vector, p: RootVector, q: RootVector) -> Bool {
  conic.is_symmetric()
    and not line.is_zero()
    and not conic.contains(line)
    and p.is_lowest()
    and q.is_lowest()
    and p != q
    and p.crosses(conic, line)
    and q.crosses(conic, line)
    and not p.is_at_infinity()
    and not q.is_at_infinity()
}

pub proof fn crossings_are_ordinary_or_conjugate(
  conic: Rows,
  line: Vector,
  p: RootVector,
  q: RootVector,
) {
  require are_two_crossings(conic, line, p, q)
  claim (p.root.is_zero() and q.root.is_zero()) or q == p.conjugate()
  claim are_comparable(p, q)

  if not p.root.is_zero() {
    root_vectors.only_the_conjugate_crosses_too(conic, line, p, q)
  }

  if not q.root.is_zero() {
    root_vectors.only_the_conjugate_crosses_too(conic, line, q, p)
  }
}

pub proof fn step_is_along_the_line(line: Vector, from: Vector, to: Vector) {
  require from.is_lowest(), to.is_lowest(), from != to
  require not from.is_at_infinity(), not to.is_at_infinity()
  require dot(line, from) == 0, dot(line, to) == 0
  claim step(from, to).is_along(line), not step(from, to).is_zero()
  claim line.is_zero() or line.is_finite_line()

  vectors.proportional_is_equal(from, to)
  if step(from, to).is_zero() { no_step_is_one_point(from, to) }
}

proof fn no_step_is_one_point(from: Vector, to: Vector) {
  require not from.is_at_infinity(), step(from, to).is_zero()
  claim vectors.are_proportional(from, to)
}

// A line has just one direction, apart from scale.
pub proof fn steps_are_parallel(line: Vector, u: Vector, v: Vector) {
  require line.is_finite_line(), u.is_along(line), v.is_along(line)
  claim vectors.are_proportional(u, v)
}

// So the dot product of two steps along a line says whether they go the same way.
proof fn steps_are_not_at_right_angles(line: Vector, u: Vector, v: Vector) {
  require line.is_finite_line(), u.is_along(line), v.is_along(line)
  require not u.is_zero(), not v.is_zero()
  claim dot(u, v) != 0
}

// There's never a tie.
pub proof fn one_crossing_is_behind(
  conic: Rows,
  line: Vector,
  p: RootVector,
  q: RootVector,
  direction: Vector,
) {
  require are_two_crossings(conic, line, p, q), line.is_finite_line()
  require direction.is_along(line), not direction.is_zero()
  claim are_comparable(p, q), is_behind(p, q, direction) != is_behind(q, p, direction)

  crossings_are_ordinary_or_conjugate(conic, line, p, q)
  root_vectors.ordinary_incidence(ordinary(line), p)
  root_vectors.ordinary_incidence(ordinary(line), q)
  gap = root_step(p, q)
  (a, b) = (dot(direction, gap.whole), dot(direction, gap.root))

  // Ordinary points differ only in their whole parts, and conjugates only in their roots.
  if p.root.is_zero() and q.root.is_zero() {
    step_is_along_the_line(line, p.whole, q.whole)
    steps_are_not_at_right_angles(line, direction, gap.whole)
    prove a != 0, b == 0
  } else {
    steps_are_not_at_right_angles(line, direction, p.root)
    prove a == 0, b == -2 * p.whole.w * dot(direction, p.root)
  }
}

// Every line but the one at infinity has just one point there.
pub proof fn one_point_is_at_infinity(line: Vector, p: RootVector, q: RootVector) {
  require p.is_lowest(), q.is_lowest(), p.is_at_infinity(), q.is_at_infinity()
  require line.is_finite_line(), are_incident(ordinary(line), p), are_incident(ordinary(line), q)
  claim p == q

  root_vectors.ordinary_incidence(ordinary(line), p)
  root_vectors.ordinary_incidence(ordinary(line), q)
  prove p.root.is_zero(), q.root.is_zero()
  steps_are_parallel(line, p.whole, q.whole)
  vectors.proportional_is_equal(p.whole, q.whole)
}

pub proof fn order_follows_the_walk(p: RootVector, q: RootVector, a: Vector, b: Vector) {
  require is_behind(p, q, step(a, b))
  claim not is_behind(p, q, step(b, a))
}

pub proof fn no_walk_starts_ahead(a: Vector, b: Vector) {
  claim not is_behind(ordinary(b), ordinary(a), step(a, b))
}
