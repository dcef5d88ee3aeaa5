// When two points with roots have a line that one root can write.

part of root_vectors

pub proof fn incidence_with_one_root(u: RootVector, v: RootVector) {
  spec sum = root_dot(u, v)

  require u.d > 0, u.d == v.d

  claim are_incident(u, v) == (sum.one + sum.both * u.d == 0 and sum.first + sum.second == 0)

  root_sums.zero_with_like_roots(sum, u.d, u.d, u.d)
}

pub proof fn ordinary_takes_any_root(v: RootVector, d: Int) {
  require v.d > 0, d > 0, v.root.is_zero()
  claim v.is_like(RootVector { ..v, d })
}

pub proof fn like_root_is_rewritten(v: RootVector, e: Int, k: Int) {
  spec rewritten = RootVector { whole: v.whole.times(e), root: v.root.times(k), d: e }

  require v.d > 0, e > 0, k >= 0, k * k == v.d * e

  claim v.is_like(rewritten)

  rewritten_is_alike(v.whole, v.root, Rewriting { g: e, h: k, e, m: 1, f: v.d })
}

proof fn cross_has_both(u: RootVector, v: RootVector) {
  require u.d > 0, u.d == v.d
  claim are_incident(u.cross(v), u), are_incident(u.cross(v), v)

  incidence_with_one_root(u.cross(v), u)
}

proof fn zero_cross_is_proportional(u: RootVector, v: RootVector) {
  require u.d > 0, u.d == v.d, u.cross(v).is_zero()
  claim are_proportional(u, v)

  incidence_with_one_root(u.joined_to(corner(0)), v)
  incidence_with_one_root(u.joined_to(corner(1)), v)
  incidence_with_one_root(u.joined_to(corner(2)), v)
}

// `a` and `b` are u and v, written with the same root.
pub proof fn cross_joins(u: RootVector, a: RootVector, v: RootVector, b: RootVector) {
  require u.is_lowest(), v.is_lowest(), u != v, u.is_like(a), v.is_like(b), a.d > 0, a.d == b.d
  claim not a.cross(b).is_zero(), are_incident(a.cross(b), u), are_incident(a.cross(b), v)

  proportional_is_equal(u, v)
  alike_are_as_proportional(u, a, v)
  if a.cross(b).is_zero() { zero_cross_is_proportional(a, b) }
  cross_has_both(a, b)
}

pub proof fn carrier_has_its_point(v: RootVector) {
  require v.is_lowest(), not v.root.is_zero()
  claim not v.carrier().is_zero(), are_incident(ordinary(v.carrier()), v)
}

// A line is ordinary if both its parts have both of a point's parts.
pub proof fn line_is_the_carrier(line: RootVector, v: RootVector) {
  require line.is_tidy(), not line.is_zero(), not v.carrier().is_zero()
  require root_dot(line, v) == Sum { one: 0, first: 0, second: 0, both: 0 }
  claim line.is_like(ordinary(v.carrier()))

  n = v.carrier()
  vectors.is_along_join(v.whole, v.root, line.whole)
  vectors.is_along_join(v.whole, v.root, line.root)
  parallel_parts_are_ordinary(line, dot(n, n), n, dot(n, line.whole), dot(n, line.root))
}

proof fn parallel_parts_are_ordinary(line: RootVector, k: Int, n: Vector, a: Int, b: Int) {
  require line.is_tidy(), not line.is_zero(), k != 0, not n.is_zero()
  require line.whole.times(k) == n.times(a), line.root.times(k) == n.times(b)
  claim line.is_like(ordinary(n))

  base = RootVector { ..ordinary(n), d: line.d }
  vectors.scaling_keeps_zero(line.root, k)
  if b != 0 and a * a == line.d * b * b { root_sums.only_zero_is_a_solution(line.d, a, b) }
  multiple_is_alike(line, k, 0)
  multiple_is_alike(base, a, b)

  // k times the line is a + b√d times n.
  prove base.times(a, b) == line.times(k, 0)
  ordinary_multiple_is_alike(base, n, 1)
}

proof fn root_is_unlike_one(t: Int, d: Int, e: Int) {
  require t > 0, d > 0, e > 0, not is_square(d * e)
  claim not is_square(t * d) or not is_square(t * e)

  (j, k) = (root_below(t * d), root_below(t * e))
  if j * j == t * d and k * k == t * e { root_sums.only_zero_is_a_solution(d * e, j * k, t) }
}

proof fn unlike_root_needs_the_carrier(line: RootVector, u: RootVector, v: RootVector) {
  require line.is_tidy(), not line.is_zero(), u.d > 0, v.d > 0, not u.carrier().is_zero()
  require not is_square(line.d * u.d), are_incident(line, u), are_incident(line, v)
  claim are_incident(ordinary(u.carrier()), v)

  root_sums.zero_with_unlike_roots(root_dot(line, u), line.d, u.d)
  line_is_the_carrier(line, u)
  alike_are_on_the_same(line, ordinary(u.carrier()), v)
}

proof fn carriers_are_shared(u: RootVector, v: RootVector) {
  require u.d > 0, v.d > 0, not u.carrier().is_zero(), not v.carrier().is_zero()
  require are_incident(ordinary(v.carrier()), u)
  claim are_incident(ordinary(u.carrier()), v)

  ordinary_incidence(ordinary(v.carrier()), u)
  ordinary_incidence(ordinary(v.carrier()), v)
  line_is_the_carrier(ordinary(v.carrier()), u)
  alike_are_on_the_same(ordinary(v.carrier()), ordinary(u.carrier()), v)
}

pub proof fn only_the_carrier_can_join(u: RootVector, v: RootVector) {
  require u.is_lowest(), v.is_lowest(), not u.root.is_zero(), not v.root.is_zero()
  require not is_square(u.d * v.d), not are_incident(ordinary(u.carrier()), v)
  claim not u.shares_one_root_with(v)

  carrier_has_its_point(u)
  prove every line: RootVector {
    if line.is_tidy() and not line.is_zero() and are_incident(line, u) { not are_incident(line, v) }
  } by {
    root_is_unlike_one(line.d, u.d, v.d)
    if are_incident(line, v) {
      if is_square(line.d * u.d) {
        // The line's root is like u's, so it's unlike v's.
        unlike_root_needs_the_carrier(line, v, u)
        carriers_are_shared(u, v)
      } else {
        unlike_root_needs_the_carrier(line, u, v)
      }
    }
  }
}
