// Why a walk goes into a parabola at its first crossing, and comes out at its second.

part of parabolas

proof fn slope_is_reversed(conic: Rows, point: Vector, direction: Vector) {
  claim slope(conic, point, direction.times(-1)) == -slope(conic, point, direction)
  claim slope(conic, point.times(-1), direction) == -slope(conic, point, direction)
}

pub proof fn no_walk_enters_where_it_leaves(conic: Rows, crossing: RootVector, direction: Vector) {
  claim not (enters_at(conic, crossing, direction) and leaves_at(conic, crossing, direction))

  slope_is_reversed(conic, crossing.whole, direction)
  slope_is_reversed(conic, crossing.root, direction)
}

// A line that crosses a parabola at infinity is parallel to its axis. A walk along it goes in at
// the other crossing if it heads for the center, and otherwise comes out.
pub proof fn walk_along_the_axis(
  conic: Rows,
  line: Vector,
  near: RootVector,
  far: RootVector,
  direction: Vector,
) {
  require conic.is_symmetric(), is_parabola(conic), line.is_finite_line()
  require near.is_lowest(), not near.is_at_infinity()
  require far.is_lowest(), far.is_at_infinity(), far.crosses(conic, line)
  require direction.is_along(line), not direction.is_zero()
  claim leaves_at(conic, near, direction) == (dot(conic.center(), direction) < 0)
  claim enters_at(conic, near, direction) != leaves_at(conic, near, direction)

  root_vectors.crossing_by_parts(conic, line, far)
  prove far.root.is_zero()
  root_order.steps_are_parallel(line, far.whole, direction)
  parallel_is_on_conic_too(conic, far.whole, direction)
  slope_along_the_axis(conic, near.whole, direction)
  slope_along_the_axis(conic, near.root, direction)
  slope_is_reversed(conic, near.whole, direction)
  slope_is_reversed(conic, near.root, direction)
}

proof fn parallel_is_on_conic_too(conic: Rows, u: Vector, v: Vector) {
  require u.is_at_infinity(), v.is_at_infinity(), are_proportional(u, v)
  require not u.is_zero(), conic.form(u) == 0
  claim conic.form(v) == 0

  prove u.x * u.x * conic.form(v) == v.x * v.x * conic.form(u)
  prove u.y * u.y * conic.form(v) == v.y * v.y * conic.form(u)
}

proof fn slope_along_the_axis(conic: Rows, point: Vector, axis: Vector) {
  spec heading = dot(conic.center(), axis)

  require conic.is_symmetric(), is_parabola(conic)
  require axis.is_at_infinity(), not axis.is_zero(), conic.form(axis) == 0

  claim if point.is_at_infinity() { slope(conic, point, axis) == 0 }
  claim if point.w > 0 {
    slope(conic, point, axis) != 0 and (slope(conic, point, axis) < 0) == (heading < 0)
  }

  // The tangent there is the line at infinity.
  (tangent, determinant) = (conic.apply(axis), conic.determinant())
  prove tangent.x == 0, tangent.y == 0
  prove slope(conic, point, axis) == determinant * tangent.w * point.w

  // The center's tangent is (0, 0, determinant), so the two tangents compare as their points do.
  prove tangent.w * heading == determinant * dot(axis, axis)
  if point.w > 0 {
    signs_agree(determinant, tangent.w, heading, dot(axis, axis), point.w)
  }
}

proof fn signs_agree(a: Int, b: Int, c: Int, j: Int, k: Int) {
  require a != 0, j > 0, k > 0, b * c == a * j
  claim a * b * k != 0, (a * b * k < 0) == (c < 0)
}

// Any other line is inside the parabola just between its two crossings.
pub proof fn walk_along_a_chord(
  conic: Rows,
  line: Vector,
  p: RootVector,
  q: RootVector,
  direction: Vector,
) {
  require is_parabola(conic), are_two_crossings(conic, line, p, q), line.is_finite_line()
  require direction.is_along(line), is_behind(p, q, direction)
  claim enters_at(conic, p, direction), leaves_at(conic, q, direction)

  root_order.crossings_are_ordinary_or_conjugate(conic, line, p, q)
  root_vectors.crossing_by_parts(conic, line, p)
  root_vectors.crossing_by_parts(conic, line, q)
  slope_is_reversed(conic, q.whole, direction)
  slope_is_reversed(conic, q.root, direction)
  if p.root.is_zero() and q.root.is_zero() {
    chord = step(p.whole, q.whole)
    slopes_of_an_ordinary_chord(conic, p.whole, q.whole)
    slope_follows_the_walk(conic, line, p.whole, chord, direction)
    slope_follows_the_walk(conic, line, q.whole, chord, direction)
  } else {
    slopes_of_a_root_chord(conic, q)
    prove dot(direction, root_order.root_step(p, q).whole) == 0
    prove dot(direction, root_order.root_step(p, q).root) == 2 * q.whole.w * dot(direction, q.root)
    slope_follows_the_walk(conic, line, q.whole, q.root, direction)
    slope_follows_the_walk(conic, line, q.root, q.root, direction)
  }
}

proof fn infinity_is_never_inside(conic: Rows, direction: Vector) {
  require conic.is_symmetric(), conic.center().is_at_infinity(), direction.is_at_infinity()
  claim conic.determinant() * conic.form(direction) <= 0

  turn = cross(conic.center(), direction).w
  prove conic.determinant() * conic.form(direction) == -(turn * turn)
}

proof fn slopes_of_an_ordinary_chord(conic: Rows, p: Vector, q: Vector) {
  require conic.is_symmetric(), is_parabola(conic)
  require p.w > 0, q.w > 0, conic.form(p) == 0, conic.form(q) == 0, not step(p, q).is_zero()
  claim slope(conic, p, step(p, q)) > 0, slope(conic, q, step(p, q)) < 0

  pairing = dot(p, conic.apply(q))
  if pairing == 0 { rows.only_degenerate_has_a_line(conic, p, q) }
  infinity_is_never_inside(conic, step(p, q))
  form_along_a_step(conic, p, q)
  prove conic.determinant() * pairing > 0
}

proof fn form_along_a_step(conic: Rows, p: Vector, q: Vector) {
  spec pairing = dot(p, conic.apply(q))
  spec at_p = dot(conic.apply(p), step(p, q))
  spec at_q = dot(conic.apply(q), step(p, q))

  require conic.is_symmetric()

  claim at_p == p.w * pairing - q.w * conic.form(p), at_q == p.w * conic.form(q) - q.w * pairing
  claim conic.form(step(p, q)) == p.w * at_q - q.w * at_p
}

// The crossing's whole part is the middle of the chord, and its root part points from there to it.
proof fn slopes_of_a_root_chord(conic: Rows, end: RootVector) {
  require conic.is_symmetric(), is_parabola(conic)
  require end.d > 0, end.is_on(conic), end.whole.w > 0, end.root.w == 0, not end.root.is_zero()
  claim slope(conic, end.whole, end.root) == 0, slope(conic, end.root, end.root) < 0

  root_vectors.crossing_by_parts(conic, end.carrier(), end)
  if conic.form(end.root) == 0 { rows.only_degenerate_has_a_line(conic, end.whole, end.root) }
  infinity_is_never_inside(conic, end.root)
}

// Two steps that go the same way along a line have slopes of the same sign.
proof fn slope_follows_the_walk(conic: Rows, line: Vector, point: Vector, u: Vector, v: Vector) {
  require line.is_finite_line(), u.is_along(line), v.is_along(line), dot(v, u) > 0
  claim (slope(conic, point, u) > 0) == (slope(conic, point, v) > 0)
  claim (slope(conic, point, u) < 0) == (slope(conic, point, v) < 0)

  root_order.steps_are_parallel(line, u, v)
  vectors.positive_square(u)
  prove slope(conic, point, v) * dot(u, u) == slope(conic, point, u) * dot(v, u)
}
