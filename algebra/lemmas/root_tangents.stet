// Facts about the tangents at root points.

part of root_vectors

pub proof fn singular_is_on_conic(conic: Rows, point: RootVector) {
  require point.d > 0, point.mapped(conic).is_zero()
  claim point.is_on(conic)
}

pub proof fn tangent_has_its_point(conic: Rows, line: RootVector, point: RootVector) {
  require point.d > 0, line.is_tangent_to(conic, point)
  claim are_incident(line, point)

  alike_are_on_the_same(point.mapped(conic), line, point)
}

// La Hire's theorem: `point` is on the polar of `end` exactly when `end` is on its polar.
pub proof fn polars_are_mutual(
  conic: Rows,
  point: Vector,
  polar: Vector,
  end: RootVector,
  line: RootVector,
) {
  require conic.is_symmetric(),
    conic.sends(point, polar),
    end.d > 0,
    end.mapped(conic).is_like(line)
  claim are_incident(line, ordinary(point)) == are_incident(ordinary(polar), end)

  alike_are_on_the_same(end.mapped(conic), line, ordinary(point))
  ordinary_incidence(ordinary(point), end.mapped(conic))
  ordinary_incidence(ordinary(polar), end)
  rows.pairing_is_symmetric(conic, point, end.whole)
  rows.pairing_is_symmetric(conic, point, end.root)
  vectors.dot_ignores_scale(polar, conic.apply(point).scale(), end.whole)
  vectors.dot_ignores_scale(polar, conic.apply(point).scale(), end.root)
}

pub proof fn ordinary_tangent(conic: Rows, line: Vector, point: Vector) {
  require conic.is_symmetric(), conic.has_tangent(line, point)
  claim ordinary(line).is_tangent_to(conic, ordinary(point))

  ordinary_crossing(conic, line, point)
  ordinary_multiple_is_alike(ordinary(point).mapped(conic), line, conic.apply(point).scale())
}

pub proof fn tangent_at_ordinary_point(conic: Rows, line: RootVector, point: Vector) {
  require conic.is_symmetric(), line.is_tangent_to(conic, ordinary(point))
  claim line == ordinary(line.whole), conic.has_tangent(line.whole, point)

  ordinary_crossing(conic, point, point)
  ordinary_reduces(conic.apply(point), line)
}

// A tangent through a point of the conic is that point's own.
pub proof fn tangent_is_shared(
  conic: Rows,
  point: Vector,
  own: Vector,
  end: RootVector,
  line: RootVector,
) {
  require conic.is_symmetric(), point.is_lowest(), conic.has_tangent(own, point), end.is_lowest()
  require line.is_tangent_to(conic, end), are_incident(line, ordinary(point))
  claim line == ordinary(own)

  if end.root.is_zero() {
    tangent_at_ordinary_point(conic, line, end.whole)
    ordinary_incidence(line, ordinary(point))
    rows.tangent_is_shared(conic, point, own, end.whole, line.whole)
  } else {
    polars_are_mutual(conic, point, own, end, line)
    rows.tangent_has_its_point(conic, point, own)
    if not conic.contains(own) { root_crossing_has_no_ordinary_one(conic, own, end) }

    own_line_is_the_tangent(conic, own, end, line)
  }
}

proof fn own_line_is_the_tangent(conic: Rows, own: Vector, end: RootVector, line: RootVector) {
  require conic.is_symmetric(), own.is_lowest(), conic.contains(own), end.is_lowest()
  require not end.root.is_zero(), are_incident(ordinary(own), end), line.is_tangent_to(conic, end)
  claim line == ordinary(own)

  gradient = end.mapped(conic)
  crossing_by_parts(conic, own, end)
  carrier_has_its_point(end)
  alike_are_as_zero(gradient, line)
  prove conic.form(end.whole) == 0, conic.form(end.root) == 0
  rows.pairing_is_symmetric(conic, end.whole, end.root)
  line_is_the_carrier(gradient, end)
  line_is_the_carrier(ordinary(own), end)
  reduces_one_way(gradient, line, ordinary(own))
}

// This is the determinant of the three points' pairings, of which only their own aren't 0.
proof fn determinant_by_forms(conic: Rows, p: Vector, q: Vector, r: Vector) {
  require conic.is_symmetric()
  require dot(conic.apply(p), q) == 0, dot(conic.apply(r), p) == 0, dot(conic.apply(r), q) == 0
  claim conic.determinant() * volume(p, q, r) * volume(p, q, r)
    == conic.form(p) * conic.form(q) * conic.form(r)

  points = Rows { x: p, y: q, w: r }
  (at_p, at_q, at_r) = (conic.apply(p), conic.apply(q), conic.apply(r))
  rows.volume_is_scaled(conic, p, q, r)
  rows.volume_is_scaled(points, at_p, at_q, at_r)
  rows.pairing_is_symmetric(conic, p, r)
  rows.pairing_is_symmetric(conic, q, r)
  diagonal(points.apply(at_p), points.apply(at_q), points.apply(at_r))
}

proof fn diagonal(a: Vector, b: Vector, c: Vector) {
  require a.y == 0, a.w == 0, b.w == 0
  claim volume(a, b, c) == a.x * b.y * c.w
}

proof fn both_forms_are_zero(p: Int, q: Int, r: Int, d: Int) {
  require d > 0, r != 0, p + q * d == 0, p * q * r == 0
  claim p == 0 and q == 0
}

proof fn singular_by_tangent(conic: Rows, p: Vector, off: Vector) {
  require conic.is_symmetric(), conic.determinant() == 0, conic.form(off) != 0
  require conic.form(p) == 0, dot(conic.apply(p), off) == 0
  claim conic.apply(p).is_zero()

  rows.degenerate_by_tangent(conic, p, off, conic.apply(p))
}

pub proof fn no_tangent_leaves(conic: Rows, off: Vector, end: RootVector, line: RootVector) {
  require conic.is_symmetric(), conic.determinant() == 0, conic.form(off) != 0
  require end.d > 0, line.is_tangent_to(conic, end)
  claim not are_incident(line, ordinary(off))

  (p, q, gradient) = (end.whole, end.root, end.mapped(conic))
  alike_are_on_the_same(gradient, line, ordinary(off))
  alike_are_as_zero(gradient, line)
  ordinary_incidence(ordinary(off), gradient)
  if are_incident(line, ordinary(off)) {
    crossing_by_parts(conic, off, end)
    rows.pairing_is_symmetric(conic, p, q)
    rows.pairing_is_symmetric(conic, q, off)
    determinant_by_forms(conic, p, q, off)
    both_forms_are_zero(conic.form(p), conic.form(q), conic.form(off), end.d)
    singular_by_tangent(conic, p, off)
    singular_by_tangent(conic, q, off)
  }
}
