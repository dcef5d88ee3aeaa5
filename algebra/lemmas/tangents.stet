// Facts about tangents.

part of rows

pub proof fn tangent_has_its_point(conic: Rows, p: Vector, tangent: Vector) {
  require conic.form(p) == 0, conic.sends(p, tangent)
  claim dot(tangent, p) == 0
}

// If the tangent at p had another point q of the conic, the tangents at both would be their join,
// and only a singular matrix sends two points to one line.
pub proof fn tangent_has_no_other(conic: Rows, p: Vector, tangent: Vector, q: Vector) {
  require conic.is_symmetric(), conic.determinant() != 0, p.is_lowest(), q.is_lowest()
  require conic.form(p) == 0, conic.form(q) == 0, conic.sends(p, tangent), dot(tangent, q) == 0
  claim p == q

  (at_p, at_q) = (conic.apply(p), conic.apply(q))
  vectors.dot_ignores_scale(tangent, at_p.scale(), q)
  vectors.proportional_is_equal(p, q)
  if not cross(p, q).is_zero() {
    vectors.join_is_unique(p, q, at_p, at_q)
    cofactors_map_joins(conic, p, q)
    cofactors_are_invertible(conic)
    image_is_not_zero(conic.cofactors(), cross(p, q))
  }
}

proof fn cofactors_map_joins(m: Rows, p: Vector, q: Vector) {
  claim m.cofactors().apply(cross(p, q)) == cross(m.apply(p), m.apply(q))
}

pub proof fn cutting_ignores_scale(conic: Rows, line: Vector, lowest: Vector) {
  require line.reduces_to(lowest)
  claim conic.is_cut_by(line) == conic.is_cut_by(lowest)

  prove every ends: Segment {
    (dot(line, ends.from) == 0 and dot(line, ends.to) == 0)
      == (dot(lowest, ends.from) == 0 and dot(lowest, ends.to) == 0)
  } by {
    vectors.dot_ignores_scale(lowest, line.scale(), ends.from)
  }
}

pub proof fn pairing_is_symmetric(conic: Rows, p: Vector, q: Vector) {
  require conic.is_symmetric()
  claim dot(conic.apply(p), q) == dot(conic.apply(q), p)
}

// La Hire's theorem: q is on p's polar exactly when p is on q's.
pub proof fn polars_are_mutual(conic: Rows, p: Vector, at_p: Vector, q: Vector, at_q: Vector) {
  require conic.is_symmetric(), conic.sends(p, at_p), conic.sends(q, at_q)
  claim (dot(at_p, q) == 0) == (dot(at_q, p) == 0)

  pairing_is_symmetric(conic, p, q)
  vectors.dot_ignores_scale(at_p, conic.apply(p).scale(), q)
  vectors.dot_ignores_scale(at_q, conic.apply(q).scale(), p)
}

pub proof fn tangent_is_shared(conic: Rows, p: Vector, at_p: Vector, q: Vector, at_q: Vector) {
  require conic.is_symmetric(), p.is_lowest(), q.is_lowest()
  require conic.has_tangent(at_p, p), conic.has_tangent(at_q, q), dot(at_q, p) == 0
  claim at_p == at_q

  if p == q {
    vectors.reduces_one_way(conic.apply(p), at_p, at_q)
  } else {
    tangent_has_its_point(conic, p, at_p)
    polars_are_mutual(conic, p, at_p, q, at_q)
    vectors.proportional_is_equal(p, q)
    vectors.join_is_unique(p, q, at_p, at_q)
    vectors.proportional_is_equal(at_p, at_q)
  }
}

// This is the determinant of the three points' pairings, of which those with p's tangent are 0.
proof fn determinant_by_tangent(conic: Rows, p: Vector, q: Vector, r: Vector) {
  require conic.is_symmetric(), conic.form(p) == 0, dot(conic.apply(p), q) == 0
  claim conic.determinant() * volume(p, q, r) * volume(p, q, r)
    == -conic.form(q) * dot(conic.apply(p), r) * dot(conic.apply(p), r)

  points = Rows { x: p, y: q, w: r }
  (at_p, at_q, at_r) = (conic.apply(p), conic.apply(q), conic.apply(r))
  volume_is_scaled(conic, p, q, r)
  volume_is_scaled(points, at_p, at_q, at_r)
  pairing_is_symmetric(conic, p, q)
  pairing_is_symmetric(conic, p, r)
  volume_with_three_zeros(points.apply(at_p), points.apply(at_q), points.apply(at_r))
}

proof fn volume_with_three_zeros(a: Vector, b: Vector, c: Vector) {
  require a.x == 0, a.y == 0, b.x == 0, c.x == a.w
  claim volume(a, b, c) == -b.y * a.w * a.w
}

pub proof fn degenerate_has_its_tangents(conic: Rows, p: Vector, tangent: Vector, q: Vector) {
  require conic.is_symmetric(), conic.determinant() == 0
  require conic.has_tangent(tangent, p), dot(tangent, q) == 0
  claim conic.form(q) == 0

  vectors.dot_ignores_scale(tangent, conic.apply(p).scale(), tangent)
  vectors.positive_square(tangent)
  degenerate_by_tangent(conic, p, q, tangent)
}

pub proof fn only_degenerate_has_a_line(conic: Rows, p: Vector, q: Vector) {
  require conic.is_symmetric(), not cross(p, q).is_zero()
  require conic.form(p) == 0, conic.form(q) == 0, dot(p, conic.apply(q)) == 0
  claim conic.determinant() == 0

  degenerate_by_tangent(conic, p, q, cross(p, q))
}

pub proof fn degenerate_by_tangent(conic: Rows, p: Vector, q: Vector, r: Vector) {
  require conic.is_symmetric(), conic.form(p) == 0, dot(conic.apply(p), q) == 0
  claim (conic.determinant() == 0 or volume(p, q, r) == 0)
    == (conic.form(q) == 0 or dot(conic.apply(p), r) == 0)

  determinant_by_tangent(conic, p, q, r)
}

pub proof fn gradient_is_mapped_as_a_line(m: Rows, conic: Rows, p: Vector) {
  require conic.is_symmetric()
  claim conic.pulled_back(m.cofactors().transposed()).apply(m.apply(p))
    == m.cofactors().apply(conic.apply(p).times(m.determinant()))

  back = m.cofactors().transposed()
  product_applies_both(conic.mul(back).transposed(), back, m.apply(p))
  adjugate_undoes(m, p)
  transpose_of_product(conic, back)
  product_applies_both(m.cofactors(), conic, p.times(m.determinant()))
  apply_is_linear(conic, p, m.determinant())
}

pub proof fn polar_is_kept(m: Rows, conic: Rows, new_conic: Rows, point: Pair, polar: Pair) {
  require m.determinant() != 0, conic.is_symmetric(), conic.sends(point.from, polar.from)
  require m.sends_conic(conic, new_conic), m.sends(point.from, point.to)
  require m.cofactors().sends(polar.from, polar.to)
  claim new_conic.sends(point.to, polar.to)

  pulled = conic.pulled_back(m.cofactors().transposed())
  (i, j) = (pulled.scale(), point.scale_in(m))
  (k, l) = (point.scale_in(conic) * m.determinant(), polar.scale_in(m.cofactors()))
  gradient_is_mapped_as_a_line(m, conic, point.from)
  apply_is_linear(pulled, point.to, j)
  apply_is_linear(new_conic, point.to, i)
  vectors.scales_multiply(new_conic.apply(point.to), i, j)
  vectors.scales_multiply(polar.from, point.scale_in(conic), m.determinant())
  apply_is_linear(m.cofactors(), polar.from, k)
  vectors.scales_multiply(polar.to, l, k)
  vectors.proportional_reduces(new_conic.apply(point.to), i * j, polar.to, l * k)
}
