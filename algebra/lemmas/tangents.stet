// Facts about tangents.

part of rows

pub proof fn tangent_has_its_point(conic: Rows, p: Vector, tangent: Vector) {
  require conic.form(p) == 0, conic.sends(p, tangent)
  claim dot(tangent, p) == 0
}

// If the tangent at p had another point q of the conic, the tangents at both would be their join,
// and only a singular matrix sends two points to one line.
pub proof fn tangent_has_no_other(conic: Rows, p: Vector, tangent: Vector, q: Vector) {
  require conic.is_symmetric(), conic.determinant() != 0, p.is_lowest(), q.is_lowest()
  require conic.form(p) == 0, conic.form(q) == 0, conic.sends(p, tangent), dot(tangent, q) == 0
  claim p == q

  (at_p, at_q) = (conic.apply(p), conic.apply(q))
  vectors.dot_ignores_scale(tangent, at_p.scale(), q)
  vectors.proportional_is_equal(p, q)
  if not cross(p, q).is_zero() {
    vectors.join_is_unique(p, q, at_p, at_q)
    cofactors_map_joins(conic, p, q)
    cofactors_are_invertible(conic)
    image_is_not_zero(conic.cofactors(), cross(p, q))
  }
}

proof fn cofactors_map_joins(m: Rows, p: Vector, q: Vector) {
  claim m.cofactors().apply(cross(p, q)) == cross(m.apply(p), m.apply(q))
}
