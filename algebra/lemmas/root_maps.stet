// Why maps keep root points on their lines and conics.

part of root_vectors

proof fn transpose_changes_sides(m: Rows, u: RootVector, v: RootVector) {
  claim are_incident(u, v.mapped(m)) == are_incident(u.mapped(m.transposed()), v)
}

pub proof fn images_are_alike(m: Rows, u: RootVector, v: RootVector) {
  require u.is_like(v)
  claim u.mapped(m).is_like(v.mapped(m))

  prove every tried: RootVector {
    if tried.d > 0 {
      are_incident(tried, u.mapped(m)) == are_incident(tried, v.mapped(m))
    }
  } by {
    transpose_changes_sides(m, tried, u)
    transpose_changes_sides(m, tried, v)
  }
}

pub proof fn image_is_not_zero(m: Rows, v: RootVector) {
  require m.determinant() != 0, not v.is_zero()
  claim not v.mapped(m).is_zero()

  rows.image_is_not_zero(m, if v.whole.is_zero() { v.root } else { v.whole })
}

proof fn map_keeps_incidence(m: Rows, line: RootVector, point: RootVector) {
  require m.determinant() != 0
  claim are_incident(line.mapped(m.cofactors()), point.mapped(m)) == are_incident(line, point)

  rows.dot_is_scaled(m, line.whole, point.whole)
  rows.dot_is_scaled(m, line.whole, point.root)
  rows.dot_is_scaled(m, line.root, point.whole)
  rows.dot_is_scaled(m, line.root, point.root)
  root_sums.zero_ignores_scale(root_dot(line, point), line.d, point.d, m.determinant())
}

pub proof fn incidence_is_kept(
  m: Rows,
  line: RootVector,
  new_line: RootVector,
  point: RootVector,
  new_point: RootVector,
) {
  require m.determinant() != 0, line.d > 0, new_point.d > 0
  require line.mapped(m.cofactors()).is_like(new_line), point.mapped(m).is_like(new_point)
  claim are_incident(new_line, new_point) == are_incident(line, point)

  map_keeps_incidence(m, line, point)
  alike_are_on_the_same(point.mapped(m), new_point, line.mapped(m.cofactors()))
  alike_are_on_the_same(line.mapped(m.cofactors()), new_line, new_point)
}

pub proof fn alike_are_on_the_same_conics(conic: Rows, u: RootVector, v: RootVector) {
  require u.d > 0, v.d > 0, u.is_like(v)
  claim u.is_on(conic) == v.is_on(conic)

  images_are_alike(conic, u, v)
  alike_are_on_the_same(u.mapped(conic), v.mapped(conic), v)
}

proof fn map_keeps_conic(m: Rows, conic: Rows, pulled: Rows, point: RootVector) {
  require m.determinant() != 0, conic.is_symmetric()
  require pulled == conic.pulled_back(m.cofactors().transposed())
  claim point.mapped(m).is_on(pulled) == point.is_on(conic)

  gradient = point.mapped(conic.times(m.determinant()))
  rows.gradient_is_mapped_as_a_line(m, conic, point.whole)
  rows.gradient_is_mapped_as_a_line(m, conic, point.root)
  rows.apply_is_linear(conic, point.whole, m.determinant())
  rows.apply_is_linear(conic, point.root, m.determinant())
  map_keeps_incidence(m, gradient, point)
  conic_ignores_scale(conic, m.determinant(), point)
}

proof fn conic_ignores_scale(conic: Rows, k: Int, point: RootVector) {
  require k != 0
  claim point.is_on(conic.times(k)) == point.is_on(conic)

  sum = root_dot(point.mapped(conic), point)
  prove root_dot(point.mapped(conic.times(k)), point) == sum.times(k)
  root_sums.zero_ignores_scale(sum, point.d, point.d, k)
}

pub proof fn conic_is_kept(
  m: Rows,
  conic: Rows,
  new_conic: Rows,
  point: RootVector,
  new_point: RootVector,
) {
  require m.determinant() != 0, conic.is_symmetric(), m.sends_conic(conic, new_conic)
  require point.d > 0, new_point.d > 0, point.mapped(m).is_like(new_point)
  claim new_point.is_on(new_conic) == point.is_on(conic)

  pulled = conic.pulled_back(m.cofactors().transposed())
  map_keeps_conic(m, conic, pulled, point)
  conic_ignores_scale(new_conic, pulled.scale(), point.mapped(m))
  alike_are_on_the_same_conics(new_conic, point.mapped(m), new_point)
}

proof fn adjugate_sends_back(m: Rows, v: RootVector, image: RootVector) {
  require m.determinant() != 0, v.is_lowest(), v.mapped(m).is_like(image)
  claim image.mapped(m.cofactors().transposed()).reduces_to(v)

  (adjugate, multiple) = (m.cofactors().transposed(), v.times(m.determinant(), 0))
  rows.adjugate_undoes(m, v.whole)
  rows.adjugate_undoes(m, v.root)
  images_are_alike(adjugate, v.mapped(m), image)
  multiple_is_alike(v, m.determinant(), 0)
}

pub proof fn images_differ(
  m: Rows,
  u: RootVector,
  new_u: RootVector,
  v: RootVector,
  new_v: RootVector,
) {
  require m.determinant() != 0, u.is_lowest(), v.is_lowest(), u != v
  require u.mapped(m).reduces_to(new_u), v.mapped(m).reduces_to(new_v)
  claim new_u != new_v

  adjugate_sends_back(m, u, new_u)
  if new_u == new_v {
    reduces_one_way(new_u.mapped(m.cofactors().transposed()), u, v)
  }
}
