// Facts about the matrices of conics.

part of rows

pub proof fn reduced_is_a_conic(conic: Rows, lowest: Rows) {
  require conic.is_symmetric(), not conic.is_zero(), conic.reduces_to(lowest)
  claim lowest.is_symmetric() and not lowest.is_zero()

  vectors.cancel(conic.scale(), lowest.x.y, lowest.y.x)
  vectors.cancel(conic.scale(), lowest.x.w, lowest.w.x)
  vectors.cancel(conic.scale(), lowest.y.w, lowest.w.y)
}

pub proof fn reduced_has_same_points(conic: Rows, lowest: Rows, v: Vector) {
  require conic.reduces_to(lowest)
  claim (lowest.form(v) == 0) == (conic.form(v) == 0)

  prove lowest.times(conic.scale()).form(v) == conic.scale() * lowest.form(v)

  vectors.cancel(conic.scale(), lowest.form(v), 0)
}

proof fn form_ignores_scale(conic: Rows, v: Vector, k: Int) {
  require k != 0
  claim (conic.form(v.times(k)) == 0) == (conic.form(v) == 0)

  prove conic.form(v.times(k)) == k * k * conic.form(v)

  vectors.cancel(k, k, 0)
  vectors.cancel(k * k, conic.form(v), 0)
}

proof fn product_is_not_zero(m: Rows, n: Rows) {
  require not m.is_zero(), n.determinant() != 0
  claim not m.mul(n).is_zero()

  transpose_keeps_determinant(n)
  if not m.x.is_zero() { image_is_not_zero(n.transposed(), m.x) }
  if not m.y.is_zero() { image_is_not_zero(n.transposed(), m.y) }
  if not m.w.is_zero() { image_is_not_zero(n.transposed(), m.w) }
}

pub proof fn pullback_is_a_conic(conic: Rows, map: Rows) {
  require conic.is_symmetric(), not conic.is_zero(), map.determinant() != 0
  claim conic.pulled_back(map).is_symmetric() and not conic.pulled_back(map).is_zero()

  product_is_not_zero(conic, map)
  product_is_not_zero(conic.mul(map).transposed(), map)
}

proof fn pullback_has_preimages(conic: Rows, map: Rows, v: Vector) {
  claim conic.pulled_back(map).form(v) == conic.form(map.apply(v))
}

pub proof fn conic_is_kept(
  m: Rows,
  conic: Rows,
  new_conic: Rows,
  point: Vector,
  new_point: Vector,
) {
  require m.determinant() != 0, m.sends(point, new_point)
  require conic.pulled_back(m.cofactors().transposed()).reduces_to(new_conic)
  claim (new_conic.form(new_point) == 0) == (conic.form(point) == 0)

  back = m.cofactors().transposed()
  form_ignores_scale(new_conic, new_point, m.apply(point).scale())
  reduced_has_same_points(conic.pulled_back(back), new_conic, m.apply(point))
  pullback_has_preimages(conic, back, m.apply(point))
  adjugate_undoes(m, point)
  form_ignores_scale(conic, point, m.determinant())
}
