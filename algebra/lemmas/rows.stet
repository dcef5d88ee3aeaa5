// Facts about matrices.

part of rows

pub proof fn scale_divides(m: Rows) {
  claim m.x.is_divisible_by(m.scale()),
    m.y.is_divisible_by(m.scale()),
    m.w.is_divisible_by(m.scale())

  pair = euclid(m.w.content(), m.y.content())
  gcd.gcd_divides_both(m.w.content(), m.y.content())
  gcd.division_is_transitive(m.content(), pair, m.y.content())
  vectors.factor_of_content_divides(m.x, m.scale())
}

pub proof fn volume_is_scaled(m: Rows, a: Vector, b: Vector, c: Vector) {
  claim volume(m.apply(a), m.apply(b), m.apply(c)) == m.determinant() * volume(a, b, c)
}

pub proof fn product_is_invertible(m: Rows, n: Rows) {
  require m.determinant() != 0, n.determinant() != 0
  claim m.mul(n).determinant() != 0

  volume_is_scaled(n.transposed(), m.x, m.y, m.w)
  transpose_keeps_determinant(n)
  vectors.cancel(n.determinant(), m.determinant(), 0)
}

pub proof fn transpose_keeps_determinant(m: Rows) {
  claim m.transposed().determinant() == m.determinant()
}

pub proof fn cofactors_are_invertible(m: Rows) {
  require m.determinant() != 0
  claim m.cofactors().determinant() != 0

  prove m.cofactors().determinant() == m.determinant() * m.determinant()
}

pub proof fn adjugate_undoes(m: Rows, v: Vector) {
  claim m.cofactors().transposed().apply(m.apply(v)) == v.times(m.determinant())
}

pub proof fn image_is_not_zero(m: Rows, v: Vector) {
  require m.determinant() != 0, not v.is_zero()
  claim not m.apply(v).is_zero()

  adjugate_undoes(m, v)
  vectors.scaling_keeps_zero(v, m.determinant())
}

pub proof fn apply_is_linear(m: Rows, v: Vector, k: Int) {
  claim m.apply(v.times(k)) == m.apply(v).times(k)
  claim m.times(k).apply(v) == m.apply(v).times(k)
}

pub proof fn multiple_sends(lowest: Rows, k: Int, from: Vector, to: Vector) {
  require k != 0, lowest.sends(from, to)
  claim lowest.times(k).sends(from, to)

  j = lowest.apply(from).scale()
  vectors.proportional_reduces(lowest.times(k).apply(from), 1, to, j * k)
}

proof fn product_applies_both(m: Rows, n: Rows, v: Vector) {
  claim m.mul(n).apply(v) == m.apply(n.apply(v))
}

pub proof fn product_sends(first: Rows, second: Rows, both: Rows, p: Vector, q: Vector, r: Vector) {
  require first.sends(p, q), second.sends(q, r), second.mul(first).reduces_to(both)
  claim both.sends(p, r)

  scaled_product_sends(first, second, both, second.mul(first).scale(), p, q, r)
}

proof fn scaled_product_sends(
  first: Rows,
  second: Rows,
  both: Rows,
  scale: Int,
  p: Vector,
  q: Vector,
  r: Vector,
) {
  require first.sends(p, q), second.sends(q, r), scale != 0, second.mul(first) == both.times(scale)
  claim both.sends(p, r)

  (j, k) = (first.apply(p).scale(), second.apply(q).scale())
  product_applies_both(second, first, p)
  apply_is_linear(second, q, j)
  apply_is_linear(both, p, scale)
  vectors.scales_multiply(r, k, j)
  vectors.proportional_reduces(both.apply(p), scale, r, k * j)
}

pub proof fn inverse_sends(m: Rows, inverse: Rows, p: Vector, q: Vector) {
  require m.determinant() != 0, m.cofactors().transposed().reduces_to(inverse)
  require p.is_lowest(), m.sends(p, q)
  claim inverse.sends(q, p)

  adjugate = m.cofactors().transposed()
  (j, k) = (adjugate.scale(), m.apply(p).scale())
  adjugate_undoes(m, p)
  apply_is_linear(adjugate, q, k)
  apply_is_linear(inverse, q, j)
  vectors.scales_multiply(inverse.apply(q), j, k)
  vectors.proportional_reduces(inverse.apply(q), j * k, p, m.determinant())
}

pub proof fn inverse_cancels(m: Rows, inverse: Rows, both: Rows) {
  require m.determinant() != 0, m.cofactors().transposed().reduces_to(inverse)
  require inverse.mul(m).reduces_to(both)
  claim both == identity()

  (j, k) = (m.cofactors().transposed().scale(), inverse.mul(m).scale())
  adjugate_cancels(m)
  product_is_linear(inverse, j, m)
  scales_multiply(both, k, j)
  lowest_is_unique(identity(), m.determinant(), both, k * j)
}

proof fn adjugate_cancels(m: Rows) {
  claim m.cofactors().transposed().mul(m) == identity().times(m.determinant())

  columns = m.transposed()
  adjugate_undoes(m, identity().x)
  adjugate_undoes(m, identity().y)
  adjugate_undoes(m, identity().w)
  prove m.apply(identity().x) == columns.x, m.apply(identity().y) == columns.y
  prove m.apply(identity().w) == columns.w
}

proof fn product_is_linear(m: Rows, k: Int, n: Rows) {
  claim m.times(k).mul(n) == m.mul(n).times(k)
}

pub proof fn dot_is_scaled(m: Rows, line: Vector, point: Vector) {
  claim dot(m.cofactors().apply(line), m.apply(point)) == m.determinant() * dot(line, point)
}

pub proof fn incidence_is_kept(
  m: Rows,
  line: Vector,
  new_line: Vector,
  point: Vector,
  new_point: Vector,
) {
  require m.determinant() != 0, m.cofactors().sends(line, new_line), m.sends(point, new_point)
  claim (dot(new_line, new_point) == 0) == (dot(line, point) == 0)

  dot_is_scaled(m, line, point)
  vectors.cancel(m.determinant(), dot(line, point), 0)
  vectors.dot_ignores_scale(new_line, m.cofactors().apply(line).scale(), m.apply(point))
  vectors.dot_ignores_scale(new_point, m.apply(point).scale(), new_line)
}

pub proof fn equality_is_kept(m: Rows, p: Vector, new_p: Vector, q: Vector, new_q: Vector) {
  require m.determinant() != 0, p.is_lowest(), q.is_lowest(), m.sends(p, new_p), m.sends(q, new_q)
  claim (new_p == new_q) == (p == q)

  if p == q { vectors.reduces_one_way(m.apply(p), new_p, new_q) }
  if new_p == new_q {
    adjugate_sends_back(m, p, new_p)
    adjugate_sends_back(m, q, new_p)
    vectors.reduces_one_way(m.cofactors().transposed().apply(new_p), p, q)
  }
}

proof fn adjugate_sends_back(m: Rows, p: Vector, q: Vector) {
  require m.determinant() != 0, p.is_lowest(), m.sends(p, q)
  claim m.cofactors().transposed().sends(q, p)

  adjugate = m.cofactors().transposed()
  adjugate_undoes(m, p)
  apply_is_linear(adjugate, q, m.apply(p).scale())
  vectors.proportional_reduces(adjugate.apply(q), m.apply(p).scale(), p, m.determinant())
}

pub proof fn lining_up_is_kept(
  m: Rows,
  p: Vector,
  new_p: Vector,
  q: Vector,
  new_q: Vector,
  r: Vector,
  new_r: Vector,
) {
  require m.determinant() != 0, m.sends(p, new_p), m.sends(q, new_q), m.sends(r, new_r)
  claim (volume(new_p, new_q, new_r) == 0) == (volume(p, q, r) == 0)

  (i, j, k) = (m.apply(p).scale(), m.apply(q).scale(), m.apply(r).scale())
  volume_is_scaled(m, p, q, r)
  vectors.volume_ignores_scale(new_p, i, new_q, j, new_r, k)
  vectors.cancel(m.determinant(), volume(p, q, r), 0)
}

pub spec fn frame(a: Vector, b: Vector, c: Vector, d: Vector) -> Rows {
  Rows {
    x: a.times(volume(b, c, d)),
    y: b.times(volume(c, a, d)),
    w: c.times(volume(a, b, d)),
  }.transposed()
}

pub proof fn frame_is_invertible(a: Vector, b: Vector, c: Vector, d: Vector) {
  require volume(a, b, c) != 0, volume(a, b, d) != 0, volume(c, a, d) != 0, volume(b, c, d) != 0
  claim frame(a, b, c, d).determinant() != 0

  (i, j, k) = (volume(b, c, d), volume(c, a, d), volume(a, b, d))
  vectors.volume_ignores_scale(a, i, b, j, c, k)
  transpose_keeps_determinant(Rows { x: a.times(i), y: b.times(j), w: c.times(k) })
}

pub proof fn frame_sends(a: Vector, b: Vector, c: Vector, d: Vector, lowest: Rows) {
  require volume(a, b, c) != 0, volume(a, b, d) != 0, volume(c, a, d) != 0, volume(b, c, d) != 0
  require a.is_lowest(), b.is_lowest(), c.is_lowest(), d.is_lowest()
  require frame(a, b, c, d).reduces_to(lowest)
  claim lowest.sends(corner(0), a), lowest.sends(corner(1), b), lowest.sends(corner(2), c)
  claim lowest.sends(corner(3), d)

  m = frame(a, b, c, d)
  reduced_sends(m, lowest, corner(0), a, volume(b, c, d))
  reduced_sends(m, lowest, corner(1), b, volume(c, a, d))
  reduced_sends(m, lowest, corner(2), c, volume(a, b, d))

  // This is Cramer's rule.
  prove m.apply(corner(3)) == d.times(volume(a, b, c))
  reduced_sends(m, lowest, corner(3), d, volume(a, b, c))
}

proof fn reduced_sends(m: Rows, lowest: Rows, from: Vector, to: Vector, k: Int) {
  require m.reduces_to(lowest), to.is_lowest(), k != 0, m.apply(from) == to.times(k)
  claim lowest.sends(from, to)

  vectors.proportional_reduces(lowest.apply(from), m.scale(), to, k)
}
