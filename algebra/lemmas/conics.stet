// Facts about the matrices of conics.

part of rows

pub proof fn reduced_is_a_conic(conic: Rows, lowest: Rows) {
  require conic.is_symmetric(), not conic.is_zero(), conic.reduces_to(lowest)
  claim lowest.is_symmetric() and not lowest.is_zero()

  vectors.cancel(conic.scale(), lowest.x.y, lowest.y.x)
  vectors.cancel(conic.scale(), lowest.x.w, lowest.w.x)
  vectors.cancel(conic.scale(), lowest.y.w, lowest.w.y)
}

pub proof fn reduced_has_same_points(conic: Rows, lowest: Rows, v: Vector) {
  require conic.reduces_to(lowest)
  claim (lowest.form(v) == 0) == (conic.form(v) == 0)

  prove lowest.times(conic.scale()).form(v) == conic.scale() * lowest.form(v)
}

pub proof fn side_ignores_scale(conic: Rows, v: Vector, k: Int) {
  require k != 0
  claim (conic.form(v.times(k)) < 0) == (conic.form(v) < 0)
  claim (conic.form(v.times(k)) > 0) == (conic.form(v) > 0)

  square_keeps_sign(k, conic.form(v), conic.form(v.times(k)))
}

proof fn square_keeps_sign(k: Int, n: Int, product: Int) {
  require k != 0, product == k * k * n
  claim (product < 0) == (n < 0), (product > 0) == (n > 0)
}

proof fn product_is_not_zero(m: Rows, n: Rows) {
  require not m.is_zero(), n.determinant() != 0
  claim not m.mul(n).is_zero()

  // Whichever row isn't zero stays so.
  if not m.x.is_zero() { image_is_not_zero(n.transposed(), m.x) }
  if not m.y.is_zero() { image_is_not_zero(n.transposed(), m.y) }
  if not m.w.is_zero() { image_is_not_zero(n.transposed(), m.w) }  // The last case.
}

pub proof fn pullback_is_a_conic(conic: Rows, map: Rows) {
  require conic.is_symmetric(), not conic.is_zero(), map.determinant() != 0
  claim conic.pulled_back(map).is_symmetric() and not conic.pulled_back(map).is_zero()

  product_is_not_zero(conic, map)
  product_is_not_zero(conic.mul(map).transposed(), map)
}

proof fn pullback_has_preimages(conic: Rows, map: Rows, v: Vector) {
  claim conic.pulled_back(map).form(v) == conic.form(map.apply(v))

  product_applies_both(conic.mul(map).transposed(), map, v)
  transpose_changes_sides(conic.mul(map), v, map.apply(v))
}

proof fn transpose_changes_sides(m: Rows, u: Vector, v: Vector) {
  claim dot(u, m.transposed().apply(v)) == dot(v, m.apply(u))
}

pub proof fn conic_is_kept(
  m: Rows,
  conic: Rows,
  new_conic: Rows,
  point: Vector,
  new_point: Vector,
) {
  require m.determinant() != 0, m.sends(point, new_point)
  require conic.pulled_back(m.cofactors().transposed()).reduces_to(new_conic)
  claim (new_conic.form(new_point) == 0) == (conic.form(point) == 0)

  back = m.cofactors().transposed()
  side_ignores_scale(new_conic, new_point, m.apply(point).scale())
  reduced_has_same_points(conic.pulled_back(back), new_conic, m.apply(point))
  pullback_has_preimages(conic, back, m.apply(point))
  adjugate_undoes(m, point)
  side_ignores_scale(conic, point, m.determinant())
}

// The matrix that Conic.through builds.
pub spec fn through(a: Vector, b: Vector, c: Vector, d: Vector, e: Vector) -> Rows {
  first = line_pair(cross(a, b).times(volume(a, c, e)), cross(c, d).times(volume(b, d, e)))
  second = line_pair(cross(a, c).times(-volume(a, b, e)), cross(b, d).times(volume(c, d, e)))
  first.plus(second)
}

proof fn form_of_pair(l: Vector, j: Int, m: Vector, k: Int, v: Vector) {
  claim line_pair(l.times(j), m.times(k)).is_symmetric()
  claim line_pair(l.times(j), m.times(k)).form(v) == 2 * j * k * dot(l, v) * dot(m, v)
}

proof fn form_of_sum(m: Rows, n: Rows, v: Vector) {
  claim m.plus(n).form(v) == m.form(v) + n.form(v)
}

proof fn form_of_through(a: Vector, b: Vector, c: Vector, d: Vector, e: Vector, v: Vector) {
  claim through(a, b, c, d, e).is_symmetric()
  claim through(a, b, c, d, e).form(v)
    == 2 * (
      volume(a, c, e) * volume(b, d, e) * volume(a, b, v) * volume(c, d, v)
        - volume(a, b, e) * volume(c, d, e) * volume(a, c, v) * volume(b, d, v)
    )

  (ace, bde, abe, cde) = (volume(a, c, e), volume(b, d, e), volume(a, b, e), volume(c, d, e))
  form_of_pair(cross(a, b), ace, cross(c, d), bde, v)
  form_of_pair(cross(a, c), -abe, cross(b, d), cde, v)
  first = line_pair(cross(a, b).times(ace), cross(c, d).times(bde))
  form_of_sum(first, line_pair(cross(a, c).times(-abe), cross(b, d).times(cde)), v)
}

pub proof fn through_has_all(a: Vector, b: Vector, c: Vector, d: Vector, e: Vector, lowest: Rows) {
  require through(a, b, c, d, e).reduces_to(lowest)
  claim lowest.form(a) == 0, lowest.form(b) == 0, lowest.form(c) == 0, lowest.form(d) == 0
  claim lowest.form(e) == 0

  through_has(a, b, c, d, e, lowest, a)
  through_has(a, b, c, d, e, lowest, b)
  through_has(a, b, c, d, e, lowest, c)
  through_has(a, b, c, d, e, lowest, d)
  through_has(a, b, c, d, e, lowest, e)
}

proof fn through_has(
  a: Vector,
  b: Vector,
  c: Vector,
  d: Vector,
  e: Vector,
  lowest: Rows,
  v: Vector,
) {
  require through(a, b, c, d, e).reduces_to(lowest)
  require v == e
    or ((volume(a, b, v) == 0 or volume(c, d, v) == 0)
      and (volume(a, c, v) == 0 or volume(b, d, v) == 0))
  claim lowest.form(v) == 0

  form_of_through(a, b, c, d, e, v)
  reduced_has_same_points(through(a, b, c, d, e), lowest, v)
}

pub spec fn in_line(p: Vector, q: Vector, r: Vector, s: Vector) -> Bool {
  volume(p, q, r) == 0 and volume(p, q, s) == 0
}

// At a point on one line of the second pair, only the first pair counts, and the other way round.
// Some such point is off the conic, unless four of the five line up, so its matrix isn't zero.
pub proof fn through_is_a_conic(a: Vector, b: Vector, c: Vector, d: Vector, e: Vector) {
  require not in_line(a, b, c, d), not in_line(a, c, b, d), not in_line(a, d, b, c)
  require not in_line(b, c, a, d), not in_line(b, d, a, c), not in_line(c, d, a, b)
  require not in_line(a, e, b, c), not in_line(b, e, a, d), not in_line(c, e, a, d)
  require not in_line(d, e, b, c)
  claim through(a, b, c, d, e).is_symmetric() and not through(a, b, c, d, e).is_zero()

  (abc, abd, acd, bcd) = (volume(a, b, c), volume(a, b, d), volume(a, c, d), volume(b, c, d))
  vectors.volume_in_any_order(a, b, c)
  vectors.volume_in_any_order(a, b, d)
  vectors.volume_in_any_order(a, c, d)
  vectors.volume_in_any_order(b, c, d)

  // For a pair of lines that has a weight, one of the two points that are tried is off that pair.
  some_pair_has_a_weight(a, b, c, d, e)
  off_first_pair(a, b, c, d, e, a.plus(c), abc, acd)
  off_first_pair(a, b, c, d, e, b.plus(d), abd, bcd)
  off_second_pair(a, b, c, d, e, a.plus(b), -abc, abd)
  off_second_pair(a, b, c, d, e, c.plus(d), acd, -bcd)
}

// Two triples that line up and share two points would make four in line.
proof fn some_pair_has_a_weight(a: Vector, b: Vector, c: Vector, d: Vector, e: Vector) {
  require not in_line(a, e, b, c), not in_line(b, e, a, d), not in_line(c, e, a, d)
  require not in_line(d, e, b, c)
  claim (volume(a, c, e) != 0 and volume(b, d, e) != 0)
    or (volume(a, b, e) != 0 and volume(c, d, e) != 0)

  // Without these, the search only just succeeds.
  prove volume(a, e, b) == -volume(a, b, e)
    and volume(b, e, a) == volume(a, b, e)
    and volume(a, e, c) == -volume(a, c, e)
    and volume(c, e, a) == volume(a, c, e)
    and volume(b, e, d) == -volume(b, d, e)
    and volume(d, e, b) == volume(b, d, e)
    and volume(c, e, d) == -volume(c, d, e)
    and volume(d, e, c) == volume(c, d, e)
}

proof fn off_first_pair(
  a: Vector,
  b: Vector,
  c: Vector,
  d: Vector,
  e: Vector,
  v: Vector,
  ab: Int,
  cd: Int,
) {
  require volume(a, c, v) == 0 or volume(b, d, v) == 0, ab == volume(a, b, v), cd == volume(c, d, v)
  claim through(a, b, c, d, e).is_symmetric()
  claim if volume(a, c, e) != 0 and volume(b, d, e) != 0 and ab != 0 and cd != 0 {
    not through(a, b, c, d, e).is_zero()
  }

  form_of_through(a, b, c, d, e, v)
  zero_has_every_point(through(a, b, c, d, e), v)
  product_of_four(volume(a, c, e), volume(b, d, e), ab, cd)
}

proof fn off_second_pair(
  a: Vector,
  b: Vector,
  c: Vector,
  d: Vector,
  e: Vector,
  v: Vector,
  ac: Int,
  bd: Int,
) {
  require volume(a, b, v) == 0 or volume(c, d, v) == 0, ac == volume(a, c, v), bd == volume(b, d, v)
  claim if volume(a, b, e) != 0 and volume(c, d, e) != 0 and ac != 0 and bd != 0 {
    not through(a, b, c, d, e).is_zero()
  }

  form_of_through(a, b, c, d, e, v)
  zero_has_every_point(through(a, b, c, d, e), v)
  product_of_four(volume(a, b, e), volume(c, d, e), ac, bd)
}

proof fn zero_has_every_point(conic: Rows, v: Vector) {
  claim if conic.is_zero() { conic.form(v) == 0 }
}

proof fn product_of_four(p: Int, q: Int, r: Int, s: Int) {
  claim (p * q * r * s == 0) == (p == 0 or q == 0 or r == 0 or s == 0)
}
