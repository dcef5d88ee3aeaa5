// Why the code's fraction is the cross-ratio, and why no map changes it.

part of ratios

// The fraction that the code works out.
pub spec fn Four.terms(self) -> Vector {
  Vector { x: dot(cross(@a, @c), cross(@b, @d)), y: 0, w: dot(cross(@b, @c), cross(@a, @d)) }
}

pub proof fn terms_give_ratio(four: Four, line: Vector, ratio: Vector) {
  require not line.is_zero(), four.is_on(line), four.terms().reduces_to(ratio)
  claim four.has_ratio(ratio)

  prove every apex: Vector {
    ratio.x * four.denominator(apex) == ratio.w * four.numerator(apex)
  } by {
    terms_agree_with_apex(four, line, ratio, apex)
  }

  own_apex_is_not_zero(cross(four.a, four.c), cross(four.b, four.d))
}

// Four that share a line give 0/0 only if three are equal.
pub proof fn shared_line_gives_terms(four: Four, line: Vector) {
  require four.a.is_lowest(), four.b.is_lowest(), four.c.is_lowest(), four.d.is_lowest()
  require not line.is_zero(), four.is_on(line), not four.has_three_equal()
  claim four.is_in_line(), not four.terms().is_zero()

  vectors.shared_line_has_no_volume(line, four.a, four.b, four.c)
  vectors.shared_line_has_no_volume(line, four.a, four.b, four.d)
  vectors.shared_line_has_no_volume(line, four.a, four.c, four.d)
  vectors.shared_line_has_no_volume(line, four.b, four.c, four.d)
  distances_are_not_zero(line, four.a, four.c, four.b, four.d)
  distances_are_not_zero(line, four.b, four.c, four.a, four.d)
}

proof fn distances_are_not_zero(line: Vector, p: Vector, q: Vector, r: Vector, s: Vector) {
  require p.is_lowest(), q.is_lowest(), r.is_lowest(), s.is_lowest(), not line.is_zero()
  require dot(line, p) == 0, dot(line, q) == 0, dot(line, r) == 0, dot(line, s) == 0
  claim if p != q and r != s { dot(cross(p, q), cross(r, s)) != 0 }

  vectors.proportional_is_equal(p, q)
  vectors.proportional_is_equal(r, s)
  vectors.triple_product(line, p, q)
  if p != q and r != s { parallels_have_a_product(line, cross(p, q), cross(r, s)) }
}

proof fn parallels_have_a_product(line: Vector, u: Vector, v: Vector) {
  require not line.is_zero(), not u.is_zero(), not v.is_zero()
  require cross(line, u).is_zero(), cross(line, v).is_zero()
  claim dot(u, v) != 0

  vectors.positive_square(v)
  prove dot(u, line) != 0
  prove dot(line, v) != 0 by { swap_factors(line, v, v, line) }
  swap_factors(line, u, v, line)
}

proof fn own_apex_is_not_zero(u: Vector, v: Vector) {
  claim if dot(u, v) != 0 { dot(u, u) * dot(v, u) != 0 }
}

proof fn terms_agree_with_apex(four: Four, line: Vector, ratio: Vector, apex: Vector) {
  require not line.is_zero(), four.is_on(line), four.terms().reduces_to(ratio)
  claim ratio.x * four.denominator(apex) == ratio.w * four.numerator(apex)

  vectors.positive_square(line)
  areas_follow_bases(line, four.a, four.c, four.b, four.d, apex)
  areas_follow_bases(line, four.b, four.c, four.a, four.d, apex)
  same_fraction(
    four.numerator(apex),
    four.denominator(apex),
    dot(line, line),
    ratio,
    four.terms().scale() * dot(line, apex) * dot(line, apex),
  )
}

proof fn same_fraction(top: Int, bottom: Int, j: Int, ratio: Vector, k: Int) {
  require j != 0, top * j == ratio.x * k, bottom * j == ratio.w * k
  claim ratio.x * bottom == ratio.w * top
}

proof fn areas_follow_bases(
  line: Vector,
  p: Vector,
  q: Vector,
  r: Vector,
  s: Vector,
  apex: Vector,
) {
  require dot(line, p) == 0, dot(line, q) == 0, dot(line, r) == 0, dot(line, s) == 0
  claim volume(p, q, apex) * volume(r, s, apex) * dot(line, line)
    == dot(cross(p, q), cross(r, s)) * dot(line, apex) * dot(line, apex)

  vectors.triple_product(line, p, q)
  along_one_line(line, cross(p, q), cross(r, s), apex)
}

proof fn along_one_line(line: Vector, u: Vector, v: Vector, apex: Vector) {
  require cross(line, u).is_zero(), cross(line, v).is_zero()
  claim dot(u, apex) * dot(v, apex) * dot(line, line)
    == dot(u, v) * dot(line, apex) * dot(line, apex)

  swap_factors(line, u, apex, line)
  prove dot(v, apex) * dot(u, line) == dot(line, apex) * dot(u, v)
}

proof fn swap_factors(line: Vector, u: Vector, p: Vector, q: Vector) {
  require cross(line, u).is_zero()
  claim dot(u, p) * dot(line, q) == dot(line, p) * dot(u, q)
}

pub proof fn refusal_is_kept(m: Rows, before: Four, after: Four) {
  require m.determinant() != 0, m.sends(before.a, after.a), m.sends(before.b, after.b)
  require m.sends(before.c, after.c), m.sends(before.d, after.d)
  require before.a.is_lowest(), before.b.is_lowest(), before.c.is_lowest(), before.d.is_lowest()
  claim after.is_in_line() == before.is_in_line()
  claim after.has_three_equal() == before.has_three_equal()

  rows.lining_up_is_kept(m, before.a, after.a, before.b, after.b, before.c, after.c)
  rows.lining_up_is_kept(m, before.a, after.a, before.b, after.b, before.d, after.d)
  rows.lining_up_is_kept(m, before.a, after.a, before.c, after.c, before.d, after.d)
  rows.lining_up_is_kept(m, before.b, after.b, before.c, after.c, before.d, after.d)
  rows.equality_is_kept(m, before.a, after.a, before.b, after.b)
  rows.equality_is_kept(m, before.a, after.a, before.c, after.c)
  rows.equality_is_kept(m, before.b, after.b, before.d, after.d)
  rows.equality_is_kept(m, before.c, after.c, before.d, after.d)
}

pub proof fn ratio_is_kept(m: Rows, before: Four, ratio: Vector, after: Four, new_ratio: Vector) {
  require m.determinant() != 0, m.sends(before.a, after.a), m.sends(before.b, after.b)
  require m.sends(before.c, after.c), m.sends(before.d, after.d)
  require before.has_ratio(ratio), ratio.is_lowest(), ratio.y == 0
  require after.has_ratio(new_ratio), new_ratio.is_lowest(), new_ratio.y == 0
  claim new_ratio == ratio

  first_apex = cross(before.a, before.c)
  apex = if before.numerator(first_apex) != 0 { first_apex } else { cross(before.b, before.c) }
  (top, bottom) = (before.numerator(apex), before.denominator(apex))
  image_has_same_fraction(m, before, after, apex, new_ratio)
  fraction_has_one_ratio(top, bottom, ratio, new_ratio)
}

proof fn image_has_same_fraction(m: Rows, before: Four, after: Four, apex: Vector, ratio: Vector) {
  require m.determinant() != 0, m.sends(before.a, after.a), m.sends(before.b, after.b)
  require m.sends(before.c, after.c), m.sends(before.d, after.d)
  require ratio.x * after.denominator(m.apply(apex)) == ratio.w * after.numerator(m.apply(apex))
  claim ratio.x * before.denominator(apex) == ratio.w * before.numerator(apex)

  k = m.apply(before.a).scale() * m.apply(before.b).scale() * m.apply(before.c).scale()
    * m.apply(before.d).scale()
  square = m.determinant() * m.determinant()
  areas_are_scaled(
    m, before.a, after.a, before.c, after.c, before.b, after.b, before.d, after.d, apex,
  )
  areas_are_scaled(
    m, before.b, after.b, before.c, after.c, before.a, after.a, before.d, after.d, apex,
  )
  scaled_fraction(
    before.numerator(apex),
    before.denominator(apex),
    square,
    after.numerator(m.apply(apex)),
    after.denominator(m.apply(apex)),
    k,
    ratio,
  )
}

proof fn scaled_fraction(
  top: Int,
  bottom: Int,
  j: Int,
  new_top: Int,
  new_bottom: Int,
  k: Int,
  ratio: Vector,
) {
  require j != 0, top * j == new_top * k, bottom * j == new_bottom * k
  require ratio.x * new_bottom == ratio.w * new_top
  claim ratio.x * bottom == ratio.w * top
}

proof fn areas_are_scaled(
  m: Rows,
  p: Vector,
  new_p: Vector,
  q: Vector,
  new_q: Vector,
  r: Vector,
  new_r: Vector,
  s: Vector,
  new_s: Vector,
  apex: Vector,
) {
  require m.sends(p, new_p), m.sends(q, new_q), m.sends(r, new_r), m.sends(s, new_s)
  claim volume(p, q, apex) * volume(r, s, apex) * m.determinant() * m.determinant()
    == volume(new_p, new_q, m.apply(apex)) * volume(new_r, new_s, m.apply(apex))
      * m.apply(p).scale() * m.apply(q).scale() * m.apply(r).scale() * m.apply(s).scale()

  area_is_scaled(m, p, new_p, q, new_q, apex)
  area_is_scaled(m, r, new_r, s, new_s, apex)
}

proof fn area_is_scaled(m: Rows, p: Vector, new_p: Vector, q: Vector, new_q: Vector, apex: Vector) {
  require m.sends(p, new_p), m.sends(q, new_q)
  claim volume(p, q, apex) * m.determinant()
    == volume(new_p, new_q, m.apply(apex)) * m.apply(p).scale() * m.apply(q).scale()

  (j, k) = (m.apply(p).scale(), m.apply(q).scale())
  rows.volume_is_scaled(m, p, q, apex)
  vectors.volume_ignores_scale(new_p, j, new_q, k, m.apply(apex), 1)
}

proof fn fraction_has_one_ratio(top: Int, bottom: Int, u: Vector, v: Vector) {
  require top != 0 or bottom != 0, u.x * bottom == u.w * top, v.x * bottom == v.w * top
  require u.is_lowest(), u.y == 0, v.is_lowest(), v.y == 0
  claim u == v

  if top != 0 { vectors.cancel(top, u.w * v.x, u.x * v.w) }

  vectors.proportional_is_equal(u, v)
}

// This matrix sends each line through `eye` to the point where it crosses `cut`. It has an inverse,
// so it keeps cross-ratios as any map does.
pub spec fn section(eye: Vector, cut: Vector) -> Rows {
  Rows {
    x: Vector { x: 0, y: cut.w, w: -cut.y }.plus(eye.times(cut.x)),
    y: Vector { x: -cut.w, y: 0, w: cut.x }.plus(eye.times(cut.y)),
    w: Vector { x: cut.y, y: -cut.x, w: 0 }.plus(eye.times(cut.w)),
  }
}

pub proof fn section_is_invertible(eye: Vector, cut: Vector) {
  require dot(cut, eye) != 0
  claim section(eye, cut).determinant() != 0

  prove section(eye, cut).determinant() == dot(cut, eye) * dot(cut, cut)

  vectors.positive_square(cut)
}

pub proof fn section_sends(eye: Vector, cut: Vector, line: Vector, point: Vector) {
  require dot(line, eye) == 0, cross(line, cut).reduces_to(point)
  claim section(eye, cut).sends(line, point)

  prove section(eye, cut).apply(line) == cross(line, cut).plus(cut.times(dot(line, eye)))
}
