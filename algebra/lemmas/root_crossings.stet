// Why a line and a conic share at most two root points.

part of root_vectors

// What it takes for a point's two parts to put it on a conic and a line.
pub proof fn crossing_by_parts(conic: Rows, line: Vector, v: RootVector) {
  require conic.is_symmetric(), v.d > 0
  claim v.is_on(conic)
    == (conic.form(v.whole) + conic.form(v.root) * v.d == 0
      and dot(v.whole, conic.apply(v.root)) == 0)
  claim are_incident(ordinary(line), v) == (dot(line, v.whole) == 0 and dot(line, v.root) == 0)

  incidence_with_one_root(v.mapped(conic), v)
  ordinary_incidence(ordinary(line), v)
}

pub proof fn ordinary_crossing(conic: Rows, line: Vector, point: Vector) {
  require conic.is_symmetric()
  claim ordinary(point).is_on(conic) == (conic.form(point) == 0)
  claim are_incident(ordinary(line), ordinary(point)) == (dot(line, point) == 0)

  crossing_by_parts(conic, line, ordinary(point))
}

// The point that the quadratic formula gives.
pub spec fn quadratic_formula(span: Span, conic: Rows) -> RootVector {
  q = span.quadratic(conic)
  RootVector { whole: span.at(Proportion { s: -q.b, t: q.a }), root: span.p, d: q.discriminant() }
}

proof fn pairing_of_mixes(span: Span, conic: Rows, x: Proportion, y: Proportion) {
  spec q = span.quadratic(conic)

  require conic.is_symmetric()

  claim dot(span.at(x), conic.apply(span.at(y)))
    == q.a * x.s * y.s + q.b * (x.s * y.t + x.t * y.s) + q.c * x.t * y.t
}

proof fn formula_crosses(span: Span, conic: Rows, line: Vector) {
  spec q = span.quadratic(conic)

  require span.covers(line), conic.is_symmetric(), q.discriminant() > 0

  claim quadratic_formula(span, conic).crosses(conic, line)

  x = Proportion { s: -q.b, t: q.a }
  crossing_by_parts(conic, line, quadratic_formula(span, conic))
  spans.mix_is_on_line(span, line, x)
  spans.form_of_mix(span, conic, x)
  pairing_of_mixes(span, conic, x, Proportion { s: 1, t: 0 })
}

proof fn square_gives_a_solution(q: Quadratic, root: Int) {
  require q.a != 0, root * root == q.discriminant()
  claim q.is_solved_by(Proportion { s: root - q.b, t: q.a })
}

pub proof fn formula_gives_a_crossing(span: Span, conic: Rows, line: Vector) {
  spec v = quadratic_formula(span, conic)

  require span.covers(line), conic.is_symmetric(), conic.is_cut_by(line)
  require every point: Vector { not conic.meets(line, point) }

  claim v.is_tidy(), not v.is_zero(), v.crosses(conic, line)

  q = span.quadratic(conic)
  spans.quadratic_describes_line(span, conic, line)
  formula_crosses(span, conic, line)

  // If a were 0, or the discriminant a square, a triple of integers would be a crossing.
  prove not conic.meets(line, span.p), not span.p.is_zero()
  if is_square(v.d) {
    x = Proportion { s: root_below(v.d) - q.b, t: q.a }
    square_gives_a_solution(q, root_below(v.d))
    spans.mix_is_not_zero(span, x)
    spans.mix_is_on_line(span, line, x)
    spans.form_of_mix(span, conic, x)
  }
}

pub proof fn conjugate_is_lowest(v: RootVector) {
  require v.is_lowest()
  claim v.conjugate().is_lowest()
}

pub proof fn conjugate_crosses(conic: Rows, line: Vector, v: RootVector) {
  require conic.is_symmetric(), v.d > 0, v.crosses(conic, line)
  claim v.conjugate().crosses(conic, line)

  crossing_by_parts(conic, line, v)
  crossing_by_parts(conic, line, v.conjugate())
}

// A crossing that has a root, of a line that isn't part of the conic.
pub spec fn is_root_crossing(conic: Rows, line: Vector, v: RootVector) -> Bool {
  conic.is_symmetric()
    and not line.is_zero()
    and not conic.contains(line)
    and v.is_lowest()
    and not v.root.is_zero()
    and v.crosses(conic, line)
}

spec fn parts(v: RootVector) -> Span { Span { p: v.whole, q: v.root } }

// As mixes of the crossing's two parts, the conic's points on the line have t² = ds².
proof fn parts_cover_the_line(conic: Rows, line: Vector, v: RootVector) {
  spec f = conic.form(v.root)

  require is_root_crossing(conic, line, v)

  claim parts(v).covers(line), f != 0
  claim parts(v).quadratic(conic) == Quadratic { a: -v.d * f, b: 0, c: f }

  crossing_by_parts(conic, line, v)
  spans.quadratic_describes_line(parts(v), conic, line)
}

proof fn no_fraction_is_the_root(d: Int, f: Int, x: Proportion) {
  require d > 0, not is_square(d), f != 0
  claim not Quadratic { a: -d * f, b: 0, c: f }.is_solved_by(x)

  if x.t * x.t == d * x.s * x.s { root_sums.only_zero_is_a_solution(d, x.t, x.s) }
}

pub proof fn root_crossing_has_no_ordinary_one(conic: Rows, line: Vector, v: RootVector) {
  require is_root_crossing(conic, line, v)
  claim conic.is_cut_by(line), every point: Vector { not conic.meets(line, point) }

  f = conic.form(v.root)
  parts_cover_the_line(conic, line, v)
  spans.quadratic_describes_line(parts(v), conic, line)
  prove f * f > 0
  prove every x: Proportion { not parts(v).quadratic(conic).is_solved_by(x) } by {
    no_fraction_is_the_root(v.d, f, x)
  }

  spans.no_solution_no_crossing(parts(v), conic, line)
}

// If s = x.s + y.s√e and t = x.t + y.t√e have t² = ds², then t is s√d or -s√d.
proof fn weights_have_a_sign(d: Int, e: Int, x: Proportion, y: Proportion) {
  require d > 0, e > 0, not is_square(d)
  require x.t * x.t + e * y.t * y.t == d * (x.s * x.s + e * y.s * y.s), x.t * y.t == d * x.s * y.s
  claim Sum { one: x.t, first: -x.s, second: y.t, both: -y.s }.is_zero(d, e)
    or Sum { one: x.t, first: x.s, second: y.t, both: y.s }.is_zero(d, e)

  gap = x.t * x.t - d * e * y.s * y.s
  prove gap * (y.t * y.t - d * y.s * y.s) == 0
  if y.t * y.t == d * y.s * y.s {
    root_sums.only_zero_is_a_solution(d, y.t, y.s)
    root_sums.only_zero_is_a_solution(d, x.t, x.s)
  }

  // Each pair of terms has equal squares, and the same sign makes both pairs cancel.
  prove gap == 0, (x.t * y.s) * (x.s * y.t) >= 0
  prove (x.t * y.s >= 0 and x.s * y.t >= 0) or (x.t * y.s <= 0 and x.s * y.t <= 0)
}

spec fn mix(v: RootVector, x: Proportion, y: Proportion, e: Int) -> RootVector {
  RootVector { whole: parts(v).at(x), root: parts(v).at(y), d: e }
}

proof fn mix_is_in_line(point: Vector, v: RootVector, x: Proportion, y: Proportion, e: Int) {
  spec sum = Sum { one: x.t, first: -x.s, second: y.t, both: -y.s }

  require v.d > 0, e > 0, sum.is_zero(v.d, e)

  claim are_incident(v.joined_to(point), mix(v, x, y, e))

  k = volume(point, v.whole, v.root)
  prove root_dot(v.joined_to(point), mix(v, x, y, e)) == sum.times(k)
  if k != 0 { root_sums.zero_ignores_scale(sum, v.d, e, k) }
}

proof fn mix_is_proportional(v: RootVector, x: Proportion, y: Proportion, e: Int) {
  require v.d > 0, e > 0, Sum { one: x.t, first: -x.s, second: y.t, both: -y.s }.is_zero(v.d, e)
  claim are_proportional(v, mix(v, x, y, e))

  // One for each number of the cross product.
  mix_is_in_line(corner(0), v, x, y, e)
  mix_is_in_line(corner(1), v, x, y, e)
  mix_is_in_line(corner(2), v, x, y, e)
}

proof fn mix_is_one_of_two(
  conic: Rows,
  line: Vector,
  v: RootVector,
  x: Proportion,
  y: Proportion,
  e: Int,
) {
  spec mixed = mix(v, x, y, e)

  require is_root_crossing(conic, line, v), e > 0, mixed.is_on(conic)

  claim are_proportional(v, mixed) or are_proportional(v.conjugate(), mixed)

  f = conic.form(v.root)
  parts_cover_the_line(conic, line, v)
  mix_solves_quadratic(conic, v, x, y, e, f)
  weights_have_a_sign(v.d, e, x, y)
  if Sum { one: x.t, first: -x.s, second: y.t, both: -y.s }.is_zero(v.d, e) {
    // t is s√d, which gives the crossing itself.
    mix_is_proportional(v, x, y, e)
  } else {
    (other_x, other_y) = (Proportion { s: x.s, t: -x.t }, Proportion { s: y.s, t: -y.t })
    mix_is_proportional(v.conjugate(), other_x, other_y, e)
    prove mix(v.conjugate(), other_x, other_y, e) == mixed
  }
}

proof fn mix_solves_quadratic(
  conic: Rows,
  v: RootVector,
  x: Proportion,
  y: Proportion,
  e: Int,
  f: Int,
) {
  require conic.is_symmetric(), e > 0, f != 0, mix(v, x, y, e).is_on(conic)
  require parts(v).quadratic(conic) == Quadratic { a: -v.d * f, b: 0, c: f }
  claim x.t * x.t + e * y.t * y.t == v.d * (x.s * x.s + e * y.s * y.s), x.t * y.t == v.d * x.s * y.s

  crossing_by_parts(conic, v.whole, mix(v, x, y, e))
  spans.form_of_mix(parts(v), conic, x)
  spans.form_of_mix(parts(v), conic, y)
  pairing_of_mixes(parts(v), conic, x, y)
  squares_balance(v.d, e, f, x, y, conic.form(parts(v).at(x)), conic.form(parts(v).at(y)))
  vectors.cancel(f, x.t * y.t, v.d * x.s * y.s)
}

// This has its own lemma, since among the facts about the conic a caller's release can't prove it.
proof fn squares_balance(
  d: Int,
  e: Int,
  f: Int,
  x: Proportion,
  y: Proportion,
  at_x: Int,
  at_y: Int,
) {
  spec q = Quadratic { a: -d * f, b: 0, c: f }

  require f != 0, at_x == q.at(x), at_y == q.at(y), at_x + at_y * e == 0

  claim x.t * x.t + e * y.t * y.t == d * (x.s * x.s + e * y.s * y.s)

  vectors.cancel(f, x.t * x.t + e * y.t * y.t, d * (x.s * x.s + e * y.s * y.s))
}

pub proof fn only_the_conjugate_crosses_too(
  conic: Rows,
  line: Vector,
  v: RootVector,
  other: RootVector,
) {
  require is_root_crossing(conic, line, v), other.is_lowest(), other.crosses(conic, line)
  claim other == v or other == v.conjugate()

  span = parts(v)
  (x, y, k) = (span.weights(other.whole), span.weights(other.root), dot(span.join(), span.join()))
  parts_cover_the_line(conic, line, v)
  ordinary_incidence(ordinary(line), other)
  spans.point_is_a_mix(span, line, other.whole)
  spans.point_is_a_mix(span, line, other.root)
  multiple_is_one_of_two(conic, line, v, other, x, y, k)
}

proof fn multiple_is_one_of_two(
  conic: Rows,
  line: Vector,
  v: RootVector,
  other: RootVector,
  x: Proportion,
  y: Proportion,
  k: Int,
) {
  spec mixed = mix(v, x, y, other.d)

  require is_root_crossing(conic, line, v), other.is_lowest(), other.is_on(conic), k > 0
  require mixed.whole == other.whole.times(k), mixed.root == other.root.times(k)

  claim other == v or other == v.conjugate()

  multiple_is_alike(other, k, 0)
  alike_are_on_the_same_conics(conic, other, mixed)
  mix_is_one_of_two(conic, line, v, x, y, other.d)
  conjugate_is_lowest(v)
  proportional_is_equal(v, other)
  proportional_is_equal(v.conjugate(), other)
}
