// Facts about the mixes of two points.

part of spans

pub proof fn right_angle_covers(line: Vector, p: Vector) {
  require not line.is_zero(), not p.is_zero(), dot(line, p) == 0
  claim Span { p, q: cross(line, p) }.covers(line)

  vectors.triple_product(p, line, p)
}

proof fn join_of_mixes(span: Span, x: Proportion, y: Proportion) {
  claim cross(span.at(x), span.at(y)) == span.join().times(x.s * y.t - x.t * y.s)
}

proof fn mixes_are_as_alike(span: Span, x: Proportion, y: Proportion) {
  require not span.join().is_zero()
  claim vectors.are_proportional(span.at(x), span.at(y)) == x.is_like(y)

  join_of_mixes(span, x, y)
  if not x.is_like(y) {
    vectors.scaling_keeps_zero(span.join(), x.s * y.t - x.t * y.s)
  }
}

pub proof fn mix_is_not_zero(span: Span, x: Proportion) {
  require not span.join().is_zero(), not x.is_zero()
  claim not span.at(x).is_zero()

  mixes_are_as_alike(span, x, Proportion { s: 1, t: 0 })
}

pub proof fn mix_is_on_line(span: Span, line: Vector, x: Proportion) {
  require span.covers(line)
  claim dot(line, span.at(x)) == 0
}

pub proof fn form_of_mix(span: Span, conic: Rows, x: Proportion) {
  require conic.is_symmetric()
  claim conic.form(span.at(x)) == span.quadratic(conic).at(x)
}

// The mix that gives a multiple of a point on the line, by Cramer's rule.
pub spec fn Span.weights(self, point: Vector) -> Proportion {
  opaque
  Proportion { s: dot(cross(point, @q), @join()), t: dot(cross(@p, point), @join()) }
}

pub proof fn point_is_a_mix(span: Span, line: Vector, point: Vector) {
  require span.covers(line), dot(line, point) == 0
  claim span.at(span.weights(point)) == point.times(dot(span.join(), span.join()))
  claim dot(span.join(), span.join()) > 0

  vectors.shared_line_has_no_volume(line, span.p, span.q, point)
}

proof fn weights_keep_sign(span: Span, conic: Rows, line: Vector, point: Vector) {
  spec value = span.quadratic(conic).at(span.weights(point))

  require span.covers(line), conic.is_symmetric(), dot(line, point) == 0

  claim (value < 0) == (conic.form(point) < 0), (value > 0) == (conic.form(point) > 0)
  claim point.is_zero() or not span.weights(point).is_zero()

  k = dot(span.join(), span.join())
  point_is_a_mix(span, line, point)
  multiple_keeps_sign(span, conic, span.weights(point), point, k)
}

proof fn multiple_keeps_sign(span: Span, conic: Rows, x: Proportion, point: Vector, k: Int) {
  spec value = span.quadratic(conic).at(x)

  require conic.is_symmetric(), k != 0, span.at(x) == point.times(k)

  claim (value < 0) == (conic.form(point) < 0), (value > 0) == (conic.form(point) > 0)
  claim point.is_zero() or not x.is_zero()

  form_of_mix(span, conic, x)
  rows.side_ignores_scale(conic, point, k)
  vectors.scaling_keeps_zero(point, k)
}

// What a line's quadratic says about how it meets the conic.
pub proof fn quadratic_describes_line(span: Span, conic: Rows, line: Vector) {
  spec q = span.quadratic(conic)

  require span.covers(line), conic.is_symmetric()

  claim conic.contains(line) == q.is_zero() by { zero_has_whole_line(span, conic, line) }
  claim conic.is_cut_by(line) == (q.discriminant() > 0) by { two_solutions_cut(span, conic, line) }
  claim if q.is_zero() { conic.determinant() == 0 } by {
    rows.only_degenerate_has_a_line(conic, span.p, span.q)
  }
}

proof fn zero_has_whole_line(span: Span, conic: Rows, line: Vector) {
  require span.covers(line), conic.is_symmetric()
  claim conic.contains(line) == span.quadratic(conic).is_zero()

  if span.quadratic(conic).is_zero() {
    prove every point: Vector {
      if dot(line, point) == 0 { conic.form(point) == 0 }
    } by {
      weights_keep_sign(span, conic, line, point)
    }
  }

  if conic.contains(line) {
    middle = Proportion { s: 1, t: 1 }
    form_of_mix(span, conic, middle)
  }
}

proof fn two_solutions_cut(span: Span, conic: Rows, line: Vector) {
  spec q = span.quadratic(conic)

  require span.covers(line), conic.is_symmetric()

  claim conic.is_cut_by(line) == (q.discriminant() > 0)

  if q.discriminant() > 0 {
    (low, high) = (q.place_with(-1), q.place_with(1))
    mix_is_on_line(span, line, low)
    mix_is_on_line(span, line, high)
    form_of_mix(span, conic, low)
    form_of_mix(span, conic, high)
    segment_cuts(conic, line, Segment { from: span.at(low), to: span.at(high) })
  } else {
    prove every ends: Segment {
      if dot(line, ends.from) == 0 and dot(line, ends.to) == 0 {
        not (conic.form(ends.from) < 0 < conic.form(ends.to))
      }
    } by {
      weights_keep_sign(span, conic, line, ends.from)
      weights_keep_sign(span, conic, line, ends.to)
      quadratics.both_signs_need_two_solutions(q, span.weights(ends.from), span.weights(ends.to))
    }
  }
}

proof fn segment_cuts(conic: Rows, line: Vector, ends: Segment) {
  require dot(line, ends.from) == 0, dot(line, ends.to) == 0
  require conic.form(ends.from) < 0 < conic.form(ends.to)
  claim conic.is_cut_by(line)
}

pub proof fn no_solution_no_crossing(span: Span, conic: Rows, line: Vector) {
  require span.covers(line), conic.is_symmetric()
  require every x: Proportion { not span.quadratic(conic).is_solved_by(x) }
  claim every point: Vector { not conic.meets(line, point) } by {
    weights_keep_sign(span, conic, line, point)
  }
}

pub proof fn solutions_are_crossings(
  span: Span,
  conic: Rows,
  line: Vector,
  x: Proportion,
  u: Vector,
  y: Proportion,
  v: Vector,
) {
  require span.covers(line), conic.is_symmetric(), span.quadratic(conic).is_solved_by_just(x, y)
  require span.at(x).reduces_to(u), span.at(y).reduces_to(v)
  claim conic.meets(line, u) by { solution_is_a_crossing(span, conic, line, x, u) }
  claim conic.meets(line, v)
  claim (u == v) == x.is_like(y)
  claim every point: Vector {
    if point.is_lowest() and conic.meets(line, point) { point == u or point == v }
  } by {
    weights_keep_sign(span, conic, line, point)
    weights_give_point(span, line, point)
    points_are_as_alike(span, span.weights(point), point, x, u)
    points_are_as_alike(span, span.weights(point), point, y, v)
  }
}

proof fn solution_is_a_crossing(span: Span, conic: Rows, line: Vector, x: Proportion, u: Vector) {
  require span.covers(line), conic.is_symmetric(), span.quadratic(conic).is_solved_by(x)
  require span.at(x).reduces_to(u)
  claim conic.meets(line, u)

  mix_is_on_line(span, line, x)
  vectors.dot_ignores_scale(u, span.at(x).scale(), line)
  multiple_keeps_sign(span, conic, x, u, span.at(x).scale())
}

proof fn weights_give_point(span: Span, line: Vector, point: Vector) {
  require span.covers(line), dot(line, point) == 0, point.is_lowest()
  claim span.at(span.weights(point)).reduces_to(point)

  point_is_a_mix(span, line, point)
  vectors.proportional_reduces(
    span.at(span.weights(point)),
    1,
    point,
    dot(span.join(), span.join()),
  )
}

proof fn points_are_as_alike(span: Span, x: Proportion, u: Vector, y: Proportion, v: Vector) {
  require not span.join().is_zero(), span.at(x).reduces_to(u), span.at(y).reduces_to(v)
  claim (u == v) == x.is_like(y)

  mixes_are_as_alike(span, x, y)
  vectors.reduce_alike(span.at(x), u, span.at(y), v)
}
