// Facts about the mixes of two points.

part of spans

pub proof fn right_angle_covers(line: Vector, p: Vector) {
  require not line.is_zero(), not p.is_zero(), dot(line, p) == 0
  claim Span { p, q: cross(line, p) }.covers(line)

  vectors.triple_product(p, line, p)
  vectors.positive_square(p)
  vectors.scaling_keeps_zero(line, dot(p, p))
}

proof fn join_of_mixes(span: Span, x: Proportion, y: Proportion) {
  claim cross(span.at(x), span.at(y)) == span.join().times(x.s * y.t - x.t * y.s)
}

proof fn mixes_are_as_alike(span: Span, x: Proportion, y: Proportion) {
  require not span.join().is_zero()
  claim vectors.are_proportional(span.at(x), span.at(y)) == x.is_like(y)

  join_of_mixes(span, x, y)
  if not x.is_like(y) {
    vectors.scaling_keeps_zero(span.join(), x.s * y.t - x.t * y.s)
  }
}

pub proof fn mix_is_not_zero(span: Span, x: Proportion) {
  require not span.join().is_zero(), not x.is_zero()
  claim not span.at(x).is_zero()

  mixes_are_as_alike(span, x, Proportion { s: 1, t: 0 })
  mixes_are_as_alike(span, x, Proportion { s: 0, t: 1 })
}
