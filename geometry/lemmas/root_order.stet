// Facts about the two points that give a walk its line.

part of projective

proof fn is_one_of_two_if_on_conic(
  conic: Conic,
  line: Line,
  p: RootPoint,
  q: RootPoint,
  point: Point,
) {
  require dot(line.value(), point.value()) == 0, conic.has_just_the_crossings(line, [p, q])
  claim (conic.value().form(point.value()) == 0)
    == (p.value() == ordinary(point.value()) or q.value() == ordinary(point.value()))

  converted = point.to_root()
  root_vectors.ordinary_crossing(conic.value(), line.value(), point.value())
  prove [p, q].has(converted) == converted.value().crosses(conic.value(), line.value())
}

internal proof fn joins_are_mutual(a: Point, b: Point, l: Line, m: Line) {
  require a != b, dot(l.value(), a.value()) == 0, dot(l.value(), b.value()) == 0
  require dot(m.value(), a.value()) == 0, dot(m.value(), b.value()) == 0
  claim l == m

  vectors.proportional_is_equal(a.value(), b.value())
  vectors.join_is_unique(a.value(), b.value(), l.value(), m.value())
  vectors.proportional_is_equal(l.value(), m.value())
}
