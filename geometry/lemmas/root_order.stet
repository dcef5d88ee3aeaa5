// Why two crossings come in one order.

part of projective

// Unless `from` or `toward` is at infinity, the walk passes one of p and q before the other.
spec fn can_be_ordered(
  conic: Conic,
  p: RootPoint,
  q: RootPoint,
  from: Point,
  toward: Point,
) -> Bool {
  (u, v, direction) = (p.value(), q.value(), step(from.value(), toward.value()))
  if from.value().is_at_infinity() or toward.value().is_at_infinity() { return true }
  if u.is_at_infinity() {
    return not v.is_at_infinity() and follows_the_opening(conic.value(), v, direction)
  }

  if v.is_at_infinity() { return follows_the_opening(conic.value(), u, direction) }
  are_comparable(u, v) and is_behind(u, v, direction) != is_behind(v, u, direction)
}

// On a parabola, a walk against the way that it opens comes out here, and any other goes in.
spec fn follows_the_opening(conic: Rows, near: RootVector, direction: Vector) -> Bool {
  if not is_parabola(conic) { return true }
  leaves_at(conic, near, direction) == (dot(conic.center(), direction) < 0)
    and enters_at(conic, near, direction) != leaves_at(conic, near, direction)
}

proof fn crossings_have_an_order(
  conic: Conic,
  line: Line,
  p: RootPoint,
  q: RootPoint,
  from: Point,
  toward: Point,
) {
  require from != toward,
    dot(line.value(), from.value()) == 0,
    dot(line.value(), toward.value()) == 0
  require p != q,
    not conic.value().contains(line.value()),
    conic.has_just_the_crossings(line, [p, q])
  claim can_be_ordered(conic, p, q, from, toward), conic.has_just_the_crossings(line, [q, p])
  claim conic.needs_direction(from, toward)
    == not (conic.are_in_order(p, q, from, toward) or conic.are_in_order(q, p, from, toward))

  (m, l, u, v) = (conic.value(), line.value(), p.value(), q.value())
  prove [p, q].has(p), [p, q].has(q)
  is_one_of_two_if_on_conic(conic, line, p, q, from)
  is_one_of_two_if_on_conic(conic, line, p, q, toward)
  if not from.value().is_at_infinity() and not toward.value().is_at_infinity() {
    root_order.step_is_along_the_line(l, from.value(), toward.value())
    direction = step(from.value(), toward.value())
    if u.is_at_infinity() and v.is_at_infinity() {
      root_order.one_point_is_at_infinity(l, u, v)
    } else if not u.is_at_infinity() and not v.is_at_infinity() {
      root_order.one_crossing_is_behind(m, l, u, v, direction)
    } else if is_parabola(m) {
      (near, far) = if u.is_at_infinity() { (v, u) } else { (u, v) }
      parabolas.walk_along_the_axis(m, l, near, far, direction)
    }
  }
}

proof fn is_one_of_two_if_on_conic(
  conic: Conic,
  line: Line,
  p: RootPoint,
  q: RootPoint,
  point: Point,
) {
  require dot(line.value(), point.value()) == 0, conic.has_just_the_crossings(line, [p, q])
  claim (conic.value().form(point.value()) == 0)
    == (p.value() == plain(point.value()) or q.value() == plain(point.value()))

  converted = point.to_root()
  root_crossings.plain_crossing(conic.value(), line.value(), point.value())
  prove [p, q].has(converted) == converted.value().crosses(conic.value(), line.value())
}

internal proof fn joins_are_mutual(a: Point, b: Point, l: Line, m: Line) {
  require a != b, dot(l.value(), a.value()) == 0, dot(l.value(), b.value()) == 0
  require dot(m.value(), a.value()) == 0, dot(m.value(), b.value()) == 0
  claim l == m

  vectors.proportional_is_equal(a.value(), b.value())
  vectors.join_is_unique(a.value(), b.value(), l.value(), m.value())
  vectors.proportional_is_equal(l.value(), m.value())
}
