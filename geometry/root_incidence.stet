// Which root points are on which lines and conics, and joining and crossing with roots.

part of projective

// Returns true if the point is exactly on this line, whatever root each has.
pub fn RootLine.has(self, point: RootPoint) -> Bool {
  claim result == are_incident(@value(), point.value())

  @triple.is_incident_to(point.triple)
}

// Returns true if the point is exactly on this conic.
pub fn Conic.has_root(self, point: RootPoint) -> Bool {
  claim result == point.value().is_on(@value())

  point.triple.mapped(@matrix).is_incident_to(point.triple)
}

// Returns the line through two points. If their roots differ, as √2 and √3 do, it may need both.
pub fn join_roots(p: RootPoint, q: RootPoint) -> RootLine fails RootDegenerate | TwoRoots {
  claim (fails RootDegenerate) == (p == q)
  claim if fails RootDegenerate(cause) { cause is :points_coincide([0, 1], named) and named == p }
  claim if fails TwoRoots(_) { not p.value().shares_one_root_with(q.value()) }
  claim if succeeds {
    are_incident(result.value(), p.value()) and are_incident(result.value(), q.value())
  }

  if p == q { fail RootDegenerate.points_coincide([0, 1], p) }
  proof root_points_are_their_values(p, q)
  RootLine { triple: p.triple.common(q.triple) else fail TwoRoots {} }
}

// Returns the point where two lines cross. If their roots differ, it may need both.
pub fn meet_roots(l: RootLine, m: RootLine) -> RootPoint fails RootDegenerate | TwoRoots {
  claim (fails RootDegenerate) == (l == m)
  claim if fails RootDegenerate(cause) { cause is :lines_coincide([0, 1], named) and named == l }
  claim if fails TwoRoots(_) { not l.value().shares_one_root_with(m.value()) }
  claim if succeeds {
    are_incident(result.value(), l.value()) and are_incident(result.value(), m.value())
  }

  if l == m { fail RootDegenerate.lines_coincide([0, 1], l) }
  proof root_lines_are_their_values(l, m)
  RootPoint { triple: l.triple.common(m.triple) else fail TwoRoots {} }
}
