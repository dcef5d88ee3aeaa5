// Joining points and crossing lines, which are the same operation on triples.

part of projective

// Returns true if the point is exactly on this line.
pub fn Line.has(self, point: Point) -> Bool {
  claim result == (dot(@value(), point.value()) == 0)

  @triple.dot(point.triple).is_zero()
}

// Returns the line through two points. If one is at infinity, that's the line through the other in
// its direction.
pub fn join(p: Point, q: Point) -> Line fails Degenerate {
  claim if p == q { fails :points_coincide([0, 1], named) and named == p } else { succeeds }
  claim if succeeds {
    dot(result.value(), p.value()) == 0 and dot(result.value(), q.value()) == 0
  }

  if p == q { fail :points_coincide([0, 1], p) }
  Line { triple: common(p.triple, q.triple) }
}

// Returns the point where two lines cross, which is at infinity if they're parallel.
pub fn meet(l: Line, m: Line) -> Point fails Degenerate {
  claim if l == m { fails :lines_coincide([0, 1], named) and named == l } else { succeeds }
  claim if succeeds { cross(l.value(), m.value()).reduces_to(result.value()) }
  claim if succeeds {
    dot(l.value(), result.value()) == 0 and dot(m.value(), result.value()) == 0
  }

  if l == m { fail :lines_coincide([0, 1], l) }
  Point { triple: common(l.triple, m.triple) }
}

// The line that two points share, or the point that two lines do.
fn common(a: Triple, b: Triple) -> Triple {
  proved require a.value().is_lowest(), b.value().is_lowest(), a != b
  claim cross(a.value(), b.value()).reduces_to(result.value())
  claim dot(result.value(), a.value()) == 0 and dot(result.value(), b.value()) == 0

  proof triples.equal_by_value(a, b)
  proof vectors.proportional_is_equal(a.value(), b.value())
  shared = a.cross(b).reduced()
  proof vectors.reduced_cross(a.value(), b.value(), shared.value())
  shared
}

// Returns true if some line has all three points, as one does if two of them coincide.
pub fn are_collinear(p: Point, q: Point, r: Point) -> Bool {
  claim result == (volume(p.value(), q.value(), r.value()) == 0)

  p.triple.cross(q.triple).dot(r.triple).is_zero()
}

// Returns true if some point is on all three lines, as one at infinity is if they're parallel.
pub fn are_concurrent(l: Line, m: Line, n: Line) -> Bool {
  claim result == (volume(l.value(), m.value(), n.value()) == 0)

  l.triple.cross(m.triple).dot(n.triple).is_zero()
}
