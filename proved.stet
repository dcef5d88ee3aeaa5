// The laws that take several calls to state. Each function makes the calls, and claims how their
// answers compare. This file is only here for its proofs, and the package's users can't import it.

import big { Integer }
import ./projective { Line, Point }
import ./algebra/triples { vector_of }
import ./algebra/vectors { are_proportional }

pub fn points_are_equal(a: [Integer; 3], b: [Integer; 3]) -> Bool {
  claim if succeeds { result == are_proportional(vector_of(a), vector_of(b)) }

  (p, q) = (Point.from_big(a), Point.from_big(b))
  proof vectors.reduce_alike(vector_of(a), p.value(), vector_of(b), q.value())
  p == q
}

pub fn lines_are_equal(a: [Integer; 3], b: [Integer; 3]) -> Bool {
  claim if succeeds { result == are_proportional(vector_of(a), vector_of(b)) }

  (l, m) = (Line.from_big(a), Line.from_big(b))
  proof vectors.reduce_alike(vector_of(a), l.value(), vector_of(b), m.value())
  l == m
}
