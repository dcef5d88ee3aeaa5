// Which of two points is further along a line, for the package's claims. None of this is ever
// built.

part lemmas/root_order

import ./root_vectors { RootVector, are_incident, ordinary }
import ./rows { Rows }
import ./vectors { Vector, dot, step }

// a + b√d is positive, where d is: neither term is negative, or the positive one has the larger
// square.
pub spec fn is_positive(a: Int, b: Int, d: Int) -> Bool {
  opaque
  (a > 0 and (b >= 0 or a * a > b * b * d)) or (b > 0 and (a >= 0 or b * b * d > a * a))
}

// Like `step`, for points that share their d and have no root in w.
pub spec fn root_step(from: RootVector, to: RootVector) -> RootVector {
  root = step(Vector { ..from.root, w: from.whole.w }, Vector { ..to.root, w: to.whole.w })
  RootVector { whole: step(from.whole, to.whole), root, d: from.d }
}

// Neither is at infinity, and they're written so that `root_step` points from one to the other.
pub spec fn are_comparable(p: RootVector, q: RootVector) -> Bool {
  p.d == q.d and p.d > 0 and p.whole.w > 0 and q.whole.w > 0 and p.root.w == 0 and q.root.w == 0
}

// The step from p to q has a positive dot product with the direction.
pub spec fn is_behind(p: RootVector, q: RootVector, direction: Vector) -> Bool {
  gap = root_step(p, q)
  are_comparable(p, q) and is_positive(dot(direction, gap.whole), dot(direction, gap.root), gap.d)
}
