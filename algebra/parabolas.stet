// Where a walk goes into a parabola and where it comes out, for the package's claims. None of this
// is ever built.

part lemmas/parabolas

import ./root_order { are_two_crossings, is_behind, is_positive }
import ./root_vectors { RootVector }
import ./rows { Rows }
import ./vectors { Vector, are_proportional, cross, dot, step }

pub spec fn is_parabola(conic: Rows) -> Bool {
  conic.determinant() != 0 and conic.center().is_at_infinity()
}

// Inside a conic, its form has the sign of its determinant. This is how fast the form moves toward
// that sign, as one leaves the point in this direction.
spec fn slope(conic: Rows, point: Vector, direction: Vector) -> Int {
  opaque
  conic.determinant() * dot(conic.apply(point), direction)
}

// A walk in this direction goes into the conic at this crossing, which isn't at infinity.
pub spec fn enters_at(conic: Rows, crossing: RootVector, direction: Vector) -> Bool {
  RootVector { whole, root, d } = crossing
  whole.w > 0 and is_positive(slope(conic, whole, direction), slope(conic, root, direction), d)
}

// It comes out there, since a walk the other way goes in.
pub spec fn leaves_at(conic: Rows, crossing: RootVector, direction: Vector) -> Bool {
  enters_at(conic, crossing, direction.times(-1))
}
