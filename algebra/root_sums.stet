// When a sum of square roots is 0, for the package's claims. None of this is ever built.

part lemmas/root_sums

import ./gcd { absolute }
import ./quadratics
import ./roots { is_floor_root, is_square, root_below }
import ./vectors

// a√m + b√n is 0, where m and n are positive: the two terms have the same square, and not the same
// sign.
pub spec fn cancels(a: Int, m: Int, b: Int, n: Int) -> Bool {
  opaque
  a * a * m == b * b * n and a * b <= 0
}

// The number one + first × √d + second × √e + both × √(de).
pub spec data Sum { one: Int, first: Int, second: Int, both: Int }

// This needs d and e to be positive, and neither to be a square unless its terms are 0. Then √d and
// √e are irrational, so no term of one pair can cancel a term of the other.
pub spec fn Sum.is_zero(self, d: Int, e: Int) -> Bool {
  opaque
  cancels(@one, 1, @both, d * e) and cancels(@first, d, @second, e)
}

pub spec fn Sum.times(self, k: Int) -> Sum {
  Sum { one: k * @one, first: k * @first, second: k * @second, both: k * @both }
}

// Multiplies by a + b√e.
pub spec fn Sum.times_root(self, a: Int, b: Int, e: Int) -> Sum {
  Sum {
    one: a * @one + b * e * @second,
    first: a * @first + b * e * @both,
    second: b * @one + a * @second,
    both: b * @first + a * @both,
  }
}

// The same number, if d and e trade places.
pub spec fn Sum.swapped(self) -> Sum { Sum { ..self, first: @second, second: @first } }
