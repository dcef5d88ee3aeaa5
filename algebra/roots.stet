// Square roots.
//
// `big` has a square root too, but claims nothing about its result. Whether a crossing is refused
// as irrational rests on this number, so here that result is only a guess, which is checked.

import big { Integer, Nat }

pub spec fn is_floor_root(root: Int, n: Int) -> Bool {
  root >= 0 and root * root <= n < (root + 1) * (root + 1)
}

// The square root, rounded down, for use in claims.
pub spec fn root_below(n: Int) -> Int {
  opaque

  decreases n
  claim if n >= 0 { is_floor_root(result, n) }

  if n <= 0 { return 0 }
  root = root_below(n - 1)
  if (root + 1) * (root + 1) == n { root + 1 } else { root }
}

pub spec fn is_square(n: Int) -> Bool { root_below(n) * root_below(n) == n }

// Returns the square root, rounded down.
pub fn floor_root(n: Nat) -> Nat {
  claim is_floor_root(result.value(), n.value())

  corrected(n.sqrt(), n)
}

// Returns the square root if it's whole.
pub fn exact_root(n: Integer) -> Integer? {
  proved require n.value() >= 0
  claim (result is not none) == is_square(n.value())
  claim if result is some(root) { root.value() == root_below(n.value()) }

  root = floor_root(n.magnitude).to_integer()
  if root.mul(root).compare(n) == 0 { root } else { none }
}

// Every float is a multiple of 2^-1074, so rounding only changes direction at multiples of 2^-1075.
const rounding_places = 1075

// Returns the float nearest to (a + b√d) / divisor, where d isn't a square unless b is 0. Returns
// none if the divisor is 0, or if the number is too large for an F64.
pub fn nearest_float(a: Integer, b: Integer, d: Integer, divisor: Integer) -> F64? {
  if b.is_zero() { return a.divide_to_float(divisor) }

  // Counted in units of 2^-1075, b√d is strictly between two whole numbers. The quotient rounds the
  // same way all through that gap, however much of it `a` cancels, so its middle can stand in.
  below = floor_root(b.mul(b).mul(d).magnitude.shl(2 * rounding_places)).to_integer()
  halves = below.shl(1).add_int(1).mul_int(b.sign())
  a.shl(rounding_places + 1).add(halves).divide_to_float(divisor.shl(rounding_places + 1))
}

fn corrected(take guess: Nat, n: Nat) -> Nat {
  claim is_floor_root(result.value(), n.value())

  if n.checked_sub(guess.mul(guess)) is some(rest) and rest.compare(guess.add(guess)) <= 0 {
    return guess
  }

  // No wrong guess is known, so this can afford to find one bit at a time.
  var root = Nat.zero()
  for bit in reverse 0..n.bit_length() {
    invariant root.value() * root.value() <= n.value()
    invariant n.value() < (root.value() + big.power(2, bit)) * (root.value() + big.power(2, bit))

    larger = root.add(Nat.from_u64(1).shl(bit))
    if larger.mul(larger).compare(n) <= 0 { root = larger }
  }

  root
}
