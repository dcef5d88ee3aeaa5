// Square roots.
//
// `big` has a square root too, but claims nothing about its result. Whether a crossing is refused
// as irrational rests on this number, so here that result is only a guess, which is checked.

import big { Integer, Nat }

pub spec fn is_floor_root(root: Int, n: Int) -> Bool {
  root >= 0 and root * root <= n < (root + 1) * (root + 1)
}

// Returns the square root, rounded down.
pub fn floor_root(n: Nat) -> Nat {
  claim is_floor_root(result.value(), n.value())

  corrected(n.sqrt(), n)
}

// Returns the square root if it's whole.
pub fn exact_root(n: Integer) -> Integer? {
  root = floor_root(n.magnitude).to_integer()
  if root.mul(root).compare(n) == 0 { root } else { none }
}

fn corrected(take guess: Nat, n: Nat) -> Nat {
  claim is_floor_root(result.value(), n.value())

  if n.checked_sub(guess.mul(guess)) is some(rest) and rest.compare(guess.add(guess)) <= 0 {
    return guess
  }

  // No wrong guess is known, so this can afford to find one bit at a time.
  var root = Nat.zero()
  for bit in reverse 0..n.bit_length() {
    invariant root.value() * root.value() <= n.value()
    invariant n.value() < (root.value() + big.power(2, bit)) * (root.value() + big.power(2, bit))

    larger = root.add(Nat.from_u64(1).shl(bit))
    if larger.mul(larger).compare(n) <= 0 { root = larger }
  }

  root
}
