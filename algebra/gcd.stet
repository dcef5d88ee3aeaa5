// Greatest common divisors.
//
// `big` has a gcd too, but claims nothing about its result. Whether two points are equal rests on
// this number, so the package has one that's proved. It takes about twice as long on large numbers.

part lemmas/gcd

import big { Integer, Nat }

// The textbook definition.
pub spec fn euclid(a: Int, b: Int) -> Int {
  decreases absolute(b)
  claim result >= 0
  claim (result == 0) == (a == 0 and b == 0)

  if b == 0 { absolute(a) } else { euclid(absolute(b), absolute(a) % absolute(b)) }
}

pub spec fn absolute(n: Int) -> Int {
  if n < 0 { -n } else { n }
}

pub spec fn divides(divisor: Int, n: Int) -> Bool {
  if divisor == 0 { n == 0 } else { n == n / divisor * divisor }
}

// Lehmer's method: Euclid's steps are worked out on the leading bits alone, and then applied to
// the whole numbers many at a time.
pub fn gcd(a: Nat, b: Nat) -> Nat {
  claim result.value() == euclid(a.value(), b.value())

  if a.to_u64() is some(u) and b.to_u64() is some(v) { return Nat.from_u64(word_gcd(u, v)) }

  // Each pass takes at least one bit off y, so it's 0 by the end.
  var x = a, y = b
  for pass in 0..b.bit_length() {
    invariant euclid(x.value(), y.value()) == euclid(a.value(), b.value())
    invariant big.bit_size(y.value()) <= big.bit_size(b.value()) - pass

    if x.to_u64() is some(u) and y.to_u64() is some(v) { return Nat.from_u64(word_gcd(u, v)) }
    if leap(x, y) is some((next_x, next_y)) and next_y.bit_length() < y.bit_length() {
      x = next_x
      y = next_y
    } else {
      division = x.div_rem(y) else return x
      x = y
      y = shorter_remainder(x, division.remainder)
    }
  }

  x
}

// A remainder that has as many bits as its divisor is over half of it, so their difference has
// fewer.
fn shorter_remainder(divisor: Nat, take remainder: Nat) -> Nat {
  proved require remainder.value() < divisor.value()
  claim euclid(divisor.value(), result.value()) == euclid(divisor.value(), remainder.value())
  claim big.bit_size(result.value()) < big.bit_size(divisor.value())

  if remainder.bit_length() < divisor.bit_length() { return remainder }
  proof difference_is_shorter(divisor.value(), remainder.value())
  divisor.checked_sub(remainder) else never
}

fn word_gcd(a: u64, b: u64) -> u64 {
  claim result == euclid(a, b)

  var x = a, y = b
  while y != 0 {
    decreases y

    (x, y) = (y, x % y)
  }

  x
}

// An Int has room for this many bits of a number, plus a cofactor that's no larger.
const leading_bits = 61
const leading_limit = 1 << leading_bits

// Takes as many of Euclid's steps as the leading bits settle, or returns none if they settle none.
// This is Algorithm L in section 4.5.2 of Knuth's The Art of Computer Programming.
fn leap(x: Nat, y: Nat) -> (Nat, Nat)? {
  claim if result is some((next_x, next_y)) {
    euclid(next_x.value(), next_y.value()) == euclid(x.value(), y.value())
  }

  shift = max(max(x.bit_length(), y.bit_length()) - leading_bits, 0)
  var u = leading(x, shift), v = leading(y, shift)
  spec first_u = u
  spec first_v = v
  var a = 1, b = 0, c = 0, d = 1
  while v + c > 0 and v + d > 0 {
    invariant euclid(a * x.value() + b * y.value(), c * x.value() + d * y.value())
      == euclid(x.value(), y.value())
    invariant 0 <= u < leading_limit, 0 <= v < leading_limit
    invariant are_cofactors(b, d, u, v, first_u), are_cofactors(a, c, u, v, first_v)
    decreases v

    // The true quotient is between these two.
    quotient = (u + a) / (v + c)
    if quotient != (u + b) / (v + d) { break }

    rest = u - quotient * v
    if not (0 <= rest < v) { break }

    proof step_keeps_cofactors(b, d, u, v, first_u, quotient)
    proof step_keeps_cofactors(a, c, u, v, first_v, quotient)
    proof step_keeps_gcd(a * x.value() + b * y.value(), c * x.value() + d * y.value(), quotient)
    (a, b, c, d) = (c, d, a - quotient * c, b - quotient * d)
    (u, v) = (v, rest)
  }

  if b == 0 { return none }

  (whole_x, whole_y) = (x.to_integer(), y.to_integer())
  (combine(whole_x, a, whole_y, b), combine(whole_x, c, whole_y, d))
}

// Two cofactors in a row have opposite signs, and their sizes rebuild one of the first numbers from
// u and v. So neither outgrows that number, which is why they can't overflow.
spec fn are_cofactors(earlier: Int, later: Int, u: Int, v: Int, first: Int) -> Bool {
  (earlier <= 0 <= later or later <= 0 <= earlier)
    and absolute(later) * u + absolute(earlier) * v == first
    and absolute(earlier) < leading_limit
    and absolute(later) < leading_limit
}

fn leading(n: Nat, shift: Size) -> Int {
  proved require big.bit_size(n.value()) <= shift + leading_bits
  claim 0 <= result < leading_limit

  proof shift_leaves_leading_bits(n.value(), shift)
  Int(n.shr(shift).to_u64() else never)
}

fn combine(x: Integer, a: Int, y: Integer, b: Int) -> Nat {
  claim result.value() == absolute(a * x.value() + b * y.value())

  x.mul_int(a).add(y.mul_int(b)).magnitude
}
