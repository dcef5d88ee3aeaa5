// Facts about Euclid's algorithm.

part of gcd

proof fn remainder_is_unique(a: Int, b: Int, quotient: Int, rest: Int) {
  require a >= 0, 0 <= rest < b, a == quotient * b + rest
  claim a % b == rest and a / b == quotient
}

proof fn adding_naturals_keeps_gcd(a: Int, b: Int) {
  require a >= 0, b >= 0
  claim euclid(a + b, b) == euclid(a, b) and euclid(a + b, a) == euclid(a, b)
}

proof fn adding_keeps_gcd(a: Int, b: Int) {
  claim euclid(a + b, b) == euclid(a, b)

  adding_naturals_keeps_gcd(absolute(a), absolute(a + b))
}

proof fn step_keeps_gcd(a: Int, b: Int, quotient: Int) {
  decreases absolute(quotient)
  claim euclid(b, a - quotient * b) == euclid(a, b)

  if quotient > 0 {
    adding_keeps_gcd(a - b, b)
    step_keeps_gcd(a - b, b, quotient - 1)
  }

  if quotient < 0 { step_keeps_gcd(a + b, b, quotient + 1) }
}

pub proof fn gcd_divides_both(a: Int, b: Int) {
  decreases absolute(b)
  claim divides(euclid(a, b), a) and divides(euclid(a, b), b)

  if b != 0 {
    (x, y, g) = (absolute(a), absolute(b), euclid(a, b))
    gcd_divides_both(y, x % y)
    multiple_is_divisible(g, x / y * (y / g) + x % y / g, x)
    multiple_is_divisible(g, -(x / g), -x)
  }
}

proof fn multiple_is_divisible(divisor: Int, quotient: Int, n: Int) {
  require n == quotient * divisor
  claim divides(divisor, n)
}

pub proof fn division_is_transitive(a: Int, b: Int, c: Int) {
  require divides(a, b), divides(b, c)
  claim divides(a, c)
}

pub proof fn gcd_scales(k: Int, a: Int, b: Int) {
  decreases absolute(b)
  claim euclid(k * a, k * b) == absolute(k) * euclid(a, b)

  (m, x, y) = (absolute(k), absolute(a), absolute(b))
  if k != 0 and b != 0 {
    remainder_is_unique(m * x, m * y, x / y, m * (x % y))
    gcd_scales(m, y, x % y)
  }
}

proof fn shift_leaves_leading_bits(n: Int, shift: Int) {
  require n >= 0, shift >= 0, big.bit_size(n) <= shift + leading_bits
  claim n / big.power(2, shift) < leading_limit

  big.bit_size_upper_bound(n)
  big.power_of_two_is_monotonic(big.bit_size(n), shift + leading_bits)
  big.exponents_add(2, shift, leading_bits)
}

proof fn step_keeps_cofactors(earlier: Int, later: Int, u: Int, v: Int, first: Int, quotient: Int) {
  require are_cofactors(earlier, later, u, v, first), first < leading_limit
  require u >= 0, 0 <= u - quotient * v < v
  claim are_cofactors(later, earlier - quotient * later, v, u - quotient * v, first)
}

proof fn difference_is_shorter(a: Int, b: Int) {
  require 0 <= b < a, big.bit_size(b) >= big.bit_size(a)
  claim big.bit_size(a - b) < big.bit_size(a), euclid(a, a - b) == euclid(a, b)

  if b <= a / 2 { big.bit_size_is_monotonic(b, a / 2) }
  big.bit_size_is_monotonic(a - b, a / 2)
  adding_naturals_keeps_gcd(a - b, b)
}
