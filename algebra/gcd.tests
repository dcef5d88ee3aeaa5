test "small numbers" {
  expect gcd(Nat.from_u64(12), Nat.from_u64(18)) == Nat.from_u64(6)
  expect gcd(Nat.zero(), Nat.from_u64(7)) == Nat.from_u64(7)
  expect gcd(Nat.zero(), Nat.zero()) == Nat.zero()
}

test "it agrees with the library's gcd" (a: List<u64>, b: List<u64>, common: List<u64>) {
  x = Nat.from_limbs(a).mul(Nat.from_limbs(common))
  y = Nat.from_limbs(b).mul(Nat.from_limbs(common))
  expect gcd(x, y) == x.gcd(y)
  expect gcd(Nat.from_limbs(a), y) == Nat.from_limbs(a).gcd(y)
}

// Every quotient is 1, so the cofactors take the most steps to grow.
test "neighboring Fibonacci numbers share no factor" {
  var a = Nat.from_u64(1), b = Nat.from_u64(1)
  for _ in 0..600 {
    (a, b) = (a.add(b), a)
    expect gcd(a, b) == Nat.from_u64(1)
  }
}

test "numbers at the edges of a word" {
  x = Integer.from_int(1).shl(each(61, 63, 64, 65, 128, 129)).add_int(each(-1, 0, 1)).magnitude
  y = Integer.from_int(1).shl(each(1, 61, 63, 64, 65, 128)).sub_int(each(0, 1)).magnitude
  expect gcd(x, y) == x.gcd(y) and gcd(y, x) == x.gcd(y)
}

// Their leading bits are equal, so no leap is taken, and the remainder is as long as its divisor.
test "numbers that differ only in their last bits" {
  x = Nat.from_u64(210).shl(each(64, 200))
  y = x.add(Nat.from_u64(each(1, 6, 35)))
  expect gcd(x, y) == x.gcd(y) and gcd(y, x) == x.gcd(y)
}
