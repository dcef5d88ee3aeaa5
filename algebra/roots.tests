test "the root steps up exactly at a square" (limbs: List<u64>) {
  root = Nat.from_limbs(limbs)
  square = root.mul(root)
  expect floor_root(square) == root
  expect floor_root(square.add(root).add(root)) == root
}

test "a wrong guess is corrected" {
  n = each(0, 1, 2, 3, 4, 24, 25, 26, 35, 36, Int.max_value())
  guess = Nat.from_u64(each(0, 4, 5, 6))
  expect corrected(guess, Nat.from_u64(u64(n))) == Nat.from_u64(u64(n.isqrt()))
}
