import big { Integer }
import projective { AllZero, Line, NegativeRoot, Point, RootLine, RootPoint }
import ./helpers { Far, line, map_array, point, refusal }
import ./root_helpers { Given, Numbers, are_proportional, is_nothing, reals, root_line, root_point }

test "scale is ignored, even with a root in it" {
  made = [
    RootPoint.new([0, 2, 2], [1, 0, 0], 8),
    RootPoint.new([0, 1, 1], [1, 0, 0], 2),
    RootPoint.new([2, 0, 0], [0, 1, 1], 2),
  ]

  expect made[0] == made[1] and made[1] == made[2]
  expect Set.of(made).size == 1
  expect not made.has(RootPoint.new([0, 1, 1], [-1, 0, 0], 2))
}

test "a root triple converts back just if it's proportional to integers" {
  expect RootPoint.new([0, 0, 0], [1, 2, 3], 2).to_ordinary() == Point.new(1, 2, 3)
  expect RootLine.new([1, 2, 3], [1, 2, 3], 5).to_ordinary() == Line.new(1, 2, 3)
  expect RootPoint.new([1, 0, 1], [0, 1, 0], 9).to_ordinary() == Point.at(1, 3)
  expect RootPoint.new([1, 0, 1], [0, 1, 0], 0).to_ordinary() == Point.at(1, 0)
  expect RootPoint.new([1, 0, 1], [0, 1, 0], 8).to_ordinary() is none
  expect RootLine.new([1, 0, 1], [0, 1, 0], 8).to_ordinary() is none
}

test "every ordinary point and line converts, and comes back" (far: Far) {
  expect point(far).to_root().to_ordinary() == point(far)
  expect line(far).to_root().to_ordinary() == line(far)
}

test "a negative d is refused, and so are numbers that all come to 0" {
  expect RootPoint.new([2, 0, 0], [-1, 0, 0], 4) fails AllZero {}
  expect RootLine.new([0, 0, 0], [1, 2, 3], 0) fails AllZero {}
  expect RootLine.new([0, 0, 0], [0, 0, 0], 2) fails AllZero {}

  (whole, root) = (each([0, 0, 0], [1, 2, 3]), each([0, 0, 0], [1, 0, 0]))
  expect RootPoint.new(whole, root, -1) fails NegativeRoot {}
  expect refusal(() => RootLine.new(whole, root, -1))
    == "the number under the square root can't be negative"
}

test "a root triple has the real values that it was given" (given: Given) {
  (whole, root, d) = given.numbers()
  values = reals(given.numbers())
  if values.all(real => is_nothing(real)) {
    expect RootPoint.from_big(whole, root, d) fails AllZero {}
    return
  }

  expect are_proportional(root_point(given).coordinates(), given.numbers())
  expect are_proportional(root_line(given).coefficients(), given.numbers())
  expect root_point(given).is_at_infinity() == is_nothing(values[2])
}

test "two are equal just if their real values are proportional" (list: List<Given>) {
  points = list.first_items(8).map(given => root_point(given))
  for p in points {
    for q in points {
      expect (p == q) == are_proportional(p.coordinates(), q.coordinates())
    }
  }
}

// Multiplies by k(a + b√d), and writes the result with √(k²d).
fn disguised(numbers: Numbers, a: Integer, b: Integer, k: Integer) -> Numbers {
  (whole, root, d) = numbers
  (
    map_array([0, 1, 2], i => whole[i].mul(a).add(root[i].mul(b).mul(d)).mul(k)),
    map_array([0, 1, 2], i => whole[i].mul(b).add(root[i].mul(a))),
    d.mul(k).mul(k),
  )
}

test "a scale or a square factor of any size is ignored" (
  given: Given,
  a: Integer,
  b: Integer,
  k: Integer,
) {
  if a.mul(a) == b.mul(b).mul_int(given.d) { return }
  if reals(given.numbers()).all(real => is_nothing(real)) { return }
  (whole, root, d) = disguised(given.numbers(), a, b, k.abs().add_int(1))
  expect Set.of([RootPoint.from_big(whole, root, d), root_point(given)]).size == 1
  expect Set.of([RootLine.from_big(whole, root, d), root_line(given)]).size == 1
}

test "the numbers that come back make it again" (a: [Integer; 3], b: [Integer; 3], n: Integer) {
  made = RootPoint.from_big(a, b, n.abs()) catch AllZero(_) { return }
  (whole, root, d) = made.coordinates()
  expect RootPoint.from_big(whole, root, d) == made
  expect RootLine.from_big(whole, root, d).coefficients() == (whole, root, d)
  expect (d.to_int() == 1) == (made.to_ordinary() is not none)
}
