import big { Integer }
import projective { AllZero, Line, Point }

test "scale and sign are ignored" {
  expect Point.new(2, 4, 2) == Point.at(1, 2)
  expect Point.new(-3, -6, -3) == Point.at(1, 2)
  expect Point.new(5, -5, 0) == Point.new(-1, 1, 0)
  expect Point.new(-7, 0, 0) == Point.new(1, 0, 0)
  expect Point.new(1, 2, -1) != Point.at(1, 2)
  expect Line.new(0, 0, -9) == Line.at_infinity()
}

test "proportional triples are one key in a Set" {
  expect Set.of([Point.new(1, 2, 3), Point.new(-2, -4, -6), Point.new(1, 2, 4)]).size == 2
  expect Set.of([Line.new(1, 0, 0), Line.new(-8, 0, 0)]).size == 1
}

test "a factor of any size is ignored" (x: Int, y: Int, w: Int, factor: Integer) {
  if factor.is_zero() or (x == 0 and y == 0 and w == 0) { return }
  scaled = [factor.mul_int(x), factor.mul_int(y), factor.mul_int(w)]
  expect Point.from_big(scaled) == Point.new(x, y, w)
  expect Line.from_big(scaled) == Line.new(x, y, w)
  expect Point.from_big(Point.new(x, y, w).coordinates()) == Point.new(x, y, w)
  expect Line.from_big(Line.new(x, y, w).coefficients()) == Line.new(x, y, w)
}

test "the most negative Int can change its sign" {
  expect "{Point.new(Int.min_value(), 1, -1)}" == "(9223372036854775808 : -1 : 1)"
  expect Point.new(Int.min_value(), 0, Int.min_value()) == Point.at(1, 0)
}

test "three zeros are refused" {
  expect Point.new(0, 0, 0) fails AllZero {}
  expect Line.new(0, 0, 0) fails AllZero {}
  expect "{AllZero {}}" == "the numbers can't all be 0"
}

test "values print in lowest terms" {
  expect "{Point.new(6, -4, -8)}" == "(-3 : 2 : 4)"
  expect "{Line.new(10, -15, 0)}" == "[-2 : 3 : 0]"
}

test "only a finite point has a place to be drawn" {
  expect Point.new(1, -3, 4).to_floats() == (0.25, -0.75)
  expect not Point.new(1, -3, 4).is_at_infinity()
  expect Point.new(1, -3, 0).to_floats() is none
  expect Point.new(1, -3, 0).is_at_infinity()
}

test "huge coordinates convert to floats if their ratios fit" {
  (huge, one) = (Integer.from_int(10).pow(400), Integer.from_int(1))
  expect Point.from_big([huge.mul_int(3), one, huge]).to_floats() == (3.0, 0.0)
  expect Point.from_big([one, huge, one]).to_floats() is none
}
