// Examples of the order of crossings.

import big { Integer }
import projective { Conic, NoDirection, Point }
import ./helpers { axes, bowl, circle, refusal }
import ./root_helpers { walked }

test "walking the other way gives the crossings the other way round" {
  expect walked(circle(), Point.at(0, 3), Point.at(1, 3)) == ["(-4 : 3 : 1)", "(4 : 3 : 1)"]
  expect walked(circle(), Point.at(1, 3), Point.at(0, 3)) == ["(4 : 3 : 1)", "(-4 : 3 : 1)"]
}

test "crossings beyond both points count, and so do those behind them" {
  expect walked(circle(), Point.at(1, 10), Point.at(1, 9))
    == ["(1 : sqrt(24) : 1)", "(1 : -sqrt(24) : 1)"]
  expect walked(circle(), Point.at(6, 0), Point.at(7, 0)) == ["(-5 : 0 : 1)", "(5 : 0 : 1)"]
}

test "the two points may be crossings, or fractions of any scale" {
  expect walked(circle(), Point.at(3, 4), Point.at(-5, 0)) == ["(3 : 4 : 1)", "(-5 : 0 : 1)"]
  expect walked(circle(), Point.new(-1, 0, -2), Point.new(1, 0, 3))
    == ["(5 : 0 : 1)", "(-5 : 0 : 1)"]
}

test "a walk that touches passes one crossing, and one that misses passes none" {
  expect walked(circle(), Point.at(0, 5), Point.at(1, 5)) == ["(0 : 5 : 1)"]
  expect walked(circle(), Point.at(0, 6), Point.at(1, 6)).is_empty()
}

test "a hyperbola's crossings and a pair of lines' come in order too" {
  expect walked(Conic.new([1, 0, -2, 0, 0, -1]), Point.at(0, 0), Point.at(2, 1))
    == ["(-sqrt(2) : -sqrt(1/2) : 1)", "(sqrt(2) : sqrt(1/2) : 1)"]
  expect walked(axes(), Point.at(2, -1), Point.at(1, 0)) == ["(1 : 0 : 1)", "(0 : 1 : 1)"]
}

test "a walk across two parallels passes both, and one between them only where they meet" {
  parallels = Conic.new([1, 0, 0, 0, 0, -2])  // x² = 2
  expect walked(parallels, Point.at(0, 0), Point.at(1, 1))
    == ["(-sqrt(2) : -sqrt(2) : 1)", "(sqrt(2) : sqrt(2) : 1)"]
  expect walked(parallels, Point.at(0, 0), Point.at(0, 1)) == ["(0 : 1 : 0)"]
}

// The parabola y = (x - 10²⁰)² - depth.
fn far_parabola(depth: Int) -> Conic {
  (zero, one) = (Integer.from_int(0), Integer.from_int(1))
  far = Integer.from_int(10).pow(20)
  Conic.from_big([one, zero, zero, far.mul_int(-2), one.neg(), far.mul(far).sub_int(depth)])
}

test "crossings that have the same floats are still in order" {
  (origin, right) = (Point.at(0, 0), Point.at(1, 0))
  cases: List<(Int, List<Text>)> = [
    (2, ["(100000000000000000000 - sqrt(2) : 0 : 1)", "(100000000000000000000 + sqrt(2) : 0 : 1)"]),
    (1, ["(99999999999999999999 : 0 : 1)", "(100000000000000000001 : 0 : 1)"]),
  ]

  for (depth, expected) in cases {
    parabola = far_parabola(depth)
    expect walked(parabola, origin, right) == expected
    expect walked(parabola, right, origin) == expected.reversed()
    expect parabola.root_crossings_in_order(origin, right)
      .all(end => end.to_floats() == (1e20, 0.0))
  }
}

test "a walk along the conic is refused, and so are two points that coincide" {
  expect refusal(() => axes().root_crossings_in_order(Point.at(0, 1), Point.at(0, 2)))
    == "the whole line is part of the conic"
  expect refusal(() => circle().root_crossings_in_order(Point.at(1, 2), Point.new(2, 4, 2)))
    == "points 0 and 1 coincide at (1 : 2 : 1)"
}

test "a parabola's crossing at infinity is at the end toward which it opens" {
  expect walked(bowl(), Point.at(0, 1), Point.at(0, -99)) == ["(0 : 1 : 0)", "(0 : 0 : 1)"]
  expect walked(bowl(), Point.at(0, 1), Point.at(0, 101)) == ["(0 : 0 : 1)", "(0 : 1 : 0)"]
  expect walked(bowl(), Point.at(2, 0), Point.at(2, 1)) == ["(2 : 4 : 1)", "(0 : 1 : 0)"]
  expect walked(bowl(), Point.at(2, 1), Point.at(2, 0)) == ["(0 : 1 : 0)", "(2 : 4 : 1)"]
}

test "a parabola may open downward, sideways or at a slant" {
  down = Conic.new([1, 0, 0, 0, 1, -4])  // y = 4 - x²
  expect walked(down, Point.at(1, 0), Point.at(1, 1)) == ["(0 : 1 : 0)", "(1 : 3 : 1)"]
  expect walked(down, Point.at(1, 1), Point.at(1, 0)) == ["(1 : 3 : 1)", "(0 : 1 : 0)"]

  left = Conic.new([0, 0, 1, 1, 0, 0])  // x = -y²
  expect walked(left, Point.at(0, 2), Point.at(1, 2)) == ["(1 : 0 : 0)", "(-4 : 2 : 1)"]

  up_right = Conic.new([1, -2, 1, -1, -1, 0])  // (x - y)² = x + y
  expect walked(up_right, Point.at(3, 1), Point.at(2, 0)) == ["(1 : 1 : 0)", "(3 : 1 : 1)"]

  down_right = Conic.new([1, 2, 1, -1, 1, 0])  // (x + y)² = x - y
  (a, b) = (Point.new(1, 1, 2), Point.new(3, -1, 2))
  expect walked(down_right, a, b) == ["(1 : 0 : 1)", "(-1 : 1 : 0)"]
  expect walked(down_right, b, a) == ["(-1 : 1 : 0)", "(1 : 0 : 1)"]
}

test "a walk from a crossing at infinity starts there, and a walk toward it ends there" {
  up = Point.new(0, 1, 0)
  expect walked(bowl(), Point.at(2, 0), up) == ["(2 : 4 : 1)", "(0 : 1 : 0)"]
  expect walked(bowl(), up, Point.at(2, 0)) == ["(0 : 1 : 0)", "(2 : 4 : 1)"]
}

test "any other conic's crossing at infinity comes last, whichever way one walks" {
  hyperbola = Conic.new([1, 0, -1, 0, 0, -1])
  expect walked(hyperbola, Point.at(2, 0), Point.at(102, 100)) == ["(5 : -3 : 4)", "(1 : 1 : 0)"]
  expect walked(hyperbola, Point.at(102, 100), Point.at(2, 0)) == ["(5 : -3 : 4)", "(1 : 1 : 0)"]
  expect walked(axes(), Point.at(10, 10), Point.at(110, 10)) == ["(0 : 10 : 1)", "(1 : 0 : 0)"]
  expect walked(axes(), Point.at(110, 10), Point.at(10, 10)) == ["(0 : 10 : 1)", "(1 : 0 : 0)"]
}

test "a point at infinity is refused only if the order needs a direction" {
  across = Point.new(-1, 0, 0)
  expect refusal(() => circle().root_crossings_in_order(Point.at(0, 3), across))
    == "point 1 is at infinity, at (1 : 0 : 0), so the line could be walked either way"
  expect circle().root_crossings_in_order(across, Point.at(0, 3)) fails NoDirection {
    position: 0,
    ..,
  }

  expect walked(circle(), Point.at(0, 5), across) == ["(0 : 5 : 1)"]
  expect walked(circle(), across, Point.at(0, 6)).is_empty()
}

test "along the line at infinity, only the two points can settle the order" {
  (across, up, slant) = (Point.new(1, 0, 0), Point.new(0, 1, 0), Point.new(1, 1, 0))
  expect walked(axes(), across, up) == ["(1 : 0 : 0)", "(0 : 1 : 0)"]
  expect walked(axes(), up, slant) == ["(0 : 1 : 0)", "(1 : 0 : 0)"]
  expect walked(axes(), slant, up) == ["(1 : 0 : 0)", "(0 : 1 : 0)"]
  expect axes().root_crossings_in_order(slant, Point.new(1, 2, 0)) fails NoDirection { .. }
}
