import big { Integer }
import projective {
  AllZero, Degenerate, Line, Point, Ratio, cross_ratio, cross_ratio_of_lines, join,
}
import ./helpers { Grid, Small, on_circle, map_array, perspective, point, refusal }

// Points on the line y = 2x + 1.
fn along(xs: [Int; 4]) -> [Point; 4] { map_array(xs, x => point((x, 2 * x + 1, 1))) }

fn ratio_along(xs: [Int; 4]) -> Text { "{cross_ratio(along(xs))}" }

test ratio_along {
  [0, 1, 2, 3]  => "4/3"
  [0, 6, 2, -6] => "-1"
  [5, 5, 1, 2]  => "1"
  [5, 1, 5, 2]  => "0"
  [5, 1, 2, 5]  => "infinity"
  [1, 5, 5, 1]  => "infinity"
}

test "a midpoint and the point at infinity divide a segment harmonically" {
  points = [Point.at(3, 0), Point.at(3, 8), Point.at(3, 4), Point.new(0, 1, 0)]
  expect cross_ratio(points) == Ratio.new(-1, 1)
}

test "four parallels have a cross-ratio, and one of them may be the line at infinity" {
  [a, b, c, d] = [Line.new(1, 0, 0), Line.new(1, 0, -1), Line.new(1, 0, -3), Line.new(1, 0, -4)]
  expect "{cross_ratio_of_lines([a, b, c, d])}" == "9/8"
  expect "{cross_ratio_of_lines([a, b, c, Line.at_infinity()])}" == "3/2"
}

test "ratios are kept in lowest terms" {
  ratio = Ratio.new(6, -8)
  expect ratio.numerator() == Integer.from_int(-3) and ratio.denominator() == Integer.from_int(4)
  expect ratio.to_float() == -0.75
  expect Ratio.new(-5, 0) == Ratio.new(1, 0) and Ratio.new(1, 0).to_float() is none
  expect Ratio.new(0, 0) fails AllZero {}
}

test "a factor of any size is ignored, in a key too" (top: Int, bottom: Int, factor: Integer) {
  if factor.is_zero() or (top == 0 and bottom == 0) { return }
  scaled = Ratio.from_big(factor.mul_int(top), factor.mul_int(bottom))
  expect Set.of([scaled, Ratio.new(top, bottom)]).size == 1
}

test "a refusal names the points or lines at fault" {
  (a, b, c, off) = (Point.at(0, 0), Point.at(1, 0), Point.at(2, 0), Point.at(0, 1))
  expect refusal(() => cross_ratio([a, b, a, a])) == "points 0, 2 and 3 coincide at (0 : 0 : 1)"
  expect refusal(() => cross_ratio([a, b, off, c])) == "points 0, 1 and 2 aren't on one line"
  expect refusal(() => cross_ratio([a, b, c, off])) == "points 0, 1 and 3 aren't on one line"
  expect refusal(() => cross_ratio([a, a, b, off])) == "points 0, 2 and 3 aren't on one line"

  (l, m, n) = (Line.new(1, 0, 0), Line.new(0, 1, 0), Line.new(1, 1, 0))
  expect refusal(() => cross_ratio_of_lines([l, m, m, m]))
    == "lines 1, 2 and 3 coincide on [0 : 1 : 0]"
  expect refusal(() => cross_ratio_of_lines([l, m, n, Line.at_infinity()]))
    == "lines 0, 1 and 3 don't pass through one point"
}

test "it's the ratio of distances, in any perspective" (xs: [Small; 4], matrix: Grid) {
  ([a, b, c, d], map) = (xs, perspective(matrix))
  (top, bottom) = ((c - a) * (d - b), (c - b) * (d - a))
  points = map_array(along([a, b, c, d]), given => map.map_point(given))
  eye = map.map_point(Point.at(7, 0))
  lines = map_array(points, given => join(eye, given))
  if top == 0 and bottom == 0 {
    expect cross_ratio(points) fails Degenerate.points_coincide(_, _)
    expect cross_ratio_of_lines(lines) fails Degenerate.lines_coincide(_, _)
  } else {
    expect cross_ratio(points) == Ratio.new(top, bottom)
    expect cross_ratio_of_lines(lines) == Ratio.new(top, bottom)
  }
}

test "four points of a conic have one cross-ratio from all its others" (slope: i16) {
  if 0 <= slope < 4 { return }
  lines = map_array([0, 1, 2, 3], seen => join(on_circle(slope), on_circle(seen)))
  expect cross_ratio_of_lines(lines) == Ratio.new(4, 3)
}
