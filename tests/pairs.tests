import projective { DegeneratePairs, Line, Perspective, Point, are_collinear, join }
import ./helpers { Far, Grid, Near, map_array, perspective, point, refusal }

fn square() -> [Point; 4] {
  [Point.at(0, 0), Point.at(1, 0), Point.at(1, 1), Point.at(0, 1)]
}

test "a square's center goes to where the diagonals cross" {
  trapezoid = [Point.at(0, 0), Point.at(6, 0), Point.at(4, 4), Point.at(2, 4)]
  map = Perspective.between(square(), trapezoid)
  expect map.map_point(Point.new(1, 1, 2)) == Point.at(3, 3)
  expect map.map_point(Point.new(0, 1, 0)) == Point.at(3, 6)
  expect map.inverse() == Perspective.between(trapezoid, square())
}

test "a map can be fixed by its vanishing points" {
  floor = [Point.new(1, 0, 0), Point.new(0, 1, 0), Point.at(0, 0), Point.at(1, 1)]
  picture = [Point.at(90, 50), Point.at(-70, 50), Point.at(0, 0), Point.at(1, 9)]
  expect Perspective.between(floor, picture).map_line(Line.at_infinity()) == Line.new(0, 1, -50)
}

test "a refusal names the side, and all the points at fault" {
  (a, b, c, d) = (Point.at(0, 0), Point.at(1, 1), Point.at(2, 2), Point.at(5, 0))
  expect refusal(() => Perspective.between([a, d, b, c], square()))
    == "source points 0, 2 and 3 line up on [-1 : 1 : 0]"
  expect refusal(() => Perspective.between(square(), [a, b, c, Point.new(1, 1, 0)]))
    == "target points 0, 1, 2 and 3 line up on [-1 : 1 : 0]"
  expect refusal(() => Perspective.between([d, d, a, d], square()))
    == "source points 0, 1 and 3 coincide at (5 : 0 : 1)"
  expect Perspective.between(square(), [a, b, d, b]) fails DegeneratePairs {
    side: :target,
    cause: :points_coincide([1, 3], _),
  }
}

fn has_three_in_line(points: [Point; 4]) -> Bool {
  [(0, 1, 2), (0, 1, 3), (0, 2, 3), (1, 2, 3)].any(
    ((i, j, k)) => are_collinear(points[i], points[j], points[k])
  )
}

test "pairs are matched, unless three points line up" (from: [Near; 4], to: [Near; 4]) {
  (sources, targets) = (map_array(from, near => point(near)), map_array(to, near => point(near)))
  if has_three_in_line(sources) {
    expect Perspective.between(sources, targets) fails DegeneratePairs { side: :source, .. }
  } else if has_three_in_line(targets) {
    expect Perspective.between(sources, targets) fails DegeneratePairs { side: :target, .. }
  } else {
    map = Perspective.between(sources, targets)
    expect map_array(sources, source => map.map_point(source)) == targets
  }
}

// A map that moves every point but `center` and those on `axis`. Its determinant is odd, so not 0.
fn stretch(center: Point, axis: Line) -> Perspective {
  var matrix = Perspective.identity().rows()
  for row, coordinate in center.coordinates() {
    for column, coefficient in axis.coefficients() {
      matrix[row][column] = matrix[row][column].add(coordinate.mul(coefficient).mul_int(2))
    }
  }

  Perspective.from_big(matrix)
}

// If a stretch leaves one side's points alone, it turns any map that has the pairs into another.
test "pairs are refused only if they can't fix one map" (given: [Near; 4]) {
  points = map_array(given, near => point(near))
  var is_loose = false
  for p in points {
    for q in points.filter(other => other != p) + [Point.at(9, 7)] {
      maps = points.map(center => stretch(center, join(p, q)))
      expect not maps.has(Perspective.identity())
      if maps.any(map => points.all(kept => map.map_point(kept) == kept)) { is_loose = true }
    }
  }

  expect (refusal(() => Perspective.between(points, square())) != "accepted") == is_loose
  expect (refusal(() => Perspective.between(square(), points)) != "accepted") == is_loose
}

test "any four pairs of a map give that map back" (matrix: Grid, from: [Far; 4]) {
  (map, sources) = (perspective(matrix), map_array(from, far => point(far)))
  if has_three_in_line(sources) { return }
  expect Perspective.between(sources, map_array(sources, source => map.map_point(source))) == map
}
