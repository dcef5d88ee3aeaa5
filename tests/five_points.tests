import projective { Conic, Degenerate, Point }
import ./helpers { Far, Grid, circle, map_array, perspective, point, refusal }

test "five points of a circle give the circle" {
  points = [Point.at(5, 0), Point.at(3, 4), Point.at(-4, 3), Point.at(0, -5), Point.new(25, 60, 13)]
  expect Conic.through(points) == circle()
}

test "points at infinity give a parabola's axis and a hyperbola's asymptotes" {
  (up, right) = (Point.new(0, 1, 0), Point.new(1, 0, 0))
  parabola = Conic.through([up, Point.at(0, 0), Point.at(1, 1), Point.at(-2, 4), Point.at(3, 9)])
  expect "{parabola}" == "x^2 - y = 0"
  hyperbola = Conic.through([Point.at(1, 6), up, Point.at(2, 3), right, Point.at(-6, -1)])
  expect "{hyperbola}" == "xy - 6 = 0"
}

test "three points in line give a pair of lines" {
  pair =
    Conic.through([Point.at(1, 0), Point.at(0, 1), Point.at(2, 0), Point.at(0, 2), Point.at(3, 0)])
  expect "{pair}" == "xy = 0" and pair.kind() == :degenerate
}

test "three points at infinity give a pair of lines, of which only one is printed" {
  [a, b, c] = map_array([0, 1, 2], y => point((1, y, 0)))
  pair = Conic.through([a, b, c, Point.at(0, 0), Point.at(0, 1)])
  expect "{pair}" == "x = 0" and pair.kind() == :degenerate
  expect pair.has(Point.new(3, 7, 0)) and not pair.has(Point.at(1, 0))
}

test "a refusal names all the points at fault" {
  [a, b, c, d, e] = map_array([0, 1, 2, 3, 4], x => Point.at(x, 7))
  off = Point.at(0, 0)
  expect refusal(() => Conic.through([a, off, b, c, d]))
    == "points 0, 2, 3 and 4 line up on [0 : -1 : 7]"
  expect Conic.through([a, b, c, d, e]) fails Degenerate.points_line_up([0, 1, 2, 3, 4], _)
  expect refusal(() => Conic.through([a, off, b, Point.at(9, 9), off]))
    == "points 1 and 4 coincide at (0 : 0 : 1)"
}

// Each point is one linear condition on the six coefficients, so there's one conic exactly when the
// five are independent. This finds that out by Bareiss's elimination, with no geometry.
fn are_independent(triples: [Far; 5]) -> Bool {
  var rows = triples.map(((x, y, w)) => [x * x, x * y, y * y, x * w, y * w, w * w])
  var previous = 1
  while rows.pop() is some(pivot) {
    column = pivot.find_where(n => n != 0) else return false
    for edit row in rows {
      factor = row[column]
      for at in 0..6 {
        row[at] = (row[at] * pivot[column] - pivot[at] * factor) / previous
      }
    }

    previous = pivot[column]
  }

  true
}

// A grid of nine points, and the four directions in which they line up.
const places: [Far; 13] = [
  (0, 0, 1),
  (0, 1, 1),
  (0, 2, 1),
  (1, 0, 1),
  (1, 1, 1),
  (1, 2, 1),
  (2, 0, 1),
  (2, 1, 1),
  (2, 2, 1),
  (1, 0, 0),
  (0, 1, 0),
  (1, 1, 0),
  (1, -1, 0),
]

type Place = Int where 0 <= it < 13

test "five points are refused exactly when more than one conic has them" (picks: [Place; 5]) {
  triples = map_array(picks, pick => places[pick])
  points = map_array(triples, triple => point(triple))
  if are_independent(triples) {
    found = Conic.through(points)
    expect points.all(given => found.has(given))
  } else {
    expect Conic.through(points) fails _
  }
}

test "the order of the points doesn't matter, and nor does perspective" (
  given: [Far; 5],
  matrix: Grid,
) {
  (points, map) = (map_array(given, far => point(far)), perspective(matrix))
  found = Conic.through(points) catch _ { return }
  expect Conic.through([points[4], points[2], points[0], points[1], points[3]]) == found
  expect Conic.through(map_array(points, each => map.map_point(each))) == map.map_conic(found)
}
