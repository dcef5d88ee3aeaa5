import projective { Conic, Line, NoTangent, Point, meet }
import ./helpers {
  Grid, Near, Small, axes, bowl, circle, conic, line, on_circle, perspective, point, refusal,
}

test "a circle's tangent is at right angles to its radius" {
  expect circle().tangent_at(Point.at(3, 4)) == Line.new(3, 4, -25)
  expect circle().tangent_at(Point.at(-5, 0)) == Line.new(1, 0, 5)
}

test "the tangents at infinity are asymptotes, or a parabola's line at infinity" {
  up = Point.new(0, 1, 0)
  expect Conic.new([0, 1, 0, 0, -2, -1]).tangent_at(up) == Line.new(1, 0, -2)
  expect bowl().tangent_at(up) == Line.at_infinity()
}

test "a point off the conic has a polar, but no tangent" {
  expect refusal(() => circle().tangent_at(Point.at(7, 1))) == "(7 : 1 : 1) isn't on the conic"
  expect circle().polar(Point.at(7, 1)) == Line.new(7, 1, -25)
  expect circle().polar(Point.at(0, 0)) == Line.at_infinity()
}

test "a point has two tangents, one or none" {
  expect Set.of(circle().tangents_from(Point.at(7, 1)))
    == Set.of([Line.new(3, 4, -25), Line.new(4, -3, -25)])
  expect Set.of(circle().tangents_from(Point.new(1, 0, 0)))
    == Set.of([Line.new(0, 1, 5), Line.new(0, 1, -5)])
  expect circle().tangents_from(Point.at(3, 4)) == [Line.new(3, 4, -25)]
  expect circle().tangents_from(Point.at(1, 1)).is_empty()
}

test "a pair of lines has no tangents but its own" {
  expect axes().tangents_from(Point.at(1, 1)).is_empty()
  expect axes().tangents_from(Point.at(0, 1)) == [Line.new(1, 0, 0)]
  expect axes().tangents_from(Point.at(0, 0)) fails NoTangent.singular(_)
}

test "a pair of lines has tangents, except where they cross" {
  expect axes().tangent_at(Point.at(3, 0)) == Line.new(0, 1, 0)
  expect axes().polar(Point.at(0, 0)) is none
  expect refusal(() => axes().tangent_at(Point.at(0, 0)))
    == "the conic is degenerate, and has no single tangent at (0 : 0 : 1)"
}

// The two lines may be the same one, and then all its points are on both.
test "two lines have no tangent just at a point that's on both" (
  first: Near,
  second: Near,
  cut: Near,
) {
  if first == (0, 0, 0) or second == (0, 0, 0) or line(cut) == line(first) { return }
  ((a, b, c), (d, e, f)) = (first, second)
  pair = Conic.new([a * d, a * e + b * d, b * e, a * f + c * d, b * f + c * e, c * f])
  tried = meet(line(first), line(cut))
  if line(second).has(tried) {
    expect pair.tangent_at(tried) fails :singular(_)
  } else {
    expect pair.tangent_at(tried) == line(first)
  }
}

test "a conic that's one point or one line isn't said to have lines that meet" {
  given = Conic.new(each([1, 0, 1, 0, 0, 0], [1, 0, 0, 0, 0, 0]))
  said = "the conic is degenerate, and has no single tangent at (0 : 0 : 1)"
  expect refusal(() => given.tangent_at(Point.at(0, 0))) == said
  expect refusal(() => given.tangents_from(Point.at(0, 0))) == said
}

// In some perspective, every conic is ax² + by² + c = 0. Those with a 0 among the three are the
// degenerate ones, of every shape.
test "what a refused tangent says is true of any conic" (k: [Small; 3], near: Near, matrix: Grid) {
  map = perspective(matrix)
  given = map.map_conic(conic([k[0], 0, k[1], 0, 0, k[2]]))
  for tried in [point(near), Point.at(0, 0)].map(each => map.map_point(each)) {
    said = refusal(() => given.tangent_at(tried))
    if not given.has(tried) {
      expect said == "{tried} isn't on the conic"
    } else if said != "accepted" {
      expect said == "the conic is {given.kind()}, and has no single tangent at {tried}"
    }
  }
}

test "a tangent is still a tangent after a map" (matrix: Grid, slope: i16) {
  (map, touching) = (perspective(matrix), on_circle(slope))
  expect map.map_conic(circle()).tangent_at(map.map_point(touching))
    == map.map_line(circle().tangent_at(touching))
}
