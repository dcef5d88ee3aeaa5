import big { Integer }
import projective { Line, Perspective, Point, SingularMatrix, join, meet }
import ./helpers { Far, Grid, line, map_array, perspective, point, refusal, tilt }

test "the first map is applied first" {
  slide = Perspective.new([[1, 0, 5], [0, 1, 0], [0, 0, 1]])
  double = Perspective.new([[2, 0, 0], [0, 2, 0], [0, 0, 1]])
  expect slide.then(double).map_point(Point.at(1, 1)) == Point.at(12, 2)
  expect double.then(slide).map_point(Point.at(1, 1)) == Point.at(7, 2)
  expect slide.map_line(Line.new(1, 0, 0)) == Line.new(1, 0, -5)
}

test "points go to infinity and come back" {
  expect tilt().map_point(Point.at(-4, -1)) == Point.new(7, 16, 0)
  expect tilt().map_point(Point.new(1, 0, 0)) == Point.new(3, 1, 2)
  expect tilt().map_line(Line.new(2, 1, 9)) == Line.at_infinity()
}

test "parallel lines meet on the horizon" {
  horizon = tilt().map_line(Line.at_infinity())
  vanishing = meet(tilt().map_line(Line.new(0, 1, 0)), tilt().map_line(Line.new(0, 1, -3)))
  expect horizon.has(vanishing) and not vanishing.is_at_infinity()
}

test "proportional matrices are equal maps" {
  expect Perspective.new([[-6, 2, -8], [-2, -10, 14], [-4, -2, -18]]) == tilt()
  expect Perspective.new([[7, 0, 0], [0, 7, 0], [0, 0, 7]]) == Perspective.identity()
  expect "{Perspective.new([[0, 0, 6], [0, 4, 0], [-2, 0, 0]])}"
    == "[[0, 0, -3], [0, -2, 0], [1, 0, 0]]"
  expect Perspective.from_big(tilt().rows()) == tilt()
}

test "a factor of any size is ignored, in a key too" (matrix: Grid, factor: Integer) {
  if factor.is_zero() { return }
  map = perspective(matrix)
  scaled = Perspective.from_big(map_array(map.rows(), row => map_array(row, n => n.mul(factor))))
  expect scaled.rows() == map.rows()
  expect Set.of([map, scaled, map.inverse().inverse()]).size == 1
}

test "a matrix with no inverse is refused" {
  expect Perspective.new([[0, 0, 0], [0, 0, 0], [0, 0, 0]]) fails SingularMatrix {}
  expect refusal(() => Perspective.new([[1, 2, 3], [4, 5, 6], [7, 8, 9]]))
    == "the matrix has no inverse"
}

test "maps form a group" (a: Grid, b: Grid, c: Grid) {
  (f, g, h) = (perspective(a), perspective(b), perspective(c))
  expect f.then(f.inverse()) == Perspective.identity() and f.inverse().inverse() == f
  expect f.then(Perspective.identity()) == f
  expect f.then(g).then(h) == f.then(g.then(h))
  expect f.then(g).inverse() == g.inverse().then(f.inverse())
}

test "the image of a join is the join of the images" (matrix: Grid, a: Far, b: Far) {
  (map, p, q) = (perspective(matrix), point(a), point(b))
  if p == q { return }
  expect map.map_line(join(p, q)) == join(map.map_point(p), map.map_point(q))
}

test "lines follow composed and inverted maps" (a: Grid, b: Grid, c: Far) {
  (f, g, l) = (perspective(a), perspective(b), line(c))
  expect f.then(g).map_line(l) == g.map_line(f.map_line(l))
  expect f.inverse().map_line(f.map_line(l)) == l
}

test "nothing drifts over a long chain of maps" {
  var chain = Perspective.identity(), moved = Point.at(1, 2)
  for _ in 0..200 {
    chain = chain.then(tilt())
    moved = tilt().map_point(moved)
  }

  expect moved.coordinates()[0].to_i128() is none
  expect chain.inverse().map_point(moved) == Point.at(1, 2)
}
