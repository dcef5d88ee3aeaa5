import projective { Conic, Line, Perspective, Point, RootLine, RootPoint }
import ./helpers { Far, Grid, Small, circle, line, perspective, point, small_conic }
import ./root_helpers { Given, is_nothing, real_dot, real_gradient, reals, root_line, root_point }

test "a point is on a line whatever root each has" {
  slope = RootLine.new([0, -1, 0], [1, 0, 0], 2)  // y = x√2
  expect slope.has(RootPoint.new([0, 4, 1], [1, 0, 0], 8))
  expect slope.has(RootPoint.new([1, 0, 3], [0, 1, 0], 2))
  expect slope.has(Point.at(0, 0).to_root())
  expect not slope.has(RootPoint.new([0, -4, 1], [1, 0, 0], 8))
  expect not slope.has(RootPoint.new([1, 0, 1], [0, 1, 0], 3))
  expect Line.new(0, 1, -1).to_root().has(RootPoint.new([0, 1, 1], [1, 0, 0], 3))
}

test "a line has just the points that the real numbers put on it" (
  first: Given,
  list: List<Given>,
) {
  tried = root_line(first)
  for given in list {
    product = real_dot(reals(tried.coefficients()), reals(root_point(given).coordinates()))
    expect tried.has(root_point(given)) == is_nothing(product)
  }
}

test "a conic has just the points that solve its equation" (k: [Small; 6], list: List<Given>) {
  tried = small_conic(k)
  for given in list {
    values = reals(root_point(given).coordinates())
    twice_left_side = real_dot(values, real_gradient(tried, values))
    expect tried.has_root(root_point(given)) == is_nothing(twice_left_side)
  }
}

test "a map moves a root point with its conic and its line" {
  map = Perspective.new([[1, 0, 0], [0, 1, 0], [1, 0, 1]])
  image = map.map_root_point(RootPoint.new([0, 1, 1], [1, 0, 0], 24))
  expect "{image}" == "(24/23 - sqrt(24/529) : -1/23 + sqrt(24/529) : 1)"
  expect "{map.map_conic(circle())}" == "24x^2 - y^2 - 50x + 25 = 0"
  expect map.map_conic(circle()).has_root(image)

  chord = map.map_root_line(Line.new(0, 1, -1).to_root())
  expect "{chord}" == "[-1 : -1 : 1]" and chord.has(image)
}

test "a composed map moves a root point with its root line, and its inverse brings both back" {
  slide = Perspective.new([[1, 0, 5], [0, 1, 0], [0, 0, 1]])
  map = slide.then(Perspective.new([[2, 0, 0], [0, 2, 0], [0, 0, 1]]))
  start = RootPoint.new([0, 2, 1], [1, 0, 0], 2)  // (√2, 2)
  slope = RootLine.new([0, -1, 0], [1, 0, 0], 2)  // y = x√2
  (new_point, new_line) = (map.map_root_point(start), map.map_root_line(slope))
  expect "{new_point}" == "(10 + sqrt(8) : 4 : 1)"
  expect "{new_line}" == "[-1/10 : sqrt(1/200) : 1]" and new_line.has(new_point)
  expect map.inverse().map_root_point(new_point) == start
  expect map.inverse().map_root_line(new_line) == slope
}

test "a map keeps a point on a line or a conic, or off it" (matrix: Grid, p: Given, l: Given) {
  map = perspective(matrix)
  (pair, slope) = (Conic.new([2, 0, -1, 0, 0, 0]), RootLine.new([0, -1, 0], [1, 0, 0], 2))
  for tried in [root_point(p), RootPoint.new([1, 0, 3], [0, each(-1, 1), 0], 2)] {
    image = map.map_root_point(tried)
    expect map.map_conic(pair).has_root(image) == pair.has_root(tried)
    expect map.map_root_line(slope).has(image) == slope.has(tried)
    expect map.map_root_line(root_line(l)).has(image) == root_line(l).has(tried)
    expect map.inverse().map_root_point(image) == tried
  }
}

test "a map treats a converted point or line as the ordinary one" (matrix: Grid, far: Far) {
  map = perspective(matrix)
  expect map.map_root_point(point(far).to_root()) == map.map_point(point(far)).to_root()
  expect map.map_root_line(line(far).to_root()) == map.map_line(line(far)).to_root()
}
