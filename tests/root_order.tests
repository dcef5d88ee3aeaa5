import big { Integer }
import projective { Conic, NoDirection, Perspective, Point, RootPoint, join }
import ./helpers { Near, Small, axes, bowl, circle, map_array, point, refusal, small_conic }
import ./root_helpers { is_nothing, reals }

// What the crossings print as, in the order given.
fn walked(given: Conic, from: Point, toward: Point) -> List<Text> {
  given.root_crossings_in_order(from, toward).map(crossing => "{crossing}")
}

test "walking the other way gives the crossings the other way round" {
  expect walked(circle(), Point.at(0, 3), Point.at(1, 3)) == ["(-4 : 3 : 1)", "(4 : 3 : 1)"]
  expect walked(circle(), Point.at(1, 3), Point.at(0, 3)) == ["(4 : 3 : 1)", "(-4 : 3 : 1)"]
}

test "crossings beyond both points count, and so do those behind them" {
  expect walked(circle(), Point.at(1, 10), Point.at(1, 9))
    == ["(1 : sqrt(24) : 1)", "(1 : -sqrt(24) : 1)"]
  expect walked(circle(), Point.at(6, 0), Point.at(7, 0)) == ["(-5 : 0 : 1)", "(5 : 0 : 1)"]
}

test "the two points may be crossings, or fractions of any scale" {
  expect walked(circle(), Point.at(3, 4), Point.at(-5, 0)) == ["(3 : 4 : 1)", "(-5 : 0 : 1)"]
  expect walked(circle(), Point.new(-1, 0, -2), Point.new(1, 0, 3))
    == ["(5 : 0 : 1)", "(-5 : 0 : 1)"]
}

test "a walk that touches passes one crossing, and one that misses passes none" {
  expect walked(circle(), Point.at(0, 5), Point.at(1, 5)) == ["(0 : 5 : 1)"]
  expect walked(circle(), Point.at(0, 6), Point.at(1, 6)).is_empty()
}

test "a hyperbola's crossings and a pair of lines' come in order too" {
  expect walked(Conic.new([1, 0, -2, 0, 0, -1]), Point.at(0, 0), Point.at(2, 1))
    == ["(-sqrt(2) : -sqrt(1/2) : 1)", "(sqrt(2) : sqrt(1/2) : 1)"]
  expect walked(axes(), Point.at(2, -1), Point.at(1, 0)) == ["(1 : 0 : 1)", "(0 : 1 : 1)"]
}

test "a walk across two parallels passes both, and one between them only where they meet" {
  parallels = Conic.new([1, 0, 0, 0, 0, -2])  // x² = 2
  expect walked(parallels, Point.at(0, 0), Point.at(1, 1))
    == ["(-sqrt(2) : -sqrt(2) : 1)", "(sqrt(2) : sqrt(2) : 1)"]
  expect walked(parallels, Point.at(0, 0), Point.at(0, 1)) == ["(0 : 1 : 0)"]
}

// The parabola y = (x - 10²⁰)² - depth.
fn far_parabola(depth: Int) -> Conic {
  (zero, one) = (Integer.from_int(0), Integer.from_int(1))
  far = Integer.from_int(10).pow(20)
  Conic.from_big([one, zero, zero, far.mul_int(-2), one.neg(), far.mul(far).sub_int(depth)])
}

test "crossings that have the same floats are still in order" {
  (origin, right) = (Point.at(0, 0), Point.at(1, 0))
  cases: List<(Int, List<Text>)> = [
    (2, ["(100000000000000000000 - sqrt(2) : 0 : 1)", "(100000000000000000000 + sqrt(2) : 0 : 1)"]),
    (1, ["(99999999999999999999 : 0 : 1)", "(100000000000000000001 : 0 : 1)"]),
  ]

  for (depth, expected) in cases {
    parabola = far_parabola(depth)
    expect walked(parabola, origin, right) == expected
    expect walked(parabola, right, origin) == expected.reversed()
    expect parabola.root_crossings_in_order(origin, right)
      .all(end => end.to_floats() == (1e20, 0.0))
  }
}

test "a walk along the conic is refused, and so are two points that coincide" {
  expect refusal(() => axes().root_crossings_in_order(Point.at(0, 1), Point.at(0, 2)))
    == "the whole line is part of the conic"
  expect refusal(() => circle().root_crossings_in_order(Point.at(1, 2), Point.new(2, 4, 2)))
    == "points 0 and 1 coincide at (1 : 2 : 1)"
}

test "a parabola's crossing at infinity is at the end toward which it opens" {
  expect walked(bowl(), Point.at(0, 1), Point.at(0, -99)) == ["(0 : 1 : 0)", "(0 : 0 : 1)"]
  expect walked(bowl(), Point.at(0, 1), Point.at(0, 101)) == ["(0 : 0 : 1)", "(0 : 1 : 0)"]
  expect walked(bowl(), Point.at(2, 0), Point.at(2, 1)) == ["(2 : 4 : 1)", "(0 : 1 : 0)"]
  expect walked(bowl(), Point.at(2, 1), Point.at(2, 0)) == ["(0 : 1 : 0)", "(2 : 4 : 1)"]
}

test "a parabola may open downward, sideways or at a slant" {
  down = Conic.new([1, 0, 0, 0, 1, -4])  // y = 4 - x²
  expect walked(down, Point.at(1, 0), Point.at(1, 1)) == ["(0 : 1 : 0)", "(1 : 3 : 1)"]
  expect walked(down, Point.at(1, 1), Point.at(1, 0)) == ["(1 : 3 : 1)", "(0 : 1 : 0)"]

  left = Conic.new([0, 0, 1, 1, 0, 0])  // x = -y²
  expect walked(left, Point.at(0, 2), Point.at(1, 2)) == ["(1 : 0 : 0)", "(-4 : 2 : 1)"]

  up_right = Conic.new([1, -2, 1, -1, -1, 0])  // (x - y)² = x + y
  expect walked(up_right, Point.at(3, 1), Point.at(2, 0)) == ["(1 : 1 : 0)", "(3 : 1 : 1)"]

  down_right = Conic.new([1, 2, 1, -1, 1, 0])  // (x + y)² = x - y
  (a, b) = (Point.new(1, 1, 2), Point.new(3, -1, 2))
  expect walked(down_right, a, b) == ["(1 : 0 : 1)", "(-1 : 1 : 0)"]
  expect walked(down_right, b, a) == ["(-1 : 1 : 0)", "(1 : 0 : 1)"]
}

test "a walk from a crossing at infinity starts there, and a walk toward it ends there" {
  up = Point.new(0, 1, 0)
  expect walked(bowl(), Point.at(2, 0), up) == ["(2 : 4 : 1)", "(0 : 1 : 0)"]
  expect walked(bowl(), up, Point.at(2, 0)) == ["(0 : 1 : 0)", "(2 : 4 : 1)"]
}

test "any other conic's crossing at infinity comes last, whichever way one walks" {
  hyperbola = Conic.new([1, 0, -1, 0, 0, -1])
  expect walked(hyperbola, Point.at(2, 0), Point.at(102, 100)) == ["(5 : -3 : 4)", "(1 : 1 : 0)"]
  expect walked(hyperbola, Point.at(102, 100), Point.at(2, 0)) == ["(5 : -3 : 4)", "(1 : 1 : 0)"]
  expect walked(axes(), Point.at(10, 10), Point.at(110, 10)) == ["(0 : 10 : 1)", "(1 : 0 : 0)"]
  expect walked(axes(), Point.at(110, 10), Point.at(10, 10)) == ["(0 : 10 : 1)", "(1 : 0 : 0)"]
}

test "a point at infinity is refused only if the order needs a direction" {
  across = Point.new(-1, 0, 0)
  expect refusal(() => circle().root_crossings_in_order(Point.at(0, 3), across))
    == "point 1 is at infinity, at (1 : 0 : 0), so the line could be walked either way"
  expect circle().root_crossings_in_order(across, Point.at(0, 3)) fails NoDirection {
    position: 0,
    ..,
  }

  expect walked(circle(), Point.at(0, 5), across) == ["(0 : 5 : 1)"]
  expect walked(circle(), across, Point.at(0, 6)).is_empty()
}

test "along the line at infinity, only the two points can settle the order" {
  (across, up, slant) = (Point.new(1, 0, 0), Point.new(0, 1, 0), Point.new(1, 1, 0))
  expect walked(axes(), across, up) == ["(1 : 0 : 0)", "(0 : 1 : 0)"]
  expect walked(axes(), up, slant) == ["(0 : 1 : 0)", "(1 : 0 : 0)"]
  expect walked(axes(), slant, up) == ["(1 : 0 : 0)", "(0 : 1 : 0)"]
  expect axes().root_crossings_in_order(slant, Point.new(1, 2, 0)) fails NoDirection { .. }
}

test "no crossing jumps while one point is dragged around the other" {
  rim = Conic.new([1, 0, 1, 0, 0, -22_500])
  (x, y) = each((0, 0), (30, -20), (-90, 100))

  // The path is a square, which is 100 pixels from its center at the nearest.
  var right = 100, up = 100, before = List<(F64, F64)>()
  for (step_right, step_up) in [(-1, 0), (0, -1), (1, 0), (0, 1), (-1, 0)] {
    for _ in 0..200 {
      right += step_right
      up += step_up
      ends = rim.root_crossings_in_order(Point.at(x, y), Point.at(x + right, y + up))
      now = ends.filter_map(end => end.to_floats())
      expect now.size == 2
      for at, (old_x, old_y) in before { expect (now[at].0 - old_x).hypot(now[at].1 - old_y) < 4.0 }
      before = now
    }
  }
}

test "a hyperbola's crossings trade places as the line turns past an asymptote" {
  (hyperbola, from) = (Conic.new([1, 0, -1, 0, 0, -1]), Point.at(2, 0))
  (rise, near) = each((99, 1), (101, 0))
  ends = hyperbola.root_crossings_in_order(from, Point.at(102, rise))
  expect ends[near].to_floats() is some((x, y)) and (x - 1.25).hypot(y + 0.75) < 0.01
}

test "a point of the conic changes its place as the line turns past its tangent" {
  top = Point.at(0, 5)
  expect walked(circle(), top, Point.at(100, 6))[1] == "{top}"
  expect walked(circle(), top, Point.at(100, 4))[0] == "{top}"
  expect walked(circle(), Point.at(100, 6), top)[0] == "{top}"
  expect walked(circle(), Point.at(100, 4), top)[1] == "{top}"
}

test "a pair of lines' crossings trade places past where they meet, and past one's direction" {
  from = Point.at(10, 10)
  expect walked(axes(), from, Point.at(110, 109)) == ["(-10 : 0 : 99)", "(0 : 1 : 10)"]
  expect walked(axes(), from, Point.at(110, 111)) == ["(0 : -1 : 10)", "(10 : 0 : 101)"]
  expect walked(axes(), from, Point.at(110, 9)) == ["(0 : 101 : 10)", "(1010 : 0 : 1)"]
  expect walked(axes(), from, Point.at(110, 11)) == ["(-990 : 0 : 1)", "(0 : 99 : 10)"]
}

test "a map reverses the order if infinity parts the two points, or else the two crossings" {
  // These send x = 10 and x = 2 to infinity.
  (slant, reach) = each((-1, 11), (-5, 1))
  map = Perspective.new([[10, 0, 0], [0, 10, 0], [slant, 0, 10]])
  (from, toward) = (Point.at(0, 0), Point.at(reach, 0))
  asked_first = circle().root_crossings_in_order(from, toward).map(end => map.map_root_point(end))
  expect asked_first.size == 2
  expect map.map_conic(circle()).root_crossings_in_order(map.map_point(from), map.map_point(toward))
    == asked_first.reversed()
}

// One real coordinate of a point that isn't at infinity, to about 400 binary places.
fn real_coordinate(place: RootPoint, axis: Size) -> Integer {
  values = reals(place.coordinates())
  values[axis].shl(400).div_rounded(values[2], :half_even) else panic("it's at infinity")
}

// The signs of the changes in x and y from one point to another.
fn heading(from: RootPoint, to: RootPoint) -> List<Int> {
  [0, 1].map(axis => {
    change = real_coordinate(to, axis).sub(real_coordinate(from, axis))
    if is_nothing(change) { 0 } else { change.sign() }
  })
}

// A point of the walk that's further back than any finite crossing that such small numbers can
// give.
fn far_behind(from: Point, toward: Point) -> Point {
  (a, b) = (from.coordinates(), toward.coordinates())
  Point.from_big(map_array([0, 1, 2], i => {
    a[i].mul(b[2]).mul_int(1_000_001).sub(b[i].mul(a[2]).mul_int(1_000_000))
  }))
}

test "in real numbers, the second crossing lies from the first as B does from A" (
  k: [Small; 6],
  a: Near,
  b: Near,
) {
  (given, from, toward) = (small_conic(k), point(a), point(b))
  said = refusal(() => given.root_crossings_in_order(from, toward))
  unordered = given.root_crossings(join(from, toward)) catch e {
    expect said == "{e}"
    return
  }

  infinite = [from, toward].filter(end => end.is_at_infinity())
  if unordered.size == 2 and not infinite.is_empty() and not infinite.any(end => given.has(end)) {
    expect given.root_crossings_in_order(from, toward) fails NoDirection { .. }
    return
  }

  found = given.root_crossings_in_order(from, toward)
  expect found == unordered or found == unordered.reversed()
  [first, second] = found else return
  if from.is_at_infinity() and given.has(from) {
    expect first == from.to_root()
  } else if toward.is_at_infinity() {
    expect second == toward.to_root()
  } else if found.any(end => end.is_at_infinity()) {
    starts_inside =
      given.kind() == :parabola and given.root_tangents_from(far_behind(from, toward)).is_empty()
    expect first.is_at_infinity() == starts_inside
  } else {
    expect heading(first, second) == heading(from.to_root(), toward.to_root())
  }
}

// A map that leaves the line at infinity where it is. These make every parabola out of y = x², and
// keep the order of the points on a line. A singular one stands for the identity.
fn affine(rows: [[Small; 3]; 2], w: Int) -> Perspective {
  [x, y] = map_array(rows, row => map_array(row, n => Int(n)))
  Perspective.new([x, y, [0, 0, w]]) catch _ { Perspective.identity() }
}

test "a parabola's near crossing keeps its place as the line turns through the axis" (
  rows: [[Small; 3]; 2],
  x: Small,
  y: Small,
) {
  (map, rise) = (affine(rows, each(1, -3)), each(1_000_000, -1_000_000))
  (parabola, from) = (map.map_conic(bowl()), map.map_point(Point.at(x, y)))
  (near_x, near_y) = map.map_point(Point.at(x, x * x)).to_floats() else panic("it's finite")
  for turn in [-1, 0, 1] {
    toward = map.map_point(Point.at(x + turn, y + rise))
    ends = parabola.root_crossings_in_order(from, toward)
    expect ends.size == 2
    expect parabola.root_crossings_in_order(toward, from) == ends.reversed()

    (near, far) = if rise > 0 { (ends[0], ends[1]) } else { (ends[1], ends[0]) }
    expect far.is_at_infinity() == (turn == 0)
    expect near.to_floats() is some((at_x, at_y)) and (at_x - near_x).hypot(at_y - near_y) < 0.001
  }
}
