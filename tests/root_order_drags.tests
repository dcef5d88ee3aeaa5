// When a crossing keeps its place in the order during a drag, and when two trade places.

import projective { Conic, Perspective, Point }
import ./helpers { Small, axes, bowl, circle, map_array }
import ./root_helpers { walked }

test "no crossing jumps while one point is dragged around the other" {
  rim = Conic.new([1, 0, 1, 0, 0, -22_500])
  (x, y) = each((0, 0), (30, -20), (-90, 100))

  // The path is a square, which is 100 pixels from its center at the nearest.
  var right = 100, up = 100, before = List<(F64, F64)>()
  for (step_right, step_up) in [(-1, 0), (0, -1), (1, 0), (0, 1), (-1, 0)] {
    for _ in 0..200 {
      right += step_right
      up += step_up
      ends = rim.root_crossings_in_order(Point.at(x, y), Point.at(x + right, y + up))
      now = ends.filter_map(end => end.to_floats())
      expect now.size == 2
      for at, (old_x, old_y) in before { expect (now[at].0 - old_x).hypot(now[at].1 - old_y) < 4.0 }
      before = now
    }
  }
}

// A map that leaves the line at infinity where it is. These make every parabola out of y = x², and
// keep the order of the points on a line. A singular one stands for the identity.
fn affine(rows: [[Small; 3]; 2], w: Int) -> Perspective {
  [x, y] = map_array(rows, row => map_array(row, n => Int(n)))
  Perspective.new([x, y, [0, 0, w]]) catch _ { Perspective.identity() }
}

test "a parabola's near crossing keeps its place as the line turns through the axis" (
  rows: [[Small; 3]; 2],
  x: Small,
  y: Small,
) {
  (map, rise) = (affine(rows, each(1, -3)), each(1_000_000, -1_000_000))
  (parabola, from) = (map.map_conic(bowl()), map.map_point(Point.at(x, y)))
  (near_x, near_y) = map.map_point(Point.at(x, x * x)).to_floats() else panic("it's finite")
  for turn in [-1, 0, 1] {
    toward = map.map_point(Point.at(x + turn, y + rise))
    ends = parabola.root_crossings_in_order(from, toward)
    expect ends.size == 2
    expect parabola.root_crossings_in_order(toward, from) == ends.reversed()

    (near, far) = if rise > 0 { (ends[0], ends[1]) } else { (ends[1], ends[0]) }
    expect far.is_at_infinity() == (turn == 0)
    expect near.to_floats() is some((at_x, at_y)) and (at_x - near_x).hypot(at_y - near_y) < 0.001
  }
}

test "a hyperbola's crossings trade places as the line turns past an asymptote" {
  (hyperbola, from) = (Conic.new([1, 0, -1, 0, 0, -1]), Point.at(2, 0))
  (rise, near) = each((99, 1), (101, 0))
  ends = hyperbola.root_crossings_in_order(from, Point.at(102, rise))
  expect ends[near].to_floats() is some((x, y)) and (x - 1.25).hypot(y + 0.75) < 0.01
}

test "a point of the conic changes its place as the line turns past its tangent" {
  top = Point.at(0, 5)
  expect walked(circle(), top, Point.at(100, 6))[1] == "{top}"
  expect walked(circle(), top, Point.at(100, 4))[0] == "{top}"
  expect walked(circle(), Point.at(100, 6), top)[0] == "{top}"
  expect walked(circle(), Point.at(100, 4), top)[1] == "{top}"
}

test "a pair of lines' crossings trade places past where they meet, and past one's direction" {
  from = Point.at(10, 10)
  expect walked(axes(), from, Point.at(110, 109)) == ["(-10 : 0 : 99)", "(0 : 1 : 10)"]
  expect walked(axes(), from, Point.at(110, 111)) == ["(0 : -1 : 10)", "(10 : 0 : 101)"]
  expect walked(axes(), from, Point.at(110, 9)) == ["(0 : 101 : 10)", "(1010 : 0 : 1)"]
  expect walked(axes(), from, Point.at(110, 11)) == ["(-990 : 0 : 1)", "(0 : 99 : 10)"]
}

test "a map reverses the order if infinity parts the two points, or else the two crossings" {
  // These send x = 10 and x = 2 to infinity.
  (slant, reach) = each((-1, 11), (-5, 1))
  map = Perspective.new([[10, 0, 0], [0, 10, 0], [slant, 0, 10]])
  (from, toward) = (Point.at(0, 0), Point.at(reach, 0))
  asked_first = circle().root_crossings_in_order(from, toward).map(end => map.map_root_point(end))
  expect asked_first.size == 2
  expect map.map_conic(circle()).root_crossings_in_order(map.map_point(from), map.map_point(toward))
    == asked_first.reversed()
}
