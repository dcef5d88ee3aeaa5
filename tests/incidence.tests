import projective { Line, Point, are_collinear, are_concurrent, join, meet }
import ./helpers { Far, line, point, refusal }

test "two diagonals cross at a fraction" {
  rising = join(Point.at(0, 0), Point.at(1, 1))
  falling = join(Point.at(0, 1), Point.at(1, 0))
  expect falling == Line.new(1, 1, -1)
  expect meet(rising, falling) == Point.new(1, 1, 2)
  expect falling.has(Point.at(5, -4)) and not falling.has(Point.at(5, 4))
}

test "vertical lines meet at infinity" {
  left = join(Point.at(1, 0), Point.at(1, 5))
  right = join(Point.at(4, 9), Point.at(4, 2))
  expect meet(left, right) == Point.new(0, 1, 0)
}

test "joining a point at infinity draws a parallel" {
  direction = meet(Line.new(2, -3, 1), Line.at_infinity())
  expect join(Point.at(1, 5), direction) == Line.new(2, -3, 13)
  expect join(direction, Point.new(1, 0, 0)) == Line.at_infinity()
  expect are_concurrent(Line.new(2, -3, 1), Line.new(2, -3, 13), Line.at_infinity())
  expect not are_concurrent(Line.new(2, -3, 1), Line.new(2, 3, 13), Line.at_infinity())
}

test "one point or line given twice is refused" {
  expect refusal(() => join(Point.at(1, 2), Point.new(-2, -4, -2)))
    == "points 0 and 1 coincide at (1 : 2 : 1)"
  expect refusal(() => meet(Line.new(1, 2, 3), Line.new(2, 4, 6)))
    == "lines 0 and 1 coincide on [1 : 2 : 3]"
}

test "a join has both points, in either order" (a: Far, b: Far, c: Far) {
  (p, q, r) = (point(a), point(b), point(c))
  if p == q { return }
  expect join(p, q).has(p) and join(p, q).has(q) and join(p, q) == join(q, p)
  expect join(p, q).has(r) == are_collinear(p, q, r)
}

test "meeting is joining, with points and lines swapped" (a: Far, b: Far) {
  (l, m) = (line(a), line(b))
  if l == m { return }
  swapped = join(Point.from_big(l.coefficients()), Point.from_big(m.coefficients()))
  expect meet(l, m).coordinates() == swapped.coefficients()
}

test "Pappus's theorem holds exactly, far beyond 64 bits" {
  top = [0, 1_000_003, -77_777_777_777].map(t => Point.at(t, 3 * t + 11))
  bottom = [5, 999_999_999_989, 31].map(t => Point.at(-7 * t, t - 2))
  crossings = [(0, 1), (0, 2), (1, 2)].map(((i, j)) => {
    meet(join(top[i], bottom[j]), join(top[j], bottom[i]))
  })

  expect are_collinear(crossings[0], crossings[1], crossings[2])
  expect not are_collinear(crossings[0], crossings[1], top[0])
}
