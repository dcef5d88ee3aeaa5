import big { Integer }
import projective { Conic, Line, Point, join, meet }
import ./helpers {
  Grid, Near, Small, axes, bowl, circle, line, on_circle, perspective, point, refusal, small_conic,
}

test "a line cuts a circle, touches it or misses it" {
  expect Set.of(circle().crossings(Line.new(1, 0, -3))) == Set.of([Point.at(3, 4), Point.at(3, -4)])
  expect circle().crossings(Line.new(1, 0, -5)) == [Point.at(5, 0)]
  expect circle().crossings(Line.new(1, 0, -6)).is_empty()
  expect circle().crossings(Line.at_infinity()).is_empty()
}

test "crossings may be at infinity" {
  (up, right) = (Point.new(0, 1, 0), Point.new(1, 0, 0))
  (parabola, hyperbola) = (bowl(), Conic.new([0, 1, 0, 0, 0, -1]))
  expect Set.of(parabola.crossings(Line.new(1, 0, -2))) == Set.of([up, Point.at(2, 4)])
  expect parabola.crossings(Line.at_infinity()) == [up]
  expect Set.of(hyperbola.crossings(Line.at_infinity())) == Set.of([up, right])
  expect hyperbola.crossings(Line.new(0, 1, 0)) == [right]
}

test "what integers can't hold is refused, and not rounded" {
  expect refusal(() => circle().crossings(Line.new(1, 0, -1)))
    == "the answers need a square root that isn't whole"
  expect refusal(() => axes().crossings(Line.new(1, 0, 0))) == "the whole line is part of the conic"
  expect circle().tangents_from(Point.at(6, 0)) fails :irrational
}

test "a huge square is told from its neighbors, in any perspective" (matrix: Grid) {
  map = perspective(matrix)
  parabola = map.map_conic(bowl())
  (zero, one) = (Integer.from_int(0), Integer.from_int(1))
  for x in [one.shl(32), one.shl(64).sub_int(1), one.shl(64), Integer.from_int(7).pow(300)] {
    // The line y = x² crosses the parabola at ±x, where its tangents from (0, -x²) touch it.
    y = x.mul(x)
    ends = [x, x.neg()].map(end => map.map_point(Point.from_big([end, y, one])))
    expect Set.of(parabola.crossings(map.map_line(Line.from_big([zero, one, y.neg()]))))
      == Set.of(ends)
    expect Set.of(parabola.tangents_from(map.map_point(Point.from_big([zero, y.neg(), one]))))
      == Set.of(ends.map(end => parabola.tangent_at(end)))

    for below in [y.neg().add_int(1), y.neg().sub_int(1)] {
      expect parabola.crossings(map.map_line(Line.from_big([zero, one, below]))) fails :irrational
      expect parabola.tangents_from(map.map_point(Point.from_big([
        zero,
        below,
        one,
      ]))) fails :irrational
    }
  }
}

test "crossings include all that a search finds" (coefficients: [Small; 6], near: Near) {
  (given, cutting) = (small_conic(coefficients), line(near))
  var searched = Set<Point>()
  for x in -4..=4 {
    for y in -4..=4 {
      for w in 0..=4 {
        tried = point((x, y, w))
        if cutting.has(tried) and given.has(tried) { searched.add(tried) }
      }
    }
  }

  found = given.crossings(cutting) catch e {
    expect if e == :irrational { searched.size == 0 } else { searched.size > 2 }
    return
  }

  expect found.size <= 2 and Set.of(found).has_all(searched)
  expect found.all(crossing => cutting.has(crossing) and given.has(crossing))
}

test "chords and tangents lead back to their points" (matrix: Grid, first: i16, second: i16) {
  map = perspective(matrix)
  image = map.map_conic(circle())
  (p, q) = (map.map_point(on_circle(first)), map.map_point(on_circle(second)))
  (at_p, at_q) = (image.tangent_at(p), image.tangent_at(q))
  expect image.crossings(at_p) == [p]
  if p == q { return }
  expect Set.of(image.crossings(join(p, q))) == Set.of([p, q])
  expect Set.of(image.tangents_from(meet(at_p, at_q))) == Set.of([at_p, at_q])
}
