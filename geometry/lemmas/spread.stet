// Facts about how many points line up.

part of projective

proof fn no_three_line_up(points: [Point; 4]) {
  spec a = points[0].value()
  spec b = points[1].value()
  spec c = points[2].value()
  spec d = points[3].value()

  require are_spread(points, 2)

  claim rows.is_frame(a, b, c, d)

  count_of_four(points[0], points[1], points)
  count_of_four(points[0], points[2], points)
  count_of_four(points[1], points[2], points)
  prove volume(a, b, a) == 0 and volume(a, b, b) == 0
  prove volume(a, c, a) == 0 and volume(a, c, c) == 0
  prove volume(b, c, b) == 0 and volume(b, c, c) == 0
}

internal proof fn pairs_fix_map(
  sources: [Point; 4],
  targets: [Point; 4],
  f: Perspective,
  g: Perspective,
) {
  require are_spread(sources, 2), are_spread(targets, 2)
  require every i in 0..4 { f.value().sends(sources[i].value(), targets[i].value()) }
  require every i in 0..4 { g.value().sends(sources[i].value(), targets[i].value()) }
  claim f == g

  no_three_line_up(sources)
  no_three_line_up(targets)
  rows.pairs_fix_map(
    f.value(),
    g.value(),
    rows.Pair { from: sources[0].value(), to: targets[0].value() },
    rows.Pair { from: sources[1].value(), to: targets[1].value() },
    rows.Pair { from: sources[2].value(), to: targets[2].value() },
    rows.Pair { from: sources[3].value(), to: targets[3].value() },
  )
}

proof fn count_of_four(p: Point, q: Point, points: [Point; 4]) {
  claim count_in_line(p, q, points)
    == one_if_in_line(p, q, points[0])
      + one_if_in_line(p, q, points[1])
      + one_if_in_line(p, q, points[2])
      + one_if_in_line(p, q, points[3])
}

spec fn one_if_in_line(p: Point, q: Point, r: Point) -> Int {
  if volume(p.value(), q.value(), r.value()) == 0 { 1 } else { 0 }
}

proof fn join_has_those_in_line(p: Point, q: Point, line: Line, points: [Point]) {
  require cross(p.value(), q.value()).reduces_to(line.value())
  claim count_in_line(p, q, points) == points.count(point => dot(line.value(), point.value()) == 0)

  prove every r in points {
    (dot(line.value(), r.value()) == 0) == (volume(p.value(), q.value(), r.value()) == 0)
  } by {
    vectors.dot_ignores_scale(line.value(), cross(p.value(), q.value()).scale(), r.value())
  }
}

proof fn five_points_have_a_conic(points: [Point; 5]) {
  spec conic = rows.through(
    points[0].value(),
    points[1].value(),
    points[2].value(),
    points[3].value(),
    points[4].value(),
  )

  require are_spread(points, 3)

  claim conic.is_symmetric() and not conic.is_zero()

  no_four_line_up(points, 0, 1, 2, 3)
  no_four_line_up(points, 0, 2, 1, 3)
  no_four_line_up(points, 0, 3, 1, 2)
  no_four_line_up(points, 1, 2, 0, 3)
  no_four_line_up(points, 1, 3, 0, 2)
  no_four_line_up(points, 2, 3, 0, 1)
  no_four_line_up(points, 0, 4, 1, 2)
  no_four_line_up(points, 1, 4, 0, 3)
  no_four_line_up(points, 2, 4, 0, 3)
  no_four_line_up(points, 3, 4, 1, 2)
  rows.through_is_a_conic(
    points[0].value(),
    points[1].value(),
    points[2].value(),
    points[3].value(),
    points[4].value(),
  )
}

proof fn no_four_line_up(points: [Point; 5], i: Int, j: Int, k: Int, l: Int) {
  require are_spread(points, 3), 0 <= i < j < 5, 0 <= k < l < 5, k != i, k != j, l != i, l != j
  claim not rows.in_line(points[i].value(), points[j].value(), points[k].value(), points[l].value())

  (p, q) = (points[i], points[j])
  prove count_in_line(p, q, points) <= 3
  vectors.repeats_have_no_volume(p.value(), q.value())
  prove count_in_line(p, q, points)
    == one_if_in_line(p, q, points[0])
      + one_if_in_line(p, q, points[1])
      + one_if_in_line(p, q, points[2])
      + one_if_in_line(p, q, points[3])
      + one_if_in_line(p, q, points[4])
}

proof fn four_are_bent(points: [Point; 5], i: Int, j: Int, k: Int, l: Int) {
  require are_spread(points, 3), 0 <= i < j < k < l < 5
  claim rows.is_bent(points[i].value(), points[j].value(), points[k].value(), points[l].value())

  no_four_line_up(points, i, j, k, l)
  no_four_line_up(points, i, k, j, l)
  no_four_line_up(points, i, l, j, k)
  no_four_line_up(points, j, k, i, l)
  no_four_line_up(points, j, l, i, k)
  no_four_line_up(points, k, l, i, j)
  rows.bent_if_not_in_line(
    points[i].value(),
    points[j].value(),
    points[k].value(),
    points[l].value(),
  )
}

internal proof fn five_points_fix_conic(points: [Point; 5], first: Conic, second: Conic) {
  require are_spread(points, 3)
  require every point in points { first.value().form(point.value()) == 0 }
  require every point in points { second.value().form(point.value()) == 0 }
  claim first == second

  four_are_bent(points, 0, 1, 2, 3)
  four_are_bent(points, 0, 1, 2, 4)
  four_are_bent(points, 0, 1, 3, 4)
  four_are_bent(points, 0, 2, 3, 4)
  four_are_bent(points, 1, 2, 3, 4)
  rows.five_points_fix_conic(
    first.value(),
    second.value(),
    points[0].value(),
    points[1].value(),
    points[2].value(),
    points[3].value(),
    points[4].value(),
  )
}

proof fn three_equal_by_count<T: Equal>(items: [T; 4], four: Four) {
  require (items[0] == items[1]) == (four.a == four.b), (items[0] == items[2]) == (four.a == four.c)
  require (items[0] == items[3]) == (four.a == four.d), (items[1] == items[2]) == (four.b == four.c)
  require (items[1] == items[3]) == (four.b == four.d), (items[2] == items[3]) == (four.c == four.d)
  claim four.has_three_equal() == any item in items { items.count_of(item) > 2 }
}
