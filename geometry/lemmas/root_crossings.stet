// Why `root_crossings` misses no crossing.

part of projective

proof fn ordinary_crossings_are_all(
  conic: Conic,
  line: Line,
  points: [Point],
  converted: [RootPoint],
) {
  spec m = conic.value()

  require not m.contains(line.value()), converted.size == points.size
  require if m.is_cut_by(line.value()) { points.size == 2 }
  require every point: Point { points.has(point) == m.meets(line.value(), point.value()) }
  require every at, point in points { converted[at].value() == ordinary(point.value()) }

  claim conic.has_just_the_crossings(line, converted)

  l = line.value()
  prove every at, point in converted { point.value().crosses(m, l) } by {
    prove points.has(points[at])
    root_vectors.ordinary_crossing(m, l, points[at].value())
  }

  prove every point: RootPoint {
    if point.value().crosses(m, l) { converted.has(point) }
  } by {
    if point.value().root.is_zero() {
      whole = Point { triple: point.triple.whole }
      root_vectors.ordinary_crossing(m, l, whole.value())
      prove points.has(whole)
      at = points.find_where(each => each == whole) else never
      prove converted[at] == point
    } else {
      root_vectors.root_crossing_has_no_ordinary_one(m, l, point.value())
      prove points.has(points[0]), m.meets(l, points[0].value())
    }
  }
}

proof fn conjugates_are_all(conic: Conic, line: Line, first: RootPoint, second: RootPoint) {
  spec m = conic.value()

  require not m.contains(line.value()), every point: Vector { not m.meets(line.value(), point) }
  require first.value().crosses(m, line.value()), second.value() == first.value().conjugate()

  claim first != second, conic.has_just_the_crossings(line, [first, second])

  (l, v) = (line.value(), first.value())
  root_vectors.ordinary_crossing(m, l, v.whole)
  root_vectors.conjugate_crosses(m, l, v)
  prove every point: RootPoint {
    if point.value().crosses(m, l) { point == first or point == second }
  } by {
    root_vectors.only_the_conjugate_crosses_too(m, l, v, point.value())
  }
}
