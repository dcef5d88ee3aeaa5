// Which tangents pass through a point.

part of projective

proof fn own_tangent_is_alone(conic: Conic, point: Point, tangent: Line) {
  require conic.value().has_tangent(tangent.value(), point.value())
  claim every line: Line { conic.has_tangent_through(line, point) == (line == tangent) }

  (m, p) = (conic.value(), point.value())
  rows.tangent_has_its_point(m, p, tangent.value())
  prove every line: Line {
    every touching: Point {
      if m.has_tangent(line.value(), touching.value()) and dot(line.value(), p) == 0 {
        line == tangent
      }
    }
  } by {
    rows.tangent_is_shared(m, p, tangent.value(), touching.value(), line.value())
  }
}

proof fn no_tangent_leaves(conic: Conic, point: Point) {
  require conic.value().determinant() == 0, conic.value().form(point.value()) != 0
  claim every line: Line { not conic.has_tangent_through(line, point) }

  (m, p) = (conic.value(), point.value())
  prove every line: Line {
    every touching: Point {
      if m.has_tangent(line.value(), touching.value()) { dot(line.value(), p) != 0 }
    }
  } by {
    rows.degenerate_has_its_tangents(m, touching.value(), line.value(), p)
  }
}

proof fn tangents_touch_on_polar(conic: Conic, point: Point, polar: Line) {
  spec m = conic.value()

  require m.determinant() != 0, m.form(point.value()) != 0, m.sends(point.value(), polar.value())

  claim m.has_outside(point.value()) == m.is_cut_by(polar.value()) by {
    rows.cutting_ignores_scale(m, m.apply(point.value()), polar.value())
  }

  claim every line: Line {
    every touching: Point {
      if m.has_tangent(line.value(), touching.value()) {
        (dot(line.value(), point.value()) == 0) == m.meets(polar.value(), touching.value())
      }
    }
  } by {
    rows.polars_are_mutual(m, point.value(), polar.value(), touching.value(), line.value())
  }
}

proof fn ends_give_the_tangents(
  conic: Conic,
  point: Point,
  polar: Line,
  ends: [Point],
  tangents: [Line],
) {
  spec m = conic.value()

  require m.determinant() != 0, m.sends(point.value(), polar.value()), tangents.size == ends.size
  require every end: Point { ends.has(end) == m.meets(polar.value(), end.value()) }
  require every at, end in ends { m.sends(end.value(), tangents[at].value()) }

  claim every line: Line { tangents.has(line) == conic.has_tangent_through(line, point) }
  claim if ends.size == 2 and ends[0] != ends[1] { tangents[0] != tangents[1] } by {
    rows.equality_is_kept(
      m,
      ends[0].value(),
      tangents[0].value(),
      ends[1].value(),
      tangents[1].value(),
    )
  }

  prove every at, line in tangents { conic.has_tangent_through(line, point) } by {
    rows.polars_are_mutual(m, point.value(), polar.value(), ends[at].value(), line.value())
  }

  prove every line: Line {
    every end: Point {
      if m.has_tangent(line.value(), end.value()) and dot(line.value(), point.value()) == 0 {
        tangents.has(line)
      }
    }
  } by {
    // A tangent through the point touches the conic on that point's polar.
    rows.polars_are_mutual(m, point.value(), polar.value(), end.value(), line.value())
    prove ends.has(end)
    at = ends.find_where(each => each == end) else never
    vectors.reduces_one_way(m.apply(end.value()), line.value(), tangents[at].value())
  }
}

internal proof fn tangent_has_one_point(conic: Conic, line: Line, point: Point) {
  spec m = conic.value()

  require m.determinant() != 0, conic.has_tangent_through(line, point)

  claim any end: Point { m.meets(line.value(), end.value()) }
  claim every a: Point {
    every b: Point {
      if m.meets(line.value(), a.value()) and m.meets(line.value(), b.value()) { a == b }
    }
  }

  l = line.value()
  prove every end: Point {
    if m.has_tangent(l, end.value()) { m.meets(l, end.value()) }
  } by {
    rows.tangent_has_its_point(m, end.value(), l)
  }

  prove every end: Point {
    every other: Point {
      if m.has_tangent(l, end.value()) and m.meets(l, other.value()) { other == end }
    }
  } by {
    rows.tangent_has_no_other(m, end.value(), l, other.value())
  }
}
