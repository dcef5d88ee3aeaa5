// Why `root_tangents_from` misses no tangent.

part of projective

proof fn own_root_tangent_is_alone(conic: Conic, point: Point, own: Line, found: RootTangent) {
  require conic.value().has_tangent(own.value(), point.value())
  require found.line.value() == ordinary(own.value()),
    found.point.value() == ordinary(point.value())
  claim found.is_true_of(conic, point), conic.has_no_other_tangent(point, [found])

  (m, p) = (conic.value(), point.value())
  root_vectors.ordinary_tangent(m, own.value(), p)
  root_vectors.tangent_has_its_point(m, found.line.value(), ordinary(p))
  prove every tangent: RootTangent {
    if tangent.is_true_of(conic, point) { tangent.line == found.line }
  } by {
    root_vectors.tangent_is_shared(m, p, own.value(), tangent.point.value(), tangent.line.value())
  }
}

proof fn no_root_tangent_leaves(conic: Conic, point: Point) {
  require conic.value().determinant() == 0, conic.value().form(point.value()) != 0
  claim conic.has_no_other_tangent(point, [])

  (m, p) = (conic.value(), point.value())
  prove every tangent: RootTangent {
    if tangent.is_true_of(conic, point) { false }
  } by {
    root_vectors.no_tangent_leaves(m, p, tangent.point.value(), tangent.line.value())
  }
}

proof fn ends_give_the_root_tangents(
  conic: Conic,
  point: Point,
  polar: Line,
  ends: [RootPoint],
  found: [RootTangent],
) {
  spec m = conic.value()

  require m.determinant() != 0, m.sends(point.value(), polar.value()), found.size == ends.size
  require conic.has_just_the_crossings(polar, ends)
  require every at, end in ends {
    found[at].point == end and found[at].line.value().is_tangent_to(m, end.value())
  }

  claim every tangent in found { tangent.is_true_of(conic, point) }
  claim conic.has_no_other_tangent(point, found)
  claim if ends.size == 2 and ends[0] != ends[1] { found[0].line != found[1].line } by {
    root_vectors.images_differ(
      m,
      ends[0].value(),
      found[0].line.value(),
      ends[1].value(),
      found[1].line.value(),
    )
  }

  (p, l) = (point.value(), polar.value())
  prove every at, tangent in found { tangent.is_true_of(conic, point) } by {
    root_vectors.tangent_has_its_point(m, tangent.line.value(), ends[at].value())

    // The end is on the point's polar, so the point is on the end's.
    root_vectors.polars_are_mutual(m, p, l, ends[at].value(), tangent.line.value())
  }

  prove every tangent: RootTangent {
    if tangent.is_true_of(conic, point) {
      any each in found { each.line == tangent.line }
    }
  } by {
    // A tangent through the point touches the conic on that point's polar.
    end = tangent.point
    root_vectors.polars_are_mutual(m, p, l, end.value(), tangent.line.value())
    at = ends.find_where(each => each == end) else never
    root_vectors.reduces_one_way(
      end.value().mapped(m),
      tangent.line.value(),
      found[at].line.value(),
    )
  }
}
