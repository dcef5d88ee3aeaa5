// Perspective maps, which are also called homographies or projective transformations.

part of projective

// A map of the plane that sends lines to lines. It always has an inverse.
pub type Perspective { matrix: Matrix }
  claim @matrix.value().determinant() != 0
  claim @matrix.value().is_lowest()

Perspective is Equal

Perspective is Shown {
  fn text(self) -> Text { "{@rows()}" }
}

// A map's matrix, for use in claims.
internal spec fn Perspective.value(self) -> Rows { @matrix.value() }

// Returns the map that moves nothing.
pub fn Perspective.identity() -> Perspective {
  claim result.value() == rows.identity()

  Perspective {
    matrix: Matrix { x: Triple.new(1, 0, 0), y: Triple.new(0, 1, 0), w: Triple.new(0, 0, 1) },
  }
}

// Returns the one map that sends each of four points to its partner. No three of the sources may
// line up, and nor may three of the targets.
pub fn Perspective.between(sources: [Point; 4], targets: [Point; 4]) -> Perspective
    fails DegeneratePairs {
  claim if succeeds { are_spread(sources, 2) and are_spread(targets, 2) }
  claim if succeeds {
    every i in 0..4 { result.value().sends(sources[i].value(), targets[i].value()) }
  }

  claim if fails DegeneratePairs { side, cause } {
    cause.is_true_of(if side == :source { sources } else { targets }, 2)
  }

  claim if fails DegeneratePairs { side: :target, .. } { are_spread(sources, 2) }

  from = frame(sources) catch cause { fail DegeneratePairs { side: :source, cause } }
  to = frame(targets) catch cause { fail DegeneratePairs { side: :target, cause } }
  back = from.inverse()
  map = back.then(to)
  prove every i in 0..4 { map.value().sends(sources[i].value(), targets[i].value()) } by {
    rows.inverse_sends(from.value(), back.value(), rows.corner(i), sources[i].value())
    rows.product_sends(
      back.value(),
      to.value(),
      map.value(),
      sources[i].value(),
      rows.corner(i),
      targets[i].value(),
    )
  }

  map
}

// Returns the map that sends (1 : 0 : 0), (0 : 1 : 0), (0 : 0 : 1) and (1 : 1 : 1) to four points.
fn frame(points: [Point; 4]) -> Perspective fails Degenerate {
  claim if succeeds { are_spread(points, 2) }
  claim if succeeds {
    every i in 0..4 { result.value().sends(rows.corner(i), points[i].value()) }
  }

  claim if fails cause { cause.is_true_of(points, 2) }

  check_spread(points, 2)
  proof no_three_line_up(points)

  // The columns are the first three points, weighted by Cramer's rule so as to add up to the last.
  (a, b, c, d) = (points[0].triple, points[1].triple, points[2].triple, points[3].triple)
  columns = Matrix {
    x: a.times(b.cross(c).dot(d)),
    y: b.times(c.cross(a).dot(d)),
    w: c.times(a.cross(b).dot(d)),
  }

  proof rows.frame_is_invertible(a.value(), b.value(), c.value(), d.value())
  map = perspective_of(columns.transposed())
  proof rows.frame_sends(a.value(), b.value(), c.value(), d.value(), map.value())
  map
}

// Returns the map that multiplies the column (x, y, w) by a matrix, given row by row. So
// [[1, 0, 5], [0, 1, 0], [0, 0, 1]] adds 5 to x.
pub fn Perspective.new(matrix: [[Int; 3]; 3]) -> Perspective fails SingularMatrix {
  claim fails == (rows_of_ints(matrix).determinant() == 0)
  claim if succeeds { rows_of_ints(matrix).reduces_to(result.value()) }

  wide = matrix.map(row => Triple.new(row[0], row[1], row[2]))
  Perspective.from_big([wide[0].numbers(), wide[1].numbers(), wide[2].numbers()])
}

// The same as `new`, for numbers of any size.
pub fn Perspective.from_big(matrix: [[Integer; 3]; 3]) -> Perspective fails SingularMatrix {
  claim fails == (volume(vector_of(matrix[0]), vector_of(matrix[1]), vector_of(matrix[2])) == 0)
  claim if succeeds { rows_of(matrix).reduces_to(result.value()) }

  given = Matrix { x: Triple.of(matrix[0]), y: Triple.of(matrix[1]), w: Triple.of(matrix[2]) }
  if given.determinant().is_zero() { fail SingularMatrix {} }
  perspective_of(given)
}

// Returns the rows of the map's matrix in lowest terms: its numbers share no factor, and the last
// that isn't 0 is positive.
pub fn Perspective.rows(self) -> [[Integer; 3]; 3] {
  claim rows_of(result) == @value()

  [@matrix.x.numbers(), @matrix.y.numbers(), @matrix.w.numbers()]
}

// Returns the map that applies this one first, and then `next`.
pub fn Perspective.then(self, next: Perspective) -> Perspective {
  claim next.value().mul(@value()).reduces_to(result.value())

  proof rows.product_is_invertible(next.value(), @value())
  perspective_of(next.matrix.mul(@matrix))
}

// Returns the map that undoes this one.
pub fn Perspective.inverse(self) -> Perspective {
  claim @value().cofactors().transposed().reduces_to(result.value())

  proof rows.cofactors_are_invertible(@value())
  proof rows.transpose_keeps_determinant(@value().cofactors())
  perspective_of(@matrix.cofactors().transposed())
}

pub fn Perspective.map_point(self, point: Point) -> Point {
  claim @value().sends(point.value(), result.value())

  proof rows.image_is_not_zero(@value(), point.value())
  Point { triple: @matrix.apply(point.triple).reduced() }
}

// Returns the line that has the images of this line's points.
pub fn Perspective.map_line(self, line: Line) -> Line {
  claim @value().cofactors().sends(line.value(), result.value())

  proof rows.cofactors_are_invertible(@value())
  proof rows.image_is_not_zero(@value().cofactors(), line.value())
  Line { triple: @matrix.cofactors().apply(line.triple).reduced() }
}

pub fn Perspective.map_root_point(self, point: RootPoint) -> RootPoint {
  claim point.value().mapped(@value()).reduces_to(result.value())

  proof root_vectors.image_is_not_zero(@value(), point.value())
  RootPoint { triple: point.triple.mapped(@matrix).reduced() }
}

// Returns the line that has the images of this line's points.
pub fn Perspective.map_root_line(self, line: RootLine) -> RootLine {
  claim line.value().mapped(@value().cofactors()).reduces_to(result.value())

  proof rows.cofactors_are_invertible(@value())
  proof root_vectors.image_is_not_zero(@value().cofactors(), line.value())
  RootLine { triple: line.triple.mapped(@matrix.cofactors()).reduced() }
}

fn perspective_of(matrix: Matrix) -> Perspective {
  proved require matrix.value().determinant() != 0
  claim matrix.value().reduces_to(result.value())

  lowest = matrix.reduced()
  Perspective { matrix: lowest }
}
