// Perspective maps, which are also called homographies or projective transformations.

part of projective

// A map of the plane that sends lines to lines. It always has an inverse.
pub type Perspective { matrix: Matrix }
  claim @matrix.value().determinant() != 0

Perspective is Equal

Perspective is Shown {
  fn text(self) -> Text { "{@rows()}" }
}

// A map's matrix, for use in claims.
internal spec fn Perspective.value(self) -> Rows { @matrix.value() }

// Returns the map that moves nothing.
pub fn Perspective.identity() -> Perspective {
  Perspective {
    matrix: Matrix { x: Triple.new(1, 0, 0), y: Triple.new(0, 1, 0), w: Triple.new(0, 0, 1) },
  }
}

// Returns the map that multiplies the column (x, y, w) by a matrix, given row by row. So
// [[1, 0, 5], [0, 1, 0], [0, 0, 1]] adds 5 to x.
pub fn Perspective.new(matrix: [[Int; 3]; 3]) -> Perspective fails SingularMatrix {
  Perspective.from_big(arrays.map(matrix, row => arrays.map(row, n => Integer.from_int(n))))
}

// The same as `new`, for numbers of any size.
pub fn Perspective.from_big(matrix: [[Integer; 3]; 3]) -> Perspective fails SingularMatrix {
  claim fails == (volume(vector_of(matrix[0]), vector_of(matrix[1]), vector_of(matrix[2])) == 0)

  given = Matrix { x: Triple.of(matrix[0]), y: Triple.of(matrix[1]), w: Triple.of(matrix[2]) }
  if given.determinant().is_zero() { fail SingularMatrix {} }
  perspective_of(given)
}

// Returns the rows of the map's matrix in lowest terms: its numbers share no factor, and the last
// that isn't 0 is positive.
pub fn Perspective.rows(self) -> [[Integer; 3]; 3] {
  [@matrix.x.numbers(), @matrix.y.numbers(), @matrix.w.numbers()]
}

// Returns the map that applies this one first, and then `next`.
pub fn Perspective.then(self, next: Perspective) -> Perspective {
  claim next.value().mul(@value()).reduces_to(result.value())

  proof rows.product_is_invertible(next.value(), @value())
  perspective_of(next.matrix.mul(@matrix))
}

// Returns the map that undoes this one.
pub fn Perspective.inverse(self) -> Perspective {
  claim @value().cofactors().transposed().reduces_to(result.value())

  proof rows.cofactors_are_invertible(@value())
  proof rows.transpose_keeps_determinant(@value().cofactors())
  perspective_of(@matrix.cofactors().transposed())
}

pub fn Perspective.map_point(self, point: Point) -> Point {
  claim @value().sends(point.value(), result.value())

  proof rows.image_is_not_zero(@value(), point.value())
  Point { triple: @matrix.apply(point.triple).reduced() }
}

// Returns the line that has the images of this line's points.
pub fn Perspective.map_line(self, line: Line) -> Line {
  claim @value().cofactors().sends(line.value(), result.value())

  proof rows.cofactors_are_invertible(@value())
  proof rows.image_is_not_zero(@value().cofactors(), line.value())
  Line { triple: @matrix.cofactors().apply(line.triple).reduced() }
}

fn perspective_of(matrix: Matrix) -> Perspective {
  proved require matrix.value().determinant() != 0
  claim matrix.value().reduces_to(result.value())

  lowest = matrix.reduced()
  proof rows.reduced_is_invertible(matrix.value(), lowest.value())
  Perspective { matrix: lowest }
}
