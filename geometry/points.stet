// Points and lines.

part of projective

// The point (x : y : w) is at (x/w, y/w). If w is 0, it's at infinity in the direction (x, y).
pub type Point { triple: Triple }
  claim @triple.value().is_lowest()

// The line [a : b : c] has the points where ax + by + cw = 0.
pub type Line { triple: Triple }
  claim @triple.value().is_lowest()

Point is Equal
Line is Equal

Point is Shown {
  fn text(self) -> Text { "({@triple.x} : {@triple.y} : {@triple.w})" }
}

Line is Shown {
  fn text(self) -> Text { "[{@triple.x} : {@triple.y} : {@triple.w}]" }
}

// A point's coordinates, for use in claims.
internal spec fn Point.value(self) -> Vector { @triple.value() }

// A line's coefficients, for use in claims.
internal spec fn Line.value(self) -> Vector { @triple.value() }

// Returns the finite point (x, y).
pub fn Point.at(x: Int, y: Int) -> Point {
  claim result.value() == Vector { x, y, w: 1 }

  Point { triple: Triple.new(x, y, 1) }
}

// Returns the point (x : y : w).
pub fn Point.new(x: Int, y: Int, w: Int) -> Point fails AllZero {
  claim fails == (x == 0 and y == 0 and w == 0)
  claim if succeeds { Vector { x, y, w }.reduces_to(result.value()) }

  Point { triple: lowest_terms(Triple.new(x, y, w)) }
}

// The same as `new`, for numbers of any size.
pub fn Point.from_big(coordinates: [Integer; 3]) -> Point fails AllZero {
  claim fails == vector_of(coordinates).is_zero()
  claim if succeeds { vector_of(coordinates).reduces_to(result.value()) }

  Point { triple: lowest_terms(Triple.of(coordinates)) }
}

// Returns x, y and w in lowest terms: they share no factor, and the last that isn't 0 is positive.
pub fn Point.coordinates(self) -> [Integer; 3] {
  claim vector_of(result) == @value()

  @triple.numbers()
}

pub fn Point.is_at_infinity(self) -> Bool {
  claim result == (dot(line_at_infinity(), @value()) == 0)

  @triple.w.is_zero()
}

// Returns the floats nearest to x/w and y/w, for drawing. Returns none if the point is at infinity,
// or too far away for an F64.
pub fn Point.to_floats(self) -> (F64, F64)? {
  (try @triple.x.divide_to_float(@triple.w), try @triple.y.divide_to_float(@triple.w))
}

// Returns the line ax + by + c = 0.
pub fn Line.new(a: Int, b: Int, c: Int) -> Line fails AllZero {
  claim fails == (a == 0 and b == 0 and c == 0)
  claim if succeeds { Vector { x: a, y: b, w: c }.reduces_to(result.value()) }

  Line { triple: lowest_terms(Triple.new(a, b, c)) }
}

// The same as `new`, for numbers of any size.
pub fn Line.from_big(coefficients: [Integer; 3]) -> Line fails AllZero {
  claim fails == vector_of(coefficients).is_zero()
  claim if succeeds { vector_of(coefficients).reduces_to(result.value()) }

  Line { triple: lowest_terms(Triple.of(coefficients)) }
}

// Returns the line on which all parallel lines meet.
pub fn Line.at_infinity() -> Line {
  claim result.value() == line_at_infinity()

  Line { triple: Triple.new(0, 0, 1) }
}

// Returns a, b and c in lowest terms: they share no factor, and the last that isn't 0 is positive.
pub fn Line.coefficients(self) -> [Integer; 3] {
  claim vector_of(result) == @value()

  @triple.numbers()
}

fn lowest_terms(triple: Triple) -> Triple fails AllZero {
  claim fails == triple.value().is_zero()
  claim if succeeds { triple.value().reduces_to(result.value()) }

  if triple.is_zero() { fail AllZero {} }
  triple.reduced()
}
