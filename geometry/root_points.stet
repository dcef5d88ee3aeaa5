// Points and lines whose numbers may have a square root in them.

part of projective

// A point (x : y : w) whose numbers are each a + b√d, with one d for all three. Scale is ignored,
// even a scale with a root in it.
pub type RootPoint { triple: RootTriple }
  claim @triple.value().is_lowest()

// A line [a : b : c] whose numbers are like a RootPoint's.
pub type RootLine { triple: RootTriple }
  claim @triple.value().is_lowest()

RootPoint is Equal
RootLine is Equal

// Prints as a Point does if it is one, and otherwise as in "(1/2 - sqrt(3/4) : 0 : 1)".
RootPoint is Shown {
  fn text(self) -> Text {
    if @to_ordinary() is some(point) { "{point}" } else { "({written(@triple)})" }
  }
}

RootLine is Shown {
  fn text(self) -> Text {
    if @to_ordinary() is some(line) { "{line}" } else { "[{written(@triple)}]" }
  }
}

// A point's coordinates, for use in claims.
internal spec fn RootPoint.value(self) -> RootVector { @triple.value() }

// A line's coefficients, for use in claims.
internal spec fn RootLine.value(self) -> RootVector { @triple.value() }

// Returns the point whole + root × √d. So (1 + √2, 3) is `RootPoint.new([1, 3, 1], [1, 0, 0], 2)`.
pub fn RootPoint.new(whole: [Int; 3], root: [Int; 3], d: Int) -> RootPoint
    fails NegativeRoot | AllZero {
  spec given = RootVector { whole: vector_of_ints(whole), root: vector_of_ints(root), d }

  claim (fails NegativeRoot) == (given.d < 0)
  claim (fails AllZero) == (given.d >= 0 and given.tidied().is_zero())
  claim if succeeds { given.tidied().reduces_to(result.value()) }

  RootPoint.from_big(widened(whole), widened(root), Integer.from_int(d))
}

// The same as `new`, for numbers of any size.
pub fn RootPoint.from_big(whole: [Integer; 3], root: [Integer; 3], d: Integer) -> RootPoint
    fails NegativeRoot | AllZero {
  spec given = root_vector_of(whole, root, d)

  claim (fails NegativeRoot) == (given.d < 0)
  claim (fails AllZero) == (given.d >= 0 and given.tidied().is_zero())
  claim if succeeds { given.tidied().reduces_to(result.value()) }

  RootPoint { triple: lowest_root_terms(whole, root, d) }
}

// Returns numbers from which `from_big` makes this point again.
pub fn RootPoint.coordinates(self) -> ([Integer; 3], [Integer; 3], Integer) {
  claim root_vector_of(result.0, result.1, result.2) == @value()

  @triple.numbers()
}

pub fn Point.to_root(self) -> RootPoint {
  claim result.value() == ordinary(@value())

  RootPoint { triple: RootTriple.ordinary(@triple) }
}

// Returns none unless the point is proportional to a triple of integers.
pub fn RootPoint.to_ordinary(self) -> Point? {
  claim if result is some(point) { @value() == ordinary(point.value()) }
  claim if result is none { not @value().is_ordinary() }

  if @triple.root.is_zero() { return Point { triple: @triple.whole } }
  proof root_vectors.root_is_not_ordinary(@value())
  none
}

pub fn RootPoint.is_at_infinity(self) -> Bool {
  claim result == are_incident(ordinary(line_at_infinity()), @value())

  proof root_vectors.ordinary_incidence(ordinary(line_at_infinity()), @value())
  @triple.whole.w.is_zero()
}

// Returns the floats nearest to x/w and y/w, for drawing. Returns none if the point is at infinity,
// or too far away for an F64.
pub fn RootPoint.to_floats(self) -> (F64, F64)? {
  RootTriple { whole, root, d } = @triple
  (try nearest_float(whole.x, root.x, d, whole.w), try nearest_float(whole.y, root.y, d, whole.w))
}

// Returns the line whose coefficients are whole + root × √d.
pub fn RootLine.new(whole: [Int; 3], root: [Int; 3], d: Int) -> RootLine
    fails NegativeRoot | AllZero {
  spec given = RootVector { whole: vector_of_ints(whole), root: vector_of_ints(root), d }

  claim (fails NegativeRoot) == (given.d < 0)
  claim (fails AllZero) == (given.d >= 0 and given.tidied().is_zero())
  claim if succeeds { given.tidied().reduces_to(result.value()) }

  RootLine.from_big(widened(whole), widened(root), Integer.from_int(d))
}

// The same as `new`, for numbers of any size.
pub fn RootLine.from_big(whole: [Integer; 3], root: [Integer; 3], d: Integer) -> RootLine
    fails NegativeRoot | AllZero {
  spec given = root_vector_of(whole, root, d)

  claim (fails NegativeRoot) == (given.d < 0)
  claim (fails AllZero) == (given.d >= 0 and given.tidied().is_zero())
  claim if succeeds { given.tidied().reduces_to(result.value()) }

  RootLine { triple: lowest_root_terms(whole, root, d) }
}

// Returns numbers from which `from_big` makes this line again.
pub fn RootLine.coefficients(self) -> ([Integer; 3], [Integer; 3], Integer) {
  claim root_vector_of(result.0, result.1, result.2) == @value()

  @triple.numbers()
}

pub fn Line.to_root(self) -> RootLine {
  claim result.value() == ordinary(@value())

  RootLine { triple: RootTriple.ordinary(@triple) }
}

// Returns none unless the line is proportional to a triple of integers.
pub fn RootLine.to_ordinary(self) -> Line? {
  claim if result is some(line) { @value() == ordinary(line.value()) }
  claim if result is none { not @value().is_ordinary() }

  if @triple.root.is_zero() { return Line { triple: @triple.whole } }
  proof root_vectors.root_is_not_ordinary(@value())
  none
}

spec fn vector_of_ints(numbers: [Int; 3]) -> Vector {
  Vector { x: numbers[0], y: numbers[1], w: numbers[2] }
}

fn widened(numbers: [Int; 3]) -> [Integer; 3] {
  claim vector_of(result) == vector_of_ints(numbers)

  Triple.new(numbers[0], numbers[1], numbers[2]).numbers()
}

fn lowest_root_terms(whole: [Integer; 3], root: [Integer; 3], d: Integer) -> RootTriple
    fails NegativeRoot | AllZero {
  spec given = root_vector_of(whole, root, d)

  claim (fails NegativeRoot) == (given.d < 0)
  claim (fails AllZero) == (given.d >= 0 and given.tidied().is_zero())
  claim if succeeds { given.tidied().reduces_to(result.value()) }

  if d.sign() < 0 { fail NegativeRoot {} }
  triple = RootTriple.new(Triple.of(whole), Triple.of(root), d)
  if triple.is_zero() { fail AllZero {} }
  triple.reduced()
}

// Writes each number divided by the last that isn't 0, which in lowest terms has no root.
fn written(triple: RootTriple) -> Text {
  proved require triple.value().is_lowest()

  RootTriple { whole, root, d } = triple
  last = whole.last()
  x = written_number(whole.x, root.x, d, last)
  y = written_number(whole.y, root.y, d, last)
  w = written_number(whole.w, root.w, d, last)
  "{x} : {y} : {w}"
}

// Writes (a + b√d) / divisor.
fn written_number(a: Integer, b: Integer, d: Integer, divisor: Integer) -> Text {
  proved require divisor.value() != 0

  r = Ratio.from_big(a, divisor) catch _ { never }
  if b.is_zero() { return "{r}" }

  s = Ratio.from_big(b.mul(b).mul(d), divisor.mul(divisor)) catch _ { never }
  if a.is_zero() {
    return if b.negative { "-sqrt({s})" } else { "sqrt({s})" }
  }

  if b.negative { "{r} - sqrt({s})" } else { "{r} + sqrt({s})" }
}
