// Points and lines whose numbers may have a square root in them.

part of projective

// A point (x : y : w) whose numbers are each a + b√d, with one d for all three. Scale is ignored,
// even a scale with a root in it.
pub type RootPoint { triple: RootTriple }

// A line [a : b : c] whose numbers are like a RootPoint's.
pub type RootLine { triple: RootTriple }

RootPoint is Equal
RootLine is Equal

// Returns the point whole + root × √d. So (1 + √2, 3) is `RootPoint.new([1, 3, 1], [1, 0, 0], 2)`.
pub fn RootPoint.new(whole: [Int; 3], root: [Int; 3], d: Int) -> RootPoint
    fails NegativeRoot | AllZero {
  RootPoint.from_big(widened(whole), widened(root), Integer.from_int(d))
}

// The same as `new`, for numbers of any size.
pub fn RootPoint.from_big(whole: [Integer; 3], root: [Integer; 3], d: Integer) -> RootPoint
    fails NegativeRoot | AllZero {
  RootPoint { triple: lowest_root_terms(whole, root, d) }
}

// Returns numbers from which `from_big` makes this point again.
pub fn RootPoint.coordinates(self) -> ([Integer; 3], [Integer; 3], Integer) { @triple.numbers() }

pub fn Point.to_root(self) -> RootPoint { RootPoint { triple: RootTriple.plain(@triple) } }

// Returns none unless the point is proportional to a triple of integers.
pub fn RootPoint.to_ordinary(self) -> Point? {
  if @triple.root.is_zero() { Point { triple: @triple.whole } } else { none }
}

pub fn RootPoint.is_at_infinity(self) -> Bool { @triple.whole.w.is_zero() }

// Returns the line whose coefficients are whole + root × √d.
pub fn RootLine.new(whole: [Int; 3], root: [Int; 3], d: Int) -> RootLine
    fails NegativeRoot | AllZero {
  RootLine.from_big(widened(whole), widened(root), Integer.from_int(d))
}

// The same as `new`, for numbers of any size.
pub fn RootLine.from_big(whole: [Integer; 3], root: [Integer; 3], d: Integer) -> RootLine
    fails NegativeRoot | AllZero {
  RootLine { triple: lowest_root_terms(whole, root, d) }
}

// Returns numbers from which `from_big` makes this line again.
pub fn RootLine.coefficients(self) -> ([Integer; 3], [Integer; 3], Integer) { @triple.numbers() }

pub fn Line.to_root(self) -> RootLine { RootLine { triple: RootTriple.plain(@triple) } }

// Returns none unless the line is proportional to a triple of integers.
pub fn RootLine.to_ordinary(self) -> Line? {
  if @triple.root.is_zero() { Line { triple: @triple.whole } } else { none }
}

fn widened(numbers: [Int; 3]) -> [Integer; 3] {
  Triple.new(numbers[0], numbers[1], numbers[2]).numbers()
}

fn lowest_root_terms(whole: [Integer; 3], root: [Integer; 3], d: Integer) -> RootTriple
    fails NegativeRoot | AllZero {
  if d.negative { fail NegativeRoot {} }
  triple = RootTriple.new(Triple.of(whole), Triple.of(root), d)
  if triple.is_zero() { fail AllZero {} }
  triple.reduced()
}
