// A line as the mixes of two of its points, for the package's proofs. None of this is ever built.

part lemmas/spans, lemmas/kinds

import ./quadratics { Proportion, Quadratic }
import ./rows { Rows, Segment, line_at_infinity }
import ./vectors { Vector, cross, dot }

pub spec data Span { p: Vector, q: Vector }

pub spec fn Span.join(self) -> Vector { cross(@p, @q) }

// Its two points differ, and both are on the line.
pub spec fn Span.covers(self, line: Vector) -> Bool {
  not line.is_zero() and not @join().is_zero() and dot(line, @p) == 0 and dot(line, @q) == 0
}

pub spec fn Span.at(self, x: Proportion) -> Vector { @p.times(x.s).plus(@q.times(x.t)) }

// A conic's equation, for the points of this line.
pub spec fn Span.quadratic(self, conic: Rows) -> Quadratic {
  Quadratic { a: conic.form(@p), b: dot(@p, conic.apply(@q)), c: conic.form(@q) }
}
