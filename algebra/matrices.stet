// Arithmetic on three-by-three matrices of integers of any size.

import big { Integer }
import ./gcd
import ./rows { Rows }
import ./triples { Triple, vector_of }
import ./vectors { Vector }

// Each field is a row, named for the coordinate that it gives when the matrix is applied.
pub data Matrix { x: Triple, y: Triple, w: Triple }

pub spec fn Matrix.value(self) -> Rows { Rows { x: @x.value(), y: @y.value(), w: @w.value() } }

pub spec fn rows_of(numbers: [[Integer; 3]; 3]) -> Rows {
  Rows { x: vector_of(numbers[0]), y: vector_of(numbers[1]), w: vector_of(numbers[2]) }
}

pub spec fn rows_of_ints(numbers: [[Int; 3]; 3]) -> Rows {
  Rows {
    x: Vector { x: numbers[0][0], y: numbers[0][1], w: numbers[0][2] },
    y: Vector { x: numbers[1][0], y: numbers[1][1], w: numbers[1][2] },
    w: Vector { x: numbers[2][0], y: numbers[2][1], w: numbers[2][2] },
  }
}

// The matrix of the conic that's made of two lines.
pub fn Matrix.line_pair(l: Triple, m: Triple) -> Matrix {
  claim result.value() == rows.line_pair(l.value(), m.value())

  outer = Matrix { x: m.times(l.x), y: m.times(l.y), w: m.times(l.w) }
  outer.add(outer.transposed())
}

pub fn Matrix.add(self, other: Matrix) -> Matrix {
  claim result.value() == @value().plus(other.value())

  Matrix { x: @x.add(other.x), y: @y.add(other.y), w: @w.add(other.w) }
}

pub fn Matrix.is_zero(self) -> Bool {
  claim result == @value().is_zero()

  @x.is_zero() and @y.is_zero() and @w.is_zero()
}

pub fn Matrix.apply(self, triple: Triple) -> Triple {
  claim result.value() == @value().apply(triple.value())

  Triple { x: @x.dot(triple), y: @y.dot(triple), w: @w.dot(triple) }
}

pub fn Matrix.transposed(self) -> Matrix {
  claim result.value() == @value().transposed()

  Matrix {
    x: Triple { x: @x.x, y: @y.x, w: @w.x },
    y: Triple { x: @x.y, y: @y.y, w: @w.y },
    w: Triple { x: @x.w, y: @y.w, w: @w.w },
  }
}

pub fn Matrix.mul(self, other: Matrix) -> Matrix {
  claim result.value() == @value().mul(other.value())

  columns = other.transposed()
  Matrix { x: columns.apply(@x), y: columns.apply(@y), w: columns.apply(@w) }
}

// Apart from its scale, this is the transposed inverse, and it takes no division.
pub fn Matrix.cofactors(self) -> Matrix {
  claim result.value() == @value().cofactors()

  Matrix { x: @y.cross(@w), y: @w.cross(@x), w: @x.cross(@y) }
}

pub fn Matrix.determinant(self) -> Integer {
  claim result.value() == @value().determinant()

  @x.cross(@y).dot(@w)
}

// Returns the proportional matrix whose numbers share no factor, and whose last one that isn't 0
// is positive.
pub fn Matrix.reduced(self) -> Matrix {
  proved require not @value().is_zero()
  claim @value().reduces_to(result.value())

  scale = @scale()
  proof rows.scale_divides(@value())
  lowest = Matrix { x: @x.divided(scale), y: @y.divided(scale), w: @w.divided(scale) }
  proof rows.quotient_is_lowest(@value(), lowest.value())
  lowest
}

fn Matrix.scale(self) -> Integer {
  claim result.value() == @value().scale()

  last = if not @w.is_zero() { @w } else if not @y.is_zero() { @y } else { @x }
  content = gcd.gcd(gcd.gcd(@w.content(), @y.content()), @x.content())
  Integer.from_sign_and_magnitude(last.ends_negative(), content)
}

pub proof fn equal_by_value(m: Matrix, n: Matrix) {
  claim (m == n) == (m.value() == n.value())

  triples.equal_by_value(m.x, n.x)
  triples.equal_by_value(m.y, n.y)
  triples.equal_by_value(m.w, n.w)
}
