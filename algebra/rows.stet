// Three-by-three matrices of unbounded integers, in which the package's claims are written. None
// of this is ever built: matrices.stet has the code that runs.

part lemmas/lowest, lemmas/rows, lemmas/conics, lemmas/tangents, lemmas/products, lemmas/pairs
part lemmas/five_points

import ./gcd { divides, euclid }
import ./vectors { Vector, cross, dot, volume }

pub spec data Rows { x: Vector, y: Vector, w: Vector }

pub spec fn identity() -> Rows {
  Rows {
    x: Vector { x: 1, y: 0, w: 0 },
    y: Vector { x: 0, y: 1, w: 0 },
    w: Vector { x: 0, y: 0, w: 1 },
  }
}

pub spec fn Rows.is_zero(self) -> Bool { @x.is_zero() and @y.is_zero() and @w.is_zero() }

pub spec fn Rows.times(self, k: Int) -> Rows {
  Rows { x: @x.times(k), y: @y.times(k), w: @w.times(k) }
}

pub spec fn Rows.plus(self, other: Rows) -> Rows {
  Rows { x: @x.plus(other.x), y: @y.plus(other.y), w: @w.plus(other.w) }
}

pub spec fn Rows.apply(self, v: Vector) -> Vector {
  Vector { x: dot(@x, v), y: dot(@y, v), w: dot(@w, v) }
}

pub spec fn Rows.transposed(self) -> Rows {
  Rows {
    x: Vector { x: @x.x, y: @y.x, w: @w.x },
    y: Vector { x: @x.y, y: @y.y, w: @w.y },
    w: Vector { x: @x.w, y: @y.w, w: @w.w },
  }
}

pub spec fn Rows.mul(self, other: Rows) -> Rows {
  columns = other.transposed()
  Rows { x: columns.apply(@x), y: columns.apply(@y), w: columns.apply(@w) }
}

pub spec fn Rows.cofactors(self) -> Rows {
  Rows { x: cross(@y, @w), y: cross(@w, @x), w: cross(@x, @y) }
}

pub spec fn Rows.determinant(self) -> Int { volume(@x, @y, @w) }

pub spec fn Rows.content(self) -> Int { euclid(euclid(@w.content(), @y.content()), @x.content()) }

// The last number that isn't 0, if there is one.
pub spec fn Rows.last(self) -> Int {
  if not @w.is_zero() { @w.last() } else if not @y.is_zero() { @y.last() } else { @x.last() }
}

// Of each family of proportional matrices, exactly one is in lowest terms.
pub spec fn Rows.is_lowest(self) -> Bool {
  opaque
  @content() == 1 and @last() > 0
}

// What a matrix is divided by to put it in lowest terms.
pub spec fn Rows.scale(self) -> Int {
  opaque
  if @last() < 0 { -@content() } else { @content() }
}

pub spec fn Rows.reduces_to(self, lowest: Rows) -> Bool {
  lowest.is_lowest() and @scale() != 0 and self == lowest.times(@scale())
}

// Two multipliers of any size.
pub spec data Factors { left: Int, right: Int }

pub spec fn Rows.is_proportional_to(self, other: Rows) -> Bool {
  any k: Factors {
    k.left != 0 and k.right != 0 and @times(k.left) == other.times(k.right)
  }
}

// This matrix maps the point `from` to the point `to`.
pub spec fn Rows.sends(self, from: Vector, to: Vector) -> Bool { @apply(from).reduces_to(to) }

// The four points through which a map between any four and any others is built.
pub spec fn corner(i: Int) -> Vector {
  claim result.is_lowest()

  match i {
    0 => Vector { x: 1, y: 0, w: 0 }
    1 => Vector { x: 0, y: 1, w: 0 }
    2 => Vector { x: 0, y: 0, w: 1 }
    else => Vector { x: 1, y: 1, w: 1 }
  }
}

pub spec fn Rows.is_symmetric(self) -> Bool { self == @transposed() }

// This is 0 at the points of the conic that has this matrix.
pub spec fn Rows.form(self, v: Vector) -> Int { dot(v, @apply(v)) }

// This conic's center, which is the same whichever sign the matrix has. A parabola's is at
// infinity, and points the way that it opens.
pub spec fn Rows.center(self) -> Vector { cross(@x, @y) }

// The point is on both this conic and the line.
pub spec fn Rows.meets(self, line: Vector, point: Vector) -> Bool {
  not point.is_zero() and dot(line, point) == 0 and @form(point) == 0
}

// The point is on this conic, and the line is its tangent there.
pub spec fn Rows.has_tangent(self, line: Vector, point: Vector) -> Bool {
  @form(point) == 0 and @sends(point, line)
}

// The whole line is part of this conic.
pub spec fn Rows.contains(self, line: Vector) -> Bool {
  opaque
  every point: Vector {
    if dot(line, point) == 0 { @form(point) == 0 }
  }
}

pub spec data Segment { from: Vector, to: Vector }

// The line has points on both sides of this conic. So in real numbers it crosses it twice, whether
// or not integers can say where.
pub spec fn Rows.is_cut_by(self, line: Vector) -> Bool {
  opaque
  any ends: Segment {
    dot(line, ends.from) == 0 and dot(line, ends.to) == 0 and @form(ends.from) < 0 < @form(ends.to)
  }
}

// The line has a point of this conic, but doesn't cut it.
pub spec fn Rows.is_touched_by(self, line: Vector) -> Bool {
  opaque
  not @is_cut_by(line) and any point: Vector { @meets(line, point) }
}

// The line has no point of this conic, even in real numbers.
pub spec fn Rows.is_missed_by(self, line: Vector) -> Bool {
  opaque
  not @is_cut_by(line) and every point: Vector { not @meets(line, point) }
}

// This conic has no point, even in real numbers, since its form is never 0 and never changes sign.
pub spec fn Rows.is_empty(self) -> Bool {
  opaque
  (every point: Vector { point.is_zero() or @form(point) > 0 })
    or every point: Vector { point.is_zero() or @form(point) < 0 }
}

pub spec fn line_at_infinity() -> Vector { Vector { x: 0, y: 0, w: 1 } }

// In real numbers the point has two tangents, which touch this conic where its polar cuts it.
pub spec fn Rows.has_outside(self, point: Vector) -> Bool {
  @determinant() != 0 and @form(point) != 0 and @is_cut_by(@apply(point))
}

// The conic whose points `map` sends to this conic's.
pub spec fn Rows.pulled_back(self, map: Rows) -> Rows { @mul(map).transposed().mul(map) }

// This matrix maps the conic `from` to the conic `to`.
pub spec fn Rows.sends_conic(self, from: Rows, to: Rows) -> Bool {
  from.pulled_back(@cofactors().transposed()).reduces_to(to)
}

pub spec fn line_pair(l: Vector, m: Vector) -> Rows {
  outer = Rows { x: m.times(l.x), y: m.times(l.y), w: m.times(l.w) }
  outer.plus(outer.transposed())
}
