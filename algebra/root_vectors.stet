// Vectors of three numbers a + b√d, in which the claims about roots are written. None of this is
// ever built: root_triples.stet has the code that runs.

part lemmas/root_vectors, lemmas/root_lowest, lemmas/root_maps, lemmas/root_joins
part lemmas/root_crossings, lemmas/root_tangents

import ./gcd { absolute }
import ./quadratics { Proportion, Quadratic }
import ./root_sums { Rewriting, Sum, cancels }
import ./roots { is_square, root_below }
import ./rows { Rows, corner }
import ./spans { Span }
import ./vectors { Vector, cross, dot, volume }

// The three numbers are whole + root × √d.
pub spec data RootVector { whole: Vector, root: Vector, d: Int }

// A point or a line is *ordinary* if it needs no root, whether or not it's at infinity.
pub spec fn ordinary(whole: Vector) -> RootVector {
  RootVector { whole, root: Vector { x: 0, y: 0, w: 0 }, d: 1 }
}

// Any root that it has is irrational. The definitions below only mean what they say if that's so.
pub spec fn RootVector.is_tidy(self) -> Bool { @d > 0 and (@root.is_zero() or not is_square(@d)) }

// The same numbers, with √d worked out if it's whole.
pub spec fn RootVector.tidied(self) -> RootVector {
  if is_square(@d) { ordinary(@whole.plus(@root.times(root_below(@d)))) } else { self }
}

pub spec fn RootVector.is_zero(self) -> Bool { @whole.is_zero() and @root.is_zero() }

pub spec fn RootVector.conjugate(self) -> RootVector {
  RootVector { ..self, root: @root.times(-1) }
}

// Multiplies by a + b√d.
pub spec fn RootVector.times(self, a: Int, b: Int) -> RootVector {
  RootVector {
    whole: @whole.times(a).plus(@root.times(b * @d)),
    root: @whole.times(b).plus(@root.times(a)),
    d: @d,
  }
}

pub spec fn RootVector.mapped(self, matrix: Rows) -> RootVector {
  RootVector { whole: matrix.apply(@whole), root: matrix.apply(@root), d: @d }
}

// The cross product of two vectors that have the same d.
pub spec fn RootVector.cross(self, other: RootVector) -> RootVector {
  RootVector {
    whole: cross(@whole, other.whole).plus(cross(@root, other.root).times(@d)),
    root: cross(@whole, other.root).plus(cross(@root, other.whole)),
    d: @d,
  }
}

// The one ordinary line through a point that has a root.
pub spec fn RootVector.carrier(self) -> Vector { cross(@whole, @root) }

pub spec fn root_dot(u: RootVector, v: RootVector) -> Sum {
  Sum {
    one: dot(u.whole, v.whole),
    first: dot(u.root, v.whole),
    second: dot(u.whole, v.root),
    both: dot(u.root, v.root),
  }
}

// The point is on the line. Either may come first.
pub spec fn are_incident(u: RootVector, v: RootVector) -> Bool {
  opaque
  root_dot(u, v).is_zero(u.d, v.d)
}

// Some line through both points, or some point on both lines, can be written with one root or none.
pub spec fn RootVector.shares_one_root_with(self, other: RootVector) -> Bool {
  opaque
  any shared: RootVector {
    shared.is_tidy()
      and not shared.is_zero()
      and are_incident(shared, self)
      and are_incident(shared, other)
  }
}

// The point is on the conic that has this matrix.
pub spec fn RootVector.is_on(self, conic: Rows) -> Bool { are_incident(@mapped(conic), self) }

// The point is on both the conic and the line.
pub spec fn RootVector.crosses(self, conic: Rows, line: Vector) -> Bool {
  @is_on(conic) and are_incident(ordinary(line), self)
}

// The cross product of a triple of integers with this one.
pub spec fn RootVector.joined_to(self, point: Vector) -> RootVector {
  RootVector { whole: cross(point, @whole), root: cross(point, @root), d: @d }
}

// These are the three numbers of u × v, so in real numbers one vector is a multiple of the other.
pub spec fn are_proportional(u: RootVector, v: RootVector) -> Bool {
  opaque
  are_incident(u.joined_to(corner(0)), v)
    and are_incident(u.joined_to(corner(1)), v)
    and are_incident(u.joined_to(corner(2)), v)
}

// It's proportional to a triple of integers.
pub spec fn RootVector.is_ordinary(self) -> Bool {
  opaque
  any whole: Vector {
    not whole.is_zero() and are_proportional(self, ordinary(whole))
  }
}

// The two points are on the same lines, or the two lines have the same points.
pub spec fn RootVector.is_like(self, other: RootVector) -> Bool {
  opaque
  every tried: RootVector {
    if tried.d > 0 { are_incident(tried, self) == are_incident(tried, other) }
  }
}

// The last number that isn't 0 has no root.
pub spec fn RootVector.has_whole_last(self) -> Bool {
  @root.w == 0 and (@whole.w != 0 or (@root.y == 0 and (@whole.y != 0 or @root.x == 0)))
}

// This needs w to have no root, as is so in lowest terms.
pub spec fn RootVector.is_at_infinity(self) -> Bool { @whole.is_at_infinity() }

// Of each family of proportional vectors, exactly one is in lowest terms. If it has a root, it's
// mu + v√(nm), where u, v and n/m have no common factor to take out.
pub spec fn RootVector.is_lowest(self) -> Bool {
  opaque

  claim if result { @is_tidy() and @has_whole_last() and @whole.last() > 0 }
  claim if @root.is_zero() { result == (@d == 1 and @whole.is_lowest()) }

  if @root.is_zero() { return @d == 1 and @whole.is_lowest() }

  m = @whole.content()
  @is_tidy()
    and @has_whole_last()
    and @whole.last() > 0
    and @root.content() == 1
    and Vector { x: @d, y: 0, w: m * m }.content() == m
}

pub spec fn RootVector.reduces_to(self, lowest: RootVector) -> Bool {
  lowest.is_lowest() and @is_like(lowest)
}

// The point is on the conic, and this line is the gradient there, which isn't 0.
pub spec fn RootVector.is_tangent_to(self, conic: Rows, point: RootVector) -> Bool {
  point.is_on(conic) and point.mapped(conic).reduces_to(self)
}
