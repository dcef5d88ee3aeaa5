// Vectors of three unbounded integers, in which the package's claims are written. None of this is
// ever built: triples.stet has the code that runs.

part lemmas/vectors

import ./gcd { absolute, divides, euclid }

pub spec data Vector { x: Int, y: Int, w: Int }

pub spec fn Vector.is_zero(self) -> Bool { @x == 0 and @y == 0 and @w == 0 }

pub spec fn Vector.times(self, k: Int) -> Vector { Vector { x: k * @x, y: k * @y, w: k * @w } }

pub spec fn Vector.plus(self, other: Vector) -> Vector {
  Vector { x: @x + other.x, y: @y + other.y, w: @w + other.w }
}

// The last number that isn't 0, if there is one.
pub spec fn Vector.last(self) -> Int {
  if @w != 0 { @w } else if @y != 0 { @y } else { @x }
}

pub spec fn Vector.content(self) -> Int { euclid(euclid(@w, @y), @x) }

pub spec fn Vector.is_divisible_by(self, k: Int) -> Bool {
  divides(k, @x) and divides(k, @y) and divides(k, @w)
}

// Of each family of proportional vectors, exactly one is in lowest terms.
pub spec fn Vector.is_lowest(self) -> Bool { @content() == 1 and @last() > 0 }

// What a vector is divided by to put it in lowest terms.
pub spec fn Vector.scale(self) -> Int {
  if @last() < 0 { -@content() } else { @content() }
}

pub spec fn Vector.reduces_to(self, lowest: Vector) -> Bool {
  lowest.is_lowest() and @scale() != 0 and self == lowest.times(@scale())
}

pub spec fn are_proportional(u: Vector, v: Vector) -> Bool {
  u.x * v.y == u.y * v.x and u.y * v.w == u.w * v.y and u.w * v.x == u.x * v.w
}

pub spec fn dot(u: Vector, v: Vector) -> Int { u.x * v.x + u.y * v.y + u.w * v.w }

pub spec fn cross(u: Vector, v: Vector) -> Vector {
  Vector { x: u.y * v.w - u.w * v.y, y: u.w * v.x - u.x * v.w, w: u.x * v.y - u.y * v.x }
}

// The determinant. It's 0 exactly when three points line up, or three lines pass through a point.
pub spec fn volume(a: Vector, b: Vector, c: Vector) -> Int { dot(cross(a, b), c) }

// Any other point is *finite*.
pub spec fn Vector.is_at_infinity(self) -> Bool { @w == 0 }

// It's a line, and isn't the one at infinity.
pub spec fn Vector.is_finite_line(self) -> Bool { @x != 0 or @y != 0 }

// It's a step along the line, either way. As a point, that's where the line reaches infinity.
pub spec fn Vector.is_along(self, line: Vector) -> Bool {
  @is_at_infinity() and dot(line, self) == 0
}

// The step from one point to another, times both their w's.
pub spec fn step(from: Vector, to: Vector) -> Vector {
  Vector { x: to.x * from.w - from.x * to.w, y: to.y * from.w - from.y * to.w, w: 0 }
}
