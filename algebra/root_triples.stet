// Arithmetic on three numbers of the form a + b√d, which share their d.

import big { Integer }
import ./matrices { Matrix }
import ./root_order
import ./root_sums
import ./root_vectors { RootVector, are_incident, ordinary }
import ./roots { exact_root, is_square }
import ./triples { Triple, vector_of }
import ./vectors

// The three numbers are whole + root × √d. The methods need a triple that's *tidy*, as `new` makes
// it: d is positive, and isn't a square unless `root` is zero. Then a + b√d is only 0 if a and b
// are.
pub data RootTriple { whole: Triple, root: Triple, d: Integer }

pub spec fn RootTriple.value(self) -> RootVector {
  RootVector { whole: @whole.value(), root: @root.value(), d: @d.value() }
}

pub spec fn root_vector_of(whole: [Integer; 3], root: [Integer; 3], d: Integer) -> RootVector {
  RootVector { whole: vector_of(whole), root: vector_of(root), d: d.value() }
}

// Works out √d if it's whole.
pub fn RootTriple.new(whole: Triple, root: Triple, d: Integer) -> RootTriple {
  proved require d.value() >= 0
  claim result.value() == RootTriple { whole, root, d }.value().tidied(), result.value().is_tidy()

  k = exact_root(d) else return RootTriple { whole, root, d }
  RootTriple.ordinary(whole.add(root.times(k)))
}

pub fn RootTriple.ordinary(whole: Triple) -> RootTriple {
  claim result.value() == ordinary(whole.value())

  RootTriple { whole, root: Triple.new(0, 0, 0), d: Integer.from_int(1) }
}

pub fn RootTriple.is_zero(self) -> Bool {
  claim result == @value().is_zero()

  @whole.is_zero() and @root.is_zero()
}

pub fn RootTriple.numbers(self) -> ([Integer; 3], [Integer; 3], Integer) {
  claim root_vector_of(result.0, result.1, result.2) == @value()

  (@whole.numbers(), @root.numbers(), @d)
}

// Changes the sign of the root.
pub fn RootTriple.conjugate(self) -> RootTriple {
  claim result.value() == @value().conjugate()

  RootTriple { ..self, root: @root.times(Integer.from_int(-1)) }
}

pub fn RootTriple.mapped(self, matrix: Matrix) -> RootTriple {
  claim result.value() == @value().mapped(matrix.value())

  RootTriple { whole: matrix.apply(@whole), root: matrix.apply(@root), d: @d }
}

// Returns true if the dot product is 0. With √e as the other triple's root, it has terms in 1, √d,
// √e and √(de). The first can only cancel the last, and the middle two can only cancel each other.
pub fn RootTriple.is_incident_to(self, other: RootTriple) -> Bool {
  proved require @d.value() > 0, other.d.value() > 0
  claim result == are_incident(@value(), other.value())

  one = Integer.from_int(1)
  cancels(@whole.dot(other.whole), one, @root.dot(other.root), @d.mul(other.d))
    and cancels(@root.dot(other.whole), @d, @whole.dot(other.root), other.d)
}

// Returns true if a√m + b√n is 0.
fn cancels(a: Integer, m: Integer, b: Integer, n: Integer) -> Bool {
  proved require m.value() > 0, n.value() > 0
  claim result == root_sums.cancels(a.value(), m.value(), b.value(), n.value())

  proof root_sums.signed_squares_cancel(a.value(), m.value(), b.value(), n.value())
  a.mul(a.abs()).mul(m).add(b.mul(b.abs()).mul(n)).is_zero()
}

// Returns true if the other point is further in this direction.
pub fn RootTriple.is_behind(self, other: RootTriple, direction: Triple) -> Bool {
  proved require root_order.are_comparable(@value(), other.value())
  claim result == root_order.is_behind(@value(), other.value(), direction.value())

  whole = @whole.step_to(other.whole)
  root = Triple { ..@root, w: @whole.w }.step_to(Triple { ..other.root, w: other.whole.w })
  is_positive(direction.dot(whole), direction.dot(root), @d)
}

// Returns true if a + b√d is positive. Squaring each term but keeping its sign leaves the same one
// larger.
fn is_positive(a: Integer, b: Integer, d: Integer) -> Bool {
  proved require d.value() > 0
  claim result == root_order.is_positive(a.value(), b.value(), d.value())

  a.mul(a.abs()).add(b.mul(b.abs()).mul(d)).sign() > 0
}

// Returns the line that two points share, or the point that two lines do, in lowest terms. Returns
// none if it can't be written with one root.
pub fn RootTriple.common(self, other: RootTriple) -> RootTriple? {
  spec u = @value()
  spec v = other.value()

  proved require u.is_lowest(), v.is_lowest(), u != v
  claim if result is none { not u.shares_one_root_with(v) }
  claim if result is some(shared) {
    shared.value().is_lowest()
      and are_incident(shared.value(), u)
      and are_incident(shared.value(), v)
  }

  shared = try @unreduced_common(other)
  lowest = shared.reduced()
  proof root_vectors.alike_are_on_the_same(shared.value(), lowest.value(), u)
  proof root_vectors.alike_are_on_the_same(shared.value(), lowest.value(), v)
  lowest
}

fn RootTriple.unreduced_common(self, other: RootTriple) -> RootTriple? {
  spec u = @value()
  spec v = other.value()

  proved require u.is_lowest(), v.is_lowest(), u != v
  claim if result is none { not u.shares_one_root_with(v) }
  claim if result is some(shared) { shared.value().is_tidy() and not shared.value().is_zero() }
  claim if result is some(shared) {
    are_incident(shared.value(), u) and are_incident(shared.value(), v)
  }

  if @root.is_zero() {
    first = RootTriple { ..self, d: other.d }
    proof root_vectors.ordinary_takes_any_root(u, v.d)
    proof root_vectors.cross_joins(u, first.value(), v, v)
    return first.cross(other)
  }

  if other.with_root(@d) is some(second) {
    proof root_vectors.cross_joins(u, u, v, second.value())
    return @cross(second)
  }

  // A line's root differs from at least one of the two, so it has both parts of that point. That
  // makes it the one ordinary line through the point, and so there's just this one to try.
  carrier = RootTriple.ordinary(@whole.cross(@root))
  proof root_vectors.carrier_has_its_point(u)
  if carrier.is_incident_to(other) { return carrier }
  proof root_vectors.only_the_carrier_can_join(u, v)
  none
}

// Returns a proportional triple that's written with √e, if there is one.
fn RootTriple.with_root(self, e: Integer) -> RootTriple? {
  proved require @d.value() > 0, e.value() > 0
  claim if result is none {
    not @root.value().is_zero() and not is_square(e.value() * @d.value())
  }

  claim if result is some(other) {
    @value().is_like(other.value()) and other.value().d == e.value()
  }

  if @root.is_zero() {
    proof root_vectors.ordinary_takes_any_root(@value(), e.value())
    return RootTriple { ..self, d: e }
  }

  if @d == e { return self }

  // If de = k², then e√d = k√e.
  k = try exact_root(e.mul(@d))
  proof root_vectors.like_root_is_rewritten(@value(), e.value(), k.value())
  RootTriple { whole: @whole.times(e), root: @root.times(k), d: e }
}

// The cross product of two triples that have the same d.
fn RootTriple.cross(self, other: RootTriple) -> RootTriple {
  claim result.value() == @value().cross(other.value())

  RootTriple {
    whole: @whole.cross(other.whole).add(@root.cross(other.root).times(@d)),
    root: @whole.cross(other.root).add(@root.cross(other.whole)),
    d: @d,
  }
}

// Returns the one triple that stands for all those that are proportional to this one.
pub fn RootTriple.reduced(self) -> RootTriple {
  proved require @value().is_tidy(), not @value().is_zero()
  claim @value().reduces_to(result.value())

  @with_whole_last().rescaled()
}

// Multiplies by the conjugate of the last number that isn't 0, which takes the root out of it. That
// leaves only a fraction's worth of scale to choose.
fn RootTriple.with_whole_last(self) -> RootTriple {
  proved require @value().is_tidy(), not @value().is_zero()
  claim @value().is_like(result.value()), result.value().has_whole_last()
  claim result.value().is_tidy(), not result.value().is_zero()

  (a, b) = if not (@whole.w.is_zero() and @root.w.is_zero()) {
    (@whole.w, @root.w)
  } else if not (@whole.y.is_zero() and @root.y.is_zero()) {
    (@whole.y, @root.y)
  } else {
    (@whole.x, @root.x)
  }

  if b.is_zero() { return self }

  proof root_vectors.conjugate_clears_last(@value(), a.value(), b.value())
  @times(a, b.neg())
}

// Multiplies by a + b√d.
fn RootTriple.times(self, a: Integer, b: Integer) -> RootTriple {
  claim result.value() == @value().times(a.value(), b.value())

  RootTriple {
    whole: @whole.times(a).add(@root.times(b.mul(@d))),
    root: @whole.times(b).add(@root.times(a)),
    d: @d,
  }
}

// Taking the square factors out of d would mean factoring it, which is far too slow. So factors go
// under the root instead. The triple is proportional to u + v√(n/m) for just one u and n/m in
// lowest terms, and one v whose numbers share no factor. This returns m times that, which is
// mu + v√(nm).
fn RootTriple.rescaled(self) -> RootTriple {
  proved require @value().is_tidy(), @value().has_whole_last(), not @value().is_zero()
  claim @value().reduces_to(result.value())

  (g, u) = @whole.factored()
  if @root.is_zero() {
    proof root_vectors.ordinary_multiple_is_alike(@value(), u.value(), g.value())
    return RootTriple.ordinary(u)
  }

  h = Integer.from_sign_and_magnitude(g.negative, @root.content())
  proof vectors.content_divides(@root.value())
  v = @root.divided(h)

  // The triple is gu + hv√d, so n/m is h²d/g². Reducing (h²d, 0, g²) puts that fraction in lowest
  // terms, since a 0 doesn't change what the other two numbers share.
  fraction = Triple { x: h.mul(h).mul(@d), y: Integer.from_int(0), w: g.mul(g) }.reduced()
  proof root_vectors.rescaling_gives_lowest(
    @value(),
    u.value(),
    v.value(),
    h.value(),
    fraction.value(),
  )
  (n, m) = (fraction.x, fraction.w)
  RootTriple { whole: u.times(m), root: v, d: n.mul(m) }
}

pub proof fn equal_by_value(a: RootTriple, b: RootTriple) {
  claim (a == b) == (a.value() == b.value())

  triples.equal_by_value(a.whole, b.whole)
  triples.equal_by_value(a.root, b.root)
  a.d.equals_by_value(b.d)
}
