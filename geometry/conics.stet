// Conics, and their equations.

part of projective

// The points where ax² + bxy + cy² + dxw + eyw + fw² = 0. It's kept as the symmetric matrix M for
// which p · Mp is a multiple of that sum.
pub type Conic { matrix: Matrix }
  claim @matrix.value().is_symmetric() and not @matrix.value().is_zero()
  claim @matrix.value().is_lowest()

Conic is Equal

// The first three depend on where infinity is, so a perspective can turn one into another.
pub type ConicKind =
  | ellipse
  | parabola
  | hyperbola
  | degenerate  // Two lines, one line or one point.
  | empty       // No points at all, as with x² + y² + 1 = 0.

// Prints the equation for finite points, as in "x^2 + 4y^2 - 25 = 0".
Conic is Shown {
  fn text(self) -> Text {
    powers = ["x^2", "xy", "y^2", "x", "y", ""]
    var text = ""
    for at, coefficient in @coefficients() {
      if coefficient.is_zero() { continue }
      if not text.is_empty() {
        text.add(if coefficient.negative { " - " } else { " + " })
      }

      if coefficient.magnitude.to_u64() != 1 or powers[at] == "" {
        text.add("{coefficient.magnitude}")
      }

      text.add(powers[at])
    }

    text + " = 0"
  }
}

// A conic's matrix, for use in claims.
internal spec fn Conic.value(self) -> Rows { @matrix.value() }

// Returns the one conic through five points. If three of them line up, it's a pair of lines. If
// four do, or if two coincide, many conics pass through them, and the call is refused.
pub fn Conic.through(points: [Point; 5]) -> Conic fails Degenerate {
  claim if succeeds { are_spread(points, 3) }
  claim if succeeds {
    every point in points { result.value().form(point.value()) == 0 }
  }

  claim if fails cause { cause.is_true_of(points, 3) }

  check_spread(points, 3)
  proof five_points_have_a_conic(points)

  // Each of two pairs of lines has the first four points, and so does any mix of the pairs. These
  // weights make them cancel at the fifth.
  (a, b, c, d) = (points[0].triple, points[1].triple, points[2].triple, points[3].triple)
  e = points[4].triple
  (ab, cd, ac, bd) = (a.cross(b), c.cross(d), a.cross(c), b.cross(d))
  first = Matrix.line_pair(ab.times(ac.dot(e)), cd.times(bd.dot(e)))
  second = Matrix.line_pair(ac.times(ab.dot(e).neg()), bd.times(cd.dot(e)))
  conic = conic_of(first.add(second))
  proof rows.through_has_all(a.value(), b.value(), c.value(), d.value(), e.value(), conic.value())
  conic
}

// Takes [a, b, c, d, e, f], and returns the conic ax² + bxy + cy² + dx + ey + f = 0.
pub fn Conic.new(coefficients: [Int; 6]) -> Conic fails AllZero {
  claim fails == equation_of_ints(coefficients).is_zero()
  claim if succeeds {
    equation_of_ints(coefficients).matrix().reduces_to(result.value())
  }

  k = coefficients.map(n => Integer.from_int(n))
  Conic.from_big([k[0], k[1], k[2], k[3], k[4], k[5]])
}

// The same as `new`, for numbers of any size.
pub fn Conic.from_big(coefficients: [Integer; 6]) -> Conic fails AllZero {
  claim fails == equation_of(coefficients).is_zero()
  claim if succeeds {
    equation_of(coefficients).matrix().reduces_to(result.value())
  }

  [a, b, c, d, e, f] = coefficients
  doubled = Matrix {
    x: Triple { x: a.mul_int(2), y: b, w: d },
    y: Triple { x: b, y: c.mul_int(2), w: e },
    w: Triple { x: d, y: e, w: f.mul_int(2) },
  }

  if doubled.is_zero() { fail AllZero {} }
  conic_of(doubled)
}

// Returns [a, b, c, d, e, f] as `new` takes them. They share no factor, and the first that isn't 0
// is positive.
pub fn Conic.coefficients(self) -> [Integer; 6] {
  claim equation_of(result).matrix().reduces_to(@value())
  claim equation_of(result).is_lowest()

  Matrix { x, y, w } = @matrix
  var terms = [x.x, x.y.mul_int(2), y.y, x.w.mul_int(2), y.w.mul_int(2), w.w]

  // The matrix is in lowest terms, so only the doubling can have made a common factor.
  halvings: Size = if terms.any(term => term.magnitude.is_odd()) { 0 } else { 1 }
  first = terms.first_where(term => not term.is_zero()) else never
  sign = first.sign()
  spec whole = terms
  spec factor = equations.common_factor(@value())
  prove equation_of(whole) == equations.terms_of(@value())
  prove first.value() == equation_of(whole).first()
  prove factor == halvings + 1, factor == big.power(2, halvings)
  prove every term in whole { term.value() % factor == 0 }
  for at, edit term in terms {
    invariant every i in 0..at { terms[i].value() * factor == whole[i].value() * sign }
    invariant every i in at..6 { terms[i] == whole[i] }

    term = term.mul_int(sign).shr(halvings)
  }

  proof equations.terms_reduce(@value(), sign, equation_of(terms))
  terms
}

// Returns true if the point is exactly on this conic.
pub fn Conic.has(self, point: Point) -> Bool {
  claim result == (@value().form(point.value()) == 0)

  point.triple.dot(@matrix.apply(point.triple)).is_zero()
}

pub fn Conic.kind(self) -> ConicKind {
  claim (result == :degenerate) == (@value().determinant() == 0)
  claim (result == :parabola) == is_parabola(@value())

  // No conic fits two of these, so they settle the answer.
  claim match result {
    :hyperbola => @value().is_cut_by(line_at_infinity())
    :parabola => @value().is_touched_by(line_at_infinity())
    :ellipse => @value().is_missed_by(line_at_infinity()) and not @value().is_empty()
    :empty => @value().is_empty()
    :degenerate => true
  }

  determinant = @matrix.determinant()
  if determinant.is_zero() { return :degenerate }

  proof spans.signs_give_kind(@value())

  // This sign says whether the conic crosses the line at infinity, touches it or misses it.
  match @center().w.sign() {
    -1 => :hyperbola
    0 => :parabola
    else => if determinant.negative == @matrix.x.x.negative { :empty } else { :ellipse }
  }
}

// A parabola's center is at infinity, and this points the way that it opens.
fn Conic.center(self) -> Triple {
  claim result.value() == @value().center()

  @matrix.x.cross(@matrix.y)
}

// Returns the conic that has the images of this conic's points.
pub fn Perspective.map_conic(self, conic: Conic) -> Conic {
  claim @value().sends_conic(conic.value(), result.value())

  back = @matrix.cofactors().transposed()
  proof rows.cofactors_are_invertible(@value())
  proof rows.transpose_keeps_determinant(@value().cofactors())
  proof rows.pullback_is_a_conic(conic.value(), back.value())
  conic_of(conic.matrix.mul(back).transposed().mul(back))
}

fn conic_of(matrix: Matrix) -> Conic {
  proved require matrix.value().is_symmetric(), not matrix.value().is_zero()
  claim matrix.value().reduces_to(result.value())

  lowest = matrix.reduced()
  proof rows.reduced_is_a_conic(matrix.value(), lowest.value())
  Conic { matrix: lowest }
}
