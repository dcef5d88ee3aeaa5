// Cross-ratios, which no perspective changes.

part of projective

// An exact fraction, which may be infinite. It's kept as the point at that distance along the x
// axis, which puts it in lowest terms.
pub type Ratio { triple: Triple }
  claim @triple.value().is_lowest() and @triple.y.value() == 0

Ratio is Equal

// Prints as "-1", "4/3" or "infinity".
Ratio is Shown {
  fn text(self) -> Text {
    match @triple.w.to_int() {
      some(0) => "infinity"
      some(1) => "{@triple.x}"
      else => "{@triple.x}/{@triple.w}"
    }
  }
}

// A ratio as (numerator, 0, denominator), for use in claims.
internal spec fn Ratio.value(self) -> Vector { @triple.value() }

// Any number but 0, over 0, is the one infinite ratio.
pub fn Ratio.new(numerator: Int, denominator: Int) -> Ratio fails AllZero {
  claim fails == (numerator == 0 and denominator == 0)
  claim if succeeds {
    Vector { x: numerator, y: 0, w: denominator }.reduces_to(result.value())
  }

  Ratio.from_big(Integer.from_int(numerator), Integer.from_int(denominator))
}

// The same as `new`, for numbers of any size.
pub fn Ratio.from_big(numerator: Integer, denominator: Integer) -> Ratio fails AllZero {
  spec terms = Vector { x: numerator.value(), y: 0, w: denominator.value() }

  claim fails == terms.is_zero()
  claim if succeeds { terms.reduces_to(result.value()) }

  Ratio { triple: lowest_terms(Triple { x: numerator, y: Integer.from_int(0), w: denominator }) }
}

// Returns the numerator in lowest terms, which has the ratio's sign. Infinity is 1/0.
pub fn Ratio.numerator(self) -> Integer {
  claim result.value() == @value().x

  @triple.x
}

// Returns the denominator in lowest terms, which is never negative.
pub fn Ratio.denominator(self) -> Integer {
  claim result.value() == @value().w

  @triple.w
}

// Returns the nearest float, or none if the ratio is infinite or too large for an F64.
pub fn Ratio.to_float(self) -> F64? { @triple.x.divide_to_float(@triple.w) }

// Takes four points A, B, C and D on one line, and returns (AC × BD) / (BC × AD), where those are
// signed distances. Any of them may be at infinity. If two coincide, the ratio is 0, 1 or infinite.
pub fn cross_ratio(points: [Point; 4]) -> Ratio fails Degenerate | NotCollinear {
  spec four = four_points(points)

  claim succeeds == (four.is_in_line() and not four.has_three_equal())
  claim if succeeds { four.has_ratio(result.value()) }
  claim if fails Degenerate(cause) {
    cause is :points_coincide(named, shared)
      and named.size > 2
      and are_copies(named, shared, points)
  }

  claim if fails NotCollinear { positions } {
    four.has_triangle(positions) and not four.has_three_equal()
  }

  proof three_equal_by_count(points, four)
  for point in points {
    positions = positions_of(point, points)
    if positions.size > 2 { fail Degenerate.points_coincide(positions, point) }
  }

  ratio_of(points[0].triple, points[1].triple, points[2].triple, points[3].triple)
}

// Takes four lines through one point, or four parallels, and returns the cross-ratio of the points
// where they cross any line that misses that point.
pub fn cross_ratio_of_lines(lines: [Line; 4]) -> Ratio fails Degenerate | NotConcurrent {
  spec four = four_lines(lines)

  claim succeeds == (four.is_in_line() and not four.has_three_equal())
  claim if succeeds { four.has_ratio(result.value()) }
  claim if fails Degenerate(cause) {
    cause is :lines_coincide(named, shared) and named.size > 2 and are_copies(named, shared, lines)
  }

  claim if fails NotConcurrent { positions } {
    four.has_triangle(positions) and not four.has_three_equal()
  }

  proof three_equal_by_count(lines, four)
  for line in lines {
    positions = positions_of(line, lines)
    if positions.size > 2 { fail Degenerate.lines_coincide(positions, line) }
  }

  ratio_of(lines[0].triple, lines[1].triple, lines[2].triple, lines[3].triple) catch e {
    fail NotConcurrent { positions: e.positions }
  }
}

// The cross-ratio of four points or four lines, of which no three are equal.
fn ratio_of(a: Triple, b: Triple, c: Triple, d: Triple) -> Ratio fails NotCollinear {
  spec four = Four { a: a.value(), b: b.value(), c: c.value(), d: d.value() }

  proved require four.a.is_lowest(), four.b.is_lowest(), four.c.is_lowest(), four.d.is_lowest()
  proved require not four.has_three_equal()
  claim succeeds == four.is_in_line()
  claim if succeeds { four.has_ratio(result.value()) }
  claim if fails NotCollinear { positions } { four.has_triangle(positions) }

  (second, carrier) = if a != b { (Size(1), common(a, b)) } else { (Size(2), common(a, c)) }
  proof triples.equal_by_value(a, b)
  spec other = if a != b { four.b } else { four.c }
  proof vectors.dot_ignores_scale(carrier.value(), cross(four.a, other).scale(), four.c)
  proof vectors.dot_ignores_scale(carrier.value(), cross(four.a, other).scale(), four.d)
  if not carrier.dot(c).is_zero() { fail NotCollinear { positions: [0, second, 2] } }
  if not carrier.dot(d).is_zero() { fail NotCollinear { positions: [0, second, 3] } }

  // Each cross product is a multiple of the carrier, and the multiples act as signed distances.
  numerator = a.cross(c).dot(b.cross(d))
  denominator = b.cross(c).dot(a.cross(d))
  proof ratios.shared_line_gives_terms(four, carrier.value())
  ratio = Ratio.from_big(numerator, denominator) catch _ { never }
  proof ratios.terms_give_ratio(four, carrier.value(), ratio.value())
  ratio
}

internal spec fn four_points(points: [Point; 4]) -> Four {
  Four { a: points[0].value(), b: points[1].value(), c: points[2].value(), d: points[3].value() }
}

internal spec fn four_lines(lines: [Line; 4]) -> Four {
  Four { a: lines[0].value(), b: lines[1].value(), c: lines[2].value(), d: lines[3].value() }
}
