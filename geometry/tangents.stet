// Tangents and polars.

part of projective

// Returns the line that touches this conic at one of its points.
pub fn Conic.tangent_at(self, point: Point) -> Line fails NoTangent {
  claim (fails :off_conic(_)) == (@value().form(point.value()) != 0)
  claim (fails :singular(_)) == @value().apply(point.value()).is_zero()
  claim if fails :singular(_) { @value().determinant() == 0 }
  claim if fails :off_conic(named) | :singular(named) { named == point }
  claim if succeeds { @value().has_tangent(result.value(), point.value()) }

  if not @has(point) { fail :off_conic(point) }
  proof if @value().determinant() != 0 { rows.image_is_not_zero(@value(), point.value()) }
  @polar(point) else fail :singular(point)
}

// Returns the line through the places where a point's tangents touch this conic. A point inside
// has one too, as an ellipse's center has the line at infinity. Returns none only at a singular
// point of a degenerate conic, such as where its two lines cross.
pub fn Conic.polar(self, point: Point) -> Line? {
  claim (result is none) == @value().apply(point.value()).is_zero()
  claim if result is some(line) { @value().sends(point.value(), line.value()) }

  gradient = @matrix.apply(point.triple)
  if gradient.is_zero() { none } else { Line { triple: gradient.reduced() } }
}

// Returns the tangents that pass through a point: two from outside this conic, one from a point on
// it, and none from inside. A degenerate conic's only tangents are its own lines, and its singular
// points are refused.
pub fn Conic.tangents_from(self, point: Point) -> List<Line> fails NoTangent | NoExactAnswer {
  spec conic = @value()

  claim if succeeds {
    result.size < 2 or (result.size == 2 and result[0] != result[1])
  }

  claim if succeeds {
    every line: Line { result.has(line) == @has_tangent_through(line, point) }
  }

  claim (fails NoTangent) == conic.apply(point.value()).is_zero()
  claim if fails NoTangent(cause) {
    cause is :singular(named) and named == point and conic.determinant() == 0
  }

  claim conic.has_outside(point.value()) == (fails NoExactAnswer or (succeeds and result.size == 2))
  claim if fails NoExactAnswer(cause) {
    cause == :irrational and every line: Line { not @has_tangent_through(line, point) }
  }

  if @has(point) {
    tangent = @tangent_at(point)
    proof own_tangent_is_alone(self, point, tangent)
    return [tangent]
  }

  if @kind() == :degenerate {
    proof no_tangent_leaves(self, point)
    return []
  }

  chord = @curve_polar(point)
  proof tangents_touch_on_polar(self, point, chord)
  ends = @crossings(chord)
  tangents = ends.map(end => @curve_polar(end))
  proof ends_give_the_tangents(self, point, chord, ends, tangents)
  tangents
}

spec fn Conic.has_tangent_through(self, line: Line, point: Point) -> Bool {
  opaque
  dot(line.value(), point.value()) == 0
    and any touching: Point { @value().has_tangent(line.value(), touching.value()) }
}

// If a conic isn't degenerate, every point has a polar. At a point on it, that's the tangent.
fn Conic.curve_polar(self, point: Point) -> Line {
  proved require @value().determinant() != 0
  claim @value().sends(point.value(), result.value())

  proof rows.image_is_not_zero(@value(), point.value())
  @polar(point) else never
}
