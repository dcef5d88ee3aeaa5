// How lines touch and cross conics.

part of projective

// Returns the line that touches this conic at one of its points.
pub fn Conic.tangent_at(self, point: Point) -> Line fails NoTangent {
  claim (fails :off_conic(_)) == (@value().form(point.value()) != 0)
  claim (fails :singular(_)) == @value().apply(point.value()).is_zero()
  claim if succeeds { @value().sends(point.value(), result.value()) }

  if not @has(point) { fail :off_conic(point) }
  @polar(point) else fail :singular(point)
}

// Returns the line through the places where a point's tangents touch this conic. A point inside
// has one too, as an ellipse's center has the line at infinity. Returns none only at a singular
// point of a degenerate conic, such as where its two lines cross.
pub fn Conic.polar(self, point: Point) -> Line? {
  claim (result is none) == @value().apply(point.value()).is_zero()
  claim if result is some(line) { @value().sends(point.value(), line.value()) }

  gradient = @matrix.apply(point.triple)
  if gradient.is_zero() { none } else { Line { triple: gradient.reduced() } }
}
