// Tangents that may need a square root.

part of projective

// Returns the line that touches this conic at one of its points.
pub fn Conic.root_tangent_at(self, point: RootPoint) -> RootLine fails NoRootTangent {
  spec conic = @value()

  claim (fails :off_conic(_)) == not point.value().is_on(conic)
  claim (fails :singular(_)) == point.value().mapped(conic).is_zero()
  claim if fails :singular(_) { conic.determinant() == 0 }
  claim if fails :off_conic(named) | :singular(named) { named == point }
  claim if succeeds { result.value().is_tangent_to(conic, point.value()) }
  claim if succeeds { are_incident(result.value(), point.value()) }

  proof if point.value().mapped(conic).is_zero() {
    root_vectors.singular_is_on_conic(conic, point.value())
  }

  if not @has_root(point) { fail :off_conic(point) }

  proof if conic.determinant() != 0 { root_vectors.image_is_not_zero(conic, point.value()) }
  gradient = point.triple.mapped(@matrix)
  if gradient.is_zero() { fail :singular(point) }

  tangent = RootLine { triple: gradient.reduced() }
  proof root_vectors.tangent_has_its_point(conic, tangent.value(), point.value())
  tangent
}

// A tangent, and the point where it touches its conic.
pub data RootTangent { line: RootLine, point: RootPoint }

// Returns all the tangents that pass through a point: two from outside this conic, one from a point
// on it, and none from inside. A degenerate conic's only tangents are its own lines, and its
// singular points are refused.
pub fn Conic.root_tangents_from(self, point: Point) -> List<RootTangent> fails NoTangent {
  spec conic = @value()

  claim fails == conic.apply(point.value()).is_zero()
  claim if fails cause {
    cause is :singular(named) and named == point and conic.determinant() == 0
  }

  claim conic.has_outside(point.value()) == (succeeds and result.size == 2)
  claim if succeeds {
    result.size < 2 or (result.size == 2 and result[0].line != result[1].line)
  }

  claim if succeeds {
    every tangent in result { tangent.is_true_of(self, point) }
  }

  claim if succeeds { @has_no_other_tangent(point, result) }

  if @has(point) {
    own = @tangent_at(point)
    tangent = RootTangent { line: own.to_root(), point: point.to_root() }
    proof own_root_tangent_is_alone(self, point, own, tangent)
    return [tangent]
  }

  if @kind() == :degenerate {
    proof no_root_tangent_leaves(self, point)
    return []
  }

  chord = @curve_polar(point)
  proof tangents_touch_on_polar(self, point, chord)
  ends = @root_crossings(chord) catch _ { never }
  tangents = ends.map(end => @curve_tangent(end))
  proof ends_give_the_root_tangents(self, point, chord, ends, tangents)
  tangents
}

// It touches the conic where it says, and passes through both that point and `from`.
spec fn RootTangent.is_true_of(self, conic: Conic, from: Point) -> Bool {
  @line.value().is_tangent_to(conic.value(), @point.value())
    and are_incident(@line.value(), @point.value())
    and are_incident(@line.value(), ordinary(from.value()))
}

spec fn Conic.has_no_other_tangent(self, from: Point, found: [RootTangent]) -> Bool {
  opaque
  every tangent: RootTangent {
    if tangent.is_true_of(self, from) {
      any each in found { each.line == tangent.line }
    }
  }
}

// If a conic isn't degenerate, it has a tangent at each of its points.
fn Conic.curve_tangent(self, point: RootPoint) -> RootTangent {
  proved require @value().determinant() != 0, point.value().is_on(@value())
  claim result.point == point, result.line.value().is_tangent_to(@value(), point.value())

  RootTangent { line: @root_tangent_at(point) catch _ { never }, point }
}
