// Crossings and tangents that may need a square root.

part of projective

// Returns all the real points that a line shares with this conic: two if it cuts it, one if it
// touches it, and none if it misses. It only refuses a line that's part of the conic.
pub fn Conic.root_crossings(self, line: Line) -> List<RootPoint> fails NoExactAnswer {
  spec conic = @value()

  claim if conic.contains(line.value()) { fails :infinitely_many } else { succeeds }
  claim if fails { conic.determinant() == 0 }
  claim conic.is_cut_by(line.value()) == (succeeds and result.size == 2)
  claim if succeeds {
    result.size < 2 or (result.size == 2 and result[0] != result[1])
  }

  claim if succeeds { @has_just_the_crossings(line, result) }

  points = @crossings(line) catch :irrational { return @irrational_crossings(line) }
  converted = points.map(point => point.to_root())
  proof ordinary_crossings_are_all(self, line, points, converted)
  converted
}

spec fn Conic.has_just_the_crossings(self, line: Line, points: [RootPoint]) -> Bool {
  every point: RootPoint {
    points.has(point) == point.value().crosses(@value(), line.value())
  }
}

// The line's points are sp + tq, and those on the conic have s : t = -b ± √(b² - ac) : a.
fn Conic.irrational_crossings(self, line: Line) -> List<RootPoint> {
  spec conic = @value()

  proved require conic.is_cut_by(line.value()), not conic.contains(line.value())
  proved require every point: Vector { not conic.meets(line.value(), point) }
  claim result.size == 2 and result[0] != result[1], @has_just_the_crossings(line, result)

  (p, q) = two_points_on(line)
  spec span = Span { p: p.value(), q: q.value() }
  (a, b, c) = (@pairing(p, p), @pairing(p, q), @pairing(q, q))
  whole = p.times(b.neg()).add(q.times(a))
  found = RootTriple { whole, root: p, d: b.mul(b).sub(a.mul(c)) }
  prove found.value() == root_crossings.formula(span, conic)
  proof root_crossings.formula_gives_a_crossing(span, conic, line.value())
  first = RootPoint { triple: found.reduced() }
  proof root_crossings.alike_cross_alike(conic, line.value(), found.value(), first.value())
  proof root_crossings.conjugate_is_lowest(first.value())
  second = RootPoint { triple: first.triple.conjugate() }
  proof conjugates_are_all(self, line, first, second)
  [first, second]
}

// Returns the line that touches this conic at one of its points.
pub fn Conic.root_tangent_at(self, point: RootPoint) -> RootLine fails NoRootTangent {
  if not @has_root(point) { fail :off_conic(point) }
  @root_polar(point) else fail :singular(point)
}

// A tangent, and the point where it touches its conic.
pub data RootTangent { line: RootLine, point: RootPoint }

// Returns all the tangents that pass through a point: two from outside this conic, one from a point
// on it, and none from inside. A degenerate conic's only tangents are its own lines, and its
// singular points are refused.
pub fn Conic.root_tangents_from(self, point: Point) -> List<RootTangent> fails NoTangent {
  if @has(point) {
    return [RootTangent { line: @tangent_at(point).to_root(), point: point.to_root() }]
  }

  if @kind() == :degenerate { return [] }

  ends = @root_crossings(@curve_polar(point)) catch _ { never }
  ends.map(end => RootTangent { line: @root_polar(end) else never, point: end })
}

// At a point on this conic, the polar is the tangent. Returns none at a singular point.
fn Conic.root_polar(self, point: RootPoint) -> RootLine? {
  gradient = point.triple.mapped(@matrix)
  if gradient.is_zero() { none } else { RootLine { triple: gradient.reduced() } }
}
