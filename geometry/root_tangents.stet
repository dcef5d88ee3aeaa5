// Crossings and tangents that may need a square root.

part of projective

// Returns all the real points that a line shares with this conic: two if it cuts it, one if it
// touches it, and none if it misses. It only refuses a line that's part of the conic.
pub fn Conic.root_crossings(self, line: Line) -> List<RootPoint> fails NoExactAnswer {
  points = @crossings(line) catch :irrational { return @irrational_crossings(line) }
  points.map(point => point.to_root())
}

// The line's points are sp + tq, and those on the conic have s : t = -b ± √(b² - ac) : a.
fn Conic.irrational_crossings(self, line: Line) -> List<RootPoint> {
  (p, q) = two_points_on(line)
  (a, b, c) = (@pairing(p, p), @pairing(p, q), @pairing(q, q))
  whole = p.times(b.neg()).add(q.times(a))
  first = RootTriple { whole, root: p, d: b.mul(b).sub(a.mul(c)) }.reduced()
  [RootPoint { triple: first }, RootPoint { triple: first.conjugate() }]
}

// Returns the line that touches this conic at one of its points.
pub fn Conic.root_tangent_at(self, point: RootPoint) -> RootLine fails NoRootTangent {
  if not @has_root(point) { fail :off_conic(point) }
  @root_polar(point) else fail :singular(point)
}

// A tangent, and the point where it touches its conic.
pub data RootTangent { line: RootLine, point: RootPoint }

// Returns all the tangents that pass through a point: two from outside this conic, one from a point
// on it, and none from inside. A degenerate conic's only tangents are its own lines, and its
// singular points are refused.
pub fn Conic.root_tangents_from(self, point: Point) -> List<RootTangent> fails NoTangent {
  if @has(point) {
    return [RootTangent { line: @tangent_at(point).to_root(), point: point.to_root() }]
  }

  if @kind() == :degenerate { return [] }

  ends = @root_crossings(@curve_polar(point)) catch _ { never }
  ends.map(end => RootTangent { line: @root_polar(end) else never, point: end })
}

// At a point on this conic, the polar is the tangent. Returns none at a singular point.
fn Conic.root_polar(self, point: RootPoint) -> RootLine? {
  gradient = point.triple.mapped(@matrix)
  if gradient.is_zero() { none } else { RootLine { triple: gradient.reduced() } }
}
