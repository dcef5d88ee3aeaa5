// Crossings and tangents that may need a square root.

part of projective

// Returns all the real points that a line shares with this conic: two if it cuts it, one if it
// touches it, and none if it misses. It only refuses a line that's part of the conic.
pub fn Conic.root_crossings(self, line: Line) -> List<RootPoint> fails NoExactAnswer {
  points = @crossings(line) catch :irrational { return @irrational_crossings(line) }
  points.map(point => point.to_root())
}

// The line's points are sp + tq, and those on the conic have s : t = -b ± √(b² - ac) : a.
fn Conic.irrational_crossings(self, line: Line) -> List<RootPoint> {
  (p, q) = two_points_on(line)
  (a, b, c) = (@pairing(p, p), @pairing(p, q), @pairing(q, q))
  whole = p.times(b.neg()).add(q.times(a))
  first = RootTriple { whole, root: p, d: b.mul(b).sub(a.mul(c)) }.reduced()
  [RootPoint { triple: first }, RootPoint { triple: first.conjugate() }]
}
