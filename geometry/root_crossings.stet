// Crossings that may need a square root.

part of projective

// Returns all the real points that a line shares with this conic: two if it cuts it, one if it
// touches it, and none if it misses. It only refuses a line that's part of the conic.
pub fn Conic.root_crossings(self, line: Line) -> List<RootPoint> fails NoExactAnswer {
  spec conic = @value()

  claim if conic.contains(line.value()) { fails :infinitely_many } else { succeeds }
  claim if fails { conic.determinant() == 0 }
  claim conic.is_cut_by(line.value()) == (succeeds and result.size == 2)
  claim if succeeds {
    result.size < 2 or (result.size == 2 and result[0] != result[1])
  }

  claim if succeeds { @has_just_the_crossings(line, result) }

  points = @crossings(line) catch :irrational { return @irrational_crossings(line) }
  converted = points.map(point => point.to_root())
  proof ordinary_crossings_are_all(self, line, points, converted)
  converted
}

spec fn Conic.has_just_the_crossings(self, line: Line, points: [RootPoint]) -> Bool {
  every point: RootPoint {
    points.has(point) == point.value().crosses(@value(), line.value())
  }
}

// The line's points are sp + tq, and those on the conic have s : t = -b ± √(b² - ac) : a.
fn Conic.irrational_crossings(self, line: Line) -> List<RootPoint> {
  spec conic = @value()

  proved require conic.is_cut_by(line.value()), not conic.contains(line.value())
  proved require every point: Vector { not conic.meets(line.value(), point) }
  claim result.size == 2 and result[0] != result[1], @has_just_the_crossings(line, result)

  (p, q) = two_points_on(line)
  spec span = Span { p: p.value(), q: q.value() }
  (a, b, c) = (@pairing(p, p), @pairing(p, q), @pairing(q, q))
  whole = p.times(b.neg()).add(q.times(a))
  found = RootTriple { whole, root: p, d: b.mul(b).sub(a.mul(c)) }
  prove found.value() == root_vectors.quadratic_formula(span, conic)
  proof root_vectors.formula_gives_a_crossing(span, conic, line.value())
  first = RootPoint { triple: found.reduced() }
  proof root_vectors.conjugate_is_lowest(first.value())
  second = RootPoint { triple: first.triple.conjugate() }
  proof conjugates_are_all(self, line, first, second)
  [first, second]
}
