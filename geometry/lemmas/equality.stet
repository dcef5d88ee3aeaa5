// Two figures are equal just if their numbers are. Each lemma has an `about`, so that a proof that
// mentions both values gets it without citing it. Only `join_roots` and `meet_roots` cite theirs,
// since their proofs aren't found otherwise.

part of projective

internal proof fn points_are_their_values(p: Point, q: Point) {
  about p.value(), q.value()
  claim (p == q) == (p.value() == q.value())

  triples.equal_by_value(p.triple, q.triple)
}

internal proof fn lines_are_their_values(l: Line, m: Line) {
  about l.value(), m.value()
  claim (l == m) == (l.value() == m.value())

  triples.equal_by_value(l.triple, m.triple)
}

internal proof fn root_points_are_their_values(p: RootPoint, q: RootPoint) {
  about p.value(), q.value()
  claim (p == q) == (p.value() == q.value())

  root_triples.equal_by_value(p.triple, q.triple)
}

internal proof fn root_lines_are_their_values(l: RootLine, m: RootLine) {
  about l.value(), m.value()
  claim (l == m) == (l.value() == m.value())

  root_triples.equal_by_value(l.triple, m.triple)
}

internal proof fn ratios_are_their_values(r: Ratio, s: Ratio) {
  about r.value(), s.value()
  claim (r == s) == (r.value() == s.value())

  triples.equal_by_value(r.triple, s.triple)
}

internal proof fn maps_are_their_values(f: Perspective, g: Perspective) {
  about f.value(), g.value()
  claim (f == g) == (f.value() == g.value())

  matrices.equal_by_value(f.matrix, g.matrix)
}

internal proof fn conics_are_their_values(c: Conic, d: Conic) {
  about c.value(), d.value()
  claim (c == d) == (c.value() == d.value())

  matrices.equal_by_value(c.matrix, d.matrix)
}
