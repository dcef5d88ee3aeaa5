// Crossings in the order that a walk along their line passes them.

part of projective

// Returns the crossings of the line through two points, in the order that one passes them when
// walking the whole line in the direction from the first to the second. So those behind `from`
// count too. A crossing at infinity comes last, unless it's `from`.
pub fn Conic.root_crossings_in_order(self, from: Point, toward: Point) -> List<RootPoint>
    fails Degenerate | NoExactAnswer | NoDirection {
  crossings = @root_crossings(join(from, toward))
  [p, q] = crossings else return crossings
  if comes_first(p, q, from, toward) { [p, q] } else { [q, p] }
}

// Returns true if the walk passes the crossing p before the crossing q.
fn comes_first(p: RootPoint, q: RootPoint, from: Point, toward: Point) -> Bool fails NoDirection {
  // Whichever way it goes, a walk from infinity starts there, and a walk toward it ends there.
  if from.is_at_infinity() and [p, q].has(from.to_root()) { return p == from.to_root() }
  if toward.is_at_infinity() and [p, q].has(toward.to_root()) { return q == toward.to_root() }

  if from.is_at_infinity() { fail NoDirection { position: 0, point: from } }
  if toward.is_at_infinity() { fail NoDirection { position: 1, point: toward } }

  if p.is_at_infinity() or q.is_at_infinity() { return q.is_at_infinity() }
  p.triple.is_behind(q.triple, from.triple.step_to(toward.triple))
}
