// Crossings in the order that a walk along their line passes them.

part of projective

// Returns the crossings of the line through two points, in the order that one passes them when
// walking the whole line in the direction from the first to the second. So those behind `from`
// count too. If neither point is at infinity, a parabola's crossing there is at the end toward
// which it opens. Any other crossing at infinity comes last, unless it's `from`.
pub fn Conic.root_crossings_in_order(self, from: Point, toward: Point) -> List<RootPoint>
    fails Degenerate | NoExactAnswer | NoDirection {
  claim (fails Degenerate) == (from == toward)
  claim if fails Degenerate(cause) { cause is :points_coincide([0, 1], named) and named == from }
  claim if fails NoExactAnswer(cause) { cause == :infinitely_many }
  claim if fails NoDirection(cause) { cause.is_true_of(from, toward) }
  claim if from != toward {
    line = join(from, toward)
    (fails NoExactAnswer) == @value().contains(line.value())
      and (fails NoDirection)
        == (@value().is_cut_by(line.value()) and @needs_direction(from, toward))
  }

  claim if succeeds { @has_just_the_crossings(join(from, toward), result) }
  claim if succeeds {
    result.size < 2
      or (result.size == 2
        and result[0] != result[1]
        and @are_in_order(result[0], result[1], from, toward))
  }

  line = join(from, toward)
  crossings = @root_crossings(line)
  [p, q] = crossings else return crossings
  if @comes_first(p, q, from, toward, line) { [p, q] } else { [q, p] }
}

// The walk passes `first` before `second`. This is what `comes_first` is checked against.
internal spec fn Conic.are_in_order(
  self,
  first: RootPoint,
  second: RootPoint,
  from: Point,
  toward: Point,
) -> Bool {
  (p, q, a, b) = (first.value(), second.value(), from.value(), toward.value())
  (conic, direction) = (@value(), step(a, b))
  if a.is_at_infinity() or b.is_at_infinity() {
    (a.is_at_infinity() and p == ordinary(a)) or (b.is_at_infinity() and q == ordinary(b))
  } else if not p.is_at_infinity() and not q.is_at_infinity() {
    is_behind(p, q, direction)
  } else if is_parabola(conic) {
    if p.is_at_infinity() { leaves_at(conic, q, direction) } else { enters_at(conic, p, direction) }
  } else {
    not p.is_at_infinity()
  }
}

// One of the two is at infinity, and none that's there is on this conic.
spec fn Conic.needs_direction(self, from: Point, toward: Point) -> Bool {
  (a, b) = (from.value(), toward.value())
  (a.is_at_infinity() or b.is_at_infinity())
    and not (a.is_at_infinity() and @value().form(a) == 0)
    and not (b.is_at_infinity() and @value().form(b) == 0)
}

spec fn NoDirection.is_true_of(self, from: Point, toward: Point) -> Bool {
  @point.value().is_at_infinity()
    and ((@position == 0 and @point == from) or (@position == 1 and @point == toward))
}

// Returns true if the walk passes p before q, where those are the two crossings of its line.
fn Conic.comes_first(
  self,
  p: RootPoint,
  q: RootPoint,
  from: Point,
  toward: Point,
  line: Line,
) -> Bool fails NoDirection {
  spec l = line.value()

  proved require from != toward, dot(l, from.value()) == 0, dot(l, toward.value()) == 0
  proved require p != q, not @value().contains(l), @has_just_the_crossings(line, [p, q])
  claim fails == @needs_direction(from, toward)
  claim if fails {
    not (@are_in_order(p, q, from, toward) or @are_in_order(q, p, from, toward))
  }

  claim if fails cause { cause.is_true_of(from, toward) }
  claim if succeeds {
    if result { @are_in_order(p, q, from, toward) } else { @are_in_order(q, p, from, toward) }
  }

  // This gives that both are on the line and the conic.
  prove [p, q].has(p), [p, q].has(q)

  // Whichever way it goes, a walk from infinity starts there, and a walk toward it ends there.
  proof is_one_of_two_if_on_conic(self, line, p, q, from)
  proof is_one_of_two_if_on_conic(self, line, p, q, toward)
  (start, end) = (from.to_root(), toward.to_root())
  if from.is_at_infinity() and (p == start or q == start) { return p == start }
  if toward.is_at_infinity() and (p == end or q == end) { return q == end }

  if from.is_at_infinity() { fail NoDirection { position: 0, point: from } }
  if toward.is_at_infinity() { fail NoDirection { position: 1, point: toward } }

  direction = from.triple.step_to(toward.triple)
  proof root_order.step_is_along_the_line(l, from.value(), toward.value())
  if not p.is_at_infinity() and not q.is_at_infinity() {
    proof root_order.one_crossing_is_behind(@value(), l, p.value(), q.value(), direction.value())
    return p.triple.is_behind(q.triple, direction)
  }

  // The line has just one point at infinity, so the other crossing is finite.
  spec far = if p.is_at_infinity() { p.value() } else { q.value() }
  spec near = if p.is_at_infinity() { q.value() } else { p.value() }
  proof if near.is_at_infinity() { root_order.one_point_is_at_infinity(l, near, far) }
  prove not near.is_at_infinity(), far.is_at_infinity()
  proof if is_parabola(@value()) {
    parabolas.walk_along_the_axis(@value(), l, near, far, direction.value())
  }

  if p.is_at_infinity() { return @infinity_comes_first(direction) }
  not @infinity_comes_first(direction)
}

// A crossing at infinity is at both ends of its line, so this says which end it counts as. Returns
// true if that's the start of a walk in this direction.
fn Conic.infinity_comes_first(self, direction: Triple) -> Bool {
  claim result == (is_parabola(@value()) and dot(@value().center(), direction.value()) < 0)

  match @kind() {
    // It's at the end toward which the parabola opens, so it's first if one walks the other way.
    :parabola => @center().dot(direction).sign() < 0
    // It's last, whichever way one walks.
    :hyperbola | :degenerate => false
    // These have no point at infinity.
    :ellipse | :empty => false
  }
}
