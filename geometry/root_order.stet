// Crossings in the order that a walk along their line passes them.

part of projective

// Returns the crossings of the line through two points, in the order that one passes them when
// walking the whole line in the direction from the first to the second. So those behind `from`
// count too. If neither point is at infinity, a parabola's crossing there is at the end toward
// which it opens. Any other crossing at infinity comes last, unless it's `from`.
pub fn Conic.root_crossings_in_order(self, from: Point, toward: Point) -> List<RootPoint>
    fails Degenerate | NoExactAnswer | NoDirection {
  claim (fails Degenerate) == (from == toward)
  claim if fails Degenerate(cause) { cause is :points_coincide([0, 1], named) and named == from }
  claim if fails NoExactAnswer(cause) { cause == :infinitely_many }
  claim if fails NoDirection(cause) { cause.is_true_of(from, toward) }
  claim if from != toward {
    line = join(from, toward)
    (fails NoExactAnswer) == @value().contains(line.value())
      and (fails NoDirection)
        == (@value().is_cut_by(line.value()) and @needs_direction(from, toward))
  }

  claim if succeeds { @has_just_the_crossings(join(from, toward), result) }
  claim if succeeds {
    result.size < 2
      or (result.size == 2
        and result[0] != result[1]
        and @are_in_order(result[0], result[1], from, toward))
  }

  line = join(from, toward)
  crossings = @root_crossings(line)
  [p, q] = crossings else return crossings
  proof crossings_have_an_order(self, line, p, q, from, toward)
  if @comes_first(p, q, from, toward) { [p, q] } else { [q, p] }
}

// The walk passes `first` before `second`. This is what `comes_first` is checked against.
internal spec fn Conic.are_in_order(
  self,
  first: RootPoint,
  second: RootPoint,
  from: Point,
  toward: Point,
) -> Bool {
  (p, q, a, b) = (first.value(), second.value(), from.value(), toward.value())
  (conic, direction) = (@value(), step(a, b))
  if a.is_at_infinity() or b.is_at_infinity() {
    (a.is_at_infinity() and p == plain(a)) or (b.is_at_infinity() and q == plain(b))
  } else if not p.is_at_infinity() and not q.is_at_infinity() {
    is_behind(p, q, direction)
  } else if is_parabola(conic) {
    if p.is_at_infinity() { leaves_at(conic, q, direction) } else { enters_at(conic, p, direction) }
  } else {
    not p.is_at_infinity()
  }
}

// One of the two is at infinity, and none that's there is on this conic.
spec fn Conic.needs_direction(self, from: Point, toward: Point) -> Bool {
  (a, b) = (from.value(), toward.value())
  (a.is_at_infinity() or b.is_at_infinity())
    and not (a.is_at_infinity() and @value().form(a) == 0)
    and not (b.is_at_infinity() and @value().form(b) == 0)
}

spec fn NoDirection.is_true_of(self, from: Point, toward: Point) -> Bool {
  @point.value().is_at_infinity()
    and ((@position == 0 and @point == from) or (@position == 1 and @point == toward))
}

// Returns true if the walk passes the crossing p before the crossing q.
fn Conic.comes_first(self, p: RootPoint, q: RootPoint, from: Point, toward: Point) -> Bool
    fails NoDirection {
  proved require can_be_ordered(self, p, q, from, toward)
  claim fails == not (@are_in_order(p, q, from, toward) or @are_in_order(q, p, from, toward))
  claim if fails cause { cause.is_true_of(from, toward) }
  claim if succeeds {
    if result { @are_in_order(p, q, from, toward) } else { @are_in_order(q, p, from, toward) }
  }

  // Whichever way it goes, a walk from infinity starts there, and a walk toward it ends there.
  (start, end) = (from.to_root(), toward.to_root())
  if from.is_at_infinity() and (p == start or q == start) { return p == start }
  if toward.is_at_infinity() and (p == end or q == end) { return q == end }

  if from.is_at_infinity() { fail NoDirection { position: 0, point: from } }
  if toward.is_at_infinity() { fail NoDirection { position: 1, point: toward } }

  direction = from.triple.step_to(toward.triple)
  if p.is_at_infinity() { return @opens_against(direction) }
  if q.is_at_infinity() { return not @opens_against(direction) }
  p.triple.is_behind(q.triple, direction)
}

// Returns true if this is a parabola, and the direction goes against the way that it opens.
fn Conic.opens_against(self, direction: Triple) -> Bool {
  claim result == (is_parabola(@value()) and dot(@value().center(), direction.value()) < 0)

  @kind() == :parabola and @center().dot(direction).sign() < 0
}
