// The laws that take several calls to state. Each function makes the calls, and claims how their
// answers compare. This file is only here for its proofs, and the package's users can't import it.

import big { Integer }
import ./projective {
  Conic, Line, NoExactAnswer, Perspective, Point, RootLine, RootPoint, cross_ratio,
  cross_ratio_of_lines, four_lines, four_points, join, meet,
}
import ./algebra/equations { equation_of }
import ./algebra/matrices { rows_of }
import ./algebra/parabolas { enters_at, leaves_at }
import ./algebra/ratios
import ./algebra/root_order
import ./algebra/root_triples { root_vector_of }
import ./algebra/root_vectors { RootVector }
import ./algebra/rows
import ./algebra/triples { vector_of }
import ./algebra/vectors { are_proportional, step }

// ---- Equality ----

pub fn points_are_equal(a: [Integer; 3], b: [Integer; 3]) -> Bool {
  claim if succeeds { result == are_proportional(vector_of(a), vector_of(b)) }

  (p, q) = (Point.from_big(a), Point.from_big(b))
  proof vectors.reduce_alike(vector_of(a), p.value(), vector_of(b), q.value())
  p == q
}

pub fn lines_are_equal(a: [Integer; 3], b: [Integer; 3]) -> Bool {
  claim if succeeds { result == are_proportional(vector_of(a), vector_of(b)) }

  (l, m) = (Line.from_big(a), Line.from_big(b))
  proof vectors.reduce_alike(vector_of(a), l.value(), vector_of(b), m.value())
  l == m
}

// The numbers whole + root × √d, as a caller gives them.
pub data RootNumbers { whole: [Integer; 3], root: [Integer; 3], d: Integer }

spec fn RootNumbers.value(self) -> RootVector { root_vector_of(@whole, @root, @d).tidied() }

pub fn root_points_are_equal(a: RootNumbers, b: RootNumbers) -> Bool {
  claim if succeeds {
    result == root_vectors.are_proportional(a.value(), b.value())
  }

  (p, q) = (RootPoint.from_big(a.whole, a.root, a.d), RootPoint.from_big(b.whole, b.root, b.d))
  proof root_vectors.reduce_alike(a.value(), p.value(), b.value(), q.value())
  p == q
}

pub fn root_lines_are_equal(a: RootNumbers, b: RootNumbers) -> Bool {
  claim if succeeds {
    result == root_vectors.are_proportional(a.value(), b.value())
  }

  (l, m) = (RootLine.from_big(a.whole, a.root, a.d), RootLine.from_big(b.whole, b.root, b.d))
  proof root_vectors.reduce_alike(a.value(), l.value(), b.value(), m.value())
  l == m
}

pub fn maps_are_equal(a: [[Integer; 3]; 3], b: [[Integer; 3]; 3]) -> Bool {
  claim if succeeds { result == rows_of(a).is_proportional_to(rows_of(b)) }

  (f, g) = (Perspective.from_big(a), Perspective.from_big(b))
  proof rows.reduce_alike(rows_of(a), f.value(), rows_of(b), g.value())
  f == g
}

pub fn conics_are_equal(a: [Integer; 6], b: [Integer; 6]) -> Bool {
  claim if succeeds { result == equation_of(a).is_proportional_to(equation_of(b)) }

  (c, d) = (Conic.from_big(a), Conic.from_big(b))
  proof rows.reduce_alike(equation_of(a).matrix(), c.value(), equation_of(b).matrix(), d.value())
  proof equations.matrices_are_as_proportional(equation_of(a), equation_of(b))
  c == d
}

// ---- Round trips ----

pub fn coordinates_give_the_root_point_back(point: RootPoint) -> Bool {
  claim succeeds and result

  (whole, root, d) = point.coordinates()
  again = RootPoint.from_big(whole, root, d)
  proof root_vectors.lowest_stays(point.value(), again.value())
  again == point
}

pub fn coefficients_give_the_root_line_back(line: RootLine) -> Bool {
  claim succeeds and result

  (whole, root, d) = line.coefficients()
  again = RootLine.from_big(whole, root, d)
  proof root_vectors.lowest_stays(line.value(), again.value())
  again == line
}

pub fn rows_give_the_map_back(map: Perspective) -> Bool {
  claim succeeds and result

  again = Perspective.from_big(map.rows())
  proof rows.lowest_is_unique(map.value(), 1, again.value(), map.value().scale())
  again == map
}

pub fn coefficients_give_the_conic_back(conic: Conic) -> Bool {
  claim succeeds and result

  coefficients = conic.coefficients()
  again = Conic.from_big(coefficients)
  spec scale = equation_of(coefficients).matrix().scale()
  proof rows.lowest_is_unique(conic.value(), scale, again.value(), scale)
  again == conic
}

pub fn a_converted_point_converts_back(point: Point) -> Bool {
  claim result

  point.to_root().to_ordinary() == point
}

pub fn a_converted_line_converts_back(line: Line) -> Bool {
  claim result

  line.to_root().to_ordinary() == line
}

// ---- Making a map ----

pub fn a_map_multiplies_by_its_matrix(matrix: [[Integer; 3]; 3], point: Point) -> Point {
  claim if succeeds { rows_of(matrix).sends(point.value(), result.value()) }

  map = Perspective.from_big(matrix)
  image = map.map_point(point)
  proof rows.multiple_sends(map.value(), rows_of(matrix).scale(), point.value(), image.value())
  image
}

pub fn pairs_are_matched(sources: [Point; 4], targets: [Point; 4], pair: Int) -> Bool {
  require 0 <= pair < 4
  claim if succeeds { result }

  map = Perspective.between(sources, targets)
  image = map.map_point(sources[pair])
  proof vectors.reduces_one_way(
    map.value().apply(sources[pair].value()),
    image.value(),
    targets[pair].value(),
  )
  image == targets[pair]
}

// Whichever map has the four pairs, it's the one that `between` returns.
pub fn only_one_map_has_the_pairs(map: Perspective, sources: [Point; 4]) -> Bool {
  claim if succeeds { result }

  [a, b, c, d] = sources
  targets = [map.map_point(a), map.map_point(b), map.map_point(c), map.map_point(d)]
  found = Perspective.between(sources, targets)
  proof projective.pairs_fix_map(sources, targets, found, map)
  found == map
}

// ---- Composing and inverting maps ----

pub fn the_identity_moves_nothing(point: Point) -> Bool {
  claim result

  Perspective.identity().map_point(point) == point
}

pub fn an_inverse_undoes_its_map(map: Perspective, point: Point) -> Bool {
  claim result

  (inverse, there) = (map.inverse(), map.map_point(point))
  back = inverse.map_point(there)
  proof rows.inverse_sends(map.value(), inverse.value(), point.value(), there.value())
  proof vectors.reduces_one_way(inverse.value().apply(there.value()), back.value(), point.value())
  back == point
}

pub fn a_map_and_its_inverse_make_the_identity(map: Perspective) -> Bool {
  claim result

  (inverse, identity) = (map.inverse(), Perspective.identity())
  both = map.then(inverse)
  proof rows.inverse_cancels(map.value(), inverse.value(), both.value())
  both == identity
}

pub fn composed_maps_apply_in_turn(first: Perspective, second: Perspective, point: Point) -> Bool {
  claim result

  both = first.then(second)
  halfway = first.map_point(point)
  (in_turn, at_once) = (second.map_point(halfway), both.map_point(point))
  proof rows.product_sends(
    first.value(),
    second.value(),
    both.value(),
    point.value(),
    halfway.value(),
    in_turn.value(),
  )
  proof vectors.reduces_one_way(both.value().apply(point.value()), at_once.value(), in_turn.value())
  at_once == in_turn
}

pub fn lines_follow_composed_maps(first: Perspective, second: Perspective, line: Line) -> Bool {
  claim result

  both = first.then(second)
  halfway = first.map_line(line)
  (in_turn, at_once) = (second.map_line(halfway), both.map_line(line))
  proof rows.product_sends_line(
    first.value(),
    second.value(),
    both.value(),
    line.value(),
    halfway.value(),
    in_turn.value(),
  )
  proof vectors.reduces_one_way(
    both.value().cofactors().apply(line.value()),
    at_once.value(),
    in_turn.value(),
  )
  at_once == in_turn
}

pub fn conics_follow_composed_maps(first: Perspective, second: Perspective, conic: Conic) -> Bool {
  claim result

  both = first.then(second)
  halfway = first.map_conic(conic)
  (in_turn, at_once) = (second.map_conic(halfway), both.map_conic(conic))
  proof rows.product_sends_conic(
    first.value(),
    second.value(),
    both.value(),
    conic.value(),
    halfway.value(),
    in_turn.value(),
    at_once.value(),
  )
  at_once == in_turn
}

// A map and its inverse compose to the identity. So with the two laws above, this says that an
// inverse brings lines and conics back.
pub fn the_identity_moves_no_line_or_conic(line: Line, conic: Conic) -> Bool {
  claim result

  identity = Perspective.identity()
  image = identity.map_conic(conic)
  proof rows.lowest_is_unique(conic.value(), 1, image.value(), conic.value().scale())
  identity.map_line(line) == line and image == conic
}

pub fn composing_is_associative(f: Perspective, g: Perspective, h: Perspective) -> Bool {
  claim result

  (fg, gh) = (f.then(g), g.then(h))
  (left, right) = (fg.then(h), f.then(gh))
  proof rows.grouping_is_ignored(
    f.value(),
    g.value(),
    h.value(),
    fg.value(),
    gh.value(),
    left.value(),
    right.value(),
  )
  left == right
}

// ---- What a map keeps ----

pub fn maps_keep_points_on_lines(map: Perspective, line: Line, point: Point) -> Bool {
  claim result

  (new_line, new_point) = (map.map_line(line), map.map_point(point))
  proof rows.incidence_is_kept(
    map.value(),
    line.value(),
    new_line.value(),
    point.value(),
    new_point.value(),
  )
  new_line.has(new_point) == line.has(point)
}

pub fn maps_keep_root_points_on_lines(map: Perspective, line: RootLine, point: RootPoint) -> Bool {
  claim result

  (new_line, new_point) = (map.map_root_line(line), map.map_root_point(point))
  proof root_vectors.incidence_is_kept(
    map.value(),
    line.value(),
    new_line.value(),
    point.value(),
    new_point.value(),
  )
  new_line.has(new_point) == line.has(point)
}

pub fn maps_keep_points_on_conics(map: Perspective, conic: Conic, point: Point) -> Bool {
  claim result

  (new_conic, new_point) = (map.map_conic(conic), map.map_point(point))
  proof rows.conic_is_kept(
    map.value(),
    conic.value(),
    new_conic.value(),
    point.value(),
    new_point.value(),
  )
  new_conic.has(new_point) == conic.has(point)
}

pub fn maps_keep_root_points_on_conics(map: Perspective, conic: Conic, point: RootPoint) -> Bool {
  claim result

  (new_conic, new_point) = (map.map_conic(conic), map.map_root_point(point))
  proof root_vectors.conic_is_kept(
    map.value(),
    conic.value(),
    new_conic.value(),
    point.value(),
    new_point.value(),
  )
  new_conic.has_root(new_point) == conic.has_root(point)
}

// A point on the conic stays on it, and its polar is its tangent, so tangents are kept too.
pub fn maps_keep_polars(map: Perspective, conic: Conic, point: Point) -> Bool {
  claim result

  polar = conic.polar(point) else return true
  (new_conic, new_point) = (map.map_conic(conic), map.map_point(point))
  image = map.map_line(polar)
  proof rows.polar_is_kept(
    map.value(),
    conic.value(),
    new_conic.value(),
    rows.Pair { from: point.value(), to: new_point.value() },
    rows.Pair { from: polar.value(), to: image.value() },
  )
  new_polar = new_conic.polar(new_point) else return false
  proof vectors.reduces_one_way(
    new_conic.value().apply(new_point.value()),
    new_polar.value(),
    image.value(),
  )
  new_polar == image
}

// ---- Cross-ratios ----

// Four points and their images get the same cross-ratio, or else both are refused.
pub fn maps_keep_cross_ratios(map: Perspective, points: [Point; 4]) -> Bool {
  claim result

  [a, b, c, d] = points
  images = [map.map_point(a), map.map_point(b), map.map_point(c), map.map_point(d)]
  proof ratios.refusal_is_kept(map.value(), four_points(points), four_points(images))
  before = cross_ratio(points) catch _ {
    _ = cross_ratio(images) catch _ { return true }
    return false
  }

  after = cross_ratio(images) catch _ { return false }
  proof ratios.ratio_is_kept(
    map.value(),
    four_points(points),
    before.value(),
    four_points(images),
    after.value(),
  )
  before == after
}

pub fn maps_keep_cross_ratios_of_lines(map: Perspective, lines: [Line; 4]) -> Bool {
  claim result

  [a, b, c, d] = lines
  images = [map.map_line(a), map.map_line(b), map.map_line(c), map.map_line(d)]
  proof rows.cofactors_are_invertible(map.value())
  proof ratios.refusal_is_kept(map.value().cofactors(), four_lines(lines), four_lines(images))
  before = cross_ratio_of_lines(lines) catch _ {
    _ = cross_ratio_of_lines(images) catch _ { return true }
    return false
  }

  after = cross_ratio_of_lines(images) catch _ { return false }
  proof ratios.ratio_is_kept(
    map.value().cofactors(),
    four_lines(lines),
    before.value(),
    four_lines(images),
    after.value(),
  )
  before == after
}

// Four lines through `eye` get the same cross-ratio as the points where they cross any line that
// misses it, or else both are refused.
pub fn lines_have_the_ratio_of_their_crossings(lines: [Line; 4], eye: Point, cut: Line) -> Bool {
  claim succeeds and result

  [a, b, c, d] = lines
  if cut.has(eye) or not (a.has(eye) and b.has(eye) and c.has(eye) and d.has(eye)) { return true }

  points = [meet(a, cut), meet(b, cut), meet(c, cut), meet(d, cut)]
  spec section = ratios.section(eye.value(), cut.value())
  proof ratios.section_is_invertible(eye.value(), cut.value())
  prove every i in 0..4 { section.sends(lines[i].value(), points[i].value()) } by {
    ratios.section_sends(eye.value(), cut.value(), lines[i].value(), points[i].value())
  }

  proof ratios.refusal_is_kept(section, four_lines(lines), four_points(points))
  of_lines = cross_ratio_of_lines(lines) catch _ {
    _ = cross_ratio(points) catch _ { return true }
    return false
  }

  of_points = cross_ratio(points) catch _ { return false }
  proof ratios.ratio_is_kept(
    section,
    four_lines(lines),
    of_lines.value(),
    four_points(points),
    of_points.value(),
  )
  of_lines == of_points
}

// ---- Making a conic ----

pub fn a_conic_has_its_solutions(coefficients: [Integer; 6], point: Point) -> Bool {
  claim if succeeds { result == (equation_of(coefficients).at(point.value()) == 0) }

  conic = Conic.from_big(coefficients)
  proof equations.matrix_has_the_solutions(equation_of(coefficients), conic.value(), point.value())
  conic.has(point)
}

pub fn only_one_conic_has_the_points(points: [Point; 5], conic: Conic) -> Bool {
  claim if succeeds { result }

  found = Conic.through(points)
  if not points.all(point => conic.has(point)) { return found != conic }

  proof projective.five_points_fix_conic(points, found, conic)
  found == conic
}

// ---- Tangents ----

pub fn a_tangent_touches_once(conic: Conic, point: Point, other: Point) -> Bool {
  claim if succeeds { result }

  tangent = conic.tangent_at(point)
  proof rows.tangent_has_its_point(conic.value(), point.value(), tangent.value())
  if conic.kind() == :degenerate or not (conic.has(other) and tangent.has(other)) {
    return tangent.has(point)
  }

  proof rows.tangent_has_no_other(conic.value(), point.value(), tangent.value(), other.value())
  other == point
}

pub fn a_degenerate_conic_has_its_tangents(conic: Conic, point: Point, other: Point) -> Bool {
  claim if succeeds { result }

  tangent = conic.tangent_at(point)
  if conic.kind() != :degenerate or not tangent.has(other) { return true }

  proof rows.degenerate_has_its_tangents(
    conic.value(),
    point.value(),
    tangent.value(),
    other.value(),
  )
  conic.has(other)
}

// Every tangent from a point has that point, and just one of the conic's, unless that's degenerate.
pub fn tangents_pass_through_and_touch(conic: Conic, point: Point, line: Line) -> Bool {
  claim result

  tangents = conic.tangents_from(point) catch _ { return true }
  if not tangents.has(line) { return true }
  if conic.kind() == :degenerate { return line.has(point) }

  proof projective.tangent_has_one_point(conic, line, point)
  shared = conic.crossings(line) catch _ { return false }
  prove if shared.size == 2 { shared.has(shared[0]) and shared.has(shared[1]) }
  line.has(point) and shared.size == 1
}

// ---- The order of crossings ----

// Swapping two points that aren't at infinity reverses their crossings. On a parabola, that's so
// even if a crossing is at infinity.
pub fn walking_back_reverses_the_order(conic: Conic, a: Point, b: Point) -> Bool {
  claim succeeds and result

  if a.is_at_infinity() or b.is_at_infinity() { return true }
  there = conic.root_crossings_in_order(a, b) catch _ { return true }
  [p, q] = there else return true
  if conic.kind() != :parabola and (p.is_at_infinity() or q.is_at_infinity()) { return true }

  (forward, backward) = (join(a, b), join(b, a))
  proof projective.joins_are_mutual(a, b, forward, backward)
  back = conic.root_crossings_in_order(b, a) catch _ { return false }
  prove there.has(p), there.has(q), back.has(p), back.has(q)
  proof if not p.value().is_at_infinity() and not q.value().is_at_infinity() {
    root_order.order_follows_the_walk(p.value(), q.value(), a.value(), b.value())
  }

  spec direction = step(a.value(), b.value())
  prove step(b.value(), a.value()) == direction.times(-1),
    direction.times(-1).times(-1) == direction
  proof parabolas.no_walk_enters_where_it_leaves(conic.value(), p.value(), direction)
  proof parabolas.no_walk_enters_where_it_leaves(conic.value(), q.value(), direction)
  back.size == 2 and back[0] == q and back[1] == p
}

// A walk goes into a parabola at the first crossing and comes out at the second, apart from one
// that's at infinity. This holds for every line, so one that's parallel to the axis is no special
// case, and its near crossing has the same place as on the lines beside it.
pub fn a_parabola_is_entered_and_then_left(conic: Conic, a: Point, b: Point) -> List<RootPoint> {
  spec direction = step(a.value(), b.value())

  proved require conic.kind() == :parabola, not a.is_at_infinity(), not b.is_at_infinity(), a != b
  claim if succeeds and result is [p, q] {
    (p.is_at_infinity() or enters_at(conic.value(), p.value(), direction))
      and (q.is_at_infinity() or leaves_at(conic.value(), q.value(), direction))
  }

  line = join(a, b)
  ends = conic.root_crossings_in_order(a, b)
  [p, q] = ends else return ends
  proof root_order.step_is_along_the_line(line.value(), a.value(), b.value())
  proof if not p.value().is_at_infinity() and not q.value().is_at_infinity() {
    parabolas.walk_along_a_chord(conic.value(), line.value(), p.value(), q.value(), direction)
  }

  ends
}

// A walk from one point of a conic to another passes them in that order, even at infinity.
pub fn a_chord_gives_its_ends_in_order(conic: Conic, a: Point, b: Point) -> Bool {
  claim result

  if a == b or not (conic.has(a) and conic.has(b)) { return true }
  ends = conic.root_crossings_in_order(a, b) catch e { return e is NoExactAnswer(_) }
  (first, second) = (a.to_root(), b.to_root())
  proof root_vectors.ordinary_crossing(conic.value(), join(a, b).value(), a.value())
  proof root_vectors.ordinary_crossing(conic.value(), join(a, b).value(), b.value())
  prove ends.has(first), ends.has(second)
  proof root_order.no_walk_starts_ahead(a.value(), b.value())
  ends.size == 2 and ends[0] == first and ends[1] == second
}
