// Why proportional vectors with roots have the same lowest terms.

part of root_vectors

pub proof fn proportion_is_mutual(u: RootVector, v: RootVector) {
  claim are_proportional(u, v) == are_proportional(v, u)

  // One for each number of the cross product.
  ends_trade_places(corner(0), u, v)
  ends_trade_places(corner(1), u, v)
  ends_trade_places(corner(2), u, v)
}

proof fn ends_trade_places(point: Vector, u: RootVector, v: RootVector) {
  claim are_incident(u.joined_to(point), v) == are_incident(v.joined_to(point), u)

  sum = root_dot(u.joined_to(point), v)
  prove root_dot(v.joined_to(point), u) == sum.swapped().times(-1)
}

proof fn join_has_its_end(point: Vector, v: RootVector) {
  require v.d > 0
  claim are_incident(v.joined_to(point), v)

  root_sums.zero_with_like_roots(root_dot(v.joined_to(point), v), v.d, v.d, v.d)
}

pub proof fn proportion_is_reflexive(v: RootVector) {
  require v.d > 0
  claim are_proportional(v, v)

  // One for each number of the cross product.
  join_has_its_end(corner(0), v)
  join_has_its_end(corner(1), v)
  join_has_its_end(corner(2), v)
}

pub proof fn alike_are_as_proportional(u: RootVector, v: RootVector, other: RootVector) {
  require u.is_like(v), other.d > 0
  claim are_proportional(other, u) == are_proportional(other, v)
  claim are_proportional(u, other) == are_proportional(v, other)

  proportion_is_mutual(other, u)
}

// One number of u × v, where the other number of each vector is whole: (a + b√d)k - j(c + f√e).
proof fn parts_match(sum: Sum, d: Int, e: Int) {
  require d > 0, e > 0, sum.is_zero(d, e), sum.both == 0
  claim sum.one == 0, cancels(sum.first, d, sum.second, e)
}

// With whole last numbers j and k, u/j and v/k have the same whole parts and the same roots.
spec fn RootVector.matches(self, j: Int, v: RootVector, k: Int) -> Bool {
  @whole.times(k) == v.whole.times(j)
    and cancels(k * @root.x, @d, -j * v.root.x, v.d)
    and cancels(k * @root.y, @d, -j * v.root.y, v.d)
}

proof fn proportional_ones_match(u: RootVector, v: RootVector) {
  require u.d > 0, v.d > 0, u.has_whole_last(), v.has_whole_last(), are_proportional(u, v)
  require not u.whole.is_zero(), not v.whole.is_zero()
  claim u.matches(u.whole.last(), v, v.whole.last())

  // Their whole parts are in proportion, so their last numbers are in the same place.
  match_by_w(u, v)
  same_last_place(u.whole, v.whole)
  if u.whole.w == 0 { match_by_y(u, v) }
}

// This has its own lemma, since among the other facts the search only just succeeds.
proof fn same_last_place(u: Vector, v: Vector) {
  require not u.is_zero(), not v.is_zero(), u.times(v.w) == v.times(u.w)
  claim (u.w == 0) == (v.w == 0)
}

proof fn match_by_w(u: RootVector, v: RootVector) {
  require u.d > 0, v.d > 0, u.root.w == 0, v.root.w == 0, are_proportional(u, v)
  claim u.matches(u.whole.w, v, v.whole.w)

  (x, y) = (root_dot(u.joined_to(corner(0)), v), root_dot(u.joined_to(corner(1)), v))
  parts_match(x, u.d, v.d)
  parts_match(y, u.d, v.d)
  root_sums.cancelling_ignores_scale(y.first, u.d, y.second, v.d, -1)
}

proof fn match_by_y(u: RootVector, v: RootVector) {
  require u.d > 0, v.d > 0, u.has_whole_last(), v.has_whole_last(), are_proportional(u, v)
  require not u.whole.is_zero(), not v.whole.is_zero(), u.whole.w == 0, v.whole.w == 0
  claim u.matches(u.whole.last(), v, v.whole.last())

  parts_match(root_dot(u.joined_to(corner(2)), v), u.d, v.d)
  prove (u.whole.y == 0) == (v.whole.y == 0)
}

// If u√m and v√n are the same vector, and neither u nor v has a common factor, they're equal.
proof fn equal_roots(u: Vector, m: Int, v: Vector, n: Int) {
  require m > 0, n > 0, u.content() == 1, v.content() == 1, u.w == 0, v.w == 0
  require cancels(u.x, m, -v.x, n), cancels(u.y, m, -v.y, n)
  claim u == v, m == n

  root_sums.cancelling_terms_are_in_proportion(u.x, -v.x, u.y, -v.y, m, n)
  (a, b) = if u.x != 0 { (u.x, v.x) } else { (u.y, v.y) }
  prove a != 0, a * a * m == b * b * n, a * b >= 0
  prove b != 0, u.times(b) == v.times(a)
  vectors.scaling(u, b)
  vectors.scaling(v, a)
  prove a == b
}

proof fn equal_fractions(d: Int, m: Int, e: Int, n: Int) {
  spec left = Vector { x: d, y: 0, w: m * m }
  spec right = Vector { x: e, y: 0, w: n * n }

  require m > 0, n > 0, left.content() == m, right.content() == n, n * n * d == m * m * e

  claim m == n

  vectors.scaling(left, n * n)
  vectors.scaling(right, m * m)
}

proof fn squares_keep_proportion(j: Int, k: Int, m: Int, n: Int, d: Int, e: Int) {
  require j > 0, k * m == j * n, k * k * d == j * j * e
  claim n * n * d == m * m * e
}

proof fn matching_roots(u: RootVector, j: Int, v: RootVector, k: Int) {
  require u.d > 0, v.d > 0, j > 0, k > 0, u.matches(j, v, k), u.root.w == 0, v.root.w == 0
  claim cancels(u.root.x, k * k * u.d, -v.root.x, j * j * v.d)
  claim cancels(u.root.y, k * k * u.d, -v.root.y, j * j * v.d)
  claim u.root.is_zero() == v.root.is_zero()
}

pub proof fn proportional_is_equal(u: RootVector, v: RootVector) {
  require u.is_lowest(), v.is_lowest()
  claim are_proportional(u, v) == (u == v)

  proportion_is_reflexive(u)
  if are_proportional(u, v) {
    (j, k) = (u.whole.last(), v.whole.last())
    proportional_ones_match(u, v)
    matching_roots(u, j, v, k)
    if u.root.is_zero() {
      vectors.lowest_is_unique(u.whole, k, v.whole, j)
    } else {
      matching_is_equal(u, j, v, k)
    }
  }
}

proof fn matching_is_equal(u: RootVector, j: Int, v: RootVector, k: Int) {
  require u.is_lowest(), v.is_lowest(), j > 0, k > 0, u.matches(j, v, k), not u.root.is_zero()
  claim u == v

  (m, n) = (u.whole.content(), v.whole.content())
  matching_roots(u, j, v, k)
  equal_roots(u.root, k * k * u.d, v.root, j * j * v.d)
  vectors.scaling(u.whole, k)
  vectors.scaling(v.whole, j)
  squares_keep_proportion(j, k, m, n, u.d, v.d)
  equal_fractions(u.d, m, v.d, n)
  vectors.cancel(m, j, k)
  vectors.cancel_scale(k, u.whole, v.whole)
  vectors.cancel(k * k, u.d, v.d)
}

pub proof fn reduce_alike(
  u: RootVector,
  lowest_u: RootVector,
  v: RootVector,
  lowest_v: RootVector,
) {
  require u.d > 0, v.d > 0, u.reduces_to(lowest_u), v.reduces_to(lowest_v)
  claim (lowest_u == lowest_v) == are_proportional(u, v)

  alike_are_as_proportional(u, lowest_u, v)
  proportional_is_equal(lowest_u, lowest_v)
}

pub proof fn reduces_one_way(v: RootVector, a: RootVector, b: RootVector) {
  require v.d > 0, v.reduces_to(a), v.reduces_to(b)
  claim a == b

  reduce_alike(v, a, v, b)
}

pub proof fn lowest_stays(v: RootVector, again: RootVector) {
  require v.is_lowest(), v.tidied().reduces_to(again)
  claim again == v

  reduces_one_way(v, v, again)
}

pub proof fn root_is_not_ordinary(v: RootVector) {
  require v.is_lowest(), not v.root.is_zero()
  claim not v.is_ordinary()

  prove every whole: Vector { whole.is_zero() or not are_proportional(v, ordinary(whole)) } by {
    if not whole.is_zero() { root_is_no_ordinary_multiple(v, whole) }
  }
}

proof fn root_is_no_ordinary_multiple(v: RootVector, whole: Vector) {
  require v.is_lowest(), not v.root.is_zero(), not whole.is_zero()
  claim not are_proportional(v, ordinary(whole))

  if are_proportional(v, ordinary(whole)) {
    proportional_ones_match(v, ordinary(whole))
    root_sums.lone_term(whole.last() * v.root.x, v.d, 1)
    root_sums.lone_term(whole.last() * v.root.y, v.d, 1)
  }
}

pub proof fn ordinary_reduces(whole: Vector, lowest: RootVector) {
  require ordinary(whole).reduces_to(lowest)
  claim lowest == ordinary(lowest.whole), whole.reduces_to(lowest.whole)

  alike_are_as_zero(ordinary(whole), lowest)
  proportion_is_reflexive(lowest)
  if not lowest.root.is_zero() { root_is_no_ordinary_multiple(lowest, whole) }
  proportional_ones_match(lowest, ordinary(whole))
  vectors.proportional_reduces(whole, lowest.whole.last(), lowest.whole, whole.last())
}
