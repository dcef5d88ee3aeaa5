// Which changes to a vector with a root leave it the same point or line.

part of root_vectors

// With no root on one side, the other side's two parts each have to be incident to it.
pub proof fn ordinary_incidence(u: RootVector, v: RootVector) {
  require u.d > 0, v.d > 0, u.root.is_zero()
  claim are_incident(u, v) == (dot(u.whole, v.whole) == 0 and dot(u.whole, v.root) == 0)
  claim are_incident(v, u) == are_incident(u, v)
}

pub proof fn alike_are_on_the_same(u: RootVector, v: RootVector, tried: RootVector) {
  require u.is_like(v), tried.d > 0
  claim are_incident(tried, u) == are_incident(tried, v)
  claim are_incident(u, tried) == are_incident(v, tried)
}

proof fn dot_of_multiple(u: RootVector, v: RootVector, a: Int, b: Int) {
  claim root_dot(u, v.times(a, b)) == root_dot(u, v).times_root(a, b, v.d)
}

pub proof fn multiple_is_alike(v: RootVector, a: Int, b: Int) {
  require v.d > 0, a * a != v.d * b * b
  claim v.is_like(v.times(a, b))

  prove every tried: RootVector {
    if tried.d > 0 { are_incident(tried, v) == are_incident(tried, v.times(a, b)) }
  } by {
    dot_of_multiple(tried, v, a, b)
    root_sums.zero_ignores_root_scale(root_dot(tried, v), tried.d, v.d, a, b)
  }
}

pub proof fn ordinary_multiple_is_alike(v: RootVector, lowest: Vector, k: Int) {
  require v.d > 0, v.root.is_zero(), v.whole == lowest.times(k), k != 0
  claim v.is_like(ordinary(lowest))

  prove every tried: RootVector {
    if tried.d > 0 {
      are_incident(tried, v) == are_incident(tried, ordinary(lowest))
    }
  } by {
    ordinary_incidence(v, tried)
    vectors.dot_ignores_scale(lowest, k, tried.whole)
    vectors.dot_ignores_scale(lowest, k, tried.root)
  }
}

proof fn rewriting_keeps_incidence(tried: RootVector, whole: Vector, root: Vector, way: Rewriting) {
  spec before = RootVector { whole: whole.times(way.g), root: root.times(way.h), d: way.e }
  spec after = RootVector { whole: whole.times(way.m), root, d: way.f }

  require way.is_true()

  claim are_incident(tried, before) == are_incident(tried, after)

  sum = root_dot(tried, RootVector { whole, root, d: 1 })
  prove root_dot(tried, before) == Sum {
    one: way.g * sum.one,
    first: way.g * sum.first,
    second: way.h * sum.second,
    both: way.h * sum.both,
  }

  prove root_dot(tried, after) == Sum { ..sum, one: way.m * sum.one, first: way.m * sum.first }
  root_sums.zero_is_rewritten(sum, tried.d, way)
}

pub proof fn rewritten_is_alike(whole: Vector, root: Vector, way: Rewriting) {
  spec before = RootVector { whole: whole.times(way.g), root: root.times(way.h), d: way.e }
  spec after = RootVector { whole: whole.times(way.m), root, d: way.f }

  require way.is_true()

  claim before.is_like(after)

  prove every tried: RootVector { are_incident(tried, before) == are_incident(tried, after) } by {
    rewriting_keeps_incidence(tried, whole, root, way)
  }
}

// Only zero is on all three sides of the triangle of the axes.
pub proof fn alike_are_as_zero(u: RootVector, v: RootVector) {
  require u.d > 0, v.d > 0, u.is_like(v)
  claim u.is_zero() == v.is_zero()

  alike_have_the_same_lines(u, v, corner(0))
  alike_have_the_same_lines(u, v, corner(1))
  alike_have_the_same_lines(u, v, corner(2))
}

pub proof fn alike_have_the_same_lines(u: RootVector, v: RootVector, line: Vector) {
  require u.d > 0, v.d > 0, u.is_like(v)
  claim (dot(line, u.whole) == 0 and dot(line, u.root) == 0)
    == (dot(line, v.whole) == 0 and dot(line, v.root) == 0)

  ordinary_incidence(ordinary(line), u)
  ordinary_incidence(ordinary(line), v)
}

// `a + b√d` is the last number that isn't 0.
pub proof fn conjugate_clears_last(v: RootVector, a: Int, b: Int) {
  require v.is_tidy(), b != 0
  require if v.whole.w != 0 or v.root.w != 0 {
    a == v.whole.w and b == v.root.w
  } else if v.whole.y != 0 or v.root.y != 0 {
    a == v.whole.y and b == v.root.y
  } else {
    a == v.whole.x and b == v.root.x
  }

  claim v.is_like(v.times(a, -b)), v.times(a, -b).has_whole_last(), not v.times(a, -b).is_zero()

  if a * a == v.d * b * b { root_sums.only_zero_is_a_solution(v.d, a, b) }
  multiple_is_alike(v, a, -b)
}

proof fn rewritten_root_is_irrational(way: Rewriting) {
  require way.is_true(), way.e > 0, not is_square(way.e)
  claim way.f > 0, not is_square(way.f)

  Rewriting { g, h, e, m, f } = way
  if is_square(f) {
    root_sums.only_zero_is_a_solution(e, g * root_below(f), h * m)
  }
}

// What `rescaled` relies on.
pub proof fn rescaling_gives_lowest(
  v: RootVector,
  whole: Vector,
  root: Vector,
  h: Int,
  fraction: Vector,
) {
  spec g = v.whole.scale()
  spec lowest = RootVector { whole: whole.times(fraction.w), root, d: fraction.x * fraction.w }

  require v.is_tidy(), v.has_whole_last(), not v.root.is_zero()
  require v.whole.reduces_to(whole), v.root == root.times(h), absolute(h) == v.root.content()
  require (h < 0) == (g < 0), Vector { x: h * h * v.d, y: 0, w: g * g }.reduces_to(fraction)

  claim v.reduces_to(lowest)

  (n, m) = (fraction.x, fraction.w)
  way = Rewriting { g, h, e: v.d, m, f: n * m }
  prove h != 0, fraction.y == 0, m > 0
  rewritten_is_alike(whole, root, way)
  rewritten_root_is_irrational(way)
  vectors.scaling(root, h)
  parts_are_lowest(whole, root, fraction)
}

proof fn parts_are_lowest(whole: Vector, root: Vector, fraction: Vector) {
  spec lowest = RootVector { whole: whole.times(fraction.w), root, d: fraction.x * fraction.w }

  require whole.is_lowest(), root.content() == 1, RootVector { whole, root, d: 1 }.has_whole_last()
  require fraction.is_lowest(), fraction.y == 0, fraction.w > 0, lowest.is_tidy()

  claim lowest.is_lowest()

  m = fraction.w
  vectors.scaling(whole, m)
  vectors.scaling(fraction, m)
}
