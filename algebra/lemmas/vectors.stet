// Facts about vectors.

part of vectors

pub proof fn content_divides(v: Vector) {
  claim divides(v.content(), v.x) and divides(v.content(), v.y) and divides(v.content(), v.w)

  gcd.gcd_divides_both(v.w, v.y)
  gcd.gcd_divides_both(euclid(v.w, v.y), v.x)
}

pub proof fn scaling(v: Vector, k: Int) {
  claim v.times(k).content() == absolute(k) * v.content()
  claim v.times(k).last() == k * v.last()

  gcd.gcd_scales(k, v.w, v.y)
  gcd.gcd_scales(k, euclid(v.w, v.y), v.x)
}

pub proof fn lowest_is_unique(u: Vector, j: Int, v: Vector, k: Int) {
  require u.is_lowest(), v.is_lowest(), j != 0, u.times(j) == v.times(k)
  claim u == v

  scaling(u, j)
  scaling(v, k)
  prove j == k
}

pub proof fn proportional_is_equal(u: Vector, v: Vector) {
  require u.is_lowest(), v.is_lowest()
  claim are_proportional(u, v) == (u == v)

  if are_proportional(u, v) {
    k = if v.w != 0 { u.w } else if v.y != 0 { u.y } else { u.x }
    lowest_is_unique(u, v.last(), v, k)
  }
}

pub proof fn reduce_alike(u: Vector, lowest_u: Vector, v: Vector, lowest_v: Vector) {
  require u.reduces_to(lowest_u), v.reduces_to(lowest_v)
  claim (lowest_u == lowest_v) == are_proportional(u, v)

  proportional_is_equal(lowest_u, lowest_v)
  proportion_ignores_scale(lowest_u, u.scale(), lowest_v, v.scale())
}

proof fn proportion_ignores_scale(u: Vector, j: Int, v: Vector, k: Int) {
  require j != 0, k != 0
  claim are_proportional(u.times(j), v.times(k)) == are_proportional(u, v)

  cancel(j * k, u.x * v.y, u.y * v.x)
  cancel(j * k, u.y * v.w, u.w * v.y)
}

pub proof fn cancel(k: Int, a: Int, b: Int) {
  require k != 0
  claim (k * a == k * b) == (a == b)
}

pub proof fn cancel_scale(k: Int, u: Vector, v: Vector) {
  require k != 0, u.times(k) == v.times(k)
  claim u == v
}

pub proof fn dot_ignores_scale(u: Vector, k: Int, v: Vector) {
  require k != 0
  claim (dot(u.times(k), v) == 0) == (dot(u, v) == 0)
}

// What `join` and `meet` rely on.
pub proof fn reduced_cross(u: Vector, v: Vector, lowest: Vector) {
  require cross(u, v).reduces_to(lowest)
  claim dot(lowest, u) == 0 and dot(lowest, v) == 0
}

pub proof fn factor_of_content_divides(v: Vector, k: Int) {
  require divides(absolute(k), v.content())
  claim v.is_divisible_by(k)

  content_divides(v)
  gcd.division_is_transitive(k, v.content(), v.x)
}

pub proof fn scaling_keeps_zero(v: Vector, k: Int) {
  require k != 0
  claim v.times(k).is_zero() == v.is_zero()
}

pub proof fn scales_multiply(v: Vector, j: Int, k: Int) {
  claim v.times(j).times(k) == v.times(j * k)
  claim (j * k == 0) == (j == 0 or k == 0)
}

pub proof fn proportional_reduces(v: Vector, j: Int, lowest: Vector, k: Int) {
  require lowest.is_lowest(), j != 0, k != 0, v.times(j) == lowest.times(k)
  claim v.reduces_to(lowest)

  scaling(v, j)
  scaling(lowest, k)
  prove k == j * v.scale()
  cancel(j, v.x, v.scale() * lowest.x)
  cancel(j, v.y, v.scale() * lowest.y)
  cancel(j, v.w, v.scale() * lowest.w)
}

pub proof fn reduces_one_way(v: Vector, a: Vector, b: Vector) {
  require v.reduces_to(a), v.reduces_to(b)
  claim a == b
}

pub proof fn volume_ignores_scale(a: Vector, i: Int, b: Vector, j: Int, c: Vector, k: Int) {
  require i != 0, j != 0, k != 0
  claim volume(a.times(i), b.times(j), c.times(k)) == i * j * k * volume(a, b, c)
  claim (volume(a.times(i), b.times(j), c.times(k)) == 0) == (volume(a, b, c) == 0)

  cancel(i, j, 0)
}

pub proof fn repeats_have_no_volume(a: Vector, b: Vector) {
  claim volume(a, b, a) == 0 and volume(a, b, b) == 0
}

pub proof fn volume_in_any_order(a: Vector, b: Vector, c: Vector) {
  claim volume(a, c, b) == -volume(a, b, c) and volume(b, c, a) == volume(a, b, c)
  claim volume(b, a, c) == -volume(a, b, c)
}

pub proof fn shared_line_has_no_volume(line: Vector, p: Vector, q: Vector, r: Vector) {
  require not line.is_zero(), dot(line, p) == 0, dot(line, q) == 0, dot(line, r) == 0
  claim volume(p, q, r) == 0

  rebuilt_from_products(line, p, q, r)
  if volume(p, q, r) != 0 { scaling_keeps_zero(line, volume(p, q, r)) }
}

proof fn rebuilt_from_products(v: Vector, p: Vector, q: Vector, r: Vector) {
  claim v.times(volume(p, q, r))
    == cross(q, r)
      .times(dot(v, p))
      .plus(cross(r, p).times(dot(v, q)))
      .plus(cross(p, q).times(dot(v, r)))
}

// Two lines that share two points are one line.
pub proof fn join_is_unique(p: Vector, q: Vector, l: Vector, m: Vector) {
  require not cross(p, q).is_zero(), dot(l, p) == 0, dot(l, q) == 0, dot(m, p) == 0, dot(m, q) == 0
  claim cross(l, m).is_zero()

  n = cross(p, q)
  is_along_join(p, q, l)
  is_along_join(p, q, m)
  prove cross(l.times(dot(n, n)), m.times(dot(n, n))).is_zero() by {
    multiples_are_proportional(n, dot(n, l), dot(n, m))
  }

  proportion_ignores_scale(l, dot(n, n), m, dot(n, n))
}

proof fn multiples_are_proportional(v: Vector, j: Int, k: Int) {
  claim cross(v.times(j), v.times(k)).is_zero()
}

pub proof fn is_along_join(p: Vector, q: Vector, l: Vector) {
  spec n = cross(p, q)

  require dot(l, p) == 0, dot(l, q) == 0

  claim l.times(dot(n, n)) == n.times(dot(n, l))

  triple_product(l, p, q)
}

pub proof fn triple_product(a: Vector, b: Vector, c: Vector) {
  claim cross(a, cross(b, c)) == b.times(dot(a, c)).plus(c.times(-dot(a, b)))
}

pub proof fn positive_square(v: Vector) { claim (dot(v, v) > 0) == not v.is_zero() }
