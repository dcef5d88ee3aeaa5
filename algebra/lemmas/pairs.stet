// Why only one map has four given pairs.

part of rows

// No three of the four line up.
pub spec fn is_frame(a: Vector, b: Vector, c: Vector, d: Vector) -> Bool {
  volume(a, b, c) != 0 and volume(a, b, d) != 0 and volume(c, a, d) != 0 and volume(b, c, d) != 0
}

proof fn triangle_fixes_row(u: Vector, v: Vector, a: Vector, b: Vector, c: Vector) {
  require volume(a, b, c) != 0
  require dot(u, a) == dot(v, a), dot(u, b) == dot(v, b), dot(u, c) == dot(v, c)
  claim u == v

  if u != v {
    vectors.shared_line_has_no_volume(u.plus(v.times(-1)), a, b, c)
  }
}

proof fn triangle_fixes_matrix(m: Rows, n: Rows, a: Vector, b: Vector, c: Vector) {
  require volume(a, b, c) != 0
  require m.apply(a) == n.apply(a), m.apply(b) == n.apply(b), m.apply(c) == n.apply(c)
  claim m == n

  triangle_fixes_row(m.x, n.x, a, b, c)
  triangle_fixes_row(m.y, n.y, a, b, c)
  triangle_fixes_row(m.w, n.w, a, b, c)
}

// A point or a line, and its partner.
pub spec data Pair { from: Vector, to: Vector }

pub spec fn Pair.is_in_both(self, m: Rows, n: Rows) -> Bool {
  m.sends(@from, @to) and n.sends(@from, @to)
}

// The matrix gives this multiple of the partner.
spec fn Pair.scale_in(self, m: Rows) -> Int { m.apply(@from).scale() }

proof fn scales_give_volume(m: Rows, a: Pair, b: Pair, c: Pair) {
  require m.sends(a.from, a.to), m.sends(b.from, b.to), m.sends(c.from, c.to)
  claim m.determinant() * volume(a.from, b.from, c.from)
    == a.scale_in(m) * b.scale_in(m) * c.scale_in(m) * volume(a.to, b.to, c.to)

  volume_is_scaled(m, a.from, b.from, c.from)
  vectors.volume_ignores_scale(a.to, a.scale_in(m), b.to, b.scale_in(m), c.to, c.scale_in(m))
}

// The proportion between two scales follows from the pairs alone.
proof fn pairs_fix_scales(m: Rows, a: Pair, b: Pair, c: Pair, d: Pair) {
  require m.sends(a.from, a.to), m.sends(b.from, b.to), m.sends(c.from, c.to), m.sends(d.from, d.to)
  claim c.scale_in(m) * volume(a.to, b.to, c.to) * volume(a.from, b.from, d.from)
    == d.scale_in(m) * volume(a.to, b.to, d.to) * volume(a.from, b.from, c.from)

  scales_give_volume(m, a, b, c)
  scales_give_volume(m, a, b, d)
  multiples_cross_multiply(
    m.determinant(),
    volume(a.from, b.from, c.from),
    volume(a.from, b.from, d.from),
    a.scale_in(m) * b.scale_in(m),
    c.scale_in(m) * volume(a.to, b.to, c.to),
    d.scale_in(m) * volume(a.to, b.to, d.to),
  )
}

proof fn multiples_cross_multiply(j: Int, a: Int, b: Int, k: Int, c: Int, d: Int) {
  require k != 0, j * a == k * c, j * b == k * d
  claim c * b == d * a
}

proof fn scales_are_proportional(m: Rows, n: Rows, a: Pair, b: Pair, c: Pair, d: Pair) {
  require a.is_in_both(m, n), b.is_in_both(m, n), c.is_in_both(m, n), d.is_in_both(m, n)
  require volume(a.to, b.to, d.to) != 0, volume(a.from, b.from, c.from) != 0
  claim d.scale_in(m) * c.scale_in(n) == d.scale_in(n) * c.scale_in(m)

  pairs_fix_scales(m, a, b, c, d)
  pairs_fix_scales(n, a, b, c, d)
  multiples_cross_multiply(
    volume(a.to, b.to, c.to) * volume(a.from, b.from, d.from),
    c.scale_in(m),
    c.scale_in(n),
    volume(a.to, b.to, d.to) * volume(a.from, b.from, c.from),
    d.scale_in(m),
    d.scale_in(n),
  )
}

proof fn multiples_agree(m: Rows, j: Int, n: Rows, k: Int, pair: Pair) {
  require pair.is_in_both(m, n), k * pair.scale_in(n) == j * pair.scale_in(m)
  claim m.times(j).apply(pair.from) == n.times(k).apply(pair.from)

  apply_is_linear(m, pair.from, j)
  apply_is_linear(n, pair.from, k)
  vectors.scales_multiply(pair.to, pair.scale_in(m), j)
  vectors.scales_multiply(pair.to, pair.scale_in(n), k)
}

// Once the two matrices are scaled to agree on the last point, they agree on the other three.
pub proof fn pairs_fix_map(m: Rows, n: Rows, a: Pair, b: Pair, c: Pair, d: Pair) {
  require m.is_lowest(), n.is_lowest()
  require a.is_in_both(m, n), b.is_in_both(m, n), c.is_in_both(m, n), d.is_in_both(m, n)
  require is_frame(a.from, b.from, c.from, d.from), is_frame(a.to, b.to, c.to, d.to)
  claim m == n

  (j, k) = (d.scale_in(n), d.scale_in(m))
  vectors.volume_in_any_order(a.from, b.from, c.from)
  scales_are_proportional(m, n, a, b, c, d)
  scales_are_proportional(m, n, b, c, a, d)
  scales_are_proportional(m, n, c, a, b, d)
  multiples_agree(m, j, n, k, a)
  multiples_agree(m, j, n, k, b)
  multiples_agree(m, j, n, k, c)
  triangle_fixes_matrix(m.times(j), n.times(k), a.from, b.from, c.from)
  lowest_is_unique(m, j, n, k)
}
