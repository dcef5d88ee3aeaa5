// Why proportional matrices have the same lowest terms.

part of rows

proof fn scaling(m: Rows, k: Int) {
  claim m.times(k).content() == gcd.absolute(k) * m.content()
  claim m.times(k).last() == k * m.last()

  vectors.scaling(m.x, k)
  vectors.scaling(m.y, k)
  vectors.scaling(m.w, k)
  gcd.gcd_scales(gcd.absolute(k), m.w.content(), m.y.content())
  gcd.gcd_scales(gcd.absolute(k), euclid(m.w.content(), m.y.content()), m.x.content())
}

pub proof fn quotient_is_lowest(m: Rows, lowest: Rows) {
  require not m.is_zero(), m == lowest.times(m.scale())
  claim lowest.is_lowest()

  scaling(lowest, m.scale())
}

pub proof fn scale_of_multiple(lowest: Rows, k: Int) {
  require lowest.is_lowest()
  claim lowest.times(k).scale() == k

  scaling(lowest, k)
}

pub proof fn factor_is_at_most_scale(m: Rows, factor: Int, lowest: Rows, scale: Int) {
  require lowest.is_lowest(), scale != 0, m.times(factor) == lowest.times(scale)
  claim factor <= gcd.absolute(scale)

  scaling(m, factor)
  scaling(lowest, scale)
}

pub proof fn lowest_is_unique(m: Rows, j: Int, n: Rows, k: Int) {
  require m.is_lowest(), n.is_lowest(), j != 0, m.times(j) == n.times(k)
  claim m == n

  scale_of_multiple(m, j)
  scale_of_multiple(n, k)
  vectors.cancel_scale(j, m.x, n.x)
  vectors.cancel_scale(j, m.y, n.y)
  vectors.cancel_scale(j, m.w, n.w)
}

proof fn scales_multiply(m: Rows, j: Int, k: Int) { claim m.times(j).times(k) == m.times(j * k) }

pub proof fn multiples_reduce_alike(m: Rows, lowest_m: Rows, n: Rows, lowest_n: Rows, k: Factors) {
  require m.reduces_to(lowest_m), n.reduces_to(lowest_n)
  require k.left != 0, m.times(k.left) == n.times(k.right)
  claim lowest_m == lowest_n

  lowest_is_unique(lowest_m, m.scale() * k.left, lowest_n, n.scale() * k.right)
}

proof fn proportional_by(m: Rows, n: Rows, k: Factors) {
  require k.left != 0, k.right != 0, m.times(k.left) == n.times(k.right)
  claim m.is_proportional_to(n)
}

pub proof fn reduce_alike(m: Rows, lowest_m: Rows, n: Rows, lowest_n: Rows) {
  require m.reduces_to(lowest_m), n.reduces_to(lowest_n)
  claim (lowest_m == lowest_n) == m.is_proportional_to(n)

  if lowest_m == lowest_n {
    scales_multiply(lowest_m, m.scale(), n.scale())
    scales_multiply(lowest_n, n.scale(), m.scale())
    proportional_by(m, n, Factors { left: n.scale(), right: m.scale() })
  }

  prove every k: Factors {
    if k.left != 0 and m.times(k.left) == n.times(k.right) { lowest_m == lowest_n }
  } by {
    multiples_reduce_alike(m, lowest_m, n, lowest_n, k)
  }
}
