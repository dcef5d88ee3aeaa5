// Facts about sums of square roots.

part of root_sums

pub proof fn only_zero_is_a_solution(d: Int, top: Int, bottom: Int) {
  require d > 0, not is_square(d), top * top == d * bottom * bottom
  claim top == 0 and bottom == 0

  if bottom != 0 { quadratics.is_no_square(d, root_below(d), top, bottom) }
}

pub proof fn signed_squares_cancel(a: Int, m: Int, b: Int, n: Int) {
  require m > 0, n > 0
  claim cancels(a, m, b, n) == (a * absolute(a) * m + b * absolute(b) * n == 0)
}

pub proof fn lone_term(a: Int, m: Int, n: Int) {
  require m > 0, n > 0
  claim cancels(a, m, 0, n) == (a == 0), cancels(0, m, a, n) == (a == 0)
}

pub proof fn cancelling_ignores_scale(a: Int, m: Int, b: Int, n: Int, k: Int) {
  require k != 0
  claim cancels(k * a, m, k * b, n) == cancels(a, m, b, n)
}

pub proof fn cancelling_terms_are_in_proportion(a: Int, b: Int, x: Int, y: Int, m: Int, n: Int) {
  require m > 0, n > 0, cancels(a, m, b, n), cancels(x, m, y, n)
  claim a * y == b * x

  prove a * a * m == b * b * n, x * x * m == y * y * n, a * b <= 0, x * y <= 0
  prove m * (a * y * (a * y)) == m * (b * x * (b * x))

  vectors.cancel(m, a * y * (a * y), b * x * (b * x))
  opposites(a * y, -b * x)
}

proof fn opposites(x: Int, y: Int) { claim (x * x == y * y and x * y <= 0) == (x + y == 0) }

proof fn like_roots_cancel(a: Int, m: Int, b: Int, n: Int, k: Int) {
  require m > 0, k > 0, m * n == k * k
  claim cancels(a, m, b, n) == (a * m + b * k == 0)

  opposites(a * m, b * k)
}

proof fn unlike_roots_stay(a: Int, m: Int, b: Int, n: Int) {
  require m > 0, n > 0, not is_square(m * n)
  claim cancels(a, m, b, n) == (a == 0 and b == 0)

  if cancels(a, m, b, n) { only_zero_is_a_solution(m * n, a * m, b) }
}

// If de = k², the sum is a number x + y√e.
pub proof fn zero_with_like_roots(sum: Sum, d: Int, e: Int, k: Int) {
  require e > 0, k > 0, d * e == k * k
  claim sum.is_zero(d, e) == (sum.one + sum.both * k == 0 and sum.second * e + sum.first * k == 0)

  like_roots_cancel(sum.one, 1, sum.both, d * e, k)
  like_roots_cancel(sum.second, e, sum.first, d, k)
}

pub proof fn zero_with_unlike_roots(sum: Sum, d: Int, e: Int) {
  require d > 0, e > 0, not is_square(d * e)
  claim sum.is_zero(d, e) == (sum == Sum { one: 0, first: 0, second: 0, both: 0 })

  unlike_roots_stay(sum.one, 1, sum.both, d * e)
  unlike_roots_stay(sum.first, d, sum.second, e)
}

pub proof fn zero_ignores_scale(sum: Sum, d: Int, e: Int, k: Int) {
  require k != 0
  claim sum.times(k).is_zero(d, e) == sum.is_zero(d, e)

  cancelling_ignores_scale(sum.one, 1, sum.both, d * e, k)
  cancelling_ignores_scale(sum.first, d, sum.second, e, k)
}

pub proof fn product_is_zero(x: Int, y: Int, a: Int, b: Int, e: Int) {
  require a * a != e * b * b
  claim (a * x + b * e * y == 0 and b * x + a * y == 0) == (x == 0 and y == 0)

  (norm, whole, root) = (a * a - e * b * b, a * x + b * e * y, b * x + a * y)

  // Multiplying by the conjugate as well would multiply by a² - eb².
  prove norm * x == a * whole - b * e * root, norm * y == a * root - b * whole
  vectors.cancel(norm, x, 0)
}

pub proof fn zero_ignores_root_scale(sum: Sum, d: Int, e: Int, a: Int, b: Int) {
  require d > 0, e > 0, a * a != e * b * b
  claim sum.times_root(a, b, e).is_zero(d, e) == sum.is_zero(d, e)

  (scaled, k) = (sum.times_root(a, b, e), root_below(d * e))
  if is_square(d * e) {
    zero_with_like_roots(sum, d, e, k)
    zero_with_like_roots(scaled, d, e, k)
    (x, y) = (sum.one + sum.both * k, sum.second * e + sum.first * k)
    product_is_zero(y, x, a, b, e)
  } else {
    zero_with_unlike_roots(sum, d, e)
    zero_with_unlike_roots(scaled, d, e)
    product_is_zero(sum.one, sum.second, a, b, e)
    product_is_zero(sum.first, sum.both, a, b, e)
  }
}

// Two ways to write one proportion: g : h√e is m : √f.
pub spec data Rewriting { g: Int, h: Int, e: Int, m: Int, f: Int }

pub spec fn Rewriting.is_true(self) -> Bool {
  @g * @h > 0 and @m > 0 and @h * @h * @e * @m * @m == @g * @g * @f
}

proof fn cancelling_is_rewritten(a: Int, i: Int, b: Int, j: Int, way: Rewriting) {
  require way.is_true()
  claim cancels(way.g * a, i, way.h * b, j * way.e) == cancels(way.m * a, i, b, j * way.f)

  Rewriting { g, h, e, m, f } = way
  vectors.cancel(m * m, g * a * (g * a) * i, h * b * (h * b) * (j * e))
  vectors.cancel(g * g, m * a * (m * a) * i, b * b * (j * f))
}

pub proof fn zero_is_rewritten(sum: Sum, d: Int, way: Rewriting) {
  spec before = Sum {
    one: way.g * sum.one,
    first: way.g * sum.first,
    second: way.h * sum.second,
    both: way.h * sum.both,
  }

  spec after = Sum { ..sum, one: way.m * sum.one, first: way.m * sum.first }

  require way.is_true()

  claim before.is_zero(d, way.e) == after.is_zero(d, way.f)

  cancelling_is_rewritten(sum.one, 1, sum.both, d, way)
  cancelling_is_rewritten(sum.first, d, sum.second, 1, way)
}
