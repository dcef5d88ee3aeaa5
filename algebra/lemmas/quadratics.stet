// Why the quadratic formula finds every solution.

part of quadratics

// x is what the formula gives for this square root of the discriminant, in both of its forms.
spec fn Quadratic.formula_gives(self, root: Int, x: Proportion) -> Bool {
  not x.is_zero() and @a * x.s + @b * x.t == root * x.t and @b * x.s + @c * x.t == -root * x.s
}

proof fn square_is_completed(q: Quadratic, x: Proportion) {
  spec u = q.a * x.s + q.b * x.t
  spec v = q.b * x.s + q.c * x.t

  claim u * u == q.a * q.at(x) + q.discriminant() * x.t * x.t
  claim v * v == q.c * q.at(x) + q.discriminant() * x.s * x.s
  claim x.s * u + x.t * v == q.at(x)
}

// If top / bottom were the square root, a fraction with a smaller bottom would be too.
proof fn root_is_irrational(n: Int, floor: Int, top: Int, bottom: Int) {
  require is_floor_root(floor, n), floor * floor != n, bottom > 0
  decreases bottom
  claim top * top != n * bottom * bottom

  size = absolute(top)
  if size * size == n * bottom * bottom {
    prove floor * floor * (bottom * bottom) < n * (bottom * bottom)
    root_is_irrational(n, floor, n * bottom - floor * size, size - floor * bottom)
  }
}

proof fn equal_squares(x: Int, y: Int) {
  require x * x == y * y
  claim x == y or x == -y
}

pub proof fn solutions_need_a_square(q: Quadratic, floor: Int) {
  spec n = q.discriminant()

  require n < 0 or (is_floor_root(floor, n) and floor * floor != n)

  claim every x: Proportion { not q.is_solved_by(x) } by {
    // At a solution, this makes the discriminant the square of a fraction.
    square_is_completed(q, x)
    if x.t != 0 { is_no_square(n, floor, q.a * x.s + q.b * x.t, x.t) }
    if x.s != 0 { is_no_square(n, floor, q.b * x.s + q.c * x.t, x.s) }
  }
}

pub proof fn is_no_square(n: Int, floor: Int, top: Int, bottom: Int) {
  require n < 0 or (is_floor_root(floor, n) and floor * floor != n), bottom != 0
  claim top * top != n * bottom * bottom

  if n >= 0 { root_is_irrational(n, floor, top, absolute(bottom)) }
}

proof fn formula_gives_all(q: Quadratic, root: Int, x: Proportion, y: Proportion) {
  require not q.is_zero(), root * root == q.discriminant()
  require q.formula_gives(root, x), q.formula_gives(-root, y)
  claim q.is_solved_by_just(x, y)
  claim root == 0 or not x.is_like(y)

  // The root's two signs give different answers, unless it's 0.
  if root != 0 { two_solutions_differ(q, root, x, y) }
  prove every other: Proportion {
    if q.is_solved_by(other) { other.is_like(x) or other.is_like(y) }
  } by {
    solution_has_a_root(q, root, other)

    // Each square root gives just one proportion.
    if q.formula_gives(root, other) {
      one_root_agrees(q, root, other, x)
    } else {
      one_root_agrees(q, -root, other, y)
    }
  }
}

proof fn solution_has_a_root(q: Quadratic, root: Int, x: Proportion) {
  require root * root == q.discriminant(), q.is_solved_by(x)
  claim q.formula_gives(root, x) or q.formula_gives(-root, x)

  (u, v) = (q.a * x.s + q.b * x.t, q.b * x.s + q.c * x.t)
  signs_are_opposite(root, x, u, v)
}

proof fn signs_are_opposite(root: Int, x: Proportion, u: Int, v: Int) {
  require u * u == root * root * x.t * x.t, v * v == root * root * x.s * x.s, x.s * u + x.t * v == 0
  claim (u == root * x.t and v == -root * x.s) or (u == -root * x.t and v == root * x.s)

  equal_squares(u, root * x.t)
}

proof fn one_root_agrees(q: Quadratic, root: Int, x: Proportion, y: Proportion) {
  require not q.is_zero(), q.formula_gives(root, x), q.formula_gives(root, y)
  claim x.is_like(y)

  gap = x.s * y.t - x.t * y.s
  prove q.a * gap == 0, q.c * gap == 0, (q.b - root) * gap == 0, (q.b + root) * gap == 0
}

proof fn two_solutions_differ(q: Quadratic, root: Int, x: Proportion, y: Proportion) {
  require root != 0, q.formula_gives(root, x), q.formula_gives(-root, y)
  claim not x.is_like(y)
}

pub proof fn both_signs_need_two_solutions(q: Quadratic, x: Proportion, y: Proportion) {
  require q.at(x) < 0 < q.at(y)
  claim q.discriminant() > 0

  mixed = q.a * x.s * y.s + q.b * (x.s * y.t + x.t * y.s) + q.c * x.t * y.t
  gap = x.s * y.t - x.t * y.s
  product_is_negative(q.at(x), q.at(y), mixed, q.discriminant(), gap)
}

proof fn product_is_negative(low: Int, high: Int, mixed: Int, n: Int, gap: Int) {
  require low < 0 < high, low * high == mixed * mixed - n * gap * gap
  claim n > 0
}

// Somewhere that a quadratic with two real solutions has this sign.
pub spec fn Quadratic.place_with(self, sign: Int) -> Proportion {
  opaque

  claim if @discriminant() > 0 and sign == 1 { @at(result) > 0 }
  claim if @discriminant() > 0 and sign == -1 { @at(result) < 0 }

  if @a == 0 { return Proportion { s: sign - @c, t: 2 * @b } }
  if (@a > 0) == (sign > 0) { Proportion { s: 1, t: 0 } } else { Proportion { s: -@b, t: @a } }
}
