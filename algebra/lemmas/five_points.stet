// Why only one conic has five points, of which no four line up.
//
// Take three that make a triangle as the axes. A conic through them is then pyw + qwx + rxy = 0,
// and the other two points put two independent conditions on p : q : r.

part of rows

// At most one triple among the four lines up.
pub spec fn is_bent(a: Vector, b: Vector, c: Vector, d: Vector) -> Bool {
  not has_two_zeros(volume(a, b, c), volume(a, b, d), volume(a, c, d), volume(b, c, d))
}

spec fn has_two_zeros(p: Int, q: Int, r: Int, s: Int) -> Bool {
  (p == 0 and q == 0) or (r == 0 and s == 0) or ((p == 0 or q == 0) and (r == 0 or s == 0))
}

spec fn has_no_zero(p: Int, q: Int, r: Int) -> Bool { p != 0 and q != 0 and r != 0 }

spec data Axes { a: Vector, b: Vector, c: Vector }

spec fn Axes.volume(self) -> Int { volume(@a, @b, @c) }

spec fn Axes.matrix(self) -> Rows { Rows { x: @a, y: @b, w: @c }.transposed() }

// A point's coordinates on these axes.
spec fn Axes.place(self, v: Vector) -> Vector {
  Vector { x: volume(@b, @c, v), y: volume(@c, @a, v), w: volume(@a, @b, v) }
}

spec fn Axes.are_on(self, conic: Rows) -> Bool {
  conic.is_symmetric() and conic.form(@a) == 0 and conic.form(@b) == 0 and conic.form(@c) == 0
}

// Some side misses both points, and their join misses the opposite corner.
spec fn Axes.tell_apart(self, d: Vector, e: Vector) -> Bool {
  has_no_zero(volume(@b, @c, d), volume(@b, @c, e), volume(@a, d, e))
    or has_no_zero(volume(@c, @a, d), volume(@c, @a, e), volume(@b, d, e))
    or has_no_zero(volume(@a, @b, d), volume(@a, @b, e), volume(@c, d, e))
}

// What p, q and r are multiplied by at a point.
spec fn condition(v: Vector) -> Vector { Vector { x: v.y * v.w, y: v.w * v.x, w: v.x * v.y } }

// These are p, q and r.
spec fn Rows.mixed_terms(self) -> Vector { Vector { x: @y.w, y: @x.w, w: @x.y } }

spec fn Rows.has_no_squares(self) -> Bool {
  @is_symmetric() and @x.x == 0 and @y.y == 0 and @w.w == 0
}

proof fn axes_remove_squares(conic: Rows, axes: Axes) {
  require axes.are_on(conic)
  claim conic.pulled_back(axes.matrix()).has_no_squares()

  pullback_is_symmetric(conic, axes.matrix())
}

proof fn form_is_mixed_terms(conic: Rows, v: Vector) {
  require conic.has_no_squares()
  claim conic.form(v) == 2 * dot(conic.mixed_terms(), condition(v))
}

proof fn cramers_rule(axes: Axes, v: Vector) {
  claim axes.matrix().apply(axes.place(v)) == v.times(axes.volume())
}

proof fn point_gives_condition(conic: Rows, axes: Axes, v: Vector) {
  require axes.are_on(conic), axes.volume() != 0, conic.form(v) == 0
  claim dot(conic.pulled_back(axes.matrix()).mixed_terms(), condition(axes.place(v))) == 0

  axes_remove_squares(conic, axes)
  cramers_rule(axes, v)
  side_ignores_scale(conic, v, axes.volume())
  pullback_has_preimages(conic, axes.matrix(), axes.place(v))
  form_is_mixed_terms(conic.pulled_back(axes.matrix()), axes.place(v))
}

// This is the Grassmann-Plücker relation.
proof fn volumes_are_related(a: Vector, b: Vector, c: Vector, d: Vector, e: Vector) {
  claim volume(c, a, d) * volume(a, b, e) - volume(a, b, d) * volume(c, a, e)
    == volume(a, b, c) * volume(a, d, e)
}

proof fn conditions_differ(u: Vector, v: Vector, k: Int, join: Vector) {
  require k != 0, cross(u, v) == join.times(k)
  require has_no_zero(u.x, v.x, join.x)
    or has_no_zero(u.y, v.y, join.y)
    or has_no_zero(u.w, v.w, join.w)
  claim not cross(condition(u), condition(v)).is_zero()

  (n, both) = (cross(u, v), cross(condition(u), condition(v)))

  // Each of these is a product, so it's 0 only if a factor is.
  prove both.x == -u.x * v.x * n.x, both.y == -u.y * v.y * n.y, both.w == -u.w * v.w * n.w
  product_of_four(u.x, v.x, k, join.x)
  product_of_four(u.y, v.y, k, join.y)
  product_of_four(u.w, v.w, k, join.w)
}

proof fn conditions_are_independent(axes: Axes, d: Vector, e: Vector) {
  require axes.volume() != 0, axes.tell_apart(d, e)
  claim not cross(condition(axes.place(d)), condition(axes.place(e))).is_zero()

  Axes { a, b, c } = axes

  // On these axes, the two points' join is a multiple of `join`.
  volumes_are_related(a, b, c, d, e)
  volumes_are_related(b, c, a, d, e)
  volumes_are_related(c, a, b, d, e)
  vectors.volume_in_any_order(a, b, c)
  vectors.volume_in_any_order(b, c, a)
  join = Vector { x: volume(a, d, e), y: volume(b, d, e), w: volume(c, d, e) }
  conditions_differ(axes.place(d), axes.place(e), axes.volume(), join)
}

proof fn product_cancels(m: Rows, n: Rows, axes: Axes) {
  require axes.volume() != 0, m.mul(axes.matrix()) == n.mul(axes.matrix())
  claim m == n

  triangle_fixes_matrix(m, n, axes.a, axes.b, axes.c)
}

proof fn pullback_cancels(m: Rows, n: Rows, axes: Axes) {
  require axes.volume() != 0, m.pulled_back(axes.matrix()) == n.pulled_back(axes.matrix())
  claim m == n

  product_cancels(m.mul(axes.matrix()).transposed(), n.mul(axes.matrix()).transposed(), axes)
  product_cancels(m, n, axes)
}

proof fn mixed_terms_fix_conic(m: Rows, n: Rows) {
  require m.has_no_squares(), n.has_no_squares(), not n.is_zero()
  require cross(m.mixed_terms(), n.mixed_terms()).is_zero()
  claim n.mixed_terms().last() != 0
  claim m.times(n.mixed_terms().last()) == n.times(m.mixed_terms().last())
}

proof fn axes_fix_conic(m: Rows, n: Rows, axes: Axes, d: Vector, e: Vector) {
  require axes.volume() != 0, axes.tell_apart(d, e), m.is_lowest(), n.is_lowest(), not n.is_zero()
  require axes.are_on(m), m.form(d) == 0, m.form(e) == 0
  require axes.are_on(n), n.form(d) == 0, n.form(e) == 0
  claim m == n

  (new_m, new_n) = (m.pulled_back(axes.matrix()), n.pulled_back(axes.matrix()))
  point_gives_condition(m, axes, d)
  point_gives_condition(m, axes, e)
  point_gives_condition(n, axes, d)
  point_gives_condition(n, axes, e)
  conditions_are_independent(axes, d, e)
  (u, v) = (new_m.mixed_terms(), new_n.mixed_terms())
  vectors.join_is_unique(condition(axes.place(d)), condition(axes.place(e)), u, v)
  axes_remove_squares(m, axes)
  axes_remove_squares(n, axes)
  transpose_keeps_determinant(Rows { x: axes.a, y: axes.b, w: axes.c })
  pullback_is_a_conic(n, axes.matrix())
  mixed_terms_fix_conic(new_m, new_n)
  pullback_of_multiple(m, axes.matrix(), v.last())
  pullback_of_multiple(n, axes.matrix(), u.last())
  pullback_cancels(m.times(v.last()), n.times(u.last()), axes)
  lowest_is_unique(m, v.last(), n, u.last())
}

// Of any three triples among five points, two share two points. So they can't all line up.
proof fn three_triples_overlap(
  abc: Int,
  abd: Int,
  abe: Int,
  acd: Int,
  ace: Int,
  ade: Int,
  bcd: Int,
  bce: Int,
  bde: Int,
  cde: Int,
) {
  require not has_two_zeros(abc, abd, acd, bcd), not has_two_zeros(abc, abe, ace, bce)
  require not has_two_zeros(abd, abe, ade, bde), not has_two_zeros(acd, ace, ade, cde)
  require not has_two_zeros(bcd, bce, bde, cde)
  claim has_no_zero(bcd, bce, ade) or has_no_zero(-acd, -ace, bde) or has_no_zero(abd, abe, cde)
}

proof fn axes_tell_apart(a: Vector, b: Vector, c: Vector, d: Vector, e: Vector) {
  require is_bent(a, b, c, d), is_bent(a, b, c, e), is_bent(a, b, d, e), is_bent(a, c, d, e)
  require is_bent(b, c, d, e)
  claim Axes { a, b, c }.tell_apart(d, e)

  vectors.volume_in_any_order(a, c, d)
  vectors.volume_in_any_order(a, c, e)
  three_triples_overlap(
    volume(a, b, c),
    volume(a, b, d),
    volume(a, b, e),
    volume(a, c, d),
    volume(a, c, e),
    volume(a, d, e),
    volume(b, c, d),
    volume(b, c, e),
    volume(b, d, e),
    volume(c, d, e),
  )
}

pub proof fn bent_if_not_in_line(a: Vector, b: Vector, c: Vector, d: Vector) {
  require not in_line(a, b, c, d), not in_line(a, c, b, d), not in_line(a, d, b, c)
  require not in_line(b, c, a, d), not in_line(b, d, a, c), not in_line(c, d, a, b)
  claim is_bent(a, b, c, d)

  vectors.volume_in_any_order(a, b, c)
  vectors.volume_in_any_order(a, b, d)
  vectors.volume_in_any_order(a, c, d)
  vectors.volume_in_any_order(b, c, d)
}

proof fn bent_in_any_order(a: Vector, b: Vector, c: Vector, d: Vector) {
  require is_bent(a, b, c, d)
  claim is_bent(a, b, d, c), is_bent(a, c, b, d)

  vectors.volume_in_any_order(a, b, c)
  vectors.volume_in_any_order(a, c, d)
  vectors.volume_in_any_order(b, c, d)
}

pub proof fn five_points_fix_conic(
  m: Rows,
  n: Rows,
  a: Vector,
  b: Vector,
  c: Vector,
  d: Vector,
  e: Vector,
) {
  require is_bent(a, b, c, d), is_bent(a, b, c, e), is_bent(a, b, d, e), is_bent(a, c, d, e)
  require is_bent(b, c, d, e)
  require m.is_symmetric(), m.is_lowest(), n.is_symmetric(), n.is_lowest(), not n.is_zero()
  require m.form(a) == 0, m.form(b) == 0, m.form(c) == 0, m.form(d) == 0, m.form(e) == 0
  require n.form(a) == 0, n.form(b) == 0, n.form(c) == 0, n.form(d) == 0, n.form(e) == 0
  claim m == n

  if volume(a, b, c) != 0 {
    axes_tell_apart(a, b, c, d, e)
    axes_fix_conic(m, n, Axes { a, b, c }, d, e)
  } else {
    // The first three line up, so c and d change places.
    bent_in_any_order(a, b, c, d)
    bent_in_any_order(a, c, d, e)
    bent_in_any_order(b, c, d, e)
    axes_tell_apart(a, b, d, c, e)
    axes_fix_conic(m, n, Axes { a, b, c: d }, c, e)
  }
}
