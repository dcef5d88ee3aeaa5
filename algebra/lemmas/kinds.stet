// Why a few signs say what kind a conic is.

part of spans

pub proof fn signs_give_kind(conic: Rows) {
  spec center = conic.center()

  require conic.is_symmetric(), conic.determinant() != 0

  claim if center.w < 0 { conic.is_cut_by(line_at_infinity()) }
  claim if center.w == 0 { conic.is_touched_by(line_at_infinity()) }
  claim if center.w > 0 { conic.is_missed_by(line_at_infinity()) }
  claim if center.w > 0 {
    conic.is_empty() == ((conic.determinant() < 0) == (conic.x.x < 0))
  }

  span = Span { p: Vector { x: 1, y: 0, w: 0 }, q: Vector { x: 0, y: 1, w: 0 } }
  prove span.quadratic(conic).discriminant() == -center.w
  two_solutions_cut(span, conic, line_at_infinity())

  // A parabola touches the line at infinity in the direction of its axis.
  if center.w == 0 { center_is_on_parabola(conic) }
  if center.w > 0 {
    quadratics.solutions_need_a_square(span.quadratic(conic), 0)
    no_solution_no_crossing(span, conic, line_at_infinity())
    if (conic.determinant() < 0) == (conic.x.x < 0) {
      like_signs_leave_it_empty(conic)
    } else {
      center_is_inside(conic)
    }
  }
}

proof fn form_at_center(conic: Rows) {
  claim conic.form(conic.center()) == conic.center().w * conic.determinant()
}

proof fn center_is_on_parabola(conic: Rows) {
  require conic.determinant() != 0, conic.center().is_at_infinity()
  claim conic.meets(line_at_infinity(), conic.center())
}

proof fn center_is_inside(conic: Rows) {
  require conic.is_symmetric(), conic.determinant() != 0, conic.center().w > 0
  require (conic.determinant() < 0) != (conic.x.x < 0)
  claim not conic.is_empty()

  (center, far) = (conic.center(), Vector { x: 1, y: 0, w: 0 })
  form_at_center(conic)
  prove conic.x.x != 0
  if conic.x.x < 0 {
    has_both_sides(conic, far, center)
  } else {
    has_both_sides(conic, center, far)
  }
}

proof fn has_both_sides(conic: Rows, below: Vector, above: Vector) {
  require conic.form(below) < 0 < conic.form(above)
  claim not conic.is_empty()
}

proof fn like_signs_leave_it_empty(conic: Rows) {
  require conic.is_symmetric(), conic.determinant() != 0, conic.center().w > 0
  require (conic.determinant() < 0) == (conic.x.x < 0)
  claim conic.is_empty()

  a = conic.x.x
  prove every v: Vector {
    v.is_zero() or if a < 0 { conic.form(v) < 0 } else { conic.form(v) > 0 }
  } by {
    // Each square has a positive weight, so their sum is positive.
    squares_are_completed(conic, v)
  }
}

// The coordinates in which the conic's form is a sum of squares.
spec fn completed(conic: Rows, v: Vector) -> Vector {
  Vector { x: dot(conic.x, v), y: conic.center().w * v.y - conic.center().y * v.w, w: v.w }
}

proof fn squares_are_completed(conic: Rows, v: Vector) {
  spec u = completed(conic, v)
  spec center = conic.center()

  require conic.is_symmetric(), conic.x.x != 0, center.w != 0, not v.is_zero()

  claim not u.is_zero() by { cases v.w == 0, v.y == 0 }
  claim conic.x.x * center.w * conic.form(v)
    == center.w * u.x * u.x + u.y * u.y + conic.x.x * conic.determinant() * u.w * u.w
}
