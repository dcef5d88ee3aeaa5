// How a conic's equation and its matrix go together.

part of equations

pub proof fn matrix_has_the_solutions(equation: Equation, conic: Rows, point: Vector) {
  require equation.matrix().reduces_to(conic)
  claim (conic.form(point) == 0) == (equation.at(point) == 0)

  rows.reduced_has_same_points(equation.matrix(), conic, point)
}

proof fn matrix_is_linear(equation: Equation, k: Int) {
  claim equation.times(k).matrix() == equation.matrix().times(k)
}

pub proof fn matrices_are_as_proportional(p: Equation, q: Equation) {
  claim p.matrix().is_proportional_to(q.matrix()) == p.is_proportional_to(q)
}

// The terms of a symmetric matrix's form, which Conic.coefficients starts from.
pub spec fn terms_of(m: Rows) -> Equation {
  Equation { a: m.x.x, b: 2 * m.x.y, c: m.y.y, d: 2 * m.x.w, e: 2 * m.y.w, f: m.w.w }
}

pub spec fn common_factor(m: Rows) -> Int {
  if m.x.x % 2 == 0 and m.y.y % 2 == 0 and m.w.w % 2 == 0 { 2 } else { 1 }
}

pub proof fn terms_reduce(conic: Rows, sign: Int, found: Equation) {
  require conic.is_symmetric(), conic.is_lowest(), sign == 1 or sign == -1
  require sign * terms_of(conic).first() > 0
  require found.times(common_factor(conic)) == terms_of(conic).times(sign)
  claim found.matrix().reduces_to(conic), found.is_lowest()

  scale = if common_factor(conic) == 2 { sign } else { 2 * sign }
  prove found.matrix() == conic.times(scale)
  rows.scale_of_multiple(conic, scale)
  prove every way: Factoring { way.factor <= 1 or found != way.rest.times(way.factor) } by {
    matrix_is_linear(way.rest, way.factor)
    rows.factor_is_at_most_scale(way.rest.matrix(), way.factor, conic, scale)
  }
}
