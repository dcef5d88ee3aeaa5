// Why lines and conics follow composed and inverted maps, as points do.

part of rows

proof fn product_is_associative(a: Rows, b: Rows, c: Rows) {
  claim a.mul(b).mul(c) == a.mul(b.mul(c))

  transpose_of_product(b, c)
  product_applies_both(c.transposed(), b.transposed(), a.x)
  product_applies_both(c.transposed(), b.transposed(), a.y)
  product_applies_both(c.transposed(), b.transposed(), a.w)
}

proof fn product_of_multiple(m: Rows, n: Rows, k: Int) {
  claim m.mul(n.times(k)) == m.mul(n).times(k)

  prove n.times(k).transposed() == n.transposed().times(k)

  apply_is_linear(n.transposed(), m.x, k)
  apply_is_linear(n.transposed(), m.y, k)
  apply_is_linear(n.transposed(), m.w, k)
}

pub proof fn grouping_is_ignored(
  f: Rows,
  g: Rows,
  h: Rows,
  fg: Rows,
  gh: Rows,
  left: Rows,
  right: Rows,
) {
  require g.mul(f).reduces_to(fg), h.mul(fg).reduces_to(left)
  require h.mul(g).reduces_to(gh), gh.mul(f).reduces_to(right)
  claim left == right

  k = Factors { left: g.mul(f).scale(), right: h.mul(g).scale() }
  product_is_associative(h, g, f)
  product_of_multiple(h, fg, k.left)
  product_is_linear(gh, k.right, f)
  multiples_reduce_alike(h.mul(fg), left, gh.mul(f), right, k)
}

proof fn cofactors_of_product(m: Rows, n: Rows) {
  claim m.mul(n).cofactors() == m.cofactors().mul(n.cofactors())

  prove n.transposed().cofactors() == n.cofactors().transposed()

  cofactors_map_joins(n.transposed(), m.y, m.w)
  cofactors_map_joins(n.transposed(), m.w, m.x)
  cofactors_map_joins(n.transposed(), m.x, m.y)
}

proof fn cofactors_of_multiple(m: Rows, k: Int) {
  claim m.times(k).cofactors() == m.cofactors().times(k * k)
}

proof fn cofactors_of_reduced(first: Rows, second: Rows, both: Rows) {
  spec k = second.mul(first).scale()

  require second.mul(first).reduces_to(both)

  claim k * k != 0, second.cofactors().mul(first.cofactors()) == both.cofactors().times(k * k)

  cofactors_of_product(second, first)
  cofactors_of_multiple(both, k)
}

pub proof fn product_sends_line(
  first: Rows,
  second: Rows,
  both: Rows,
  l: Vector,
  m: Vector,
  n: Vector,
) {
  require first.cofactors().sends(l, m), second.cofactors().sends(m, n)
  require second.mul(first).reduces_to(both)
  claim both.cofactors().sends(l, n)

  k = second.mul(first).scale()
  cofactors_of_reduced(first, second, both)
  scaled_product_sends(first.cofactors(), second.cofactors(), both.cofactors(), k * k, l, m, n)
}

proof fn transpose_of_product(m: Rows, n: Rows) {
  claim m.mul(n).transposed() == n.transposed().mul(m.transposed())
}

proof fn pullback_is_symmetric(conic: Rows, map: Rows) {
  require conic.is_symmetric()
  claim conic.pulled_back(map).is_symmetric()

  // The transpose of MᵀCM is MᵀCᵀM.
  transpose_of_product(conic, map)
  transpose_of_product(conic.mul(map).transposed(), map)
  product_is_associative(map.transposed(), conic, map)
}

proof fn pullbacks_compose(conic: Rows, m: Rows, n: Rows) {
  require conic.is_symmetric()
  claim conic.pulled_back(m).pulled_back(n) == conic.pulled_back(m.mul(n))

  // Nᵀ(MᵀCM)N is regrouped as (MN)ᵀC(MN).
  half = conic.mul(m).transposed()
  pullback_is_symmetric(conic, m)
  transpose_of_product(conic.pulled_back(m), n)
  product_is_associative(n.transposed(), half, m)
  product_is_associative(n.transposed().mul(half), m, n)
  transpose_of_product(conic.mul(m), n)
  product_is_associative(conic, m, n)
}

proof fn pullback_of_multiple(conic: Rows, map: Rows, k: Int) {
  claim conic.times(k).pulled_back(map) == conic.pulled_back(map).times(k)
  claim conic.pulled_back(map.times(k)) == conic.pulled_back(map).times(k * k)

  // The conic is a factor of MᵀCM once, and the map twice.
  half = conic.mul(map).transposed()
  product_is_linear(conic, k, map)
  product_of_multiple(conic, map, k)
  prove conic.mul(map).times(k).transposed() == half.times(k)
  product_is_linear(half, k, map)
  product_of_multiple(half.times(k), map, k)
  scales_multiply(half.mul(map), k, k)
}

proof fn pullbacks_reduce_alike(
  m: Rows,
  n: Rows,
  both: Rows,
  k: Int,
  conic: Rows,
  halfway: Rows,
  in_turn: Rows,
  at_once: Rows,
) {
  require conic.is_symmetric(), m.mul(n) == both.times(k)
  require conic.pulled_back(m).reduces_to(halfway), halfway.pulled_back(n).reduces_to(in_turn)
  require conic.pulled_back(both).reduces_to(at_once)
  claim in_turn == at_once

  factors = Factors { left: conic.pulled_back(m).scale(), right: k * k }
  pullbacks_compose(conic, m, n)
  pullback_of_multiple(halfway, n, factors.left)
  pullback_of_multiple(conic, both, k)
  multiples_reduce_alike(halfway.pulled_back(n), in_turn, conic.pulled_back(both), at_once, factors)
}

pub proof fn product_sends_conic(
  first: Rows,
  second: Rows,
  both: Rows,
  conic: Rows,
  halfway: Rows,
  in_turn: Rows,
  at_once: Rows,
) {
  require conic.is_symmetric(), second.mul(first).reduces_to(both)
  require first.sends_conic(conic, halfway), second.sends_conic(halfway, in_turn)
  require both.sends_conic(conic, at_once)
  claim in_turn == at_once

  k = second.mul(first).scale()
  (m, n) = (first.cofactors().transposed(), second.cofactors().transposed())
  cofactors_of_reduced(first, second, both)
  transpose_of_product(second.cofactors(), first.cofactors())
  pullbacks_reduce_alike(
    m,
    n,
    both.cofactors().transposed(),
    k * k,
    conic,
    halfway,
    in_turn,
    at_once,
  )
}
