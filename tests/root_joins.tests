import big { Integer }
import projective {
  Line, RootDegenerate, RootLine, RootPoint, TwoRoots, join, join_roots, meet_roots,
}
import ./helpers { Far, Grid, map_array, perspective, point, refusal }
import ./root_helpers { Given, real_cross, reals, reals_are_proportional, root_line, root_point }

fn across(d: Int) -> RootPoint { RootPoint.new([0, 0, 1], [1, 0, 0], d) }

fn up(d: Int) -> RootPoint { RootPoint.new([0, 0, 1], [0, 1, 0], d) }

test "two points join if one root is the other in disguise" {
  joined = join_roots(across(2), up(8))
  expect "{joined}" == "[-sqrt(1/2) : -sqrt(1/8) : 1]"
  expect not joined.has(across(3))
}

test "two points with different roots join only on an ordinary line" {
  expect "{join_roots(across(2), across(3))}" == "[0 : 1 : 0]"
  expect refusal(() => join_roots(across(2), up(3)))
    == "the answer needs two different square roots"
}

test "two lines with different roots meet only at an ordinary point" {
  upright = RootLine.new([1, 0, 0], [0, 0, 1], 2)
  expect "{meet_roots(upright, RootLine.new([1, 0, 0], [0, 0, 1], 3))}" == "(0 : 1 : 0)"
  expect meet_roots(upright, RootLine.new([0, 1, 0], [0, 0, 1], 3)) fails TwoRoots {}
}

test "two that coincide are named" {
  expect refusal(() => join_roots(across(2), RootPoint.new([0, 0, 2], [1, 0, 0], 8)))
    == "points 0 and 1 coincide at (sqrt(2) : 0 : 1)"

  (l, m) = (RootLine.new([0, 0, 1], [1, 0, 0], 2), RootLine.new([2, 0, 0], [0, 0, 1], 2))
  expect refusal(() => meet_roots(l, m)) == "lines 0 and 1 coincide on [sqrt(2) : 0 : 1]"
}

test "different roots are told apart in any perspective" (matrix: Grid) {
  map = perspective(matrix)
  [p, q, r, s] = map_array([across(2), across(3), up(3), up(8)], each => map.map_root_point(each))
  expect join_roots(p, q) == map.map_line(Line.new(0, 1, 0)).to_root()
  expect join_roots(p, r) fails TwoRoots {}
  expect join_roots(p, s) == map.map_root_line(join_roots(across(2), up(8)))
}

test "converted points join as the ordinary ones do" (a: Far, b: Far) {
  (p, q) = (point(a), point(b))
  if p == q { return }
  expect join_roots(p.to_root(), q.to_root()) == join(p, q).to_root()
}

// The real line that joins two points, with the signs of their roots changed or not.
fn real_join(p: RootPoint, p_sign: Int, q: RootPoint, q_sign: Int) -> List<Integer> {
  ends = [(p, p_sign), (q, q_sign)].map(((end, sign)) => {
    (whole, root, d) = end.coordinates()
    reals((whole, map_array(root, n => n.mul_int(sign)), d))
  })

  real_cross(ends[0], ends[1])
}

// A line can be written with √d, √e or √(de) alone just if it stays put when √e, √d or both change
// sign.
test "a join is the real one, and is refused only if no one root can write it" (
  a: Given,
  b: Given,
) {
  (p, q) = (root_point(a), root_point(b))
  if p == q {
    expect join_roots(p, q) fails RootDegenerate.points_coincide([0, 1], _)
    return
  }

  real = real_join(p, 1, q, 1)
  joined = join_roots(p, q) catch TwoRoots(_) {
    expect (a.d * b.d).isqrt().pow(2) != a.d * b.d
    expect [(1, -1), (-1, 1), (-1, -1)].all(
      ((i, j)) => not reals_are_proportional(real, real_join(p, i, q, j))
    )
    expect meet_roots(root_line(a), root_line(b)) fails TwoRoots {}
    return
  }

  expect reals_are_proportional(reals(joined.coefficients()), real)
  expect joined.has(p) and joined.has(q) and join_roots(q, p) == joined

  // Zeros stand for the same triple in both helpers, so the lines have the points' numbers.
  expect meet_roots(root_line(a), root_line(b)).coordinates() == joined.coefficients()
}
