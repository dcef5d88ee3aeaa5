// The order of crossings on generated conics, against the real-number model.

import projective { NoDirection, Point, join }
import ./helpers { Near, Small, map_array, point, refusal, small_conic }
import ./root_helpers { real_heading }

// A point of the walk that's further back than any finite crossing that such small numbers can
// give.
fn far_behind(from: Point, toward: Point) -> Point {
  (a, b) = (from.coordinates(), toward.coordinates())
  Point.from_big(map_array([0, 1, 2], i => {
    a[i].mul(b[2]).mul_int(1_000_001).sub(b[i].mul(a[2]).mul_int(1_000_000))
  }))
}

test "in real numbers, the second crossing lies from the first as B does from A" (
  k: [Small; 6],
  a: Near,
  b: Near,
) {
  (given, from, toward) = (small_conic(k), point(a), point(b))
  said = refusal(() => given.root_crossings_in_order(from, toward))
  unordered = given.root_crossings(join(from, toward)) catch e {
    expect said == "{e}"
    return
  }

  at_infinity = [from, toward].filter(end => end.is_at_infinity())
  if unordered.size == 2
      and not at_infinity.is_empty()
      and not at_infinity.any(end => given.has(end)) {
    expect given.root_crossings_in_order(from, toward) fails NoDirection { .. }
    return
  }

  found = given.root_crossings_in_order(from, toward)
  expect found == unordered or found == unordered.reversed()
  [first, second] = found else return
  if from.is_at_infinity() and given.has(from) {
    expect first == from.to_root()
  } else if toward.is_at_infinity() {
    expect second == toward.to_root()
  } else if found.any(end => end.is_at_infinity()) {
    starts_inside =
      given.kind() == :parabola and given.root_tangents_from(far_behind(from, toward)).is_empty()
    expect first.is_at_infinity() == starts_inside
  } else {
    expect real_heading(first, second) == real_heading(from.to_root(), toward.to_root())
  }
}
