import projective { Conic, Line, NoTangent, Point, RootPoint, RootTangent, meet_roots }
import ./helpers { Grid, Near, Small, axes, bowl, circle, perspective, point, refusal, small_conic }
import ./root_helpers {
  is_nothing, printed, real_dot, real_gradient, reals, reals_are_proportional,
}

fn described(tangents: [RootTangent]) -> List<Text> {
  printed(tangents.map(tangent => "{tangent.line} at {tangent.point}"))
}

test "a point outside a circle has two tangents, though they need a root" {
  tangents = circle().root_tangents_from(Point.at(6, 0)).sorted_by(each => "{each.line}")
  expect described(tangents) == [
    "[-1/6 : -sqrt(11/900) : 1] at (25/6 : sqrt(275/36) : 1)",
    "[-1/6 : sqrt(11/900) : 1] at (25/6 : -sqrt(275/36) : 1)",
  ]
  expect tangents[0].point.to_floats() == (4.166666666666667, 2.7638539919628333)
  expect "{meet_roots(tangents[0].line, tangents[1].line)}" == "(6 : 0 : 1)"
  expect "{meet_roots(tangents[0].line, Line.new(1, 0, 0).to_root())}" == "(0 : sqrt(900/11) : 1)"
}

test "a point on a circle has one tangent, and a point inside has none" {
  expect described(circle().root_tangents_from(Point.at(3, 4))) == ["[-3 : -4 : 25] at (3 : 4 : 1)"]
  expect circle().root_tangents_from(Point.at(1, 1)).is_empty()
}

test "the tangents from a hyperbola's center touch it at infinity" {
  expect described(Conic.new([1, 0, -2, 0, 0, -1]).root_tangents_from(Point.at(0, 0)))
    == ["[-sqrt(1/2) : 1 : 0] at (sqrt(2) : 1 : 0)", "[sqrt(1/2) : 1 : 0] at (-sqrt(2) : 1 : 0)"]
}

test "one of a parabola's tangents from a point at infinity is the line at infinity" {
  expect described(bowl().root_tangents_from(Point.new(1, 2, 0)))
    == ["[-2 : 1 : 1] at (1 : 1 : 1)", "[0 : 0 : 1] at (0 : 1 : 0)"]
}

test "an empty conic has polars, but no crossings or tangents" {
  empty = Conic.new([1, 0, 1, 0, 0, 1])
  polar = empty.polar(Point.at(1, 2)) else panic("the point isn't singular")
  expect "{polar}" == "[1 : 2 : 1]"
  expect empty.root_crossings(polar).is_empty()
  expect empty.root_tangents_from(Point.at(1, 2)).is_empty()
}

test "a pair of lines has no tangents but its own, which may have a root" {
  pair = Conic.new([1, 0, -2, 0, 0, 0])
  expect "{pair.root_tangent_at(RootPoint.new([0, 1, 1], [1, 0, 0], 2))}" == "[-sqrt(1/2) : 1 : 0]"
  expect pair.root_tangents_from(Point.at(1, 0)).is_empty()
  expect pair.root_tangents_from(Point.at(0, 0)) fails NoTangent.singular(_)
  expect described(axes().root_tangents_from(Point.at(0, 1))) == ["[1 : 0 : 0] at (0 : 1 : 1)"]
}

test "a root point that's off the conic or singular has no tangent" {
  expect refusal(() => circle().root_tangent_at(RootPoint.new([0, 1, 1], [1, 0, 0], 2)))
    == "(sqrt(2) : 1 : 1) isn't on the conic"

  one_line = Conic.new([1, 0, 0, 0, 0, 0])
  expect refusal(() => one_line.root_tangent_at(RootPoint.new([0, 0, 1], [0, 1, 0], 2)))
    == "the conic is degenerate, and has no single tangent at (0 : sqrt(2) : 1)"
}

test "tangents really touch, and are the ordinary ones if there are any" (
  k: [Small; 6],
  near: Near,
) {
  (given, eye) = (small_conic(k), point(near))
  expect refusal(() => given.root_tangent_at(eye.to_root())) == refusal(() => given.tangent_at(eye))
  found = given.root_tangents_from(eye) catch e {
    expect e == :singular(eye) and refusal(() => given.tangents_from(eye)) == "{e}"
    return
  }

  for tangent in found {
    (along, touching) = (reals(tangent.line.coefficients()), reals(tangent.point.coordinates()))
    expect is_nothing(real_dot(along, reals(eye.to_root().coordinates())))
    expect is_nothing(real_dot(along, touching))
    expect reals_are_proportional(along, real_gradient(given, touching))
    expect given.root_tangent_at(tangent.point) == tangent.line
  }

  ordinary = given.tangents_from(eye) catch _ {
    expect given.tangents_from(eye) fails :irrational
    expect found.size == 2 and found[0].line != found[1].line
    return
  }

  expect found.map(tangent => tangent.line) == ordinary.map(each => each.to_root())
}

type Column = Int where 0 <= it < 800
type Row = Int where 0 <= it < 600

test "every pixel outside a circle has two tangents, in any perspective" (
  x: Column,
  y: Row,
  matrix: Grid,
) {
  pond = Conic.new([1, 0, 1, -800, -600, 400 * 400 + 300 * 300 - 150 * 150])
  tangents = pond.root_tangents_from(Point.at(x, y))
  expect tangents.size == 1 + ((x - 400).pow(2) + (y - 300).pow(2) - 150 * 150).sign()

  map = perspective(matrix)
  expect Set.of(map.map_conic(pond).root_tangents_from(map.map_point(Point.at(x, y))))
    == Set.of(tangents.map(each => {
      RootTangent { line: map.map_root_line(each.line), point: map.map_root_point(each.point) }
    }))
}
