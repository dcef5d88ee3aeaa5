import big { Integer }
import projective { Conic, Line, Perspective, RootPoint, join_roots }
import ./helpers { Grid, Near, Small, axes, circle, line, perspective, refusal, small_conic }
import ./root_helpers { is_nothing, printed, real_dot, real_gradient, reals }

test "a line cuts a circle where integers can't say" {
  ends = circle().root_crossings(Line.new(0, 1, -1)).sorted_by(end => "{end}")
  expect printed(ends) == ["(-sqrt(24) : 1 : 1)", "(sqrt(24) : 1 : 1)"]
  expect ends[1].to_floats() == (4.898979485566356, 1.0)
  expect ends[1].to_ordinary() is none

  chord = join_roots(ends[0], ends[1])
  expect "{chord}" == "[0 : -1 : 1]" and chord.to_ordinary() == Line.new(0, 1, -1)
  expect circle().crossings(Line.new(0, 1, -1)) fails :irrational
}

test "a line cuts a circle at whole numbers, touches it or misses it" {
  expect printed(circle().root_crossings(Line.new(0, 1, -3))) == ["(-4 : 3 : 1)", "(4 : 3 : 1)"]
  expect printed(circle().root_crossings(Line.new(0, 1, -5))) == ["(0 : 5 : 1)"]
  expect circle().root_crossings(Line.new(0, 1, -6)).is_empty()
}

test "crossings with a root may be at infinity" {
  ends = Conic.new([1, 0, -2, 0, 0, -1]).root_crossings(Line.at_infinity())
  expect printed(ends) == ["(-sqrt(2) : 1 : 0)", "(sqrt(2) : 1 : 0)"]
  expect ends.all(end => end.is_at_infinity() and end.to_floats() is none)
}

test "a crossing's float is right though its terms nearly cancel" {
  (zero, one) = (Integer.from_int(0), Integer.from_int(1))
  far = Integer.from_int(10).pow(20)
  parabola = Conic.from_big([one, zero, zero, far.mul_int(-2), one.neg(), one])
  ends = parabola.root_crossings(Line.new(0, 1, 0))
  expect Set.of(ends) == Set.of([one, one.neg()].map(sign => {
    RootPoint.from_big([far, zero, one], [sign, zero, zero], far.mul(far).sub_int(1))
  }))

  expect ends.filter_map(end => end.to_floats()).sorted_by(floats => floats.0)
    == [(5e-21, 0.0), (2e20, 0.0)]
}

test "a pair of lines has crossings too, except with one of its own" {
  expect printed(Conic.new([1, 0, -2, 0, 0, 0]).root_crossings(Line.new(0, 1, -1)))
    == ["(-sqrt(2) : 1 : 1)", "(sqrt(2) : 1 : 1)"]
  expect refusal(() => axes().root_crossings(Line.new(1, 0, 0)))
    == "the whole line is part of the conic"
}

test "the image of a crossing is a crossing of the images" (matrix: Grid) {
  chord = Line.new(0, 1, -1)
  for map in [Perspective.new([[1, 0, 0], [0, 1, 0], [1, 0, 1]]), perspective(matrix)] {
    expect Set.of(map.map_conic(circle()).root_crossings(map.map_line(chord)))
      == Set.of(circle().root_crossings(chord).map(end => map.map_root_point(end)))
  }
}

test "crossings are really on both, and are the ordinary ones if there are any" (
  k: [Small; 6],
  near: Near,
) {
  (given, cutting) = (small_conic(k), line(near))
  found = given.root_crossings(cutting) catch e {
    expect e == :infinitely_many
    expect given.crossings(cutting) fails :infinitely_many
    return
  }

  for end in found {
    values = reals(end.coordinates())
    expect is_nothing(real_dot(values, real_gradient(given, values)))
    expect is_nothing(real_dot(values, reals(cutting.to_root().coefficients())))
  }

  ordinary = given.crossings(cutting) catch e {
    expect e == :irrational and found.size == 2 and found[0] != found[1]
    return
  }

  expect found == ordinary.map(end => end.to_root())
}
