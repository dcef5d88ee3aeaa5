import big { Integer }
import projective { AllZero, Conic, ConicKind, Perspective, Point }
import ./helpers {
  Grid, Near, Small, bowl, circle, conic, map_array, perspective, point, small_conic, tilt,
}

fn kind_of(coefficients: [Int; 6]) -> ConicKind { conic(coefficients).kind() }

test kind_of {
  [1, 0, 4, 0, 0, -25]  => :ellipse
  [-1, 0, -1, 6, 0, -5] => :ellipse
  [1, 0, 1, -6, 0, 5]   => :ellipse
  [1, 0, 0, 0, -1, 0]   => :parabola
  [1, 2, 1, 1, -1, 0]   => :parabola
  [0, 1, 0, 0, 0, -1]   => :hyperbola
  [1, 0, -1, 0, 0, 0]   => :degenerate
  [1, 0, 0, 0, 0, -1]   => :degenerate
  [1, 0, 1, 0, 0, 0]    => :degenerate
  [0, 0, 0, 0, 0, 1]    => :degenerate
  [1, 0, 1, 0, 0, 1]    => :empty
  [-2, 1, -3, 0, 0, -1] => :empty
}

test "a map that leaves infinity where it is keeps a conic's kind" (top: [[Int; 3]; 2]) {
  map = Perspective.new([top[0], top[1], [0, 0, 7]]) catch _ { return }
  for (given, kind) in [
    (conic([1, 0, 1, 0, 0, -1]), ConicKind.ellipse),
    (bowl(), ConicKind.parabola),
    (conic([0, 1, 0, 0, 0, -1]), ConicKind.hyperbola),
    (conic([1, 0, 1, 0, 0, 0]), ConicKind.degenerate),
    (conic([1, 0, 1, 0, 0, 1]), ConicKind.empty),
  ] {
    expect map.map_conic(given).kind() == kind
  }
}

test "no perspective makes a conic empty or degenerate, or stops it being so" (
  matrix: Grid,
  k: [Small; 6],
) {
  given = small_conic(k)
  (before, after) = (given.kind(), perspective(matrix).map_conic(given).kind())
  expect (before == :empty) == (after == :empty)
  expect (before == :degenerate) == (after == :degenerate)
}

fn equation(coefficients: [Int; 6]) -> Text { "{conic(coefficients)}" }

test equation {
  [-3, 0, -12, 0, 0, 75] => "x^2 + 4y^2 - 25 = 0"
  [1, -2, 3, -4, 5, -6]  => "x^2 - 2xy + 3y^2 - 4x + 5y - 6 = 0"
  [0, -4, 0, 0, 0, 4]    => "xy - 1 = 0"
  [2, 2, 0, 0, -2, 0]    => "x^2 + xy - y = 0"
  [0, 0, 0, 0, 0, -9]    => "1 = 0"
}

test "six zeros are refused" { expect Conic.new([0, 0, 0, 0, 0, 0]) fails AllZero {} }

test "a conic has the points that solve its equation" (k: [Small; 6], near: Near) {
  ([a, b, c, d, e, f], (x, y, w)) = (k, near)
  if k.all(n => n == 0) or near == (0, 0, 0) { return }
  sum = a * x * x + b * x * y + c * y * y + d * x * w + e * y * w + f * w * w
  expect Conic.new([a, b, c, d, e, f]).has(point(near)) == (sum == 0)
}

test "proportional equations are equal conics" (coefficients: [Int; 6], factor: Integer) {
  if factor.is_zero() or coefficients.all(n => n == 0) { return }
  given = Conic.new(coefficients)
  scaled = Conic.from_big(map_array(coefficients, n => factor.mul_int(n)))
  expect scaled == given and Set.of([scaled, given]).size == 1
  expect Conic.from_big(given.coefficients()) == given

  var common = big.Nat.zero()
  for n in given.coefficients() { common = common.gcd(n.magnitude) }
  expect common.to_u64() == 1
}

test "a circle is seen as any kind of conic" {
  expect Perspective.new([[2, 0, 0], [0, 1, 0], [0, 0, 1]]).map_conic(circle())
    == Conic.new([1, 0, 4, 0, 0, -100])

  // Each map sends the line y = height to infinity.
  for (height, kind) in [(6, ConicKind.ellipse), (5, :parabola), (4, :hyperbola)] {
    expect Perspective.new([[1, 0, 0], [0, 1, 0], [0, -1, height]]).map_conic(circle()).kind()
      == kind
  }
}

test "a point that only just misses a conic still misses it after a map" {
  huge = 100_000_000_000_000_000
  (on, off) = (Point.new(3 * huge, 4 * huge, huge), Point.new(3 * huge, 4 * huge + 1, huge))
  image = tilt().map_conic(circle())
  expect image.has(tilt().map_point(on)) and not image.has(tilt().map_point(off))
}

test "conics follow composed and inverted maps" (a: Grid, b: Grid, coefficients: [Int; 6]) {
  (f, g, given) = (perspective(a), perspective(b), conic(coefficients))
  expect f.then(g).map_conic(given) == g.map_conic(f.map_conic(given))
  expect f.inverse().map_conic(f.map_conic(given)) == given
}
