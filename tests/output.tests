// Floats and text, which no claim covers.

import big { Integer }
import projective { Conic, Line, Point, Ratio, RootLine, RootPoint }
import ./helpers { Far, Small, line, map_array, point }
import ./root_helpers { Given, is_nothing, reals, root_line, root_point }

// The float with these bits, times 2^1074, which is always whole. Infinity counts as 2^1024.
fn in_least_floats(bits: Int) -> Integer {
  (exponent, fraction) = (bits >> 52, Integer.from_int(bits % (1 << 52)))
  if exponent == 0 { fraction } else { fraction.add_int(1 << 52).shl(exponent - 1) }
}

// The float has the fraction's sign, and neither of its neighbors is closer.
fn is_nearest(float: F64?, top: Integer, bottom: Integer) -> Bool {
  if float is some(x) and (not x.is_finite() or x * F64(top.sign() * bottom.sign()) < 0.0) {
    return false
  }

  bits = Int((float else F64.infinity()).abs().bits())
  errors = [bits, max(bits - 1, 0), min(bits + 1, Int(F64.infinity().bits()))].map(tried => {
    in_least_floats(tried).mul(bottom.abs()).sub(top.abs().shl(1074)).magnitude
  })

  errors.all(error => errors[0].compare(error) <= 0)
}

// The shifts reach the least float, the least with full precision, and the greatest.
test "a ratio or a coordinate converts to the nearest float" (numerator: Int, denominator: Int) {
  if denominator == 0 { return }
  for shift in [-1200, -1074, -1022, 0, 1023, 1024, 1200] {
    top = Integer.from_int(numerator).shl(max(shift, 0))
    bottom = Integer.from_int(denominator).shl(max(-shift, 0))
    float = Ratio.from_big(top, bottom).to_float()
    expect is_nearest(float, top, bottom)
    expect Point.from_big([top, bottom, bottom]).to_floats() == float.map(x => (x, 1.0))
    expect Point.from_big([bottom, top, bottom]).to_floats() == float.map(y => (1.0, y))
  }
}

test "a ratio converts to a float though its terms are too large for one" {
  huge = Integer.from_int(10).pow(400)
  expect Ratio.from_big(huge.mul_int(-3).add_int(1), huge).to_float() == -3.0
}

test "numbers of any size print in full" {
  zeros = each(1, 19, 20, 6000)
  (n, digits) = (Integer.from_int(10).pow(zeros), "1" + "0".repeat(zeros))
  one = Integer.from_int(1)
  expect "{Ratio.from_big(n, one)}" == digits
  expect "{Ratio.from_big(one, n.neg())}" == "-1/{digits}"
  expect "{Point.from_big([n.neg(), one, n])}" == "(-{digits} : 1 : {digits})"
  expect "{Line.from_big([one, n.neg(), n])}" == "[1 : -{digits} : {digits}]"
  expect "{Conic.from_big([one, one, n, one, one, one])}"
    == "x^2 + xy + {digits}y^2 + x + y + 1 = 0"
}

fn read_equation(text: Str) -> [Integer; 6]? {
  var coefficients = [Integer.from_int(0); 6]
  for term in (try text.strip_suffix(" = 0")).replace("+ ", "").replace("- ", "-").words() {
    // "xy" also ends with "y", and everything with "", so the first that fits is the one.
    powers = ["x^2", "xy", "y^2", "x", "y", ""]
    at = try powers.find_where(power => term.ends_with(power))
    number = term.trim_suffix(powers[at])
    coefficients[at] = match number {
      "" => Integer.from_int(1)
      "-" => Integer.from_int(-1)
      else => try Integer.parse_decimal(number, number.size)
    }
  }

  coefficients
}

test "a conic's printed equation reads back as its coefficients" (
  small: [Small; 6],
  large: [Integer; 6],
) {
  for coefficients in [map_array(small, n => Integer.from_int(n)), large] {
    given = Conic.from_big(coefficients) catch _ { continue }
    expect read_equation("{given}") == given.coefficients()
  }
}

// The point ((a + b√d) / w, 1).
fn at_height_one(a: Integer, b: Integer, d: Integer, w: Integer) -> RootPoint {
  zero = Integer.from_int(0)
  RootPoint.from_big([a, w, w], [b, zero, zero], d)
}

// The second `a` cancels all of b√d's whole part. The model's root has thousands of places to
// spare.
test "a root point converts to the nearest floats" (a: Int, b: Int, d: u64, w: Int) {
  if w == 0 { return }
  (factor, radicand) = (Integer.from_int(b), Integer.from_i128(d))
  square = factor.mul(factor).mul(radicand).magnitude
  for whole in [Integer.from_int(a), square.sqrt().to_integer().mul_int(-b.sign())] {
    fine = whole.shl(4000).add(square.shl(8000).sqrt().to_integer().mul_int(b.sign()))
    for shift in [-1200, -1074, -1022, 0, 1023, 1024, 1200] {
      (up, bottom) = (max(shift, 0), Integer.from_int(w).shl(max(-shift, 0)))
      given = at_height_one(whole.shl(up), factor.shl(up), radicand, bottom)
      float = given.to_floats().map(floats => floats.0)
      expect is_nearest(float, fine.shl(up), bottom.shl(4000))

      ([x1, y1, w1], [x2, y2, w2], n) = given.coordinates()
      expect RootPoint.from_big([y1, x1, w1], [y2, x2, w2], n).to_floats()
        == float.map(y => (1.0, y))
    }
  }
}

test "a root that's a hair from halfway between two floats rounds to its own side" {
  (zero, one) = (Integer.from_int(0), Integer.from_int(1))
  (sign, hair) = (each(-1, 1), each(-1, 1))
  least = F64.from_bits(1)
  for (top, places, below, above) in [
    (one.shl(53).add_int(1), 53, 1.0, 1.0 + F64.epsilon()),
    (one, 1075, 0.0, least),
    (Integer.from_int(3), 1075, least, 2.0 * least),
  ] {
    // This is √(top² ± 2^-6000) / 2^places.
    d = top.mul(top).shl(6000).add_int(hair)
    given = at_height_one(zero, Integer.from_int(sign), d, one.shl(3000 + places))
    expect given.to_floats() == (F64(sign) * if hair < 0 { below } else { above }, 1.0)
  }

  // Past this, a number is nearer to 2^1024 than to the greatest float.
  edge = one.shl(1024).sub(one.shl(970))
  far = at_height_one(zero, Integer.from_int(sign), edge.mul(edge).add_int(hair), one)
  expect far.to_floats() == if hair < 0 { (F64(sign) * F64.max_value(), 1.0) } else { none }
}

test "a root point at infinity has no floats" {
  expect RootPoint.new([0, 1, 0], [1, 0, 0], 2).to_floats() is none
}

test "a root triple prints divided by its last number that isn't 0" {
  expect "{RootPoint.new([0, 2, 2], [1, 0, 0], 8)}" == "(sqrt(2) : 1 : 1)"
  expect "{RootPoint.new([2, 0, 0], [0, 1, 1], 2)}" == "(sqrt(2) : 1 : 1)"
  expect "{RootPoint.new([0, 0, 0], [1, 2, 3], 2)}" == "(1 : 2 : 3)"
  expect "{RootPoint.new([1, 4, -2], [1, -2, 0], 3)}" == "(-1/2 - sqrt(3/4) : -2 + sqrt(3) : 1)"
  expect "{RootLine.new([1, 0, 0], [0, -1, 0], 2)}" == "[-sqrt(1/2) : 1 : 0]"
  expect "{RootLine.new([0, 1, 1], [0, 0, 1], 2)}" == "[0 : -1 + sqrt(2) : 1]"
  expect "{RootLine.new([1, 0, 0], [1, 0, 0], 2)}" == "[1 : 0 : 0]"
}

test "one that converts back prints and draws as the ordinary one does" (far: Far) {
  expect "{point(far).to_root()}" == "{point(far)}"
  expect "{line(far).to_root()}" == "{line(far)}"
  expect point(far).to_root().to_floats() == point(far).to_floats()
}

// Returns none unless the fraction is in lowest terms, with no "/1".
fn read_fraction(text: Str) -> (Int, Int)? {
  (before, after) = text.cut('/')
  top = try before.to_int()
  bottom = try (after else return (top, 1)).to_int()
  if bottom > 1 and top.gcd(bottom) == 1 { (top, bottom) } else { none }
}

// Returns none unless the number has one of the five forms.
fn read_number(text: Str) -> F64? {
  (before, after) = text.cut_text("sqrt(")
  inside = after else return read_fraction(text).map(r => F64(r.0) / F64(r.1))
  s = try read_fraction(try inside.strip_suffix(")"))
  if (s.0 * s.1).isqrt().pow(2) == s.0 * s.1 { return none }

  root = (F64(s.0) / F64(s.1)).sqrt()
  if before == "" { return root }
  if before == "-" { return -root }

  r = try read_fraction(try (before.strip_suffix(" + ") else before.strip_suffix(" - ")))
  if r.0 == 0 { return none }
  F64(r.0) / F64(r.1) + if before.ends_with(" - ") { -root } else { root }
}

test "a printed root triple reads back as its values" (given: Given) {
  if root_point(given).to_ordinary() is not none { return }
  text = "{root_point(given)}"
  inside = text[1..text.size - 1]
  expect text == "({inside})" and "{root_line(given)}" == "[{inside}]"

  values = reals(given.numbers())
  last = values.last_where(real => not is_nothing(real)) else panic("it isn't all 0")
  numbers = inside.split_text(" : ").list()
  expect numbers.size == 3
  for at, number in numbers {
    printed = read_number(number) else panic("{number} is malformed")
    expect (printed - (values[at].divide_to_float(last) else panic("it's small"))).abs() < 1e-12
  }
}
