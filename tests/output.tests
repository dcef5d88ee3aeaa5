// Floats and text, which no claim covers.

import big { Integer }
import projective { Conic, Line, Point, Ratio }
import ./helpers { Small, map_array }

// The float with these bits, times 2^1074, which is always whole. Infinity counts as 2^1024.
fn in_least_floats(bits: Int) -> Integer {
  (exponent, fraction) = (bits >> 52, Integer.from_int(bits % (1 << 52)))
  if exponent == 0 { fraction } else { fraction.add_int(1 << 52).shl(exponent - 1) }
}

// The float has the fraction's sign, and neither of its neighbors is closer.
fn is_nearest(float: F64?, top: Integer, bottom: Integer) -> Bool {
  if float is some(x) and (not x.is_finite() or x * F64(top.sign() * bottom.sign()) < 0.0) {
    return false
  }

  bits = Int((float else F64.infinity()).abs().bits())
  errors = [bits, max(bits - 1, 0), min(bits + 1, Int(F64.infinity().bits()))].map(tried => {
    in_least_floats(tried).mul(bottom.abs()).sub(top.abs().shl(1074)).magnitude
  })

  errors.all(error => errors[0].compare(error) <= 0)
}

// The shifts reach the least float, the least with full precision, and the greatest.
test "a ratio or a coordinate converts to the nearest float" (numerator: Int, denominator: Int) {
  if denominator == 0 { return }
  for shift in [-1200, -1074, -1022, 0, 1023, 1024, 1200] {
    top = Integer.from_int(numerator).shl(max(shift, 0))
    bottom = Integer.from_int(denominator).shl(max(-shift, 0))
    float = Ratio.from_big(top, bottom).to_float()
    expect is_nearest(float, top, bottom)
    expect Point.from_big([top, bottom, bottom]).to_floats() == float.map(x => (x, 1.0))
    expect Point.from_big([bottom, top, bottom]).to_floats() == float.map(y => (1.0, y))
  }
}

test "a ratio converts to a float though its terms are too large for one" {
  huge = Integer.from_int(10).pow(400)
  expect Ratio.from_big(huge.mul_int(-3).add_int(1), huge).to_float() == -3.0
}

test "numbers of any size print in full" {
  zeros = each(1, 19, 20, 6000)
  (n, digits) = (Integer.from_int(10).pow(zeros), "1" + "0".repeat(zeros))
  one = Integer.from_int(1)
  expect "{Ratio.from_big(n, one)}" == digits
  expect "{Ratio.from_big(one, n.neg())}" == "-1/{digits}"
  expect "{Point.from_big([n.neg(), one, n])}" == "(-{digits} : 1 : {digits})"
  expect "{Line.from_big([one, n.neg(), n])}" == "[1 : -{digits} : {digits}]"
  expect "{Conic.from_big([one, one, n, one, one, one])}"
    == "x^2 + xy + {digits}y^2 + x + y + 1 = 0"
}

fn read_equation(text: Str) -> [Integer; 6]? {
  var coefficients = [Integer.from_int(0); 6]
  for term in (try text.strip_suffix(" = 0")).replace("+ ", "").replace("- ", "-").words() {
    // "xy" also ends with "y", and everything with "", so the first that fits is the one.
    powers = ["x^2", "xy", "y^2", "x", "y", ""]
    at = try powers.find_where(power => term.ends_with(power))
    number = term.trim_suffix(powers[at])
    coefficients[at] = match number {
      "" => Integer.from_int(1)
      "-" => Integer.from_int(-1)
      else => try Integer.parse_decimal(number, number.size)
    }
  }

  coefficients
}

test "a conic's printed equation reads back as its coefficients" (
  small: [Small; 6],
  large: [Integer; 6],
) {
  for coefficients in [map_array(small, n => Integer.from_int(n)), large] {
    given = Conic.from_big(coefficients) catch _ { continue }
    expect read_equation("{given}") == given.coefficients()
  }
}
