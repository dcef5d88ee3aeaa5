// Generated root triples, and a model that works with their real values. It knows nothing of
// conjugates or lowest terms: it just takes square roots to 400 binary places.

import big { Integer }
import projective { Conic, Line, Point, RootLine, RootPoint }
import ./helpers { Small, map_array }

// These have 0, squares, different roots, and the same root in disguise, as √2 and √8 are.
pub type Radicand = Int where 0 <= it <= 12
pub data Given { whole: [Small; 3], root: [Small; 3], d: Radicand }

fn ints(numbers: [Small; 3]) -> [Int; 3] { [numbers[0], numbers[1], numbers[2]] }

// Zeros stand for the origin, so that every generated triple is used.
pub fn root_point(given: Given) -> RootPoint {
  RootPoint.new(ints(given.whole), ints(given.root), given.d) catch _ { Point.at(0, 0).to_root() }
}

pub fn root_line(given: Given) -> RootLine {
  RootLine.new(ints(given.whole), ints(given.root), given.d) catch _ {
    Line.at_infinity().to_root()
  }
}

const places = 400

pub type Numbers = ([Integer; 3], [Integer; 3], Integer)

pub fn Given.numbers(self) -> Numbers {
  (
    map_array(@whole, n => Integer.from_int(n)),
    map_array(@root, n => Integer.from_int(n)),
    Integer.from_int(@d),
  )
}

pub fn reals(numbers: Numbers) -> List<Integer> {
  (whole, root, d) = numbers
  sqrt = d.magnitude.shl(2 * places).sqrt().to_integer()
  List.filled_by(3, i => whole[i].shl(places).add(root[i].mul(sqrt)))
}

// What the tests' small numbers come to is either 0 or far more than 2^-200.
pub fn is_nothing(real: Integer) -> Bool { real.magnitude.bit_length() < places / 2 }

pub fn real_cross(u: [Integer], v: [Integer]) -> List<Integer> {
  [(1, 2), (2, 0), (0, 1)].map(((i, j)) => u[i].mul(v[j]).sub(u[j].mul(v[i])).shr(places))
}

pub fn reals_are_proportional(u: [Integer], v: [Integer]) -> Bool {
  real_cross(u, v).all(real => is_nothing(real))
}

pub fn are_proportional(u: Numbers, v: Numbers) -> Bool {
  reals_are_proportional(reals(u), reals(v))
}

pub fn real_dot(u: [Integer], v: [Integer]) -> Integer {
  u[0].mul(v[0]).add(u[1].mul(v[1])).add(u[2].mul(v[2])).shr(places)
}

// The gradient of ax² + bxy + cy² + dxw + eyw + fw², which at one of its points is its tangent.
pub fn real_gradient(conic: Conic, point: [Integer]) -> List<Integer> {
  [a, b, c, d, e, f] = conic.coefficients()
  [[a.mul_int(2), b, d], [b, c.mul_int(2), e], [d, e, f.mul_int(2)]].map(row => {
    real_dot(row.map(n => n.shl(places)), point)
  })
}

// The real x or y of a finite point.
fn real_coordinate(point: RootPoint, axis: Size) -> Integer {
  values = reals(point.coordinates())
  values[axis].shl(places).div_rounded(values[2], :half_even) else panic("it's at infinity")
}

// The signs of the changes in x and y from one point to another.
pub fn real_heading(from: RootPoint, to: RootPoint) -> List<Int> {
  [0, 1].map(axis => {
    change = real_coordinate(to, axis).sub(real_coordinate(from, axis))
    if is_nothing(change) { 0 } else { change.sign() }
  })
}

// Two answers come in no promised order, so this sorts what they print.
pub fn printed<T: Shown>(answers: [T]) -> List<Text> { answers.map(each => "{each}").sorted() }

// What the crossings print as, in the order given.
pub fn walked(given: Conic, from: Point, toward: Point) -> List<Text> {
  given.root_crossings_in_order(from, toward).map(crossing => "{crossing}")
}
