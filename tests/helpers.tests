import projective { Conic, Line, Perspective, Point }

// Coordinates this small often coincide, line up or lie at infinity.
pub type Small = Int where -2 <= it <= 2
pub type Near = (Small, Small, Small)
pub type Far = (Int, Int, Int)

// Three zeros stand for the origin, so that every generated triple is used.
pub fn point(triple: Far) -> Point {
  Point.new(triple.0, triple.1, triple.2) catch _ { Point.at(0, 0) }
}

pub fn line(triple: Far) -> Line {
  Line.new(triple.0, triple.1, triple.2) catch _ { Line.at_infinity() }
}

pub type Grid = [[Int; 3]; 3]

// A singular matrix stands for one fixed map, so that every generated matrix is used.
pub fn perspective(matrix: Grid) -> Perspective {
  Perspective.new(matrix) catch _ { tilt() }
}

// A map with no symmetry, which sends the line 2x + y + 9 = 0 to infinity.
pub fn tilt() -> Perspective {
  Perspective.new([[3, -1, 4], [1, 5, -7], [2, 1, 9]]) catch _ { panic("it has an inverse") }
}

// Six zeros stand for the circle, so that all generated coefficients are used.
pub fn conic(coefficients: [Int; 6]) -> Conic {
  Conic.new(coefficients) catch _ { circle() }
}

// Coefficients this small often give a parabola or a degenerate conic.
pub fn small_conic(coefficients: [Small; 6]) -> Conic {
  conic(map_array(coefficients, n => Int(n)))
}

// The circle of radius 5 around the origin.
pub fn circle() -> Conic {
  Conic.new([1, 0, 1, 0, 0, -25]) catch _ { panic("it isn't all 0") }
}

// Where the line through (-5, 0) with this slope crosses the circle again.
pub fn on_circle(slope: Int) -> Point {
  point((5 - 5 * slope * slope, 10 * slope, 1 + slope * slope))
}

// The parabola y = x².
pub fn bowl() -> Conic {
  Conic.new([1, 0, 0, 0, -1, 0]) catch _ { panic("it isn't all 0") }
}

// The pair of lines xy = 0.
pub fn axes() -> Conic {
  Conic.new([0, 1, 0, 0, 0, 0]) catch _ { panic("it isn't all 0") }
}

// Like `map`, but the result keeps its size in its type.
pub fn map_array<T, U: Owned + Copy, n>(items: [T; n], change: fn(T) -> U) -> [U; n] {
  var changed = [change(items[0]); n]
  for at in 1..n { changed[at] = change(items[at]) }
  changed
}

// Returns what a call's refusal says.
pub fn refusal<T, E: Shown>(call: fn() -> T fails E) -> Text {
  _ = call() catch e { return "{e}" }
  "accepted"
}
