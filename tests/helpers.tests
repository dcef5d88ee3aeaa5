import projective { Line, Point }

// Coordinates this small often coincide, line up or lie at infinity.
pub type Small = Int where -2 <= it <= 2
pub type Near = (Small, Small, Small)
pub type Far = (Int, Int, Int)

// Three zeros stand for the origin, so that every generated triple is used.
pub fn point(triple: Far) -> Point {
  Point.new(triple.0, triple.1, triple.2) catch _ { Point.at(0, 0) }
}

pub fn line(triple: Far) -> Line {
  Line.new(triple.0, triple.1, triple.2) catch _ { Line.at_infinity() }
}

// Returns what a call's refusal says.
pub fn refusal<T, E: Shown>(call: fn() -> T fails E) -> Text {
  _ = call() catch e { return "{e}" }
  "accepted"
}
