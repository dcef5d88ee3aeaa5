// Times the calls that take or give roots, on numbers of 1,000 digits, and fails if one takes over
// two seconds. Some are given another call's answers, which are far longer.

import big { Integer }
import projective {
  Conic, Line, Perspective, Point, RootLine, RootPoint, TwoRoots, join_roots, meet_roots,
}
import random

const digits = 1000

data TooSlow { call: Text }
data Wrong { call: Text }

fn timed<T: Owned, E>(call: Str, run: fn() -> T fails E) -> T {
  start = Clock.monotonic()
  answer = run()
  spent = Clock.monotonic() - start
  Console.print("{call}: {spent}")
  if spent > 2s { fail TooSlow { call } }
  answer
}

fn check<E>(call: Str, run: fn() -> Bool fails E) {
  if not timed(call, () => run()) { fail Wrong { call } }
}

fn number(edit rng: random.Rng) -> Integer {
  var n = Integer.from_int(1 + rng.below(9))
  for _ in 1..digits { n = n.mul_int(10).add_int(rng.below(10)) }
  if rng.below(2) == 0 { n } else { n.neg() }
}

fn triple(edit rng: random.Rng) -> [Integer; 3] {
  [number(edit rng), number(edit rng), number(edit rng)]
}

// With random signs, a conic may have no real point. Opposite ones on x² and y² rule that out.
fn hyperbola(edit rng: random.Rng) -> Conic {
  ([a, b, c], [d, e, f]) = (triple(edit rng), triple(edit rng))
  Conic.from_big([a.abs(), b, c.abs().neg(), d, e, f])
}

fn main() {
  var rng = random.new(1)
  map = Perspective.from_big([triple(edit rng), triple(edit rng), triple(edit rng)])
  time_triples(edit rng, map)
  time_conics(edit rng, map)
  time_order(edit rng)
  time_axis(edit rng)
}

fn time_triples(edit rng: random.Rng, map: Perspective) {
  (a, b, c, d) = (triple(edit rng), triple(edit rng), triple(edit rng), triple(edit rng))
  root = number(edit rng).abs()
  p = timed("make a point", () => RootPoint.from_big(a, b, root))
  l = timed("make a line", () => RootLine.from_big(a, b, root))
  (q, m) = (RootPoint.from_big(c, d, root.mul_int(4)), RootLine.from_big(c, d, root.mul_int(4)))
  other = RootPoint.from_big(c, d, root.mul_int(2))

  joined = timed("join", () => join_roots(p, q))
  met = timed("meet", () => meet_roots(l, m))
  check("on a line", () => joined.has(p) and not joined.has(other))
  check("refuse two roots", () => {
    _ = join_roots(p, other) catch TwoRoots(_) { return true }
    false
  })

  image = timed("map a point", () => map.map_root_point(met))
  check("map a line", () => map.map_root_line(l).has(image))
  check("floats", () => image.to_floats() is not none)
  check("print", () => "{image}".size > digits)
}

fn time_conics(edit rng: random.Rng, map: Perspective) {
  conic = hyperbola(edit rng)

  // Only some lines cut the conic, and only some points are outside it.
  for _ in 0..100 {
    (line, point) = (Line.from_big(triple(edit rng)), Point.from_big(triple(edit rng)))
    [p, q] = timed("crossings", () => conic.root_crossings(line)) else continue
    [first, second] = timed("tangents", () => conic.root_tangents_from(point)) else continue

    check("on a conic", () => conic.has_root(p))
    check("join crossings", () => join_roots(p, q).to_ordinary() == line)
    check("meet tangents", () => meet_roots(first.line, second.line).to_ordinary() == point)
    check("tangent at a point", () => conic.root_tangent_at(first.point) == first.line)
    check("map a tangent", () => map.map_root_line(first.line).has(map.map_root_point(first.point)))
    return
  }

  fail Wrong { call: "crossings or tangents" }
}

fn time_order(edit rng: random.Rng) {
  conic = hyperbola(edit rng)
  for _ in 0..100 {
    (from, toward) = (Point.from_big(triple(edit rng)), Point.from_big(triple(edit rng)))
    [p, q] = timed("in order", () => conic.root_crossings_in_order(from, toward)) else continue
    check("in the other order", () => conic.root_crossings_in_order(toward, from) == [q, p])
    return
  }

  fail Wrong { call: "in order" }
}

// This map keeps infinity where it is, so it makes another parabola of y = x².
fn time_axis(edit rng: random.Rng) {
  zero = Integer.from_int(0)
  map = Perspective.from_big([triple(edit rng), triple(edit rng), [zero, zero, number(edit rng)]])
  parabola = map.map_conic(Conic.new([1, 0, 0, 0, -1, 0]))
  (inside, near) = (map.map_point(Point.at(2, 9)), map.map_point(Point.at(2, 4)))
  ends: List<RootPoint> = [map.map_point(Point.new(0, 1, 0)).to_root(), near.to_root()]
  check("along an axis", () => parabola.root_crossings_in_order(inside, near) == ends)
}
