# projective
This Stet package does exact geometry with points, lines, conics and perspective maps. It's for
people who write perspective drawing or construction tools. With floats, such a tool needs special
cases for parallel and vertical lines, and a tolerance to say whether a point is on a curve.

Here, points and lines are triples of integers of any size, with scale ignored. Parallel lines meet
at a point at infinity, so joining and crossing have no special cases. Nothing is rounded until you
ask for floats to draw with, so you can compare results with `==`, and use them as keys.

## Putting a drawing in perspective
Add the package to a program with `stet add PATH/TO/THIS/FOLDER geometry/projective`. The first
time, that takes about a minute on four cores, since Stet proves on your machine that the package
can't panic.

Say where four points should appear, and you get the map that places everything else. Each example
here is a whole program, which you can save as src/main.stet and start with `stet run`. The comment
after each print shows its output.

```stet
import geometry/projective { Perspective, Point, join, meet }

fn main() {
  // These are a square's corners, and where they appear in the picture.
  square = [Point.at(0, 0), Point.at(2, 0), Point.at(2, 2), Point.at(0, 2)]
  seen = [Point.at(0, 0), Point.at(6, 0), Point.at(4, 4), Point.at(2, 4)]
  camera = Perspective.between(square, seen)

  // A point prints as (x : y : w), which stands for (x/w, y/w).
  middle = camera.map_point(Point.at(1, 1))
  Console.print("{middle}")  // (3 : 3 : 1)
  if middle.to_floats() is some((x, y)) {
    Console.print("draw it at {x}, {y}")  // draw it at 3, 3
  }

  // Its left and right sides meet at infinity. In the picture, that's their vanishing point.
  up = meet(join(square[0], square[3]), join(square[1], square[2]))
  Console.print("{up}")  // (0 : 1 : 0)
  Console.print("{camera.map_point(up)}")  // (3 : 6 : 1)
}
```

demo/main.stet draws a tiled floor, a pond and its tangents in perspective. To see it, run
`stet run demo/main.stet > floor.svg`.

## Conics, crossings and tangents
A conic is a curve such as an ellipse, a parabola or a hyperbola. You can make one from five points
or from its equation. Its crossings with a line and its tangents from a point often need a square
root, so the calls that begin with `root_` return *root points* and *root lines*, which hold one
exactly. A point or a line that needs no root is *ordinary*. One that isn't at infinity is *finite*.

```stet
import geometry/projective { Conic, Perspective, Point }

fn main() {
  rim = [Point.at(5, 0), Point.at(3, 4), Point.at(0, 5), Point.at(-4, 3), Point.at(0, -5)]
  circle = Conic.through(rim)
  Console.print("{circle}")  // x^2 + y^2 - 25 = 0

  // The line [a : b : c] is ax + by + c = 0.
  Console.print("{circle.tangent_at(rim[1])}")  // [-3 : -4 : 25]

  // A point of the circle is still exactly on it when both are mapped.
  tilt = Perspective.new([[6, 3, 0], [0, 6, 0], [0, 1, 2]])
  Console.print("{tilt.map_conic(circle).has(tilt.map_point(rim[1]))}")  // true

  // From most points, a tangent needs a square root.
  tangent = circle.root_tangents_from(Point.at(6, 0))[0]
  Console.print("{tangent.line}")  // [-1/6 : -sqrt(11/900) : 1]
  Console.print("{tangent.point}")  // (25/6 : sqrt(275/36) : 1)
  if tangent.point.to_floats() is some((x, y)) {
    Console.print("{x}, {y}")  // 4.166666666666667, 2.7638539919628333
  }
}
```

### Following a crossing during a drag
To build on one crossing while its line is dragged, use `root_crossings_in_order(a, b)`. It gives
the crossings of the line through a and b in the order that one passes them when walking the whole
line in the direction from a to b, so those behind a count too.

```stet
import geometry/projective { Conic, Point }

fn main() {
  circle = Conic.new([1, 0, 1, 0, 0, -25])

  // Walking down the line x = 1, you pass the circle's top crossing first.
  ends = circle.root_crossings_in_order(Point.at(1, 10), Point.at(1, 9))
  Console.print("{ends[0]}, {ends[1]}")  // (1 : sqrt(24) : 1), (1 : -sqrt(24) : 1)
}
```

If a and b are finite, a parabola's crossing at infinity is at the end toward which it opens. So it
comes last if you walk that way, and first if you walk the other. Any other crossing at infinity
comes last, unless it's a, which comes first. If a or b is at infinity, the line could be walked
either way, so two crossings are refused unless that point is one of them.

Two crossings can still trade places, and not only when one goes to infinity:
- On a hyperbola, they do as the line turns past the direction of an asymptote.
- If a or b is on the conic, they do as the line turns past the tangent there. That point is first
  on one side of the tangent, and second on the other.
- On a pair of lines, they do as the line is dragged across the point where the two meet, or turns
  past the direction of either.
- A map can reverse the order, so mapping and then asking may give the opposite of asking and then
  mapping. That can happen if it sends to infinity a point between a and b, or between the two
  crossings.

## What's in it
| Type | Make one with | Then |
|-|-|-|
| `Point` (x : y : w) is at (x/w, y/w), or at infinity if w is 0 | `at`, `new`, `meet` | `coordinates`, `is_at_infinity`, `to_floats`, `are_collinear` |
| `Line` [a : b : c] is ax + by + c = 0 | `new`, `at_infinity`, `join` | `coefficients`, `has`, `are_concurrent` |
| `RootPoint`, whose numbers are each a + b√d | `new`, `Point.to_root`, `meet_roots` | `coordinates`, `is_at_infinity`, `to_floats`, `to_ordinary` |
| `RootLine`, likewise | `new`, `Line.to_root`, `join_roots` | `coefficients`, `has`, `to_ordinary` |
| `Perspective` | `between` four pairs, `new` from a matrix, `identity` | `map_point`, `map_line`, `map_conic`, `map_root_point`, `map_root_line`, `then`, `inverse`, `rows` |
| `Conic` | `through` five points, `new` from an equation | `has`, `kind`, `tangent_at`, `tangents_from`, `polar`, `crossings`, `coefficients`, and for roots `has_root`, `root_tangent_at`, `root_tangents_from`, `root_crossings`, `root_crossings_in_order` |
| `Ratio`, which may be infinite | `cross_ratio`, `cross_ratio_of_lines`, `new` | `numerator`, `denominator`, `to_float` |

Each `new` takes Ints, and has a `from_big` beside it that takes `big.Integer`s. For a fraction, use
w: (1/2, 3/2) is `Point.new(1, 3, 2)`.

A root point or line is made from its three a's, its three b's and the d that they share, so
(1 + √2, 3) is `RootPoint.new([1, 3, 1], [1, 0, 0], 2)`. Scale is ignored, even a scale with a root
in it. `to_ordinary` returns none unless it's proportional to integers. If it is, it prints as the
ordinary one does, and otherwise it's printed divided by its last number that isn't 0. Cross-ratios,
four pairs and five points take only ordinary points.

## What's refused
A call fails if its input has no unique answer that its result can hold. The refusal prints as a
sentence. It holds the positions of the inputs at fault, counted from 0, and the point or line that
they share.

```stet
import geometry/projective { Perspective, Point, cross_ratio }

fn main() {
  // Four points in a row have a cross-ratio, but no perspective sends a square's corners to them.
  row = [Point.at(0, 0), Point.at(1, 1), Point.at(2, 2), Point.at(3, 3)]
  Console.print("{cross_ratio(row)}")  // 4/3

  square = [Point.at(0, 0), Point.at(2, 0), Point.at(2, 2), Point.at(0, 2)]
  _ = Perspective.between(square, row) catch e {
    Console.print("{e}")  // target points 0, 1, 2 and 3 line up on [-1 : 1 : 0]
    return
  }
}
```

| Call | Fails with | When |
|-|-|-|
| `new`, `from_big` | `AllZero`, or for a map `SingularMatrix` | All the numbers are 0, or the matrix has no inverse |
| Those of a `RootPoint` or a `RootLine` | `NegativeRoot`, `AllZero` | d is negative, or else all three numbers come to 0 |
| `join`, `meet` | `Degenerate` | The two coincide |
| `join_roots`, `meet_roots` | `RootDegenerate`, `TwoRoots` | The two coincide, or the answer needs two different square roots |
| `Perspective.between` | `DegeneratePairs` | Two sources or two targets coincide, or three line up |
| `Conic.through` | `Degenerate` | Two points coincide, or four line up. Three in line give a pair of lines |
| `cross_ratio`, `cross_ratio_of_lines` | `Degenerate`, `NotCollinear`, `NotConcurrent` | Three coincide, or the four don't share a line or a point |
| `tangent_at` | `NoTangent` | The point is off the conic, or is *singular*: it's where a pair of lines meet, or it's on a conic that's just one line or one point |
| `crossings`, `tangents_from` | `NoExactAnswer` | The answers are irrational, or the line is part of the conic. `tangents_from` also fails as `tangent_at` does at a singular point |
| `root_tangent_at` | `NoRootTangent` | The point is off the conic, or is singular |
| `root_crossings` | `NoExactAnswer` | The line is part of the conic |
| `root_crossings_in_order` | `Degenerate`, `NoExactAnswer`, `NoDirection` | The two points coincide, or their line is part of the conic, or one is at infinity and there are two crossings, neither of which is a given point at infinity |
| `root_tangents_from` | `NoTangent` | The point is singular |

## How long calls take
Exact numbers grow, so each map in a long chain costs more than the last. In a native release, a
call takes up to about 10 µs with coordinates the size of pixels, and up to 60 ms with 1,000 digits.
Released as a JavaScript script (`--js`), it's roughly 20 to 30 times slower on pixels, and 100
times slower on 1,000 digits, where it can take a few seconds. Ten times the digits take up to a
hundred times as long, so limit the size of numbers that come from outside.

## What's proved, and what's only tested
It's proved, for numbers of any size, that no call panics or runs forever, and that calls are
refused just as the table above says. Proportional numbers give equal values. Joins, maps and conics
fit the points that made them, and a map keeps each point on its lines and conics. No crossing or
tangent is missed or made up, and crossings come in the order of the walk. The next section has the
exact terms.

These are only tested:
- Floats are the nearest ones, and values and refusals print as they should.
- Five points or four pairs that are refused really have no unique answer.
- The singular points are the ones that the table describes.
- The proofs' definitions for roots agree with real numbers, worked out to 400 binary places.
- A circle's crossings in order don't jump while b is dragged around an a that's inside it.
- Crossings trade places in the ways listed above.
- A walk along a parabola's axis goes in if it heads the way that the parabola opens, and the finite
  crossing keeps its place when that line is turned slightly.
- The calls with roots give the same figures as the ordinary ones, wherever those answer.
- Root points and root lines follow composed and inverted maps.
- A call with roots takes under two seconds on 1,000 digits, as native code.
- Equal values are one key in a Set.

## The proved rules in full
These hold for numbers of any size. proved.stet has the laws that take several calls, and the rest
are claims on the functions in geometry/. The proofs assume the claims of Stet's `big` and std.

**Every call**
- No call panics or runs forever, though one can run out of memory.
- A call is refused exactly when the table above says. The points or lines that a refusal names
  really do have the fault that it reports.
- Of several faults, one in the sources is reported before one in the targets. Within one list,
  coinciding is reported before any other fault.

**Equality**
- Two points, lines, maps or conics are equal exactly when the numbers that made them are
  proportional. So are two root points or root lines, whatever d each was given.
- Every value is kept in lowest terms. The numbers that it gives back make the same value again.
- `to_ordinary` answers exactly when a root point or line is proportional to integers, and it undoes
  `to_root`.

**Joins and meets**
- A join passes through both its points, and a meet is on both its lines, with or without roots.
- They fail with `TwoRoots` only if the answer can't be written with one root or none.

**Maps and cross-ratios**
- A map multiplies points and root points by the matrix that it was given.
- A point on a line or a conic stays on it when both are mapped, and a point off it stays off. The
  same goes for root points and root lines.
- A map from four pairs sends each point to its partner, and no other map does.
- On ordinary points, lines and conics, `f.then(g)` does f and then g, an inverse undoes its map,
  and the identity moves nothing. `f.then(g).then(h)` equals `f.then(g.then(h))`.
- The cross-ratio of A, B, C and D is (AC × BD) / (BC × AD), in signed distances. Mapping four
  points or lines changes neither their cross-ratio nor whether they have one.
- Four lines through a point have the same cross-ratio as the points where they cross a fifth line
  that misses that point, or else both are refused.

**Conics and crossings**
- A conic has just the points that solve its equation.
- The conic through five points has all five, and no other conic does.
- `kind` is `degenerate` exactly when the conic's determinant is 0. Otherwise it's `empty` if the
  conic has no real point. Any other is a hyperbola if the line at infinity cuts it, a parabola if
  that line touches it, and an ellipse if that line misses it.
- `crossings` and `root_crossings` return every point that's on both the line and the conic, once,
  and no other. There are two exactly when the line cuts the conic. `crossings` fails with
  `irrational` exactly when there are two, and integers can't write them.
- `root_crossings_in_order(a, b)` returns those same points for the line through a and b.
  - If nothing is at infinity, the second lies from the first in the direction that b lies from a,
    however close they are. Swapping a and b then reverses them.
  - On a parabola, with a and b finite, the walk goes in at the first crossing and comes out at the
    second, apart from one that's at infinity. Swapping a and b reverses them, even if one is there.
  - Otherwise, if just one crossing is at infinity, it comes last, unless it's a.
  - If a and b are the two crossings, they come in that order.

**Tangents**
- `tangent_at` and `root_tangent_at` return the tangent at the point, and it passes through it.
- `tangents_from` and `root_tangents_from` return every tangent through the point, once, and no
  other line. There are two exactly when the point is outside the conic. `tangents_from` fails with
  `irrational` exactly when there are two, and integers can't write where they touch.
- Each tangent from `root_tangents_from` touches the conic where it says.
- The tangent at an ordinary point has no other point of the conic, unless the conic is degenerate.
  Then the whole tangent is part of the conic.
- An ordinary point's tangent or polar is still its tangent or polar after a map.

### What those words mean
The proofs use integers alone, so they rest on these definitions. A conic's *value* at a point is
the left side of its equation there.
- A line *cuts* a conic if the value is positive at one of its points and negative at another.
- A conic has *no real point* if the value is always positive, or always negative.
- A point's *polar* is the line whose three numbers are the value's gradient there. At a point of
  the conic, that's the *tangent*. If all three are 0, the point is *singular*.
- A point is *outside* a conic if the conic isn't degenerate, and the point's polar cuts it.
- A walk *goes in* at a crossing if the value's slope there has the sign of the conic's determinant.
  It *comes out* where a walk the other way goes in.
- Two terms with roots *cancel* if they have the same square and opposite signs. With irrational √d
  and √e, the sum p + q√d + r√e + s√(de) *is 0* if its outer two terms cancel and so do its inner
  two. That decides "on" and "proportional" for roots.
- A number p + q√d *is positive* if one term is, and the other isn't negative or has a smaller
  square. That decides the order of crossings.
