# projective
Exact points, lines, conics and perspective maps, as a Stet package. Points and lines are triples of
integers of any size, with scale ignored. Parallel lines meet at infinity, so joining and crossing
have no special cases. Nothing is rounded and nothing overflows, so you can compare results with
`==`, and use them as keys.

Add it to a program with `stet add PATH/TO/THIS/FOLDER geometry/projective`. The first time, that
takes about 20 s on four cores, since Stet proves on your machine that the package can't panic.

```stet
import geometry/projective { Conic, Perspective, Point, cross_ratio, join, meet }

fn main() {
  // Two vertical lines meet at infinity.
  square = [Point.at(0, 0), Point.at(2, 0), Point.at(2, 2), Point.at(0, 2)]
  up = meet(join(square[0], square[3]), join(square[1], square[2]))
  Console.print("{up}")  // (0 : 1 : 0)

  // In perspective, they meet at a vanishing point.
  seen = [Point.at(0, 0), Point.at(6, 0), Point.at(4, 4), Point.at(2, 4)]
  camera = Perspective.between(square, seen)
  Console.print("{camera.map_point(up)}")  // (3 : 6 : 1)

  rim = [Point.at(5, 0), Point.at(3, 4), Point.at(0, 5), Point.at(-4, 3), Point.at(0, -5)]
  circle = Conic.through(rim)
  Console.print("{circle}")  // x^2 + y^2 - 25 = 0
  Console.print("{circle.tangent_at(rim[1])}")  // [-3 : -4 : 25]
  Console.print("{camera.map_conic(circle).has(camera.map_point(rim[1]))}")  // true

  row = [Point.at(0, 0), Point.at(1, 1), Point.at(2, 2), Point.at(3, 3)]
  Console.print("{cross_ratio(row)}")  // 4/3

  _ = Perspective.between(square, row) catch e {
    Console.print("{e}")  // target points 0, 1, 2 and 3 line up on [-1 : 1 : 0]
    return
  }
}
```

demo/main.stet draws a tiled floor, a pond and its tangents in perspective. To see it, run
`stet run demo/main.stet > floor.svg`.

## What's in it
| Type | Make one with | Then |
|-|-|-|
| `Point` (x : y : w) is at (x/w, y/w), or at infinity if w is 0 | `at`, `new`, `meet` | `coordinates`, `is_at_infinity`, `to_floats`, `are_collinear` |
| `Line` [a : b : c] is ax + by + c = 0 | `new`, `at_infinity`, `join` | `coefficients`, `has`, `are_concurrent` |
| `Perspective` | `between` four pairs, `new` from a matrix, `identity` | `map_point`, `map_line`, `map_conic`, `then`, `inverse`, `rows` |
| `Conic` | `through` five points, `new` from an equation | `has`, `kind`, `tangent_at`, `tangents_from`, `polar`, `crossings`, `coefficients` |
| `Ratio`, which may be infinite | `cross_ratio`, `cross_ratio_of_lines`, `new` | `numerator`, `denominator`, `to_float` |

Each `new` takes Ints, and has a `from_big` beside it that takes `big.Integer`s. For a fraction, use
w: (1/2, 3/2) is `Point.new(1, 3, 2)`.

Exact numbers grow, so each map in a long chain costs more than the last. With coordinates the size
of pixels a call takes up to about 10 µs, and with 1,000 digits up to 60 ms. Ten times the digits
take up to a hundred times as long, so limit the size of numbers that come from outside.

## What's refused
A refusal prints as a sentence. It holds the positions of the inputs at fault, counted from 0, and
the point or line that they share.

| Call | Fails with | When |
|-|-|-|
| `new`, `from_big` | `AllZero`, or for a map `SingularMatrix` | All the numbers are 0, or the matrix has no inverse |
| `join`, `meet` | `Degenerate` | The two coincide |
| `Perspective.between` | `DegeneratePairs` | Two sources or two targets coincide, or three line up |
| `Conic.through` | `Degenerate` | Two points coincide, or four line up. Three in line give a pair of lines |
| `cross_ratio`, `cross_ratio_of_lines` | `Degenerate`, `NotCollinear`, `NotConcurrent` | Three coincide, or the four don't share a line or a point |
| `tangent_at` | `NoTangent` | The point is off the conic, or is *singular*: it's where a pair of lines meet, or it's on a conic that's just one line or one point |
| `crossings`, `tangents_from` | `NoExactAnswer` | The answers are irrational, or the line is part of the conic. `tangents_from` also fails as `tangent_at` does at a singular point |

## What's proved
These hold for numbers of any size. proved.stet has the laws that take several calls, and the rest
are claims on the functions in geometry/. The proofs assume the claims of Stet's `big` and std.

- No call panics or runs forever, though one can run out of memory.
- Two triples give equal points, or equal lines, exactly when they're proportional. So do two
  matrices for maps, and two equations for conics. Every value is in lowest terms, whichever call
  made it.
- A map multiplies points by the matrix that it was given, and a conic has just the points that
  solve its equation. `rows` and `coefficients` return lowest terms that make the same map or conic
  again.
- A join has both its points, and a meet is on both its lines.
- A point is on a line or a conic after both are mapped exactly when it was before.
- A map from four pairs sends each point to its partner, and no other map does.
- On points, lines and conics, a composed map does what its parts do in turn, and the identity
  moves nothing. A map and then its inverse equal the identity, so an inverse undoes its map.
  Composing is associative.
- The conic through five points has all five, and no other conic does.
- `kind` is `degenerate` exactly when the conic's determinant is 0. Otherwise it's a hyperbola if
  the line at infinity cuts the conic, a parabola if it touches it, `empty` if the conic has no real
  point, and an ellipse if it has some but that line misses it.
- `crossings` returns every point that's on both the line and the conic, once, and no other. It says
  `irrational` exactly when the line cuts the conic but no triple of integers is on both.
- `tangent_at` returns a line through the point, which has no other point of the conic unless that's
  degenerate. `tangents_from` returns every such tangent that passes through its point, once, and no
  other line. It says `irrational` exactly when the point is outside the conic but no tangent
  through it touches at a triple of integers.
- A degenerate conic's tangents are its own lines. A tangent or a polar is still one after a map.
- A cross-ratio is (AC × BD) / (BC × AD). Four points or lines and their images under a map get the
  same one, or else both are refused. So do four lines through a point, and the points where they
  cross any line that misses it.
- Each call is refused exactly when the table says. The points or lines that a refusal names really
  do coincide, line up or make a triangle, as it says. Of several faults, it reports one in the
  sources before one in the targets. Within one list, it reports inputs that coincide first.

The proofs use integers alone, so they speak of real points by signs. A line *cuts* a conic if the
equation's left side is positive at one of its points and negative at another. A conic has *no real
point* if that side is always positive, or always negative. A point is *outside* a conic that isn't
degenerate if its polar cuts it. A point is *singular* if the left side's gradient is 0 there.

## What's only tested
- That five points or four pairs that are refused really have no unique answer.
- That the singular points are the ones that the table describes.
- That equal values are one key in a Set, conversion to floats, and printing.
