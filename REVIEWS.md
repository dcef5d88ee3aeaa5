# Reviews

## 2027-01-08, at 0b59451
No bug found.

### For the owner to decide
The last ticket wants a crossing to stay the same one while a point is dragged. On a parabola or a
hyperbola, `root_crossings_in_order` can still make it jump. Both cases follow the written rules.

1. **Should a parabola's crossing at infinity always come last?** That's the second open question in
   NOTES.md, and today's answer causes a jump that's one pixel wide. Take y = x², with A = (0, 1)
   inside it, and drag B along below. A tool that builds on the second crossing loses it, with no
   refusal, whenever B is exactly under A. On both sides of that pixel, the far crossing is first.

   | B | First, roughly | Second, roughly |
   |-|-|-|
   | (-1, -99) | (100, 10002) | (-0.01, 0) |
   | (0, -99) | (0, 0) | at infinity |
   | (1, -99) | (-100, 10002) | (0.01, 0) |

2. **Is walking order enough for a hyperbola?** Its crossings trade places as the line turns past
   the direction of an asymptote. Take x² - y² = 1 and A = (2, 0). The crossing near (1.25, -0.75)
   barely moves, but it's second for B = (102, 99), and first for B = (102, 101). That's the order
   that the ticket asks for, so only a different rule would keep it in place.

### What was tried
All calls came from a separate program, which got the package by `stet add`.
- 132,356 answers and refusals, compared with an exact model written in Python. None differed. They
  covered joins, meets, maps, four pairs from a known map, five points, kinds, cross-ratios,
  crossings and their order, tangents, root triples as keys, and printing.
- The numbers for those were tiny (for many ties, degenerate conics and points at infinity), the
  size of pixels, at the ends of an Int, or up to 200 bits long. Roots included d = 0, squares, one
  root in two forms, two different roots, and a scale with a root in it.
- Floats, bit for bit: at and beside halfway cases, the smallest and the largest, and where terms of
  over 500 digits nearly cancel.
- Times on random, Fibonacci, nearly equal and unevenly sized numbers. Four pairs, five points, root
  tangents and ordered crossings typically took 7 to 15 µs on pixels. The slowest kind of call took
  about 20 ms on 1,000 digits, and 1.4 s on 10,000. A root point came back exactly from 1,000 maps
  and their inverses, in 2 s.
- The other gaps in NOTES.md, which did no harm: an A or a B at infinity, a degenerate conic's
  tangents, and printing a conic that has the line at infinity.
- The demo, which prints well-formed SVG.

### What's called proved
No slip was found that would break one of README.md's proved rules and leave the claims true. Two
rules are only claimed for ordinary points, and it now says so: that a degenerate conic's tangent
lies along it, and that maps keep tangents. It also warns of the two jumps above.

## 2027-01-08, at eb05882
No bug found. This review looked where the one above didn't.

### For the owner to decide
README.md warns that crossings can trade places when one goes to infinity. In cases 1 to 3 they do
so though neither goes there. Each is the order that the ticket asks for.

1. **Is walking order enough when A is on the conic?** Take x² + y² = 25 and A = (0, 5), and drag B
   past the tangent. The crossing that isn't A is first for B = (100, 6), and second for
   B = (100, 4). So a tool that builds on the first has the chord's far end for half a turn, and A
   itself for the other half.
2. **Is it enough for a pair of lines?** Take xy = 0 and A = (10, 10), and drag the line across the
   origin. The first crossing is on y = 0 for B = (110, 109), and on x = 0 for B = (110, 111). A
   pair also jumps as a hyperbola does, though README.md doesn't name it: the first crossing is
   (0, 10.1) for B = (110, 9), and (-990, 0) for B = (110, 11).
3. **Should README.md say that a map can reverse the order?** Take the same circle, A = (0, 0), and
   the map with the rows [10, 0, 0], [0, 10, 0] and [-1, 0, 10]. Map the circle and both points, and
   ask in the picture. The first crossing is (-10/3, 0) for B = (9, 0), but (10, 0) for B = (11, 0),
   which is behind the camera. Asking first, and then mapping the answers, gives (-10/3, 0) for both.
4. **Should README.md say that its times are for native code?** It gives about 10 µs on pixels, and
   up to 60 ms on 1,000 digits. These are typical times from a caller released as JavaScript or
   Wasm, and include making the inputs. No call timed on 1,000 digits took over two seconds.

   | Call | JavaScript, pixels | JavaScript, 1,000 digits | Wasm, 1,000 digits |
   |-|-|-|-|
   | `root_crossings_in_order` | 0.2 ms, or about 1 ms with the floats | 240 ms | 14 ms |
   | `root_tangents_from` | 0.2 ms | 660 ms | 37 ms |
   | `Perspective.between` | 0.2 ms | 1,100 ms | 58 ms |

### What was tried
All calls came from separate programs, which got the package by `stet add`.
- 2,538 constructions of up to 150 steps, in which calls build on earlier answers. Their 380,332
  answers and refusals were compared with a new exact model in Python, by their text, a point's
  floats bit for bit, and which earlier value each equals. None differed.
- All of those as native code, as JavaScript and as Wasm.
- The numbers for those were tiny, or beside powers of two such as 2^32, 2^53 and 2^61, or long runs
  of ones and zeros of up to 4,160 bits, which strain carries, division and square roots.
- A walk of 200 chords of one circle, each tangent to another, and then back. Its numbers grew to
  about 30,000 digits, and it ended exactly where it began, in 38 s.
- Memory, which was the same after 2,000,000 rounds of answers and refusals as after 10,000.
- Conics and tangents as a caller's constants, 16 tasks using one conic, and a refusal that reaches
  `main`. Each did what it should, and `stet release` passes.
- Two things that the compiler refuses, so they do no harm: putting a `Point` in a JSON record, and
  printing a `RootTangent` whole. A caller has to use their parts.
