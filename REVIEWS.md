# Reviews

## 2027-01-08, at 0b59451
No bug found.

### For the owner to decide
The last ticket wants a crossing to stay the same one while a point is dragged. On a parabola or a
hyperbola, `root_crossings_in_order` can still make it jump. Both cases follow the written rules.

1. **Should a parabola's crossing at infinity always come last?** That's the second open question in
   NOTES.md, and today's answer causes a jump that's one pixel wide. Take y = x², with A = (0, 1)
   inside it, and drag B along below. A tool that builds on the second crossing loses it, with no
   refusal, whenever B is exactly under A. On both sides of that pixel, the far crossing is first.

   | B | First, roughly | Second, roughly |
   |-|-|-|
   | (-1, -99) | (100, 10002) | (-0.01, 0) |
   | (0, -99) | (0, 0) | at infinity |
   | (1, -99) | (-100, 10002) | (0.01, 0) |

2. **Is walking order enough for a hyperbola?** Its crossings trade places as the line turns past
   the direction of an asymptote. Take x² - y² = 1 and A = (2, 0). The crossing near (1.25, -0.75)
   barely moves, but it's second for B = (102, 99), and first for B = (102, 101). That's the order
   that the ticket asks for, so only a different rule would keep it in place.

### What was tried
All calls came from a separate program, which got the package by `stet add`.
- 132,356 answers and refusals, compared with an exact model written in Python. None differed. They
  covered joins, meets, maps, four pairs from a known map, five points, kinds, cross-ratios,
  crossings and their order, tangents, root triples as keys, and printing.
- The numbers for those were tiny (for many ties, degenerate conics and points at infinity), the
  size of pixels, at the ends of an Int, or up to 200 bits long. Roots included d = 0, squares, one
  root in two forms, two different roots, and a scale with a root in it.
- Floats, bit for bit: at and beside halfway cases, the smallest and the largest, and where terms of
  over 500 digits nearly cancel.
- Times on random, Fibonacci, nearly equal and unevenly sized numbers. Four pairs, five points, root
  tangents and ordered crossings typically took 7 to 15 µs on pixels. The slowest kind of call took
  about 20 ms on 1,000 digits, and 1.4 s on 10,000. A root point came back exactly from 1,000 maps
  and their inverses, in 2 s.
- The other gaps in NOTES.md, which did no harm: an A or a B at infinity, a degenerate conic's
  tangents, and printing a conic that has the line at infinity.
- The demo, which prints well-formed SVG.

### What's called proved
No slip was found that would break one of README.md's proved rules and leave the claims true. Two
rules are only claimed for ordinary points, and it now says so: that a degenerate conic's tangent
lies along it, and that maps keep tangents. It also warns of the two jumps above.
