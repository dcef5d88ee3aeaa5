# Notes

## Open questions
- **Three of a conic's five points line up.** Just one conic passes through them, but it's a pair of
  lines, and SPEC.md speaks of a "conic curve". It only asks to refuse what has no unique answer, so
  the pair of lines is returned.
- **Two of a cross-ratio's four points coincide.** The ratio is still unique (0, 1 or infinity), so
  it's returned. Three that coincide are refused.
- **"Its tangents"** may include those from a point off the conic, which often aren't triples of
  integers. They're returned when they are, and refused when they aren't. They're never rounded.
- **Tangents of a degenerate conic.** SPEC.md doesn't say what they are. A conic that's one line,
  such as x² = 0, is refused a tangent at all its points, though the line itself could be returned.
  From a point off a degenerate conic there are no tangents, though a line from there through a
  singular point has just one crossing, and could be counted as one.

## Rules that must always hold
1. Proportional triples are equal values, and no others are. The same goes for maps' matrices and
   conics' equations.
2. The line that joins two points passes through both, and the point where two lines meet is on
   both, even if the lines are parallel or vertical.
3. A point on a line or a conic is exactly on it after both are mapped, and a point off it stays off.
4. A map built from four pairs sends each point to its partner. Its inverse undoes it, and a
   composed map does what its parts do in turn.
5. The conic through five points passes through all five, and a tangent touches it without cutting it.
6. No perspective changes a cross-ratio, or whether there is one.
7. Input is refused only if it has no unique, exact answer, and the points that a refusal names
   really do coincide or line up.
8. A map does what its matrix says, and a conic has the points that solve its equation. Each gives
   that matrix or equation back, apart from its scale.
9. The crossings of a line and a conic are all the points on both, and the tangents from a point are
   all those through it.
10. No input makes a call panic or run forever.

## Other rules
- Points, lines and maps are stored and printed in lowest terms, with the last number that isn't 0
  positive. A conic's equation has its first coefficient positive.
- A refusal reports one fault. Of two that are alike, such as two pairs that coincide, it may name
  either.
- The cross-ratio of A, B, C and D is (AC × BD) / (BC × AD). There's one infinity, with no sign.
- Two crossings or tangents come in no promised order.
- A conic prints as its equation for ordinary points. So if one of its lines is at infinity, only the
  other shows, as in "x = 0", and if both are, it prints as "1 = 0".
- An equation with no real points, such as x² + y² + 1 = 0, is accepted, and its kind is `empty`.
