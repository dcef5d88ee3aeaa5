# Notes

## Open questions
None.

## Rules that must always hold
1. Proportional triples are equal values, and no others are. The same goes for maps' matrices,
   conics' equations and root triples, even if the scale has a root in it.
2. The line that joins two points passes through both, and the point where two lines meet is on
   both, even if the lines are parallel or vertical.
3. A map does what its matrix says, and a conic has the points that solve its equation. Each gives
   that matrix or equation back, apart from its scale.
4. A map built from four pairs sends each point to its partner. Its inverse undoes it, and a
   composed map does what its parts do in turn.
5. A point on a line or a conic is exactly on it after both are mapped, and a point off it stays
   off, with or without roots. No map changes a cross-ratio, or whether there is one.
6. The conic through five points passes through all five.
7. The crossings of a line and a conic are just the points on both, and the tangents from a point
   are just those through it. A tangent touches its conic where it says, without cutting it. The
   calls that give roots return every real crossing and tangent, exactly.
8. The crossings from A toward B are those of the line AB, in the order that one passes them when
   walking the whole line that way, however close they are. If A and B are finite, a line parallel
   to a parabola's axis is no exception: swapping A and B reverses its crossings, as on the
   parabola's other lines, and its finite crossing has the same place in the order as when the line
   is turned very slightly either way.
9. Input is refused only if it has no unique answer that the call's result can hold exactly, and the
   points that a refusal names really do coincide or line up.
10. No input makes a call panic or run forever.

## Other rules
- In a point, a line or a map, as it's printed or given back, the last number that isn't 0 is
  positive. In a conic's equation, the first is.
- A root point or line needn't give back the numbers that made it. Its d is 1 if it's ordinary.
  Otherwise d isn't a square, but may have square factors.
- A conic prints as its equation for finite points. So if one of its lines is at infinity, only the
  other shows, as in "x = 0", and if both are, it prints as "1 = 0".
- A refusal reports one fault. Of two that are alike, such as two pairs that coincide, it may name
  either.
- A cross-ratio with two equal points is 0, 1 or infinity. There's one infinity, with no sign.
- Two crossings or tangents come in no promised order, except from `root_crossings_in_order`.
- A degenerate conic has no tangent from a point off it. The tangent from a point on a pair of lines
  is said to touch at that point, though it lies along the conic.
