# Notes

## Open questions
None.

## Rules that must always hold
1. Proportional triples are equal values, and no others are. The same goes for maps' matrices,
   conics' equations and root triples, even if the scale has a root in it.
2. The line that joins two points passes through both, and the point where two lines meet is on
   both, even if the lines are parallel or vertical.
3. A point on a line or a conic is exactly on it after both are mapped, and a point off it stays off.
   The same goes for root points and root lines.
4. A map built from four pairs sends each point to its partner. Its inverse undoes it, and a
   composed map does what its parts do in turn.
5. The conic through five points passes through all five, and a tangent touches it without cutting it.
6. No perspective changes a cross-ratio, or whether there is one.
7. Input is refused only if it has no unique answer that the call's result can hold exactly, and the
   points that a refusal names really do coincide or line up.
8. A map does what its matrix says, and a conic has the points that solve its equation. Each gives
   that matrix or equation back, apart from its scale.
9. The crossings of a line and a conic are all the points on both, and the tangents from a point are
   all those through it. The calls that give roots return every real one, exactly: a crossing is on
   both figures, and a tangent passes through its point and touches where it says.
10. No input makes a call panic or run forever.
11. The crossings from A toward B are those of the line AB, in the order that one passes them when
    walking the whole line that way. The order is exact, however close they are.
12. On a parabola, with neither A nor B at infinity, swapping A and B reverses the crossings, even if
    one of those is at infinity.
13. With neither A nor B at infinity, a line parallel to a parabola's axis has its near crossing in
    the same place in the order as it has when turned very slightly either way.

## Other rules
- Points, lines and maps are stored and printed in lowest terms, with the last number that isn't 0
  positive. A conic's equation has its first coefficient positive.
- A refusal reports one fault. Of two that are alike, such as two pairs that coincide, it may name
  either.
- The cross-ratio of A, B, C and D is (AC × BD) / (BC × AD). There's one infinity, with no sign.
- Two crossings or tangents come in no promised order, except from `root_crossings_in_order`.
- A conic prints as its equation for ordinary points. So if one of its lines is at infinity, only the
  other shows, as in "x = 0", and if both are, it prints as "1 = 0".
- An equation with no real points, such as x² + y² + 1 = 0, is accepted, and its kind is `empty`.
- A cross-ratio with two equal points is 0, 1 or infinity.
- A degenerate conic's only tangents are its own lines. It has none from a point off it, and one
  that's just one line, such as x² = 0, has none anywhere.
- The tangent from a point on a pair of lines is said to touch at that point, though it lies along
  the conic.
- A root point or line gives back numbers that make it again, which needn't be those that made it.
  Its d is 1 if it converts back. Otherwise d isn't a square, but may have square factors.
- A negative d is refused before anything else, even if no number uses it.
