// What a cross-ratio is, for the package's claims. None of this is ever built.

part lemmas/ratios

import ./rows { Rows }
import ./vectors { Vector, cross, dot, volume }

// Four points, or four lines.
pub spec data Four { a: Vector, b: Vector, c: Vector, d: Vector }

// Triangles with the same apex, and their bases on one line, have areas in proportion to those
// bases. So these stand for AC × BD and BC × AD.
spec fn Four.numerator(self, apex: Vector) -> Int { volume(@a, @c, apex) * volume(@b, @d, apex) }

spec fn Four.denominator(self, apex: Vector) -> Int { volume(@b, @c, apex) * volume(@a, @d, apex) }

// `ratio.x / ratio.w` is the cross-ratio, wherever the apex is put, and it isn't always 0/0.
pub spec fn Four.has_ratio(self, ratio: Vector) -> Bool {
  (every apex: Vector { ratio.x * @denominator(apex) == ratio.w * @numerator(apex) })
    and (@numerator(cross(@a, @c)) != 0 or @denominator(cross(@b, @c)) != 0)
}

pub spec fn Four.is_on(self, line: Vector) -> Bool {
  dot(line, @a) == 0 and dot(line, @b) == 0 and dot(line, @c) == 0 and dot(line, @d) == 0
}

pub spec fn Four.is_in_line(self) -> Bool {
  volume(@a, @b, @c) == 0
    and volume(@a, @b, @d) == 0
    and volume(@a, @c, @d) == 0
    and volume(@b, @c, @d) == 0
}

pub spec fn Four.has_three_equal(self) -> Bool {
  (@a == @b and (@b == @c or @b == @d)) or (@c == @d and (@a == @c or @b == @c))
}

// The three at these positions don't line up.
pub spec fn Four.has_triangle(self, positions: [Size; 3]) -> Bool {
  all = [@a, @b, @c, @d]
  positions[0] < positions[1] < positions[2] < 4
    and volume(all[positions[0]], all[positions[1]], all[positions[2]]) != 0
}
