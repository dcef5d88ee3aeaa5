// Where lines cross conics.

part of projective

// Returns the points that a line shares with this conic: two if it cuts it, one if it touches it,
// and none if it misses. If one of two is a triple of integers, so is the other.
pub fn Conic.crossings(self, line: Line) -> List<Point> fails NoExactAnswer {
  spec conic = @value()

  claim if succeeds {
    result.size < 2 or (result.size == 2 and result[0] != result[1])
  }

  claim if succeeds {
    every point: Point {
      result.has(point) == conic.meets(line.value(), point.value())
    }
  }

  claim (fails :infinitely_many) == conic.contains(line.value())
  claim if fails :infinitely_many { conic.determinant() == 0 }
  claim conic.is_cut_by(line.value()) == (fails :irrational or (succeeds and result.size == 2))
  claim if fails :irrational {
    every point: Vector { not conic.meets(line.value(), point) }
  }

  // The line's points are sp + tq, and those on the conic have as² + 2bst + ct² = 0.
  (p, q) = two_points_on(line)
  solutions = quadratics.solve(@pairing(p, p), @pairing(p, q), @pairing(q, q))
  spec span = Span { p: p.value(), q: q.value() }
  spec l = line.value()
  proof spans.quadratic_describes_line(span, conic, l)
  proof if solutions is :imaginary | :irrational { spans.no_solution_no_crossing(span, conic, l) }
  match solutions {
    :one(x) => {
      u = mix(p, q, x)
      proof solutions_are_crossings(span, conic, l, x.value(), u.value(), x.value(), u.value())
      [u]
    }
    :two(x, y) => {
      (u, v) = (mix(p, q, x), mix(p, q, y))
      proof solutions_are_crossings(span, conic, l, x.value(), u.value(), y.value(), v.value())
      [u, v]
    }
    :imaginary => []
    :irrational => fail :irrational
    :everything => fail :infinitely_many
  }
}

fn Conic.pairing(self, p: Triple, q: Triple) -> Integer { p.dot(@matrix.apply(q)) }

// The first is at infinity. The second differs from it, since the two triples are at right angles.
fn two_points_on(line: Line) -> (Triple, Triple) {
  claim Span { p: result.0.value(), q: result.1.value() }.covers(line.value())

  axis = if line.triple.x.is_zero() and line.triple.y.is_zero() {
    Triple.new(1, 0, 0)
  } else {
    Triple.new(0, 0, 1)
  }

  first = line.triple.cross(axis)
  proof spans.right_angle_covers(line.value(), first.value())
  (first, line.triple.cross(first))
}

fn mix(p: Triple, q: Triple, weights: Solution) -> Point {
  spec span = Span { p: p.value(), q: q.value() }

  proved require not span.join().is_zero(), not weights.value().is_zero()
  claim span.at(weights.value()).reduces_to(result.value())

  proof spans.mix_is_not_zero(span, weights.value())
  Point { triple: p.times(weights.s).add(q.times(weights.t)).reduced() }
}
