// Finds the points that coincide or line up, so that a refusal can name them.

part of projective

// Fails if two points coincide, or if more than `most_in_line` of them line up.
fn check_spread(points: [Point], most_in_line: Size) fails Degenerate {
  claim if succeeds { are_spread(points, most_in_line) }
  claim if fails found { found.is_true_of(points, most_in_line) }

  for point in points {
    positions = positions_of(point, points)
    if positions.size > 1 { fail :points_coincide(positions, point) }
  }

  for j, q in points {
    // No line through two earlier points has too many.
    invariant every k in 0..j {
      every i in 0..k { count_in_line(points[i], points[k], points) <= most_in_line }
    }

    for i in 0..j {
      invariant every k in 0..i { count_in_line(points[k], q, points) <= most_in_line }

      line = Line { triple: common(points[i].triple, q.triple) }
      positions = positions_on(line, points)
      if positions.size > most_in_line { fail :points_line_up(positions, line) }
      proof join_has_those_in_line(points[i], q, line, points)
    }
  }
}

fn positions_of<T: Equal>(wanted: T, items: [T]) -> List<Size> {
  claim are_positions(result, items.size)
  claim every at, item in items { result.has(at) == (item == wanted) }
  claim result.size == items.count_of(wanted)

  var positions = List<Size>()
  for at, item in items {
    if item == wanted { positions.push(at) }
  }

  positions
}

fn positions_on(line: Line, points: [Point]) -> List<Size> {
  claim are_positions(result, points.size)
  claim every at, point in points { result.has(at) == (dot(line.value(), point.value()) == 0) }
  claim result.size == points.count(point => dot(line.value(), point.value()) == 0)

  var positions = List<Size>()
  for at, point in points {
    if line.has(point) { positions.push(at) }
  }

  positions
}

spec fn are_spread(points: [Point], most_in_line: Int) -> Bool {
  every j in 0..points.size {
    every i in 0..j {
      points[i] != points[j] and count_in_line(points[i], points[j], points) <= most_in_line
    }
  }
}

spec fn are_distinct(points: [Point]) -> Bool {
  every j in 0..points.size {
    every i in 0..j { points[i] != points[j] }
  }
}

spec fn count_in_line(p: Point, q: Point, points: [Point]) -> Int {
  points.count(r => volume(p.value(), q.value(), r.value()) == 0)
}

// The refusal names enough points to matter, and they're all of those that have what it says in
// common. It only says that points line up if none coincide, since any point is in line with two
// that do.
spec fn Degenerate.is_true_of(self, points: [Point], most_in_line: Int) -> Bool {
  match self {
    :points_coincide(named, shared) => named.size > 1 and are_copies(named, shared, points)
    :points_line_up(named, line) => named.size > most_in_line
      and are_distinct(points)
      and are_positions(named, points.size)
      and every at, point in points { named.has(at) == (dot(line.value(), point.value()) == 0) }
    else => false
  }
}

spec fn are_copies<T: Equal>(named: [Size], shared: T, items: [T]) -> Bool {
  are_positions(named, items.size) and every at, item in items { named.has(at) == (item == shared) }
}

// Each is a position in a list of this size, and they rise.
spec fn are_positions(named: [Size], size: Int) -> Bool {
  (every at in named { at < size }) and every i in 1..named.size { named[i - 1] < named[i] }
}
