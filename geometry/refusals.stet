// What the package refuses, and why.

part of projective

// Only the ratios between the numbers matter, and zeros have none.
pub data AllZero {}

AllZero is Shown {
  fn text(self) -> Text { "the numbers can't all be 0" }
}

// The square root of a negative number isn't real.
pub data NegativeRoot {}

NegativeRoot is Shown {
  fn text(self) -> Text { "the number under the square root can't be negative" }
}

// A matrix whose determinant is 0 flattens the plane, so it isn't a perspective.
pub data SingularMatrix {}

SingularMatrix is Shown {
  fn text(self) -> Text { "the matrix has no inverse" }
}

// The inputs don't determine one answer. Each case lists the positions of the inputs at fault,
// counted from 0, and then what they have in common.
pub type Degenerate =
  | points_coincide(List<Size>, Point)
  | points_line_up(List<Size>, Line)
  | lines_coincide(List<Size>, Line)

Degenerate is Shown {
  fn text(self) -> Text {
    match self {
      :points_coincide(positions, point) => points_coincide_text(positions, point)
      :points_line_up(positions, line) => "points {listed(positions)} line up on {line}"
      :lines_coincide(positions, line) => lines_coincide_text(positions, line)
    }
  }
}

// The same as Degenerate, for root points and lines.
pub type RootDegenerate =
  | points_coincide(List<Size>, RootPoint)
  | lines_coincide(List<Size>, RootLine)

RootDegenerate is Shown {
  fn text(self) -> Text {
    match self {
      :points_coincide(positions, point) => points_coincide_text(positions, point)
      :lines_coincide(positions, line) => lines_coincide_text(positions, line)
    }
  }
}

// There's an answer, but a root point or line can't hold it.
pub data TwoRoots {}

TwoRoots is Shown {
  fn text(self) -> Text { "the answer needs two different square roots" }
}

pub type Side = source | target

// The points on one side of four pairs keep them from determining a perspective.
pub data DegeneratePairs { side: Side, cause: Degenerate }

DegeneratePairs is Shown {
  fn text(self) -> Text { "{@side} {@cause}" }
}

// Four points have no cross-ratio, since the three at these positions make a triangle.
pub data NotCollinear { positions: [Size; 3] }

NotCollinear is Shown {
  fn text(self) -> Text { "points {listed(@positions)} aren't on one line" }
}

// Four lines have no cross-ratio, since the three at these positions make a triangle.
pub data NotConcurrent { positions: [Size; 3] }

NotConcurrent is Shown {
  fn text(self) -> Text { "lines {listed(@positions)} don't pass through one point" }
}

// Only a degenerate conic has a singular point. A pair of lines has one, where they meet. If a
// conic is just one line or one point, every point of it is singular.
pub type NoTangent = off_conic(Point) | singular(Point)

NoTangent is Shown {
  fn text(self) -> Text {
    match self {
      :off_conic(point) => off_conic_text(point)
      :singular(point) => singular_text(point)
    }
  }
}

// The same as NoTangent, for a root point.
pub type NoRootTangent = off_conic(RootPoint) | singular(RootPoint)

NoRootTangent is Shown {
  fn text(self) -> Text {
    match self {
      :off_conic(point) => off_conic_text(point)
      :singular(point) => singular_text(point)
    }
  }
}

// There are answers, but a list of integer triples can't hold them.
pub type NoExactAnswer = irrational | infinitely_many

NoExactAnswer is Shown {
  fn text(self) -> Text {
    match self {
      :irrational => "the answers need a square root that isn't whole"
      :infinitely_many => "the whole line is part of the conic"
    }
  }
}

// The order of two crossings depends on which way their line is walked, and the input at this
// position doesn't say, since a point at infinity is at both ends of its line.
pub data NoDirection { position: Size, point: Point }

NoDirection is Shown {
  fn text(self) -> Text {
    "point {@position} is at infinity, at {@point}, so the line could be walked either way"
  }
}

// These four sentences are the same with and without roots.
fn points_coincide_text<T: Shown>(positions: [Size], point: T) -> Text {
  "points {listed(positions)} coincide at {point}"
}

fn lines_coincide_text<T: Shown>(positions: [Size], line: T) -> Text {
  "lines {listed(positions)} coincide on {line}"
}

fn off_conic_text<T: Shown>(point: T) -> Text { "{point} isn't on the conic" }

fn singular_text<T: Shown>(point: T) -> Text {
  "the conic is degenerate, and has no single tangent at {point}"
}

// Writes positions as "0, 1 and 3".
fn listed(positions: [Size]) -> Text {
  var text = ""
  for at, position in positions {
    if at > 0 {
      text.add(if at == positions.size - 1 { " and " } else { ", " })
    }

    text.add_int(position)
  }

  text
}
