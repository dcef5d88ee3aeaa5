// Which root points are on which lines and conics.

part of projective

// Returns true if the point is exactly on this line, whatever root each has.
pub fn RootLine.has(self, point: RootPoint) -> Bool { @triple.is_incident_to(point.triple) }

// Returns true if the point is exactly on this conic.
pub fn Conic.has_root(self, point: RootPoint) -> Bool {
  point.triple.mapped(@matrix).is_incident_to(point.triple)
}
