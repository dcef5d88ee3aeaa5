# projective
Exact homogeneous points, lines, conics and perspective maps, as a Stet package.
