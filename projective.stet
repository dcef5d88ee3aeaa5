// Exact points, lines, conics and perspective maps in the projective plane.
//
// Points and lines are triples of integers of any size, with scale ignored. Nothing is rounded and
// nothing overflows, so `==` says whether two values are the same figure. Root points and root
// lines also hold the crossings and tangents that need a square root.

pub module

// No input can crash a caller, or keep it waiting forever.
must not panic
must terminate

part geometry/points, geometry/incidence, geometry/perspectives, geometry/conics
part geometry/crossings, geometry/tangents, geometry/ratios, geometry/refusals, geometry/spread
part geometry/root_points, geometry/root_incidence, geometry/root_crossings, geometry/root_tangents
part geometry/root_order
part geometry/lemmas/equality, geometry/lemmas/spread, geometry/lemmas/tangents
part geometry/lemmas/root_crossings, geometry/lemmas/root_tangents, geometry/lemmas/root_order

import big { Integer }
import ./algebra/equations { equation_of, equation_of_ints }
import ./algebra/matrices { Matrix, rows_of, rows_of_ints }
import ./algebra/parabolas { enters_at, is_parabola, leaves_at }
import ./algebra/quadratics { Solution }
import ./algebra/ratios { Four }
import ./algebra/root_order { are_comparable, is_behind }
import ./algebra/root_triples { RootTriple, root_vector_of }
import ./algebra/root_vectors { RootVector, are_incident, ordinary }
import ./algebra/roots { nearest_float }
import ./algebra/rows { Rows, line_at_infinity }
import ./algebra/spans { Span, solutions_are_crossings }
import ./algebra/triples { Triple, vector_of }
import ./algebra/vectors { Vector, cross, dot, step, volume }
