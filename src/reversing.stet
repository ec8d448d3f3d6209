// Turning a curve around.

part of nurbs

// Returns the curve that runs the other way over the same domain. Its control points are in the
// opposite order, and its knots are mirrored in the domain.
pub fn Curve.reverse(self) -> Curve fails Problem {
  knots = @knots.reversed().map(knot => mirror(knot, @start(), @end()))
  if not knots.all(knot => knot.is_finite()) { fail :out_of_range }
  if not knots.is_sorted() { panic("mirroring turns the knots' order around") }
  Curve { degree: @degree, controls: @controls.reversed(), knots }
}

// Returns start + end - u, rounded just once. Only an end lands on an end, since any other knot
// that did would change which point the curve ends at, or whether it's clamped.
fn mirror(u: F64, start: F64, end: F64) -> F64 {
  if u == start { return end }
  if u == end { return start }

  nearest = math.exact_sum([start, end, -u])
  if nearest == end { return end.nextafter(F64.infinity().copysign(start - u)) }
  if nearest == start { return start.nextafter(F64.infinity().copysign(end - u)) }
  nearest
}
