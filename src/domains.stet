// Moving a curve to another domain, which joining and matching two curves both need.

part of nurbs

// Returns the same shape, clamped, with its parameters shifted and scaled to run from start to end.
pub fn Curve.with_domain(self, start: F64, end: F64) -> Curve fails Problem {
  claim if @has_domain(start, end) { succeeds and result.has_inner_knots_of(self) }
  claim if succeeds {
    result.has_domain(start, end) and result.degree == @degree and result.is_clamped()
  }

  claim if succeeds { identical(result.controls, @clamp().controls) }

  if not (start < end) { fail :empty_range }
  curve = @clamp()
  if start == @start() and end == @end() { return curve }

  if not (start.is_finite() and end.is_finite()) { fail :out_of_range }

  inner = curve.knots[@degree + 1..curve.controls.size]
  nearest = inner.map(knot => rescale(knot, @start(), @end(), start, end))
  moved = spread_out(nearest, inner, start, end)
  if not moved.all(knot => start < knot < end) { fail :knots_too_coarse }

  knots = List.filled(@degree + 1, start) + moved + List.filled(@degree + 1, end)
  if not curve.keeps_shape_with(knots, curve.sizing()) { fail :knots_too_coarse }
  Curve { degree: @degree, controls: curve.controls, knots }
}
