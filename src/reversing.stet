// Turning a curve around.

part of nurbs

// Returns the curve that runs the other way over the same domain. Its control points are in the
// opposite order, and its knots are mirrored in the domain. Floats are finest near 0, so knots that
// crowd there may not fit at the other end, and then this fails with `knots_too_coarse`.
pub fn Curve.reverse(self) -> Curve fails Problem {
  claim succeeds or fails :out_of_range or fails :knots_too_coarse
  claim if succeeds {
    result.degree == @degree and result.has_domain(@start(), @end())
  }

  claim if succeeds { identical(result.controls, @controls.reversed()) }
  claim if succeeds { result.is_clamped() == @is_clamped() }

  (start, end) = (@start(), @end())
  backward = @knots.reversed()
  var knots = backward.map(knot => mirror(knot, start, end))
  if not knots.all(knot => knot.is_finite()) { fail :out_of_range }

  // Negating doesn't round, so this has exactly the shape that's wanted, though on another domain.
  exact = Curve { degree: @degree, controls: @controls.reversed(), knots: backward.map(u => -u) }
  if exact.rounded_to(knots) is some(curve) { return curve }

  (first, last) = (exact.span_after(-end), exact.span_before(-start))
  apart = spread_out(knots[first + 1..=last], exact.knots[first + 1..=last], start, end)
  if not apart.all(knot => start < knot < end) { panic("the domain had room for them before") }
  knots[first + 1..=last].copy_from(apart)
  exact.rounded_to(knots) else fail :knots_too_coarse
}

// Returns start + end - u, rounded just once. Only an end lands on an end, since any other knot
// that did would change which point the curve ends at, or whether it's clamped.
fn mirror(u: F64, start: F64, end: F64) -> F64 {
  proved require start.is_finite() and end.is_finite() and u.is_finite() and start < end
  claim if u == start { result == end }
  claim if u == end { result == start }
  claim if start < u < end { start < result < end }
  claim if u < start { not (result <= end) }
  claim if u > end { not (result >= start) }

  if u == start { return end }
  if u == end { return start }

  nearest = math.exact_sum([start, end, -u])
  if u < start { return max(nearest, end.nextafter(F64.infinity())) }
  if u > end { return min(nearest, start.nextafter(-F64.infinity())) }
  keep_between(nearest, start.nextafter(end), end.nextafter(start))
}

// Takes this curve's knots after they've been shifted and rounded. Returns the curve that has them,
// or none if the rounding changed its shape by too much.
fn Curve.rounded_to(self, take knots: List<F64>) -> Curve? {
  require knots.size == @knots.size
  proved require knots[@degree] < knots[@controls.size] and every knot in knots { knot.is_finite() }
  claim if result is some(curve) {
    curve.degree == @degree
      and identical(curve.controls, @controls)
      and identical(curve.knots, knots)
  }

  if not knots.is_sorted() { panic("rounding keeps knots in order") }

  // If this many steps between knots all vanish, so does the stretch of curve that they held.
  steps = max(@degree, 1)
  for i in steps..knots.size {
    if knots[i - steps] == knots[i] and @knots[i - steps] < @knots[i] { return none }
  }

  curve = Curve { degree: @degree, controls: @controls, knots }
  if @clamp().is_close_to(curve.clamp()) { curve } else { none }
}

// Compares two clamped curves. Rounding an outer knot shows in the control points near that end.
fn Curve.is_close_to(self, other: Curve) -> Bool {
  proved require @is_clamped()

  if other.controls.size != @controls.size or other.degree != @degree {
    panic("inner knots stay inside the domain")
  }

  sizing = @sizing()
  for i, control in @controls {
    if not @can_shift(i, control, other.controls[i], sizing) { return false }
  }

  @keeps_shape_with(other.knots, sizing)
}
