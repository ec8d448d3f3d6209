// Finding spans among the knots, and the terms that claims about knots are written in.

part of nurbs

// Span k runs from knots[k] to knots[k + 1], and depends on the controls from k - degree to k.
// This returns the one that u is in or starts, or the last one if u ends the domain.
fn Curve.span_after(self, u: F64) -> Size {
  proved require @covers(u)
  claim @is_span_of(result, u)
  claim u < @knots[result + 1] or u == @end()

  if u == @end() { return @span_before(u) }
  @degree + @knots[@degree + 1..@controls.size].partition_point(knot => knot <= u)
}

// Returns the span that u is in or ends.
fn Curve.span_before(self, u: F64) -> Size {
  proved require @start() < u <= @end()
  claim @is_span_of(result, u) and @knots[result] < u

  @degree + @knots[@degree + 1..@controls.size].partition_point(knot => knot < u)
}

fn Curve.knot_before(self, u: F64) -> F64 {
  proved require @start() < u <= @end()

  @knots[@span_before(u)]
}

fn Curve.knot_after(self, u: F64) -> F64 {
  proved require @start() <= u < @end()

  @knots[@span_after(u) + 1]
}

// Whether the curve's two sides at u are different points.
fn Curve.jumps_at(self, u: F64) -> Bool {
  claim if result { @start() < u < @end() and repeats(@knots, u) > @degree }

  if not (@start() < u < @end()) { return false }

  (before, after) = (@span_before(u), @span_after(u))
  after - before > @degree and @controls[before].position != @controls[after - @degree].position
}

spec fn Curve.is_span_of(self, span: Int, u: F64) -> Bool {
  @degree <= span < @controls.size
    and @knots[span] <= u <= @knots[span + 1]
    and @knots[span] < @knots[span + 1]
}

spec fn is_ascending(values: [F64]) -> Bool {
  every j in 0..values.size {
    every i in 0..j { values[i] <= values[j] }
  }
}

spec fn are_knots(values: [F64]) -> Bool {
  is_ascending(values) and every value in values { value.is_finite() }
}

spec fn repeats(knots: [F64], x: F64) -> Int { knots.count(knot => knot == x) }

spec fn Curve.has_domain(self, start: F64, end: F64) -> Bool { @start() == start and @end() == end }

spec fn Curve.is_clamped(self) -> Bool {
  @knots[0] == @start() < @knots[@degree + 1]
    and @knots[@controls.size - 1] < @end() == @knots[@knots.size - 1]
}

// Whether each knot strictly inside this curve's domain is repeated as often as in the original.
spec fn Curve.has_inner_knots_of(self, original: Curve) -> Bool {
  every x: F64 {
    if @start() < x < @end() { repeats(@knots, x) == repeats(original.knots, x) }
  }
}
