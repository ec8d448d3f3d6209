// Cutting a curve. Each piece keeps the parameters that it had in the whole.

part of nurbs

// Returns the pieces before and after u, which has to be strictly inside the domain.
pub fn Curve.split(self, u: F64) -> (Curve, Curve) fails Problem {
  claim succeeds == (@start() < u < @end())
  claim if succeeds {
    result.0.has_domain(@start(), u) and result.1.has_domain(u, @end())
  }

  claim if succeeds { result.0.degree == @degree and result.1.degree == @degree }
  claim if succeeds {
    result.0.has_inner_knots_of(self) and result.1.has_inner_knots_of(self)
  }

  // Clamping first lets both pieces work out the point at u from the same numbers.
  whole = @clamp()
  (whole.trim(@start(), u), whole.trim(u, @end()))
}

// Returns the piece between two parameters, with clamped knots.
pub fn Curve.trim(self, start: F64, end: F64) -> Curve fails Problem {
  claim succeeds == (@start() <= start < end <= @end())
  claim if succeeds {
    result.has_domain(start, end) and result.degree == @degree and result.is_clamped()
  }

  claim if succeeds { result.has_inner_knots_of(self) }

  if not @covers(start) { fail :outside_domain(start) }
  if not @covers(end) { fail :outside_domain(end) }
  if start >= end { fail :empty_range }
  @piece(start, end)
}

// Returns the same curve with its first and last knots repeated exactly degree + 1 times, so that
// it starts and ends on a control point.
pub fn Curve.clamp(self) -> Curve {
  claim result.has_domain(@start(), @end()) and result.degree == @degree and result.is_clamped()
  claim result.has_inner_knots_of(self)
  claim if @is_clamped() { identical(result.controls, @controls) }

  @piece(@start(), @end())
}

fn Curve.piece(self, start: F64, end: F64) -> Curve {
  proved require @start() <= start < end <= @end()
  claim result.has_domain(start, end) and result.degree == @degree and result.is_clamped()
  claim result.has_inner_knots_of(self)
  claim if @is_clamped() and @has_domain(start, end) { identical(result.controls, @controls) }

  first = @span_after(start)
  last = @span_before(end)
  order = @degree + 1
  knots = List.filled(order, start) + @knots[first + 1..last + 1] + List.filled(order, end)
  var controls = copy @controls[first - @degree..=last]
  de_boor(edit controls[last - first..], @knots[last - @degree..], end, blend)

  // This is de Boor's algorithm in a mirror, which leaves the curve that begins at start.
  for level in 1..order {
    invariant if @is_clamped() and @has_domain(start, end) { identical(controls, @controls) }

    for i in 0..order - level {
      low = @knots[first - @degree + i + level]
      controls[i] = blend(controls[i], controls[i + 1], low, knots[i + order], start)
    }
  }

  Curve { degree: @degree, controls, knots }
}

// Whether each knot strictly inside this curve's domain is repeated as often as in the original.
spec fn Curve.has_inner_knots_of(self, original: Curve) -> Bool {
  every x: F64 {
    if @start() < x < @end() { repeats(@knots, x) == repeats(original.knots, x) }
  }
}

spec fn Curve.is_clamped(self) -> Bool {
  @knots[0] == @start() < @knots[@degree + 1]
    and @knots[@controls.size - 1] < @end() == @knots[@knots.size - 1]
}
