// Cutting a curve. Each piece keeps the parameters that it had in the whole.

part of nurbs

// Returns the pieces before and after u, which has to be strictly inside the domain. A knot that's
// near u gives way, as it does in a trim.
pub fn Curve.split(self, u: F64) -> (Curve, Curve) fails Problem {
  claim succeeds == (@start() < u < @end())
  claim if succeeds {
    result.0.has_domain(@start(), u) and result.1.has_domain(u, @end())
  }

  claim if succeeds { result.0.degree == @degree and result.1.degree == @degree }
  claim if succeeds {
    result.0.is_cut_from(self, @start(), u) and result.1.is_cut_from(self, u, @end())
  }

  // Clamping first lets both pieces work out the point at u from the same numbers.
  whole = @clamp()
  prove every x: F64 {
    whole.is_near_knot(u, x) == @is_near_knot(u, x)
      and whole.is_near_knot(@start(), x) == @is_near_knot(@start(), x)
      and whole.is_near_knot(@end(), x) == @is_near_knot(@end(), x)
  } by {
    clamping_keeps_nearness(self, whole, u, x)
  }

  (whole.trim(@start(), u), whole.trim(u, @end()))
}

// Returns the piece between two parameters, with clamped knots. A knot that's near just one of them
// gives way to it, unless that would change the shape too much.
pub fn Curve.trim(self, start: F64, end: F64) -> Curve fails Problem {
  claim succeeds == (@start() <= start < end <= @end())
  claim if succeeds {
    result.has_domain(start, end) and result.degree == @degree and result.is_clamped()
  }

  claim if succeeds { result.is_cut_from(self, start, end) }

  // It's a plain cut if neither end is near a knot, or both are near the same one.
  claim if succeeds and every x: F64 { @is_near_knot(start, x) == @is_near_knot(end, x) } {
    identical(result, @piece(start, end))
  }

  if not @covers(start) { fail :outside_domain(start) }
  if not @covers(end) { fail :outside_domain(end) }
  if start >= end { fail :empty_range }

  (first, last) = (@span_after(start), @span_before(end))
  (at_start, at_end) = (@knot_missed_by(start, first, end), @knot_missed_by(end, last, start))

  // A knot that's found at either end is near that end alone.
  prove if at_start is some(knot) { @is_near_knot(start, knot) != @is_near_knot(end, knot) }
  prove if at_end is some(knot) { @is_near_knot(start, knot) != @is_near_knot(end, knot) }
  if at_start is none and at_end is none { return @piece_of_spans(first, last, start, end) }

  nearby = @surroundings(start, end)
  wanted = nearby.knots.map(knot => {
    if at_start == knot { start } else if at_end == knot { end } else { knot }
  })

  // The whole curve's slack takes long to measure. The nearby points give a
  // slack that's no larger, and nearly always large enough.
  var sizing = nearby.sizing_from(@position(@start()))
  if not nearby.keeps_shape_with(wanted, sizing) { sizing = @clamp().sizing() }
  moved = nearby.give_way(wanted, nearby, sizing)

  prove every x: F64 {
    if start < x < end {
      repeats(moved.knots, x) == repeats(nearby.knots, x)
        or (repeats(moved.knots, x) == 0 and @is_near_knot(start, x) != @is_near_knot(end, x))
    }
  } by {
    copies_move_together(moved, nearby, x)
  }

  moved.piece(start, end)
}

// Returns the knot that this end of a trim is near but not on, unless the other end is near it too.
fn Curve.knot_missed_by(self, cut: F64, span: Size, other_end: F64) -> F64? {
  proved require @is_span_of(span, cut)
  claim every x: F64 {
    if result == x { @is_near_knot(cut, x) and not @is_near_knot(other_end, x) }
  } by {
    if result is some(knot) and knot == x { equal_knots_are_as_near(self, cut, knot, x) }
  }

  for knot in @knots[span..=span + 1] {
    if knot != cut and @is_near(cut, knot) and not @is_near(other_end, knot) { return knot }
  }

  none
}

// Returns a piece with all that keeps_shape_with looks at for the knots beside start and end, so
// that a short trim of a long curve stays quick. That's the points within 2 * degree of each knot.
fn Curve.surroundings(self, start: F64, end: F64) -> Curve {
  proved require @start() <= start < end <= @end()
  claim result.start() <= start and end <= result.end()
  claim result.degree == @degree and result.is_clamped() and result.has_inner_knots_of(self)

  var low = start, high = end
  for _ in 0..2 * @degree + 2 {
    invariant @start() <= low <= start and end <= high <= @end()

    if low > @start() { low = @knot_before(low) }
    if high < @end() { high = @knot_after(high) }
  }

  @piece(low, high)
}

// Returns the same curve with its first and last knots repeated exactly degree + 1 times, so that
// it starts and ends on a control point.
pub fn Curve.clamp(self) -> Curve {
  claim result.has_domain(@start(), @end()) and result.degree == @degree and result.is_clamped()
  claim result.has_inner_knots_of(self)
  claim if @is_clamped() { identical(result.controls, @controls) }

  @piece(@start(), @end())
}

fn Curve.piece(self, start: F64, end: F64) -> Curve {
  proved require @start() <= start < end <= @end()
  claim result.has_domain(start, end) and result.degree == @degree and result.is_clamped()
  claim result.has_inner_knots_of(self)
  claim if @is_clamped() and @has_domain(start, end) { identical(result.controls, @controls) }

  @piece_of_spans(@span_after(start), @span_before(end), start, end)
}

fn Curve.piece_of_spans(self, first: Size, last: Size, start: F64, end: F64) -> Curve {
  proved require @start() <= start < end <= @end()
  proved require @is_span_of(first, start) and start < @knots[first + 1]
  proved require @is_span_of(last, end) and @knots[last] < end
  claim result.has_domain(start, end) and result.degree == @degree and result.is_clamped()
  claim result.has_inner_knots_of(self)
  claim if @is_clamped() and @has_domain(start, end) { identical(result.controls, @controls) }

  order = @degree + 1
  knots = List.filled(order, start) + @knots[first + 1..last + 1] + List.filled(order, end)
  var controls = copy @controls[first - @degree..=last]
  de_boor(edit controls[last - first..], @knots[last - @degree..], end, blend)
  de_boor_mirrored(edit controls[..order], @knots[first - @degree..], start, end)
  Curve { degree: @degree, controls, knots }
}

// This is `has_inner_knots_of`, except that a knot may be gone if it's near just one of the cuts.
spec fn Curve.is_cut_from(self, whole: Curve, start: F64, end: F64) -> Bool {
  every x: F64 {
    may_give_way = whole.is_near_knot(start, x) != whole.is_near_knot(end, x)
    if start < x < end {
      repeats(@knots, x) == repeats(whole.knots, x) or (may_give_way and repeats(@knots, x) == 0)
    }
  }
}
