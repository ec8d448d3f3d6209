// Positions, by de Boor's algorithm.

part of nurbs

// Below this degree, evaluating a position allocates nothing.
const stack_points = 8

// Returns the point at the parameter u. Where the curve jumps, that's the point after the jump.
pub fn Curve.position(self, u: F64) -> Point fails Problem {
  claim succeeds == @covers(u)
  claim if succeeds { result.is_finite() }
  claim if fails :outside_domain(refused) { identical(refused, u) }

  if not @covers(u) { fail :outside_domain(u) }
  @evaluate(@span_after(u), u).position
}

// Returns the segments + 1 corners of a polyline through the curve, at evenly spaced parameters.
pub fn Curve.sample(self, segments: Size) -> List<Point> {
  require segments >= 1

  claim result.size == segments + 1

  List.filled_by(segments + 1, i => {
    u = rescale(F64(i), 0, F64(segments), @start(), @end())
    @evaluate(@span_after(u), u).position
  })
}

// Span k runs from knots[k] to knots[k + 1], and depends on the controls from k - degree to k.
// This returns the one that u is in or starts, or the last one if u ends the domain.
fn Curve.span_after(self, u: F64) -> Size {
  proved require @covers(u)
  claim @is_span_of(result, u)
  claim u < @knots[result + 1] or u == @end()

  if u == @end() { return @span_before(u) }
  @degree + @knots[@degree + 1..@controls.size].partition_point(knot => knot <= u)
}

// Returns the span that u is in or ends.
fn Curve.span_before(self, u: F64) -> Size {
  proved require @start() < u <= @end()
  claim @is_span_of(result, u) and @knots[result] < u

  @degree + @knots[@degree + 1..@controls.size].partition_point(knot => knot < u)
}

// Whether the curve's two sides at u are different points.
fn Curve.jumps_at(self, u: F64) -> Bool {
  claim if result { @start() < u < @end() and repeats(@knots, u) > @degree }

  if not (@start() < u < @end()) { return false }

  (before, after) = (@span_before(u), @span_after(u))
  after - before > @degree and @controls[before].position != @controls[after - @degree].position
}

spec fn Curve.is_span_of(self, span: Int, u: F64) -> Bool {
  @degree <= span < @controls.size
    and @knots[span] <= u <= @knots[span + 1]
    and @knots[span] < @knots[span + 1]
}

fn Curve.evaluate(self, span: Size, u: F64) -> ControlPoint {
  require @degree <= span < @controls.size

  controls = @controls[span - @degree..=span]
  knots = @knots[span - @degree..]
  if @degree < stack_points {
    var scratch = [controls[0]; stack_points]
    scratch[..=@degree].copy_from(controls)
    de_boor(edit scratch[..=@degree], knots, u, blend)
    return scratch[@degree]
  }

  var scratch = copy controls
  de_boor(edit scratch, knots, u, blend)
  scratch[@degree]
}

// Takes one span's control points, and the knots from the first one's on. It leaves the control
// points of the curve that ends at u, so the last of them is the curve's own point there.
fn de_boor<T: Plain>(edit controls: [T], knots: [F64], u: F64, step: fn(T, T, F64, F64, F64) -> T) {
  require knots.size >= 2 * controls.size

  for level in 1..controls.size {
    for i in reverse level..controls.size {
      high = knots[i + controls.size - level]
      controls[i] = step(controls[i - 1], controls[i], knots[i], high, u)
    }
  }
}
