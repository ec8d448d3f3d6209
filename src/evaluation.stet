// Positions, by de Boor's algorithm.

part of nurbs

// Below this degree, evaluating a position allocates nothing.
const stack_points = 8

// Returns the point at the parameter u. Where the curve jumps, that's the point after the jump.
pub fn Curve.position(self, u: F64) -> Point fails Problem {
  claim succeeds == @covers(u)
  claim if succeeds { result.is_finite() }
  claim if fails :outside_domain(refused) { identical(refused, u) }

  if not @covers(u) { fail :outside_domain(u) }
  @point_at(u)
}

fn Curve.point_at(self, u: F64) -> Point {
  proved require @covers(u)
  claim result.is_finite()

  @evaluate(@span_after(u), u).position
}

// Returns the segments + 1 corners of a polyline through the curve, at evenly spaced parameters.
pub fn Curve.sample(self, segments: Size) -> List<Point> {
  require segments >= 1

  claim result.size == segments + 1

  List.filled_by(segments + 1, i => @point_at(rescale(F64(i), 0, F64(segments), @start(), @end())))
}

fn Curve.evaluate(self, span: Size, u: F64) -> ControlPoint {
  require @degree <= span < @controls.size

  controls = @controls[span - @degree..=span]
  knots = @knots[span - @degree..]
  if @degree < stack_points {
    var scratch = [controls[0]; stack_points]
    scratch[..=@degree].copy_from(controls)
    de_boor(edit scratch[..=@degree], knots, u, blend)
    return scratch[@degree]
  }

  var scratch = copy controls
  de_boor(edit scratch, knots, u, blend)
  scratch[@degree]
}

// Takes one span's control points, and the knots from the first one's on. It leaves the control
// points of the curve that ends at u, so the last of them is the curve's own point there.
fn de_boor<T: Plain>(edit controls: [T], knots: [F64], u: F64, step: fn(T, T, F64, F64, F64) -> T) {
  require knots.size >= 2 * controls.size

  for level in 1..controls.size {
    for i in reverse level..controls.size {
      high = knots[i + controls.size - level]
      controls[i] = step(controls[i - 1], controls[i], knots[i], high, u)
    }
  }
}

// This is de Boor's algorithm in a mirror. It takes the control points of the span that `start` is
// in, once the curve has been cut off at `end`, and leaves those of the curve that begins at start.
// The knots are those from the first control point's on, as they were before either cut.
fn de_boor_mirrored(edit controls: [ControlPoint], knots: [F64], start: F64, end: F64) {
  require knots.size >= 2 * controls.size

  // A curve that's already clamped at start keeps its control points.
  spec is_clamped = every knot in knots[..controls.size] { knot == start }

  claim if is_clamped { identical(controls, old controls) }

  for level in 1..controls.size {
    invariant if is_clamped { identical(controls, old controls) }

    for i in 0..controls.size - level {
      high = min(knots[i + controls.size], end)
      controls[i] = blend(controls[i], controls[i + 1], knots[i + level], high, start)
    }
  }
}
