// Joining curves end to end.

part of nurbs

// Returns one clamped curve that runs through all of these in order, with the highest of their
// degrees. Each has to start within the tolerance of where the one before it ends, and its
// parameters are shifted to carry on from there. Closing a gap moves it by no more than that gap.
pub fn join(curves: [Curve], tolerance: F64) -> Curve fails Problem {
  claim if succeeds {
    result.is_clamped()
      and result.start() == curves[0].start()
      and (every curve in curves { curve.degree <= result.degree })
      and any curve in curves { curve.degree == result.degree }
  }

  claim if fails :gap(at, size) { 0 < at < curves.size and not (size <= tolerance) }

  // Clamped curves start and end on control points, so their gaps can be stated. If they all have
  // degree 0, one can move as a whole, and then the next gap is from where it has moved to.
  spec are_clamped = every curve in curves { curve.is_clamped() }
  spec has_plain_gaps = are_clamped and any curve in curves { curve.degree > 0 }

  claim if has_plain_gaps and succeeds { gaps_fit(curves, curves.size, tolerance) }
  claim if has_plain_gaps and fails :gap(at, size) {
    identical(size, gap_before(curves, at)) and gaps_fit(curves, at, tolerance)
  }

  // If no knots have to be moved, only a gap can be in the way, whatever the weights are.
  spec line_up = every i in 1..curves.size { curves[i - 1].end() == curves[i].start() }

  claim if line_up and curves.size > 0 and tolerance >= 0.0 { succeeds or fails :gap(_, _) }

  if not (tolerance >= 0.0) { fail :bad_tolerance }
  degree = curves.map(curve => curve.degree).max() else fail :no_curves

  var joined = curves[0].raise_degree(degree - curves[0].degree)
  for position in 1..curves.size {
    invariant if has_plain_gaps {
      joined.last_control().position == curves[position - 1].last_control().position
        and gaps_fit(curves, position, tolerance)
    }

    invariant if line_up { joined.end() == curves[position - 1].end() }

    curve = curves[position]
    next = curve.starting_at(joined.end()).raise_degree(degree - curve.degree)
    gap = distance(joined.last_control().position, next.controls[0].position)
    prove if has_plain_gaps { identical(gap, gap_before(curves, position)) } by {
      same_points_same_distance(
        joined.last_control().position,
        next.controls[0].position,
        curves[position - 1].last_control().position,
        curve.controls[0].position,
      )
    }

    if not (gap <= tolerance) { fail :gap(position, gap) }
    joined.append(next)
  }

  joined
}

spec fn gap_before(curves: [Curve], i: Int) -> F64 {
  require 0 < i < curves.size

  distance(curves[i - 1].last_control().position, curves[i].controls[0].position)
}

// Whether the gaps between the first `count` curves are all within the tolerance.
spec fn gaps_fit(curves: [Curve], count: Int, tolerance: F64) -> Bool {
  every i in 1..min(count, curves.size) { gap_before(curves, i) <= tolerance }
}

// Points can be equal and yet differ in the sign of a zero.
proof fn same_points_same_distance(a: Point, b: Point, c: Point, d: Point) {
  require a == c, b == d
  claim identical(distance(a, b), distance(c, d))

  prove identical((a.x - b.x).abs(), (c.x - d.x).abs())
  prove identical((a.y - b.y).abs(), (c.y - d.y).abs())
  prove identical((a.z - b.z).abs(), (c.z - d.z).abs())
}

fn Curve.starting_at(self, start: F64) -> Curve fails Problem {
  claim if succeeds { result.start() == start and result.degree == @degree }
  claim if succeeds and @is_clamped() { result.is_clamped() and result.has_ends_of(self) }
  claim if start == @start() { succeeds and result.end() == @end() }
  claim never fails :gap(_, _)

  // Adding the width back could round, and pieces that already meet should keep their knots.
  if start == @start() { return self }

  end = start + (@end() - @start())
  if end == start { fail :knots_too_coarse }
  @with_domain(start, end)
}

// The two curves come to share this one's last control point, if next's weights can be scaled to
// match. Scales multiply along a path, so they can run out of floats. Then next keeps its own
// weights, and starts on a control point of its own at the same position.
fn Curve.append(edit self, next: Curve) {
  proved require @is_clamped() and next.is_clamped()
  proved require next.degree == @degree and next.start() == @end()
  claim @is_clamped() and @degree == old @degree and @start() == (old self).start()
  claim @end() == next.end()
  claim if @degree > 0 { @last_control().position == next.last_control().position }

  (last, first) = (@last_control(), next.controls[0])
  if scale_weights(next.controls[1..], last.weight / first.weight) is some(scaled) {
    @controls.extend(scaled)
    @knots.truncate(@knots.size - 1)
  } else {
    @controls.push(ControlPoint { position: last.position, weight: first.weight })
    @controls.extend(next.controls[1..])
  }

  @knots.extend(next.knots[@degree + 1..])
}

// Scaling all of a curve's weights leaves it as it was. Returns none if that would lose digits.
fn scale_weights(controls: [ControlPoint], scale: F64) -> List<ControlPoint>? {
  if not (is_weight(scale) and controls.all(control => is_weight(control.weight * scale))) {
    return none
  }

  controls.map(control => {
    ControlPoint { position: control.position, weight: control.weight * scale }
  })
}
