// Joining curves end to end.

part of nurbs

// Returns one clamped curve that runs through all of these in order, with the highest of their
// degrees. Each has to start within the tolerance of where the one before it ends, and its
// parameters are shifted to carry on from there. Closing a gap moves it by no more than that gap.
pub fn join(curves: [Curve], tolerance: F64) -> Curve fails Problem {
  claim if succeeds {
    result.is_clamped()
      and result.start() == curves[0].start()
      and every curve in curves { curve.degree <= result.degree }
  }

  if not (tolerance >= 0.0) { fail :bad_tolerance }
  degree = curves.map(curve => curve.degree).max() else fail :no_curves

  var joined = curves[0].raise_degree(degree - curves[0].degree)
  for position in 1..curves.size {
    curve = curves[position]
    next = curve.starting_at(joined.end()).raise_degree(degree - curve.degree)
    gap = distance(joined.last_control().position, next.controls[0].position)
    if gap > tolerance { fail :gap(position, gap) }
    joined.append(next)
  }

  joined
}

fn Curve.starting_at(self, start: F64) -> Curve fails Problem {
  claim if succeeds { result.start() == start and result.degree == @degree }

  // Adding the width back could round, and pieces that already meet should keep their knots.
  if start == @start() { return self }

  end = start + (@end() - @start())
  if end == start { fail :knots_too_coarse }
  @with_domain(start, end)
}

fn Curve.last_control(self) -> ControlPoint { @controls[@controls.size - 1] }

// The two curves come to share this one's last control point.
fn Curve.append(edit self, next: Curve) fails Problem {
  proved require @is_clamped() and next.is_clamped()
  proved require next.degree == @degree and next.start() == @end()
  claim @is_clamped() and @degree == old @degree and @start() == (old self).start()

  // Scaling all of a curve's weights leaves it as it was.
  scale = @last_control().weight / next.controls[0].weight
  if not is_weight(scale) { fail :out_of_range }
  added = next.controls[1..].map(control => {
    weight = control.weight * scale
    if not is_weight(weight) { fail Problem.out_of_range }
    ControlPoint { position: control.position, weight }
  })

  @controls.extend(added)
  @knots.truncate(@knots.size - 1)
  @knots.extend(next.knots[@degree + 1..])
}
