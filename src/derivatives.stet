// Derivatives. A rational curve is the quotient of two polynomial splines, so these come from
// differentiating both of those and applying the quotient rule.

part of nurbs

// Which side of a knot to look at. It matters where the curve has a corner or a jump.
pub type Side = before | after

// Returns the position at u and then its derivatives by u, so item k is the kth derivative.
// At an end of the domain there's only one side, and that's the one used.
pub fn Curve.derivatives(self, u: F64, order: Size, side: Side = :after) -> List<Point>
    fails Problem {
  claim (fails :outside_domain(_)) == not @covers(u)
  claim if fails :outside_domain(refused) { identical(refused, u) }
  claim if @covers(u) and order == 0 { succeeds }
  claim if succeeds { result.size == order + 1 and result.all(p => p.is_finite()) }

  if not @covers(u) { fail :outside_domain(u) }
  span = if side is :before and u > @start() { @span_before(u) } else { @span_after(u) }
  origin = @evaluate(span, u)
  var found = quotient_rule(@homogeneous_derivatives(span, u, min(order, @degree), origin), order)
  found[0] = origin.position
  if not found.all(p => p.is_finite()) { fail :out_of_range }
  found
}

// Positions and weights are taken relative to origin's. That changes no derivative of the curve,
// and keeps one that's far from (0, 0, 0) from losing digits in the quotient rule.
fn Curve.homogeneous_derivatives(
  self,
  span: Size,
  u: F64,
  order: Size,
  origin: ControlPoint,
) -> List<Homogeneous> {
  require order <= @degree <= span < @controls.size

  claim result.size == order + 1

  knots = @knots[span - @degree..]
  var differences = @controls[span - @degree..=span].map(control => {
    weight = control.weight / origin.weight
    Vec4.of((control.position - origin.position) * weight, weight)
  })

  var found = List<Homogeneous>(), scratch = List<Homogeneous>()
  for k in 0..order + 1 {
    // The kth derivative is a spline of this degree, whose control points are differences[k..].
    degree = @degree - k
    scratch.clear()
    scratch.extend(differences[k..])
    de_boor(edit scratch, knots[k..], u, blend_homogeneous)
    found.push(scratch[degree])

    for i in reverse k + 1..differences.size {
      change = differences[i] - differences[i - 1]
      differences[i] = slope(change, knots[i], knots[i + degree]) * F64(degree)
    }
  }

  found
}

fn blend_homogeneous(a: Homogeneous, b: Homogeneous, low: F64, high: F64, u: F64) -> Homogeneous {
  (share_a, share_b) = shares(low, high, u)
  a * share_a + b * share_b
}

fn slope(change: Homogeneous, low: F64, high: F64) -> Homogeneous {
  width = high - low
  if width.is_finite() { change / width } else { change / 2 / (high / 2 - low / 2) }
}

// Solves Leibniz's rule for each derivative of the curve in turn. The homogeneous derivatives past
// the end of the list are 0.
fn quotient_rule(homogeneous: [Homogeneous], order: Size) -> List<Point> {
  require homogeneous.size >= 1

  claim result.size == order + 1

  var found = List<Point>()
  for k in 0..order + 1 {
    var rest = if k < homogeneous.size { homogeneous[k].xyz() } else { point(0, 0) }
    var binomial = 1.0
    for i in 1..min(k + 1, homogeneous.size) {
      binomial = binomial * F64(k - i + 1) / F64(i)
      rest -= found[k - i] * (binomial * homogeneous[i].w)
    }

    found.push(rest / homogeneous[0].w)
  }

  found
}
