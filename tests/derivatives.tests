import nurbs { Curve, Side, point }
import random { Rng }
import ./expectations { is_near }
import ./generators { random_curve }
import ./model
import ./samples { bezier, plain }

test "a parabola's derivatives end at the second" {
  parabola = bezier([point(0, 0), point(1, 2), point(2, 0)])
  expect parabola.derivatives(0.25, 0) == [point(0.5, 0.75)]
  expect parabola.derivatives(0.25, 3) == [point(0.5, 0.75), point(2, 2), point(0, -8), point(0, 0)]
}

test "a rational curve has derivatives beyond its degree" {
  // This is x = 1 / (1 + u), whose kth derivative at 0 is k! with alternating signs.
  curve = Curve.new(1, [point(1, 0), point(0.5, 0)], [1, 2], [0, 0, 1, 1])
  expect curve.derivatives(0, 6).map(p => p.x) == [1.0, -1.0, 2.0, -6.0, 24.0, -120.0, 720.0]
  expect curve.derivatives(0, 200) fails :out_of_range
}

test "derivatives agree with the definition" (seed: u64) {
  var rng = random.new(seed)
  curve = random_curve(edit rng)
  for u in model.parameters(curve) {
    found = curve.derivatives(u, 3)
    expect found[0] == curve.position(u)
    for k, expected in model.derivatives(curve, u) {
      // The model subtracts large terms, and so loses more digits than the package does.
      expect is_near(found[k + 1], expected, 1e-6 * (1 + expected.length()))
    }
  }
}

// Whole knots and mild weights, on which the model loses few digits.
fn mild_curve(edit rng: Rng) -> Curve {
  degree = rng.below(7)
  count = degree + 1 + rng.below(5)
  var knots: List<F64> = [0]
  for k in 0..count + degree { knots.push(knots[k] + F64(rng.between(Int(k == degree), 2))) }
  points = List.filled_by(count, _ => point(rng.normal(), rng.normal(), rng.normal()))
  Curve.new(degree, points, List.filled_by(count, _ => 1 + rng.float()), knots)
}

test "high derivatives are right to 11 digits, on both sides of each knot" (seed: u64) {
  var rng = random.new(seed)
  curve = mild_curve(edit rng)
  for span in curve.degree..curve.controls.size {
    (low, high) = (curve.knots[span], curve.knots[span + 1])
    if low == high { continue }
    inside = low + 0.3 * (high - low)
    for (u, side) in [
      (low, Side.after),
      (inside, Side.after),
      (inside, Side.before),
      (high, Side.before),
    ] {
      found = curve.derivatives(u, 8, side)
      var size = 1.0
      for k, expected in model.derivatives_on_span(curve, span, u, 8) {
        size = max(size * F64(max(k, 1)), expected.length())
        expect is_near(found[k], expected, 1e-11 * size)
      }
    }
  }
}

test "scaling all of the weights changes no derivative" {
  points = [point(1e9, 0), point(1e9, 1e9), point(0, 1e9)]
  (weights, knots) = ([1.0, 0.75, 2.0], [0.0, 0.0, 0.0, 1.0, 1.0, 1.0])
  power = each(-1020, 1020)
  scaled = Curve.new(2, points, List.filled_by(3, i => weights[i].ldexp(power)), knots)
  expect scaled.derivatives(0.5, 3) == Curve.new(2, points, weights, knots).derivatives(0.5, 3)
}

test "a corner has a derivative on each side, and an end has only one" {
  corner = plain(1, [point(0, 0), point(1, 0), point(1, 1)], [0, 0, 1, 2, 2])
  expect corner.derivatives(1, 1)[1] == point(0, 1)
  expect corner.derivatives(1, 1, :before)[1] == point(1, 0)
  expect corner.derivatives(0, 1, :before)[1] == point(1, 0)
  expect corner.derivatives(2, 1, :after)[1] == point(0, 1)
  expect corner.derivatives(each(-0.1, 2.1, F64.nan()), 1) fails :outside_domain(_)
}

test "a curve far from the origin keeps its derivatives' digits" {
  points = [point(1, 0), point(1, 1), point(0, 1)]
  knots: List<F64> = [0, 0, 0, 1, 1, 1]
  near = Curve.new(2, points, [1, 0.7, 2], knots)
  far = Curve.new(2, points.map(p => p + 1e12), [1, 0.7, 2], knots)
  for k in 1..=2 {
    expect is_near(far.derivatives(0.3, 2)[k], near.derivatives(0.3, 2)[k])
  }
}

test "a domain that's wider than the largest float has the right slope" {
  huge = F64.max_value()
  line = plain(1, [point(0, 0), point(huge, 0)], [-huge, -huge, huge, huge])
  expect line.derivatives(0, 1)[1] == point(0.5, 0)
}
