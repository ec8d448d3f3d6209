// Curves with control points that lie far off, and are too light to take the curve with them.
import math { pi }
import nurbs { Curve, point }
import random { Rng }
import ./expectations { digits, expect_same_shape, expect_within_limit, is_near }
import ./generators { random_curve, random_parameter }
import ./model
import ./samples { bezier, plain }

// A half circle of radius 10 in one piece. The usual formula gives it this weight, the cosine of a
// right angle.
fn half_circle(weight: F64 = 6.123233995736766e-17) -> Curve {
  points = [point(10, 0), point(10, 10 / weight), point(-10, 0)]
  Curve.new(2, points, [1, weight, 1], [0, 0, 0, 1, 1, 1])
}

expect half_circle().points()[1].y == 1.633123935319537e17

fn expect_half_circle(curve: Curve, at_click: F64, quarters: [F64]) {
  found = curve.closest_point(point(-6, 8))
  expect is_near(found.position, point(-6, 8), digits) and found.parameter.is_near(at_click, digits)

  parts = curve.equal_parts(4)
  expect parts[0] == 0.0 and parts[4] == curve.end()
  for i, u in quarters { expect parts[i + 1].is_near(u, digits) }
}

test "a simplified half circle has its closest points and equal parts" {
  points = [point(10, 0), point(10, 10), point(-10, 10), point(-10, 0)]
  knots = List.filled(3, 0.0) + [1.57079632679] + List.filled(3, 3.14159265359)
  simple = Curve.new(2, points, [1, 0.5, 0.5, 1], knots).simplify(0.01).curve
  expect simple.controls.size == 3
  expect_half_circle(simple, 2.0943951, [0.9201512, 1.5707963, 2.2214415])
}

test "a half circle in one piece has its closest points and lengths" {
  curve = half_circle()
  expect curve.length().is_near(10 * pi, digits)
  expect_half_circle(curve, 2.0 / 3, [0.2928932, 0.5, 0.7071068])
  expect curve.parameter_at_length(10).is_near(0.3532960, digits)
  expect curve.parameter_at_length(32) fails :beyond_end(_)
}

test "a path that holds a half circle isn't moved to a domain that's too coarse" {
  points = [point(-10, 0), point(-10, -10), point(10, -10), point(10, 0)]
  path = nurbs.join([half_circle(), plain(2, points, [0, 0, 0, 0.3, 1, 1, 1])], 0)
  expect path.with_domain(1e15, 1e15 + 2) fails :knots_too_coarse
}

test "a half circle has the same answers however far off its middle point is" {
  curve = half_circle(F64(10).powi(-each(9, 12, 30, 99, 101, 150, 210, 250, 307)))
  expect curve.length().is_near(10 * pi, digits)
  expect_half_circle(curve, 2.0 / 3, [0.2928932, 0.5, 0.7071068])
}

// A random curve in which some points are up to 1e300 times as far off, and as many times lighter.
// At its knots, the curve itself stays near the origin.
fn far_curve(edit rng: Rng) -> Curve {
  var curve = random_curve(edit rng)
  for _ in 0..curve.controls.size {
    var points = curve.points(), weights = curve.weights()
    i = rng.below(points.size)
    if points[i].length() > 20.0 { continue }

    factor = F64(10).pow([6.0, 20.0, 300.0][rng.below(3)] * rng.float())
    points[i] *= factor
    weights[i] /= factor
    other = Curve.new(curve.degree, points, weights, curve.knots)
    stays_near = model.spans(other).all(span => {
      [0.0, 1.0].all(t => model.position_in_span(other, span, t).length() < 100.0)
    })

    if stays_near { curve = other }
  }

  curve
}

// The rounding is that of coordinates as large as 100.
fn slack_with_rounding(curve: Curve) -> F64 { model.slack(curve) + 4e-13 }

test "no point is closer by more than the slack, wherever the control points are" (seed: u64) {
  var rng = random.new(seed)
  curve = far_curve(edit rng)
  offset = (point(rng.float(), rng.float(), rng.float()) - 0.5) * [0.0, 0.1, 20.0][rng.below(3)]
  target = curve.position(random_parameter(edit rng, curve)) + offset
  least = model.least_distance(curve, target)
  expect curve.closest_point(target).distance <= least + slack_with_rounding(curve)
}

test "lengths are right to within the slack, wherever the control points are" (seed: u64) {
  var rng = random.new(seed)
  curve = far_curve(edit rng)
  whole = model.length(curve, curve.start(), curve.end())
  limit = max(slack_with_rounding(curve), 1e-9 * whole)
  expect curve.length().is_near(whole, limit)
  expect curve.parameter_at_length(whole + 2 * limit) fails :beyond_end(_)

  length = whole * rng.float()
  found = model.length(curve, curve.start(), curve.parameter_at_length(length))
  expect found.is_near(length, max(slack_with_rounding(curve), 1e-9 * length))
}

test "a move keeps the shape, and a usable domain is accepted, wherever the control points are" (
  seed: u64,
) {
  var rng = random.new(seed)
  curve = far_curve(edit rng)
  expect curve.reverse() succeeds
  for power in 0..14 {
    start = F64(10).powi(power)
    moved = curve.with_domain(start, start + 1) catch :knots_too_coarse {
      expect power > 2
      continue
    }

    expect_within_limit(moved, curve.clamp())
  }
}

test "the size is eight times as far as the curve gets, if its control points get further" {
  expect half_circle().parameter_at_length(10 * pi + 1.59e-7) == 1.0
  expect half_circle().parameter_at_length(10 * pi + 1.61e-7) fails :beyond_end(_)
}

test "a far point doesn't widen what counts as a tie" {
  y = each(-5.0, -1e3)
  expect half_circle().closest_point(point(0, y)).parameter == 0.0
  expect half_circle().closest_point(point(1e-12 * y, y)).parameter == 1.0
  expect half_circle().closest_point(point(0, 0)).parameter == 0.0
}

test "a far point with no influence doesn't widen the slack" {
  points = [0.0, 1.0, each(1e17, 1e308), 1.0, 2.0].map(x => point(x, 0))
  line = plain(1, points, [0, 0, 1, 1, 1, 2, 2])
  expect line.equal_parts(4) == [0, 0.5, 1, 1.5, 2]
  expect line.closest_point(point(1.5, 1)).parameter == 1.5
}

test "a curve of high degree with a row of far points can be moved and reversed" {
  weights = List.filled_by(32, i => if 10 <= i < 20 { 1e-16 } else { 1.0 })
  points = List.filled_by(32, i => point(F64(i).cos(), F64(i).sin()) / weights[i])
  curve = Curve.new(30, points, weights, List.filled(31, 0.0) + [0.3] + List.filled(31, 1.0))
  expect curve.reverse() succeeds
  expect curve.with_domain(1000, 1001) succeeds
  expect curve.with_domain(1e9, 1e9 + 1) fails :knots_too_coarse
}

test "far points that cancel out count in full when a curve is moved" {
  // This is Chebyshev's polynomial of degree 16, which stays between -1 and 1.
  var heights: List<F64> = [1]
  for i in 0..16 { heights.push(-heights[i] * F64(31 - 2 * i) / F64(2 * i + 1)) }
  wave = bezier(List.filled_by(17, i => point(F64(i) / 16, heights[i])))
  expect wave.closest_point(point(0.5, -2)).parameter < 0.5
  expect wave.insert_knot(0.3).with_domain(1, 2) succeeds
  expect wave.insert_knot(0.3).with_domain(1e6, 1e6 + 1) fails :knots_too_coarse
}

test "refining keeps the shape, wherever the control points are" (seed: u64) {
  var rng = random.new(seed)
  curve = far_curve(edit rng)
  finer = curve.refine(List.filled_by(20, _ => random_parameter(edit rng, curve)))
  expect_same_shape(finer, curve, slack_with_rounding(curve))
}
