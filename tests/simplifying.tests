import math { tau }
import nurbs { Curve, circle, point }
import random
import ./exact
import ./expectations { expect_same_shape, rounding }
import ./generators { random_curve, random_parameter }
import ./model
import ./samples { plain }

fn polyline(heights: [F64]) -> Curve {
  points = List.filled_by(heights.size, i => point(F64(i), heights[i]))
  knots = [0.0] + points.map(p => p.x) + [F64(points.size - 1)]
  plain(1, points, knots)
}

test "a polyline loses the points that are in line" {
  simple = polyline([0, 1, 2, 3, 2, 1, 1, 1]).simplify(1e-9)
  expect simple.curve.points() == [point(0, 0), point(3, 3), point(5, 1), point(7, 1)]
  expect simple.error_bound <= 1e-13
}

test "a curve that needs all its knots is left as it is" {
  round = circle(point(0, 0), 1)
  simple = round.simplify(each(0.0, 0.01))
  expect simple.curve == round and simple.error_bound == 0.0
  expect round.simplify(each(-1.0, F64.nan())) fails :bad_tolerance
}

test "simplifying undoes a thorough refinement, and keeps the knots that matter" {
  points = List.filled_by(7, i => point(F64(i), F64(i * i % 5)))
  knots: List<F64> = [0, 0, 0, 0, 0.3, 0.5, 0.8, 1, 1, 1, 1]
  curve = Curve.new(3, points, [1, 2, 0.5, 1, 3, 1, 1], knots)
  var rng = random.new(1)
  simple = curve.refine(List.filled_by(1000, _ => rng.float())).simplify(1e-6)
  expect simple.curve.knots == curve.knots
  expect simple.error_bound <= 1e-10
  expect_same_shape(simple.curve, curve, 1e-10)
}

test "the curve never moves by more than the bound" (seed: u64) {
  var rng = random.new(seed)
  coarse = random_curve(edit rng)
  curve = coarse.refine(List.filled_by(rng.below(9), _ => random_parameter(edit rng, coarse)))
  tolerance = [1e-9, 0.1, 3.0, 30.0, F64.infinity()][rng.below(5)]
  simple = curve.simplify(tolerance)
  expect simple.error_bound <= tolerance
  expect_same_shape(simple.curve, curve, simple.error_bound + rounding)
}

test "a bound that's made of rounding errors holds exactly" {
  curve = circle(point(0.1, 0.2), 3).refine(List.filled_by(49, i => F64(i + 1) / 50))
  simple = curve.simplify(1e-9)
  expect simple.curve.controls.size == 9
  for i in 0..20 {
    expect exact.is_within(simple.curve, curve, F64(i) / 20, simple.error_bound)
  }
}

test "small errors in one place add up" {
  // Each corner alone is within 0.001 of its neighbors' chord, but the whole bow is 2.5 deep.
  bow = polyline(List.filled_by(101, i => 0.001 * F64(i * (100 - i))))
  simple = bow.simplify(0.05)
  expect simple.curve.controls.size < 30
  expect_same_shape(simple.curve, bow, simple.error_bound)
}

test "errors in different places don't add up" {
  bumps = polyline(List.filled_by(41, i => [0, 5.1, 10, 5][i % 4]))
  simple = bumps.simplify(0.11)
  expect simple.curve.controls.size == 21 and simple.error_bound.is_near(0.1, 1e-12)
}

test "no knot is left that would fit the rest of the tolerance" (seed: u64) {
  var rng = random.new(seed)
  coarse = random_curve(edit rng)
  curve = coarse.refine(List.filled_by(rng.below(9), _ => random_parameter(edit rng, coarse)))
  tolerance = [1e-9, 0.1, 3.0, 30.0][rng.below(4)]
  simple = curve.simplify(tolerance)
  rest = max(tolerance * (1 - 1e-12) - simple.error_bound, 0.0)
  for u in simple.curve.knots.filter(knot => curve.start() < knot < curve.end()) {
    expect simple.curve.remove_knot(u, rest) fails :exceeds_tolerance(_)
  }
}

test "the cheaper of two knots goes first, on whichever side it is" {
  // Either inner corner fits the tolerance by itself, but the two together don't.
  heights: List<F64> = each([0, 1, 0.51, 0], [0, 0.51, 1, 0])
  simple = polyline(heights).simplify(0.8)
  expect simple.curve.points().map(p => p.y) == [0.0, 1.0, 0.0]
}

fn end_gap(curve: Curve) -> F64 {
  (curve.position(curve.start()) - curve.position(curve.end())).length()
}

test "a closed outline that isn't clamped stays closed" {
  points = List.filled_by(15, i => {
    angle = tau * F64(i % 12) / 12
    point(angle.cos(), angle.sin()) * 10
  })

  outline = plain(3, points, List.filled_by(19, k => F64(k)))
  simple = outline.simplify(each(0.5, 1.0))
  expect simple.curve.controls.size < 15 and end_gap(simple.curve) <= 2e-8
  expect_same_shape(simple.curve, outline, simple.error_bound)
}

// A random curve that's closed by moving the control point with the most influence on its gap.
fn closed_curve(edit rng: random.Rng) -> Curve {
  curve = random_curve(edit rng)
  var points = curve.points()
  influences = List.filled_by(points.size, i => {
    marked = List.filled_by(points.size, j => point(F64(Int(i == j)), 0))
    probe = Curve.new(curve.degree, marked, curve.weights(), curve.knots)
    model.position(probe, curve.end()).x - model.position(probe, curve.start()).x
  })

  i = influences.find_max_by(influence => influence.abs()) else panic("there's a point")
  if influences[i] == 0.0 { return curve }

  across = model.position(curve, curve.end()) - model.position(curve, curve.start())
  points[i] -= across / influences[i]
  closed = Curve.new(curve.degree, points, curve.weights(), curve.knots)
  closed.refine(List.filled_by(rng.below(9), _ => random_parameter(edit rng, closed)))
}

test "a closed curve stays closed, and keeps only the knots that it needs" (seed: u64) {
  var rng = random.new(seed)
  curve = closed_curve(edit rng)
  slack = model.slack(curve) + rounding
  expect end_gap(curve) <= slack

  tolerance = [1e-9, 0.1, 3.0, 30.0, 1e6][rng.below(5)]
  simple = curve.simplify(tolerance)
  expect end_gap(simple.curve) <= slack
  expect_same_shape(simple.curve, curve, simple.error_bound + slack)

  rest = max(tolerance * (1 - 1e-12) - simple.error_bound, 0.0)
  for u in model.inner_knots(simple.curve) {
    removal = simple.curve.remove_knot(u, rest) catch :exceeds_tolerance(_) { continue }
    expect end_gap(removal.curve) > model.slack(curve) / 2
  }
}

// A curve of size 1 that jumps to 1, to `last_but_one` and to `last`. Without its last inner knot,
// it ends at `last_but_one`.
fn steps(last_but_one: F64, last: F64) -> Curve {
  plain(0, [0.0, 1.0, last_but_one, last].map(x => point(x, 0)), [0, 1, 2, 3, 4])
}

test "a curve is closed if its ends are within the slack, and may open that far" {
  expect end_gap(steps(0.01, 0.99e-9).simplify(0.1).curve) == 0.99e-9
  expect end_gap(steps(0.01, 1.01e-9).simplify(0.1).curve) == 0.01
  expect end_gap(steps(0.99e-9, 0).simplify(0.1).curve) == 0.99e-9
  expect end_gap(steps(1.01e-9, 0).simplify(0.1).curve) == 0.0
}

test "removing one named knot can open a closed curve" {
  expect end_gap(steps(0.01, 0).remove_knot(3, 0.1).curve) == 0.01
}
