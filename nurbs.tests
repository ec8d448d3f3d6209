// What can't be seen from outside the package. The rest of its tests are in tests/.
import random
import ./tests/expectations { is_near, rounding }
import ./tests/generators { random_curve, random_parameter }
import ./tests/model
import ./tests/samples { bezier, with_knots }

// A caller only sees the largest drift, which would usually hide one that's too low.
fn expect_each_drift_holds(thinned: Thinned, original: Curve) {
  for u in model.parameters(original) {
    span = model.span_of(thinned.curve, u)
    (now, before) = (model.position(thinned.curve, u), model.position(original, u))
    expect is_near(now, before, thinned.drifts[span] + rounding)
  }
}

fn untouched(curve: Curve) -> Thinned {
  Thinned { curve, drifts: List.filled(curve.controls.size, 0.0) }
}

test "each span is within its own drift, in whatever order knots are removed" (seed: u64) {
  var rng = random.new(seed)
  curve = random_curve(edit rng)
  var thinned = untouched(curve)
  for _ in 0..6 {
    u = random_parameter(edit rng, curve)
    index = thinned.curve.knots.find(u) else continue
    if curve.start() < u < curve.end() { _ = thinned.remove_if_within(index, F64.infinity(), none) }
    expect_each_drift_holds(thinned, curve)
  }
}

test "each span is within its own drift after each pass" (seed: u64) {
  var rng = random.new(seed)
  curve = random_curve(edit rng)
  var thinned = untouched(curve)
  for limit in [1.0, 10.0, 30.0, 1e3] {
    thinned = thinned.sweep(limit, none).0
    expect_each_drift_holds(thinned, curve)
  }
}

test "each span is within its own drift after a pass, however far a weight's effect reaches" {
  degree = each(1..=3)
  count = 3 * degree + 3
  for odd in 0..count {
    for far in 0..count {
      curve =
        samples.spike(degree, List.filled_by(count, i => if i == odd { 0.9 } else { 1.0 }), far)
      for limit in [1e-9, 0.5] {
        expect_each_drift_holds(untouched(curve).sweep(limit, none).0, curve)
      }
    }
  }
}

test "a move isn't lost when it's added to a far larger drift" {
  curve = bezier([point(0, 0), point(1e-9, 0)]).insert_knot(0.3)
  var thinned = Thinned { curve, drifts: [1, 1, 1] }
  expect thinned.remove_if_within(2, 2, none) is some(cost) and cost > 1.0
}

// A long curve that keeps crossing its own width, with weights far apart, so that some knots stay.
fn scribble(edit rng: random.Rng) -> Curve {
  (degree, count) = (rng.between(2, 4), 40)
  points = List.filled_by(count, i => point(if i == 0 { 0.0 } else { 2 * rng.float() - 1 }, 0))
  weights = List.filled_by(count, _ => (14 * rng.float()).exp())
  var knots = List.filled(degree + 1, 1e4)
  for _ in 0..count {
    knots.push(knots[knots.size - 1] + if rng.chance(0.4) { 0.0 } else { 0.5 + rng.float() })
  }

  Curve.new(degree, points, weights, knots)
}

test "a trim decides from its surroundings just as it would from the whole curve" (seed: u64) {
  var rng = random.new(seed)
  curve = scribble(edit rng)
  whole = curve.clamp()
  for knot in model.inner_knots(curve) {
    cut = knot + model.near_limit(curve, knot) * if rng.chance(0.5) { 0.99 } else { -0.99 }
    moved = whole.knots.map(other => if other == knot { cut } else { other })
    fits = whole.keeps_shape_with(moved, whole.sizing())
    expected = if fits { with_knots(whole, moved) } else { whole }
    (start, end) = (cut - 0.25, cut + 0.25)
    expect curve.trim(start, cut) == expected.piece(start, cut)
    expect curve.trim(cut, end) == expected.piece(cut, end)
  }
}

test "a size is eight times as far as the curve gets, or the control points' if less" (seed: u64) {
  var rng = random.new(seed)

  // It's a loop, so its ends say nothing of its size.
  degree = rng.between(2, 6)
  var points = List.filled(degree + 1, point(0, 0)), weights = List.filled(degree + 1, 1.0)
  for i in 1..degree {
    weights[i] = F64(10).pow(-20 * rng.float().powi(3))
    points[i] = point(rng.normal(), rng.normal()) / weights[i]
  }

  knots = List.filled(degree + 1, 0.0) + List.filled(degree + 1, 1.0)
  curve = Curve.new(degree, points, weights, knots)
  furthest = largest(List.filled_by(200, i => model.position(curve, F64(i) / 200).length()))
  expected = min(largest(points.map(p => p.length())), 8 * furthest)

  // These weights keep the shape, but can crowd it all between two floats.
  pace = F64(10).pow([0.0, 3.0, 45.0][rng.below(3)] * (2 * rng.float() - 1))
  paced = List.filled_by(degree + 1, i => weights[i] * pace.powi(i))
  expect 0.9 * expected <= Curve.new(degree, points, paced, knots).sizing().size <= 1.01 * expected
}
