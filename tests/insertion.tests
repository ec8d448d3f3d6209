import nurbs { Curve, point }
import random
import ./expectations { expect_same_shape, is_near, rounding }
import ./generators { random_curve, random_parameter }
import ./samples { bezier, plain }

test "a knot in the middle of a parabola cuts its corner" {
  finer = bezier([point(0, 0), point(1, 2), point(2, 0)]).insert_knot(0.5)
  expect finer.knots == [0.0, 0.0, 0.0, 0.5, 1.0, 1.0, 1.0]
  expect finer.points() == [point(0, 0), point(0.5, 1), point(1.5, 1), point(2, 0)]
}

test "inserting a knot adds one control point and keeps the shape" (seed: u64) {
  var rng = random.new(seed)
  curve = random_curve(edit rng)
  finer = curve.insert_knot(random_parameter(edit rng, curve))
  expect finer.controls.size == curve.controls.size + 1
  expect_same_shape(finer, curve)
}

test "refining is the same as inserting each knot, from the lowest up" (seed: u64) {
  var rng = random.new(seed)
  curve = random_curve(edit rng)
  added = List.filled_by(rng.below(12), _ => random_parameter(edit rng, curve))
  var stepwise = curve
  for u in added.sorted() { stepwise = stepwise.insert_knot(u) }
  finer = curve.refine(added)
  expect finer.knots == stepwise.knots
  for i, control in stepwise.controls {
    expect is_near(finer.controls[i].position, control.position, 2e-14)
    expect finer.controls[i].weight.is_near(control.weight, 2e-15 * control.weight)
  }

  expect_same_shape(finer, curve)
  expect_same_shape(stepwise, curve)
}

test "a knot can be repeated any number of times, even at an end" {
  curve = bezier([point(0, 0), point(1, 2), point(2, 0)])
  finer = curve.refine(List.filled(7, each(0.0, 0.3, 1.0)))
  expect finer.controls.size == 10
  expect_same_shape(finer, curve)
}

test "a knot outside the domain is refused" {
  curve = plain(1, [point(0, 0), point(1, 0)], [0, 1, 2, 3])
  expect curve.insert_knot(each(0.5, 2.5, F64.nan())) fails :outside_domain(_)
  expect curve.refine([1.5, 2.5]) fails :outside_domain(_)
}

test "equal weights stay equal, and a flat curve stays flat" {
  points = [point(0, 0, 0.1), point(1, 2, 0.1), point(2, 0, 0.1)]
  curve = Curve.new(2, points, [0.7, 0.7, 0.7], [0, 0, 0, 3, 3, 3])
  finer = curve.refine(List.filled_by(29, i => F64(i + 1) / 10))
  expect finer.controls.all(control => control.weight == 0.7 and control.position.z == 0.1)
}

test "a small cubic in survey coordinates keeps its place and its length in 100,000 spans" {
  curve = samples.survey_cubic()
  finer = curve.refine(List.filled_by(99_999, i => F64(i + 1) / 100_000))
  expected = curve.sample(997)
  for i, found in finer.sample(997) { expect is_near(found, expected[i], 1.45e-8) }
  expect finer.length().is_near(0.182189814, 2.9e-8)
}

// Knots that are evenly spread, or scattered, or on floats that are next to each other.
fn many_knots(edit rng: random.Rng, curve: Curve, count: Int) -> List<F64> {
  (start, width) = (curve.start(), curve.end() - curve.start())
  var u = start + 0.9 * width * rng.float()
  match rng.below(3) {
    0 => List.filled_by(count, i => start + width * F64(i) / F64(count))
    1 => List.filled_by(count, _ => start + 0.999 * width * rng.float())
    else => List.filled_by(count, _ => {
      u = u.nextafter(curve.end())
      u
    })
  }
}

// A control point depends only on the `degree` knots after its own, so a refinement at just those
// has it too, with no room for rounding to add up.
test "each new control point is rounded just once, however many knots are added" (seed: u64) {
  var rng = random.new(seed)
  shift = point(1, -1, 1) * [0.0, 4e6, 1e12][rng.below(3)]
  curve = samples.moved(random_curve(edit rng), 1, shift)
  near_origin = samples.moved(curve, 1, -shift)
  finer = curve.refine(many_knots(edit rng, curve, 5000).filter(u => not curve.knots.has(u)))
  half_step = (shift.x.nextafter(F64.infinity()) - shift.x) / 2
  for i in 0..finer.controls.size by 97 {
    own_knots = finer.knots[i + 1..i + 1 + curve.degree].filter(u => not curve.knots.has(u))
    found = finer.controls[i]
    expect near_origin.refine(own_knots).controls.any(control => {
      (found.position - shift - control.position).max_abs_component() <= half_step + rounding
        and found.weight.is_near(control.weight, 1e-14 * control.weight)
    })
  }
}
