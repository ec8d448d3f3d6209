import nurbs { Curve, point }
import random
import ./expectations { expect_same_shape, is_near }
import ./generators { random_curve }
import ./model
import ./samples { bezier }

test "a parabola becomes the known cubic" {
  cubic = bezier([point(0, 0), point(3, 6), point(6, 0)]).raise_degree()
  expect cubic.knots == [0.0, 0.0, 0.0, 0.0, 1.0, 1.0, 1.0, 1.0]
  for i, expected in [point(0, 0), point(2, 4), point(4, 4), point(6, 0)] {
    expect is_near(cubic.controls[i].position, expected, 1e-15)
  }
}

test "raising keeps the shape, and repeats each knot once more for each step" (seed: u64) {
  var rng = random.new(seed)
  curve = random_curve(edit rng)
  steps = rng.below(4)
  raised = curve.raise_degree(steps)
  expect raised.degree == curve.degree + steps
  expect_same_shape(raised, curve)

  before = curve.clamp().knots
  for u in before + raised.knots {
    expect raised.knots.count(knot => knot == u) == before.count(knot => knot == u) + steps
  }
}

test "a high degree and knots that nearly meet lose no accuracy" {
  points = List.filled_by(7, i => point(F64(i), F64(i * i % 5)))
  knots: List<F64> = [0, 0, 0, 0, 1e-9, 0.5, 0.5000000001, 1, 1, 1, 1]
  curve = Curve.new(3, points, [1, 9, 0.1, 1, 4, 0.2, 1], knots)
  raised = curve.raise_degree(30)
  for u in model.parameters(curve) { expect is_near(raised.position(u), model.position(curve, u)) }
}

test "a small cubic in survey coordinates stays within its slack for 10 steps" {
  curve = samples.survey_cubic()
  raised = curve.raise_degree(10)
  expect raised.degree == 13 and raised.controls.size == 14
  for i in 0..=97 {
    expect is_near(raised.position(F64(i) / 97), curve.position(F64(i) / 97), 1.45e-8)
  }
}
