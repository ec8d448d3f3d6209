import nurbs { Curve, point }
import random
import ./expectations { is_near }
import ./generators { random_curve }
import ./model
import ./samples { bezier, plain }

test "a parabola has its known points" {
  parabola = bezier([point(0, 0), point(1, 2), point(2, 0)])
  expect parabola.position(0.25) == point(0.5, 0.75)
  expect parabola.sample(2) == [point(0, 0), point(1, 1), point(2, 0)]
}

test "a weight pulls the curve toward its point" {
  curve = Curve.new(2, [point(1, 0), point(1, 1), point(0, 1)], [1, 1, 2], [0, 0, 0, 1, 1, 1])
  expect is_near(curve.position(0.5), point(0.6, 0.8), 1e-15)
}

test "positions agree with the definition" (seed: u64) {
  var rng = random.new(seed)
  curve = random_curve(edit rng)
  for u in model.parameters(curve) { expect is_near(curve.position(u), model.position(curve, u)) }
}

test "samples are evenly spaced over any domain, and include both ends" (seed: u64) {
  var rng = random.new(seed)
  curve = random_curve(edit rng)
  segments = rng.between(1, 9)
  samples = curve.sample(segments)
  expect samples[0] == curve.position(curve.start())
  expect samples[segments] == curve.position(curve.end())
  for i in 1..segments {
    u = curve.start() + (curve.end() - curve.start()) * F64(i) / F64(segments)
    expect is_near(samples[i], model.position(curve, u), 1e-9)
  }
}

test "a heavy point's small share keeps its digits, at either end of a span" {
  // The share is 1e-12, and the point is 1e12 times as heavy, so the curve is halfway there.
  ends = [point(0, 0), point(2, 0)]
  expect is_near(Curve.new(1, ends, [1, 1e12], [0, 0, 3, 3]).position(3e-12), point(1, 0), 1e-11)
  expect is_near(Curve.new(1, ends, [1e12, 1], [-3, -3, 0, 0]).position(-3e-12), point(1, 0), 1e-11)
}

test "a clamped curve starts and ends exactly on its end points" {
  points = [point(0.1, 0.7), point(1, 1), point(0.3, 1.9)]
  curve = Curve.new(2, points, [0.3, 1, 0.7], [0.1, 0.1, 0.1, 0.7, 0.7, 0.7])
  expect curve.position(0.1) == points[0] and curve.position(0.7) == points[2]
}

test "a parameter outside the domain is refused" {
  line = bezier([point(0, 0), point(1, 0)])
  expect line.position(each(-1e-300, 1.0000000000000002, F64.nan())) fails :outside_domain(_)
}

test "a curve of degree 0 steps at each knot" {
  steps = plain(0, [point(1, 0), point(2, 0)], [0, 1, 2])
  expect steps.sample(4).map(p => p.x) == [1.0, 1.0, 2.0, 2.0, 2.0]
}

test "a sample that falls on a jump is the point after it" {
  points = List.filled_by(22, i => point(F64(i), 0))
  steps = plain(0, points, List.filled_by(23, k => F64(k)))
  expect steps.sample(22)[15].x == 15.0
  expect steps.sample(22)[..22] == points
}

test "any degree can be evaluated" {
  degree = each(7, 8, 200)
  line = bezier(List.filled_by(degree + 1, i => point(F64(i) / F64(degree), 3)))
  expect is_near(line.position(0.3), point(0.3, 3))
}

test "the largest and smallest numbers give the right points" {
  huge = F64.max_value()
  weight = each(F64.smallest_normal(), huge)
  limit = each(5e-324, huge)
  ends = [point(-huge, huge), point(huge, huge)]
  line = Curve.new(1, ends, [weight, weight], [-limit, -limit, limit, limit])
  expect line.sample(2) == [ends[0], point(0, huge), ends[1]]
}
