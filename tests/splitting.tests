import nurbs { point }
import random
import ./expectations { expect_same_shape, is_near }
import ./generators { random_curve, random_parameter }
import ./model
import ./samples { bezier, plain }

test "a parabola splits into its halves" {
  (left, right) = bezier([point(0, 0), point(1, 2), point(2, 0)]).split(0.5)
  expect left.points() == [point(0, 0), point(0.5, 1), point(1, 1)]
  expect right.points() == [point(1, 1), point(1.5, 1), point(2, 0)]
  expect left.knots == [0.0, 0.0, 0.0, 0.5, 0.5, 0.5]
  expect right.knots == [0.5, 0.5, 0.5, 1.0, 1.0, 1.0]
}

test "the pieces keep the shape, and meet exactly unless the curve jumps there" (seed: u64) {
  var rng = random.new(seed)
  curve = random_curve(edit rng)
  u = random_parameter(edit rng, curve)
  if u == curve.start() or u == curve.end() {
    expect curve.split(u) fails :empty_range
    return
  }

  (left, right) = curve.split(u)
  expect_same_shape(left, curve)
  expect_same_shape(right, curve)
  expect is_near(left.position(u), curve.derivatives(u, 0, :before)[0])
  if curve.knots.count(knot => knot == u) <= curve.degree {
    expect left.position(u) == right.position(u)
  }
}

test "a trimmed piece keeps the shape" (seed: u64) {
  var rng = random.new(seed)
  curve = random_curve(edit rng)
  start = random_parameter(edit rng, curve)
  end = random_parameter(edit rng, curve)
  if start < end {
    expect_same_shape(curve.trim(start, end), curve)
  } else {
    expect curve.trim(start, end) fails :empty_range
  }
}

test "clamping keeps the shape, and changes nothing the second time" (seed: u64) {
  var rng = random.new(seed)
  curve = random_curve(edit rng)
  clamped = curve.clamp()
  expect_same_shape(clamped, curve)
  expect clamped.clamp() == clamped

  expected = model.clamped_points(curve)
  expect clamped.controls.size == expected.size
  for i, p in clamped.points() { expect is_near(p, expected[i]) }
}

test "a cut outside the domain is refused" {
  curve = plain(1, [point(0, 0), point(1, 0)], [0, 1, 2, 3])
  u = each(0.5, 2.5, F64.nan())
  expect curve.split(u) fails :outside_domain(_)
  expect curve.trim(u, 2) fails :outside_domain(_)
}
