import math { pi, tau }
import nurbs { Plane, arc, circle, point }
import random
import ./expectations { is_near, rounding }
import ./model

const origin = point(0, 0)

test "the unit circle has the textbook's nine points" {
  curve = circle(origin, 1)
  expect curve.points().map(p => p.x) == [1.0, 1.0, 0.0, -1.0, -1.0, -1.0, 0.0, 1.0, 1.0]
  expect curve.points().map(p => p.y) == [0.0, 1.0, 1.0, 1.0, 0.0, -1.0, -1.0, -1.0, 0.0]
  expect curve.knots == [0.0, 0.0, 0.0, 0.25, 0.25, 0.5, 0.5, 0.75, 0.75, 1.0, 1.0, 1.0]
  for i, weight in curve.weights() {
    expect weight == if i % 2 == 0 { 1.0 } else { 0.5.sqrt() }
  }
}

test "an arc stays on its circle, and turns steadily from its start to its end" (seed: u64) {
  var rng = random.new(seed)
  center = point(rng.normal(), rng.normal(), rng.normal())
  radius = 0.5 + 3 * rng.float()
  (start, sweep) = (20 * rng.float() - 10, tau * (2 * rng.float() - 1))
  curve = arc(center, radius, start, sweep)
  expect is_near(curve.position(0), center + point(start.cos(), start.sin()) * radius)

  var turned = 0.0, previous = curve.position(0) - center
  for i in 1..=40 {
    spoke = model.position(curve, F64(i) / 40) - center
    expect spoke.length().is_near(radius, 1e-14) and spoke.z.abs() <= 1e-14
    step = previous.cross(spoke).z.atan2(previous.dot(spoke))
    expect step * sweep > 0.0
    turned += step
    previous = spoke
  }

  expect turned.is_near(sweep, 1e-13)
}

test "a circle's tangent and curvature are a circle's" {
  [p, velocity, acceleration] =
    circle(origin, 4).derivatives(each(0.0, 0.1, 0.25, 0.9, 1.0), 2) else panic("there are three")
  expect p.dot(velocity).is_near(0, 1e-13)
  expect (velocity.cross(acceleration).z / velocity.length().powi(3)).is_near(0.25, 1e-15)
}

test "a full turn closes exactly, even if its sweep was rounded" {
  sweep = each(tau, -tau, tau.nextafter(0), tau.nextafter(7))
  curve = arc(point(0.1, 0.2), 0.3, each(0.7, -1e300), sweep)
  expect curve.controls.size == 9 and curve.position(0) == curve.position(1)
}

test "a full turn that's written to ten or twelve digits is a circle" {
  expect arc(origin, 5, 0, each(6.28318530718, 6.283185307)) == circle(origin, 5)

  back = arc(origin, 5, 0, -6.28318530718)
  expect [0.0, 0.25, 1.0].map(u => back.position(u)) == [point(5, 0), point(0, -5), point(5, 0)]
  expect arc(origin, 5, 0, 6.283185309) fails :bad_sweep

  open = arc(origin, 5, 0, 6.2831853)
  expect 3.5e-8 < (open.position(1) - open.position(0)).length() < 3.7e-8
}

test "a full turn goes the way of its sweep" {
  sign = each(1.0, -1.0)
  expect arc(origin, 1, 0, sign * tau).position(0.25) == point(0, sign)
}

test "an arc has a piece for each quarter turn or part of one" {
  quarters = each(1..=4)
  sweep = (F64(quarters) - each(0.0, 0.999)) * each(pi, -pi) / 2
  expect arc(origin, 1, 0.3, sweep).controls.size == 2 * quarters + 1
}

test "only a sweep within 1e-9 of a full turn counts as one" {
  sign = each(1.0, -1.0)
  for miss in [-0.999e-9, -0.9e-14, 0.9e-14, 0.999e-9] {
    expect arc(origin, 1, 0, sign * (tau + miss)).position(1) == point(1, 0)
  }

  expect sign * arc(origin, 1, 0, sign * (tau - 1.001e-9)).position(1).y < -1e-9
  expect arc(origin, 1, 0, sign * (tau + 1.001e-9)) fails :bad_sweep
}

test "any sweep that counts as a full turn gives exactly that curve" (seed: u64) {
  var rng = random.new(seed)
  center = point(rng.normal(), rng.normal(), rng.normal())
  (start, turn) = (20 * rng.float() - 10, if rng.chance(0.5) { tau } else { -tau })
  miss = 1e-9 * (2 * rng.float() - 1)
  expect arc(center, 3, start, turn + miss) == arc(center, 3, start, turn)
}

test "axes are parallel only if the sine between them is below 1e-12" {
  (x_axis, length) = (point(each(1.0, -1e30), 0), each(1.0, -1e-30))
  expect circle(origin, 1, Plane { x_axis, y_axis: point(1, 0.99e-12) * length }) fails :bad_plane
  curve = circle(origin, 1, Plane { x_axis, y_axis: point(1, 1.01e-12) * length })
  expect is_near(curve.position(0.25), point(0, length.sign()))
}

test "a circle is round in any plane, even one whose axes are nearly parallel" (seed: u64) {
  var rng = random.new(seed)
  x_axis = point(rng.normal(), rng.normal(), rng.normal()).normalize_or_zero()
  normal = x_axis.cross(point(rng.normal(), rng.normal(), rng.normal())).normalize_or_zero()
  across = normal.cross(x_axis)
  slope = F64(10).powi(-rng.below(12))
  radius = F64(10).powi(rng.between(-200, 200))
  curve = circle(origin, radius, Plane { x_axis, y_axis: x_axis + across * slope })
  for u in model.parameters(curve) {
    expect (model.position(curve, u) / radius).length().is_near(1, 1e-14)
  }

  // Rounding the axes tilts their plane, and by more as they close up.
  expect is_near(curve.position(0) / radius, x_axis)
  expect is_near(curve.position(0.25) / radius, across, rounding / slope)
}

test "an arc can lie in any plane" {
  scale = each(1.0, 1e300, 1e-300)
  plane = Plane { x_axis: point(0, 3, 4) * scale, y_axis: point(2, 3, 4) * scale }
  curve = arc(point(1, 1, 1), 5, 0, pi / 2, plane)
  expect is_near(curve.position(0), point(1, 4, 5)) and is_near(curve.position(1), point(6, 1, 1))
  for p in curve.sample(9) { expect (p - point(1, 1, 1)).length().is_near(5, 1e-14) }
}

test "the smallest sweep still makes an arc" {
  expect is_near(arc(origin, 1, 0, 5e-324).position(0.5), point(1, 0))
}

test "an impossible arc is refused" {
  nan = F64.nan()
  expect circle(point(nan, 0), 1) fails :bad_center
  expect circle(origin, each(0.0, -1.0, nan, F64.infinity())) fails :bad_radius
  expect arc(origin, 1, nan, 1) fails :bad_start
  expect arc(origin, 1, 0, each(0.0, 6.3, -6.3, nan)) fails :bad_sweep
  expect circle(point(1e308, 0), 1e308) fails :too_large
}

test "axes that don't span a plane are refused" {
  y_axis = each(origin, point(0.3, 0.6, 0.9), point(F64.nan(), 1), point(F64.infinity(), 1))
  expect circle(origin, 1, Plane { x_axis: point(1, 2, 3), y_axis }) fails :bad_plane
}

expect "{nurbs.BadArc.bad_plane}" == "the axes don't span a plane"
