// Curves with control points that lie far off, and are too light to take the curve with them.
import math { pi }
import nurbs { Curve, point }
import ./model { is_near }
import ./samples { digits }

// A half circle of radius 10 in one piece. The usual formula gives it this weight, the cosine of a
// right angle.
fn half_circle(weight: F64 = 6.123233995736766e-17) -> Curve {
  points = [point(10, 0), point(10, 10 / weight), point(-10, 0)]
  Curve.new(2, points, [1, weight, 1], [0, 0, 0, 1, 1, 1])
}

expect half_circle().points()[1].y == 1.633123935319537e17

fn expect_half_circle(curve: Curve, at_click: F64, quarters: [F64]) {
  found = curve.closest_point(point(-6, 8))
  expect is_near(found.position, point(-6, 8), digits) and found.parameter.is_near(at_click, digits)

  parts = curve.equal_parts(4)
  expect parts[0] == 0.0 and parts[4] == curve.end()
  for i, u in quarters { expect parts[i + 1].is_near(u, digits) }
}

test "a simplified half circle has its closest points and equal parts" {
  points = [point(10, 0), point(10, 10), point(-10, 10), point(-10, 0)]
  knots = List.filled(3, 0.0) + [1.57079632679] + List.filled(3, 3.14159265359)
  simple = Curve.new(2, points, [1, 0.5, 0.5, 1], knots).simplify(0.01).curve
  expect simple.controls.size == 3
  expect_half_circle(simple, 2.0943951, [0.9201512, 1.5707963, 2.2214415])
}

test "a half circle in one piece has its closest points and lengths" {
  curve = half_circle()
  expect curve.length().is_near(10 * pi, digits)
  expect_half_circle(curve, 2.0 / 3, [0.2928932, 0.5, 0.7071068])
  expect curve.parameter_at_length(10).is_near(0.3532960, digits)
  expect curve.parameter_at_length(32) fails :beyond_end(_)
}

test "a path that holds a half circle isn't moved to a domain that's too coarse" {
  points = [point(-10, 0), point(-10, -10), point(10, -10), point(10, 0)]
  path = nurbs.join([half_circle(), samples.plain(2, points, [0, 0, 0, 0.3, 1, 1, 1])], 0)
  expect path.with_domain(1e15, 1e15 + 2) fails :knots_too_coarse
}
