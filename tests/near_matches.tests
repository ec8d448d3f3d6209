// Matching curves whose knots differ by rounding.
import nurbs { Curve, Point, make_compatible, point }

fn clamped(degree: Int, points: [Point], inner: [F64], end: F64 = 1.0) -> Curve {
  knots = List.filled(degree + 1, 0.0) + inner + List.filled(degree + 1, end)
  Curve.new(degree, points, List.filled(points.size, 1.0), knots)
}

test "two cubics with ten even spans keep their own points" {
  tenths: List<F64> = [0.1, 0.2, 0.3, 0.4, 0.5, 0.6, 0.7, 0.8, 0.9]
  wider: List<F64> = [0.3, 0.6, 0.9, 1.2, 1.5, 1.8, 2.1, 2.4, 2.7]
  first = clamped(3, List.filled_by(13, i => point(F64(i), F64(i % 3))), tenths)
  second = clamped(3, List.filled_by(13, i => point(F64(i), F64(i % 2), 5)), wider, 3)
  (a, b) = make_compatible(first, second)
  expect a.controls.size == 13
  expect a == first and b.controls == second.controls and b.knots == first.knots
}

test "it's the second curve's knot that gives way, and only if it's near" {
  first = clamped(1, [point(100, 0), point(101, 1), point(103, 0)], [1.0 / 3])
  points = [point(100, 5), point(101, 7), point(103, 5)]
  second = clamped(1, points, [0.333333333333])
  expect make_compatible(first, second) == (first, clamped(1, points, [1.0 / 3]))
  expect make_compatible(second, first) == (second, clamped(1, first.points(), [0.333333333333]))

  (a, b) = make_compatible(first, clamped(1, points, [0.33333333]))
  expect a.controls.size == 4 and b.controls.size == 4
}
