import math { pi }
import nurbs { Curve, arc, join, point }
import random
import ./model { bezier, expect_same_shape, is_near }

test "two lines make a polyline" {
  joined = join([bezier([point(0, 0), point(1, 0)]), bezier([point(1, 0), point(1, 1)])], 0)
  expect joined.points() == [point(0, 0), point(1, 0), point(1, 1)]
  expect joined.knots == [0.0, 0.0, 1.0, 2.0, 2.0]
}

test "lines and an arc make a rounded corner" {
  bottom = bezier([point(-2, -1), point(0, -1)])
  side = bezier([point(1, 0), point(1, 2)])
  joined = join([bottom, arc(point(0, 0), 1, -pi / 2, pi / 2), side], 0)
  expect joined.degree == 2 and joined.end() == 3.0
  expect is_near(joined.position(0.5), point(-1, -1)) and is_near(joined.position(2.5), point(1, 1))
  expect joined.position(1.3).length().is_near(1, 1e-15)
}

test "joining undoes splitting" (seed: u64) {
  var rng = random.new(seed)
  curve = model.random_curve(edit rng)
  (left, right) = curve.split(curve.start() + (curve.end() - curve.start()) * 0.37)
  expect_same_shape(join([left, right], 0), curve)
}

test "curves of any degrees, weights and domains keep their shapes" (seed: u64) {
  var rng = random.new(seed)
  first = model.random_curve(edit rng)
  other = model.random_curve(edit rng)
  offset = model.position(first, first.end()) - model.position(other, other.start())
  second =
    Curve.new(other.degree, other.points().map(p => p + offset), other.weights(), other.knots)

  joined = join([first, second], model.rounding)
  expect joined.degree == max(first.degree, second.degree)
  for u in model.parameters(first) {
    expect is_near(model.position(joined, u), model.position(first, u))
  }

  // Curves of degree 0 lose the knot between them, so this puts one back to count spans from.
  later = model.parameters(joined.insert_knot(first.end())).filter(u => u >= first.end())
  model.expect_same_spans(later, joined, second)
}

test "a gap is closed if it fits the tolerance, and otherwise refused with its position" {
  lines = [
    bezier([point(0, 0), point(1, 0)]),
    bezier([point(1, 0), point(2, 0)]),
    bezier([point(2, 0.25), point(3, 0)]),
  ]

  expect join(lines, 0.25).points() == [point(0, 0), point(1, 0), point(2, 0), point(3, 0)]
  expect join(lines, 0.24) fails :gap(2, _)
  expect join(lines, each(-1.0, F64.nan())) fails :bad_tolerance
  expect join(lines[..1], 0) == lines[0]
  expect join([], 0) fails :no_curves
}

test "a join that floats can't hold is refused" {
  ends = [point(0, 0), point(1, 0)]
  back = Curve.new(1, ends.reversed(), [1, 1e200], [0, 0, 1, 1])
  expect join([Curve.new(1, ends, [1, 1e200], [0, 0, 1, 1]), back], 0) fails :out_of_range
  expect join([Curve.new(1, ends, [1, 1], [0, 0, 1e20, 1e20]), back], 0) fails :knots_too_coarse
}

expect "{nurbs.Problem.gap(2, 0.25)}" == "curve 2 starts 0.25 from the end of the one before it"
