import math { pi }
import nurbs { Curve, arc, join, point }
import random
import ./expectations { digits, expect_same_shape, expect_same_spans, is_near, rounding }
import ./generators { random_curve }
import ./model
import ./samples { bezier, plain, with_knots }

test "two lines make a polyline" {
  joined = join([bezier([point(0, 0), point(1, 0)]), bezier([point(1, 0), point(1, 1)])], 0)
  expect joined.points() == [point(0, 0), point(1, 0), point(1, 1)]
  expect joined.knots == [0.0, 0.0, 1.0, 2.0, 2.0]
}

test "lines and an arc make a rounded corner" {
  bottom = bezier([point(-2, -1), point(0, -1)])
  side = bezier([point(1, 0), point(1, 2)])
  joined = join([bottom, arc(point(0, 0), 1, -pi / 2, pi / 2), side], 0)
  expect joined.degree == 2 and joined.end() == 3.0
  expect is_near(joined.position(0.5), point(-1, -1)) and is_near(joined.position(2.5), point(1, 1))
  expect joined.position(1.3).length().is_near(1, 1e-15)
}

test "a slot of two lines and two arcs can be measured, searched and reversed" {
  pieces = [
    bezier([point(0, -5), point(20, -5)]),
    arc(point(20, 0), 5, -pi / 2, pi),
    bezier([point(20, 5), point(0, 5)]),
    arc(point(0, 0), 5, pi / 2, pi),
  ]

  slot = join(pieces, 1e-9)
  expect slot.degree == 2 and slot.controls.size == 13
  expect slot.start() == 0.0 and slot.end() == 4.0 and slot.position(0) == slot.position(4)
  expect slot.length().is_near(71.4159265, digits)

  parts = slot.equal_parts(4)
  for i, u in [0.0, 0.8926991, 2.0, 2.8926991, 4.0] { expect parts[i].is_near(u, digits) }

  for (found, position, parameter) in [
    (slot.closest_point(point(30, 0)), point(25, 0), 1.5),
    (slot.closest_point(point(10, 0)), point(10, -5), 0.5),
    (slot.reverse().closest_point(point(10, 0)), point(10, 5), 1.5),
  ] {
    expect is_near(found.position, position, digits) and found.parameter.is_near(parameter, digits)
  }
}

test "joining undoes splitting" (seed: u64) {
  var rng = random.new(seed)
  curve = random_curve(edit rng)
  (left, right) = curve.split(curve.start() + (curve.end() - curve.start()) * 0.37)
  expect_same_shape(join([left, right], 0), curve)
}

test "curves of any degrees, weights and domains keep their shapes" (seed: u64) {
  var rng = random.new(seed)
  first = random_curve(edit rng)
  other = random_curve(edit rng)
  offset = model.position(first, first.end()) - model.position(other, other.start())
  second = samples.moved(other, 1, offset)

  joined = join([first, second], rounding)
  expect joined.degree == max(first.degree, second.degree)
  for u in model.parameters(first) {
    expect is_near(model.position(joined, u), model.position(first, u))
  }

  // Curves of degree 0 lose the knot between them, so this puts one back to count spans from.
  later = model.parameters(joined.insert_knot(first.end())).filter(u => u >= first.end())
  expect_same_spans(later, joined, second)
}

test "a gap is closed if it fits the tolerance, and otherwise refused with its position" {
  lines = [
    bezier([point(0, 0), point(1, 0)]),
    bezier([point(1, 0), point(2, 0)]),
    bezier([point(2, 0.25), point(3, 0)]),
  ]

  expect join(lines, 0.25).points() == [point(0, 0), point(1, 0), point(2, 0), point(3, 0)]
  expect join(lines, 0.24) fails :gap(2, _)
  expect join(lines, each(-1.0, F64.nan())) fails :bad_tolerance
  expect join(lines[..1], 0) == lines[0]
  expect join([], 0) fails :no_curves
}

test "a gap is measured in space, at any scale, and the refusal gives its size" {
  scale = F64(1).ldexp(each(0, -1070, -500, 500, 1000))
  (step, length) =
    each((point(3, 0), 3.0), (point(0, -3), 3.0), (point(0, 0, 3), 3.0), (point(2, -3, 6), 7.0))
  lines = [bezier([point(-1, 0), point(0, 0)]), bezier([step * scale, point(1, 0)])]
  size = length * scale
  expect join(lines, 0) fails :gap(1, found) and found.is_near(size, 1e-15 * size)
}

test "a gap between any two curves is refused unless it fits, to the last digit" (seed: u64) {
  var rng = random.new(seed)
  (first, second) = (random_curve(edit rng), random_curve(edit rng))
  expected = (model.position(first, first.end()) - model.position(second, second.start())).length()
  _ = join([first, second], expected * rng.float() / 2) catch :gap(position, size) {
    expect position == 1 and size.is_near(expected, rounding)
    expect join([first, second], size) succeeds
    expect join([first, second], size.nextafter(0)) fails :gap(1, _)
    return
  }

  panic("a gap of {expected} was closed")
}

test "closing gaps moves no curve of a chain by more than the tolerance" (seed: u64) {
  var rng = random.new(seed)

  // The next test has a chain whose degrees are all 0.
  var curves: List<Curve> = [random_curve(edit rng).raise_degree()]
  for _ in 0..3 {
    (last, other) = (curves[curves.size - 1], random_curve(edit rng))
    gap = point(rng.float(), rng.float(), rng.float()) * 0.1 - 0.05
    offset = model.position(last, last.end()) + gap - model.position(other, other.start())
    knots = other.knots.map(knot => last.end() + (knot - other.start()))
    curves.push(with_knots(samples.moved(other, 1, offset), knots))
  }

  joined = join(curves, 0.1)
  expect joined.end() == curves[3].end()
  for curve in curves {
    for u in model.parameters(curve).filter(u => u < curve.end()) {
      expect is_near(model.position(joined, u), model.position(curve, u), 0.1)
    }
  }
}

test "single points can't creep away from where they were, one small gap at a time" {
  dots = [0.0, 0.25, 0.5].map(x => bezier([point(x, 0)]))
  expect join(dots, 0.25) fails :gap(2, size) and size == 0.5
  expect join(dots, 0.5).points() == [point(0, 0)]
}

test "a long path of quarter circles can be joined" {
  // Each one's last weight is twice its first, or half.
  weights: List<F64> = each([1, 1, 2], [2, 1, 1])
  quarters = List.filled_by(1100, i => {
    points = [point(1, 0), point(1, 1), point(0, 1)].map(p => p + point(-1, 1) * F64(i))
    Curve.new(2, points, weights, [0, 0, 0, 1, 1, 1])
  })

  path = join(quarters, 0)
  for i, quarter in quarters {
    expect is_near(path.position(F64(i) + 0.5), quarter.position(0.5), 1e-12)
  }
}

test "curves that meet are joined and keep their shapes, whatever their weights" (seed: u64) {
  var rng = random.new(seed)
  var curves = List<Curve>(), corner = point(0, 0)
  for i in 0..6 {
    degree = rng.between(1, 3)
    points = [corner] + List.filled_by(degree, _ => point(rng.float(), rng.float()))
    weights = points.map(_ => (1 + rng.float()).ldexp(rng.between(-1022, 1022)))
    knots = List.filled(degree + 1, F64(i)) + List.filled(degree + 1, F64(i + 1))
    curves.push(Curve.new(degree, points, weights, knots))
    corner = points[degree]
  }

  joined = join(curves, 0)
  for curve in curves {
    for u in model.parameters(curve) { expect is_near(joined.position(u), curve.position(u)) }
  }
}

test "a curve whose weights can't be scaled keeps them, and its gap is still closed" {
  // In the second case the scaled weight would be a normal float, but the scale has three digits.
  (last, weights) = each((1e200, [1.0, 1e200]), (1e-300, [1e20, 1e20]))
  out = Curve.new(1, [point(0, 0), point(1, 0)], [1, last], [0, 0, 1, 1])
  back = Curve.new(1, [point(1, 0.25), point(0, 0)], weights, [0, 0, 1, 1])
  joined = join([out, back], 0.25)
  expect joined.points() == [point(0, 0), point(1, 0), point(1, 0), point(0, 0)]
  expect joined.weights() == [1.0, last, weights[0], weights[1]]
  expect joined.knots == [0.0, 0.0, 1.0, 1.0, 2.0, 2.0]
}

test "a join whose parameters floats can't hold is refused" {
  ends = [point(0, 0), point(1, 0)]
  back = Curve.new(1, ends.reversed(), [1, 1e200], [0, 0, 1, 1])
  expect join([plain(1, ends, [0, 0, 1e20, 1e20]), back], 0) fails :knots_too_coarse
  wide = plain(1, ends, [0, 0, 1e308, 1e308])
  expect join([wide, wide], 1) fails :out_of_range
}

test "a short piece far along a path is joined only once it has a wider domain" {
  line = plain(1, [point(0, 0), point(100, 0)], [0, 0, 100_000, 100_000])
  short = plain(3, samples.cubic().points(), [0, 0, 0, 0, 0.0005, 0.001, 0.001, 0.001, 0.001])
  expect join([line, short], 0) fails :knots_too_coarse

  path = join([line, short.with_domain(0, 1)], 0)
  expect path.degree == 3 and path.controls.size == 8 and path.end() == 100_001.0
  expect is_near(path.position(100_000.5), point(103.25, 2.25), digits)
}

expect "{nurbs.Problem.gap(2, 0.25)}" == "curve 2 starts 0.25 from the end of the one before it"
