import math { pi }
import nurbs { Curve, point }
import random
import ./expectations { digits, is_near }
import ./generators { random_curve }
import ./model
import ./samples { bezier, plain, with_knots }

test "the parameter at a length is the known one" {
  expect samples.cubic().parameter_at_length(5).is_near(0.500372903, digits)
  expect samples.elbow().parameter_at_length(5) == 2.5
  expect samples.dashes().parameter_at_length(1.5) == 1.5
}

test "a length is found however far apart the weights are" {
  line = samples.lopsided(1, each(1e9, 1e30, 1e300))
  expect is_near(line.position(line.parameter_at_length(2.5)), point(1.5, 2))
  peak = samples.peak(each(1e20, 1e200))
  expect is_near(peak.position(peak.parameter_at_length(F64(0.5).sqrt())), point(0.5, 0.5))
}

test "where the curve stands still, the lowest parameter is given" {
  expect samples.elbow().parameter_at_length(3) == 1.0

  // It stands still from 1 to 2, between two jumps.
  points = [0.0, 0.3, 2.0, 2.0, 4.0, 5.0].map(x => point(x, 0))
  curve = plain(1, points, [0, 0, 1, 1, 2, 2, 3, 3])
  expect curve.parameter_at_length(each(0.3, 0.1 + 0.2)) == 1.0
}

test "a place within a tenth of the slack of a knot is the lowest such knot" {
  curve = samples.elbow()
  side = each(-1.0, 1.0)
  expect curve.parameter_at_length(3 + side * 4.9e-10) == 1.0
  expect not curve.knots.has(curve.parameter_at_length(3 + side * 5.1e-10))
  expect curve.parameter_at_length(4.9e-10) == 0.0
  expect curve.parameter_at_length(7 - 4.9e-10) == 3.0
}

test "a knot doesn't pull across a jump" {
  points = [0.0, 1.0, 1.0, 5.0, 6.0].map(x => point(x, 0))
  curve = plain(1, points, [0, 0, 1, 2, 2, 3, 3])
  expect curve.parameter_at_length(1 - 1e-10) == 1.0
  expect curve.parameter_at_length(1 + 1e-10) == 2.0

  // With the same point on both sides, there's no jump.
  unbroken = plain(1, [0.0, 1.0, 1.0, 1.0, 6.0].map(x => point(x, 0)), curve.knots)
  expect unbroken.parameter_at_length(1 + 1e-10) == 1.0
}

test "0 is the start and the whole is the end, even if the curve stands still there" {
  curve = plain(1, [0.0, 0.0, 1.0, 1.0].map(x => point(x, 0)), [0, 0, 1, 2, 3, 3])
  expect curve.parameter_at_length(0) == 0.0
  expect curve.parameter_at_length(1) == 3.0
  expect curve.parameter_at_length(1 - 1e-12) == 2.0
  expect samples.dots().parameter_at_length(0) == 0.0
}

fn length_in_refusal(curve: Curve, length: F64) -> F64? {
  _ = curve.parameter_at_length(length) catch :beyond_end(whole) { return whole }
  none
}

test "a length may be over the whole by its limit, and no more" {
  curve = samples.elbow()
  expect curve.parameter_at_length(each(7.0, 7 + 1e-10, 7 + 6.9e-9)) == 3.0
  expect length_in_refusal(curve, each(7 + 7.1e-9, 7.001, F64.infinity())) == 7.0

  // Here the slack is more than a billionth of the length.
  expect samples.dots().parameter_at_length(4.9e-9) == 2.0
  expect length_in_refusal(samples.dots(), 5.1e-9) == 0.0
}

test "a negative length and NaN are refused" {
  length = each(-1.0, -5e-324, -F64.infinity(), F64.nan())
  expect samples.elbow().parameter_at_length(length) fails :bad_length
}

test "coarse floats give the nearest length that they can, or the lower of two" {
  expect samples.coarse().parameter_at_length(each(3.7, 4.0, 4.5)) == 1e15 + 0.5
  expect samples.coarse().parameter_at_length(0.4) == 1e15

  // Every parameter after the start is all but at the end.
  sudden = with_knots(samples.lopsided(1, 1e30), [1, 1, 2, 2])
  expect sudden.parameter_at_length(2) == 1.0
  expect sudden.parameter_at_length(3) == 2.0
}

test "a curve that's too long for a float still has a parameter at each length" {
  expect samples.vast().parameter_at_length(1e308) == 0.5
  expect samples.vast().parameter_at_length(F64.infinity()) fails :out_of_range
}

test "the textbook's length up to the parameter is the one asked for" (seed: u64) {
  var rng = random.new(seed)
  curve = random_curve(edit rng)
  length = curve.length() * rng.float()
  found = model.length(curve, curve.start(), curve.parameter_at_length(length))
  expect found.is_near(length, max(model.slack(curve), 1e-9 * length))
}

test "the length up to a knot leads back to it, or to a lower one at the same length" (seed: u64) {
  var rng = random.new(seed)
  curve = random_curve(edit rng)
  whole = curve.length()
  if whole > 0.0 { expect curve.parameter_at_length(whole) == curve.end() }
  for knot in model.inner_knots(curve) {
    length = curve.length_between(curve.start(), knot)
    if length == whole { continue }

    u = curve.parameter_at_length(length)
    expect curve.knots.has(u) and curve.length_between(u, knot) <= model.slack(curve) / 10
  }
}

test "twelve equal parts of a circle are 30 degrees each" {
  circle = samples.circle()
  found = circle.equal_parts(12)
  expect [0, 3, 6, 9, 12].map(i => found[i]) == [0, 0.25, 0.5, 0.75, 1]
  for i, u in found {
    angle = F64(i) * pi / 6
    expect is_near(circle.position(u), point(angle.cos(), angle.sin()) * 5, 1e-12)
  }
}

test "equal parts run from the start to the end, past stops and jumps" {
  curve = plain(1, [0.0, 0.0, 1.0, 1.0].map(x => point(x, 0)), [0, 0, 1, 2, 3, 3])
  expect curve.equal_parts(1) == [0, 3]
  expect curve.equal_parts(2) == [0, 1.5, 3]
  expect samples.elbow().equal_parts(7)[3..] == [1, 2.25, 2.5, 2.75, 3]
  expect samples.dashes().equal_parts(4) == [0, 0.5, 1, 1.5, 2]
}

test "a curve of no length has no equal parts" {
  expect samples.dots().equal_parts(each(1, 2)) fails :no_length
  expect bezier(List.filled(4, point(0.1, 0.7))).equal_parts(3) fails :no_length
}

test "the largest and smallest curves have equal parts" {
  expect samples.vast().equal_parts(4) == [0, 0.25, 0.5, 0.75, 1]
  expect bezier([point(0, 0), point(5e-324, 0)]).equal_parts(2) == [0, 0.5, 1]
}

test "parts that are finer than the floats repeat their parameters" {
  found = samples.coarse().equal_parts(24)
  expect found == List.filled_by(25, i => 1e15 + F64((i + 1) / 3) / 8)
}

test "equal parts are at the parameters for their lengths" (seed: u64) {
  var rng = random.new(seed)
  curve = random_curve(edit rng)
  (count, whole) = (rng.between(1, 40), curve.length())
  if whole == 0.0 { return }

  found = curve.equal_parts(count)
  expect found.size == count + 1 and found.is_sorted()
  expect found[0] == curve.start() and found[count] == curve.end()
  for i, u in found {
    length = whole * F64(i) / F64(count)
    limit = max(model.slack(curve), 1e-9 * length)
    expect curve.length_between(curve.start(), u).is_near(length, limit)
    if 0 < i < count { expect u.is_near(curve.parameter_at_length(length), 1e-9) }
  }
}
