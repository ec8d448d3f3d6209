import math { pi }
import nurbs { Curve, point }
import random
import ./expectations { digits, is_near }
import ./generators { grid_curve, random_curve, random_parameter }
import ./model
import ./samples { bezier, plain, with_knots }

fn expect_length(curve: Curve, found: F64, expected: F64) {
  expect found.is_near(expected, max(model.slack(curve), 1e-9 * expected))
}

test "smooth curves have their known lengths" {
  expect samples.cubic().length().is_near(11.516623045, digits)
  expect samples.cubic().length_between(0, 0.3).is_near(3.434932931, digits)
  expect samples.circle().length().is_near(10 * pi, 1e-13)
  expect samples.parabola().length().is_near(9.293567525, digits)
  expect samples.unclamped().length().is_near(6, 1e-13)
}

test "a cubic that twists through space has its known lengths and derivatives" {
  curve = bezier([point(0, 0, 0), point(1, 0, 0), point(2, 1, 0), point(3, 3, 2)])
  expect curve.length().is_near(5, digits) and curve.length_between(0.5, 1).is_near(3.25, digits)
  expect curve.parameter_at_length(1.75).is_near(0.5, digits)

  found = curve.derivatives(0.5, 3)
  for k, expected in [point(1.5, 0.75, 0.25), point(3, 3, 1.5), point(0, 6, 6), point(0, 0, 12)] {
    expect is_near(found[k], expected, digits)
  }
}

test "standing still and jumping add nothing" {
  expect samples.elbow().length() == 7.0
  expect samples.elbow().length_between(0.5, 2.5) == 3.5
  expect samples.elbow().length_between(1, 2) == 0.0
  expect samples.dashes().length() == 2.0
  expect samples.dots().length() == 0.0
}

test "a cusp is measured, and a stretch that doubles back counts each time" {
  expect samples.cusp().length().is_near(2 * F64(2).sqrt() - 1, 1e-11)
  expect samples.cusp().length_between(0.1, 1).is_near(model.length(samples.cusp(), 0.1, 1), 1e-9)
  expect samples.doubling_back().length().is_near(2.6, 1e-11)
}

test "a short step back counts, wherever it is" {
  // The speed along x is (t - turn)^2 - gap^2, so x goes back by 4/3 gap^3.
  (turn, gap) = (each(0.01, 0.2, 0.37, 0.5, 0.99), each(1e-2, 2e-3))
  speeds = [turn * turn, turn * (turn - 1), (1 - turn) * (1 - turn)].map(s => s - gap * gap)
  curve = bezier(List.filled_by(4, i => point(speeds[..i].sum() / 3, 0)))
  expect curve.length().is_near(speeds.sum() / 3 + 8 * gap.powi(3) / 3, 1e-11)
}

test "weights may be any distance apart" {
  expect samples.peak(1e6).length().is_near(2.828425927, digits)
  expect samples.peak(each(1e20, 1e300)).length().is_near(F64(8).sqrt(), 1e-11)
  expect samples.peak(1e-300).length().is_near(2, 1e-11)
  expect samples.lopsided(1, 1e9).length() == 5.0
}

test "weights that only change the pace don't change the length" {
  pace = each(1e-100, 1e-9, 30.0, 1e17, 1e100)
  cusp = samples.cusp()
  paced = Curve.new(3, cusp.points(), [1 / pace, 1, pace, pace * pace], cusp.knots)
  expect paced.length().is_near(2 * F64(2).sqrt() - 1, 1e-10)
}

test "a curve is measured even between neighboring floats" {
  expect samples.coarse().length() == 8.0
  knots = List.filled(4, 1e16) + List.filled(4, 1e16 + 2)
  expect with_knots(samples.cusp(), knots).length().is_near(2 * F64(2).sqrt() - 1, 1e-11)
}

test "a length scales with its curve, and is refused if a float can't hold it" {
  scale = each(1e-300, 1e-160, 1e160, 1e306)
  expect (samples.moved(samples.circle(), scale, point(0, 0)).length() / scale).is_near(
    10 * pi,
    1e-12,
  )
  expect samples.vast().length() fails :out_of_range
  expect samples.vast().length_between(0.25, 0.75) == 1e308
}

test "rounding doesn't add up over the spans of a curve that's far from the origin" {
  points = List.filled_by(2000, i => point(F64(i) / 2048, F64(i * i % 7) / 4096))
  curve = plain(3, points, List.filled_by(2004, k => F64(k)))
  expect samples.moved(curve, 1, point(1e11, -1e11)).length().is_near(curve.length(), 1e-12)
}

test "the parameters have to be in the domain and in order" {
  curve = samples.elbow()
  expect curve.length_between(0.5, 0.5) == 0.0 and curve.length_between(3, 3) == 0.0
  expect curve.length_between(-1, 2) fails :outside_domain(_)
  expect curve.length_between(1, 4) fails :outside_domain(_)
  expect curve.length_between(4, 4) fails :outside_domain(_)
  expect curve.length_between(F64.nan(), 1) fails :outside_domain(_)
  expect curve.length_between(2, 1) fails :reversed_range
}

test "a length is that of the textbook's curve" (seed: u64) {
  var rng = random.new(seed)
  curve = random_curve(edit rng)
  (a, b) = (random_parameter(edit rng, curve), random_parameter(edit rng, curve))
  (start, end) = (min(a, b), max(a, b))
  expect_length(curve, curve.length_between(start, end), model.length(curve, start, end))
}

test "refining, raising and cutting up don't change the total" (seed: u64) {
  expect_same_total(seed)
}

test "two rules that agree on a wrong length aren't believed" {
  expect_same_total(18073446145918951825)
}

fn expect_same_total(seed: u64) {
  var rng = random.new(seed)
  curve = if rng.chance(0.5) { random_curve(edit rng) } else { grid_curve(edit rng) }
  whole = curve.length()
  cuts = List.filled_by(3, _ => random_parameter(edit rng, curve))
  expect_length(curve, curve.refine(cuts).length(), whole)
  expect_length(curve, curve.raise_degree(2).length(), whole)

  var ends = (cuts + [curve.start(), curve.end()]).sorted()
  ends.dedup()
  pieces = List.filled_by(ends.size - 1, i => curve.trim(ends[i], ends[i + 1]))
  expect_length(curve, pieces.map(piece => piece.length()).sum(), whole)
}

test "a curve of high degree is measured" {
  expect samples.cusp().raise_degree(40).length().is_near(2 * F64(2).sqrt() - 1, 1e-11)
  expect samples.circle().raise_degree(40).length().is_near(10 * pi, 1e-11)
}
