// A parameter that's off by its last digit can be on the wrong side of a knot, so these tests want
// the nearest float. Round numbers matter most, since those are the ones that coincide.
import nurbs { Curve }
import random { Rng }
import ./exact
import ./samples { zigzag }

// Ascending numbers, which may be whole, in tenths, or random, and of almost any size.
fn ascending(edit rng: Rng, count: Int) -> List<F64> {
  divisor = [1.0, 10.0, 0.5 + rng.float()][rng.below(3)]
  power = if rng.chance(0.7) { 0 } else { rng.between(-1000, 1000) }
  var whole = [0, rng.between(-30, 30), rng.between(-9999, 9999)][rng.below(3)]
  List.filled_by(count, _ => {
    number = (F64(whole) / divisor).ldexp(power)
    whole += rng.between(1, 9)
    number
  })
}

// A line that has an end or a corner at each of these parameters.
fn cornered_at(parameters: [F64]) -> Curve {
  last = parameters.size - 1
  zigzag(1, parameters[1..last], parameters[0], parameters[last])
}

fn expect_nearest_knots(curve: Curve, start: F64, end: F64) {
  for i, knot in curve.with_domain(start, end).knots {
    expect exact.is_nearest(knot, curve.knots[i], curve.start(), curve.end(), start, end)
  }
}

test "each moved knot is the float that's nearest to its place" (seed: u64) {
  var rng = random.new(seed)
  curve = cornered_at(ascending(edit rng, 12))
  domain = ascending(edit rng, 2)
  expect_nearest_knots(curve, domain[0], domain[1])
}

test "a knot whose place is halfway between two floats takes one of them" {
  curve = cornered_at([-1.739640899248717e-123, 1.210184973390412e-123, 4.160010846029541e-123])
  expect_nearest_knots(curve, -23.500774497990868, -21.759976387028583)
  expect_nearest_knots(cornered_at([-0.7, 0.1, 4.1]), 0, 0.4)  // This is 3e-34 from halfway.
}

test "a knot whose place is 0 lands on it exactly" {
  (before, after) = (F64(each(1..=12)), F64(each(1..=12)))
  curve = cornered_at([0, 7 * before, 7 * (before + after)])
  expect curve.with_domain(-before, after) == cornered_at([-before, 0, after])
}

test "a curve can be moved between the narrowest and the widest domains" {
  (narrow, wide) = ([-5e-324, 0.0, 5e-324], [-F64.max_value(), 0.0, F64.max_value()])
  expect cornered_at(narrow).with_domain(wide[0], wide[2]) == cornered_at(wide)
  expect cornered_at(wide).with_domain(narrow[0], narrow[2]) == cornered_at(narrow)
}

test "each sample is at the float that's nearest to its place" (seed: u64) {
  var rng = random.new(seed)
  domain = ascending(edit rng, 2)
  segments = rng.between(1, 50)
  places = List.filled_by(segments + 1, i => {
    exact.rescaled(F64(i), 0, F64(segments), domain[0], domain[1])
  })

  // A sample is a corner of this polyline only if it's taken right at the knot.
  curve = cornered_at(places)
  expect curve.sample(segments) == curve.points()
}

test "whole knots match the same ones written as fractions" {
  spans = each(1..=100)
  start = each(0, 1, -1)
  whole = cornered_at(List.filled_by(spans + 1, k => F64(k)))
  fractions = cornered_at(List.filled_by(spans + 1, k => F64(start * spans + k) / F64(spans)))
  expect nurbs.make_compatible(fractions, whole) == (fractions, fractions)
}
