// A parameter that's off by its last digit can be on the wrong side of a knot, so these tests allow
// no error at all. Round numbers matter most, since those are the ones that coincide.
import nurbs { Curve, point }
import random { Rng }
import ./exact

// Ascending numbers, which may be whole, in tenths, or random, and of almost any size.
fn ascending(edit rng: Rng, count: Int) -> List<F64> {
  divisor = [1.0, 10.0, 0.5 + rng.float()][rng.below(3)]
  power = if rng.chance(0.7) { 0 } else { rng.between(-1000, 1000) }
  var whole = [0, rng.between(-30, 30), rng.between(-9999, 9999)][rng.below(3)]
  List.filled_by(count, _ => {
    number = (F64(whole) / divisor).ldexp(power)
    whole += rng.between(1, 9)
    number
  })
}

fn polyline(corners: [F64]) -> Curve {
  points = List.filled_by(corners.size, i => point(F64(i), F64(i % 2)))
  knots = corners[..1] + corners + corners[corners.size - 1..]
  Curve.new(1, points, List.filled(points.size, 1.0), knots)
}

test "each moved knot is the float that's nearest to its place" (seed: u64) {
  var rng = random.new(seed)
  curve = polyline(ascending(edit rng, 12))
  domain = ascending(edit rng, 2)
  for i, knot in curve.with_domain(domain[0], domain[1]).knots {
    expect knot == exact.rescaled(curve.knots[i], curve.start(), curve.end(), domain[0], domain[1])
  }
}

test "each sample is at the float that's nearest to its place" (seed: u64) {
  var rng = random.new(seed)
  domain = ascending(edit rng, 2)
  segments = rng.between(1, 50)
  places = List.filled_by(segments + 1, i => {
    exact.rescaled(F64(i), 0, F64(segments), domain[0], domain[1])
  })

  // A sample is a corner of this polyline only if it's taken right at the knot.
  curve = polyline(places)
  expect curve.sample(segments) == curve.points()
}

test "whole knots match the same ones written as fractions" {
  spans = each(1..=100)
  start = each(0, 1, -1)
  whole = polyline(List.filled_by(spans + 1, k => F64(k)))
  fractions = polyline(List.filled_by(spans + 1, k => F64(start * spans + k) / F64(spans)))
  expect nurbs.make_compatible(fractions, whole) == (fractions, fractions)
}
