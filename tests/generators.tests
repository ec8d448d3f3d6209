// Random curves and parameters, which several files of tests share.
import nurbs { Curve, Point, point }
import random { Rng }
import ./model
import ./samples { plain, with_knots }

// A curve of degree 0 to 5. Its knots may be unclamped, unevenly spaced, or repeated so often that
// it jumps or has points with no influence. Its weights may be equal, or a million times apart.
pub fn random_curve(edit rng: Rng) -> Curve {
  degree = rng.below(6)
  count = degree + 1 + rng.below(8)
  spread = [0.0, 1.0, 7.0][rng.below(3)]
  var points = List<Point>(), weights = List<F64>()
  for _ in 0..count {
    points.push(point(rng.float(), rng.float(), rng.float()) * 20 - 10)
    weights.push((spread * (2 * rng.float() - 1)).exp())
  }

  Curve.new(degree, points, weights, random_knots(edit rng, degree, count))
}

fn random_knots(edit rng: Rng, degree: Int, count: Int) -> List<F64> {
  is_clamped = rng.chance(0.5)
  repeat_chance = [0.0, 0.3, 0.7][rng.below(3)]
  wide_span = degree + rng.below(count - degree)
  var knots: List<F64> = [4 * rng.float() - 2]
  for k in 0..count + degree {
    repeats = (is_clamped and not (degree <= k < count)) or rng.chance(repeat_chance)
    step = if repeats and k != wide_span { 0.0 } else { 0.02 + rng.float() }
    knots.push(knots[k] + step)
  }

  knots
}

// A random curve whose domain is near 0, or so far off that it's the spans that limit what's near.
pub fn random_shifted_curve(edit rng: Rng) -> Curve {
  curve = random_curve(edit rng)
  shift = [0.0, 1000.0, -1000.0][rng.below(3)]
  with_knots(curve, curve.knots.map(knot => knot + shift))
}

// Points from a small grid often repeat, line up or mirror each other, which makes for cusps,
// loops, stops and exact ties.
pub fn grid_point(edit rng: Rng) -> Point { point(F64(rng.below(3)), F64(rng.below(3))) }

pub fn grid_curve(edit rng: Rng) -> Curve {
  curve = random_curve(edit rng)
  points = curve.controls.map(_ => grid_point(edit rng))
  plain(curve.degree, points, curve.knots.map(knot => (64 * knot).round()))
}

// A parameter of the domain, which is often a knot or an end.
pub fn random_parameter(edit rng: Rng, curve: Curve) -> F64 {
  if rng.chance(0.4) {
    return curve.knots[rng.between(curve.degree, curve.controls.size)]
  }

  curve.start() + (curve.end() - curve.start()) * 0.999 * rng.float()
}

// A value on either side of an inner knot, within this fraction of the limit, or else next to it.
pub fn random_miss(edit rng: Rng, curve: Curve, knot: F64, fraction: F64) -> F64 {
  if rng.chance(0.2) { return knot.nextafter(knot + 2 * rng.float() - 1) }
  knot + model.near_limit(curve, knot) * fraction * (2 * rng.float() - 1)
}
