// Cuts that miss a knot by rounding.
import nurbs { Curve, Point, point }
import random
import ./exact
import ./expectations { is_near }
import ./generators { random_miss, random_shifted_curve }
import ./model
import ./samples { plain, zigzag }

// The control points of the sample cubic on each side of its knot.
const before_knot = [point(100, 0), point(101, 2), point(101.6, 2.3), point(102.29, 2.33)]
const after_knot = [point(102.29, 2.33), point(103.9, 2.4), point(106, 1), point(110, 0)]

fn expect_points(curve: Curve, points: [Point]) {
  expect curve.controls.size == points.size
  for i, p in points { expect is_near(curve.controls[i].position, p, 1e-9) }
}

fn tangent(curve: Curve, u: F64) -> Point { curve.derivatives(u, 1)[1] }

fn split_sizes(curve: Curve, u: F64) -> (Int, Int) {
  (left, right) = curve.split(u)
  (left.controls.size, right.controls.size)
}

test "a split that misses a knot by its last digit keeps the tangent" {
  u = 0.1 + 0.2
  (left, right) = samples.cubic().split(u)
  expect is_near(tangent(left, u), point(6.9, 0.3), 1e-9)
  expect is_near(tangent(right, u), point(6.9, 0.3), 1e-9)
  expect_points(left, before_knot)
  expect_points(right, after_knot)
  expect left.end() == 0.30000000000000004 and right.start() == 0.30000000000000004
  expect nurbs.join([left, right], 0) succeeds
}

test "a trim that misses a knot by its last digit keeps the tangent" {
  piece = samples.cubic().trim(0.7 - 0.4, 1)
  expect piece.start() == 0.29999999999999993
  expect is_near(tangent(piece, piece.start()), point(6.9, 0.3), 1e-9)
  expect_points(piece, after_knot)
}

test "a knot stays if both ends of a trim are near it" {
  (start, end) = (0.7 - 0.4, 0.1 + 0.2)
  expect samples.cubic().trim(start, end).knots
    == List.filled(4, start) + [0.3] + List.filled(4, end)
  expect samples.cubic().trim(start, 0.3).knots == List.filled(4, start) + List.filled(4, 0.3)
  expect samples.cubic().trim(0.3, end).knots == List.filled(4, 0.3) + List.filled(4, end)
}

test "a cut is near a knot only within 1e-12 of the domain's larger end" {
  expect split_sizes(samples.cubic(), 0.3 + 9e-13) == (4, 4)
  expect split_sizes(samples.cubic(), 0.3 + 2e-12) == (5, 4)
}

test "a cut is near a knot only within a billionth of the narrower span" {
  expect split_sizes(samples.cubic(1000), 1000.3 + 1e-10) == (4, 4)
  expect split_sizes(samples.cubic(1000), 1000.3 + 5e-10) == (5, 4)
}

test "a narrow span that the curve was given can be cut in two" {
  points = [point(0, 0), point(1, 0), point(1, 4), point(2, 4)]
  curve = plain(1, points, [0, 0, 0.5, 0.5 + F64(1).ldexp(-44), 1, 1])
  (left, right) = curve.split(0.5 + F64(1).ldexp(-45))
  expect_points(left, [point(0, 0), point(1, 0), point(1, 2)])
  expect_points(right, [point(1, 2), point(1, 4), point(2, 4)])
}

test "inserting, refining and removing use exactly the value that they're given" {
  finer = samples.cubic().insert_knot(0.1 + 0.2)
  expect finer.controls.size == 6 and finer.knots[4..6] == [0.3, 0.30000000000000004]
  expect samples.cubic().refine([0.1 + 0.2]) == finer
  expect samples.cubic().remove_knot(0.1 + 0.2, F64.infinity()) fails :not_an_inner_knot(_)
}

// Checks a piece against the one that was cut exactly at the knots.
fn expect_like(piece: Curve, start: F64, end: F64, exact: Curve) {
  order = exact.degree + 1
  inner = exact.knots[order..exact.controls.size]
  expect piece.knots == List.filled(order, start) + inner + List.filled(order, end)
  for i, p in exact.points() { expect is_near(piece.controls[i].position, p, 1e-8) }
  for (u, exact_u) in [(start, exact.start()), (end, exact.end())] {
    expected = tangent(exact, exact_u)
    expect is_near(tangent(piece, u), expected, 1e-8 * (1 + expected.length()))
  }
}

// A tenth of the limit is too little to change any shape by more than is allowed.
test "any split near a knot is like one at that knot, and its pieces meet" (seed: u64) {
  var rng = random.new(seed)
  curve = random_shifted_curve(edit rng)
  for knot in model.inner_knots(curve) {
    u = random_miss(edit rng, curve, knot, 0.1)
    (left, right) = curve.split(u)
    (exact_left, exact_right) = curve.split(knot)
    expect_like(left, curve.start(), u, exact_left)
    expect_like(right, u, curve.end(), exact_right)
    if curve.knots.count(other => other == knot) <= curve.degree {
      expect left.position(u) == right.position(u)
    }
  }
}

test "any trim near two knots is like one at those knots" (seed: u64) {
  var rng = random.new(seed)
  curve = random_shifted_curve(edit rng)
  knots = model.inner_knots(curve)
  for i, low in knots {
    for high in knots[i + 1..] {
      start = random_miss(edit rng, curve, low, 0.1)
      end = random_miss(edit rng, curve, high, 0.1)
      expect_like(curve.trim(start, end), start, end, curve.trim(low, high))
    }
  }
}

test "a cut beyond the limit leaves every knot where it was" (seed: u64) {
  var rng = random.new(seed)
  curve = random_shifted_curve(edit rng)
  for knot in model.inner_knots(curve) {
    miss = 1.01 * model.near_limit(curve, knot)
    expect curve.split(knot + miss).0.knots.has(knot)
    expect curve.trim(knot - miss, curve.end()).knots.has(knot)
  }
}

test "what's near goes by the whole curve's domain, and includes the limit itself" {
  curve = zigzag(1, List.filled_by(20, k => F64(k)), start: -1, end: 1000)
  expect curve.trim(-1e-9, 1).controls.size == 2
  expect curve.trim((-1e-9).nextafter(-1), 1).controls.size == 3
}

test "a knot stays if giving way would change the shape by more than a new domain may" {
  (side, curve) = (each(1.0, -1.0), samples.touchy([0]))
  expect samples.touchy([side * 2.4e-10]).with_domain(1e9, 1e9 + 1) succeeds
  expect split_sizes(curve, 1000.5 + side * 2.4e-10) == (3, 3)
  expect samples.touchy([side * 2.6e-10]).with_domain(1e9, 1e9 + 1) fails :knots_too_coarse
  expect split_sizes(curve, 1000.5 + side * 2.6e-10) == if side > 0.0 { (4, 3) } else { (3, 4) }
}

test "a knot that stays doesn't hold back the one at the other end" {
  curve = samples.touchy([0, 0])
  expect model.inner_knots(curve.trim(1000.5 - 3e-10, 1001.5 + 2e-10)) == [1000.5, 1001]
  expect model.inner_knots(curve.trim(1000.5 - 2e-10, 1001.5 + 3e-10)) == [1001, 1001.5]
}

test "the limit on the shape goes by the whole curve's size, once it's clamped" {
  curve = samples.touchy(List.filled(20, 0.0))
  (points, far) = (curve.points(), point(-2, 0))
  expect curve.trim(1000, 1000.5 + 3e-10).controls.size == 4
  larger = Curve.new(2, points[..points.size - 1] + [far], curve.weights(), curve.knots)
  expect larger.trim(1000, 1000.5 + 3e-10).controls.size == 3

  // This point has no influence on the curve.
  padded = Curve.new(2, points + [far], curve.weights() + [1.0], curve.knots + [curve.end()])
  expect padded.trim(1000, 1000.5 + 3e-10).controls.size == 4
}

test "a ten-span cubic has the right tangents at each multiple of 0.1" {
  knots = List.filled_by(17, k => F64((k - 3).clamp(0, 10)) / 10)
  points = List.filled_by(13, i => point(F64(i), F64(i % 3)))
  curve = plain(3, points, knots)
  pieces = List.filled_by(10, i => curve.trim(F64(i) * 0.1, F64(i + 1) * 0.1))
  for i, piece in pieces {
    expect_like(piece, F64(i) * 0.1, F64(i + 1) * 0.1, curve.trim(knots[i + 3], knots[i + 4]))
  }

  expect nurbs.join(pieces, 1e-13) succeeds
}

test "a knot at 0 gives way whichever signs its copies have" {
  curve = zigzag(2, [-0.0, 0.0], start: -1)
  expect split_sizes(curve, each(5e-324, -5e-324, 0.1 + 0.2 - 0.3)) == (3, 3)
}
