import nurbs { Curve, Point, point }
import random
import ./expectations { expect_same_spans, expect_within_limit, is_near }
import ./generators { random_curve }
import ./model
import ./samples { clamped, plain, zigzag }

test "knots are shifted and scaled" {
  expect zigzag(1, [1], end: 3).with_domain(10, 16).knots == [10.0, 10.0, 12.0, 16.0, 16.0]
}

test "each span keeps its shape on a new domain" (seed: u64) {
  var rng = random.new(seed)
  curve = random_curve(edit rng)
  start = 20 * rng.float() - 10
  moved = curve.with_domain(start, start + 0.5 + 5 * rng.float())
  expect_same_spans(model.parameters(moved), moved, curve)
}

test "knots that would round to the same number are kept apart" {
  curve = zigzag(1, [1e-30, 2e-30, 1.0.nextafter(0)])
  moved = curve.with_domain(10, 11)
  expect moved.knots[1..6].map(u => moved.position(u)) == curve.points()
}

test "a cut that just misses a knot leaves a curve that can be moved" {
  curve = zigzag(3, [0.3, 0.6])
  piece = curve.trim(0.3.nextafter(0), 0.6.nextafter(1))
  expect is_near(piece.with_domain(100, 101).position(100.5), curve.position(0.45))
}

test "a curve with a sliver at each end can be moved" {
  curve = zigzag(3, [0.3, 0.6])
  piece = curve.trim(0.3, 0.6).refine([0.3.nextafter(1), 0.6.nextafter(0)])
  expect is_near(piece.with_domain(100, 101).position(100.5), curve.position(0.45))
}

test "a domain that's too coarse for the knots is refused" {
  curve = zigzag(2, [0.3])
  expect curve.with_domain(1e15, 1e15 + 1) fails :knots_too_coarse
  expect curve.with_domain(1, 1.0.nextafter(2)) fails :knots_too_coarse

  // These knots are exact there, so nothing is lost.
  expect zigzag(2, [0.25]).with_domain(1e15, 1e15 + 1) succeeds
}

// Where floats are 1e-7 apart, this curve's inner knot loses its excess over a half.
fn with_excess(points: [Point], weights: [F64], excess: F64) -> Curve {
  Curve.new(2, points, weights, [0, 0, 0, 0.5 + excess, 1, 1, 1])
}

test "the shape may change by a billionth of its size, and no more" {
  // The curve is 5 across, and its point at the knot slides along an edge of 1.
  scale = each(1.0, 1e-200, 5e307 / 2)
  points = [point(0, 0), point(3, 0), point(3, 1), point(3, 4)].map(p => p * scale)
  expect with_excess(points, [1, 1, 1, 1], 4.9e-9).with_domain(1e9, 1e9 + 1) succeeds
  expect with_excess(points, [1, 1, 1, 1], 5.1e-9).with_domain(1e9, 1e9 + 1) fails :knots_too_coarse
}

test "the limit applies to every edge that a knot divides, at any degree" {
  degree = each(2..=5)
  edge = each(2..=degree)
  points = List.filled_by(degree + 2, i => point(if i < edge { 0.0 } else { 1.0 }, 0))
  curve = clamped(degree, points, [0.5 + 1.1e-9])
  expect curve.with_domain(1e9, 1e9 + 1) fails :knots_too_coarse
}

test "a knot's rounding counts when it changes a weight, though no point slides" {
  // The last span is a conic. Its ends stay where they are, and its first weight sets its bulge.
  points = [point(1, 0), point(1, 0), point(1, 1), point(0, 1)]
  weights: List<F64> = [1e12, 1e12, 1, 1e-12]
  expect with_excess(points, weights, 0.05).with_domain(1e15, 1e15 + 1) fails :knots_too_coarse
  expect with_excess(points, weights, 2e-9).with_domain(1e9, 1e9 + 1) fails :knots_too_coarse
  expect with_excess(points, weights, 2e-10).with_domain(1e9, 1e9 + 1) succeeds
}

test "a changed weight counts by the size of its own part of a long curve" {
  curve = zigzag(2, List.filled_by(999, k => F64(k + 1) / 1000))
  weights = List.filled_by(curve.controls.size, i => F64(1 + i % 2))
  expect Curve.new(2, curve.points(), weights, curve.knots).with_domain(1e5, 1e5 + 1) succeeds
}

test "a curve that's wider than the largest float is held to the same limit" {
  huge = F64.max_value()
  points = [point(-huge, -huge), point(0, huge), point(huge, 0), point(huge, huge)]
  weights: List<F64> = [1, 1, each(1.0, 2.0), 1]
  expect with_excess(points, weights, 0.05).with_domain(1e15, 1e15 + 1) fails :knots_too_coarse
  expect with_excess(points, weights, 1e-12).with_domain(1e9, 1e9 + 1) succeeds
}

test "a tiny curve far from the origin isn't refused for its points' own rounding" (seed: u64) {
  var rng = random.new(seed)
  points = List.filled_by(4, _ => point(1e12 + rng.float(), rng.float()))
  expect with_excess(points, [1, 1, 1, 1], 1e-5 * rng.float()).with_domain(1e12, 1e12 + 1) succeeds
}

test "a curve far from the origin is allowed no more than its points' own rounding" {
  points = [point(1e6, 0), point(1e6, 0), point(1e6, 1), point(1e6, 1)]
  expect with_excess(points, [1, 1, 1, 1], 1e-8).with_domain(1e9, 1e9 + 1) fails :knots_too_coarse
}

test "however coarse the domain, a curve that's moved there has kept its shape" (seed: u64) {
  var rng = random.new(seed)
  curve = random_curve(edit rng).clamp()
  for power in 0..14 {
    start = F64(10).powi(power)
    moved = curve.with_domain(start, start + 1) catch :knots_too_coarse {
      expect power > 3
      continue
    }

    expect_within_limit(moved, curve)
  }
}

test "joining and matching refuse to change a shape too" {
  line = plain(1, [point(-1, 0), point(0, 0)], [1e9, 1e9, 1e9 + 1, 1e9 + 1])
  curve = zigzag(2, [0.3])
  expect nurbs.join([line, curve], 0) fails :knots_too_coarse
  expect nurbs.make_compatible(line, curve) fails :knots_too_coarse
}

test "a domain has to be finite, and end after it starts" {
  curve = zigzag(1, [])
  expect curve.with_domain(1, each(1.0, 0.0, F64.nan())) fails :empty_range
  expect curve.with_domain(0, F64.infinity()) fails :out_of_range
}
