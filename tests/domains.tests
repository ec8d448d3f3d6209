import nurbs { Curve, point }
import random
import ./model { is_near }

fn zigzag(degree: Int, knots: [F64]) -> Curve {
  count = knots.size - degree - 1
  points = List.filled_by(count, i => point(F64(i), F64(i % 2)))
  Curve.new(degree, points, List.filled(count, 1.0), knots)
}

test "knots are shifted and scaled" {
  expect zigzag(1, [0, 0, 1, 3, 3]).with_domain(10, 16).knots == [10.0, 10.0, 12.0, 16.0, 16.0]
}

test "each span keeps its shape on a new domain" (seed: u64) {
  var rng = random.new(seed)
  curve = model.random_curve(edit rng)
  start = 20 * rng.float() - 10
  moved = curve.with_domain(start, start + 0.5 + 5 * rng.float())
  model.expect_same_spans(model.parameters(moved), moved, curve)
}

test "knots that would round to the same number are kept apart" {
  curve = zigzag(1, [0, 0, 1e-30, 2e-30, 1.0.nextafter(0), 1, 1])
  moved = curve.with_domain(10, 11)
  expect moved.knots[1..6].map(u => moved.position(u)) == curve.points()
}

test "a cut that just misses a knot leaves a curve that can be moved" {
  curve = zigzag(3, [0, 0, 0, 0, 0.3, 0.6, 1, 1, 1, 1])
  piece = curve.trim(0.3.nextafter(0), 0.6.nextafter(1))
  expect is_near(piece.with_domain(100, 101).position(100.5), curve.position(0.45))
}

test "a domain that's too coarse for the knots is refused" {
  curve = zigzag(2, [0, 0, 0, 0.3, 1, 1, 1])
  expect curve.with_domain(1e15, 1e15 + 1) fails :knots_too_coarse
  expect curve.with_domain(1, 1.0.nextafter(2)) fails :knots_too_coarse

  // These knots are exact there, so nothing is lost.
  expect zigzag(2, [0, 0, 0, 0.25, 1, 1, 1]).with_domain(1e15, 1e15 + 1) succeeds
}

test "a domain has to be finite, and end after it starts" {
  curve = zigzag(1, [0, 0, 1, 1])
  expect curve.with_domain(1, each(1.0, 0.0, F64.nan())) fails :empty_range
  expect curve.with_domain(0, F64.infinity()) fails :out_of_range
}
