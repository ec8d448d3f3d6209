// An error bound is a sum of several terms, and on a random curve the large ones hide the rest. So
// each of these tests uses curves on which one term has to do all of the work.
import nurbs { Curve, point }
import random
import ./exact
import ./expectations { expect_same_shape, rounding }
import ./samples { bezier, plain }

// Inserts u and removes it again, so that the curve moves by nothing but rounding.
fn expect_rounding_is_covered(curve: Curve, u: F64) {
  finer = curve.insert_knot(u)
  removal = finer.remove_knot(u, F64.infinity())
  for probe in [u, (curve.start() + u) / 2, (u + curve.end()) / 2] {
    expect exact.is_within(removal.curve, finer, probe, removal.error_bound)
  }
}

test "a changed weight moves the curve by way of a point up to `degree` places away" {
  degree = each(1..=4)
  count = 3 * degree + 3
  knot = F64(2 * degree + 2)
  for odd in 0..count {
    for far in 0..count {
      for weight in [0.01, 0.9, 1.1] {
        curve = samples.spike(
          degree,
          List.filled_by(count, i => if i == odd { weight } else { 1.0 }),
          far,
        )
        removal = curve.remove_knot(knot, F64.infinity()) catch :exceeds_tolerance(_) {
          expect weight == 0.01  // The other two leave every weight positive.
          continue
        }

        expect_same_shape(removal.curve, curve, removal.error_bound + rounding)
      }
    }
  }
}

test "the bound covers the rounding of positions, on a small curve that's far away" (seed: u64) {
  var rng = random.new(seed)
  degree = rng.between(1, 3)
  far_away = [point(1e9, 0), point(0, -1e9), point(0, 0, 1e9)][rng.below(3)]
  points = List.filled_by(degree + 1, _ => far_away + point(rng.float(), rng.float(), rng.float()))
  expect_rounding_is_covered(bezier(points), 0.05 + 0.9 * rng.float())
}

test "the bound covers the rounding of weights, where no position is rounded" (seed: u64) {
  var rng = random.new(seed)
  degree = rng.between(2, 3)
  weights = List.filled_by(degree + 3, _ => 0.5 + rng.float())
  curve = samples.spike(degree, weights, far: if rng.chance(0.5) { 0 } else { degree + 2 })
  expect_rounding_is_covered(curve, F64(degree + 1) + 0.05 + 0.9 * rng.float())
}

test "the bound covers the rounding of numbers that have only a few digits" {
  line = bezier([point(0, 0), point(7 * 5e-324, 0)])
  expect_rounding_is_covered(line, each(0.1, 0.5, 0.7))
}

test "the bound covers its own rounding, when it's just the size of a jump" (seed: u64) {
  var rng = random.new(seed)
  points = List.filled_by(2, _ => point(rng.normal(), rng.normal(), rng.normal()))
  steps = plain(0, points, [0, 1, 2])
  removal = steps.remove_knot(1, F64.infinity())
  expect removal.error_bound.is_near((points[0] - points[1]).length(), 1e-12)
  for probe in [0.5, 1.5] {
    expect exact.is_within(removal.curve, steps, probe, removal.error_bound)
  }
}

test "the bound covers a move that's too small for a float to hold" {
  // The first jumps by 1.41 times the smallest float, and the second's weights move it by less.
  (origin, tiny) = (point(0, 0), point(1e-310, 0))
  curve = each(
    plain(0, [origin, point(5e-324, 5e-324)], [0, 1, 2]),
    Curve.new(1, [origin, tiny, tiny, origin], [1, 1, 1.0.nextafter(2), 1], [0, 0, 1, 1, 2, 2]),
  )

  removal = curve.remove_knot(1, 1)
  expect exact.is_within(removal.curve, curve, each(0.5, 1.5), removal.error_bound)
  expect curve.remove_knot(1, 0) fails :exceeds_tolerance(_)
}
