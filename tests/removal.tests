import nurbs { Curve, circle, point }
import random
import ./exact
import ./expectations { expect_same_shape, rounding }
import ./generators { random_curve, random_parameter }
import ./samples { bezier, plain }

test "a polyline's corner goes only if the tolerance allows it" {
  curve = plain(1, [point(0, 0), point(1, 0.5), point(2, 0)], [0, 0, 1, 2, 2])
  removal = curve.remove_knot(1, 0.6)
  expect removal.curve.points() == [point(0, 0), point(2, 0)]
  expect 0.5 <= removal.error_bound <= 0.5 + 1e-13
  expect curve.remove_knot(1, removal.error_bound) succeeds
  expect curve.remove_knot(1, 0.5.nextafter(0)) fails :exceeds_tolerance(_)
}

test "removal undoes insertion, within a tiny bound that holds exactly" (seed: u64) {
  var rng = random.new(seed)
  curve = random_curve(edit rng)
  u = random_parameter(edit rng, curve)
  if u == curve.start() or u == curve.end() { return }

  // A light point is recovered by subtracting heavy ones, which loses digits in proportion.
  weights = curve.weights().sorted()
  finer = curve.insert_knot(u)
  removal = finer.remove_knot(u, 1e-12 * weights[weights.size - 1] / weights[0])
  expect removal.curve.knots == curve.knots
  for probe in [u, (curve.start() + u) / 2, (u + curve.end()) / 2] {
    expect exact.is_within(removal.curve, finer, probe, removal.error_bound)
  }
}

test "removing a knot that's needed never moves the curve by more than the bound" (seed: u64) {
  var rng = random.new(seed)
  curve = random_curve(edit rng)
  for u in curve.knots.filter(knot => curve.start() < knot < curve.end()) {
    removal = curve.remove_knot(u, F64.infinity()) catch :exceeds_tolerance(bound) {
      // Without a limit, only a weight that wouldn't be positive can be in the way.
      expect bound == F64.infinity() and curve.weights().any(weight => weight != 1.0)
      continue
    }

    expect_same_shape(removal.curve, curve, removal.error_bound + rounding)
  }
}

test "a refusal gives the bound that a looser tolerance gets" (seed: u64) {
  var rng = random.new(seed)
  curve = random_curve(edit rng)
  u = random_parameter(edit rng, curve)
  removal = curve.remove_knot(u, F64.infinity()) catch :exceeds_tolerance(_)
      | :not_an_inner_knot(_) {
    return
  }

  if removal.error_bound == 0.0 { return }
  expect curve.remove_knot(u, removal.error_bound.nextafter(0)) fails :exceeds_tolerance(bound)
    and bound == removal.error_bound
}

test "a change of weights alone counts toward the bound" {
  // The shape is a straight line either way, but its points are reached at other parameters.
  curve = Curve.new(1, [point(0, 0), point(1, 0), point(2, 0)], [1, 9, 1], [0, 0, 1, 2, 2])
  removal = curve.remove_knot(1, 100)
  expect (removal.curve.position(0.25) - curve.position(0.25)).length() == 0.5
  expect removal.error_bound >= 0.5
}

test "a circle needs its knots" {
  expect circle(point(0, 0), 1).remove_knot(0.25, 0.01) fails :exceeds_tolerance(_)
}

test "a knot that only repeats a point goes with no error at all" {
  curve = bezier([point(0, 0), point(1, 2), point(2, 0)]).refine([0.3, 0.3])
  repeated = curve.refine([0.3, 0.3])
  expect repeated.remove_knot(0.3, 0).curve.remove_knot(0.3, 0).curve == curve
}

test "only a knot inside the domain can be removed" {
  curve = bezier([point(0, 0), point(1, 2), point(2, 0)]).insert_knot(0.5)
  expect curve.remove_knot(each(0.0, 0.4, 1.0, 2.0, F64.nan()), 1) fails :not_an_inner_knot(_)
  expect curve.remove_knot(0.5, each(-1.0, F64.nan())) fails :bad_tolerance
}
