// How close an answer has to be, and comparisons of whole curves by way of the model.
import nurbs { Curve, Point }
import ./model

// A random curve's coordinates are within 10 of the origin, so this is a few dozen roundings.
pub const rounding = 1e-13

// The known numbers are given to this much.
pub const digits = 5e-8

pub fn is_near(a: Point, b: Point, tolerance: F64 = rounding) -> Bool {
  (a - b).length() <= tolerance
}

// Checks that the curve agrees with the original all over its own domain, short of the end, where
// the original may jump. At the end of both domains it has to agree too.
pub fn expect_same_shape(curve: Curve, original: Curve, tolerance: F64 = rounding) {
  for u in model.parameters(curve) + model.parameters(original) {
    if curve.start() <= u < curve.end() or u == curve.end() == original.end() {
      expect is_near(model.position(curve, u), model.position(original, u), tolerance)
    }
  }
}

// Checks that the curve follows the original on another domain. The parameters are the curve's, and
// have to be those that `parameters` gives for the stretch that stands for the original. A moved
// knot is rounded, and heavy weights magnify that, so the tolerance is wider than `rounding`.
pub fn expect_same_spans(moved_parameters: [F64], curve: Curve, original: Curve) {
  original_parameters = model.parameters(original)
  expect moved_parameters.size == original_parameters.size
  for i, u in original_parameters {
    expect is_near(model.position(curve, moved_parameters[i]), model.position(original, u), 1e-10)
  }
}

// Checks that a curve whose knots have moved has the same shape in each span. The limit of a
// billionth of its size is on an estimate, so this allows a few times that.
pub fn expect_within_limit(moved: Curve, curve: Curve) {
  limit = 5 * model.slack(curve) + rounding
  for span in curve.degree..curve.controls.size {
    if curve.knots[span] == curve.knots[span + 1] { continue }
    for t in [0.0, 0.001, 0.5, 0.999] {
      expected = model.position_in_span(curve, span, t)
      expect is_near(model.position_in_span(moved, span, t), expected, limit)
    }
  }
}
