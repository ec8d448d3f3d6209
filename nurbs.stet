// Rational B-spline curves (NURBS) of any degree, in two or three dimensions.
//
// A Curve can only be made from a description that has been checked, and it never changes. Each
// operation returns a new one.

pub module

must only panic explicitly

part src/floats
part src/precise
part src/controls
part src/knots
part src/blending
part src/rescaling
part src/evaluation
part src/derivatives
part src/insertion
part src/near_knots
part src/splitting
part src/raising
part src/arcs
part src/furthest
part src/slack
part src/distortion
part src/domains
part src/reversing
part src/joining
part src/matching
part src/removal
part src/seams
part src/simplifying
part src/sections
part src/beziers
part src/lengths
part src/spacing
part src/knot_pull
part src/profiles
part src/ties
part src/search
part src/closest

import math { pi, tau }
import vectors { Vec2, Vec3, Vec4, vec2 }

// A position or a direction. It has +, -, * and the other operations of std's vectors.
pub type Point = Vec3<F64>

// Leave out z for a curve in the plane.
pub fn point(x: F64, y: F64, z: F64 = 0.0) -> Point { Vec3 { x, y, z } }

// The position is the one that a designer sees. It isn't multiplied by the weight.
pub type ControlPoint { pub readonly position: Point, pub readonly weight: F64 }
  claim @position.is_finite() and is_weight(@weight)

pub ControlPoint is Equal

// Control point i has influence from knots[i] to knots[i + degree + 1].
pub type Curve {
  pub readonly degree: Size,
  pub readonly controls: List<ControlPoint>,
  pub readonly knots: List<F64>,
} where degree < controls.size and knots.size == controls.size + degree + 1
  claim are_knots(@knots)
  claim @knots[@degree] < @knots[@controls.size]

pub Curve is Equal

// Why a description was refused. The position counts from 0, in the list that the flaw is about.
// For a list of the wrong size, it's the first place that is missing or extra.
pub data Invalid { flaw: Flaw, position: Size }

pub table Flaw        | message: Str {
  negative_degree     | "the degree is negative"
  too_few_points      | "there must be more points than the degree"
  wrong_weight_count  | "there must be one weight for each point"
  wrong_knot_count    | "the number of knots must be the number of points plus the degree plus 1"
  point_not_finite    | "a point isn't finite"
  weight_not_positive | "a weight isn't a positive, finite number"
  weight_too_small    | "a weight is too close to 0 to compute with"
  knot_not_finite     | "a knot isn't finite"
  decreasing_knot     | "a knot is less than the one before it"
  empty_domain        | "the knot that ends the curve is equal to the one that starts it"
}

pub Invalid is Shown {
  fn text(self) -> Text { "{@flaw.message} (at position {@position})" }
}

// Why an operation on a curve was refused.
pub type Problem =
  | outside_domain(F64)
  | out_of_range      // The answer needs a number that an F64 can't hold.
  | empty_range       // The curve that was asked for wouldn't end after it starts.
  | knots_too_coarse  // Rounding the knots to their new domain would change the shape.
  | bad_tolerance
  | no_curves
  | gap(Size, F64)  // The curve at this position starts this far from the end of the one before.
  | not_an_inner_knot(F64)
  | exceeds_tolerance(F64)  // The bound, which is infinite if no curve without the knot was found.
  | reversed_range
  | bad_length
  | beyond_end(F64)  // The curve is only this long.
  | no_length
  | bad_point

pub Problem is Shown {
  fn text(self) -> Text {
    match self {
      :outside_domain(u) => "the parameter {u} is outside the curve's domain"
      :out_of_range => "the result needs a number that is too large or too small"
      :empty_range => "a curve's domain has to end after it starts"
      :knots_too_coarse => "the new domain has too few digits for the curve's knots"
      :bad_tolerance => "the tolerance is negative or isn't a number"
      :no_curves => "there are no curves to join"
      :gap(position, size) => "curve {position} starts {size} from the end of the one before it"
      :not_an_inner_knot(u) => "{u} isn't a knot inside the curve's domain"
      :exceeds_tolerance(bound) => "removing the knot could move the curve by {bound}"
      :reversed_range => "the second parameter is less than the first"
      :bad_length => "the length is negative or isn't a number"
      :beyond_end(length) => "the curve is only {length} long"
      :no_length => "the curve has no length to divide"
      :bad_point => "the point isn't finite"
    }
  }
}

// Checks a description and makes its curve. The knots needn't be clamped (repeated at the ends),
// and may be repeated any number of times.
pub fn Curve.new(degree: Int, points: [Point], weights: [F64], knots: [F64]) -> Curve
    fails Invalid {
  claim succeeds == describes_curve(degree, points, weights, knots)
  claim if fails Invalid(invalid) { is_true_of(invalid, degree, points, weights, knots) }
  claim if fails Invalid(invalid) {
    passes_checks_before(invalid.flaw, degree, points, weights, knots)
  }

  claim if succeeds {
    result.degree == degree
      and identical(result.knots, knots)
      and result.controls.size == points.size
      and every i, control in result.controls {
        identical(control.position, points[i]) and control.weight == weights[i]
      }
  }

  if degree < 0 { refuse(:negative_degree, 0) }
  if points.size <= degree { refuse(:too_few_points, points.size) }
  if weights.size != points.size { refuse(:wrong_weight_count, min(weights.size, points.size)) }
  knot_count = points.size + degree + 1
  if knots.size != knot_count { refuse(:wrong_knot_count, min(knots.size, knot_count)) }

  if points.find_where(p => not p.is_finite()) is some(i) { refuse(:point_not_finite, i) }
  if weights.find_where(w => not is_weight(w)) is some(i) {
    refuse(if 0.0 < weights[i] < 1.0 { :weight_too_small } else { :weight_not_positive }, i)
  }

  if knots.find_where(knot => not knot.is_finite()) is some(i) { refuse(:knot_not_finite, i) }
  for i in 1..knots.size {
    invariant is_ascending(knots[..i])

    if knots[i] < knots[i - 1] { refuse(:decreasing_knot, i) }
  }

  if knots[degree] == knots[points.size] { refuse(:empty_domain, points.size) }

  controls =
    List.filled_by(points.size, i => { ControlPoint { position: points[i], weight: weights[i] } })

  Curve { degree, controls, knots }
}

fn refuse(flaw: Flaw, position: Size) -> never { fail Invalid { flaw, position } }

// A subnormal weight has too few digits to blend, so its curve would get the wrong shape.
fn is_weight(weight: F64) -> Bool { F64.smallest_normal() <= weight <= F64.max_value() }

// The curve's domain runs from the parameter `start` to `end`, and includes both.
pub fn Curve.start(self) -> F64 { @knots[@degree] }
pub fn Curve.end(self) -> F64 { @knots[@controls.size] }

pub fn Curve.covers(self, u: F64) -> Bool {
  claim result == (@knots[@degree] <= u <= @knots[@controls.size])

  @start() <= u <= @end()
}

pub fn Curve.points(self) -> List<Point> { @controls.map(control => control.position) }
pub fn Curve.weights(self) -> List<F64> { @controls.map(control => control.weight) }

spec fn are_weights(values: [F64]) -> Bool {
  every weight in values { F64.smallest_normal() <= weight < F64.infinity() }
}

spec fn describes_curve(degree: Int, points: [Point], weights: [F64], knots: [F64]) -> Bool {
  0 <= degree < points.size
    and weights.size == points.size
    and knots.size == points.size + degree + 1
    and (every p in points { p.x.is_finite() and p.y.is_finite() and p.z.is_finite() })
    and are_weights(weights)
    and are_knots(knots)
    and knots[degree] < knots[points.size]
}

// Whether the description really has this flaw, and first has it at this position.
spec fn is_true_of(
  invalid: Invalid,
  degree: Int,
  points: [Point],
  weights: [F64],
  knots: [F64],
) -> Bool {
  at = invalid.position
  knot_count = points.size + degree + 1
  match invalid.flaw {
    :negative_degree => degree < 0 and at == 0
    :too_few_points => points.size <= degree and at == points.size
    :wrong_weight_count => weights.size != points.size and at == min(weights.size, points.size)
    :wrong_knot_count => knots.size != knot_count and at == min(knots.size, knot_count)
    :point_not_finite => at < points.size
      and every i in 0..=at { points[i].is_finite() == (i < at) }
    :weight_not_positive =>
      at < weights.size and not (0.0 < weights[at] < F64.infinity()) and are_weights(weights[..at])
    :weight_too_small =>
      at < weights.size and 0.0 < weights[at] < F64.smallest_normal() and are_weights(weights[..at])
    :knot_not_finite => at < knots.size and every i in 0..=at { knots[i].is_finite() == (i < at) }
    :decreasing_knot =>
      0 < at < knots.size and knots[at] < knots[at - 1] and is_ascending(knots[..at])
    :empty_domain =>
      0 <= degree < at < knots.size and at == points.size and knots[degree] == knots[at]
  }
}

// Counts are checked first, then points, weights and knots.
spec fn passes_checks_before(
  flaw: Flaw,
  degree: Int,
  points: [Point],
  weights: [F64],
  knots: [F64],
) -> Bool {
  has_counts = 0 <= degree < points.size
    and weights.size == points.size
    and knots.size == points.size + degree + 1
  has_points = has_counts and every p in points { p.is_finite() }
  match flaw {
    :negative_degree | :too_few_points | :wrong_weight_count | :wrong_knot_count => true
    :point_not_finite => has_counts
    :weight_not_positive | :weight_too_small => has_points
    :knot_not_finite | :decreasing_knot => has_points and are_weights(weights)
    :empty_domain => has_points and are_weights(weights) and are_knots(knots)
  }
}
