import nurbs { Curve, Invalid, Point, Problem, point }
import ./expectations { digits }
import ./samples { bezier }

const points: List<Point> = [point(0, 0), point(1, 2), point(3, 2, 1), point(4, 0)]
const weights: List<F64> = [1, 2, 0.5, 1]
const knots: List<F64> = [0, 0, 0, 1, 2, 2, 2]

test "a curve gives back its description" {
  curve = Curve.new(2, points, weights, knots)
  expect curve.degree == 2 and curve.knots == knots
  expect curve.points() == points and curve.weights() == weights
  expect curve.start() == 0.0 and curve.end() == 2.0
}

test "unclamped knots leave a smaller domain" {
  curve = Curve.new(2, points, weights, [0, 1, 2, 3, 4, 5, 6])
  expect curve.start() == 2.0 and curve.end() == 4.0
}

test "a decreasing knot is refused with its position" {
  expect Curve.new(2, points, weights, [0, 0, 0, 3, 2, 2, 1]) fails Invalid {
    flaw: :decreasing_knot,
    position: 4,
  }
}

test "a mismatched count is refused at the first place that is missing or extra" {
  expect Curve.new(2, points, weights[..3], knots) fails Invalid {
    flaw: :wrong_weight_count,
    position: 3,
  }

  expect Curve.new(2, points, weights + [1], knots) fails Invalid {
    flaw: :wrong_weight_count,
    position: 4,
  }

  expect Curve.new(2, points, weights, knots[..5]) fails Invalid {
    flaw: :wrong_knot_count,
    position: 5,
  }

  expect Curve.new(2, points, weights, knots + [2, 2]) fails Invalid {
    flaw: :wrong_knot_count,
    position: 7,
  }

  expect Curve.new(each(4, Int.max_value()), points, weights, knots) fails Invalid {
    flaw: :too_few_points,
    position: 4,
  }

  expect Curve.new(0, [], [], []) fails Invalid { flaw: :too_few_points, position: 0 }
  expect Curve.new(-1, points, weights, knots) fails Invalid { flaw: :negative_degree, position: 0 }
}

test "a weight that isn't positive is refused with its position" {
  bad = each(0.0, -0.0, -1.0, F64.nan(), F64.infinity())
  expect Curve.new(2, points, [1, 1, bad, bad], knots) fails Invalid {
    flaw: :weight_not_positive,
    position: 2,
  }
}

test "a subnormal weight is refused" {
  expect Curve.new(2, points, [1, 5e-324, 1, 1], knots) fails Invalid {
    flaw: :weight_too_small,
    position: 1,
  }
}

test "points and knots have to be finite" {
  bad = each(F64.nan(), F64.infinity(), -F64.infinity())
  expect Curve.new(2, points[..3] + [point(0, 0, bad)], weights, knots) fails Invalid {
    flaw: :point_not_finite,
    position: 3,
  }

  expect Curve.new(2, points, weights, knots[..6] + [bad]) fails Invalid {
    flaw: :knot_not_finite,
    position: 6,
  }
}

test "a knot that isn't finite is reported before an earlier one that decreases" {
  expect Curve.new(2, points, weights, [0, 2, 1, 2, 2, F64.nan(), 2]) fails Invalid {
    flaw: :knot_not_finite,
    position: 5,
  }
}

test "a curve needs a domain" {
  expect Curve.new(2, points, weights, [0, 0, 1, 1, 1, 2, 2]) fails Invalid {
    flaw: :empty_domain,
    position: 4,
  }
}

expect "{Invalid { flaw: :decreasing_knot, position: 4 }}"
  == "a knot is less than the one before it (at position 4)"

fn message(problem: Problem) -> Text { "{problem}" }

test message {
  :outside_domain(2.5)    => "the parameter 2.5 is outside the curve's domain"
  :out_of_range           => "the result needs a number that is too large or too small"
  :empty_range            => "a curve's domain has to end after it starts"
  :knots_too_coarse       => "the new domain has too few digits for the curve's knots"
  :bad_tolerance          => "the tolerance is negative or isn't a number"
  :no_curves              => "there are no curves to join"
  :not_an_inner_knot(0.4) => "0.4 isn't a knot inside the curve's domain"
  :exceeds_tolerance(0.5) => "removing the knot could move the curve by 0.5"
}

fn refusal<T: Owned>(call: fn() -> T fails Problem) -> Text {
  _ = call() catch problem { return message(problem) }
  panic("the call wasn't refused")
}

test "a refused measurement says why" {
  line = bezier([point(0, 0), point(3, 4)])
  expect refusal(() => line.length_between(0.75, 0.25))
    == "the second parameter is less than the first"
  expect refusal(() => line.parameter_at_length(-1)) == "the length is negative or isn't a number"
  expect refusal(() => line.parameter_at_length(6)) == "the curve is only 5 long"
  expect refusal(() => line.closest_point(point(F64.nan(), 0))) == "the point isn't finite"

  dot = bezier([point(1, 1), point(1, 1)])
  expect refusal(() => dot.equal_parts(2)) == "the curve has no length to divide"
}
