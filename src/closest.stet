// The closest point on a curve. search.stet finds the place, by the rules in ties.stet, and
// knot_pull.stet may move it to a knot.

part of nurbs

// The side is :before only for the point that arrives at a jump, which `position` doesn't give.
pub data Closest { parameter: F64, side: Side, position: Point, distance: F64 }

// Returns the place on the whole curve that's closest to the target, or the lowest of any that tie.
pub fn Curve.closest_point(self, target: Point) -> Closest fails Problem {
  claim (fails :bad_point) == not target.is_finite()
  claim succeeds or fails :bad_point or fails :out_of_range
  claim if succeeds { @covers(result.parameter) }
  claim if succeeds and result.side is :before { @jumps_at(result.parameter) }
  claim if succeeds and result.side is :after {
    identical(result.position, @position(result.parameter))
  }

  claim if succeeds {
    result.distance.is_finite() and result.distance == distance(result.position, target)
  }

  if not target.is_finite() { fail :bad_point }

  sizing = @clamp().sizing()
  section = @section(@start(), @end())
  spot = section.pull_to_knot(section.search(target, sizing), sizing.slack)
  (parameter, side) = (spot.parameter, @side_of(spot))
  span = if side is :before { @span_before(parameter) } else { @span_after(parameter) }
  position = @evaluate(span, parameter).position
  found = Closest { parameter, side, position, distance: distance(position, target) }
  if not found.distance.is_finite() { fail :out_of_range }
  found
}

fn Curve.side_of(self, spot: Spot) -> Side {
  proved require @holds(spot)

  if spot.parameter == @knots[spot.span + 1] and @jumps_at(spot.parameter) {
    :before
  } else {
    :after
  }
}

// A parameter in one span, and that span's margin for ties.
type Spot { span: Size, parameter: F64, margin: F64 }

spec fn Curve.holds(self, spot: Spot) -> Bool { @is_span_of(spot.span, spot.parameter) }
