// A place that's very close to a knot, along the curve and with no jump between, is given as that
// knot, so that a cut there leaves no sliver. Of several such knots, it takes the lowest.
//
// That one rule has two forms, because its callers know different things. The search for a closest
// point has a parameter and no lengths, so it measures just the spans beside that. A ruler would
// cost it as much again as the search. The search for a parameter has a length and a ruler, so it
// looks the knot up, and has to allow for the rounding in the ruler's totals.

part of nurbs

// A knot pulls from as far away as this fraction of the slack.
const knot_pull = 0.1

// Returns the knot that the spot is pulled to, or else the spot itself.
fn Section.pull_to_knot(self, spot: Spot, slack: F64) -> Spot {
  proved require @curve.holds(spot)
  claim @curve.holds(result)

  knots = @curve.knots
  scaled_pull = knot_pull * slack * @scale
  (low, high) = (knots[spot.span], knots[spot.span + 1])
  var length = @length_in_span(spot.span, low, spot.parameter)
  if length > scaled_pull {
    is_near_end = @length_in_span(spot.span, spot.parameter, high) <= scaled_pull
    return if is_near_end { Spot { ..spot, parameter: high } } else { spot }
  }

  var span = spot.span
  while knots[span] > @curve.start() and not @curve.jumps_at(knots[span]) {
    before = @curve.span_before(knots[span])
    length += @length_in_span(before, knots[before], knots[span])
    if length > scaled_pull { break }
    span = before
  }

  Spot { ..spot, span, parameter: knots[span] }
}

// Returns the knot that the place at this scaled length is pulled to, if there is one.
fn Ruler.pull_to_knot(self, length: F64) -> F64? {
  // A length that passes a jump only by its last digits is still on the arriving side.
  rounding = 2 * F64.epsilon() * length
  scaled_pull = max(knot_pull * (@slack * @scale), rounding)
  lowest = @marks[@find(length - scaled_pull)]
  if lowest.length > length + scaled_pull { return none }
  max(lowest.knot, @marks[@find(length - rounding)].unbroken_from)
}
