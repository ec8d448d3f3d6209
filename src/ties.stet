// What counts as a tie, in the search for a closest point.
//
// Each span has a margin, which stands for the rounding in distances to it. Two places tie if their
// distances from the target differ by no more than the wider of their margins. A place that lies
// between two floats is given the benefit of a little more. Of places that tie and are apart, the
// search takes the lowest.

part of nurbs

// A margin is about this fraction of the coordinates that the distances came from.
const tie_error = 4 * blend_error

// Knots that were inserted one at a time have added up their rounding, like a random walk. So that
// fraction grows by this much of itself, times the square root of the number of control points.
const tie_growth = 1.0 / 16

// Three ties can add up on the way to an answer, and mustn't use up the slack. So a margin is kept
// to this fraction of it.
const max_margin = 0.25

// On top of that, this many steps in the last digit of the curve's own points always tie.
const tied_steps = 4.0

// A place between two floats keeps its ties if one of them is within this fraction of the slack.
const max_float_miss = 0.1

// Along a straight line, the distance ties with its lowest over about three times the square root
// of margin * distance. Two places are apart if they're this many such roots from each other.
const min_separation = 16.0

// What ties go by in one search. Points and distances are all in that search's working scale.
type Ties {
  target: Point,
  error: F64,    // This is tie_error, grown for the curve's number of control points.
  largest: F64,  // The largest coordinate of any control point but the far, light ones.
  size: F64,
  scaled_slack: F64,
  smallest_step: F64,  // No two of the curve's own floats are closer together.
}

fn Ties.new(section: Section, sizing: Sizing, target: Point, scale: F64) -> Ties {
  Ties {
    target: target * scale,
    error: tie_error * (1 + tie_growth * F64(section.curve.controls.size).sqrt()),
    largest: min(section.largest, sizing.largest_heavy_coordinate()) * scale,
    size: sizing.size * scale,
    scaled_slack: sizing.slack * scale,
    smallest_step: 5e-324 * scale,
  }
}

// Neither a far, light control point nor a far target widens a margin. A span's control points are
// measured from a point on it, so the others can be twice as far off as they are from the origin or
// the anchor.
fn Ties.margin_in(self, span: Bezier) -> F64 {
  (offset, extent) = (span.origin.max_abs_component(), largest_coordinate(span.controls))
  coordinates = max(offset, min(extent, 2 * @largest))
  from_target = min((span.origin - @target).max_abs_component(), @largest)
  rounding = @error * max(coordinates, from_target)

  step = F64.epsilon() * max(offset, min(extent, 2 * @size)) + @smallest_step
  min(rounding, max_margin * @scaled_slack) + tied_steps * step
}

// A place that may be the closest. Between its spot and the float beside that, the curve may come
// closer by as much as hidden_dip.
type Candidate { spot: Spot, position: Point, hidden_dip: F64 = 0 }

// Returns the dip to allow for, in a stretch that has no float inside it.
fn Ties.hidden_dip(self, stretch: Profile) -> F64 {
  min(stretch.change(), max_float_miss * @scaled_slack)
}

// How much further a is than b. Subtracting their distances would lose that, for a far target.
fn Ties.excess(self, a: Point, b: Point) -> F64 {
  if a == b { return 0.0 }
  (a - b).dot((a - @target) + (b - @target)) / (distance(a, @target) + distance(b, @target))
}

fn shared_margin(a: Candidate, b: Candidate) -> F64 { max(a.spot.margin, b.spot.margin) }

fn Ties.are_tied(self, a: Candidate, b: Candidate) -> Bool {
  @excess(a.position, b.position).abs() <= shared_margin(a, b)
}

// Whether the place that the candidate stands for could be as close as the best.
fn Ties.could_tie(self, candidate: Candidate, best: Candidate) -> Bool {
  @excess(candidate.position, best.position)
    <= shared_margin(candidate, best) + candidate.hidden_dip
}

// Whether two places with this gap between them, at this distance from the target, are separate
// ones, and not just the two sides of one flat bottom.
fn are_apart(gap: F64, distance: F64, margin: F64) -> Bool {
  gap > min_separation * (margin * (distance + margin)).sqrt()
}
