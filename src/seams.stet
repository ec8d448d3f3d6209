// Telling whether removing a knot would open a closed curve.

part of nurbs

fn Curve.is_closed(self, slack: F64) -> Bool {
  distance(@point_at(@start()), @point_at(@end())) <= slack
}

// A closed curve arrives at this point at the parameter `end`, within the slack of its start. A
// sweep is told that, since the curve that it's building doesn't yet get so far.
type Seam { end: F64, arrival: Point, slack: F64 }

fn Curve.seam(self, slack: F64) -> Seam { Seam { end: @end(), arrival: @point_at(@end()), slack } }

// Whether the closed curve's ends would part if knots[index] were removed. It's enough to pass the
// curve's head, if that has every span that the removal moves.
fn Seam.would_open(self, head: Curve, index: Size, reduced: [ControlPoint]) -> Bool {
  require head.degree < index < head.controls.size, reduced.size == head.degree + 1

  is_far_from_ends = head.start() < head.knots[index - reduced.size] and head.end() < @end
  if is_far_from_ends { return false }

  departure = head.position_after_removal(index, reduced, head.start())
  arrival = if head.end() == @end {
    head.position_after_removal(index, reduced, head.end())
  } else {
    @arrival
  }

  distance(departure, arrival) > @slack
}

// Returns the position at an end u that `remove_at` would leave. Copying the whole curve would be
// slow, so it tries the removal on just the control points that it and that end's span depend on.
fn Curve.position_after_removal(self, index: Size, reduced: [ControlPoint], u: F64) -> Point {
  require @degree < index < @controls.size, reduced.size == @degree + 1
  proved require u == @start() or u == @end()

  span = @span_after(u)
  (first_read, first_replaced) = (span - @degree, index - reduced.size)
  if span < first_replaced or index < first_read { return @point_at(u) }

  first = min(first_read, first_replaced)
  var nearby = @excerpt(first, max(span, index) + 1)
  nearby.remove_at(index - first, reduced)
  nearby.point_at(u)
}
