// Telling whether removing a knot would open a closed curve.

part of nurbs

// A closed curve arrives at this point at the parameter `end`, within slack of where it started.
type Seam { end: F64, arrival: Point, slack: F64 }

// Returns none if the curve's ends are further apart than slack.
fn Curve.seam(self, slack: F64) -> Seam? {
  departure = @evaluate(@span_after(@start()), @start()).position
  arrival = @evaluate(@span_after(@end()), @end()).position
  if distance(departure, arrival) > slack { return none }
  Seam { end: @end(), arrival, slack }
}

// Whether the closed curve's ends would part if knots[index] were removed. It's enough to pass the
// curve's head, if that has every span that the removal moves.
fn Seam.would_open(self, head: Curve, index: Size, reduced: [ControlPoint]) -> Bool {
  require head.degree < index < head.controls.size, reduced.size == head.degree + 1

  is_far_from_ends = head.start() < head.knots[index - reduced.size] and head.end() < @end
  if is_far_from_ends { return false }

  departure = head.position_without(index, reduced, head.start())
  arrival = if head.covers(@end) { head.position_without(index, reduced, @end) } else { @arrival }
  distance(departure, arrival) > @slack
}

// Returns the position at an end u that `remove_at` would leave, without copying the whole curve.
fn Curve.position_without(self, index: Size, reduced: [ControlPoint], u: F64) -> Point {
  require @degree < index < @controls.size, reduced.size == @degree + 1
  proved require @covers(u)

  span = @span_after(u)
  first = span - @degree - Int(span >= index)
  knots = List.filled_by(2 * reduced.size, k => @knots[first + k + Int(first + k >= index)])
  var controls = List.filled_by(reduced.size, k => {
    i = first + k
    if i >= index {
      @controls[i + 1]
    } else if i >= index - reduced.size {
      reduced[i - (index - reduced.size)]
    } else {
      @controls[i]
    }
  })

  de_boor(edit controls, knots, u, blend)
  controls[@degree].position
}
