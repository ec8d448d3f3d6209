// Questions about control points that many files ask.

part of nurbs

// A control point's position times its weight, with the weight as w.
type Homogeneous = Vec4<F64>

fn ControlPoint.moved_to(self, position: Point) -> ControlPoint {
  if not position.is_finite() { panic("scaled coordinates are far from overflowing") }
  ControlPoint { position, weight: @weight }
}

fn Curve.last_control(self) -> ControlPoint { @controls[@controls.size - 1] }

spec fn Curve.has_ends_of(self, original: Curve) -> Bool {
  @controls[0] == original.controls[0] and @last_control() == original.last_control()
}

fn largest_coordinate(controls: [ControlPoint]) -> F64 {
  var largest = 0.0
  for control in controls { largest = max(largest, control.position.max_abs_component()) }
  largest
}

// How far the furthest of these is from the anchor, or the largest float if that's less.
fn furthest_control(controls: [ControlPoint], anchor: Point) -> F64 {
  var furthest = 0.0
  for control in controls {
    furthest = max(furthest, capped(distance(anchor, control.position)))
  }

  furthest
}

// How far controls[i] is from the furthest control point that it shares a span with.
fn Curve.furthest_neighbor(self, i: Size) -> F64 {
  require i < @controls.size

  var furthest = 0.0
  for neighbor in @controls[max(i - @degree, 0)..min(i + @degree + 1, @controls.size)] {
    furthest = max(furthest, distance(@controls[i].position, neighbor.position))
  }

  furthest
}

// Returns the part of the curve that depends only on controls[first..past], as they are.
fn Curve.excerpt(self, first: Size, past: Size) -> Curve {
  require first + @degree < past <= @controls.size
  proved require @knots[first + @degree] < @knots[past]

  knots = @knots[first..past + @degree + 1]
  Curve { degree: @degree, controls: @controls[first..past], knots }
}
