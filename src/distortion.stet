// Estimating whether moving a curve's knots keeps its shape within its slack. Moving to another
// domain, reversing and letting a near knot give way all go by this.

part of nurbs

// Knots affect the shape only through the ratios in which they divide each edge of the control
// polygon, so this looks at how far those points of division would slide. Their weights count too,
// as in a removal's bound, since a point that's beside a heavy one hardly slides at any ratio.
fn Curve.keeps_shape_with(self, knots: [F64], sizing: Sizing) -> Bool {
  require knots.size == @knots.size

  @keeps_shape_around(0, knots.size, knots, sizing)
}

// Looks at just the edges that knots[first..past] bear on.
fn Curve.keeps_shape_around(self, first: Size, past: Size, knots: [F64], sizing: Sizing) -> Bool {
  require knots.size == @knots.size

  for i in max(first - @degree, 1)..min(past, @controls.size) {
    if knots[i..=i + @degree] == @knots[i..=i + @degree] { continue }

    (a, b) = (@controls[i - 1], @controls[i])
    for k in i + 1..i + @degree {
      before = blend(a, b, @knots[i], @knots[i + @degree], @knots[k])
      after = blend(a, b, knots[i], knots[i + @degree], knots[k])
      if not @can_shift(i, before, after, sizing) { return false }
    }
  }

  true
}

// Whether the shape stays within the slack if a point beside controls[i] changes this way.
fn Curve.can_shift(
  self,
  i: Size,
  before: ControlPoint,
  after: ControlPoint,
  sizing: Sizing,
) -> Bool {
  require i < @controls.size

  // A point that's far off moves the curve only in proportion to how little it draws it.
  from_anchor = capped(distance(sizing.anchor, before.position))
  share = sizing.largest_share(from_anchor)
  room = sizing.slack - share * distance(before.position, after.position)
  weight_change = share * ((after.weight - before.weight).abs() / max(before.weight, after.weight))

  // A weight counts by its point's distance from the curve. There are two bounds on that distance,
  // and the quicker is tried first.
  weight_change * 2 * max(sizing.size, from_anchor) <= room
    or weight_change * capped(@furthest_neighbor(i)) <= room
}
