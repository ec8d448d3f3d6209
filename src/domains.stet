// Moving a curve to another domain, which joining and matching two curves both need.

part of nurbs

// Rounding the moved knots may change the shape by about this fraction of the curve's size.
const max_distortion = 1e-9

// Returns the same shape, clamped, with its parameters shifted and scaled to run from start to end.
pub fn Curve.with_domain(self, start: F64, end: F64) -> Curve fails Problem {
  claim if @has_domain(start, end) { succeeds and result.has_inner_knots_of(self) }
  claim if succeeds {
    result.has_domain(start, end) and result.degree == @degree and result.is_clamped()
  }

  claim if succeeds { identical(result.controls, @clamp().controls) }

  if not (start < end) { fail :empty_range }
  curve = @clamp()
  if start == @start() and end == @end() { return curve }

  if not (start.is_finite() and end.is_finite()) { fail :out_of_range }

  inner = curve.knots[@degree + 1..curve.controls.size]
  nearest = inner.map(knot => rescale(knot, @start(), @end(), start, end))
  moved = spread_out(nearest, inner, start, end)
  if not moved.all(knot => start < knot < end) { fail :knots_too_coarse }

  knots = List.filled(@degree + 1, start) + moved + List.filled(@degree + 1, end)
  if not curve.keeps_shape_with(knots, curve.leeway()) { fail :knots_too_coarse }
  Curve { degree: @degree, controls: curve.controls, knots }
}

// Knots affect the shape only through the ratios in which they divide each edge of the control
// polygon, so this looks at how far those points of division would slide. Their weights count too,
// as in a removal's bound, since a point that's beside a heavy one hardly slides at any ratio.
fn Curve.keeps_shape_with(self, knots: [F64], leeway: Leeway) -> Bool {
  require knots.size == @knots.size

  @keeps_shape_around(0, knots.size, knots, leeway)
}

// Looks at just the edges that knots[first..past] bear on.
fn Curve.keeps_shape_around(self, first: Size, past: Size, knots: [F64], leeway: Leeway) -> Bool {
  require knots.size == @knots.size

  for i in max(first - @degree, 1)..min(past, @controls.size) {
    if knots[i..=i + @degree] == @knots[i..=i + @degree] { continue }

    (a, b) = (@controls[i - 1], @controls[i])
    for k in i + 1..i + @degree {
      before = blend(a, b, @knots[i], @knots[i + @degree], @knots[k])
      after = blend(a, b, knots[i], knots[i + @degree], knots[k])
      if not @can_shift(i, before, after, leeway) { return false }
    }
  }

  true
}

// Whether the shape stays within its leeway if a point beside controls[i] changes this way.
fn Curve.can_shift(
  self,
  i: Size,
  before: ControlPoint,
  after: ControlPoint,
  leeway: Leeway,
) -> Bool {
  require i < @controls.size

  // A point that's far off moves the curve only in proportion to how little it draws it.
  from_anchor = capped(distance(leeway.anchor, before.position))
  pull = if from_anchor <= leeway.full_pull { 1.0 } else { leeway.full_pull / from_anchor }
  room = leeway.allowed - pull * distance(before.position, after.position)
  weight_change = pull * ((after.weight - before.weight).abs() / max(before.weight, after.weight))

  // A weight counts by its point's distance from the curve. Its neighbors give a slower bound on
  // that.
  weight_change * 2 * max(leeway.size, from_anchor) <= room
    or weight_change * capped(@furthest_neighbor(i)) <= room
}
