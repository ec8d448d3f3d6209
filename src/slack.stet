// A curve's slack is the error that's allowed on it. Moving its knots may change its shape by about
// that much, its closest points and lengths are right to within it, and it's closed if its ends are
// within it of each other.
//
// Whatever is called `slack` is this distance, in the curve's own units. Once it has been
// multiplied by a working scale, it's called `scaled_slack`.

part of nurbs

// The slack is this fraction of the curve's size, plus the rounding of its coordinates.
const slack_per_size = 1e-9

// A curve's size is never over this many times as far as it gets from its start.
const max_oversize = 8.0

// A curve's slack, and what was measured on the way to it.
type Sizing {
  anchor: Point,  // Distances are from here, which is where the whole curve starts.
  size: F64,
  heavy_radius: F64,  // Any control point that's further off than this is a light one.
  slack: F64,
}

fn Curve.slack(self) -> F64 { @clamp().sizing().slack }

fn Curve.sizing(self) -> Sizing {
  proved require @is_clamped()

  @sizing_from(@controls[0].position)
}

// A piece of a curve can be sized from the whole's start, and its slack is then no larger.
fn Curve.sizing_from(self, anchor: Point) -> Sizing {
  control_radius = furthest_control(@controls, anchor)
  size = @size(anchor, control_radius)
  heavy_radius = if size < control_radius {
    max(size, @heavy_radius(anchor, control_radius))
  } else {
    size
  }

  // A tiny curve far from the origin can't be held to less than two blends' own rounding.
  slack = slack_per_size * size + 2 * blend_error * capped(distance(anchor, point(0, 0)))
  Sizing { anchor, size, heavy_radius, slack }
}

// How far the control points get nearly always tells the size. But a light one can be any distance
// off and hardly draw the curve toward it, so that's checked against how far the curve itself gets.
fn Curve.size(self, anchor: Point, control_radius: F64) -> F64 {
  furthest = @furthest_from(anchor, found => max_oversize * found >= control_radius)
  min(control_radius, max_oversize * furthest)
}

// A small size doesn't show that the far control points are light, since heavy ones can cancel out.
// Their distances can't, so this finds how far the curve of those distances gets. No control
// point's share of a position, times its distance, can be more than that.
fn Curve.heavy_radius(self, anchor: Point, control_radius: F64) -> F64 {
  distances = @distances_from(anchor)
  furthest = distances.furthest_from(point(0, 0), found => max_shortfall * found >= control_radius)
  min(control_radius, max_shortfall * furthest)
}

// Returns the curve with each control point laid on the x axis, at its distance from the anchor.
fn Curve.distances_from(self, anchor: Point) -> Curve {
  controls = @controls.map(control => {
    control.moved_to(point(capped(distance(anchor, control.position)), 0))
  })

  Curve { degree: @degree, controls, knots: @knots }
}

// The most that a control point this far from the anchor can count for in any position, from 0
// to 1.
fn Sizing.largest_share(self, from_anchor: F64) -> F64 {
  if from_anchor <= @heavy_radius { 1.0 } else { @heavy_radius / from_anchor }
}

// Only a light control point can have a larger coordinate than this.
fn Sizing.largest_heavy_coordinate(self) -> F64 { @anchor.max_abs_component() + @heavy_radius }
