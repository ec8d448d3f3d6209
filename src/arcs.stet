// Circles and circular arcs, as quadratic curves with a piece for each quarter turn or less.

part of nurbs

// Angles are measured from x_axis, and grow toward y_axis. The axes may have any length, and
// needn't be at right angles.
pub data Plane { x_axis: Point = point(1, 0), y_axis: Point = point(0, 1) }

pub table BadArc | message: Str {
  bad_center     | "the center isn't finite"
  bad_radius     | "the radius isn't a positive, finite number"
  bad_start      | "the start angle isn't finite"
  bad_sweep      | "the sweep is 0, or isn't within a full turn"
  bad_plane      | "the axes don't span a plane"
  too_large      | "the arc's control points are too large to represent"
}

pub BadArc is Shown {
  fn text(self) -> Text { @message }
}

// A sweep this close to a full turn is one, since a file may hold tau to only ten digits.
const full_turn_margin = 1e-9

// Below this sine of the angle between two axes, rounding would choose their plane.
const min_axis_sine = 1e-12

// Returns a circle over the domain 0 to 1. It starts and ends at exactly the same point.
pub fn circle(center: Point, radius: F64, plane: Plane = Plane {}) -> Curve fails BadArc {
  arc(center, radius, 0, tau, plane)
}

// Returns an arc over the domain 0 to 1. Angles are in radians, and a negative sweep goes
// clockwise. The parameter isn't proportional to the angle.
pub fn arc(
  center: Point,
  radius: F64,
  start_angle: F64,
  sweep: F64,
  plane: Plane = Plane {},
) -> Curve fails BadArc {
  // The limit on the sweep is written out, so that a change to the constant doesn't change it too.
  spec has_circle = center.is_finite() and 0.0 < radius < F64.infinity()
  spec has_angles = start_angle.is_finite() and 0.0 < sweep.abs() <= tau + 1e-9

  claim (has_circle and has_angles) == (succeeds or fails :bad_plane or fails :too_large)
  claim if succeeds { result.degree == 2 and result.has_domain(0, 1) }

  if not center.is_finite() { fail :bad_center }
  if not (radius > 0.0 and radius.is_finite()) { fail :bad_radius }
  if not start_angle.is_finite() { fail :bad_start }
  if not (0.0 < sweep.abs() <= tau + full_turn_margin) { fail :bad_sweep }
  (x_axis, y_axis) = plane.unit_axes() else fail :bad_plane

  is_full = sweep.abs() >= tau - full_turn_margin
  quarters = if is_full { F64(4).copysign(sweep) } else { sweep / (pi / 2) }
  pieces = max(quarters.abs().ceil(), 1.0).to_int(1, 4) else panic("a turn has four quarters")
  start = direction(start_angle / (pi / 2))

  var corners: List<Vec2<F64>> = [start], weights: List<F64> = [1], knots: List<F64> = [0, 0, 0]
  var from = start
  for piece in 1..pieces + 1 {
    invariant corners.size == 2 * piece - 1 and knots.size == 2 * piece + 1 and knots[2] == 0.0
    invariant if piece > pieces { knots[corners.size] == 1.0 }

    done = F64(piece) / F64(pieces)
    to = start.rotate(direction(quarters * done))

    // The middle point is where the tangents meet. Its weight is the cosine of half the angle.
    cosine = from.dot(to)
    corners.extend([(from + to) / (1 + cosine), to])
    weights.extend([((1 + cosine) / 2).sqrt(), 1])
    knots.extend([done, done])
    from = to
  }

  knots.push(1)
  points = corners.map(corner => center + (x_axis * corner.x + y_axis * corner.y) * radius)
  if not points.all(p => p.is_finite()) { fail :too_large }
  Curve.new(2, points, weights, knots) catch _ { panic("an arc's weights and knots are valid") }
}

// Returns the cosine and sine of an angle that's given in quarter turns. They're exact for a whole
// number of those, which they wouldn't be in radians.
fn direction(quarters: F64) -> Vec2<F64> {
  whole = quarters.round()
  rest = (quarters - whole) * (pi / 2)
  (cosine, sine) = (rest.cos(), rest.sin())
  match whole.floor_mod(4).to_int() else panic("the angle is finite") {
    0 => vec2(cosine, sine)
    1 => vec2(-sine, cosine)
    2 => vec2(-cosine, -sine)
    else => vec2(sine, -cosine)
  }
}

// Returns axes for the same plane that have length 1 and are at right angles.
fn Plane.unit_axes(self) -> (Point, Point)? {
  x_axis = try unit(@x_axis)
  normal = x_axis.cross(try unit(@y_axis))
  if normal.length() < min_axis_sine { return none }
  (x_axis, try unit(normal.cross(x_axis)))
}

// Scaling first keeps the squared length from overflowing or vanishing.
fn unit(vector: Point) -> Point? {
  scaled = vector / vector.max_abs_component()
  if scaled.is_finite() { scaled / scaled.length() } else { none }
}
