import math { tau }
import nurbs { Closest, Curve, Point, Side, point }
import random { Rng }
import ./expectations { digits, is_near }
import ./generators { grid_curve, grid_point, random_curve, random_parameter }
import ./model
import ./samples { bezier, plain, with_knots }

fn expect_place(found: Closest, position: Point, distance: F64, side: Side = :after) {
  expect is_near(found.position, position, digits)
  expect found.distance.is_near(distance, digits) and found.side == side
}

test "a cubic can be cut at a click" {
  curve = samples.cubic()
  found = curve.closest_point(point(104, 4))
  expect_place(found, point(103.508866131, 2.164285180), 1.900279289)
  expect found.parameter.is_near(0.462592418, digits)

  (left, right) = curve.split(found.parameter)
  expect (left.length() + right.length()).is_near(curve.length(), 1e-12)
}

test "an ellipse has its known length and closest points" {
  circle = nurbs.circle(point(0, 0), 1)
  points = circle.points().map(p => point(5 * p.x, 3 * p.y))
  ellipse = Curve.new(2, points, circle.weights(), circle.knots)
  expect ellipse.length().is_near(25.5269989, digits)
  expect_place(ellipse.closest_point(point(0, 0)), point(0, 3), 3)
  expect_place(ellipse.closest_point(point(1.6, 0)), point(2.5, 2.5980762), 2.7495454)
}

test "the point may be off the curve's plane, or very far away" {
  circle = samples.circle()
  expect_place(circle.closest_point(point(6, 8, 12)), point(3, 4), 13)
  far = circle.closest_point(point(-3, -4) * each(1e8, 1e20, 1e300))
  expect is_near(far.position, point(-3, -4))
}

test "an end, a corner or a cusp can be the closest" {
  found = samples.unclamped().closest_point(point(0, 8))
  expect_place(found, point(6, 0), 10)
  expect found.parameter == 3.0
  expect samples.unclamped().closest_point(point(20, 1)).parameter == 4.0
  expect samples.elbow().closest_point(point(4, -1)).parameter == 1.0
  expect_place(samples.cusp().closest_point(point(0.5, 2)), point(0.5, 0.75), 1.25)
}

test "of separate places that tie, the lowest is given" {
  found = samples.parabola().closest_point(point(0, 2.5))
  expect_place(found, point(-1.414213562, 2), 1.5)
  expect found.parameter.is_near(0.146446609, digits)

  seam = samples.circle().closest_point(point(7, 0))
  expect seam.parameter == 0.0 and seam.distance == 2.0
  expect samples.doubling_back().closest_point(point(1.5, 1)).parameter < 0.6
}

test "a click on a crossing far along a path gives the earlier pass" {
  corners =
    List.filled_by(601, i => point(F64(i - 600), 0)) + [point(10, 0), point(3, 5), point(3, -5)]
  path = nurbs.join(List.filled_by(603, i => bezier(corners[i..i + 2])), 0)
  expect path.closest_point(point(3, 0)).parameter == 600.3
  expect path.closest_point(point(3, 0.00001)).parameter.is_near(602.499999, digits)
  expect path.closest_point(point(3, 1e-11)).parameter.is_near(602.5, digits)
}

test "a click on a retraced line gives the way out, on a far domain" {
  points = [point(0, 0), point(10, 0), point(0, 0)]
  line = plain(1, points, [1000, 1000, 1001, 1003, 1003])
  x = F64(each(1..=9))
  expect line.closest_point(point(x, 0)).parameter.is_near(1000 + x / 10, digits)
}

test "a tie holds through the rounding of a moved and refined curve" (seed: u64) {
  var rng = random.new(seed)
  (scale, shift) =
    (0.1 + rng.float(), point(rng.float(), rng.float()) * [1.0, 1e3, 1e9][rng.below(3)])
  curve = samples.moved(samples.parabola(), scale, shift).refine([rng.float(), rng.float()])
  expect curve.closest_point(point(0, 2.5) * scale + shift).parameter < 0.5
}

test "a place just before a closed curve's end gives the start, more so far from the origin" {
  (offset, tied, separate) = each((0.0, 9e-7, 1.1e-6), (4e6, 2.5e-4, 3e-4))
  center = point(offset, offset)
  circle = nurbs.circle(center, 50)
  found = [tied, separate].map(short => {
    circle.closest_point(center + point((short / 50).cos(), -(short / 50).sin()) * 51).parameter
  })

  expect found[0] == 0.0 and 0.99 < found[1] < 1.0
}

test "a circle's center gives its start" {
  found = samples.circle().closest_point(point(0, 0))
  expect found.parameter == 0.0 and found.distance == 5.0
}

test "any point on an arc's axis gives its start, however the arc is described" (seed: u64) {
  expect_axis_gives_start(seed)
}

test "an arc far from the origin has room for its own rounding" {
  expect_axis_gives_start(383150964872144216)
}

test "a short arc far from the origin gives its start, though it lies across the axes" {
  expect_axis_gives_start(14343827088968852826)
}

fn expect_axis_gives_start(seed: u64) {
  var rng = random.new(seed)
  center = point(rng.float(), rng.float(), rng.float()) * [0.0, 1.0, 1e3, 1e9][rng.below(4)]
  plane = nurbs.Plane { x_axis: point(1, rng.float(), 0), y_axis: point(0, 1, rng.float()) }
  (radius, sweep) = (0.5 + rng.float(), [tau, -tau, 0.1 + 6 * rng.float()][rng.below(3)])
  var arc = nurbs.arc(center, radius, tau * rng.float(), sweep, plane).raise_degree(rng.below(4))
  arc = arc.refine(List.filled_by([0, 3, 100][rng.below(3)], _ => rng.float()))
  height = [0.0, 0.0, 3.0][rng.below(3)]
  expect arc.closest_point(center + plane.x_axis.cross(plane.y_axis) * height).parameter == 0.0
}

test "an arc in the middle of a path gives its first knot" {
  corner = nurbs.arc(point(0.3, 0.1), 0.1, -tau / 4, tau / 4)
  before = bezier([point(0, 0), point(0.3, 0)])
  path = nurbs.join([before, corner, bezier([point(0.4, 0.1), point(0.4, 1)])], 1e-9)
  expect path.closest_point(point(0.3, 0.1)).parameter == 1.0
}

test "a point just off a circle's center is closest to that side" {
  found = samples.circle().closest_point(point(-3, 4) * 1e-11)
  expect is_near(found.position, point(-3, 4), 1e-3)
}

test "short spans that are level around the closest place don't blur it" {
  points = List.filled_by(101, i => point(1 + F64(i) * 1e-8, 0))
  line = plain(1, [point(0, 0)] + points, [0.0] + List.filled_by(102, k => F64(k)) + [101.0])
  expect line.closest_point(point(1 + 50.5e-8, 1)).position.x.is_near(1 + 50.5e-8, 1e-14)
}

test "a place that's closer by more than rounding wins" {
  found = samples.parabola().closest_point(point(0.000001, 2.5))
  expect_place(found, point(1.414213687, 2.000000354), 1.499999057)
  expect found.parameter.is_near(0.853553422, digits)
  expect samples.parabola().closest_point(point(1e-13, 2.5)).parameter > 0.5
}

test "a knot doesn't tie with a closer place just beside it" {
  expect samples.elbow().closest_point(point(2.999997, -1)).parameter.is_near(0.999999, 1e-15)

  line = plain(1, [0.0, 1.0, 1.0, 2.0].map(x => point(x, 0)), [0, 0, 1, 2, 3, 3])
  x = each(2e-9, 1 - 2e-9, 1 + 2e-9, 2 - 2e-9)
  expect line.closest_point(point(x, each(1.0, 1000.0))).position.x.is_near(x, 1e-11)
}

test "a place within a tenth of the slack of a knot is the lowest such knot" {
  curve = samples.elbow()
  expect curve.closest_point(point(3 - each(1e-10, 4.9e-10), -1)).parameter == 1.0
  expect curve.closest_point(point(4, 4.9e-10)).parameter == 1.0
  expect curve.closest_point(point(4.9e-10, 1)).parameter == 0.0
  expect curve.closest_point(point(4, 4 - 4.9e-10)).parameter == 3.0
  expect curve.closest_point(point(3 - 5.1e-10, -1)).parameter < 1.0
  expect curve.closest_point(point(4, 5.1e-10)).parameter > 2.0
}

test "the way to a knot is measured along the curve" {
  // It goes 3e-11 back and forth between the knots, so only three spans fit in the 1e-10.
  points = [0.0, 0.5, 0.5 + 3e-11, 0.5, 0.5 + 3e-11, 0.5].map(x => point(x, 0)) + [point(0, 1)]
  curve = plain(1, points, [0, 0, 1, 2, 3, 4, 5, 6, 6])
  along = point(-1, 2) / F64(5).sqrt()
  expect curve.closest_point(point(0.5, 0) + along * 5e-12).parameter == 2.0
}

test "a knot doesn't pull across a jump" {
  points = [0.0, 1.0, 1.0, 5.0, 6.0].map(x => point(x, 0))
  curve = plain(1, points, [0, 0, 1, 2, 2, 3, 3])
  leaving = curve.closest_point(point(5 + 1e-10, 1))
  expect leaving.parameter == 2.0 and leaving.side == :after

  arriving = samples.dashes().closest_point(point(1 - 1e-10, 1))
  expect arriving.parameter == 1.0 and arriving.side == :before
}

test "a click beside a knot cuts exactly there" (seed: u64) {
  var rng = random.new(seed)
  knot = 0.01 + 0.98 * rng.float()
  curve = samples.cubic().insert_knot(knot)
  local = curve.derivatives(knot, 1)
  click = local[0] + point(-local[1].y, local[1].x) * (0.02 * rng.float() - 0.01)
  expect curve.closest_point(click).parameter == knot
}

test "both sides of a jump count, and the arriving one wins a tie" {
  x = each(2.0, 3.0)
  expect samples.dashes().closest_point(point(x, 0))
    == Closest { parameter: 1, side: :before, position: point(1, 0), distance: x - 1 }

  leaving = Closest { parameter: 1, side: :after, position: point(5, 0), distance: 1 }
  expect samples.dashes().closest_point(point(4, 0)) == leaving
  expect samples.dots().closest_point(point(4, 0)) == leaving
}

test "the side is the arriving one only where the curve really jumps" {
  points = [point(0, 0), point(1, 0), point(1, 0), point(1, 1)]
  found = plain(1, points, [0, 0, 1, 1, 2, 2]).closest_point(point(2, -1))
  expect found.parameter == 1.0 and found.side == :after
  expect samples.dashes().closest_point(point(7, 0)).side == :after
}

test "the closest place is found however far apart the weights are" {
  expect_place(samples.peak(1e6).closest_point(point(1, 2)), point(1, 0.999999), 1.000001)
  found = samples.peak(each(1e20, 1e200)).closest_point(point(0, 1))
  expect_place(found, point(0.5, 0.5), F64(0.5).sqrt())
  expect_place(
    samples.lopsided(1, each(1e9, 1e300)).closest_point(point(5.5, -1)),
    point(1.5, 2),
    5,
  )
}

test "coarse floats give the closest point that they can, or the lower of two" {
  found = samples.coarse().closest_point(point(3.3, 0))
  expect_place(found, point(3, 0), 0.3)
  expect found.parameter == 1e15 + 0.375
  expect samples.coarse().closest_point(point(3.5, 1)).parameter == 1e15 + 0.375
  expect samples.coarse().closest_point(point(3.6, 1)).parameter == 1e15 + 0.5
}

test "a place that no float reaches loses to one that a float does" {
  points = [point(0, 0), point(8, 0), point(3.5, 0.25)]
  curve = plain(1, points, [0.0, 0.0, 1.0, 2.0, 2.0].map(knot => knot + 1e15))
  expect_place(curve.closest_point(point(3.5, 0)), point(3.5, 0.25), 0.25)
}

test "a point that isn't finite is refused, and so is a distance that isn't" {
  bad = each(F64.nan(), F64.infinity(), -F64.infinity())
  expect samples.cubic().closest_point(each(point(bad, 0), point(0, 0, bad))) fails :bad_point
  expect samples.vast().closest_point(point(5e307, 1e308)).parameter.is_near(0.75, 1e-15)
  expect samples.vast().closest_point(point(0, 1.5e308, 1.5e308)) fails :out_of_range
}

// A point that's anywhere around the curve, or on it, or just off it.
fn random_target(edit rng: Rng, curve: Curve) -> Point {
  offset = point(rng.float(), rng.float(), rng.float()) * 2 - 1
  on_curve = curve.position(random_parameter(edit rng, curve))
  on_curve + offset * [0.0, 1e-8, 0.1, 10.0, 10.0, 1e3][rng.below(6)]
}

test "no point of the textbook's curve is closer" (seed: u64) { expect_closest(seed) }

// On these, rounding looked like a valley at the very end of a stretch, however often it was cut.
test "a search isn't held up by a valley that's only rounding" {
  expect_closest(each(4969478627674806278, 6527228434079839117))
}

fn expect_closest(seed: u64) {
  var rng = random.new(seed)
  curve = random_curve(edit rng)
  target = random_target(edit rng, curve)
  found = curve.closest_point(target)
  expect found.position == curve.derivatives(found.parameter, 0, found.side)[0]
  expect found.distance.is_near((found.position - target).length(), 1e-12)
  expect found.distance <= model.least_distance(curve, target) + model.slack(curve) + 1e-12
}

test "inside a span, the line from the point meets the curve at a right angle" (seed: u64) {
  var rng = random.new(seed)
  curve = random_curve(edit rng)
  target = random_target(edit rng, curve)
  found = curve.closest_point(target)
  if curve.knots.has(found.parameter) { return }

  // From one float to the next, the curve moves and its tangent turns.
  local = curve.derivatives(found.parameter, 2)
  (speed, step) = (local[1].length(), F64.epsilon() * found.parameter.abs())
  per_float = step * (speed + found.distance * local[2].length() / speed)

  // Where it hardly moves, rounding a control point turns the tangent too.
  from_rounding = 1e-12 * (1 + found.distance + found.distance / speed)
  along = (found.position - target).dot(local[1]) / speed
  expect along.abs() <= per_float + from_rounding
}

test "on coarse floats, no parameter gives a closer point" (seed: u64) {
  var rng = random.new(seed)
  fine = random_curve(edit rng)
  curve = with_knots(fine, fine.knots.map(knot => 1e16 + 2 * (64 * knot).round()))
  target = random_target(edit rng, fine)
  found = curve.closest_point(target)
  var u = curve.start()
  while u <= curve.end() {
    for side in Side.all {
      distance = (curve.derivatives(u, 0, side)[0] - target).length()
      expect found.distance <= distance + model.slack(curve) + 1e-12
    }

    u += 2
  }
}

test "no earlier dip ties with the closest point, on curves that are full of ties" (seed: u64) {
  var rng = random.new(seed)
  curve = grid_curve(edit rng)
  target = (grid_point(edit rng) + grid_point(edit rng)) / 2
  found = curve.closest_point(target)
  expect found.distance <= model.least_distance(curve, target) + model.slack(curve) + 1e-14

  // A place is separate if the curve has been further off in between.
  for u in model.parameters(curve).filter(u => u < found.parameter) {
    if (model.position(curve, u) - target).length() > found.distance + 1e-6 {
      if u > curve.start() {
        expect model.least_distance(curve.trim(curve.start(), u), target) > found.distance + 1e-15
      }
    }
  }
}

// A curve of one span, which goes through `place` at the fraction t.
fn pass_through(edit rng: Rng, place: Point, t: F64, degree: Int) -> Curve {
  points = List.filled_by(degree + 1, _ => point(rng.float(), rng.float(), rng.float()) * 10)
  weights = points.map(_ => 0.5 + rng.float())
  curve = Curve.new(degree, points, weights, bezier(points).knots)
  samples.moved(curve, 1, place - model.position(curve, t))
}

test "a click gives the first pass that a float can hold, on any domain" (seed: u64) {
  var rng = random.new(seed)
  (degree, click) = (rng.between(1, 5), point(rng.float(), rng.float()) * [1.0, 4e6][rng.below(2)])
  fractions = List.filled_by(3, _ => if rng.chance(0.3) { 0.5 } else { 0.01 + 0.98 * rng.float() })
  passes = fractions.map(t => pass_through(edit rng, click, t, degree))
  (points, weights) = (passes.flat_map(c => c.points()), passes.flat_map(c => c.weights()))
  for power in 0..50 by 2 {
    start = F64(1).ldexp(power) * if rng.chance(0.5) { 1.0 } else { -1.0 }
    knots = List.filled_by(4 * (degree + 1), k => start + F64(k / (degree + 1)))
    path = Curve.new(degree, points, weights, knots)
    found = path.closest_point(click)
    for i, t in fractions {
      miss = (model.position(path, start + F64(i) + t) - click).length()
      expect found.distance <= miss + model.slack(path) + 4e-15 * click.length()
      if miss <= model.slack(path) / 10 { expect found.parameter < start + F64(i + 1) }
    }
  }
}

test "an earlier pass wins only while a float comes within a tenth of the slack of it" {
  // Floats reach whole values of x on the way out, and the click itself on the way back.
  (miss, is_held) = each((7.9e-10, true), (-7.9e-10, true), (8.1e-10, false), (-8.1e-10, false))
  points = [point(0, 0), point(8, 0), point(3 + miss, 0)]
  line = plain(1, points, [0.0, 0.0, 1.0, 2.0, 2.0].map(knot => knot + 1e15))
  expect line.closest_point(points[2]).parameter == 1e15 + if is_held { 0.375 } else { 2.0 }
}

test "a near miss before two passes doesn't hide the first of them" {
  // The start is closer than any float on the first pass, but isn't on the click.
  points = [point(3, 1e-10), point(0, 5), point(0, 0), point(10, 0), point(3, -5), point(3, 0)]

  // From 4e6, floats miss the first pass by 1.9e-9, and a tenth of the slack is 7e-10.
  (start, expected) = each((1e6, 2.3), (2e6, 2.3), (4e6, 5.0))
  knots = [0.0, 0.0, 1.0, 2.0, 3.0, 4.0, 5.0, 5.0].map(knot => start + knot)
  found = plain(1, points, knots).closest_point(point(3, 0))
  expect found.parameter.is_near(start + expected, digits)
}
