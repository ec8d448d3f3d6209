// Curves made of the largest, smallest and closest numbers there are. An operation may refuse one,
// but it mustn't panic, and it mustn't give a point outside the box around the control points.
import nurbs { Curve, Point, point }
import random { Rng }
import ./exact
import ./generators { random_curve, random_miss }
import ./model
import ./samples { bezier, plain }

const sizes: List<F64> = [
  0,
  5e-324,
  1e-323,
  1e-308,
  1e-160,
  0.3,
  0.30000000000000004,
  1,
  1e16,
  1e160,
  1e308,
  F64.max_value(),
]

fn number(edit rng: Rng) -> F64 {
  sizes[rng.below(sizes.size)] * if rng.chance(0.5) { 1.0 } else { -1.0 }
}

fn extreme_curve(edit rng: Rng) -> Curve {
  degree = rng.below(4)
  count = degree + 1 + rng.below(5)
  points = List.filled_by(count, _ => point(number(edit rng), number(edit rng)))
  weights = List.filled_by(count, _ => max(number(edit rng).abs(), F64.smallest_normal()))
  loop {
    knots = List.filled_by(count + degree + 1, _ => number(edit rng)).sorted()
    if knots[degree] < knots[count] { return Curve.new(degree, points, weights, knots) }
  }
}

fn expect_inside(curve: Curve, corners: [Point]) {
  for p in curve.sample(4) {
    expect corners.any(corner => corner.x <= p.x) and corners.any(corner => corner.x >= p.x)
    expect corners.any(corner => corner.y <= p.y) and corners.any(corner => corner.y >= p.y)
  }
}

test "extreme numbers can be evaluated, refined, raised and split" (seed: u64) {
  var rng = random.new(seed)
  curve = extreme_curve(edit rng)
  u = number(edit rng).clamp(curve.start(), curve.end())
  expect_inside(curve, curve.points())
  expect_inside(curve.refine([u, u]), curve.points())
  expect_inside(curve.raise_degree(2), curve.points())
  if curve.start() < u < curve.end() { expect_inside(curve.split(u).1, curve.points()) }
  _ = curve.derivatives(u, 3) catch :out_of_range { return }
}

test "a position is right to rounding, however extreme the numbers" (seed: u64) {
  var rng = random.new(seed)
  curve = extreme_curve(edit rng)
  u = number(edit rng).clamp(curve.start(), curve.end().nextafter(curve.start()))
  answer = plain(0, [curve.position(u)], [curve.start(), curve.end()])
  size = curve.points().map(p => p.max_abs_component()).max() else panic("there's a point")
  expect exact.distance_at(answer, curve, u) <= 1e-14 * size + F64.smallest_normal()
}

test "a heavy point counts even when its share is too small for a float" {
  // At this parameter the second point's share is 1e-400, and it's 1e400 times as heavy.
  line = Curve.new(1, [point(0, 0), point(2, 0)], [1e-200, 1e200], [0, 0, 1e200, 1e200])
  expect line.position(1e-200).x.is_near(1, 1e-15)
  mirrored = Curve.new(1, line.points(), line.weights().reversed(), [-1e200, -1e200, 0, 0])
  expect mirrored.position(-1e-200).x.is_near(1, 1e-15)
}

test "extreme numbers can be simplified" (seed: u64) {
  var rng = random.new(seed)
  curve = extreme_curve(edit rng)
  tolerance = if rng.chance(0.5) { F64.infinity() } else { number(edit rng).abs() }
  expect curve.simplify(tolerance).error_bound <= tolerance
}

test "the bound on a removal holds exactly for extreme numbers" (seed: u64) {
  var rng = random.new(seed)
  curve = extreme_curve(edit rng)
  u = number(edit rng).clamp(curve.start(), curve.end())
  finer = curve.insert_knot(u)
  removal = finer.remove_knot(u, 1e300) catch :exceeds_tolerance(_) | :not_an_inner_knot(_) {
    return
  }

  expect exact.is_within(removal.curve, finer, u, removal.error_bound)
}

test "the bound on simplifying holds exactly for extreme numbers" (seed: u64) {
  var rng = random.new(seed)
  curve = extreme_curve(edit rng)
  simple = curve.simplify(number(edit rng).abs())
  if simple.curve == curve { return }
  u = number(edit rng).clamp(curve.start(), curve.end().nextafter(curve.start()))
  expect exact.is_within(simple.curve, curve, u, simple.error_bound)
}

test "extreme numbers are joined or refused" (seed: u64) {
  var rng = random.new(seed)
  (a, b) = (extreme_curve(edit rng), extreme_curve(edit rng))
  joined = nurbs.join([a, b], F64.infinity()) catch :out_of_range | :knots_too_coarse { return }
  expect_inside(joined, a.points() + b.points())
}

test "moved knots differ just where they did, however extreme the numbers" (seed: u64) {
  var rng = random.new(seed)
  (curve, other) = (extreme_curve(edit rng).clamp(), extreme_curve(edit rng))
  moved = curve.with_domain(other.start(), other.end()) catch :out_of_range | :knots_too_coarse {
    return
  }

  for i in 1..curve.knots.size {
    expect (moved.knots[i - 1] < moved.knots[i]) == (curve.knots[i - 1] < curve.knots[i])
  }
}

test "extreme numbers are matched or refused" (seed: u64) {
  var rng = random.new(seed)
  (a, b) = (extreme_curve(edit rng), extreme_curve(edit rng))
  (_, matched) = nurbs.make_compatible(a, b) catch :out_of_range | :knots_too_coarse { return }
  expect_inside(matched, b.points())
}

test "extreme numbers can be cut and matched beside their knots" (seed: u64) {
  var rng = random.new(seed)
  curve = extreme_curve(edit rng).clamp()
  for knot in model.inner_knots(curve) {
    u = random_miss(edit rng, curve, knot, 1.0)
    if not (curve.start() < u < curve.end()) { continue }

    (left, right) = curve.split(u)
    expect_inside(left, curve.points())
    expect_inside(right, curve.points())
    line = bezier([point(0, 0), point(1, 0)]).with_domain(curve.start(), curve.end())
    expect_inside(nurbs.make_compatible(line.insert_knot(u), curve).1, curve.points())
  }
}

test "an arc of extreme numbers is built or refused" (seed: u64) {
  var rng = random.new(seed)
  center = point(number(edit rng), number(edit rng))
  plane = nurbs.Plane { x_axis: point(number(edit rng), 1), y_axis: point(0, 1, number(edit rng)) }
  sweep = number(edit rng).clamp(-6, 6)
  curve = nurbs.arc(center, number(edit rng).abs(), number(edit rng), sweep, plane) catch _ {
    return
  }

  expect_inside(curve, curve.points())
}

// Unlike a vector's length, this takes numbers whose squares don't fit in a float.
fn distance(a: Point, b: Point) -> F64 { (a.x - b.x).hypot(a.y - b.y).hypot(a.z - b.z) }

// At least the slack, with the rounding of the coordinates. The model's arithmetic would overflow
// on these numbers, so this goes by the package's clamped control points alone.
fn loose_slack(curve: Curve) -> F64 {
  points = curve.clamp().points().map(p => p / 4)
  size = points.map(p => distance(p, points[0])).max() else panic("there's a point")
  largest = curve.points().map(p => p.max_abs_component()).max() else panic("there's a point")
  max(4e-9 * size, 4e-15 * largest + 1e-322)
}

// An extreme curve, or an ordinary shape whose weights are hundreds of digits apart.
fn hard_curve(edit rng: Rng) -> Curve {
  if rng.chance(0.5) { return extreme_curve(edit rng) }

  curve = random_curve(edit rng)
  spread = [20.0, 100.0, 700.0][rng.below(3)]
  weights = curve.controls.map(_ => (spread * (2 * rng.float() - 1)).exp())
  zero = curve.knots[rng.between(curve.degree, curve.controls.size)]
  Curve.new(curve.degree, curve.points(), weights, curve.knots.map(knot => knot - zero))
}

// A parameter that's any number of digits away from a knot.
fn hard_parameter(edit rng: Rng, curve: Curve) -> F64 {
  knot = curve.knots[rng.between(curve.degree, curve.controls.size)]
  step = if rng.chance(0.3) { number(edit rng) } else { (-700 * rng.float().powi(3)).exp() }
  (knot + if rng.chance(0.5) { step } else { -step }).clamp(curve.start(), curve.end())
}

test "a reversed curve keeps its domain and swaps its ends, however extreme the numbers" (
  seed: u64,
) {
  var rng = random.new(seed)
  curve = hard_curve(edit rng)
  (start, end) = (curve.start(), curve.end())
  for original in [curve, curve.clamp()] {
    back = original.reverse() catch e {
      is_too_large = original.knots.any(u => exact.mirrored(u, start, end) is none)
      has_no_room_outside = max(-start, end) == F64.max_value()
      expect e is :knots_too_coarse
        or (e is :out_of_range and (is_too_large or has_no_room_outside))
      continue
    }

    limit = if original == curve.clamp() { 0.0 } else { 2 * loose_slack(curve) }
    expect back.start() == start and back.end() == end
    expect back.controls == original.controls.reversed()
    expect distance(back.position(start), original.position(end)) <= limit
    expect distance(back.position(end), original.position(start)) <= limit
  }
}

test "no parameter is closer than the closest point, however extreme the numbers" (seed: u64) {
  var rng = random.new(seed)
  curve = hard_curve(edit rng)
  on_curve = curve.position(hard_parameter(edit rng, curve))
  anywhere = point(number(edit rng), number(edit rng), number(edit rng))
  target = if rng.chance(0.5) { on_curve } else { anywhere }
  found = curve.closest_point(target) catch :out_of_range {
    expect distance(on_curve, target) > 1.79e308
    return
  }

  limit = loose_slack(curve) + 1e-15 * found.distance
  for _ in 0..30 {
    expect found.distance - limit
      <= distance(curve.position(hard_parameter(edit rng, curve)), target)
  }
}

test "a length is between its chord and its polygon, however extreme the numbers" (seed: u64) {
  var rng = random.new(seed)
  curve = hard_curve(edit rng).clamp()
  points = curve.points()
  polygon = List.filled_by(points.size - 1, i => distance(points[i], points[i + 1])).sum()
  whole = curve.length() catch :out_of_range {
    expect polygon > 1.79e308
    return
  }

  limit = max(loose_slack(curve), 1e-9 * whole)
  expect whole - limit <= polygon

  u = hard_parameter(edit rng, curve)
  if u == curve.end() { return }
  end = curve.knots.first_where(knot => knot > u) else panic("the end is a knot")
  chord = distance(curve.position(u), curve.derivatives(end, 0, :before)[0])
  expect chord - limit <= curve.length_between(u, end)
}

test "refining and raising keep the length, however extreme the numbers" (seed: u64) {
  expect_length_kept(seed)
}

// A far point's share of this curve's start is so small that some ways to work it out lose it.
test "a position that's further out than the curve was measured to go doesn't overflow" {
  expect_length_kept(4406398448635925981)
}

fn expect_length_kept(seed: u64) {
  var rng = random.new(seed)
  curve = hard_curve(edit rng)
  finer = curve.refine(List.filled_by(3, _ => hard_parameter(edit rng, curve))).raise_degree()
  (whole, after) = (curve.length(), finer.length()) catch :out_of_range { return }
  expect after.is_near(whole, max(loose_slack(curve), 1e-9 * whole))
}

test "no float is nearer to a length than its parameter, however extreme the numbers" (seed: u64) {
  expect_nearest_parameter(seed)
}

test "a part of a length that's right at the largest float may be refused" {
  expect_nearest_parameter(7062)
}

// Rounding can take a part over the largest float, but only if the whole is in its last digits.
fn length_up_to(curve: Curve, u: F64, whole: F64) -> F64 {
  curve.length_between(curve.start(), u) catch :out_of_range {
    expect whole >= F64.max_value() * (1 - 2 * F64.epsilon())
    F64.max_value()
  }
}

fn expect_nearest_parameter(seed: u64) {
  var rng = random.new(seed)
  curve = hard_curve(edit rng)
  whole = curve.length() catch :out_of_range {
    expect curve.equal_parts(7).is_sorted()
    return
  }

  length = whole * rng.float()
  u = curve.parameter_at_length(length)
  miss = (length_up_to(curve, u, whole) - length).abs()
  for other in [
    u.nextafter(curve.start()),
    u.nextafter(curve.end()),
    hard_parameter(edit rng, curve),
  ] {
    other_miss = (length_up_to(curve, other, whole) - length).abs()
    expect miss - max(loose_slack(curve), 1e-9 * length) <= other_miss
  }
}
