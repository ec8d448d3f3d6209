// Runs each operation on a large curve, checks its answer and prints how long it took. Any that
// took quadratic time would keep this from finishing. Its argument is the number of control points.
import math { tau }
import nurbs { Curve, Point, point }

fn timed<T: Owned, E>(name: Str, work: fn() -> T fails E) -> T fails E {
  start = Clock.monotonic()
  answer = work()
  Console.print("{name}: {Clock.monotonic() - start}")
  answer
}

// A cubic over the domain 0 to 1, with weights that vary.
fn wave(count: Int, degree: Int = 3) -> Curve {
  points = List.filled_by(count, i => point(F64(i) / F64(count), (F64(i) / 50).sin()))
  weights = List.filled_by(count, i => 2 + (F64(i) / 70).cos())
  spans = count - degree
  knots = List.filled_by(count + degree + 1, i => F64((i - degree).clamp(0, spans)) / F64(spans))
  Curve.new(degree, points, weights, knots)
}

fn check_shape(curve: Curve, expected: [Point], tolerance: F64) {
  for i, found in curve.sample(expected.size - 1) {
    moved = (found - expected[i]).length()
    if not (moved <= tolerance) { panic("sample {i} moved by {moved}") }
  }
}

fn many_points(count: Int) {
  curve = timed("check {count} points", () => wave(count))
  samples = timed("as many positions", () => curve.sample(count))
  _ = timed("as many second derivatives", () => {
    List.filled_by(count, i => curve.derivatives(F64(i) / F64(count), 2)[2])
  })

  added = List.filled_by(count, i => (F64(i) + 0.5) / F64(count))
  finer = timed("insert as many knots", () => curve.refine(added))
  check_shape(finer, samples, 1e-12)
  check_shape(timed("raise the degree", () => curve.raise_degree()), samples, 1e-12)

  back = timed("reverse", () => curve.reverse())
  check_shape(back, samples.reversed(), 1e-10)

  pieces = timed("cut into pieces", () => {
    List.filled_by(count, i => curve.trim(F64(i) / F64(count), F64(i + 1) / F64(count)))
  })

  check_shape(timed("join them", () => nurbs.join(pieces, 1e-12)), samples, 1e-12)

  near_pieces = timed("cut just beside each knot", () => {
    cuts = curve.knots[3..=count].map(knot => knot.nextafter(0.5))
    List.filled_by(cuts.size - 1, i => curve.trim(cuts[i], cuts[i + 1]))
  })

  if near_pieces.any(piece => piece.controls.size != 4) { panic("a piece has a sliver") }

  other = wave(count / 2, 2)
  (matched, _) = timed("match another curve", () => nurbs.make_compatible(curve, other))
  check_shape(matched, samples, 1e-12)

  stretched = curve.with_domain(0, 3)
  (_, lined_up) =
    timed("match knots that differ by rounding", () => { nurbs.make_compatible(curve, stretched) })

  if lined_up != curve { panic("matching changed the curve") }

  simple = timed("simplify", () => curve.simplify(1e-3))
  Console.print("  {simple.curve.controls.size} points are left, within {simple.error_bound}")
  check_shape(simple.curve, samples, simple.error_bound + 1e-12)
  if simple.curve.controls.size > count / 5 { panic("too few knots were removed") }
}

fn measure(count: Int) {
  curve = wave(count)
  whole = timed("length", () => curve.length())
  cuts = timed("as many equal parts", () => curve.equal_parts(count))
  for i in 0..count by 97 {
    part = curve.length_between(cuts[i], cuts[i + 1])
    if not part.is_near(whole / F64(count), 1e-9) { panic("part {i} is {part} long") }
  }

  if curve.parameter_at_length(whole / F64(count)) != cuts[1] { panic("the first cut differs") }

  click = curve.position(0.7654321)
  found = timed("closest point", () => curve.closest_point(click))
  if not found.parameter.is_near(0.7654321, 1e-12) { panic("the click is at {found.parameter}") }

  small = wave(100)
  _ = timed("1,000 closest points on 100 control points", () => {
    List.filled_by(1000, i => small.closest_point(point(F64(i) / 1000, 0.5)))
  })
}

// Every span ties, through the rounding that so many insertions add up to.
fn refined_circle(count: Int) {
  knots = List.filled_by(count, i => (F64(i) + 0.5) / F64(count))
  circle = nurbs.circle(point(0, 0), 5).raise_degree().refine(knots)
  found = timed("closest to a circle's center", () => circle.closest_point(point(0, 0)))
  if found.parameter != 0.0 { panic("the center gave {found.parameter}") }
  if circle.equal_parts(4) != [0, 0.25, 0.5, 0.75, 1] { panic("the quarters aren't exact") }
}

// An unclamped cubic around a circle, whose ends meet.
fn closed_outline(count: Int) {
  points = List.filled_by(count + 3, i => {
    angle = tau * F64(i % count) / F64(count)
    point(angle.cos(), angle.sin())
  })

  knots = List.filled_by(count + 7, k => F64(k))
  outline = Curve.new(3, points, List.filled(points.size, 1.0), knots)
  simple = timed("simplify a closed outline", () => outline.simplify(1e-3)).curve
  gap = (simple.position(simple.start()) - simple.position(simple.end())).length()
  if gap > 2.1e-9 { panic("the outline opened by {gap}") }
  if simple.controls.size > 1000 { panic("the outline kept {simple.controls.size} points") }
}

// Its slack is 1.45e-8, or about 30 times the spacing of floats there.
fn survey_cubic(spans: Int) {
  offsets = [point(0, 0), point(0.05, 0.1), point(0.1, -0.05), point(0.15, 0)]
  points = offsets.map(offset => point(500000, 4000000) + offset)
  curve = Curve.new(3, points, [1, 1, 1, 1], [0, 0, 0, 0, 1, 1, 1, 1])
  knots = List.filled_by(spans - 1, i => F64(i + 1) / F64(spans))
  finer = timed("refine one span into {spans}", () => curve.refine(knots))
  check_shape(finer, curve.sample(spans + 1), 1.45e-8)
}

fn high_degree(degree: Int) {
  curve = wave(degree + 20, degree)
  samples = timed("100 positions at degree {degree}", () => curve.sample(99))
  check_shape(timed("raise that degree", () => curve.raise_degree()), samples, 1e-12)
  half = timed("measure at that degree", () => curve.parameter_at_length(curve.length() / 2))
  found = timed("closest point at that degree", () => curve.closest_point(curve.position(half)))
  if not found.parameter.is_near(half, 1e-12) { panic("the middle is at {found.parameter}") }

  simple = timed("simplify at that degree", () => curve.insert_knot(0.33).simplify(1e-9))
  check_shape(simple.curve, samples, simple.error_bound + 1e-12)
}

fn main() {
  count = match Env.args() {
    [] => 100_000
    [given] => given.to_int() else panic("the size has to be a number")
    else => panic("there's only one argument")
  }

  many_points(count)
  measure(count)
  refined_circle(count)
  closed_outline(count)
  survey_cubic(1_000_000)
  high_degree(200)
}
