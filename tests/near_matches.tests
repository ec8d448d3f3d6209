// Matching curves whose knots differ by rounding.
import nurbs { Curve, make_compatible, point }
import random
import ./expectations { expect_within_limit }
import ./generators { random_miss, random_shifted_curve }
import ./model
import ./samples { bezier, clamped, with_knots, zigzag }

test "two cubics with ten even spans keep their own points" {
  tenths: List<F64> = [0.1, 0.2, 0.3, 0.4, 0.5, 0.6, 0.7, 0.8, 0.9]
  wider: List<F64> = [0.3, 0.6, 0.9, 1.2, 1.5, 1.8, 2.1, 2.4, 2.7]
  first = clamped(3, List.filled_by(13, i => point(F64(i), F64(i % 3))), tenths)
  second = clamped(3, List.filled_by(13, i => point(F64(i), F64(i % 2), 5)), wider, 3)
  (a, b) = make_compatible(first, second)
  expect a.controls.size == 13
  expect a == first and b.controls == second.controls and b.knots == first.knots
}

test "it's the second curve's knot that gives way, and only if it's near" {
  first = clamped(1, [point(100, 0), point(101, 1), point(103, 0)], [1.0 / 3])
  points = [point(100, 5), point(101, 7), point(103, 5)]
  second = clamped(1, points, [0.333333333333])
  expect make_compatible(first, second) == (first, clamped(1, points, [1.0 / 3]))
  expect make_compatible(second, first) == (second, clamped(1, first.points(), [0.333333333333]))

  (a, b) = make_compatible(first, clamped(1, points, [0.33333333]))
  expect a.controls.size == 4 and b.controls.size == 4
}

// A tenth of the limit is too little to change any shape by more than is allowed.
test "any match of knots that are near is like one of knots that are equal" (seed: u64) {
  var rng = random.new(seed)
  second = random_shifted_curve(edit rng)
  start = [0.0, -0.5, 100.0][rng.below(3)]
  moved = second.with_domain(start, start + 1 + 4 * rng.float())

  // The first curve has a degree of its own, and a knot near some of the second's.
  var first = bezier(List.filled_by(1 + rng.below(6), _ => point(rng.float(), rng.float())))
  first = first.with_domain(moved.start(), moved.end())
  var knots = copy moved.knots
  for knot in model.inner_knots(moved) {
    if rng.chance(0.3) { continue }
    value = random_miss(edit rng, moved, knot, 0.1)
    first = first.refine(List.filled(1 + rng.below(3), value))
    knots = knots.map(other => if other == knot { value } else { other })
  }

  (a, b) = make_compatible(first, second)
  expect model.inner_knots(b) == model.inner_knots(with_knots(moved, knots))
  expect (a, b) == make_compatible(first, with_knots(moved, knots))
}

test "even spans are matched without a new knot, however many and however rounded" {
  (spans, end) = (each(1..=100), each(3.0, 0.7, 22.0))
  points = List.filled_by(spans + 3, i => point(F64(i), F64(i % 2)))
  first = clamped(3, points, List.filled_by(spans - 1, k => F64(k + 1) * (end / F64(spans))), end)
  second = clamped(3, points, List.filled_by(spans - 1, k => F64(k + 1) / F64(spans)))
  expect make_compatible(first, second).0.controls.size == points.size
}

// The second curve's corners are its only points with a whole number as x.
fn corners_after_match(first: [F64], second: [F64]) -> List<F64> {
  (_, b) = make_compatible(zigzag(1, first), zigzag(1, second))
  model.inner_knots(b).filter(knot => b.position(knot).x == b.position(knot).x.round())
}

test "a knot takes the closest that's near, and the lower on a tie" {
  step = F64(1).ldexp(-44)
  expect corners_after_match([0.5 - 2 * step, 0.5 + step], [0.5]) == [0.5 + step]
  expect corners_after_match([0.5 - step, 0.5 + 2 * step], [0.5]) == [0.5 - step]
  expect corners_after_match([0.5 - step, 0.5 + step], [0.5]) == [0.5 - step]
  expect corners_after_match([0.5 - step, 0.5, 0.5 + step], [0.5]) == [0.5]
}

test "what's near goes by the second curve's spans, and never by an end of the domain" {
  (narrow, miss) = (0.5 + 1e-6, 0.5 - 1e-13)
  expect corners_after_match([miss, narrow], [0.5]) == [miss]
  expect corners_after_match([miss], [0.5, narrow]) == [0.5, narrow]
  expect corners_after_match([], [1e-13, 1 - 1e-13]) == [1e-13, 1 - 1e-13]
}

test "a knot stays if it would change the shape too much, and the others still give way" {
  first = samples.touchy([2.4e-10, 2.6e-10, -2.4e-10, -2.6e-10])
  (a, _) = make_compatible(first, samples.touchy([0, 0, 0, 0]))
  expect a.knots == (first.knots + [1001.5, 1003.5]).sorted()
}

test "knots that can't give way alone do so if together they keep the shape" {
  inner: List<F64> = [1000.5, 1001, 1009]
  points = [point(0, 0), point(0, 1), point(0, 1), point(1, 0), point(-1, 0), point(-1, 0)]
  (start, end) = (List.filled(3, 1000.0), List.filled(3, 1010.0))
  second = Curve.new(2, points, [1e-6, 1e-6, 1e-6, 1, 1, 1], start + inner + end)
  alone = with_knots(second, start + [inner[0] + 4e-10] + inner[1..] + end)
  expect make_compatible(alone, second).0.controls.size == 7
  together = with_knots(second, start + inner.map(knot => knot + 4e-10) + end)
  expect make_compatible(together, second) == (together, together)
}

test "moving to the domain and giving way share one limit on the shape" {
  // Floats are 1.2e-10 apart here. The move takes 0.5e-10 off the knot, and giving way 2.3e-10.
  first = samples.touchy([-2.3e-10]).with_domain(1e6, 1e6 + 1)
  expect make_compatible(first, samples.touchy([0])).0.controls.size == 4
  expect make_compatible(first, samples.touchy([0.5e-10])).0.controls.size == 5
}

test "however far its knots give way, the second curve keeps its shape" (seed: u64) {
  var rng = random.new(seed)
  second = random_shifted_curve(edit rng).clamp()
  var knots = copy second.knots
  for knot in model.inner_knots(second) {
    value = random_miss(edit rng, second, knot, 0.99)
    knots = knots.map(other => if other == knot { value } else { other })
  }

  first = with_knots(second, knots)
  (a, b) = make_compatible(first, second)
  stayed = b.knots.filter(knot => not first.knots.has(knot))
  expect a == first.refine(stayed)

  // Each knot either stayed or took the first curve's value, and then the rest were inserted.
  taken = List.filled_by(knots.size, i => if stayed.has(second.knots[i]) {
    second.knots[i]
  } else {
    knots[i]
  })

  lined_up = with_knots(second, taken)
  expect b == lined_up.refine(knots.filter(knot => not taken.has(knot)))
  expect_within_limit(lined_up, second)
}
