import nurbs { circle, make_compatible, point }
import random
import ./expectations { expect_same_shape }
import ./generators { random_curve }
import ./samples { bezier, zigzag }

test "a cubic and a circle get just the knots that either needs" {
  cubic = bezier([point(0, 0), point(1, 1), point(2, 0), point(3, 1)]).refine([0.1, 0.5])
  (a, b) = make_compatible(cubic, circle(point(0, 0), 1))
  inner: List<F64> = [0.1, 0.25, 0.25, 0.25, 0.5, 0.5, 0.5, 0.75, 0.75, 0.75]
  expect a.knots == List.filled(4, 0.0) + inner + List.filled(4, 1.0) and b.knots == a.knots
  expect a.degree == 3 and b.degree == 3
}

test "any two curves get the same degree and knots, and keep their shapes" (seed: u64) {
  var rng = random.new(seed)
  first = random_curve(edit rng)
  second = random_curve(edit rng)
  (a, b) = make_compatible(first, second)
  expect a.degree == b.degree and a.knots == b.knots
  expect_same_shape(a, first)
  expect_same_shape(b, second.with_domain(first.start(), first.end()))

  // There's nothing more to do the second time.
  expect make_compatible(a, b) == (a, b)
}

test "knots that differ by their last digit are merged only between the two curves" {
  (parabola, close) = (bezier([point(0, 0), point(1, 2), point(2, 0)]), 0.3.nextafter(1))
  (a, _) = make_compatible(parabola.insert_knot(0.3), parabola.insert_knot(close))
  expect a.knots == [0.0, 0.0, 0.0, 0.3, 1.0, 1.0, 1.0]

  (one, both) = (parabola.insert_knot(0.3), parabola.refine([0.3, close]))
  expect make_compatible(one, both).0.knots == [0.0, 0.0, 0.0, 0.3, close, 1.0, 1.0, 1.0]
  expect make_compatible(both, one).0.knots == [0.0, 0.0, 0.0, 0.3, close, 1.0, 1.0, 1.0]
}

test "0 and -0 are the same knot" {
  (a, b) = (zigzag(1, [0.0], start: -1), zigzag(1, [-0.0], start: -1))
  expect make_compatible(a, b) == (a, b)
}

test "one curve on two domains is matched as it is, and keeps its derivatives" {
  whole: List<F64> = [1, 2, 3, 4, 5, 6, 7, 8, 9]
  tenths = zigzag(1, whole.map(knot => knot / 10))
  (a, b) = make_compatible(tenths, zigzag(1, whole, end: 10))
  expect b.derivatives(0.3, 1)[1].x.is_near(10, 1e-12)
  expect a == tenths and b == tenths
}
