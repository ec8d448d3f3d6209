// Ways to write a curve down, and particular curves that several files of tests share.
import nurbs { Curve, Point, point }

// A curve whose weights are all 1.
pub fn plain(degree: Int, points: [Point], knots: [F64]) -> Curve {
  Curve.new(degree, points, List.filled(points.size, 1.0), knots)
}

pub fn clamped_knots(degree: Int, inner: [F64], start: F64 = 0.0, end: F64 = 1.0) -> List<F64> {
  List.filled(degree + 1, start) + inner + List.filled(degree + 1, end)
}

// A plain curve that's clamped on 0 to `end`.
pub fn clamped(degree: Int, points: [Point], inner: [F64], end: F64 = 1.0) -> Curve {
  plain(degree, points, clamped_knots(degree, inner, 0, end))
}

pub fn bezier(points: [Point]) -> Curve { clamped(points.size - 1, points, []) }

// A plain, clamped curve on the control points (0, 0), (1, 1), (2, 0), (3, 1) and so on.
pub fn zigzag(degree: Int, inner: [F64], start: F64 = 0.0, end: F64 = 1.0) -> Curve {
  points = List.filled_by(inner.size + degree + 1, i => point(F64(i), F64(i % 2)))
  plain(degree, points, clamped_knots(degree, inner, start, end))
}

pub fn with_knots(curve: Curve, knots: [F64]) -> Curve {
  Curve.new(curve.degree, curve.points(), curve.weights(), knots)
}

pub fn moved(curve: Curve, scale: F64, shift: Point) -> Curve {
  Curve.new(curve.degree, curve.points().map(p => p * scale + shift), curve.weights(), curve.knots)
}

// Its one inner knot is 0.3 past the start, and its tangent there is (6.9, 0.3).
pub fn cubic(start: F64 = 0.0) -> Curve {
  points = [point(100, 0), point(101, 2), point(103, 3), point(106, 1), point(110, 0)]
  plain(3, points, clamped_knots(3, [start + 0.3], start, start + 1))
}

// It's 0.18 long, and so far from the origin that its slack is 1.45e-8.
pub fn survey_cubic() -> Curve {
  bezier([
    point(500000, 4000000),
    point(500000.05, 4000000.1),
    point(500000.1, 3999999.95),
    point(500000.15, 4000000),
  ])
}

pub fn circle() -> Curve { nurbs.circle(point(0, 0), 5) }
pub fn parabola() -> Curve { bezier([point(-2, 4), point(0, -4), point(2, 4)]) }

// It stands still at its corner, from 1 to 2.
pub fn elbow() -> Curve {
  plain(1, [point(0, 0), point(3, 0), point(3, 0), point(3, 4)], [0, 0, 1, 2, 3, 3])
}

pub fn dashes() -> Curve {
  plain(1, [point(0, 0), point(1, 0), point(5, 0), point(6, 0)], [0, 0, 1, 1, 2, 2])
}

pub fn dots() -> Curve { plain(0, [point(0, 0), point(5, 0)], [0, 1, 2]) }

pub fn cusp() -> Curve { bezier([point(0, 0), point(1, 1), point(0, 1), point(1, 0)]) }

pub fn doubling_back() -> Curve { bezier([point(0, 0), point(3, 0), point(1, 0)]) }

pub fn unclamped() -> Curve {
  plain(3, [point(0, 0), point(6, 0), point(12, 0), point(18, 0)], [0, 1, 2, 3, 4, 5, 6, 7])
}

pub fn peak(weight: F64) -> Curve {
  Curve.new(2, [point(0, 0), point(1, 1), point(2, 0)], [1, weight, 1], [0, 0, 0, 1, 1, 1])
}

pub fn lopsided(first: F64, last: F64) -> Curve {
  Curve.new(1, [point(0, 0), point(3, 4)], [first, last], [0, 0, 1, 1])
}

// Its parameters are 0.125 apart, so they reach only whole values of x.
pub fn coarse() -> Curve {
  plain(1, [point(0, 0), point(8, 0)], [1e15, 1e15, 1e15 + 1, 1e15 + 1])
}

pub fn vast() -> Curve { bezier([point(-1e308, 0), point(1e308, 0)]) }

// A curve on the knots 0, 1, 2 and so on, whose points are all at the origin but for one. Changing
// a weight moves it only by way of that point, however many places away that is.
pub fn spike(degree: Int, weights: [F64], far: Int) -> Curve {
  points = List.filled_by(weights.size, i => if i == far { point(1, 2, 2) } else { point(0, 0) })
  Curve.new(degree, points, weights, List.filled_by(weights.size + degree + 1, k => F64(k)))
}

// A quadratic of size 1 that starts at 1000, with a knot at 1000.5 + miss for each of `misses`, the
// next 1 later, and so on. Moving one of those by d changes the shape by an estimated 4 * d, so it
// can move 2.5e-10, which is half of what's near.
pub fn touchy(misses: [F64]) -> Curve {
  var points: List<Point> = [point(0, 0)], weights: List<F64> = [1]
  var knots = List.filled(3, 1000.0)
  for i, miss in misses {
    points.extend([point(0, 1), point(1, 0), point(-1, 0)])
    weights.extend([1e-6, 1, 1])
    knots.extend([1000.5 + F64(i) + miss, 1001 + F64(i), 1001 + F64(i)])
  }

  Curve.new(2, points, weights, knots + [1000 + F64(misses.size)])
}
