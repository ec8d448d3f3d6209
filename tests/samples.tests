// Curves with known lengths and closest points, which several files of tests share.
import nurbs { Curve, Point, point }
import random { Rng }
import ./model

// The known numbers are given to this much.
pub const digits = 5e-8

pub fn plain(degree: Int, points: [Point], knots: [F64]) -> Curve {
  Curve.new(degree, points, List.filled(points.size, 1.0), knots)
}

pub fn cubic() -> Curve {
  points = [point(100, 0), point(101, 2), point(103, 3), point(106, 1), point(110, 0)]
  plain(3, points, [0, 0, 0, 0, 0.3, 1, 1, 1, 1])
}

// It's 0.18 long, and so far from the origin that its slack is 1.45e-8.
pub fn survey_cubic() -> Curve {
  model.bezier([
    point(500000, 4000000),
    point(500000.05, 4000000.1),
    point(500000.1, 3999999.95),
    point(500000.15, 4000000),
  ])
}

pub fn circle() -> Curve { nurbs.circle(point(0, 0), 5) }
pub fn parabola() -> Curve { model.bezier([point(-2, 4), point(0, -4), point(2, 4)]) }

// It stands still at its corner, from 1 to 2.
pub fn elbow() -> Curve {
  plain(1, [point(0, 0), point(3, 0), point(3, 0), point(3, 4)], [0, 0, 1, 2, 3, 3])
}

pub fn dashes() -> Curve {
  plain(1, [point(0, 0), point(1, 0), point(5, 0), point(6, 0)], [0, 0, 1, 1, 2, 2])
}

pub fn dots() -> Curve { plain(0, [point(0, 0), point(5, 0)], [0, 1, 2]) }

pub fn cusp() -> Curve {
  model.bezier([point(0, 0), point(1, 1), point(0, 1), point(1, 0)])
}

pub fn doubling_back() -> Curve { model.bezier([point(0, 0), point(3, 0), point(1, 0)]) }

pub fn unclamped() -> Curve {
  plain(3, [point(0, 0), point(6, 0), point(12, 0), point(18, 0)], [0, 1, 2, 3, 4, 5, 6, 7])
}

pub fn peak(weight: F64) -> Curve {
  Curve.new(2, [point(0, 0), point(1, 1), point(2, 0)], [1, weight, 1], [0, 0, 0, 1, 1, 1])
}

pub fn lopsided(first: F64, last: F64) -> Curve {
  Curve.new(1, [point(0, 0), point(3, 4)], [first, last], [0, 0, 1, 1])
}

// Its parameters are 0.125 apart, so they reach only whole values of x.
pub fn coarse() -> Curve {
  plain(1, [point(0, 0), point(8, 0)], [1e15, 1e15, 1e15 + 1, 1e15 + 1])
}

pub fn vast() -> Curve { model.bezier([point(-1e308, 0), point(1e308, 0)]) }

pub fn moved(curve: Curve, scale: F64, shift: Point) -> Curve {
  Curve.new(curve.degree, curve.points().map(p => p * scale + shift), curve.weights(), curve.knots)
}

// Points from a small grid often repeat, line up or mirror each other, which makes for cusps,
// loops, stops and exact ties.
pub fn grid_point(edit rng: Rng) -> Point { point(F64(rng.below(3)), F64(rng.below(3))) }

pub fn grid_curve(edit rng: Rng) -> Curve {
  curve = model.random_curve(edit rng)
  points = curve.controls.map(_ => grid_point(edit rng))
  plain(curve.degree, points, curve.knots.map(knot => (64 * knot).round()))
}
