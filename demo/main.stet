// Draws the edge of a bracket from two lines and an arc, measures it, tidies it up after an edit,
// and morphs it toward another outline.
import math { pi }
import nurbs { Curve, Point, point }

fn line(from: Point, to: Point) -> Curve { Curve.new(1, [from, to], [1, 1], [0, 0, 1, 1]) }

fn show(p: Point) -> Text { "({p.x.to_fixed(3)}, {p.y.to_fixed(3)})" }

fn describe(name: Str, curve: Curve) {
  Console.print("{name}: degree {curve.degree}, {curve.controls.size} control points")
}

fn curvature(curve: Curve, u: F64) -> F64 {
  found = curve.derivatives(u, 2)
  found[1].cross(found[2]).length() / found[1].length().powi(3)
}

fn main() {
  corner = nurbs.arc(point(30, 10), radius: 10, start_angle: -pi / 2, sweep: pi / 2)
  parts = [line(point(0, 0), point(30, 0)), corner, line(point(40, 10), point(40, 25))]
  edge = nurbs.join(parts, tolerance: 1e-9)
  describe("edge", edge)
  Console.print("middle of the corner: {show(edge.position(1.5))}")
  Console.print("radius there: {(1 / curvature(edge, 1.5)).to_fixed(3)}")

  refined = edge.refine([0.2, 0.7, 1.25, 1.5, 1.75, 2.5])
  describe("refined", refined)
  tidied = refined.simplify(tolerance: 1e-6)
  describe("tidied", tidied.curve)
  Console.print("it moved by at most {tidied.error_bound.to_fixed(14)}")

  // Compatible curves have control points that pair up, so one can be blended into the other.
  swoop_points = [point(0, 0), point(20, 0), point(20, 25), point(40, 25)]
  swoop = Curve.new(3, swoop_points, [1, 1, 1, 1], [0, 0, 0, 0, 1, 1, 1, 1])
  (a, b) = nurbs.make_compatible(edge, swoop)
  points =
    List.filled_by(a.controls.size, i => (a.controls[i].position + b.controls[i].position) / 2)
  weights = List.filled_by(a.controls.size, i => (a.controls[i].weight + b.controls[i].weight) / 2)
  halfway = Curve.new(a.degree, points, weights, a.knots)
  describe("halfway", halfway)
  Console.print(halfway.sample(3).map(show).join(" "))

  _ = Curve.new(1, swoop_points, [1, 1, 1, 1], [0, 0, 2, 1, 3, 3]) catch invalid {
    Console.print("refused: {invalid}")
    return
  }
}
