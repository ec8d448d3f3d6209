import nurbs { Curve, point }
import random
import ./exact
import ./expectations { digits, is_near, rounding }
import ./generators { random_curve, random_shifted_curve }
import ./model
import ./samples { bezier, plain, with_knots, zigzag }

test "a reversed cubic runs the other way, and can be turned back" {
  cubic = samples.cubic()
  back = cubic.reverse()
  expect back.position(0) == point(110, 0) and back.knots[4].is_near(0.7, digits)

  found = back.closest_point(point(104, 4))
  expect is_near(found.position, point(103.508866131, 2.164285180), digits)
  expect found.parameter.is_near(0.537407582, digits)

  twice = back.reverse()
  expect twice.points() == cubic.points() and twice.weights() == cubic.weights()
  (a, b) = nurbs.make_compatible(twice, cubic)
  (c, d) = nurbs.make_compatible(cubic, twice)
  expect [a, b, c, d].all(curve => curve.controls.size == 5)
}

test "weights turn around with their points" {
  points = [point(1, 0), point(1, 1), point(0, 1)]
  back = Curve.new(2, points, [1, 1, 2], [0, 0, 0, 1, 1, 1]).reverse()
  expect back.weights() == [2.0, 1.0, 1.0]
  expect is_near(back.position(0.25), point(0.28, 0.96))

  found = back.derivatives(0.5, 2)
  expect is_near(found[0], point(0.6, 0.8)) and is_near(found[1], point(1.28, -0.96))
  expect is_near(found[2], point(-0.512, -2.816))
}

test "an unclamped curve's outer knots are mirrored too" {
  points = [point(0, 0), point(6, 0), point(6, 6), point(0, 6)]
  back = plain(2, points, [0, 1, 2, 3, 6, 8, 11]).reverse()
  expect back.knots == [-3.0, 0.0, 2.0, 5.0, 6.0, 7.0, 8.0]
  expect back.start() == 2.0 and is_near(back.position(2), point(2.4, 6))
  expect back.end() == 6.0 and is_near(back.position(6), point(3, 0))
}

test "the domain's ends are exact, though their sum isn't" {
  back = plain(1, [point(0, 0), point(3, 0), point(3, 4)], [0.1, 0.1, 0.25, 0.7, 0.7]).reverse()
  expect back.knots[..2] == [0.1, 0.1] and back.knots[3..] == [0.7, 0.7]
  expect back.knots[2].is_near(0.55, digits) and is_near(back.position(0.55), point(3, 0))
}

test "the two sides of a jump change places" {
  dashes = with_knots(samples.dashes(), [0, 0, 1, 1, 3, 3]).reverse()
  expect dashes.knots == [0.0, 0.0, 2.0, 2.0, 3.0, 3.0]
  expect dashes.derivatives(2, 0, :before)[0] == point(5, 0) and dashes.position(2) == point(1, 0)

  dots = with_knots(samples.dots(), [0, 1, 3]).reverse()
  expect dots.knots == [0.0, 2.0, 3.0]
  expect dots.position(1.5) == point(5, 0) and dots.position(2) == point(0, 0)
}

test "a piece that runs the wrong way joins only once it's reversed" {
  along = bezier([point(0, 0), point(3, 0)])
  down = bezier([point(3, 4), point(3, 0)])
  expect nurbs.join([along, down], 0) fails :gap(1, gap) and gap == 4.0

  corner = plain(1, [point(0, 0), point(3, 0), point(3, 4)], [0, 0, 1, 2, 2])
  expect nurbs.join([along, down.reverse()], 0) == corner
}

test "a reversed circle keeps its knots, and goes clockwise" {
  back = samples.circle().reverse()
  expect back.knots == samples.circle().knots
  expect is_near(back.position(0), point(5, 0)) and is_near(back.position(0.25), point(0, -5))
}

test "each knot is the float that's nearest to its mirror image" (seed: u64) {
  var rng = random.new(seed)
  curve = random_shifted_curve(edit rng)
  back = curve.reverse()
  expect back.degree == curve.degree and back.controls == curve.controls.reversed()
  for i, knot in curve.knots.reversed() {
    expect back.knots[i] == exact.mirrored(knot, curve.start(), curve.end())
  }
}

test "a start that's far too small to add still breaks a tie" {
  // Without it, the mirror image is halfway between 0.5 and the next float, or that and the next.
  step = F64.epsilon() / 2
  (start, knot) = each((1e-300, 0.5 - step / 2), (-1e-300, 0.5 - 3 * step / 2))
  expect with_knots(samples.dots(), [start, knot, 1]).reverse().knots[1] == 0.5 + step
}

test "each span is the textbook's, run backward" (seed: u64) {
  var rng = random.new(seed)
  curve = random_curve(edit rng)
  back = curve.reverse()
  for span in curve.degree..curve.controls.size {
    if curve.knots[span] == curve.knots[span + 1] { continue }
    for t in [0.0, 0.1, 0.5, 1.0] {
      found = model.position_in_span(back, curve.knots.size - 2 - span, 1 - t)
      expect is_near(found, model.position_in_span(curve, span, t), 1e-11)
    }
  }
}

test "a knot that would round onto an end stays inside, so the end point is kept" {
  degree = each(0..=3)
  sign = each(1.0, -1.0)
  knots = List.filled(degree + 1, 0.0) + [1e-20 * sign] + List.filled(degree + 1, sign)
  curve = plain(degree, List.filled_by(degree + 2, i => point(F64(i), 0)), knots.sorted())
  back = curve.reverse()
  expect back.knots[degree + 1] == sign.nextafter(0)
  expect back.position(back.start()) == curve.position(curve.end())
  expect back.position(back.end()) == curve.position(curve.start())
}

test "a curve that's all but clamped stays unclamped" {
  line = bezier([point(0, 0), point(1, 0)])
  expect with_knots(line, [-1e-20, 0, 1, 1]).reverse().knots[3] == 1.0.nextafter(2)
  expect with_knots(line, [-1, -1, 0, 1e-20]).reverse().knots[0] == (-1.0).nextafter(-2)
}

test "only a mirror image that's too large is refused, and not a sum on the way to it" {
  huge = F64.max_value()
  (half, most) = (huge / 2, huge.nextafter(0))
  dots = with_knots(samples.dots(), [half, most, huge])
  expect dots.reverse().knots == [half, half + (huge - most), huge]
  expect with_knots(dots, [-huge, -half, huge]).reverse().knots == [-huge, half, huge]

  line = bezier([point(0, 0), point(1, 0)])
  expect with_knots(line, [-1e308, 0, 1e308, 1e308]).reverse() fails :out_of_range
  expect with_knots(line, [-1e308, -1e308, 0, 1e308]).reverse() fails :out_of_range
}

test "knots that round to one float become its copies, if nothing is lost" {
  expect zigzag(each(2..=4), [0.1, 0.1.nextafter(1)]).reverse().knots.count(u => u == 0.9) == 2
}

test "knots that round to one float are kept apart, if they'd make a jump" {
  degree = each(0..=3)
  curve = zigzag(degree, List.filled(max(degree, 1), 0.1) + [0.1.nextafter(1)])
  back = curve.reverse()
  expect model.inner_knots(back) == [0.9, 0.9.nextafter(1)]
  expect back.length().is_near(curve.length(), 1e-9)
}

test "knots that round to one float are kept apart, if that saves the shape" {
  curve = zigzag(2, [1e-20, 2e-20])
  back = curve.reverse()
  expect model.inner_knots(back) == [1 - F64.epsilon(), 1 - F64.epsilon() / 2]
  expect back.length().is_near(curve.length(), 1e-9)
}

test "a piece with a sliver at each end keeps its exact end points" {
  piece = zigzag(3, [0.01, 0.6]).trim(0.01, 0.6).refine([0.01.nextafter(1), 0.6.nextafter(0)])
  expect nurbs.join([piece, piece.reverse(), piece], 0) succeeds
}

test "knots that are too crowded for the other end are refused" {
  expect zigzag(2, [1e-12, 3e-12]).reverse() fails :knots_too_coarse
  expect zigzag(2, [1e-6, 3e-6]).reverse() succeeds

  // A polyline's shape doesn't depend on its knots, and these are mirrored without rounding.
  expect zigzag(1, [1e-12, 3e-12]).reverse() succeeds
  expect zigzag(2, [F64.epsilon(), 3 * F64.epsilon()]).reverse() succeeds
}

// A quadratic of size 5 that starts halfway along an edge of 2, between two knots whose mirror
// images are exact but for this fraction of the first. Losing that moves its start by half as much.
fn with_outer_excess(fraction: F64) -> Curve {
  width = 1.0.ldexp(-30)
  points = [point(0, 0), point(2, 0), point(3, 0), point(6, 0)]
  plain(2, points, [-1, -width * (1 + fraction), 0, width, 1, 1, 1])
}

test "an unclamped curve's end may move by a billionth of its size, and no more" {
  expect with_outer_excess(9.9e-9).reverse() succeeds
  expect with_outer_excess(10.1e-9).reverse() fails :knots_too_coarse
}

test "a far point that has no influence doesn't widen that limit" {
  curve = with_outer_excess(1e-7)
  stray = plain(2, curve.points() + [point(1e12, 0)], curve.knots + [1.0])
  expect stray.reverse() fails :knots_too_coarse
}

test "however its knots crowd, a reversed curve has kept its shape and its ends" (seed: u64) {
  var rng = random.new(seed)
  curve = random_curve(edit rng)
  middle = curve.knots[rng.between(curve.degree, curve.controls.size)]
  reach = 2 * rng.float()
  for power in 0..24 {
    squeezed = curve.knots.map(knot => {
      (knot - middle) * if (knot - middle).abs() < reach { F64(10).powi(-power) } else { 1.0 }
    })

    crowded = with_knots(curve, squeezed)
    back = crowded.reverse() catch :knots_too_coarse {
      expect power > 3 and curve.degree > 1
      continue
    }

    expect_same_backward(back, crowded)
  }
}

// The limit is on an estimate, so this allows a few times it. A span may have been merged away.
fn expect_same_backward(back: Curve, curve: Curve) {
  limit = 5 * model.slack(curve) + rounding
  expect is_near(back.position(back.start()), curve.position(curve.end()), limit)
  expect is_near(back.position(back.end()), curve.position(curve.start()), limit)
  for span in curve.degree..curve.controls.size {
    if curve.knots[span] == curve.knots[span + 1] { continue }

    mirrored = curve.knots.size - 2 - span
    for t in [0.0, 0.25, 0.5, 1.0] {
      found = if back.knots[mirrored] < back.knots[mirrored + 1] {
        model.position_in_span(back, mirrored, 1 - t)
      } else {
        model.position(back, back.knots[mirrored])
      }

      expect is_near(found, model.position_in_span(curve, span, t), limit)
    }
  }
}
