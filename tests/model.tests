// What a description means, straight from the textbook's definition.
// It only reads a curve's description, and calls none of the package's algorithms.
import nurbs { Curve, Point, point }
import vectors { Vec4 }

// The Cox-de Boor recursion for basis function i, on the given span.
fn basis(knots: [F64], i: Int, degree: Int, span: Int, u: F64) -> F64 {
  if i > span or i + degree < span { return 0.0 }
  if degree == 0 { return 1.0 }

  var total = 0.0
  rise = knots[i + degree] - knots[i]
  if rise > 0.0 {
    total += (u - knots[i]) / rise * basis(knots, i, degree - 1, span, u)
  }

  fall = knots[i + degree + 1] - knots[i + 1]
  if fall > 0.0 {
    total += (knots[i + degree + 1] - u) / fall * basis(knots, i + 1, degree - 1, span, u)
  }

  total
}

// The textbook's recursion for a basis function's derivative.
fn basis_derivative(knots: [F64], i: Int, degree: Int, span: Int, u: F64, order: Int) -> F64 {
  if order == 0 { return basis(knots, i, degree, span, u) }
  if degree == 0 { return 0.0 }

  var total = 0.0
  for (j, sign) in [(i, 1.0), (i + 1, -1.0)] {
    width = knots[j + degree] - knots[j]
    if width > 0.0 {
      total += sign * basis_derivative(knots, j, degree - 1, span, u, order - 1) / width
    }
  }

  total * F64(degree)
}

// The last span that isn't empty and starts no later than u.
pub fn span_of(curve: Curve, u: F64) -> Int {
  for k in reverse curve.degree..curve.controls.size {
    if curve.knots[k] <= u and curve.knots[k] < curve.knots[k + 1] { return k }
  }

  panic("{u} is before the domain")
}

pub fn position(curve: Curve, u: F64) -> Point {
  span = span_of(curve, u)
  var sum = point(0, 0), total = 0.0
  for i, control in curve.controls {
    influence = basis(curve.knots, i, curve.degree, span, u) * control.weight
    sum += control.position * influence
    total += influence
  }

  sum / total
}

// The first three derivatives of A / w, each written out in full.
pub fn derivatives(curve: Curve, u: F64) -> [Point; 3] {
  span = span_of(curve, u)
  var a = [point(0, 0); 4], w = [0.0; 4]
  for k in 0..4 {
    for i, control in curve.controls {
      influence = basis_derivative(curve.knots, i, curve.degree, span, u, k) * control.weight
      a[k] += control.position * influence
      w[k] += influence
    }
  }

  c0 = a[0] / w[0]
  c1 = (a[1] - c0 * w[1]) / w[0]
  c2 = (a[2] - 2 * c1 * w[1] - c0 * w[2]) / w[0]
  c3 = (a[3] - 3 * c2 * w[1] - 3 * c1 * w[2] - c0 * w[3]) / w[0]
  [c1, c2, c3]
}

// The position and its derivatives on one span, from dividing the power series of A by that of w.
pub fn derivatives_on_span(curve: Curve, span: Int, u: F64, order: Int) -> List<Point> {
  var found = List<Point>(), quotient = List<Point>(), divisor = List<F64>(), factorial = 1.0
  for k in 0..=order {
    factorial *= F64(max(k, 1))
    var a = point(0, 0), w = 0.0
    for i, control in curve.controls {
      influence = basis_derivative(curve.knots, i, curve.degree, span, u, k) * control.weight
      a += control.position * (influence / factorial)
      w += influence / factorial
    }

    divisor.push(w)
    for j in 0..k { a -= quotient[j] * divisor[k - j] }
    quotient.push(a / divisor[0])
    found.push(quotient[k] * factorial)
  }

  found
}

// Each distinct knot of the domain, and three parameters inside each span.
pub fn parameters(curve: Curve) -> List<F64> {
  var found = List<F64>()
  for k in curve.degree..curve.controls.size {
    (low, high) = (curve.knots[k], curve.knots[k + 1])
    if low < high {
      for t in [0.0, 0.1, 0.5, 0.83] { found.push(low + (high - low) * t) }
    }
  }

  found + [curve.end()]
}

// The point that's the fraction t of the way through a span. Knots are taken relative to the span's
// start, so this works even if no float lies inside it.
pub fn position_in_span(curve: Curve, span: Int, t: F64) -> Point {
  knots = curve.knots.map(knot => knot - curve.knots[span])
  var sum = point(0, 0), total = 0.0
  for i, control in curve.controls {
    influence = basis(knots, i, curve.degree, span, t * knots[span + 1]) * control.weight
    sum += control.position * influence
    total += influence
  }

  sum / total
}

// The distinct knots that are strictly inside the domain.
pub fn inner_knots(curve: Curve) -> List<F64> {
  var found = curve.knots.filter(knot => curve.start() < knot < curve.end())
  found.dedup()
  found
}

// The most that a value may differ from this inner knot and still be near it.
pub fn near_limit(curve: Curve, knot: F64) -> F64 {
  var limit = 1e-12 * max(curve.start().abs(), curve.end().abs())
  for other in curve.knots {
    if other != knot { limit = min(limit, 1e-9 * (other - knot).abs()) }
  }

  limit
}

// The control points of the same curve with clamped knots. Boehm's formula inserts each end of the
// domain `degree` times, which leaves the points before and after these with no influence.
pub fn clamped_points(curve: Curve) -> List<Point> {
  degree = curve.degree
  (first, last) = (span_of(curve, curve.start()), span_of(curve, curve.end()))
  at_end = List.filled(degree, (last, curve.end()))
  at_start = List.filled_by(degree, k => (first + k, curve.start()))

  var knots = copy curve.knots
  var weighted = curve.controls.map(c => Vec4.of(c.position * c.weight, c.weight))
  for (span, u) in at_end + at_start {
    weighted = List.filled_by(weighted.size + 1, i => {
      if i <= span - degree { return weighted[i] }
      if i > span { return weighted[i - 1] }

      (low, high) = (knots[i], knots[i + degree])
      weighted[i - 1] * ((high - u) / (high - low)) + weighted[i] * ((u - low) / (high - low))
    })

    knots.insert(span + 1, u)
  }

  weighted[first..=last + degree].map(p => p.xyz() / p.w)
}

// A billionth of the largest size that the curve may be given, which is that of its clamped control
// points, or ten times how far it gets.
pub fn slack(curve: Curve) -> F64 {
  points = clamped_points(curve)
  size = points.map(p => (p - points[0]).length()).max() else panic("there's a point")
  var farthest = 0.0
  for t in crowded_fractions() {
    for span in spans(curve) {
      farthest = max(farthest, (position_in_span(curve, span, t) - points[0]).length())
    }

    if size <= 10 * farthest { break }
  }

  1e-9 * min(size, 10 * farthest)
}

// The spans that aren't empty.
pub fn spans(curve: Curve) -> List<Int> {
  all = List.filled_by(curve.controls.size - curve.degree, i => curve.degree + i)
  all.filter(k => curve.knots[k] < curve.knots[k + 1])
}

// Fractions of a span that crowd toward its ends, where heavy weights put most of the movement.
pub fn crowded_fractions() -> List<F64> {
  inner = List.filled_by(41, i => 1 / (1 + (F64(20 - i) * 0.83).exp()))
  [0.0] + inner + [1.0]
}

// The length from start to end, as the limit of inscribed polylines.
pub fn length(curve: Curve, start: F64, end: F64) -> F64 {
  var total = 0.0
  fractions = crowded_fractions()
  for span in curve.degree..curve.controls.size {
    (low, high) = (curve.knots[span], curve.knots[span + 1])
    if not (max(low, start) < min(high, end)) { continue }

    cuts = fractions.map(t => t.clamp((start - low) / (high - low), (end - low) / (high - low)))
    for i in 1..cuts.size {
      if cuts[i - 1] < cuts[i] { total += inscribed(curve, span, cuts[i - 1], cuts[i]) }
    }
  }

  total
}

// Extrapolates from polylines of 1, 2, 4 and 8 chords, and halves the range until that settles.
fn inscribed(curve: Curve, span: Int, from: F64, to: F64) -> F64 {
  points = List.filled_by(9, i => position_in_span(curve, span, from + (to - from) * F64(i) / 8))
  var lengths = [8, 4, 2, 1].map(step => {
    List.filled_by(8 / step, i => (points[(i + 1) * step] - points[i * step]).length()).sum()
  })

  for gain in [3.0, 15.0] {
    lengths = List.filled_by(lengths.size - 1, i => {
      lengths[i + 1] + (lengths[i + 1] - lengths[i]) / gain
    })
  }

  settled = max(1e-11, 1e-14 * points[0].length())
  if (lengths[1] - lengths[0]).abs() <= settled { return lengths[1] }
  middle = (from + to) / 2
  inscribed(curve, span, from, middle) + inscribed(curve, span, middle, to)
}

// The least distance from the target, by sampling each span and closing in on every dip.
pub fn least_distance(curve: Curve, target: Point) -> F64 {
  var least = F64.infinity()
  fractions = (crowded_fractions() + List.filled_by(15, i => F64(i + 1) / 16.1)).sorted()
  for span in curve.degree..curve.controls.size {
    if curve.knots[span] == curve.knots[span + 1] { continue }

    found = fractions.map(t => (position_in_span(curve, span, t) - target).length())
    for i, distance in found {
      (before, after) = (max(i - 1, 0), min(i + 1, found.size - 1))
      least = min(least, distance)
      if distance <= min(found[before], found[after]) and found[before] != found[after] {
        least = min(least, dip(curve, span, target, fractions[before], fractions[after]))
      }
    }
  }

  least
}

fn dip(curve: Curve, span: Int, target: Point, from: F64, to: F64) -> F64 {
  var low = from, high = to, least = F64.infinity()
  for _ in 0..50 {
    inner = [0.55 * low + 0.45 * high, 0.45 * low + 0.55 * high]
    found = inner.map(t => (position_in_span(curve, span, t) - target).length())
    if found[0] < found[1] { high = inner[1] } else { low = inner[0] }
    least = min(least, min(found[0], found[1]))
  }

  least
}
