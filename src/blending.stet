// Blending two control points. De Boor's algorithm and degree raising are made of `blend`. Knot
// insertion makes each point from the last, so it uses the slower `blend_precisely`.
//
// Both work on positions and weights, and not on their products as textbooks do. So they can't
// overflow, a point that they don't move keeps every bit, and equal weights stay equal.

part of nurbs

// The weight that `blend` gives is off by less than this fraction of itself, and each coordinate by
// less than this fraction of the larger of the two that it came from. It covers 16 roundings, and
// there are at most 12 on the way to any of them.
const blend_error = 8 * F64.epsilon()

// Returns the control point for u on the way from a, at the parameter low, to b, at high.
fn blend(a: ControlPoint, b: ControlPoint, low: F64, high: F64, u: F64) -> ControlPoint {
  claim if u <= low { identical(result, a) } else if u >= high { identical(result, b) }
  claim if a == b { result == a }

  if u <= low { return a }
  if u >= high { return b }

  (part_a, part_b) = parts(a.weight, b.weight, low, high, u)
  mix(a, b, part_a, part_b)
}

// This is `blend` for points that carry their rounding. It steps from the nearer point, so its
// error is in proportion to that step.
fn blend_precisely(
  a: PreciseControl,
  b: PreciseControl,
  low: F64,
  high: F64,
  u: F64,
) -> PreciseControl {
  if u <= low { return a }
  if u >= high { return b }

  (share_a, share_b) = shares(low, high, u)
  (part_a, part_b) = parts(a.rounded.weight, b.rounded.weight, low, high, u)
  total = capped(part_a + part_b)
  gap = (b.rounded.position - a.rounded.position) + (b.rest - a.rest).xyz()
  (position, move) = if part_b <= part_a {
    (a.rounded.position, a.rest.xyz() + gap * (part_b / total))
  } else {
    (b.rounded.position, b.rest.xyz() - gap * (part_a / total))
  }

  (weight, gain) = if share_b <= share_a {
    (a.rounded.weight, a.rest.w + (part_b - a.rounded.weight * share_b))
  } else {
    (b.rounded.weight, b.rest.w + (part_a - b.rounded.weight * share_a))
  }

  (start, step) = (Vec4.of(position, weight), Vec4.of(move, gain))
  end = start + step

  // At the limits of a float, a step can overflow where a mean can't.
  if not (end.xyz().is_finite() and is_weight(end.w)) {
    return PreciseControl { rounded: mix(a.rounded, b.rounded, part_a, part_b), rest: Vec4.zero() }
  }

  control = ControlPoint { position: end.xyz(), weight: end.w }
  PreciseControl { rounded: control, rest: step - (end - start) }
}

// Returns each of two weights times its share.
fn parts(a: F64, b: F64, low: F64, high: F64, u: F64) -> (F64, F64) {
  (share_a, share_b) = shares(low, high, u)
  if share_a >= F64.smallest_normal() and share_b >= F64.smallest_normal() {
    return (a * share_a, b * share_b)
  }

  // A share that's too small for a float can still matter, if its point is heavy enough.
  (scale_by(a, high - u, high - low), scale_by(b, u - low, high - low))
}

// Returns 1 - t and t, where t is how far u is from low to high. Each is worked out by itself,
// since subtracting from 1 would lose the digits of a small share of a heavy point.
fn shares(low: F64, high: F64, u: F64) -> (F64, F64) {
  width = high - low
  if width.is_finite() { return ((high - u) / width, (u - low) / width) }

  half_width = high / 2 - low / 2
  ((high / 2 - u / 2) / half_width, (u / 2 - low / 2) / half_width)
}

// Returns a mean of two control points. Each part is a point's weight times its share, and the two
// shares add up to 1.
fn mix(a: ControlPoint, b: ControlPoint, part_a: F64, part_b: F64) -> ControlPoint {
  weight = keep_between(part_a + part_b, a.weight, b.weight)
  mean = a.position * (part_a / weight) + b.position * (part_b / weight)
  position = point(
    keep_between(mean.x, a.position.x, b.position.x),
    keep_between(mean.y, a.position.y, b.position.y),
    keep_between(mean.z, a.position.z, b.position.z),
  )

  ControlPoint { position, weight }
}
