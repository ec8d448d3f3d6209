// Arithmetic on floats that many files share.

part of nurbs

// Unlike a vector's length, this doesn't overflow or vanish on the way. hypot is much slower than
// a square root, so it's kept for the distances that need it.
fn distance(a: Point, b: Point) -> F64 {
  spec x = (a.x - b.x).abs()
  spec y = (a.y - b.y).abs()
  spec z = (a.z - b.z).abs()
  spec sum = x * x + y * y + z * z

  claim if 1e-280 < sum < 1e280 { result == sum.sqrt() }

  gap = (a - b).abs()
  squared = gap.length_squared()
  if 1e-280 < squared < 1e280 or a == b { return squared.sqrt() }
  gap.x.hypot(gap.y).hypot(gap.z)
}

// The distance between two finite points can overflow, and any fraction of that would be infinite.
fn capped(length: F64) -> F64 { min(length, F64.max_value()) }

// Returns 0 if there are none, and NaN if any of them is.
fn largest(bounds: [F64]) -> F64 {
  claim result.is_nan() or (result >= 0.0 and every bound in bounds { bound <= result })
  claim result == 0.0 or any bound in bounds { bound == result or bound.is_nan() }

  var found = 0.0
  for bound in bounds { found = max(found, bound) }

  found
}

// Returns x * top / bottom, without overflowing or vanishing on the way.
fn scale_by(x: F64, top: F64, bottom: F64) -> F64 {
  (x_digits, x_power) = x.frexp()
  (top_digits, top_power) = top.frexp()
  (bottom_digits, bottom_power) = bottom.frexp()
  (x_digits * top_digits / bottom_digits).ldexp(x_power + top_power - bottom_power)
}

// A mean of a and b lies between them, but rounding can take it just outside.
fn keep_between(mean: F64, a: F64, b: F64) -> F64 {
  claim if a <= b { a <= result <= b }
  claim if b <= a { b <= result <= a }

  if mean.is_nan() { panic("a mean of finite numbers is a number") }
  if a <= b { mean.clamp(a, b) } else { mean.clamp(b, a) }
}

// Returns the float that's nearest to u of those strictly between low and high, if there are any.
fn nearest_between(u: F64, low: F64, high: F64) -> F64? {
  inside = if u <= low { low.nextafter(high) } else if u >= high { high.nextafter(low) } else { u }
  if low < inside < high { inside } else { none }
}
