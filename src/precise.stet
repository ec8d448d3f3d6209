// Values that are kept with what rounding left out of them, so that it doesn't add up over many
// steps.

part of nurbs

// A number with twice a float's digits.
type Precise { rounded: F64, rest: F64 = 0 }

// The same for a control point, with the weight's rest as w. It isn't four Precise numbers, since
// `blend_precisely` steps all four at once, and the rounded part has to be a valid control point.
type PreciseControl { rounded: ControlPoint, rest: Vec4<F64> }

// This is Knuth's two-sum, which loses nothing.
fn Precise.sum(a: F64, b: F64) -> Precise {
  rounded = a + b
  from_b = rounded - a
  Precise { rounded, rest: (a - (rounded - from_b)) + (b - from_b) }
}

fn Precise.plus(self, other: Precise) -> Precise {
  sum = Precise.sum(@rounded, other.rounded)
  Precise.sum(sum.rounded, sum.rest + (@rest + other.rest))
}

fn Precise.times(self, factor: F64) -> Precise {
  rounded = @rounded * factor
  Precise.sum(rounded, @rounded.mul_add(factor, -rounded) + @rest * factor)
}

fn Precise.over(self, divisor: Precise) -> F64 {
  guess = @rounded / divisor.rounded
  guess + @plus(divisor.times(-guess)).rounded / divisor.rounded
}
