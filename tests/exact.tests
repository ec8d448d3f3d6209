// The textbook's definition once more, in fractions that never round. It's slow, but it can check
// an error bound that's as small as the rounding in model.tests.
import big { Integer }
import nurbs { Curve }

// The denominator is positive.
type Fraction { top: Integer, bottom: Integer }

fn exactly(x: F64) -> Fraction {
  (mantissa, exponent) = x.frexp()
  top = Integer.from_float(mantissa.ldexp(53)) else panic("{x} isn't finite")
  Fraction {
    top: top.shl(max(exponent - 53, 0)),
    bottom: Integer.from_int(1).shl(max(53 - exponent, 0)),
  }
}

fn Fraction.plus(self, other: Fraction) -> Fraction {
  top = @top.mul(other.bottom).add(other.top.mul(@bottom))
  Fraction { top, bottom: @bottom.mul(other.bottom) }
}

fn Fraction.minus(self, other: Fraction) -> Fraction {
  @plus(Fraction { top: other.top.neg(), bottom: other.bottom })
}

fn Fraction.abs(self) -> Fraction { Fraction { top: @top.abs(), bottom: @bottom } }

fn Fraction.times(self, other: Fraction) -> Fraction {
  Fraction { top: @top.mul(other.top), bottom: @bottom.mul(other.bottom) }
}

// The divisor has to be positive.
fn Fraction.over(self, other: Fraction) -> Fraction {
  @times(Fraction { top: other.bottom, bottom: other.top })
}

fn ramp(from: F64, to: F64, low: F64, high: F64) -> Fraction {
  exactly(to).minus(exactly(from)).over(exactly(high).minus(exactly(low)))
}

// The number that's as far from start to end as x is from low to high.
fn place(x: F64, low: F64, high: F64, start: F64, end: F64) -> Fraction {
  exactly(start).plus(ramp(low, x, low, high).times(exactly(end).minus(exactly(start))))
}

// The float that's nearest to that place.
pub fn rescaled(x: F64, low: F64, high: F64, start: F64, end: F64) -> F64 {
  exact = place(x, low, high, start, end)
  exact.top.divide_to_float(exact.bottom) else panic("{x} is outside its range")
}

// Whether no float is nearer to that place than `found` is, to 30 digits of start and end.
pub fn is_nearest(found: F64, x: F64, low: F64, high: F64, start: F64, end: F64) -> Bool {
  exact = place(x, low, high, start, end)
  least = exactly(rescaled(x, low, high, start, end)).minus(exact).abs()
  allowance = exactly(max(start.abs(), end.abs())).times(exactly(1e-30))
  least.plus(allowance).minus(exactly(found).minus(exact).abs()).top.sign() >= 0
}

// The float that's nearest to start + end - u, or none if that's too large.
pub fn mirrored(u: F64, start: F64, end: F64) -> F64? {
  exact = exactly(start).plus(exactly(end)).minus(exactly(u))
  exact.top.divide_to_float(exact.bottom)
}

// For a u before the end of the domain.
fn basis(knots: [F64], i: Int, degree: Int, u: F64) -> Fraction {
  var total = Fraction { top: Integer.from_int(0), bottom: Integer.from_int(1) }
  (low, high) = (knots[i], knots[i + degree + 1])
  if not (low <= u < high) { return total }
  if degree == 0 { return exactly(1) }

  if low < knots[i + degree] {
    total = ramp(low, u, low, knots[i + degree]).times(basis(knots, i, degree - 1, u))
  }

  if knots[i + 1] < high {
    total = total.plus(ramp(u, high, knots[i + 1], high).times(basis(knots, i + 1, degree - 1, u)))
  }

  total
}

fn position(curve: Curve, u: F64) -> List<Fraction> {
  var sums = List.filled(3, exactly(0)), total = exactly(0)
  for i, control in curve.controls {
    influence = basis(curve.knots, i, curve.degree, u).times(exactly(control.weight))
    if influence.top.is_zero() { continue }
    total = total.plus(influence)
    for axis in 0..3 {
      sums[axis] = sums[axis].plus(influence.times(exactly(control.position.component(axis))))
    }
  }

  sums.map(sum => sum.over(total))
}

// How far apart two curves are at u. Only the differences of their coordinates are rounded.
pub fn distance_at(a: Curve, b: Curve, u: F64) -> F64 {
  (p, q) = (position(a, u), position(b, u))
  gaps = List.filled_by(3, axis => {
    gap = p[axis].minus(q[axis])
    gap.top.divide_to_float(gap.bottom) else panic("the gap is too large")
  })

  gaps[0].hypot(gaps[1]).hypot(gaps[2])
}

// Whether two curves are no further apart than the bound at u. Nothing is rounded, so a bound that
// is short by its last digit fails.
pub fn is_within(a: Curve, b: Curve, u: F64, bound: F64) -> Bool {
  (p, q) = (position(a, u), position(b, u))
  var room = exactly(bound).times(exactly(bound))
  for axis in 0..3 {
    gap = p[axis].minus(q[axis])
    room = room.minus(gap.times(gap))
  }

  bound >= 0.0 and room.top.sign() >= 0
}
