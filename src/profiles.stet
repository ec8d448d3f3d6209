// How the distance from a point changes along a stretch of curve.
//
// The squared distance is a rational Bezier function of twice the stretch's degree, with positive
// weights. So it stays between its control values, and turns no more often than they do.

part of nurbs

// The control values are base + heights[i]. The base is kept apart so that it doesn't swamp the
// heights' digits. The extent is about the size of the stretch's control polygon.
type Profile { base: F64, heights: List<F64>, lowest: F64, highest: F64, extent: F64 }
  where heights.size >= 1

// Takes a stretch whose origin is measured from the point.
fn Bezier.profile(self) -> Profile {
  var nearest = @first().position
  for control in @controls {
    if (@origin + control.position).length_squared() < (@origin + nearest).length_squared() {
      nearest = control.position
    }
  }

  from_point = @origin + nearest
  coefficients = @coefficients()
  var heights = List<F64>(), lowest = F64.infinity(), highest = -F64.infinity()
  heights.reserve(2 * @degree() + 1)
  for sum in 0..2 * @degree() + 1 {
    // Each height is a weighted mean over the pairs of control points whose positions add up to it.
    (first, past) = (max(sum - @degree(), 0), min(sum, @degree()) + 1)
    var top = coefficients[first].power + coefficients[sum - first].power
    for i in first..past {
      top = max(top, coefficients[i].power + coefficients[sum - i].power)
    }

    var total = 0.0, weight = 0.0
    for i in first..past {
      (a, b) = (@controls[i].position - nearest, @controls[sum - i].position - nearest)
      power = coefficients[i].power + coefficients[sum - i].power - top
      share = coefficients[i].digits * coefficients[sum - i].digits
        * if power == 0.0 { 1.0 } else { power.exp2() }
      total += share * (a.dot(b) + (a + b).dot(from_point))
      weight += share
    }

    heights.push(total / weight)
    lowest = min(lowest, total / weight)
    highest = max(highest, total / weight)
  }

  extent = largest_coordinate(@controls)
  Profile { base: from_point.length_squared(), heights, lowest, highest, extent }
}

// A weight times its binomial coefficient, as digits * 2^power, since a float may not hold it.
type Coefficient { digits: F64, power: F64 }

// Ordinary numbers keep the power 0, which makes them much quicker to work with.
fn Coefficient.new(digits: F64, power: F64) -> Coefficient {
  if 1e-15 < digits < 1e15 { return Coefficient { digits, power } }

  (fraction, exponent) = digits.frexp()
  Coefficient { digits: fraction, power: power + F64(exponent) }
}

fn Bezier.coefficients(self) -> List<Coefficient> {
  claim result.size == @controls.size

  var binomial = Coefficient.new(1, 0)
  List.filled_by(@controls.size, i => {
    if i > 0 {
      binomial = Coefficient.new(binomial.digits * F64(@controls.size - i) / F64(i), binomial.power)
    }

    weight = Coefficient.new(@controls[i].weight, 0)
    Coefficient.new(binomial.digits * weight.digits, binomial.power + weight.power)
  })
}

// Whether the whole stretch is certainly further away than this.
fn Profile.is_beyond(self, distance: F64) -> Bool {
  rounding = blend_error * F64(@heights.size) * (@base + @extent * @extent)
  @base + @lowest - rounding > distance * distance
}

// Whether the distance changes by no more than this.
fn Profile.is_level(self, tolerance: F64) -> Bool {
  @highest - @lowest <= max(tolerance * (@base + @highest).abs().sqrt(), negligible * negligible)
}

// The most that the distance can change along the stretch.
fn Profile.change(self) -> F64 {
  (@highest - @lowest) / ((@base + @highest).abs().sqrt() + max(@base + @lowest, 0.0).sqrt())
}

// A valley's bottom is at about this fraction of its parameters, if its weights are even.
type Trend = falling | rising | hill | valley(F64) | unknown

fn Profile.trend(self) -> Trend {
  var trend = Trend.rising, has_moved = false
  for i in 1..@heights.size {
    step = @heights[i] - @heights[i - 1]

    // Repeated control points give equal heights, apart from the rounding of their means.
    if step.abs() <= blend_error * @heights[i].abs() { continue }

    trend = match (trend, step < 0.0) {
      (:rising, true) => if has_moved { :hill } else { :falling }
      (:falling, false) => :valley(@bottom_before(i))
      (:hill, false) | (:valley(_), true) => return :unknown
      else => trend
    }

    has_moved = true
  }

  trend
}

// Returns where the slope passes 0, if the step to this height is the first that rises.
fn Profile.bottom_before(self, i: Size) -> F64 {
  require i < @heights.size

  if i < 2 { panic("a valley falls before it rises") }
  (fall, rise) = (max(@heights[i - 2] - @heights[i - 1], 0.0), @heights[i] - @heights[i - 1])
  (F64(i - 2) + fall / (fall + rise)) / F64(@heights.size - 2)
}

fn Profile.ends_lower(self) -> Bool { @heights[@heights.size - 1] < @heights[0] }
