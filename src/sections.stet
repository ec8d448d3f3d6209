// Setting up a curve, or a part of it, to be measured or searched. That's done in a working scale,
// which is a power of 2, so that no size of curve makes the arithmetic overflow or vanish.

part of nurbs

// No scaled coordinate is larger than this.
const working_size = F64(1).ldexp(400)

// The working scale has room for control points that are this many times as far out as their curve.
const max_outlier = 1e100

// In the working scale, this is nothing beside a curve's rounding, and its square is still a float.
const negligible = 1e-100

// The curve between two parameters, which is in its spans from first to last.
type Section {
  curve: read Curve,
  start: F64,
  end: F64,
  first: Size,
  last: Size,
  largest: F64,  // The largest coordinate that a working scale has to hold.
  scale: F64,
} where curve.degree <= first <= last < curve.controls.size

fn Curve.section(self, start: F64, end: F64) -> Section {
  proved require @start() <= start < end <= @end()
  claim identical(result.curve, self)

  (first, last) = (@span_after(start), @span_before(end))
  outermost = largest_coordinate(@controls[first - @degree..=last])
  furthest = @furthest_in_spans(first, last, point(0, 0), found => max_outlier * found >= outermost)
  largest = min(outermost, max_outlier * furthest)
  Section { curve: self, start, end, first, last, largest, scale: working_scale(largest) }
}

// Returns the power of 2 that brings a coordinate of this size to about 2^400, or as near as it
// can. Scaled by that, lengths can be multiplied together, and tiny ones keep their digits.
fn working_scale(largest: F64) -> F64 { F64(1).ldexp(min(400 - largest.frexp().1, 1000)) }

// A point that's too far out for a working scale is brought in, and made as many times heavier. So
// it draws the curve just as far, and is still far too light to matter in any other way.
fn ControlPoint.scaled(self, scale: F64) -> ControlPoint {
  largest = @position.max_abs_component()
  if largest * scale <= working_size { return @moved_to(@position * scale) }

  less = working_scale(largest)
  weight = keep_between(scale_by(@weight, scale, less), @weight, F64.max_value())
  ControlPoint { ..@moved_to(@position * less), weight }
}
