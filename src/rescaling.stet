// Carrying a parameter from one range to another.
//
// A parameter that's off by its last digit can miss a knot, as 3 * 0.1 misses 0.3. Then a sample is
// on the wrong side of a jump, or two matched curves get a sliver of a span. So this works with
// twice a float's digits, and rounds just once.

part of nurbs

// Returns the float that's nearest to being as far from start to end as x is from low to high.
// Before it's rounded, that place is right to about 30 digits of the larger of start and end.
fn rescale(x: F64, low: F64, high: F64, start: F64, end: F64) -> F64 {
  claim if start <= end { start <= result <= end }

  if x <= low { return start }
  if x >= high { return end }

  (from, to) = (working_power(low, high), working_power(start, end))
  before = Precise.sum(x.ldexp(from), -low.ldexp(from))
  after = Precise.sum(high.ldexp(from), -x.ldexp(from))
  total = after.times(start.ldexp(to)).plus(before.times(end.ldexp(to)))
  keep_between(total.over(before.plus(after)).ldexp(-to), start, end)
}

// The power of 2 that brings a range's larger end to about 2^500. That's as far above the smallest
// floats as it can go, if two such numbers are to be multiplied.
fn working_power(low: F64, high: F64) -> Int { 500 - max(low.abs(), high.abs()).frexp().1 }

// Knots that differed can round to the same number, which would lose the stretch of curve between
// them. This moves them to neighboring floats, and away from the ends if there's room.
fn spread_out(take moved: List<F64>, original: [F64], start: F64, end: F64) -> List<F64> {
  require moved.size == original.size

  claim result.size == original.size and is_ascending(result)

  var previous = start
  for i, knot in original {
    is_repeat = i > 0 and knot == original[i - 1]
    if not is_repeat { previous = max(moved[i], previous.nextafter(F64.infinity())) }
    moved[i] = previous
  }

  var next = end
  for i, knot in reverse original {
    is_repeat = i + 1 < original.size and knot == original[i + 1]
    if not is_repeat { next = min(moved[i], next.nextafter(-F64.infinity())) }
    moved[i] = next
  }

  if not moved.is_sorted() { panic("each knot was put at or below the next") }
  moved
}
