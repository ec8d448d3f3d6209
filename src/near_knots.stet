// Letting a knot give way to a value that misses it by rounding. Otherwise there would be a sliver
// of a span between them, whose control points are too close together to give derivatives.

part of nurbs

// A value is near a knot if it's within both of these fractions: of the domain's larger end, and of
// each span beside the knot.
const near_in_domain = 1e-12
const near_in_span = 1e-9

fn Curve.is_near(self, value: F64, knot: F64) -> Bool {
  proved require any other in @knots { other == knot }
  claim result == @is_near_knot(value, knot)

  gap = (value - knot).abs()
  @start() < knot < @end()
    and gap <= near_in_domain * max(@start().abs(), @end().abs())
    and gap <= near_in_span * (knot - @knot_before(knot))
    and gap <= near_in_span * (@knot_after(knot) - knot)
}

spec fn Curve.is_near_knot(self, value: F64, knot: F64) -> Bool {
  gap = (value - knot).abs()
  @start() < knot < @end()
    and repeats(@knots, knot) > 0
    and gap <= 1e-12 * max(@start().abs(), @end().abs())
    and (every other in @knots {
      if other < knot { gap <= 1e-9 * (knot - other) }
    })
    and (every other in @knots {
      if other > knot { gap <= 1e-9 * (other - knot) }
    })
}

// Gives each inner knot the value at its place in `wanted`, which has to be near it. If together
// they'd take the shape too far from the original's, they go one at a time, and any that would do
// so stays. The original is this curve, before any move that it has already had.
fn Curve.give_way(self, wanted: [F64], original: Curve, sizing: Sizing) -> Curve {
  require wanted.size == @knots.size, original.knots.size == @knots.size
  proved require @is_clamped()
  claim result.degree == @degree and identical(result.controls, @controls)
  claim result.has_domain(@start(), @end()) and result.is_clamped() and result.has_spans_of(self)
  claim every i, knot in result.knots { knot == @knots[i] or knot == wanted[i] }

  if original.keeps_shape_with(wanted, sizing) { return @with_knots(wanted) }

  var knots = copy @knots
  var first = 0
  for past in 1..knots.size {
    invariant every i, knot in knots { identical(knot, @knots[i]) or identical(knot, wanted[i]) }

    if @knots[past] == @knots[first] { continue }

    knots[first..past].copy_from(wanted[first..past])
    if not original.keeps_shape_around(first, past, knots, sizing) {
      knots[first..past].copy_from(@knots[first..past])
    }

    first = past
  }

  @with_knots(knots)
}

fn Curve.with_knots(self, take knots: List<F64>) -> Curve {
  require knots.size == @knots.size
  proved require @is_clamped()
  claim result.degree == @degree and identical(result.controls, @controls)
  claim identical(result.knots, knots)
  claim result.has_domain(@start(), @end()) and result.is_clamped() and result.has_spans_of(self)

  if knots[0] != @start() or knots[knots.size - 1] != @end() { panic("only inner knots give way") }
  for i in 1..knots.size {
    invariant are_ordered_alike(knots, @knots, i)

    is_kept = if @knots[i - 1] < @knots[i] {
      knots[i - 1] < knots[i]
    } else {
      knots[i - 1] == knots[i]
    }

    if not is_kept {
      panic("a knot's copies move together, and never as far as the next knot")
    }
  }

  Curve { degree: @degree, controls: @controls, knots }
}

// Whether two knots are equal just where they are in the original, and otherwise in the same order.
spec fn Curve.has_spans_of(self, original: Curve) -> Bool {
  @knots.size == original.knots.size and are_ordered_alike(@knots, original.knots, @knots.size)
}

spec fn are_ordered_alike(a: [F64], b: [F64], count: Int) -> Bool {
  require count <= a.size, count <= b.size

  every j in 0..count {
    every i in 0..=j {
      if b[i] < b[j] { a[i] < a[j] } else { a[i] == a[j] }
    }
  }
}

// A value keeps all of its copies or none, unless it's one that knots moved to.
proof fn copies_move_together(moved: Curve, original: Curve, x: F64) {
  require moved.has_spans_of(original)
  require every i, knot in moved.knots {
    if knot == x { original.knots[i] == x }
  }

  claim repeats(moved.knots, x) == repeats(original.knots, x)
    or (repeats(moved.knots, x) == 0
      and any i, knot in original.knots { knot == x and moved.knots[i] != x })
}

proof fn clamping_keeps_nearness(curve: Curve, clamped: Curve, value: F64, knot: F64) {
  require clamped.has_domain(curve.start(), curve.end()), clamped.has_inner_knots_of(curve)
  claim clamped.is_near_knot(value, knot) == curve.is_near_knot(value, knot)

  // The same argument goes both ways.
  if curve.is_near_knot(value, knot) { nearness_carries(curve, clamped, value, knot) }
  if clamped.is_near_knot(value, knot) { nearness_carries(clamped, curve, value, knot) }
}

proof fn nearness_carries(a: Curve, b: Curve, value: F64, knot: F64) {
  require b.has_domain(a.start(), a.end()), b.has_inner_knots_of(a), a.is_near_knot(value, knot)
  claim b.is_near_knot(value, knot)

  gap = (value - knot).abs()
  prove gap <= 1e-9 * (knot - a.start()) and gap <= 1e-9 * (a.end() - knot)
  prove every other in b.knots {
    if a.start() < other < a.end() { repeats(a.knots, other) > 0 }
  }

  prove every other in b.knots {
    if other <= a.start() { gap <= 1e-9 * (knot - other) }
  }

  prove every other in b.knots {
    if other >= a.end() { gap <= 1e-9 * (other - knot) }
  }
}

// Knots can be equal and yet differ in the sign of a zero.
proof fn equal_knots_are_as_near(curve: Curve, value: F64, a: F64, b: F64) {
  require a == b
  claim curve.is_near_knot(value, a) == curve.is_near_knot(value, b)

  prove identical((value - a).abs(), (value - b).abs())
  prove repeats(curve.knots, a) == repeats(curve.knots, b)
  prove every other in curve.knots {
    if other < a { identical(a - other, b - other) }
  }

  prove every other in curve.knots {
    if other > a { identical(other - a, other - b) }
  }
}
