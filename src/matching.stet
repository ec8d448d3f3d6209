// Bringing two curves to a common degree and knot list, as lofting or morphing between them needs.

part of nurbs

// Returns both curves, clamped, with the higher of their degrees and the same knots. The second is
// moved to the first one's domain, where its knots give way to any of the first's that are near.
pub fn make_compatible(a: Curve, b: Curve) -> (Curve, Curve) fails Problem {
  claim if succeeds {
    result.0.degree == max(a.degree, b.degree)
      and result.1.degree == result.0.degree
      and result.0.has_domain(a.start(), a.end())
      and result.0.knots == result.1.knots
      and result.0.is_clamped()
  }

  claim if b.has_domain(a.start(), a.end()) { succeeds }

  // There's no knot that neither curve needs.
  claim if b.lined_up_with(a) returns lined_up {
    succeeds and result.0.has_just_the_knots_for(a, lined_up)
  }

  claim if b.has_domain(a.start(), a.end()) and b.misses_no_knot_of(a) {
    succeeds and result.0.has_just_the_knots_for(a, b)
  }

  claim if b.with_domain(a.start(), a.end()) returns moved {
    succeeds and if moved.misses_no_knot_of(a) { result.0.has_just_the_knots_for(a, moved) }
  }

  degree = max(a.degree, b.degree)
  first = a.raise_degree(degree - a.degree)
  second = b.lined_up_with(a).raise_degree(degree - b.degree)
  share_knots(first, second)
}

// Moves this curve to the other's domain, and lets each knot give way to the closest of the
// other's.
fn Curve.lined_up_with(self, other: Curve) -> Curve fails Problem {
  claim if succeeds {
    result.has_domain(other.start(), other.end()) and result.degree == @degree
  }

  claim if @with_domain(other.start(), other.end()) returns moved {
    succeeds
      and identical(result.controls, moved.controls)
      and result.has_spans_of(moved)
      and (if moved.misses_no_knot_of(other) { identical(result, moved) })
      and every i, knot in moved.knots {
        closest = other.closest_knot(knot)
        result.knots[i] == knot
          or (result.knots[i] == closest and moved.is_near_knot(closest, knot))
      }
  }

  spec is_lined_up = @has_domain(other.start(), other.end()) and @misses_no_knot_of(other)

  claim if is_lined_up { succeeds and result.has_inner_knots_of(self) }

  moved = @with_domain(other.start(), other.end())
  prove if is_lined_up { moved.misses_no_knot_of(other) } by {
    clamping_misses_no_knot(self, moved, other)
  }

  wanted = moved.knots.map(knot => {
    closest = other.closest_knot(knot)
    if closest != knot and moved.is_near(closest, knot) { closest } else { knot }
  })

  if wanted == moved.knots { return moved }

  // The move may have changed the shape already, and the two changes share one slack.
  original = @clamp()
  moved.give_way(wanted, original, original.sizing())
}

// On a tie, this returns the lower.
fn Curve.closest_knot(self, u: F64) -> F64 {
  proved require @covers(u)
  claim any knot in @knots { identical(knot, result) }
  claim if result <= u {
    every knot in @knots { knot <= result or (knot > u and u - result <= knot - u) }
  } else {
    every knot in @knots { knot >= result or (knot <= u and result - u < u - knot) }
  }

  span = @span_after(u)
  (low, high) = (@knots[span], @knots[span + 1])
  if u - low <= high - u { low } else { high }
}

// Whether each knot of the other curve that's near one of this curve's is equal to it.
spec fn Curve.misses_no_knot_of(self, other: Curve) -> Bool {
  every value in other.knots {
    every knot: F64 {
      if @is_near_knot(value, knot) { value == knot }
    }
  }
}

proof fn clamping_misses_no_knot(curve: Curve, clamped: Curve, other: Curve) {
  require clamped.has_domain(curve.start(), curve.end()), clamped.has_inner_knots_of(curve)
  require curve.misses_no_knot_of(other)
  claim clamped.misses_no_knot_of(other)

  prove every value in other.knots {
    every knot: F64 {
      clamped.is_near_knot(value, knot) == curve.is_near_knot(value, knot)
    }
  } by {
    clamping_keeps_nearness(curve, clamped, value, knot)
  }
}

// Gives each curve the knots that only the other has.
fn share_knots(a: Curve, b: Curve) -> (Curve, Curve) {
  proved require a.is_clamped() and b.is_clamped()
  proved require a.degree == b.degree and b.has_domain(a.start(), a.end())
  claim result.0.degree == a.degree and result.1.degree == a.degree
  claim result.0.has_domain(a.start(), a.end()) and result.0.is_clamped()
  claim result.0.knots == result.1.knots
  claim every x: F64 {
    repeats(result.0.knots, x) == max(repeats(a.knots, x), repeats(b.knots, x))
  }

  (for_a, for_b) = missing_knots(a.knots, b.knots)
  matched = (a.insert_ascending(for_a), b.insert_ascending(for_b))
  prove every x: F64 {
    repeats(matched.0.knots, x) == max(repeats(a.knots, x), repeats(b.knots, x))
  }

  // Both lists are in order and have each value equally often, so they're the same list.
  prove every x: F64 { repeats(matched.0.knots, x) == repeats(matched.1.knots, x) }
  proof same_repeats_are_equal(matched.0.knots, matched.1.knots)

  // Both curves had as many knots at each end, so none was added there.
  proof clamped_by_repeats(a)
  prove every knot in matched.0.knots { a.start() <= knot <= a.end() }
  proof clamped_by_repeats(matched.0)
  prove repeats(b.knots, a.start()) == repeats(b.knots, b.start())
  prove repeats(matched.0.knots, a.start()) == repeats(matched.0.knots, matched.0.start())

  // The same goes for the other end.
  prove repeats(b.knots, a.end()) == repeats(b.knots, b.end())
  prove repeats(matched.0.knots, a.end()) == repeats(matched.0.knots, matched.0.end())
  matched
}

spec fn Curve.has_just_the_knots_for(self, a: Curve, b: Curve) -> Bool {
  every x: F64 {
    needed = max(a.repeats_at_degree(@degree, x), b.repeats_at_degree(@degree, x))
    if @start() < x < @end() { repeats(@knots, x) == needed }
  }
}

// Returns the knots that a lacks and b has, and those that b lacks, counting repeats.
fn missing_knots(a: [F64], b: [F64]) -> (List<F64>, List<F64>) {
  proved require are_knots(a) and are_knots(b)
  claim is_ascending(result.0) and every knot in result.0 { b[0] <= knot <= b[b.size - 1] }
  claim is_ascending(result.1) and every knot in result.1 { a[0] <= knot <= a[a.size - 1] }
  claim every x: F64 { repeats(a + result.0, x) == repeats(b + result.1, x) }
  claim every x: F64 { repeats(result.0, x) == 0 or repeats(result.1, x) == 0 }

  var for_a = List<F64>(), for_b = List<F64>(), i = 0, j = 0
  while i < a.size or j < b.size {
    invariant 0 <= i <= a.size and 0 <= j <= b.size
    invariant is_ascending(for_a) and every knot in for_a { j > 0 and b[0] <= knot <= b[j - 1] }

    // The same goes for the other list.
    invariant is_ascending(for_b) and every knot in for_b { i > 0 and a[0] <= knot <= a[i - 1] }
    invariant every x: F64 {
      repeats(a[..i], x) + repeats(for_a, x) == repeats(b[..j], x) + repeats(for_b, x)
    }

    // A knot is only added to one list once the other has no more copies of it.
    invariant every knot in for_a { i == a.size or knot < a[i] }
    invariant every knot in for_b { j == b.size or knot < b[j] }
    invariant every x: F64 { repeats(for_a, x) == 0 or repeats(for_b, x) == 0 }
    decreases a.size - i + b.size - j

    if j == b.size or (i < a.size and a[i] < b[j]) {
      for_b.push(a[i])
      i += 1
    } else if i == a.size or b[j] < a[i] {
      for_a.push(b[j])
      j += 1
    } else {
      i += 1
      j += 1
    }
  }

  (for_a, for_b)
}

proof fn clamped_by_repeats(curve: Curve) {
  spec (knots, order, count) = (curve.knots, curve.degree + 1, curve.controls.size)

  require knots[0] == curve.start(), knots[knots.size - 1] == curve.end()

  claim curve.is_clamped()
    == (repeats(knots, curve.start()) == order and repeats(knots, curve.end()) == order)

  prove repeats(knots[..order], curve.start()) == order
  prove repeats(knots[count..], curve.end()) == order
  prove (repeats(knots[order..], curve.start()) == 0) == (curve.start() < knots[order])

  // The same goes for the other end.
  prove (repeats(knots[..count], curve.end()) == 0) == (knots[count - 1] < curve.end())
}

proof fn same_repeats_are_equal(a: [F64], b: [F64]) {
  require are_knots(a), are_knots(b), every x: F64 { repeats(a, x) == repeats(b, x) }
  claim a == b

  if a.size > 0 { prove repeats(a, a[a.size - 1]) > 0 }
  if b.size > 0 { prove repeats(b, b[b.size - 1]) > 0 }
  if a.size > 0 and b.size > 0 { same_repeats_are_equal(a[..a.size - 1], b[..b.size - 1]) }
}
