// Removing every knot that a tolerance allows.
//
// Taking them in order would spend the tolerance on a knot that matters, and then keep neighbors
// that didn't. So it makes passes with a growing limit, and the cheapest knots go first.

part of nurbs

// Each pass allows this many times the error of the cheapest removal that the last one put off.
const limit_growth = 8.0

// Removes knots for as long as the bound on all of the removals together fits the tolerance. If
// the curve's ends are within its slack of each other, any knot that they need for that stays.
pub fn Curve.simplify(self, tolerance: F64) -> Removal fails Problem {
  claim terminates
  claim succeeds == (tolerance >= 0.0)
  claim if succeeds { 0.0 <= result.error_bound <= tolerance }
  claim if succeeds { result.curve.could_stand_for(self) }

  if not (tolerance >= 0.0) { fail :bad_tolerance }

  // These go by the curve that was passed in, since thinning it can change its slack.
  slack = @slack()
  is_closed = @is_closed(slack)

  var thinned = Thinned { curve: self, drifts: List.filled(@controls.size, 0.0) }, limit = 0.0
  loop {
    invariant 0.0 <= limit <= tolerance and thinned.is_within(limit)
    invariant thinned.curve.could_stand_for(self)
    decreases (thinned.curve.controls.size, u64.max_value() - limit.ordered_bits())

    // The last pass may have moved the curve's end, so each one gets a new seam.
    seam = if is_closed { thinned.curve.seam(slack) } else { none }
    size = thinned.curve.controls.size
    (next, cheapest) = thinned.sweep(limit, seam)
    thinned = next
    if cheapest is some(cost) and cost <= tolerance {
      limit = next_limit(limit, cost, tolerance)
    } else if thinned.curve.controls.size == size {
      break
    }
  }

  Removal { curve: thinned.curve, error_bound: largest(thinned.drifts) }
}

// Takes the cost of the cheapest removal that didn't fit the last limit. Each limit is a later
// float than the last, so the passes come to an end.
fn next_limit(last: F64, cost: F64, tolerance: F64) -> F64 {
  proved require 0.0 <= last < cost <= tolerance
  claim last < result <= tolerance
  claim last.ordered_bits() < result.ordered_bits()

  min(cost * limit_growth, tolerance)
}

// drifts[k] bounds how far span k is from the original curve. Removals that are far apart move
// different spans, so their errors don't add up.
type Thinned { curve: Curve, drifts: List<F64> }
  claim @drifts.size == @curve.controls.size

// Removes each knot that fits the limit, from left to right. It also returns the lowest cost of
// those that didn't fit. A closed curve comes with its seam, which stays closed.
//
// The new curve only reaches a little past the knot that's being tried, so a removal shifts just a
// few items, and a pass takes linear time.
fn Thinned.sweep(self, limit: F64, seam: Seam?) -> (Thinned, F64?) {
  proved require @is_within(limit)
  claim result.0.is_within(limit) and result.0.curve.could_stand_for(@curve)
  claim if result.1 is some(cost) { cost > limit }

  degree = @curve.degree
  first = @curve.span_after(@curve.start()) + 1
  var thinned = @head(first), copied = first, cheapest: F64? = none
  for index in first..@curve.controls.size {
    invariant index <= copied <= @curve.controls.size

    // What's been built stands for the first `copied` control points, and is within the limit.
    invariant thinned.continues_as(self, copied) and thinned.is_within(limit)
    invariant every x: F64 {
      before = repeats(@curve.knots[..copied + degree + 1], x)
      @curve.can_thin_to(x, repeats(thinned.curve.knots, x), before)
    }

    // A removal's bound depends on the next `degree` control points.
    needed = min(index + degree + 1, @curve.controls.size)
    thinned.extend(self, copied, needed)
    copied = needed

    at = thinned.curve.controls.size - (copied - index)
    u = thinned.curve.knots[at]
    if u == thinned.curve.knots[at - 1] or u == @curve.end() { continue }
    if thinned.remove_if_within(at, limit, seam) is some(cost) and cost > limit {
      cheapest = min(cheapest else cost, cost)
    }
  }

  (thinned, cheapest)
}

// Returns the largest drift that removing the knot leads to, whether or not that fit the limit, or
// none if it can't be removed at all, or fits but would open the seam.
fn Thinned.remove_if_within(edit self, index: Size, limit: F64, seam: Seam?) -> F64? {
  require @curve.degree < index < @curve.controls.size

  claim if (old self).is_within(limit) { @is_within(limit) }
  claim identical(self, old self)
    or (@curve.degree == old @curve.degree
      and identical(@curve.knots, (old @curve.knots)[..index] + (old @curve.knots)[index + 1..]))

  degree = @curve.degree
  plan = try @curve.plan_removal(index)
  first = index - degree
  drifts = List.filled_by(min(2 * degree + 1, @drifts.size - first), offset => {
    move = largest(plan.moves[max(offset - degree, 0)..=min(offset, degree)])
    drift = @drifts[first + offset]
    if move == 0.0 { drift } else { (drift + move) * bound_margin }
  })

  cost = largest(drifts)
  if cost <= limit {
    if seam is some(closed) and closed.would_open(@curve, index, plan.reduced) { return none }

    @curve.remove_at(index, plan.reduced)
    @drifts[first..first + drifts.size].copy_from(drifts)

    // The spans on both sides of the knot have become one.
    @drifts[index - 1] = max(@drifts[index - 1], @drifts[index])
    _ = @drifts.remove(index)
  }

  cost
}

// The curve as far as its first `count` control points take it.
fn Thinned.head(self, count: Size) -> Thinned {
  require @curve.degree < count <= @curve.controls.size
  proved require @curve.start() < @curve.knots[count]

  Thinned { curve: @curve.excerpt(0, count), drifts: @drifts[..count] }
}

fn Thinned.extend(edit self, source: Thinned, from: Size, to: Size) {
  require from <= to <= source.curve.controls.size
  proved require @continues_as(source, from)
  claim @continues_as(source, to)
  claim identical(@drifts, old @drifts + source.drifts[from..to])
  claim identical(
    @curve.knots,
    old @curve.knots + source.curve.knots[from + @curve.degree + 1..to + @curve.degree + 1],
  )

  order = @curve.degree + 1
  @curve.grow(source.curve.controls[from..to], source.curve.knots[from + order..to + order])
  @drifts.extend(source.drifts[from..to])
}

fn Curve.grow(edit self, controls: [ControlPoint], knots: [F64]) {
  require controls.size == knots.size
  proved require are_knots(@knots + knots)

  @controls.extend(controls)
  @knots.extend(knots)
}

spec fn Thinned.is_within(self, limit: F64) -> Bool {
  every drift in @drifts { drift <= limit }
}

// Whether this stands for the source's first `count` control points, so that the rest can follow.
spec fn Thinned.continues_as(self, source: Thinned, count: Int) -> Bool {
  @curve.degree == source.curve.degree
    and @curve.start() == source.curve.start()
    and @curve.controls.size <= count <= source.curve.controls.size
    and every i in 0..=@curve.degree {
      @curve.knots[@curve.controls.size + i] == source.curve.knots[count + i]
    }
}

spec fn Curve.could_stand_for(self, original: Curve) -> Bool {
  @degree == original.degree
    and @has_domain(original.start(), original.end())
    and @controls.size <= original.controls.size
    and every x: F64 {
      original.can_thin_to(x, repeats(@knots, x), repeats(original.knots, x))
    }
}

// Whether a knot that's repeated `before` times may be left with `after` copies.
spec fn Curve.can_thin_to(self, knot: F64, after: Int, before: Int) -> Bool {
  if @start() < knot < @end() { after <= before } else { after == before }
}
