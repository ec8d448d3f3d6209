// Lengths along a curve.
//
// A stretch is no shorter than its chord and no longer than its control polygon. Each span is cut
// until those two agree, as they do around a cusp, or until it's smooth enough to integrate.

part of nurbs

// A stretch is straight if its polygon and chord differ by this fraction of the longest chord that
// it was cut from. That's far inside the promised billionth, since a span's errors add up.
const straightness = 1e-13

// Two integration rules may differ by this many times as much. The better one's error is far less.
const rule_disagreement = 100.0

// These are the nodes and weights for the first half of 0 to 1, and the second half mirrors them.
// Gauss's rule gives the answer. Lobatto's checks it, and sees what happens right at the ends.
const gauss_rule: List<(F64, F64)> = [
  (0.009219682876640375, 0.023587668193255914),
  (0.04794137181476257, 0.05346966299765921),
  (0.11504866290284765, 0.08003916427167311),
  (0.2063410228566913, 0.10158371336153296),
  (0.3160842505009099, 0.1167462682691774),
  (0.43738329574426554, 0.12457352290670139),
]

const lobatto_rule: List<(F64, F64)> = [
  (0.0, 0.011111111111111112),
  (0.04023304591677059, 0.06665299542553506),
  (0.13061306744724746, 0.11244467103156322),
  (0.26103752509477773, 0.1460213418398419),
  (0.4173605211668065, 0.16376988059194872),
]

// Returns the whole curve's length. A jump adds nothing to it.
pub fn Curve.length(self) -> F64 fails Problem {
  claim if succeeds { result.is_finite() } else { fails :out_of_range }

  @length_between(@start(), @end())
}

pub fn Curve.length_between(self, start: F64, end: F64) -> F64 fails Problem {
  claim (fails :outside_domain(_)) == not (@covers(start) and @covers(end))
  claim (fails :reversed_range) == (@start() <= end < start <= @end())
  claim if @start() <= start < end <= @end() { succeeds or fails :out_of_range }
  claim if @covers(start) and start == end { succeeds and result == 0.0 }
  claim if succeeds { result.is_finite() }

  if not @covers(start) { fail :outside_domain(start) }
  if not @covers(end) { fail :outside_domain(end) }
  if start > end { fail :reversed_range }
  if start == end { return 0.0 }

  section = @section(start, end)
  length = section.add_up_spans((_, _) => {}) / section.scale
  if not length.is_finite() { fail :out_of_range }
  length
}

// Returns the scaled length. On the way, it visits each span that isn't empty, with the total up to
// that span's end. A length and a ruler both come from this, so they agree to the last digit.
fn Section.add_up_spans(self, visit: fn(Size, F64)) -> F64 {
  var total = Precise { rounded: 0 }
  for span in @first..@last + 1 {
    (low, high) = (max(@start, @curve.knots[span]), min(@end, @curve.knots[span + 1]))
    if low == high { continue }

    total = total.plus(Precise { rounded: @length_in_span(span, low, high) })
    visit(span, total.rounded)
  }

  total.rounded
}

fn Section.length_in_span(self, span: Size, low: F64, high: F64) -> F64 {
  require @curve.degree <= span < @curve.controls.size

  if low == high { 0.0 } else { @curve.bezier(span, low, high, @scale).length(negligible) }
}

// allow(may-not-terminate): each call is on a tiny part of the last, so one is soon straight.
fn Bezier.length(take self, least_tolerance: F64) -> F64 {
  var length = 0.0
  @measure(least_tolerance, stretch => length += stretch.length)
  length
}

// A stretch that's straight, or smooth, or has no float inside it to cut at.
type Measured { bezier: Bezier, length: F64, is_straight: Bool }

// Cuts this into stretches that can be measured, and visits each in order.
// allow(may-not-terminate): each stretch is a part of the last, and the tolerance never shrinks.
fn Bezier.measure(take self, least_tolerance: F64, visit: fn(take Measured)) {
  var waiting: List<(Bezier, F64)> = [(self, least_tolerance)]
  while waiting.pop() is some((bezier, inherited)) {
    chord = bezier.chord()
    tolerance = max(inherited, straightness * chord)
    if bezier.polygon_length() - chord <= tolerance {
      visit(Measured { bezier, length: chord, is_straight: true })
    } else if bezier.smooth_length(rule_disagreement * tolerance) is some(length) {
      visit(Measured { bezier, length, is_straight: false })
    } else if bezier.middle() is some(u) {
      waiting.push((bezier.after(u), tolerance))
      waiting.push((bezier.before(u), tolerance))
    } else {
      // The shape doesn't depend on the parameters, so it's measured on ones that can be cut.
      length = Bezier { ..bezier, low: 0, high: 1 }.length(tolerance)
      visit(Measured { bezier, length, is_straight: false })
    }
  }
}

fn Bezier.chord(self) -> F64 { distance(@first().position, @last().position) }

fn Bezier.polygon_length(self) -> F64 {
  var length = 0.0
  for i in 1..@controls.size {
    length += distance(@controls[i - 1].position, @controls[i].position)
  }

  length
}

// Returns none unless integrating can be trusted. Two rules can agree and both be wrong, if the
// stretch turns back or darts ahead between their nodes, so those are ruled out first.
fn Bezier.smooth_length(self, tolerance: F64) -> F64? {
  if @chord() <= negligible or not @has_even_weights() { return none }

  across = @last().position - @first().position
  for i in 1..@controls.size {
    if (@controls[i].position - @controls[i - 1].position).dot(across) < 0.0 { return none }
  }

  // The lengths alone agree by accident on about one curve in 100,000.
  (answer, check) = (@integrate(gauss_rule), @integrate(lobatto_rule))
  disagreement = (answer.length - check.length).abs() + (answer.moment - check.moment).abs()
  if disagreement <= tolerance { answer.length } else { none }
}

// The integrals from 0 to 1 of the speed, and of the speed times 1 - 2t.
type Integrals { length: F64 = 0, moment: F64 = 0 }

// The weights have to be even.
fn Bezier.integrate(self, rule: [(F64, F64)]) -> Integrals {
  controls = @controls.map(control => {
    weight = control.weight / @first().weight
    Vec4.of((control.position - @first().position) * weight, weight)
  })

  // A cubic is worth unrolling, since its points then stay in registers.
  if controls is [a, b, c, d] {
    return apply(rule, t => {
      (ab, bc, cd) = (a.mix(b, t), b.mix(c, t), c.mix(d, t))
      3 * speed_between(ab.mix(bc, t), bc.mix(cd, t), t)
    })
  }

  if controls.size < 2 { return Integrals {} }
  var scratch = copy controls
  apply(rule, t => {
    scratch.copy_from(controls)
    for size in reverse 2..scratch.size {
      for i in 0..size { scratch[i] = scratch[i].mix(scratch[i + 1], t) }
    }

    F64(@degree()) * speed_between(scratch[0], scratch[1], t)
  })
}

fn apply(rule: [(F64, F64)], speed: fn(F64) -> F64) -> Integrals {
  var found = Integrals {}
  for (t, weight) in rule {
    (early, late) = (speed(t), speed(1 - t))
    found.length += weight * (early + late)
    found.moment += weight * (early - late) * (1 - 2 * t)
  }

  found
}

// A stretch's speed at t is its degree times that of the line between the last two points of
// de Casteljau's algorithm.
fn speed_between(a: Homogeneous, b: Homogeneous, t: F64) -> F64 {
  weight = a.w + (b.w - a.w) * t
  (b.xyz() * a.w - a.xyz() * b.w).length() / (weight * weight)
}
