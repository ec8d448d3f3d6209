// Degree raising, by Cohen, Lyche and Schumaker's method. It only ever takes means of control
// points, so unlike methods that remove knots on the way, it doesn't magnify rounding errors.

part of nurbs

// Returns the same curve, clamped, with a degree that's higher by `steps`. Each knot is repeated
// that many more times, since the curve is no smoother there than it was.
pub fn Curve.raise_degree(self, steps: Size = 1) -> Curve {
  claim result.degree == @degree + steps
  claim result.has_domain(@start(), @end()) and result.is_clamped()
  claim result.has_raised_knots_of(self)
  claim result.has_ends_of(@clamp()) and if @is_clamped() { result.has_ends_of(self) }

  var curve = @clamp()
  for done in 0..steps {
    invariant curve.degree == @degree + done

    // No step moves the first or the last control point.
    invariant curve.has_ends_of(@clamp())

    curve = curve.raise_once()
  }

  curve
}

fn Curve.raise_once(self) -> Curve {
  proved require @is_clamped()
  claim result.degree == @degree + 1
  claim result.has_domain(@start(), @end()) and result.is_clamped()
  claim result.has_raised_knots_of(self)
  claim result.has_ends_of(self)

  degree = @degree + 1
  inner = with_each_once_more(@knots[degree..@controls.size])
  knots = List.filled(degree + 1, @start()) + inner + List.filled(degree + 1, @end())
  prove are_knots(knots)
  prove every knot in inner { @start() < knot < @end() }
  prove @start() < knots[degree + 1] and knots[inner.size + degree] < @end()
  prove every x: F64 {
    if @start() < x < @end() { repeats(knots, x) == @repeats_at_degree(degree, x) }
  }

  prove knots[inner.size + degree] == @knots[@controls.size - 1]
  controls = List.filled_by(inner.size + degree + 1, i => @raised_control(knots[i..=i + degree]))
  prove controls.size == inner.size + degree + 1
  prove controls[0] == @controls[0]
  prove controls[controls.size - 1] == @last_control()
  Curve { degree, controls, knots }
}

fn with_each_once_more(knots: [F64]) -> List<F64> {
  proved require are_knots(knots)
  claim are_knots(result)
  claim every knot in result { knots[0] <= knot <= knots[knots.size - 1] }
  claim result.last() == knots.last()
  claim every x: F64 {
    repeats(result, x) == repeats(knots, x) + Int(repeats(knots, x) > 0)
  }

  var more = List<F64>()
  for i, knot in knots {
    invariant are_knots(more)
      and every earlier in more { i > 0 and knots[0] <= earlier <= knots[i - 1] }
    invariant every x: F64 {
      repeats(more, x) == repeats(knots[..i], x) + Int(repeats(knots[..i], x) > 0)
    }

    if i == 0 or knots[i - 1] < knot { more.push(knot) }
    more.push(knot)
  }

  more
}

// Returns the control point of the raised curve whose knots begin with these.
//
// De Boor's algorithm can take a different parameter at each level. The new point is the mean of
// its answers for raised_knots[1..], with each of those left out in turn. The runs share one
// triangle: `whole` is the run that has left out nothing yet, and `mean` stands for all the others.
fn Curve.raised_control(self, raised_knots: [F64]) -> ControlPoint {
  require raised_knots.size == @degree + 2
  proved require @covers(raised_knots[0])

  spec is_first = @is_clamped() and every knot in raised_knots { knot == @start() }
  spec is_last = @is_clamped()
    and raised_knots[0] == @knots[@controls.size - 1]
    and every knot in raised_knots[1..] { knot == @end() }

  claim if is_first { result == @controls[0] }
  claim if is_last { result == @last_control() }

  span = @span_after(raised_knots[0])
  knots = @knots[span - @degree..]
  var whole = copy @controls[span - @degree..=span]
  var mean = copy whole
  order = @degree + 1
  for level in 1..order {
    invariant if is_first {
      whole[level - 1] == @controls[0] and mean[level - 1] == @controls[0]
    }

    invariant if is_last {
      whole[@degree] == @last_control() and mean[@degree] == @last_control()
    }

    (u, next_u) = (raised_knots[order - level], raised_knots[order - level + 1])
    runs = F64(level + 1)
    for i in reverse level..order {
      invariant if is_first {
        at = if i > level { level - 1 } else { level }
        whole[at] == @controls[0] and mean[at] == @controls[0]
      }

      invariant if is_last {
        whole[@degree] == @last_control() and mean[@degree] == @last_control()
      }

      (low, high) = (knots[i], knots[i + order - level])
      whole[i] = blend(whole[i - 1], whole[i], low, high, next_u)
      earlier = blend(mean[i - 1], mean[i], low, high, u)
      mean[i] = blend(earlier, whole[i], 0, runs, 1)  // The new run is 1 of them.
    }
  }

  mean[@degree]
}

// How often x has to be a knot of this curve when it's written with a degree at least its own.
spec fn Curve.repeats_at_degree(self, degree: Int, x: F64) -> Int {
  if repeats(@knots, x) == 0 { 0 } else { repeats(@knots, x) + degree - @degree }
}

spec fn Curve.has_raised_knots_of(self, original: Curve) -> Bool {
  every x: F64 {
    if @start() < x < @end() { repeats(@knots, x) == original.repeats_at_degree(@degree, x) }
  }
}
