// How far a curve itself gets from a point, which can be far less than its control points do.

part of nurbs

// A stretch is searched only if it could get this many times as far as the furthest point so far.
const worth_searching = 1.1

// So the curve may really get this many times as far as was found.
const max_shortfall = worth_searching

// A few dozen cuts even out any weights. Stopping early could only make a size too small.
const max_cuts_per_span = 1000

fn Curve.furthest_from(self, anchor: Point, is_enough: fn(F64) -> Bool) -> F64 {
  @furthest_in_spans(@span_after(@start()), @span_before(@end()), anchor, is_enough)
}

// Returns how far these spans get from the anchor. Most callers only need to know that they get far
// enough, so it stops as soon as `is_enough` says so of the furthest that it has found.
fn Curve.furthest_in_spans(
  self,
  first: Size,
  last: Size,
  anchor: Point,
  is_enough: fn(F64) -> Bool,
) -> F64 {
  require @degree <= first <= last < @controls.size

  // Below the smallest normal float, cutting a stretch would round it away.
  end = @evaluate(last, @knots[last + 1]).position
  var furthest = max(distance(anchor, end), F64.smallest_normal())
  for span in first..last + 1 {
    if is_enough(furthest) { break }

    (low, high) = (@knots[span], @knots[span + 1])
    hull = furthest_control(@controls[span - @degree..=span], anchor)
    if low < high and hull > worth_searching * furthest {
      furthest =
        furthest_on_bezier(@piece_of_spans(span, span, low, high).controls, anchor, furthest)
    }
  }

  furthest
}

// Returns how far the Bezier curve gets from the anchor, or `known` if that's about as far or more.
fn furthest_on_bezier(controls: [ControlPoint], anchor: Point, known: F64) -> F64 {
  require controls.size >= 1

  scale = 0.125  // No distance overflows at this scale.
  scaled = controls.map(control => control.moved_to(control.position * scale))
  var waiting: List<Bezier> = [
    Bezier { low: 0, high: 1, origin: -anchor * scale, controls: scaled },
  ]
  var furthest = known * scale
  for _ in 0..max_cuts_per_span {
    bezier = waiting.pop() else break
    u = bezier.middle() else panic("there are floats between 0 and 1")
    for half in take [bezier.before(u), bezier.after(u)] {
      furthest = max(furthest, furthest_control([half.first(), half.last()], -half.origin))
      if furthest_control(half.controls, -half.origin) > worth_searching * furthest {
        waiting.push(Bezier { ..half, low: 0, high: 1 })
      }
    }
  }

  furthest / scale
}
