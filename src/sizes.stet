// How large a curve is. Its control points nearly always tell, but a light one can be any distance
// off and hardly draw the curve toward it. So they're checked against points of the curve itself.

part of nurbs

// A curve's size is never over this many times as far as it gets from its start.
const max_oversize = 8.0

// A stretch is searched only if it could get this many times as far as the furthest point so far.
const worth_searching = 1.1

// A few dozen cuts even out any weights. Stopping early could only make a size too small.
const max_cuts_per_span = 1000

// A clamped curve's size as seen from the anchor, and how far moving its knots may change its
// shape. A control point that's further from the anchor than full_pull has to be a light one:
// its share of any position, times its distance, is no more than about full_pull.
type Leeway { anchor: Point, size: F64, full_pull: F64, allowed: F64 }

fn Curve.leeway(self) -> Leeway { @leeway_from(@controls[0].position) }

fn Curve.leeway_from(self, anchor: Point) -> Leeway {
  (first, last) = (@span_after(@start()), @span_before(@end()))
  polygon = furthest_control(@controls, anchor)
  size = @limit_size(polygon, max_oversize, anchor, first, last)

  // Far points needn't be light, if they cancel out. Their distances can't, so those tell which.
  var full_pull = size
  if size < polygon {
    uncanceled = @distances_from(anchor)
    full_pull = max(size, uncanceled.limit_size(polygon, worth_searching, point(0, 0), first, last))
  }

  // A tiny curve far from the origin can't be held to less than two blends' own rounding.
  allowed = max_distortion * size + 2 * blend_error * capped(distance(anchor, point(0, 0)))
  Leeway { anchor, size, full_pull, allowed }
}

// Returns the curve with each control point laid on the x axis, at its distance from the anchor.
fn Curve.distances_from(self, anchor: Point) -> Curve {
  controls = @controls.map(control => {
    control.moved_to(point(capped(distance(anchor, control.position)), 0))
  })

  Curve { degree: @degree, controls, knots: @knots }
}

// Returns the size, or `factor` times as far as these spans get from the anchor if that's less.
fn Curve.limit_size(self, size: F64, factor: F64, anchor: Point, first: Size, last: Size) -> F64 {
  require @degree <= first <= last < @controls.size

  // Below the smallest normal float, cutting a stretch would round it away.
  end = @evaluate(last, @knots[last + 1]).position
  var furthest = max(distance(anchor, end), F64.smallest_normal())
  for span in first..last + 1 {
    if size <= factor * furthest { break }

    (low, high) = (@knots[span], @knots[span + 1])
    hull = furthest_control(@controls[span - @degree..=span], anchor)
    if low < high and hull > worth_searching * furthest {
      furthest =
        furthest_on_bezier(@piece_of_spans(span, span, low, high).controls, anchor, furthest)
    }
  }

  min(size, factor * furthest)
}

// Returns how far the Bezier curve gets from the anchor, or `known` if that's about as far or more.
fn furthest_on_bezier(controls: [ControlPoint], anchor: Point, known: F64) -> F64 {
  require controls.size >= 1

  scale = 0.125  // No distance overflows at this scale.
  scaled = controls.map(control => control.moved_to(control.position * scale))
  var waiting: List<Bezier> = [
    Bezier { low: 0, high: 1, origin: -anchor * scale, controls: scaled },
  ]
  var furthest = known * scale
  for _ in 0..max_cuts_per_span {
    bezier = waiting.pop() else break
    u = bezier.middle() else panic("there are floats between 0 and 1")
    for half in take [bezier.before(u), bezier.after(u)] {
      furthest = max(furthest, furthest_control([half.first(), half.last()], -half.origin))
      if furthest_control(half.controls, -half.origin) > worth_searching * furthest {
        waiting.push(Bezier { ..half, low: 0, high: 1 })
      }
    }
  }

  furthest / scale
}
