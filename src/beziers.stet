// Stretches of a curve in Bezier form, which are cut smaller until they're simple enough to measure
// or to search. A stretch lies within the hull of its control points, whatever their weights.

part of nurbs

// The stretch of one span from the parameter low to high. Its control points are measured from an
// origin on the stretch itself, so a short one keeps all of its digits however far out it is.
type Bezier { low: F64, high: F64, origin: Point, controls: List<ControlPoint> }
  where controls.size >= 1

// Returns the stretch of a span from low to high, with its coordinates multiplied by scale.
fn Curve.bezier(self, span: Size, low: F64, high: F64, scale: F64) -> Bezier {
  require @degree <= span < @controls.size

  origin = @evaluate(span, low).scaled(scale).position
  knots = @knots[span - @degree..]
  var controls = @controls[span - @degree..=span].map(control => {
    scaled = control.scaled(scale)
    scaled.moved_to(scaled.position - origin)
  })

  de_boor(edit controls, knots, high, blend)
  de_boor_mirrored(edit controls, knots, low, high)
  Bezier { low, high, origin, controls }
}

fn Bezier.degree(self) -> Size { @controls.size - 1 }
fn Bezier.first(self) -> ControlPoint { @controls[0] }
fn Bezier.last(self) -> ControlPoint { @controls[@controls.size - 1] }

fn Bezier.controls_from(self, origin: Point) -> List<ControlPoint> {
  @controls.map(control => control.moved_to(control.position - origin))
}

// Returns the part up to u, by de Casteljau's algorithm.
fn Bezier.before(self, u: F64) -> Bezier {
  var controls = @controls_from(@first().position)
  for level in 1..controls.size {
    for i in reverse level..controls.size {
      controls[i] = blend(controls[i - 1], controls[i], @low, @high, u)
    }
  }

  Bezier { low: @low, high: u, origin: @origin + @first().position, controls }
}

fn Bezier.after(self, u: F64) -> Bezier {
  var controls = @controls_from(@last().position)
  for level in 1..controls.size {
    for i in 0..controls.size - level {
      controls[i] = blend(controls[i], controls[i + 1], @low, @high, u)
    }
  }

  Bezier { low: u, high: @high, origin: @origin + @last().position, controls }
}

// Uneven weights can crowd all of a stretch's movement into a few of its parameters.
fn Bezier.has_even_weights(self) -> Bool {
  var lightest = @first().weight, heaviest = lightest
  for control in @controls {
    lightest = min(lightest, control.weight)
    heaviest = max(heaviest, control.weight)
  }

  heaviest <= 4 * lightest
}

// Returns the parameter at which the two ends pull equally hard, or none if no float lies between
// them. Cutting there evens out any weights in a few steps, where halving could take a thousand.
fn Bezier.middle(self) -> F64? {
  imbalance = (@last().weight.ln() - @first().weight.ln()) / F64(max(@degree(), 1))
  fraction = (1 / (1 + imbalance.exp())).clamp(F64.epsilon(), 1 - F64.epsilon())
  nearest_between(@parameter_at(fraction), @low, @high)
}

fn Bezier.parameter_at(self, fraction: F64) -> F64 { rescale(fraction, 0, 1, @low, @high) }
