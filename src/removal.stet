// Knot removal, with a bound on how far the curve moves.
//
// It guesses control points for the curve without the knot, and then inserts the knot again. That
// gives two curves with the same knots, and the bound comes from comparing those. So a poor guess
// can make the bound large, but can't make it wrong.

part of nurbs

// At every parameter, the curve is within error_bound of the one that it came from.
pub data Removal { curve: Curve, error_bound: F64 }

// Working out a bound rounds too, and multiplying by this makes up for it.
const bound_margin = 1 + 4 * blend_error

// Removes one copy of the knot u, and one control point, if the bound fits the tolerance. The bound
// allows for rounding, so even a knot that was just inserted needs a tolerance above 0.
pub fn Curve.remove_knot(self, u: F64, tolerance: F64) -> Removal fails Problem {
  claim if succeeds { 0.0 <= result.error_bound <= tolerance }
  claim if fails :exceeds_tolerance(bound) { bound > tolerance or bound == F64.infinity() }
  claim if succeeds {
    result.curve.controls.size == @controls.size - 1
      and result.curve.degree == @degree
      and result.curve.has_domain(@start(), @end())
      and every x: F64 {
        repeats(result.curve.knots, x) == repeats(@knots, x) - Int(x == u)
      }
  }

  // Only the bound can stand in the way of a knot that's inside the domain.
  spec is_inner_knot = @start() < u < @end() and repeats(@knots, u) > 0

  claim (tolerance >= 0.0 and is_inner_knot) == (succeeds or fails :exceeds_tolerance(_))

  if not (tolerance >= 0.0) { fail :bad_tolerance }
  if not (@start() < u < @end()) { fail :not_an_inner_knot(u) }
  index = @span_before(u) + 1
  if @knots[index] != u { fail :not_an_inner_knot(u) }

  plan = @plan_removal(index) else fail :exceeds_tolerance(F64.infinity())
  error_bound = largest(plan.moves)
  if error_bound > tolerance { fail :exceeds_tolerance(error_bound) }

  var curve = self
  curve.remove_at(index, plan.reduced)
  Removal { curve, error_bound }
}

// A knot's bound doesn't depend on the tolerance, so a refusal tells what it would take.
pub proof fn refusal_names_enough(curve: Curve, u: F64, tolerance: F64) {
  claim if curve.remove_knot(u, tolerance) fails :exceeds_tolerance(bound) and bound.is_finite() {
    curve.remove_knot(u, bound).error_bound == bound
  }
}

// Removing knots[index] replaces the degree + 2 control points that end at controls[index] with
// `reduced`. `moves` has a bound for each of those but the first, which stays as it is. On any
// span, the curve moves by no more than the largest bound of that span's control points.
type RemovalPlan { reduced: List<ControlPoint>, moves: List<F64> }

// The index has to be that of the knot's first copy.
fn Curve.plan_removal(self, index: Size) -> RemovalPlan? {
  require @degree < index < @controls.size

  claim if result is some(plan) {
    plan.reduced.size == @degree + 1 and plan.moves.size == @degree + 1
  }

  first = index - @degree - 1
  reduced = try guess_reduced(@controls[first..=index], @knots[first..=index + @degree + 1])
  moves = List.filled_by(@degree + 1, i => {
    @bound_move(first + i + 1, reduced[i], reduced[min(i + 1, @degree)], @knots[index])
  })

  if not moves.all(move => move.is_finite()) { return none }
  RemovalPlan { reduced, moves }
}

fn Curve.remove_at(edit self, index: Size, reduced: [ControlPoint]) {
  require @degree < index < @controls.size, reduced.size == @degree + 1

  claim @degree == old @degree and @controls.size == old @controls.size - 1
  claim identical(@knots, (old @knots)[..index] + (old @knots)[index + 1..])

  @controls[index - reduced.size..index].copy_from(reduced)
  _ = @controls.remove(index)
  _ = @knots.remove(index)
}

// Returns control points that give nearly these when the middle knot is inserted, or none if that
// would take a weight that isn't positive.
//
// Insertion makes controls[i] from reduced[i - 1] and reduced[i], which is one equation too many.
// They're solved inward from both ends, for as long as that shrinks errors, and the one where the
// two runs meet is left out.
fn guess_reduced(controls: [ControlPoint], knots: [F64]) -> List<ControlPoint>? {
  require controls.size >= 2, knots.size == 2 * controls.size - 1

  claim if result is some(reduced) { reduced.size == controls.size - 1 }

  last = controls.size - 1
  u = knots[last]
  equations = List.filled_by(controls.size, i => {
    if i == 0 {
      (0.0, 1.0)
    } else if i == last {
      (1.0, 0.0)
    } else {
      shares(knots[i], knots[i + last], u)
    }
  })

  var left_out = 1
  while left_out < last and equations[left_out].1 >= equations[left_out + 1].0 { left_out += 1 }

  var reduced = controls[..left_out] + controls[left_out + 1..]
  for i in 1..left_out {
    (share_before, share) = equations[i]
    reduced[i] = try unmix(controls[i], reduced[i - 1], share_before / share)
  }

  for i in reverse left_out + 1..last {
    (share, share_after) = equations[i]
    reduced[i - 1] = try unmix(controls[i], reduced[i], share_after / share)
  }

  reduced
}

// Returns the point that gives `mean` when it's mixed with `known`, whose share is `odds` times its
// own.
fn unmix(mean: ControlPoint, known: ControlPoint, odds: F64) -> ControlPoint? {
  weight = mean.weight + (mean.weight - known.weight) * odds
  position = mean.position + (mean.position - known.position) * (odds * known.weight / weight)
  if is_weight(weight) and position.is_finite() { ControlPoint { position, weight } } else { none }
}

// Bounds the effect of replacing controls[i] with the point that inserting u makes from a and b.
//
// If points P with weights w become Q and v, the curve's point C moves by a weighted mean of
// (Q - P) + (v - w) / v * (P - C). And C is a mean of control points within `degree` places of P.
fn Curve.bound_move(self, i: Size, a: ControlPoint, b: ControlPoint, u: F64) -> F64 {
  require i < @controls.size

  (low, high) = (@knots[i], @knots[i + @degree + 1])
  if low == high { return 0.0 }  // This point has no influence anywhere.

  before = @controls[i]
  after = blend(a, b, low, high, u)
  var shift = distance(before.position, after.position)
  var weight_change = (after.weight - before.weight).abs() / after.weight
  if low < u < high {
    shift += distance(a.position.abs().max(b.position.abs()) * blend_error, point(0, 0))
    weight_change += blend_error
  } else if after == before {
    return 0.0
  }

  shift += F64.smallest_normal()  // Below this, rounding errors stop shrinking.

  (shift + weight_change * @furthest_neighbor(i)) * bound_margin
}
