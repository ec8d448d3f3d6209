// Knot insertion, by Boehm's algorithm.
//
// Each new control point is made from the last, so rounding them would add up over many knots. What
// rounding leaves out is carried along instead, and each point is in effect rounded just once.

part of nurbs

// Returns the same curve with one more knot, at u, and one more control point.
pub fn Curve.insert_knot(self, u: F64) -> Curve fails Problem {
  claim succeeds == @covers(u)
  claim if succeeds {
    result.controls.size == @controls.size + 1
      and result.degree == @degree
      and result.has_domain(@start(), @end())
      and is_permutation(result.knots, @knots + [u])
  }

  @refine([u])
}

// Inserts all of these knots in one pass. They may be in any order, and may be repeated.
pub fn Curve.refine(self, added: [F64]) -> Curve fails Problem {
  claim succeeds == every u in added { @covers(u) }
  claim if succeeds {
    result.controls.size == @controls.size + added.size
      and result.degree == @degree
      and result.has_domain(@start(), @end())
      and is_permutation(result.knots, @knots + added)
  }

  if added.first_where(u => not @covers(u)) is some(u) { fail :outside_domain(u) }
  @insert_ascending(added.sorted())
}

fn Curve.insert_ascending(self, added: [F64]) -> Curve {
  proved require is_ascending(added) and every u in added { @covers(u) }
  claim result.controls.size == @controls.size + added.size and result.degree == @degree
  claim result.has_domain(@start(), @end())
  claim is_permutation(result.knots, @knots + added)

  // The new curve is built from the left. So far it stands for this many old knots and controls.
  var copied = 0
  var knots = List<F64>(), controls = List<ControlPoint>()

  // What rounding left out of the last degree + 1 controls. An old one has lost nothing.
  var rests = List.filled(@degree + 1, Vec4<F64>.zero())
  for inserted, u in added {
    invariant 0 <= copied <= @controls.size and knots.size == controls.size == copied + inserted
    invariant if inserted == 0 {
      copied == 0
    } else {
      copied > @degree
        and knots[@degree] == @start()
        and @is_span_of(copied - 1, added[inserted - 1])
        and knots[knots.size - 1] == added[inserted - 1]
    }

    invariant are_knots(knots)
    invariant is_permutation(knots, @knots[..copied] + added[..inserted])

    needed = @span_after(u) + 1
    knots.extend(@knots[copied..needed])
    controls.extend(@controls[copied..needed])
    for k in 0..rests.size { rests[k] = rests.get(k + needed - copied) else Vec4.zero() }
    copied = needed

    first = controls.size - @degree
    controls.insert(first, controls[first - 1])
    for k in 0..@degree {
      i = first + k
      a = PreciseControl { rounded: controls[i], rest: rests[k] }
      b = PreciseControl { rounded: controls[i + 1], rest: rests[k + 1] }
      blended = blend_precisely(a, b, knots[i], @knots[i + @degree - inserted], u)
      controls[i] = blended.rounded
      rests[k] = blended.rest
    }

    knots.push(u)
  }

  knots.extend(@knots[copied..])
  controls.extend(@controls[copied..])
  Curve { degree: @degree, controls, knots }
}
