// Knot insertion, by Boehm's algorithm.

part of nurbs

// Returns the same curve with one more knot, at u, and one more control point.
pub fn Curve.insert_knot(self, u: F64) -> Curve fails Problem {
  claim succeeds == @covers(u)
  claim if succeeds {
    result.controls.size == @controls.size + 1
      and result.degree == @degree
      and result.has_domain(@start(), @end())
      and is_permutation(result.knots, @knots + [u])
  }

  @refine([u])
}

// Inserts all of these knots in one pass. They may be in any order, and may be repeated.
pub fn Curve.refine(self, added: [F64]) -> Curve fails Problem {
  claim succeeds == every u in added { @covers(u) }
  claim if succeeds {
    result.controls.size == @controls.size + added.size
      and result.degree == @degree
      and result.has_domain(@start(), @end())
      and is_permutation(result.knots, @knots + added)
  }

  if added.first_where(u => not @covers(u)) is some(u) { fail :outside_domain(u) }
  @insert_ascending(added.sorted())
}

fn Curve.insert_ascending(self, added: [F64]) -> Curve {
  proved require is_ascending(added) and every u in added { @covers(u) }
  claim result.controls.size == @controls.size + added.size and result.degree == @degree
  claim result.has_domain(@start(), @end())
  claim is_permutation(result.knots, @knots + added)

  // The new curve is built from the left. So far it stands for this many old knots and controls.
  var copied = 0
  var knots = List<F64>(), controls = List<ControlPoint>()
  for inserted, u in added {
    invariant 0 <= copied <= @controls.size and knots.size == controls.size == copied + inserted
    invariant if inserted == 0 {
      copied == 0
    } else {
      copied > @degree
        and knots[@degree] == @start()
        and @is_span_of(copied - 1, added[inserted - 1])
        and knots[knots.size - 1] == added[inserted - 1]
    }

    invariant are_knots(knots)
    invariant is_permutation(knots, @knots[..copied] + added[..inserted])

    reach = @span_after(u) + 1
    knots.extend(@knots[copied..reach])
    controls.extend(@controls[copied..reach])
    copied = reach

    size = controls.size
    controls.push(controls[size - 1])
    for i in reverse size - @degree..size {
      high = @knots[i + @degree - inserted]
      controls[i] = blend(controls[i - 1], controls[i], knots[i], high, u)
    }

    knots.push(u)
  }

  knots.extend(@knots[copied..])
  controls.extend(@controls[copied..])
  Curve { degree: @degree, controls, knots }
}

spec fn Curve.has_domain(self, start: F64, end: F64) -> Bool { @start() == start and @end() == end }
