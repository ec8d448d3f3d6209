# nurbs
Rational B-spline curves (NURBS) of any degree, in the plane or in space, as a Stet package. It checks a curve's description, evaluates positions and derivatives, builds exact circles, finds closest points and lengths, and changes a curve's knots and degree without changing its shape.

Add it to your project with `stet add DIR geometry/nurbs`, where DIR is this folder.

```stet
import geometry/nurbs { Curve, point }

fn main() {
  // A degree, the control points, their weights and the knots. point also takes a z.
  points = [point(1, 0), point(1, 1), point(0, 1)]
  curve = Curve.new(2, points, [1, 1, 2], [0, 0, 0, 1, 1, 1])

  found = curve.derivatives(0.5, 1)
  Console.print("x is {found[0].x.to_fixed(2)}, and changes by {found[1].x.to_fixed(2)}")

  finer = curve.insert_knot(0.25)
  tidied = finer.simplify(tolerance: 1e-9)
  Console.print("{finer.controls.size} control points, and then {tidied.curve.controls.size}")
}
```
```text
x is 0.60, and changes by -1.28
4 control points, and then 3
```

demo/main.stet is a longer example, which joins lines to an arc and morphs one curve toward another. Run it with `stet run demo/main.stet`.

## Calls
A curve never changes, so each call returns a new one. Read it back by `degree`, `knots`, `controls`, `points()` and `weights()`. Points are std's `Vec3<F64>`, and aren't multiplied by their weights.

| Call | What it gives |
|-|-|
| `Curve.new(degree, points, weights, knots)` | A checked curve. There are `points.size + degree + 1` knots, which needn't be clamped and may repeat any number of times. |
| `circle(center, radius)`, `arc(center, radius, start_angle, sweep)` | A quadratic curve over 0 to 1. Angles are in radians, and a last argument can give the `Plane`. |
| `curve.start()`, `end()`, `covers(u)` | The domain, which runs from `knots[degree]` to `knots[points.size]`. |
| `curve.position(u)`, `sample(segments)` | One point, or a polyline at evenly spaced parameters. |
| `curve.derivatives(u, order)` | The position and each derivative up to that order. At a corner, add `:before` for the side that arrives. |
| `curve.insert_knot(u)`, `refine(knots)` | The same curve, with one more control point for each knot. |
| `curve.split(u)`, `trim(start, end)` | Pieces, which keep their parameters. |
| `curve.clamp()`, `with_domain(start, end)` | The same shape with clamped knots, on its own domain or another. |
| `curve.reverse()` | The curve running the other way, on exactly the same domain. |
| `curve.raise_degree(steps)` | The same curve, clamped, with a higher degree. |
| `join(curves, tolerance)` | One curve through them all. Each has to start within the tolerance of where the last ended. |
| `make_compatible(a, b)` | Both curves with the same degree and knots. b is moved to a's domain. |
| `curve.remove_knot(u, tolerance)` | A `Removal`, which is the `curve` without that knot and an `error_bound`. |
| `curve.simplify(tolerance)` | A `Removal` of all the knots that fit the tolerance together. A closed curve stays closed. |
| `curve.closest_point(point)` | A `Closest`, with the `parameter`, its `side`, the curve's `position` there and its `distance` from the point. |
| `curve.length()`, `length_between(start, end)` | The length along the curve. Doubling back counts each time, and a jump adds nothing. |
| `curve.parameter_at_length(length)` | The parameter that's this far from the start. |
| `curve.equal_parts(count)` | The count + 1 parameters at equal lengths, from exactly the start to exactly the end. |

`Curve.new` fails with an `Invalid`, which has a `flaw` and a `position`. Arcs fail with a `BadArc`, and the rest with a `Problem`, such as a parameter outside the domain. Each prints as a sentence.

One refinement keeps every position within the slack, which is defined below, however many knots it adds, since each new control point is rounded just once. It keeps the length too, except where that one rounding changes it by more. That takes very short spans far from the origin: a cubic that's 0.18 long near (500000, 4000000) has the slack 1.45e-8, and gains 3e-10 in 100,000 spans, but 2.6e-8 in a million. Separate calls each round again, so pass all of the knots to one `refine`.

Raising rounds again at each step, so very many steps far from the origin can move a curve, and change its length, by more than the slack. That same cubic moves by a third of its slack in 10 steps, and by 10 slacks in 200.

A computed parameter seldom hits a knot's last digit, so cutting and matching let a knot give way to a value that's *near* it: all of the knot's copies take that value. The knot has to be strictly inside the domain, and the two may differ by no more than both of these:
- 1e-12 times the larger in size of the domain's two ends;
- a billionth of the narrower of the two nonempty spans beside the knot.

So splitting at `0.1 + 0.2` gives the pieces of a cut at the knot 0.3, on exactly the domains that you asked for. In matching, the second curve's knots give way, going by its own spans once it's moved. Each takes the closest of the first curve's, or the lower on a tie. The first curve's knots never move, and knots that differ within one curve stay different. When nothing is near a knot, both use exactly the values that they're given.

A sliver of a span has the right positions, but its derivatives are noise. One can still arise:
- from `insert_knot` or `refine`, which use exactly the value that they're given, as `remove_knot` does;
- from a miss that's over either limit, as it can be beside a very narrow span, or a cut just inside an end of the domain;
- when both ends of a trim are near the same knot, which then stays;
- when giving way would change the shape by more than `with_domain` may, which is about a billionth of the curve's size, so the knot stays;
- when a curve has one already, which matching passes on to the other.

To avoid making one, pass the knot's own value from `curve.knots`.

A join shifts each piece's domain and never stretches it, so a short piece far along a path can be refused as `knots_too_coarse`, as one on 0 to 0.001 can after a curve that ends at 100,000. Give it a wider domain first. A join also scales each piece's weights to match the last, so a long path's weights can get far from 1: 1,000 arcs with the weights 1, 1, 2 end with 1e301.

Joining never turns a piece around, so `reverse` one that runs the wrong way. That puts its control points and weights in the opposite order, and mirrors its knots, outer ones included: u becomes start + end − u, rounded to a float. At a jump, the arriving and leaving sides change places. A clamped curve's two end points swap exactly, and an unclamped one's within the limit for moving a curve. Reversing twice gives back the points and weights, but a knot can be off by rounding.

Floats are finest near 0, so knots that crowd there may not fit at the other end. One that would round onto an end takes the neighboring float, and so do those that would merge into a jump. If the shape would still change by more than `with_domain` may, as it can with knots at 1e-12 and 3e-12 on 0 to 1, reversing is refused as `knots_too_coarse`. An outer knot whose mirror image is too large for a float is refused as `out_of_range`.

An error bound is on the distance between the two curves at any one parameter, and includes rounding. So give even an unneeded knot some tolerance, such as 1e-12 of the largest coordinate, and more if the weights are far apart. The bound errs on the high side, most of all where weights differ.

A curve is *closed* if its two end positions are within the slack of each other. After simplifying they're still within that distance, since a knot whose removal would open the curve stays, even if it fits the tolerance. That's the slack of the curve that you passed in, and the simplified curve's own can be smaller. `remove_knot` goes by the tolerance alone, so it can open a closed curve.

A cubic with a million control points took about half a second or less to sample, refine, raise, reverse, cut up or join, 2 seconds to cut up just beside each knot, and 4 to simplify. A short trim doesn't read the rest of the curve, unless giving way would change the shape by nearly the limit or more. A position takes time in proportion to the square of the degree, and so does each control point in each step of raising.

## Closest points and lengths
This cuts a curve where someone clicked. A click past an end gives that end, where there's nothing to cut.

```stet
import geometry/nurbs { point }

fn main() {
  circle = nurbs.circle(point(0, 0), 5)
  click = circle.closest_point(point(6, 8))
  if circle.start() < click.parameter < circle.end() {
    (first, rest) = circle.split(click.parameter)
    Console.print("{first.length().to_fixed(3)} and {rest.length().to_fixed(3)} long")
  }

  holes = circle.equal_parts(12).map(u => circle.position(u))
  Console.print("the second hole is {holes[1].y.to_fixed(3)} up")
}
```
```text
4.636 and 26.779 long
the second hole is 2.500 up
```

These calls take no tolerance. Their *slack* is the limit for moving a curve: a billionth of its size, or the rounding of its coordinates if that's more. The size is how far the clamped curve's control points get from its start, or eight times as far as the curve itself gets from there, if that's less. How far it gets is found from points on it, and can be a tenth short. So a far, light control point doesn't widen the slack: a half circle of radius 10 in one piece has the size 160. Where a million control points have such a point in every span, finding the size adds about half a second to a call.
- No parameter is closer than the closest point by more than the slack. Inside a smooth stretch, the line from your point meets the curve at a right angle, apart from rounding.
- Of separate places that tie apart from rounding, you get the lowest, so a circle's center gives its start, and a click on a crossing gives the earlier pass. That holds on any domain, if a float parameter comes within a tenth of the slack of the place.
- On a closed curve, a closest place just before the end that ties with the start gives the start. That reaches further when the curve is far from the origin. Clicked from 1 away, a circle of radius 50 can move a place by about 1e-6 if it's about the origin, and by about 2.5e-4 if it's about (4e6, 4e6).
- Both sides of a jump count, and the arriving one wins a tie. Only then is the `side` `:before`, and the point is `derivatives(u, 0, :before)[0]` and not `position(u)`.
- A length is right to within the slack, or a billionth of itself if that's more. So is the length up to a parameter that you asked for. Where the curve stands still, you get the lowest such parameter.
- The length 0 gives exactly the start. Otherwise the whole length gives exactly the end, and so does one that's over it by no more than that limit.
- A place within a tenth of the slack of a knot or an end, along the curve and with no jump between, is given as exactly that knot, so a cut there leaves no sliver. Of several, you get the lowest, unless the end is promised above.
- Where floats are too coarse to hold the parameter, you get the best one that they can hold, so equal parts can repeat a parameter.

| Refusal | Why |
|-|-|
| `bad_point` | The point isn't finite. |
| `outside_domain(u)`, `reversed_range` | A parameter is outside the domain, or the two are in the wrong order. |
| `bad_length`, `beyond_end(whole)` | The length is negative or NaN, or it's longer than the curve. |
| `no_length` | A curve of no length has no equal parts. |
| `out_of_range` | The length or the distance is too large for a float. When a length is right at the largest float, a part of it may be refused too. |

On a smooth cubic with a million control points, a length or a closest point took under a second, and a million equal parts 2 or 3 seconds. Sharp turns cost more: with a hairpin in every span, those were about 10 and 20 seconds. On a hundred control points, a closest point took 0.05 ms, and 0.8 ms with such hairpins. `length_between` reads only its own stretch, but the others read the whole curve each time, so use `equal_parts` and not many calls of `parameter_at_length`.

## What's proved
The proofs are about counts, knots, control points and refusals. These are only tested, for every call:
- Where a curve lies, even at its ends. So it isn't proved that a shape is kept, that an error bound holds, that a closest point is the closest, or that a length is right.
- When a call is refused as `out_of_range`, `knots_too_coarse`, `no_length`, `bad_plane` or `too_large`, unless a rule below says that it succeeds.
- That a gap or a distance is measured correctly, if it's below about 1e-140 or above about 1e140.

Here, *clamped* means that each end of the domain is a knot exactly degree + 1 times, with no knots beyond it. These are proved:
- **Descriptions.** One is accepted exactly when it's valid, and the curve holds just what was given. A refusal names a flaw that's really at its position. Counts are checked first, then points, weights and knots.
- **Every curve** that a call returns has matching counts, finite points, positive weights, knots that never decrease and a domain that isn't empty. In part, that rests on the checks in the next section.
- **A position** is given exactly when its parameter is in the domain.
- **Inserting** a knot succeeds anywhere in the domain. It adds that knot and exactly one control point, and keeps the degree and the domain. Refining does the same for each knot.
- **Cutting.** A split succeeds anywhere strictly inside the domain, and a trim on any nonempty range in it. Each piece has exactly the domain that you asked for. Inside that, it has just the knots that the whole had, except that a knot may be gone if it's near just one of the piece's ends.
- **Raising** gives the degree that you asked for, on the same domain, and repeats each inner knot once more for each step. A clamped curve keeps its first and last control points.
- **Moving** a curve by `with_domain` gives exactly that domain, and a clamped curve keeps all of its control points.
- **Reversing** gives the same degree, exactly the same domain, and the same control points and weights in the opposite order. The result is clamped just when the old curve was, which rests in part on a check. It's refused only as `out_of_range` or `knots_too_coarse`. That the knots are mirrored is only tested.
- **Matching** gives two curves with the same knots and the higher of their degrees. Each inner knot is repeated just as often as one of them needs, once the second has moved and its knots have given way. A knot gives way only to the first curve's closest, and only if that's near. Matching succeeds if the second curve is on the first's domain, or can be moved there.
- **Joining** gives the highest of the curves' degrees. If they're clamped, and not all of degree 0, it never closes a gap that's over the tolerance, and a refused gap is the first such one, with its size. If their domains already meet and the tolerance is valid, only a gap can stop it.
- **Removing** a knot takes away one copy of it and one control point, and leaves the other knots alone. The error bound that it reports is never above the tolerance. With a valid tolerance, an inner knot is refused only by giving its bound. If that's finite, asking again with it as the tolerance succeeds.
- **Simplifying** always finishes, and reports a bound that's never above the tolerance. It adds no knots, and removes only those strictly inside the domain. That it removes all that it can is only tested.
- **An arc** is quadratic, over 0 to 1. It's refused for its center, radius or angles exactly when one of them is invalid. That the refusal names the right one is only tested.
- **A closest point** has a parameter in the domain, and a finite distance that's measured from its position. If the side is `:after`, that position is the curve's at the parameter. The side is `:before` only at an inner knot that's repeated more often than the degree. It's refused as `bad_point` exactly when your point isn't finite, and otherwise only as `out_of_range`.
- **A length** between two parameters is refused if they're outside the domain or out of order, and otherwise only as `out_of_range`. Equal ones give 0.
- **The parameter at a length** of 0 is the start. `bad_length` is given exactly for a negative length or NaN.
- **Equal parts** give count + 1 parameters, which never decrease and run from exactly the start to exactly the end. They're refused only as `no_length`.
- **No index is out of range,** and no integer overflows. `sample(0)` and `equal_parts(0)` are a caller's mistakes, and panic.

## What's checked on every call
- A blend of two points is a number, moved knots are in order, and an arc's weights and knots are valid. If one weren't, the call would panic. No test has made that happen.
- Moving a curve to another domain, as joining and matching may, estimates how far rounding its knots would change its shape, and refuses if that's too far. The same estimate decides whether a knot gives way.
- Reversing makes that estimate too, and compares the control points of the two curves once they're clamped. It would panic if mirrored knots were out of order, or an inner one left the domain. No test has made that happen.
- When knots give way, the domain's ends stay, a knot's copies move together, and knots that differed stay different and in order. If they didn't, the call would panic. No test has made that happen.
- The parameter at a length is in the domain, a search for the closest point finds some place, and scaled coordinates are finite. Otherwise the call would panic. No test has made that happen.

## What's only tested
These are tested against the textbook's definition, on random curves of degree 0 to 5 and a few of higher degree:
- Positions and derivatives up to the eighth are right, on both sides of a knot, and arcs lie on their circles.
- Inserting, splitting, raising, joining and matching keep the shape, apart from rounding, knots that give way and the gaps that a join closes.
- Refining rounds each new control point just once, and a million knots keep a curve in survey coordinates within its slack.
- A near knot does give way, so that a cut has the points and tangents of one at the knot, and a match adds no knot there. The shape stays within its limit, and a knot that would take it over stays without holding back the others.
- A curve never moves further than its error bound. Each term of the bound has curves on which it alone matters, and each span is checked during simplifying. Bounds as small as rounding are checked in exact fractions.
- An inserted knot can be removed again, and simplifying leaves none that would fit the rest of the tolerance, but for those that keep a closed curve closed. It undoes 1,000 insertions in a cubic, but at higher degrees rounding can keep some.
- A closed curve is still closed after simplifying.
- A reversed curve starts where the old one ended, ends where it started, and has its shape in between, however its knots crowd. Ordinary curves aren't refused.
- Moved knots, mirrored knots and samples land on the nearest float, by comparison with exact fractions.
- The estimate for a new domain is close, a usable domain is accepted, and knots that differed stay different.
- The limits in NOTES.md on a changed shape, a full turn and parallel axes are each tried from both sides.
- A join measures the gaps that its proof leaves out, succeeds when it has to move knots, and keeps its curves' shapes whatever their weights.
- No point is closer than the closest, by a dense search, and by trying every parameter where floats are coarse. It meets the curve at a right angle, and ties go to the lowest, on domains out to 1e15.
- Lengths agree with the limit of inscribed polylines, and refining, raising and cutting up keep them. Their error is estimated, and not bounded. The parameter at a length is right, and the whole length gives the end.
- The size is what's described above. Closest points and lengths stay within the slack when control points are up to 1e300 times as far off as the curve, and the estimate for a move is as close as on other curves.
- A place is pulled to a knot just within a tenth of the slack, and never across a jump. That the searches for these places and lengths come to an end is only tested too.
- Numbers from 5e-324 to 1.8e308 give a result or a refusal, and no panic. Near those limits, a derivative can be refused because a step on the way to it overflows. A control point that's over 1e308 times as far off as its curve has a share that's too small for a float, so that curve's positions lose digits.
