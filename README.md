# nurbs
This Stet package works with rational B-spline curves (NURBS), the form in which design programs exchange curves. They can have any degree, and lie in the plane or in space. Use it to check a curve's description, find its points and tangents, build exact circles, measure along it, and cut, join or simplify it.

## Getting started
Add the package to your project with `stet add DIR geometry/nurbs`, where DIR is this folder.

A curve is described by its degree, its *control points*, a positive *weight* for each of those, and its *knots*. The knots are a list of parameter values that says where each control point has influence. They never decrease, and there are `points.size + degree + 1` of them. This program describes a quarter circle, evaluates it, adds a knot, and then removes the knots that aren't needed.

```stet
import geometry/nurbs { Curve, point }

fn main() {
  // A degree, the control points, their weights and the knots. point also takes a z.
  points = [point(1, 0), point(1, 1), point(0, 1)]
  curve = Curve.new(2, points, [1, 1, 2], [0, 0, 0, 1, 1, 1])

  found = curve.derivatives(0.5, 1)
  Console.print("x is {found[0].x.to_fixed(2)}, and changes by {found[1].x.to_fixed(2)}")

  finer = curve.insert_knot(0.25)
  tidied = finer.simplify(tolerance: 1e-9)
  Console.print("{finer.controls.size} control points, and then {tidied.curve.controls.size}")
}
```
```text
x is 0.60, and changes by -1.28
4 control points, and then 3
```

This one cuts a circle where someone clicked, and spaces twelve holes around it.

```stet
import geometry/nurbs { point }

fn main() {
  circle = nurbs.circle(point(0, 0), 5)
  click = circle.closest_point(point(6, 8))

  // A click can land on an end, where there's nothing to cut.
  if circle.start() < click.parameter < circle.end() {
    (first, rest) = circle.split(click.parameter)
    Console.print("{first.length().to_fixed(3)} and {rest.length().to_fixed(3)} long")
  }

  holes = circle.equal_parts(12).map(u => circle.position(u))
  Console.print("the second hole is {holes[1].y.to_fixed(3)} up")
}
```
```text
4.636 and 26.779 long
the second hole is 2.500 up
```

For a longer example, run `stet run demo/main.stet`. It joins lines to an arc, and morphs one curve toward another.

## Calls
A curve's parameters run from `knots[degree]` to `knots[points.size]`, and that range is its *domain*. A *span* is the stretch from one knot to the next. A curve is *clamped* if each end of its domain is a knot exactly degree + 1 times, with none beyond it, so that it starts and ends on a control point. It can *jump* from one point to another at an inner knot that's repeated more often than the degree.

A curve never changes, so each edit returns a new one. You can read it back by `degree`, `knots`, `controls`, `points()` and `weights()`. Points are std's `Vec3<F64>`, and aren't multiplied by their weights.

| Call | What it gives |
|-|-|
| `Curve.new(degree, points, weights, knots)` | A checked curve. It needn't be clamped, and a knot may repeat any number of times. |
| `circle(center, radius)`, `arc(center, radius, start_angle, sweep)` | A quadratic curve over 0 to 1. Angles are in radians, and a last argument can give the `Plane`. |
| `curve.start()`, `end()`, `covers(u)` | The domain's ends, and whether u is in it. |
| `curve.position(u)`, `sample(segments)` | One point, or a polyline at evenly spaced parameters. |
| `curve.derivatives(u, order)` | The position and each derivative up to that order. At a corner or a jump, add `:before` for the side that arrives. |
| `curve.insert_knot(u)`, `refine(knots)` | The same curve, with one more control point for each knot. |
| `curve.split(u)`, `trim(start, end)` | Pieces, which keep their parameters. |
| `curve.clamp()`, `with_domain(start, end)` | The same shape, clamped, on its own domain or moved to another. |
| `curve.reverse()` | The curve running the other way, on exactly the same domain. |
| `curve.raise_degree(steps)` | The same curve, clamped, with a higher degree. |
| `join(curves, tolerance)` | One curve through them all. Each has to start within the tolerance of where the last ended, so reverse any that runs the wrong way. |
| `make_compatible(a, b)` | Both curves *matched*, with the same degree and knots. b is moved to a's domain. |
| `curve.remove_knot(u, tolerance)` | A `Removal`, which is the `curve` without that knot and an `error_bound` on how far it moved. |
| `curve.simplify(tolerance)` | A `Removal` of all the knots that fit the tolerance together. |
| `curve.closest_point(point)` | A `Closest`, with the `parameter`, its `side` of a jump, the `position` there and its `distance` from the point. |
| `curve.length()`, `length_between(start, end)` | The length along the curve. Doubling back counts each time, and a jump adds nothing. |
| `curve.parameter_at_length(length)` | The parameter that's this far from the start. |
| `curve.equal_parts(count)` | The count + 1 parameters at equal lengths, from exactly the start to exactly the end. |

`Curve.new` fails with an `Invalid`, which has a `flaw` and a `position`. Arcs fail with a `BadArc`, and the rest with a `Problem`, such as a parameter outside the domain. Each prints as a sentence, and nurbs.stet lists the problems.

## What's proved and what's only tested
The proofs are about counts, knots, control points and refusals. Where a curve lies is only tested. `stet prove --list-claims` prints each claim in full.

These are proved:
- A description is accepted exactly when it's valid, and the curve holds just what was given. A refusal names a flaw that's really at its position.
- Every curve that a call returns has matching counts, finite points, positive weights, knots that never decrease and a domain that isn't empty. In part, that rests on the checks below.
- A position is given exactly when its parameter is in the domain.
- Inserting a knot succeeds anywhere in the domain, and adds that knot and exactly one control point. Refining does the same for each knot.
- A split succeeds anywhere strictly inside the domain, and a trim on any nonempty range in it. Each piece has exactly the domain that you asked for. Inside that, it has the whole curve's knots, except that one which all but coincides with a cut may be gone.
- Raising gives the degree that you asked for, on the same domain, and repeats each inner knot once more for each step. A clamped curve keeps its first and last control points.
- Moving a curve gives exactly the domain that you asked for, and a clamped curve keeps its control points.
- Reversing keeps the degree and the domain, and puts the control points and weights in the opposite order. The result is clamped just when the old curve was.
- Matched curves have the same knots and the higher of their degrees, with no inner knot that neither needs once the second has moved. Matching succeeds whenever that move does.
- Joining gives the highest of the curves' degrees. If they're clamped, and not all of degree 0, it never closes a gap that measures over the tolerance, and a refused gap is the first such one. If their domains already meet and the tolerance is valid, only a gap can stop it.
- Removing a knot takes away one copy of it and one control point. Simplifying always finishes, and adds no knots. Neither reports a bound that's above the tolerance. If removing is refused with a finite bound, asking again with that as the tolerance succeeds.
- An arc is refused for its center, radius or angles exactly when one of them is invalid.
- A closest point's parameter is in the domain, and its distance is measured from its position. Unless it's on the arriving side of a jump, that's the curve's position at the parameter.
- A length is refused if its parameters are outside the domain or out of order, and otherwise only as `out_of_range`. The parameter at the length 0 is the start.
- Equal parts give count + 1 parameters, which never decrease and run from exactly the start to exactly the end.
- No index is out of range, and no integer overflows. `sample(0)` and `equal_parts(0)` are a caller's mistakes, and panic.

Some rules are checked on every call instead. The package would panic if a computed point weren't a number, moved knots fell out of order, an arc's description were invalid, or a search found no place in the domain. No test has made that happen. It also estimates how far moving any knot would change the shape, and doesn't make a move that's too far.

These are only tested:
- Positions and derivatives are right, and arcs lie on their circles.
- Inserting, cutting, raising, moving, reversing, joining and matching keep the shape, and moved knots land on the nearest float.
- A curve never moves further than its error bound. Simplifying removes all the knots that it can, and keeps a curve's ends together if they met.
- A closest point is the closest, a length is right, and the searches for them come to an end. A length's error is estimated, and not bounded.
- A refusal as `out_of_range`, `knots_too_coarse`, `no_length`, `bad_plane` or `too_large` comes only when it should.
- Distances below about 1e-140 or above 1e140 are measured correctly, and numbers from 5e-324 to 1.8e308 give a result or a refusal.
- The other rules in the fine print hold. Its times and most of its worked figures are just measurements.

The tests compare the package with the textbook's definition, on random curves of degree 0 to 5 and a few of higher degree. Bounds as small as rounding are checked in exact fractions.

## Fine print
NOTES.md has the rules that must always hold, and the details that aren't here.

### The slack
Calls that take no tolerance go by the curve's *slack*. That's a billionth of its size, plus the rounding of its coordinates, which is about 4e-15 of its start's distance from the origin.

The *size* is how far the control points get from the start once the curve is clamped, or eight times as far as the curve itself gets, if that's less. So a far control point with a tiny weight doesn't widen the slack. How far the curve gets is found from points on it, and can be a tenth short.

### Refining and raising
One refinement rounds each new control point just once, so it keeps every position within the slack. Separate calls each round again, so pass all of the knots to one `refine`.

Rounding matters most on a small curve far from the origin. A cubic that's 0.18 long near (500000, 4000000) has the slack 1.45e-8. Refining it adds 3e-10 to its length in 100,000 spans, but 2.6e-8 in a million.

Raising rounds again at each step, so very many steps far from the origin can move a curve, and change its length, by more than the slack. That cubic moves by a third of its slack in 10 steps, and by 10 slacks in 200.

### Moving, joining and reversing
These calls round the knots to new values, and so does matching. If that would change the shape by more than about the slack, they're refused as `knots_too_coarse`.

A join shifts each piece's domain and never stretches it, so a piece on 0 to 0.001 can be refused after a curve that ends at 100,000. Give it a wider domain first. A join also scales each piece's weights to match the last, so 1,000 arcs with the weights 1, 1, 2 end with 1e301.

Reversing takes each knot u, outer ones included, to the float nearest start + end − u, except that only an end of the domain lands on an end. The two sides of a jump change places. Reversing twice gives back the points and weights, but a knot can be off by rounding. Floats are finest near 0, so knots that crowd there, such as 1e-9 and 3e-9 on 0 to 1, may not fit at the other end. An outer knot whose mirror image is too large for a float is refused as `out_of_range`.

### Cutting and matching beside a knot
A computed parameter seldom hits a knot's last digit. Cutting there would leave a *sliver*, a span so narrow that its derivatives are noise, though its positions are right.

A value is *near* a knot that's strictly inside the domain if they differ by no more than both of these:
- 1e-12 times the larger in size of the domain's two ends;
- a billionth of the narrower of the two nonempty spans beside the knot.

In cutting and matching, a knot *gives way* to a value that's near it, which means that all of its copies take that value. So splitting at `0.1 + 0.2` gives the pieces of a cut at the knot 0.3, on exactly the domains that you asked for. Any other value is used just as it is. In matching, only the second curve's knots give way, going by its own spans once it's moved. Each takes the closest of the first curve's, or the lower on a tie, and knots that differ within one curve stay different.

To be sure of making no sliver, pass the knot's own value from `curve.knots`. Otherwise one can still arise in these ways:
- `insert_knot` and `refine` use exactly the value that they're given, as `remove_knot` does.
- A value can miss by too much to be near, or fall just inside an end of the domain.
- A knot stays if both ends of a trim are near it, or if giving way would change the shape by more than the slack.
- Matching passes on a sliver that one curve already has.

### Removing knots
An error bound is on the distance between the two curves at any one parameter. It includes rounding, and errs on the high side. So give even an unneeded knot some tolerance, such as 1e-12 of the largest coordinate. Give it more if the weights are far apart, or to undo many insertions far from the origin.

A curve is *closed* if its two ends are within the slack of each other. Simplifying keeps any knot whose removal would part them further, even if it fits the tolerance. That goes by the slack of the curve that you passed in, and not by the simplified curve's own, which can be smaller. `remove_knot` goes by the tolerance alone, so it can open a closed curve.

### Closest points and lengths
- No parameter is closer than the closest point by more than the slack. Inside a smooth stretch, the line from your point meets the curve at a right angle, apart from rounding.
- Places *tie* if their distances differ only by rounding, and you then get the lowest parameter. So a circle's center gives its start, and a click on a crossing gives the earlier pass, provided that a float parameter comes within a tenth of the slack of it.
- On a closed curve, a place just before the end can tie with the start. Clicked from 1 away, a circle of radius 50 can move a place by about 1e-6 if it's about the origin, and by 2.5e-4 if it's about (4e6, 4e6).
- Both sides of a jump count, and the arriving one wins a tie. Only on that side is the `side` `:before`, and the point is then `derivatives(u, 0, :before)[0]` and not `position(u)`.
- A length is right to within the slack, or a billionth of itself if that's more. So is the length up to a parameter that you asked for. Where the curve stands still, you get the lowest such parameter.
- The length 0 gives exactly the start. Otherwise the whole length gives exactly the end, and so does one that's over it by no more than that error. A longer one is refused as `beyond_end`, and a curve of no length has no equal parts.
- A place within a tenth of the slack of a knot or an end, along the curve and with no jump between, is given as exactly that knot. Of several, you get the lowest, unless the end is promised above.
- Where floats are too coarse to hold the parameter, you get the best one that they can hold, so equal parts can repeat a parameter.

### At the limits of a float
A length or a distance that's too large for a float is refused as `out_of_range`. When a length is right at the largest float, a part of it may be refused too. So may a derivative, if a step on the way to it overflows. A curve's positions lose digits if a control point is over 1e308 times as far off as the curve itself.

### Speed
These times are for a cubic with a million control points, on one core, and vary by about a factor of two between machines. test/large.stet takes the number of control points as its argument, and prints the times for a smooth curve.

| Job | Seconds |
|-|-|
| Sample, refine, raise, reverse, match, cut into a million pieces, or join those | 0.5 or less |
| Cut just beside each knot | 2 to 4 |
| Simplify | 2 to 4 |
| Find the length or a closest point | 0.4 |
| Find a million equal parts | 1.5 |
| With a hairpin in every span, find a closest point, the length, or a million equal parts | 2, 11 and 22 |
| With a far, light control point in every span, any call that needs the slack | about 1 more |

On a hundred control points, a closest point takes about 0.03 ms, or up to 1 ms with hairpins. `length_between` reads only its own stretch, and so does a short trim, nearly always. The other measurements read the whole curve each time, so use `equal_parts` and not many calls of `parameter_at_length`. A position takes time in proportion to the square of the degree, and so does each control point in each step of raising.
