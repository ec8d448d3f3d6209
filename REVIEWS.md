# Reviews

## 2027-01-07, at ecd8f51
Two bugs, both from rounding, and none in reversing. Weights are 1 in every example.

### What I tried
All of it went through a caller that isn't committed, and was compared with a separate model in exact fractions and 50-digit numbers.
- Closest points, lengths, equal parts, derivatives and the calls that keep the shape, on about 3,400 random curves of degree 0 to 5 (1,400 for lengths). They had jumps, stops, doubling back, unclamped ends, weights 1e8 apart and coordinates near 4e6.
- Reversing 27,000 curves with crowded knots. The ends always swapped within the limit. In three, the shape moved by up to 1.15 times the limit, which is an estimate.
- Error bounds on 38,000 simplified curves, 4,900 chains of ordinary edits, cuts just beside knots, clicks from very far away, and clicks at and near the centers of arcs.
- 55,000 curves with numbers from 5e-324 to 1.8e308. Nothing panicked or hung.
- Times, up to degree 1,100 and on 100,000 control points full of ties. Reversing a million took under a second.

### Bugs
**1. Where a long path crosses or retraces itself, a click on it can give the later pass.**
- Input: join, with the tolerance 0, the 603 lines through (−600, 0), (−599, 0), … (0, 0), (10, 0), (3, 5), (3, −5), each on 0 to 1. Ask for the closest point to (3, 0).
- Right answer: the parameter 600.3. The path goes through (3, 0) there and at 602.5, and README.md says "Of separate places that tie apart from rounding, you get the lowest". `position(600.3)` misses the click by 4.5e-13, which is all rounding, and the slack is 6e-7. With 100 or 300 lines before (0, 0), it does give 100.3 or 300.3.
- What it did: it gave 602.5, which is 20.6 further along the path. A cut at the click is then in the wrong place, with no warning.
- A smaller input: the polyline (0, 0), (10, 0), (0, 0), with the knots 1000, 1000, 1001, 1003, 1003. Clicks at (1, 0), (2, 0), … (9, 0) should give 1000.1, 1000.2, … 1000.9, as they give 0.1 to 0.9 on the domain 0 to 3. They gave 1000.1, **1002.6**, **1002.4**, 1000.4, 1000.5, 1000.6, **1001.6**, **1001.4** and 1000.9.
- README.md's rule for coarse floats could be stretched to allow this. I don't read it so, since these floats hold the place to a millionth of the slack in the first input.

**2. Refining very finely, far from the origin, changes the shape and the length by more than the slack.** This is small in absolute terms.
- Input: the cubic (500000, 4000000), (500000.05, 4000000.1), (500000.1, 3999999.95), (500000.15, 4000000), clamped on 0 to 1. Refine it at i / 100,000, for i from 1 to 99,999.
- Right answer: the length stays 0.182189814, within the slack of 1.45e-8, or twice that if both measurements may be off (NOTES.md, rule 11).
- What it did: the length became 0.182189853, which is 2.7 slacks more. Points moved by 4e-8, about 90 times the spacing of floats there. With a million knots, they moved by 2e-7, which is 15 slacks, and the length by 6 slacks. About the origin, a million knots moved a curve by under a thousandth of its slack.

### For the owner to decide
README.md or NOTES.md allows each of these, but they could hurt a user. Curve A is the cubic (100, 0), (101, 2), (103, 3), (106, 1), (110, 0), clamped on 0 to 1 with the inner knot 0.3.
1. **Slivers still give wrong tangents with no warning.** Split A at 0.9999999999999999, which is 0.1 added ten times. The second piece has the tangent (0, −4.29), where A has (17.14, −4.29). Or insert 0.1 + 0.2 into A, and then split there. The first piece ends with the tangent (768, 0), and not (6.9, 0.3).
2. **Reversing is refused on less crowded knots than README.md's example.** The quadratic (0, 0), (1, 1), (2, 0), (3, 1), (4, 0) is refused with the inner knots 1e-9 and 3e-9 on 0 to 1. So was a cubic with a million random control points in the unit square and random knots, though a smooth one wasn't. The refusal speaks of "the new domain", which a caller of `reverse` never gave.
3. **A curve that's reversed twice may not match itself.** Give A the inner knot 1e-8, reverse it twice, and match the original with that. Both come back with 6 control points in place of 5, and a sliver 5e-17 wide.
4. **A short piece far along a path is joined or refused by luck.** After a line on 0 to 100,000, A's points on 0 to 0.001 are joined if the inner knot is 0.3 or 0.7 of the way along, and refused if it's 0.1, 0.2, 0.4 or 0.5.
5. **A full turn that's written to 12 digits is refused.** The sweep 6.28318530718, as a file might hold it, gives `bad_sweep`.

## 2027-01-07, at 7ded11c
One new bug. The code hasn't changed since the review above, so its two bugs are still open.

### What I tried
I looked where that review didn't, again through a caller that isn't committed.
- 30,000 arcs in tilted planes: their ends, their lengths, and clicks on and off their axes.
- About 247,000 curves in space, of degree 1 to 20, with weights up to 1e30 apart: lengths after edits, equal parts, closest points against a dense search, and inserting a knot and then removing it. For some, I checked the error bounds in exact fractions.
- Derivatives up to the 12th, against exact fractions, on about 8,000 curves.
- Times for simplifying about 370,000 repeating patterns, undoing up to 100,000 insertions, and raising by up to 200 steps.
- Edits and measurements of joined paths of 3,000 arcs, whose weights reach both limits of a float.
- README.md's two examples, and the demo.

### Bugs
**1. One far control point with a tiny weight gives wrong closest points and equal parts, with no warning. `simplify` can make such a point from an ordinary half circle.**
- Input: the quadratic (10, 0), (10, 10), (−10, 10), (−10, 0), with the weights 1, 0.5, 0.5, 1, clamped on 0 to 3.14159265359 with the inner knot 1.57079632679. That's a half circle of radius 10, with π written to 12 digits. Simplify it with the tolerance 0.01. Then ask for the closest point to (−6, 8), and for 4 equal parts.
- Right answer: about what it gives before simplifying, since the error bound is 0.0056. The click is on the curve, at 2.0944, and the parts are 0, 0.9202, 1.5708, 2.2214, 3.1416.
- What it did: the closest point was the start, (10, 0), which is **17.9 away**. The parts were **0, 0, 0, 0, 3.1416**. The length was still right. The simplified curve's middle point is (−10, 3.1e12), with the weight 3.2e-12.
- Without simplifying: the quadratic (10, 0), (10, 1.633123935319537e17), (−10, 0), with the weights 1, 6.123233995736766e-17, 1, clamped on 0 to 1. That's what the usual formula for an arc in one piece gives at 180°, and its positions and its length, 31.416, are right. The click (−6, 8) should give 2/3, and the length 15.708 should give 0.5, but both gave 0. The length 1e8 gave the end, and wasn't refused. With the knot 0.5 inserted, which keeps the shape, the click and the equal parts are right.
- README.md's slack goes by the control points, so to the letter it allows this. It's about 3,100 and 1.6e8 here, on a curve that's 31 long. I count it as a bug since no owner would want a click on a curve to land on its other side.

### For the owner to decide
1. **Simplifying can open a closed curve that isn't clamped.** Take the cubic on 12 points evenly around a circle of radius 10, with the first three repeated, weights of 1 and the knots 0, 1, … 18. Its ends meet exactly. They're 0.018 apart after simplifying with the tolerance 0.5, and 0.30 apart with 1. That's within the error bound, but the outline is no longer closed.
2. **Far from the origin, undoing insertions takes a much wider tolerance.** Take the cubic on (500000 + i, 4000000 + (i² mod 5)) for i from 0 to 6, with weights of 1, clamped on 0 to 1 with the inner knots 0.3, 0.5 and 0.8. Refine it at (i + 0.5) / 1,000, for i from 0 to 999. Simplifying leaves 55 control points with the tolerance 1e-6, 9 with 1e-4, and the original 7 with 1e-3. README.md suggests 1e-12 of the largest coordinate, which is 4e-6. About the origin, 1e-6 gives 7.
3. **A curve may not match its own copy on a far domain.** Match curve A, from the review above, with its copy on 100,000 to 100,001. Both come back with 6 control points in place of 5, and a sliver from 0.3 to 0.3000000000029104. With the arguments swapped, they have 5.
