# Reviews

## 2027-01-07, at ecd8f51
Two bugs, both from rounding, and none in reversing. Weights are 1 in every example.

### What I tried
All of it went through a caller that isn't committed, and was compared with a separate model in exact fractions and 50-digit numbers.
- Closest points, lengths, equal parts, derivatives and the calls that keep the shape, on about 3,400 random curves of degree 0 to 5 (1,400 for lengths). They had jumps, stops, doubling back, unclamped ends, weights 1e8 apart and coordinates near 4e6.
- Reversing 27,000 curves with crowded knots. The ends always swapped within the limit. In three, the shape moved by up to 1.15 times the limit, which is an estimate.
- Error bounds on 38,000 simplified curves, 4,900 chains of ordinary edits, cuts just beside knots, clicks from very far away, and clicks at and near the centers of arcs.
- 55,000 curves with numbers from 5e-324 to 1.8e308. Nothing panicked or hung.
- Times, up to degree 1,100 and on 100,000 control points full of ties. Reversing a million took under a second.

### Bugs
**1. Where a long path crosses or retraces itself, a click on it can give the later pass.**
- Input: join, with the tolerance 0, the 603 lines through (−600, 0), (−599, 0), … (0, 0), (10, 0), (3, 5), (3, −5), each on 0 to 1. Ask for the closest point to (3, 0).
- Right answer: the parameter 600.3. The path goes through (3, 0) there and at 602.5, and README.md says "Of separate places that tie apart from rounding, you get the lowest". `position(600.3)` misses the click by 4.5e-13, which is all rounding, and the slack is 6e-7. With 100 or 300 lines before (0, 0), it does give 100.3 or 300.3.
- What it did: it gave 602.5, which is 20.6 further along the path. A cut at the click is then in the wrong place, with no warning.
- A smaller input: the polyline (0, 0), (10, 0), (0, 0), with the knots 1000, 1000, 1001, 1003, 1003. Clicks at (1, 0), (2, 0), … (9, 0) should give 1000.1, 1000.2, … 1000.9, as they give 0.1 to 0.9 on the domain 0 to 3. They gave 1000.1, **1002.6**, **1002.4**, 1000.4, 1000.5, 1000.6, **1001.6**, **1001.4** and 1000.9.
- README.md's rule for coarse floats could be stretched to allow this. I don't read it so, since these floats hold the place to a millionth of the slack in the first input.

**2. Refining very finely, far from the origin, changes the shape and the length by more than the slack.** This is small in absolute terms.
- Input: the cubic (500000, 4000000), (500000.05, 4000000.1), (500000.1, 3999999.95), (500000.15, 4000000), clamped on 0 to 1. Refine it at i / 100,000, for i from 1 to 99,999.
- Right answer: the length stays 0.182189814, within the slack of 1.45e-8, or twice that if both measurements may be off (NOTES.md, rule 11).
- What it did: the length became 0.182189853, which is 2.7 slacks more. Points moved by 4e-8, about 90 times the spacing of floats there. With a million knots, they moved by 2e-7, which is 15 slacks, and the length by 6 slacks. About the origin, a million knots moved a curve by under a thousandth of its slack.

### For the owner to decide
README.md or NOTES.md allows each of these, but they could hurt a user. Curve A is the cubic (100, 0), (101, 2), (103, 3), (106, 1), (110, 0), clamped on 0 to 1 with the inner knot 0.3.
1. **Slivers still give wrong tangents with no warning.** Split A at 0.9999999999999999, which is 0.1 added ten times. The second piece has the tangent (0, −4.29), where A has (17.14, −4.29). Or insert 0.1 + 0.2 into A, and then split there. The first piece ends with the tangent (768, 0), and not (6.9, 0.3).
2. **Reversing is refused on less crowded knots than README.md's example.** The quadratic (0, 0), (1, 1), (2, 0), (3, 1), (4, 0) is refused with the inner knots 1e-9 and 3e-9 on 0 to 1. So was a cubic with a million random control points in the unit square and random knots, though a smooth one wasn't. The refusal speaks of "the new domain", which a caller of `reverse` never gave.
3. **A curve that's reversed twice may not match itself.** Give A the inner knot 1e-8, reverse it twice, and match the original with that. Both come back with 6 control points in place of 5, and a sliver 5e-17 wide.
4. **A short piece far along a path is joined or refused by luck.** After a line on 0 to 100,000, A's points on 0 to 0.001 are joined if the inner knot is 0.3 or 0.7 of the way along, and refused if it's 0.1, 0.2, 0.4 or 0.5.
5. **A full turn that's written to 12 digits is refused.** The sweep 6.28318530718, as a file might hold it, gives `bad_sweep`.
