# Notes
README.md defines the slack, and what it means for a curve to be clamped or closed, or for a value to be near a knot.

## Rules that must always hold
1. A bad description never becomes a curve. Decreasing knots, mismatched counts and weights that aren't positive are refused with their position, and no operation makes such a curve.
2. The positions and derivatives that I get are those of the curve that I described.
3. Inserting a knot adds exactly one control point, and changes the shape only by rounding. One refinement keeps every position within the slack, however many knots it adds.
4. Splitting, joining, raising the degree and giving two curves a common form leave the shape alone. Where knots move or give way, that's to within about the slack. Raising rounds again at each step, so very many steps can add up to more.
5. A knot is removed only when the error bound fits my tolerance, and the curve never moves further than that bound.
6. A closed curve's ends stay together when it's simplified, within the slack of the curve that I passed in.
7. Every point of an arc is on its circle, apart from rounding.
8. Pieces have exactly the domains that I asked for, and matched curves have identical knots.
9. Cutting or matching near a knot makes no sliver there, unless both ends of a trim are near it, or giving way would change the shape by more than the slack.
10. No parameter gives a point that's closer to mine, by more than the slack, than the closest point that I get. The slack goes by the curve itself, however far off its control points lie: the size behind it is never over ten times as far as the curve gets from its start.
11. Of two passes through the place that I click, I get the earlier, provided that a float parameter comes within a tenth of the slack of it.
12. Lengths are the curve's true ones, within the slack or a billionth of themselves if that's more, and so is the length up to a parameter that I asked for. So refining a curve, raising it or cutting it up doesn't change the total, except where merely rounding the new control points to floats changes it by more.
13. A reversed curve has exactly the domain that it had, and the same control points and weights in the opposite order. Its ends change places, exactly if it's clamped, and otherwise within the slack.

## Other rules that a user would notice
Descriptions and arcs:
- A description's counts are checked first, then its points, its weights and its knots. The first flaw is the one reported, but a knot that isn't finite comes before one that decreases.
- A wrong count's position is the first place in the list that is missing or extra. Positions count from 0.
- A positive weight below 2.2e-308 (a subnormal float) is refused as too small.
- A sweep within 1e-9 of a full turn, in either direction, gives exactly the closed curve that a full turn gives, and a larger one is refused.
- An arc's two axes are refused as parallel if the sine of the angle between them is below 1e-12.

Moving knots:
- A moved knot, and a sample's parameter, is the float that's nearest to its place, which is worked out to 30 digits of the domain's ends. So a knot at 3 of 0 to 10 lands on 0.3 of 0 to 1. Moved knots that differed stay different, by taking neighboring floats if they have to.
- In the estimate of how far moved knots change a shape, a far, light control point counts only for as much as it draws the curve.
- That estimate compares shapes span by span, so a polyline's knot always gives way. Beside a jump, or between weights that are very far apart, the position at one parameter can then change by more than the slack.
- Giving way goes by the slack of the whole curve, and not by that of the piece. In matching, the move to the first curve's domain counts toward it.
- If a call's near knots can't all give way within the slack, they're tried one at a time from the lowest, and any that would go over it stays. It doesn't try another value.
- In reversing, two knots that round to the same float become copies of one, unless there would be more copies than the degree, or the shape would change by more than the reversed curve's slack. Then the inner knots that differed all stay different, by taking neighboring floats.

Joining and removing:
- Joining closes a gap by moving the later curve's first control point. If every curve has degree 0, that can move a whole curve, and the next gap is measured from where it has moved to.
- If floats can't hold a joined curve's scaled weights, it keeps its own, and the joint has two control points at one position and its knot degree + 1 times.
- Only a knot strictly inside the domain can be removed. `clamp` drops the surplus ones at the ends.
- Simplifying removes the cheapest knots first, and stops when none fits what's left of the tolerance. That isn't always the fewest knots possible, and it needn't undo every refinement.

Closest points and lengths:
- A curve jumps at a knot only if its two sides are different points. A knot that's repeated degree + 1 times between equal points is no jump.
- A point far from the curve doesn't widen the slack, or what counts as a tie. Both go by the curve's own coordinates.
- Two distances tie if they differ by about 1e-14 of the coordinates there. That grows with the square root of the number of control points, to 5e-13 for a million, since inserting knots one at a time adds up rounding. Beyond the coordinates' last digits, it's never over a quarter of the slack.
- For a place that lies between two float parameters, a tie is wider by about as much as the distance changes between them, up to a tenth of the slack. So a later place that's closer by less than that loses too.
- Where floats are coarse and two are equally good, the lower is given.
- A curve that's too long for a float still has parameters at lengths, and equal parts. An infinite length on it is refused as `out_of_range`, since the refusal can't give its length.
