// Searching a curve for the place that's closest to a target.
//
// Near its lowest, a distance changes only in its last digits, so comparing distances would get the
// place right to just half of a float's digits. So this follows the curve from its start, cutting
// it into stretches that only fall or only rise, and compares just the places where a fall ends.

part of nurbs

// Positions and distances are multiplied by the scale.
type Search {
  curve: read Curve,
  target: Point,
  scale: F64,
  ties: Ties,
  best: Candidate? = none,
  found: List<Candidate> = [],    // Each was the best, or could tie with it, when it was offered.
  bottom: Spot? = none,           // The lowest place so far, while the distance is falling.
  level_from: Candidate? = none,  // The distance has tied with this knot's ever since.
}
  claim if @best is some(best) { @curve.holds(best.spot) }
  claim every candidate in @found { @curve.holds(candidate.spot) }
  claim if @bottom is some(bottom) { @curve.holds(bottom) }
  claim if @level_from is some(first) { @curve.holds(first.spot) }

// The section has to be the whole curve.
fn Section.search(self, target: Point, sizing: Sizing) -> Spot {
  claim @curve.holds(result)

  // Unlike the section's own scale, this one has to hold the target too.
  scale = working_scale(max(@largest, target.max_abs_component()))
  ties = Ties.new(self, sizing, target, scale)
  var search = Search { curve: @curve, target: ties.target, scale, ties }
  for span in @first..@last + 1 {
    if @curve.knots[span] < @curve.knots[span + 1] { search.add_span(span) }
  }

  search.end_fall()
  search.winner()
}

fn Search.add_span(edit self, span: Size) {
  proved require @curve.degree <= span < @curve.controls.size
  proved require @curve.knots[span] < @curve.knots[span + 1]

  low = @curve.knots[span]
  var bezier = @curve.bezier(span, low, @curve.knots[span + 1], @scale)
  spot = Spot { span, parameter: low, margin: @ties.margin_in(bezier) }
  start = Candidate { spot, position: bezier.origin }
  if low == @curve.start() or @curve.jumps_at(low) {
    @start_new_fall(spot)
    @level_from = none
  }

  bezier.origin -= @target
  stretch = Stretch.new(bezier, was_missed: false)
  if @plateau_through(start, stretch) is some(first) {
    @offer(first)
  } else {
    @follow(stretch, spot)
  }
}

// Along an arc about the target, only rounding makes the distance rise and fall, and all of it
// ties. If the span with this start is on such a plateau, this returns where that begins.
fn Search.plateau_through(edit self, start: Candidate, span: Stretch) -> Candidate? {
  proved require @curve.holds(start.spot)
  claim if result is some(first) { @curve.holds(first.spot) }

  profile = span.profile
  if not profile.is_level(start.spot.margin) {
    @level_from = none
    return none
  }

  var first = @level_from else start
  if not @ties.are_tied(first, start) { first = start }
  @level_from = first

  // Short spans are level around any lowest place, but not for this far.
  width = distance(first.position, start.position) + max(profile.extent, span.bezier.chord())
  if are_apart(width, profile.base.sqrt(), start.spot.margin) { first } else { none }
}

// A cut missed a stretch if it left over this fraction of it. The next is then in the middle, so
// that bad guesses can't shave it a float at a time.
const missed_share = 0.9

type Stretch { bezier: Bezier, profile: Profile, was_missed: Bool }

fn Stretch.new(take bezier: Bezier, was_missed: Bool) -> Stretch {
  profile = bezier.profile()
  Stretch { bezier, profile, was_missed }
}

spec fn Stretch.is_in(self, curve: Curve, span: Size) -> Bool {
  curve.is_span_of(span, @bezier.low) and curve.is_span_of(span, @bezier.high)
}

// Follows the distance along one span, which starts at this spot.
fn Search.follow(edit self, take span: Stretch, spot: Spot) {
  proved require span.is_in(@curve, spot.span)

  var waiting: List<Stretch> = [span]
  while waiting.pop() is some(stretch) {
    invariant every other in waiting { other.is_in(@curve, spot.span) }

    bezier = stretch.bezier
    profile = stretch.profile
    if @best is some(best) and profile.is_beyond(distance(best.position, @target) + spot.margin) {
      @end_fall()
      continue
    }

    // Below this, the profile's own rounding would make up valleys without end.
    noise = blend_error * F64(bezier.controls.size).powi(2) * profile.extent
    if profile.is_level(min(noise, spot.margin)) { continue }

    end = Spot { ..spot, parameter: bezier.high }
    match profile.trend() {
      :falling => @bottom = end
      :rising => @end_fall()
      :hill => @start_new_fall(end)
      trend => if stretch.cut_for(trend) is some(u) {
        (share_after, share_before) = shares(bezier.low, bezier.high, u)
        waiting.push(Stretch.new(bezier.after(u), was_missed: share_after > missed_share))
        waiting.push(Stretch.new(bezier.before(u), was_missed: share_before > missed_share))
      } else {
        @step_over(stretch, spot)
      }
    }
  }
}

// Follows a stretch that may hide a lowest place, and has no float inside it. The closer of its two
// ends stands for that place.
fn Search.step_over(edit self, stretch: Stretch, spot: Spot) {
  proved require stretch.is_in(@curve, spot.span)

  bezier = stretch.bezier
  profile = stretch.profile
  end = Spot { ..spot, parameter: bezier.high }
  has_separate_ends = are_apart(bezier.chord(), profile.base.sqrt(), spot.margin)
  if profile.ends_lower() {
    if has_separate_ends { @end_fall() }
    @bottom = end
  } else if @bottom is none {
    @bottom = Spot { ..spot, parameter: bezier.low }
  }

  @end_fall(hidden_dip: @ties.hidden_dip(profile))
  if has_separate_ends { @bottom = end }
}

// Returns where to cut a stretch that may hide a lowest place, or none if no float lies inside it.
fn Stretch.cut_for(self, trend: Trend) -> F64? {
  claim if result is some(u) { @bezier.low < u < @bezier.high }

  :valley(bottom) = trend else return @bezier.middle()
  if @was_missed or not @bezier.has_even_weights() { return @bezier.middle() }

  // Cutting well past a bottom that's near an end leaves it in a far shorter stretch.
  fraction = if bottom < 0.05 {
    2 * bottom
  } else if bottom > 0.95 {
    2 * bottom - 1
  } else {
    bottom
  }

  nearest_between(@bezier.parameter_at(fraction), @bezier.low, @bezier.high)
}

// Called wherever the distance stops falling. If it had been, the bottom of that fall is a
// candidate.
fn Search.end_fall(edit self, hidden_dip: F64 = 0.0) {
  spot = @bottom.take() else return
  position = @curve.evaluate(spot.span, spot.parameter).scaled(@scale).position
  @offer(Candidate { spot, position, hidden_dip })
}

// Called after a jump or a hill, which parts the places before it from those after. The spot is the
// bottom of the new fall, until the distance falls further.
fn Search.start_new_fall(edit self, spot: Spot) {
  proved require @curve.holds(spot)

  @end_fall()
  @bottom = spot
}

// Keeps the candidate if it's the best so far, or could tie with that.
fn Search.offer(edit self, candidate: Candidate) {
  proved require @curve.holds(candidate.spot)

  var best = @best else candidate
  if @ties.excess(candidate.position, best.position) < 0.0 { best = candidate }
  if @ties.could_tie(candidate, best) { @found.push(candidate) }
  @best = best
}

// The lowest span comes first, so the side that arrives at a jump wins a tie.
fn Search.winner(self) -> Spot {
  claim @curve.holds(result)

  best = @best else panic("the fall from the start ends somewhere")
  var winner = best.spot
  for candidate in @found {
    is_lower = (candidate.spot.span, candidate.spot.parameter) < (winner.span, winner.parameter)
    if is_lower and @ties.could_tie(candidate, best) { winner = candidate.spot }
  }

  winner
}
