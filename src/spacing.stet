// Finding the parameters at given lengths along a curve.

part of nurbs

// A length is right to within this fraction of itself, if that's more than the slack.
const length_error = 1e-9

// Returns the parameter that's this far along the curve from its start, or the lowest if there are
// several. The whole length gives the end, and so does one that's over it by no more than its
// error.
pub fn Curve.parameter_at_length(self, length: F64) -> F64 fails Problem {
  claim (fails :bad_length) == (length < 0.0 or length.is_nan())
  claim if length == 0.0 { succeeds and result == @start() }
  claim if fails :beyond_end(whole) { whole < length }
  claim if succeeds { @covers(result) }

  if not (length >= 0.0) { fail :bad_length }
  if length == 0.0 { return @start() }

  ruler = @ruler()
  whole = ruler.whole() / ruler.scale
  if length < whole { return @parameters_at(ruler, [length * ruler.scale])[0] }

  if not whole.is_finite() { fail :out_of_range }
  if length - whole > max(ruler.slack, length_error * whole) { fail :beyond_end(whole) }
  @end()
}

// Returns the count + 1 parameters that divide the curve into parts of equal length.
pub fn Curve.equal_parts(self, count: Size) -> List<F64> fails Problem {
  require count >= 1

  claim succeeds or fails :no_length
  claim if succeeds {
    result.size == count + 1 and result[0] == @start() and result[count] == @end()
  }

  claim if succeeds { is_ascending(result) }

  ruler = @ruler()
  if ruler.whole() == 0.0 { fail :no_length }

  lengths = List.filled_by(count - 1, i => ruler.whole() * F64(i + 1) / F64(count))
  var found: List<F64> = [@start()]
  for u in @parameters_at(ruler, lengths) {
    // Two lengths that differ only by rounding can be found in the wrong order.
    found.push(max(u, found[found.size - 1]))
  }

  found + [@end()]
}

// How far along a curve each of its knots is. The marks' lengths are multiplied by the scale, so
// they can't overflow.
type Ruler { scale: F64, slack: F64, marks: List<Mark> } where marks.size >= 1

// The curve arrives at this knot without a jump from the parameter unbroken_from.
type Mark { knot: F64, length: F64, unbroken_from: F64 }

fn Curve.ruler(self) -> Ruler {
  section = @section(@start(), @end())
  var unbroken_from = @start()
  var marks: List<Mark> = [Mark { knot: @start(), length: 0, unbroken_from }]
  _ = section.add_up_spans((span, length) => {
    if @jumps_at(@knots[span]) { unbroken_from = @knots[span] }
    marks.push(Mark { knot: @knots[span + 1], length, unbroken_from })
  })

  Ruler { scale: section.scale, slack: @slack(), marks }
}

fn Ruler.whole(self) -> F64 { @marks[@marks.size - 1].length }

// Returns the position of the first mark that's this far along, or else of the last.
fn Ruler.find(self, length: F64) -> Size {
  claim result < @marks.size

  @marks[..@marks.size - 1].partition_point(mark => mark.length < length)
}

// Takes lengths in ascending order, in the ruler's scale, and no longer than the whole.
fn Curve.parameters_at(self, ruler: Ruler, lengths: [F64]) -> List<F64> {
  claim result.size == lengths.size and every u in result { @covers(u) }

  var found = List<F64>(), walk = Walk { mark: 0, start_length: 0, passed: 0, ahead: [] }
  for length in lengths {
    u = ruler.pull_to_knot(length) else {
      mark = ruler.find(length)
      if mark != walk.mark { walk = @walk_to(mark, ruler) }

      // Coarse floats can leave this some way from the length that was asked for.
      place = walk.advance_to(length)
      ruler.pull_to_knot(place.length) else place.parameter
    }

    if not @covers(u) { panic("a walk stays inside its span") }
    found.push(u)
  }

  found
}

// A parameter, and the length up to it.
type Place { parameter: F64, length: F64 }

// A walk along the span that starts at start_length and ends at one of the ruler's marks. It has
// passed part of the span's length, and the next stretch is the last of those ahead.
type Walk { mark: Size, start_length: F64, passed: F64, ahead: List<Measured> }

fn Curve.walk_to(self, mark: Size, ruler: Ruler) -> Walk {
  require mark < ruler.marks.size

  end = ruler.marks[mark].knot
  if not (mark > 0 and @start() < end <= @end()) { panic("each mark but the first ends a span") }

  start = ruler.marks[mark - 1]
  bezier = @bezier(@span_before(end), start.knot, end, ruler.scale)
  var ahead = List<Measured>()
  bezier.measure(negligible, stretch => ahead.push(stretch))
  ahead.reverse()
  Walk { mark, start_length: start.length, passed: 0, ahead }
}

fn Walk.advance_to(edit self, length: F64) -> Place {
  loop {
    stretch = @ahead.pop() else panic("a walk keeps its last stretch")
    left = length - @start_length - @passed
    if stretch.length < left and not @ahead.is_empty() {
      @passed += stretch.length
    } else if not stretch.bezier.has_even_weights() and stretch.bezier.middle() is some(u) {
      // Only a straight stretch can be like this, and it would be slow to search.
      for bezier in take [stretch.bezier.after(u), stretch.bezier.before(u)] {
        @ahead.push(Measured { length: bezier.chord(), bezier, is_straight: true })
      }
    } else {
      place = stretch.place_at(left)
      @ahead.push(stretch)
      return Place { ..place, length: @start_length + (@passed + place.length) }
    }
  }
}

// Returns the float whose length from the start of this stretch is nearest, or the lower on a tie.
// This is the secant method, which halves the range instead whenever it's doing badly.
fn Measured.place_at(self, length: F64) -> Place {
  rounding = blend_error * F64(@bezier.degree()) * @length
  var low = Place { parameter: @bezier.low, length: 0 }
  var high = Place { parameter: @bezier.high, length: @length }
  var earlier = low, latest = high, miss = F64.infinity(), is_converging = true
  while low.length + rounding < length < high.length - rounding {
    step = (length - latest.length) / (earlier.length - latest.length)
    var guess = latest.parameter + (earlier.parameter - latest.parameter) * step
    if not (is_converging and low.parameter <= guess <= high.parameter) {
      guess = low.parameter / 2 + high.parameter / 2
    }

    parameter = nearest_between(guess, low.parameter, high.parameter) else break
    earlier = latest
    latest = Place { parameter, length: @length_to(parameter) }
    is_converging = (latest.length - length).abs() < miss / 2
    miss = (latest.length - length).abs()
    if latest.length < length { low = latest } else { high = latest }
  }

  if high.length - length < length - low.length - rounding { high } else { low }
}

fn Measured.length_to(self, u: F64) -> F64 {
  part = @bezier.before(u)
  if @is_straight { part.chord() } else { part.integrate(gauss_rule).length }
}
