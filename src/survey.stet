// The zeros and undecided points in a stretch of heights, before any costly narrowing. So a search
// can count the zeros first, and only take those that it wants to many places.
import big { Integer, power }
import ./detail { Detail, Tally }
import ./finding { Finding, is_chain, take_sure, take_unsure }
import ./gauge { Gauge, batch_size }
import ./listing { Entry, Listing, listings_of, zeros_above, zeros_below }
import ./route { Route }
import ./scan { Scan }
import ./single { Single }
import ./style { Style }
import ./sweep { Sweep }
import ./way { Way }

pub type Survey {
  pub readonly style: Style,
  // The zeros are between these heights. The marks rise too, but needn't be.
  pub readonly from: Integer,
  pub readonly to: Integer,
  pub readonly zeros: List<Single> = [],
  pub readonly marks: List<Integer> = [],
}
  claim @from.value() <= @to.value()
  claim every zero in @zeros {
    zero.has_style(@style) and @from.value() <= zero.from.value() and zero.to.value() <= @to.value()
  }
  claim every j in 0..@zeros.size, i in 0..j { @zeros[i].to.value() <= @zeros[j].from.value() }

// Nothing yet, at this height.
pub fn Survey.new(style: Style, height: Integer) -> Survey {
  Survey { style, from: height, to: height }
}

pub fn Survey.is_empty(self) -> Bool { @zeros.is_empty() and @marks.is_empty() }

// Finds what a search of this route would.
pub fn Survey.of(route: Route, style: Style, edit gauge: Gauge) -> Survey {
  proved require gauge.scale.value() == power(10, style.places)
  claim gauge.is_like(old gauge)
  claim result.style == style and result.from == route.from and result.to == route.to

  var findings = findings_on<Single>(route, style, gauge), survey = Survey(style, route.from)
  while not findings.is_empty() {
    invariant is_chain(findings.items(), style, survey.to.value(), route.to.value())

    if take_sure(edit findings) is some(zero) {
      survey.push(zero)
    } else {
      (from, to) = take_unsure(edit findings)
      survey.scan(Route { ..route, from, to }, edit gauge)
    }
  }

  survey.to = route.to
  survey
}

// The same, but it only has the zeros that the plain scan finds. It also returns how many more the
// sweep tallied.
pub fn Survey.tally(route: Route, style: Style, edit gauge: Gauge) -> (Survey, Size) {
  proved require gauge.scale.value() == power(10, style.places)
  claim gauge.is_like(old gauge)
  claim result.0.style == style and result.0.from == route.from and result.0.to == route.to

  var findings = findings_on<Tally>(route, style, gauge), survey = Survey(style, route.from)
  var tallied = 0
  while not findings.is_empty() {
    invariant is_chain(findings.items(), style, survey.to.value(), route.to.value())

    if take_sure(edit findings) is some(tally) {
      tallied += tally.count
    } else {
      (from, to) = take_unsure(edit findings)
      survey.scan(Route { ..route, from, to }, edit gauge)
    }
  }

  survey.to = route.to
  (survey, tallied)
}

fn findings_on<T: Detail>(route: Route, style: Style, gauge: Gauge) -> Deque<Finding<T>> {
  proved require gauge.scale.value() == power(10, style.places)
  claim is_chain(result.items(), style, route.from.value(), route.to.value())

  var findings = Deque<Finding<T>>()
  if gauge.budget is some(budget) and Sweep(route, gauge.scale, style, budget) is some(start) {
    var sweep = start
    while not sweep.is_finished() {
      invariant is_chain(findings.items(), style, route.from.value(), sweep.frontier())

      sweep.advance_onto(edit findings)
    }
  } else {
    findings.push_back(:unsure(route.from, route.to))
  }

  findings
}

fn Survey.push(edit self, take zero: Single) {
  proved require zero.has_style(@style) and @to.value() <= zero.from.value()
  claim @style == old @style and @from == old @from and @to == (old zero).to

  @to = zero.to
  @zeros.push(zero)
}

fn Survey.scan(edit self, route: Route, edit gauge: Gauge) {
  proved require @to.value() <= route.from.value()
  claim gauge.is_like(old gauge)
  claim @style == old @style and @from == old @from and @to.value() <= route.to.value()

  gauge.reach(route.to.add(route.margin_above))
  gauge.make_ladder()
  var scan = Scan(route)
  while not scan.is_finished() {
    invariant @to.value() <= min(scan.frontier(), route.to.value())

    (brackets, marks) = scan.locate(gauge.curve(), batch_size)
    spec end = min(scan.frontier(), route.to.value())
    for i, bracket in brackets {
      invariant @style == old @style and @from == old @from and @to.value() <= end
      invariant every later in i..brackets.size {
        @to.value() <= brackets[later].low.height.value()
      }

      @push(Single.of_bracket(bracket))
    }

    @marks.append(marks)
  }
}

pub fn Survey.far_end(self, way: Way) -> read Integer {
  if way == :up { @to } else { @from }
}

pub spec fn Survey.near_end(self, way: Way) -> Integer {
  if way == :up { @from } else { @to }
}

// Whether this is one survey and then another, for someone going this way.
pub spec fn Survey.is_made_of(self, first: Survey, second: Survey, way: Way) -> Bool {
  (lower, upper) = if way == :up { (first, second) } else { (second, first) }
  lower.style == @style
    and upper.style == @style
    and lower.from == @from
    and lower.to.value() <= upper.from.value()
    and upper.to == @to
    and identical(@zeros, lower.zeros + upper.zeros)
}

// Removes and returns the part that someone going this way meets first, as far as the sample just
// past `count` zeros. That's all of it if there aren't so many.
pub fn Survey.take_nearest(edit self, count: Size, way: Way) -> Survey {
  require count > 0
  claim (old self).is_made_of(result, self, way) and result.far_end(way) == @near_end(way)
  claim result.zeros.size == min(count, old @zeros.size)
  claim if count > old @zeros.size { @from == @to }

  size = @zeros.size
  if count > size { return replace(edit self, Survey(@style, @far_end(way))) }
  if way == :down { return @split_off(size - count, @zeros[size - count].from) }

  rest = @split_off(count, @zeros[count - 1].to)
  replace(edit self, rest)
}

// Removes and returns the nearest part, with a batch of zeros that are still to be narrowed.
pub fn Survey.take_batch(edit self, way: Way) -> Survey {
  claim (old self).is_made_of(result, self, way)

  var count = 0, costly = 0
  while count < @zeros.size and costly < batch_size {
    zero = @zeros[if way == :up { count } else { @zeros.size - 1 - count }]
    costly += Int(zero.progress is not :ready(_))
    count += 1
  }

  // The marks beyond the last zero go with it.
  @take_nearest(if count == @zeros.size { count + 1 } else { count }, way)
}

// Removes and returns the part above a height, which has the zeros from `index` on.
fn Survey.split_off(edit self, index: Size, take height: Integer) -> Survey {
  proved require index <= @zeros.size and @from.value() <= height.value() <= @to.value()
  proved require every i, zero in @zeros {
    if i < index { zero.to.value() <= height.value() } else { height.value() <= zero.from.value() }
  }

  claim (old self).is_made_of(self, result, :up) and @zeros.size == index and @to == result.from

  marks = @marks.split_off(@marks.partition_point(mark => mark.compare(height) < 0))
  upper = Survey { style: @style, from: height, to: @to, zeros: @zeros.split_off(index), marks }
  @to = height
  upper
}

// Keeps only the marks, and the far end.
pub fn Survey.pass_over(edit self, way: Way) {
  claim @style == old @style and @zeros.is_empty()
  claim @from == (old self).far_end(way) and @to == @from

  @zeros.clear()
  if way == :up { @from = @to } else { @to = @from }
}

// Adds the survey that comes next for someone going this way.
pub fn Survey.extend(edit self, take next: Survey, way: Way) {
  proved require next.style == @style and @far_end(way) == next.near_end(way)
  claim @is_made_of(old self, old next, way)

  if way == :down { swap(edit self, edit next) }

  // Both may have marked the height where they meet.
  if next.marks.first() is some(mark) and @marks.last() == mark { _ = @marks.pop() }
  @to = next.to
  @zeros.append(take next.zeros)
  @marks.append(take next.marks)
}

// Narrows the zeros, and words them and the marks in rising order.
pub fn Survey.lines(self, cell: Integer, edit gauge: Gauge) -> Listing {
  require cell.sign() > 0
  claim gauge.is_like(old gauge)
  claim result.style == @style and result.from == @from and result.to.value() <= @to.value()
  claim result.zero_count == @zeros.size
  claim every height: Integer {
    is_on_same_sides(result.entries, @zeros, @style, height.value())
  }

  by_newton = gauge.finish(@zeros.filter_map(zero => zero.rough()), cell)
  by_ladder = gauge.narrow_all(@zeros.filter_map(zero => zero.plain()), cell)
  (newtons, ladders) = (listings_of(by_newton, @style), listings_of(by_ladder, @style))

  // A height that stopped a bracket from narrowing is on that bracket's line.
  marks = @marks.filter(height => by_ladder.all(zero => zero.undecided != height))
  var lines = Listing(@style, @from), next_newton = 0, next_ladder = 0, marked = 0
  for i, zero in @zeros {
    invariant lines.style == @style and lines.from == @from and lines.to.value() <= @to.value()
    invariant every later in i..@zeros.size { lines.to.value() <= @zeros[later].from.value() }
    invariant lines.zero_count == i
    invariant every height: Integer {
      is_on_same_sides(lines.entries, @zeros[..i], @style, height.value())
    }

    invariant next_newton == @zeros[..i].filter_map(each => each.rough()).size
      and next_ladder == @zeros[..i].filter_map(each => each.plain()).size

    // So this zero is the next of its kind.
    prove if zero.rough() is some(rough) {
      identical(@zeros.filter_map(each => each.rough())[next_newton], rough)
    }

    prove if zero.plain() is some(bracket) {
      identical(@zeros.filter_map(each => each.plain())[next_ladder], bracket)
    }

    line = match zero.progress {
      :ready(ready) => ready
      :for_newton(_) => newtons[next_newton]
      :for_ladder(_) => ladders[next_ladder]
    }

    prove line.style == @style and line.zero_count == 1 and zero.is_around(line)
    next_newton += Int(zero.progress is :for_newton(_))
    next_ladder += Int(zero.progress is :for_ladder(_))
    while marks.get(marked) is some(height) and height.compare(line.to) < 0 {
      lines.mark(height)
      marked += 1
    }

    lines.append(line)
  }

  for height in marks[marked..] { lines.mark(height) }
  lines
}

pub spec fn singles_below(zeros: [Single], height: Int) -> Int {
  zeros.count(zero => zero.to.value() <= height)
}

pub spec fn singles_above(zeros: [Single], height: Int) -> Int {
  zeros.count(zero => zero.from.value() >= height)
}

// Whether the lines have at least as many zeros on each side of a height.
pub spec fn is_on_same_sides(entries: [Entry], zeros: [Single], style: Style, height: Int) -> Bool {
  zeros_below(entries, style, height) >= singles_below(zeros, height)
    and zeros_above(entries, style, height) >= singles_above(zeros, height)
}
