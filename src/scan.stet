// Walks up a range of heights, a batch at a time, and brackets each change of sign that it sees.
import big { Integer }
import parallel
import ./bracket { Bracket, Curve, Narrowed, Sample, between, narrow, sample }
import ./pair { search_step }
import ./route { Route }

pub type Scan {
  pub readonly route: Route,
  next: Integer?,
  // The last two samples, whose steps can't be searched until the next batch, and the one before.
  waiting: List<Sample> = [],
  behind: List<Sample> = [],
  // The highest decided sample that has been passed. Every bracket so far is at or below it.
  passed: Sample? = none,
  // The undecided heights above that. They wait for the bracket that may be around them.
  unmarked: List<Integer> = [],
}

// Both lists are in rising order. A height that stopped a zero's narrowing isn't in the second.
pub data Scanned { zeros: List<Narrowed>, undecided: List<Integer> }

pub fn Scan.new(route: Route) -> Scan { Scan { route, next: route.first() } }

pub fn Scan.is_finished(self) -> Bool { @next is none }

// No bracket so far ends above this height, and no later one starts below it.
pub spec fn Scan.frontier(self) -> Int {
  from = @route.from.value()
  if @passed is some(last) { max(last.height.value(), from) } else { from }
}

// Samples up to `count` more heights.
pub fn Scan.advance(edit self, curve: any Curve, count: Size) -> Scanned {
  claim @route == old @route, @frontier() >= (old self).frontier()
  claim every zero in result.zeros {
    zero.bracket.is_between((old self).frontier(), min(@frontier(), @route.to.value()))
  }

  claim every j in 0..result.zeros.size, i in 0..j {
    result.zeros[i].bracket.high.height.value() <= result.zeros[j].bracket.low.height.value()
  }

  (brackets, marks) = @locate(curve, count)
  zeros = parallel.map(brackets, bracket => narrow(curve, bracket, @route.cell))
  undecided = marks.filter(height => zeros.all(zero => zero.undecided != height))
  Scanned { zeros, undecided }
}

// The same without the narrowing. It returns the brackets and the undecided heights.
pub fn Scan.locate(edit self, curve: any Curve, count: Size) -> (List<Bracket>, List<Integer>) {
  claim @route == old @route, @frontier() >= (old self).frontier()
  claim every bracket in result.0 {
    bracket.is_between((old self).frontier(), min(@frontier(), @route.to.value()))
  }

  claim every j in 0..result.0.size, i in 0..j {
    result.0[i].high.height.value() <= result.0[j].low.height.value()
  }

  samples = @next_samples(curve, count)
  brackets = @pass(samples)
  (brackets, @marks(samples))
}

// The undecided heights in the range that no later bracket can be around.
fn Scan.marks(edit self, samples: [Sample]) -> List<Integer> {
  claim identical(self, Scan { ..old self, unmarked: @unmarked })

  for each in samples {
    if not each.is_decided() and @route.has(each.height) { @unmarked.push(each.height) }
  }

  count = if @passed is some(last) and not @is_finished() {
    @unmarked.partition_point(height => height.compare(last.height) < 0)
  } else {
    @unmarked.size
  }

  marks = copy @unmarked[..count]
  @unmarked.remove_range(0, count)
  marks
}

// The next samples in rising order, with any that split a pair.
fn Scan.next_samples(edit self, curve: any Curve, count: Size) -> List<Sample> {
  claim @route == old @route, @passed == old @passed

  var heights = List<Integer>()
  while heights.size < count and @next is some(height) {
    heights.push(height)
    @next = @route.after(height)
  }

  // These only need a sign, so they start at the lowest precision.
  step_bits = @route.step.magnitude.bit_length()
  fresh = parallel.map(heights, height => sample(curve, height, step_bits))

  // No bracket can start or stop at an undecided end, which would hide the whole step beside it.
  extra =
    fresh.filter_map(each => if each.is_decided() { none } else { @route.beside(each.height) })
  var regular = @behind + @waiting + fresh
  for height in extra {
    at = regular.partition_point(each => each.height.compare(height) < 0)
    if regular.get(at) is some(next) and next.height == height { continue }
    regular.insert(at, sample(curve, height, step_bits))
  }

  first = @behind.size
  end = if @is_finished() { regular.size } else { max(regular.size - 2, first) }
  steps = parallel.filled_by(end - first, i => samples_in_step(curve, regular, first + i, @route))
  @waiting = regular.split_off(end)
  @behind = copy regular.last_items(1)
  steps.flatten()
}

// A sample, and any that split the step above it. The margins aren't searched.
fn samples_in_step(curve: any Curve, regular: [Sample], at: Size, route: Route) -> List<Sample> {
  var samples: List<Sample> = [regular[at]]
  if route.has(regular[at].height) and regular[at].height != route.to {
    samples.append(search_step(curve, regular, at, route))
  }

  samples
}

// Brackets each change of sign from one decided sample to the next.
fn Scan.pass(edit self, samples: [Sample]) -> List<Bracket> {
  claim @route == old @route, @frontier() >= (old self).frontier()
  claim every bracket in result {
    bracket.is_between((old self).frontier(), min(@frontier(), @route.to.value()))
  }

  claim every j in 0..result.size, i in 0..j {
    result[i].high.height.value() <= result[j].low.height.value()
  }

  var brackets = List<Bracket>()
  for next in samples {
    if not next.is_decided() { continue }
    if @passed is some(last) {
      if last.height.compare(next.height) >= 0 { panic("the samples are out of order") }
      is_inside = @route.has(last.height) and @route.has(next.height)
      if is_inside and between(last, next) is some(bracket) { brackets.push(bracket) }
    }

    @passed = next
  }

  brackets
}
