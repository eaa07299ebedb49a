// Walks up a range of heights, a batch at a time, and brackets each change of sign that it sees.
import big { Integer }
import parallel
import ./ball { floor_div }
import ./bracket { Bracket, Curve, Narrowed, Sample, between, narrow, sample, sizes }

pub data Route {
  from: Integer,
  to: Integer,
  step: Integer,
  // One more height is sampled this far beyond each end, so that a dip at an end can be seen.
  margin_below: Integer,
  margin_above: Integer,
  // Brackets are narrowed until no multiple of this is inside.
  cell: Integer,
  // The search of a dip moves by multiples of this.
  grain: Integer = Integer.from_int(1),
}
  where not from.negative,
    from.compare(to) <= 0,
    step.sign() > 0,
    margin_below.sign() > 0,
    margin_above.sign() > 0,
    cell.sign() > 0,
    grain.sign() > 0

fn Route.first(self) -> Integer {
  if @from.compare(@margin_below) > 0 { @from.sub(@margin_below) } else { Integer.from_int(0) }
}

fn Route.after(self, height: Integer) -> Integer? {
  if height.compare(@from) < 0 { return @from }
  if height.compare(@to) > 0 { return none }
  if height == @to { return @to.add(@margin_above) }

  next = height.add(@step)
  if next.compare(@to) < 0 { next } else { @to }
}

// How many steps it takes to get from one end to the other. The last may be short.
pub fn Route.steps(self) -> Integer {
  claim @takes(result.value())

  floor_div(@to.sub(@from).add(@step).sub_int(1), @step)
}

pub spec fn Route.takes(self, steps: Int) -> Bool {
  (steps - 1) * @step.value() < @to.value() - @from.value() <= steps * @step.value()
}

// The height after this many steps.
pub spec fn Route.at(self, index: Int) -> Int {
  min(@from.value() + index * @step.value(), @to.value())
}

// The height that a scan samples after this many of `steps`. -1 and `steps + 1` are the margins.
pub fn Route.height(self, index: Int, steps: Size) -> Integer {
  claim if @takes(steps) and 0 <= index <= steps { result.value() == @at(index) }

  if index < 0 { return @first() }
  if index > steps { return @to.add(@margin_above) }
  if index == steps { @to } else { @from.add(@step.mul_int(index)) }
}

fn Route.has(self, height: Integer) -> Bool {
  @from.compare(height) <= 0 and height.compare(@to) <= 0
}

// If this height is an end, the one that's a thousandth of a step inside it, if there's room.
fn Route.beside(self, height: Integer) -> Integer? {
  if height != @from and height != @to { return none }

  gap = floor_div(@step, Integer.from_int(1000))
  inner = if height == @from { height.add(gap) } else { height.sub(gap) }
  if @from.compare(inner) < 0 and inner.compare(@to) < 0 { inner } else { none }
}

pub type Scan {
  pub readonly route: Route,
  next: Integer?,
  // The last two samples, which wait for the next batch to show whether they're part of a dip.
  waiting: List<Sample> = [],
  // The highest decided sample that has been passed. Every bracket so far is at or below it.
  passed: Sample? = none,
  // The undecided heights above that. They wait for the bracket that may be around them.
  unmarked: List<Integer> = [],
}

// Both lists are in rising order. A height that stopped a zero's narrowing isn't in the second.
pub data Batch { zeros: List<Narrowed>, undecided: List<Integer> }

pub fn Scan.new(route: Route) -> Scan { Scan { route, next: route.first() } }

pub fn Scan.is_finished(self) -> Bool { @next is none }

// No bracket so far ends above this height, and no later one starts below it.
pub spec fn Scan.frontier(self) -> Int {
  from = @route.from.value()
  if @passed is some(last) { max(last.height.value(), from) } else { from }
}

// Samples up to `count` more heights.
pub fn Scan.advance(edit self, curve: any Curve, count: Size) -> Batch {
  claim @route == old @route, @frontier() >= (old self).frontier()
  claim every zero in result.zeros {
    zero.bracket.is_between((old self).frontier(), min(@frontier(), @route.to.value()))
  }

  claim every j in 0..result.zeros.size, i in 0..j {
    result.zeros[i].bracket.high.height.value() <= result.zeros[j].bracket.low.height.value()
  }

  (brackets, marks) = @locate(curve, count)
  zeros = parallel.map(brackets, bracket => narrow(curve, bracket, @route.cell))
  undecided = marks.filter(height => zeros.all(zero => zero.undecided != height))
  Batch { zeros, undecided }
}

// The same without the narrowing. It returns the brackets and the undecided heights.
pub fn Scan.locate(edit self, curve: any Curve, count: Size) -> (List<Bracket>, List<Integer>) {
  claim @route == old @route, @frontier() >= (old self).frontier()
  claim every bracket in result.0 {
    bracket.is_between((old self).frontier(), min(@frontier(), @route.to.value()))
  }

  claim every j in 0..result.0.size, i in 0..j {
    result.0[i].high.height.value() <= result.0[j].low.height.value()
  }

  samples = @next_samples(curve, count)
  brackets = @pass(samples)
  (brackets, @marks(samples))
}

// The undecided heights in the range that no later bracket can be around.
fn Scan.marks(edit self, samples: [Sample]) -> List<Integer> {
  claim identical(self, Scan { ..old self, unmarked: @unmarked })

  for each in samples {
    if not each.is_decided() and @route.has(each.height) { @unmarked.push(each.height) }
  }

  count = if @passed is some(last) and not @is_finished() {
    @unmarked.partition_point(height => height.compare(last.height) < 0)
  } else {
    @unmarked.size
  }

  marks = copy @unmarked[..count]
  @unmarked.remove_range(0, count)
  marks
}

// The next samples in rising order, with any that were found in dips.
fn Scan.next_samples(edit self, curve: any Curve, count: Size) -> List<Sample> {
  claim @route == old @route, @passed == old @passed

  var heights = List<Integer>()
  while heights.size < count and @next is some(height) {
    heights.push(height)
    @next = @route.after(height)
  }

  // These only need a sign, so they start at the lowest precision.
  step_bits = @route.step.magnitude.bit_length()
  fresh = parallel.map(heights, height => sample(curve, height, step_bits))

  // No bracket can start or stop at an undecided end, which would hide the whole step beside it.
  extra =
    fresh.filter_map(each => if each.is_decided() { none } else { @route.beside(each.height) })
  var regular = @waiting + fresh
  for height in extra {
    at = regular.partition_point(each => each.height.compare(height) < 0)
    if regular.get(at) is some(next) and next.height == height { continue }
    regular.insert(at, sample(curve, height, step_bits))
  }

  var samples = with_dips_searched(curve, regular, @route.grain)
  @waiting = samples.split_off(if @is_finished() { samples.size } else { max(samples.size - 2, 0) })
  samples
}

// Brackets each change of sign from one decided sample to the next.
fn Scan.pass(edit self, samples: [Sample]) -> List<Bracket> {
  claim @route == old @route, @frontier() >= (old self).frontier()
  claim every bracket in result {
    bracket.is_between((old self).frontier(), min(@frontier(), @route.to.value()))
  }

  claim every j in 0..result.size, i in 0..j {
    result[i].high.height.value() <= result[j].low.height.value()
  }

  var brackets = List<Bracket>()
  for next in samples {
    if not next.is_decided() { continue }
    if @passed is some(last) {
      if last.height.compare(next.height) >= 0 { panic("the samples are out of order") }
      is_inside = @route.has(last.height) and @route.has(next.height)
      if is_inside and between(last, next) is some(bracket) { brackets.push(bracket) }
    }

    @passed = next
  }

  brackets
}

// Two zeros between neighboring samples leave no change of sign, but they usually leave a dip: a
// sample that's nearer to zero than those on both sides of it.
fn with_dips_searched(curve: any Curve, regular: [Sample], grain: Integer) -> List<Sample> {
  finds = parallel.filled_by(regular.size, i => {
    if 0 < i < regular.size - 1 {
      search_dip(curve, regular[i - 1], regular[i], regular[i + 1], grain)
    } else {
      none
    }
  })

  var samples = List<Sample>()
  for i, middle in regular {
    samples.push(middle)
    if finds[i] is some(found) {
      is_before = found.height.compare(middle.height) < 0
      samples.insert(samples.size - Int(is_before), found)
    }
  }

  samples
}

// Two rounds halve a dip's width, so this finds zeros about a billionth of a step apart.
const dip_rounds = 64

// Walks down into a dip, until a sample has the other sign or is undecided.
pub fn search_dip(
  curve: any Curve,
  before: Sample,
  middle: Sample,
  after: Sample,
  grain: Integer,
) -> Sample? {
  sign = try middle.value.sign()
  if before.value.sign() != sign or after.value.sign() != sign { return none }
  if not is_smaller(middle, before) or is_smaller(after, middle) { return none }

  var left = before.height, best = middle, right = after.height
  for _ in 0..dip_rounds {
    goes_left = best.height.sub(left).compare(right.sub(best.height)) > 0
    gap = if goes_left { best.height.sub(left) } else { right.sub(best.height) }
    half = floor_div(gap.shr(1), grain).mul(grain)
    if half.is_zero() { break }

    height = if goes_left { best.height.sub(half) } else { best.height.add(half) }
    probe = sample(curve, height, half.magnitude.bit_length())
    if probe.value.sign() != sign { return probe }
    if is_smaller(probe, best) {
      if goes_left { right = best.height } else { left = best.height }
      best = probe
    } else if goes_left {
      left = height
    } else {
      right = height
    }
  }

  none
}

fn is_smaller(a: Sample, b: Sample) -> Bool {
  (first, second) = sizes(a, b)
  first.compare(second) < 0
}
