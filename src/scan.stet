// Walks up a range of heights, a batch at a time, and brackets each change of sign that it sees.
import big { Integer }
import parallel
import ./ball { floor_div }
import ./bracket { Bracket, Curve, Narrowed, Sample, between, narrow, sample }
import ./pair { search_step }

pub data Route {
  from: Integer,
  to: Integer,
  step: Integer,
  // One more height is sampled this far beyond each end, so that a pair at an end can be seen.
  margin_below: Integer,
  margin_above: Integer,
  // Brackets are narrowed until no multiple of this is inside.
  cell: Integer,
  // The search for a pair moves by multiples of this.
  grain: Integer = Integer.from_int(1),
  // Whether it also searches a step that has a change of sign.
  splits_brackets: Bool = true,
}
  where not from.negative,
    from.compare(to) <= 0,
    step.sign() > 0,
    margin_below.sign() > 0,
    margin_above.sign() > 0,
    cell.sign() > 0,
    grain.sign() > 0

fn Route.first(self) -> Integer {
  if @from.compare(@margin_below) > 0 { @from.sub(@margin_below) } else { Integer.from_int(0) }
}

fn Route.after(self, height: Integer) -> Integer? {
  if height.compare(@from) < 0 { return @from }
  if height.compare(@to) > 0 { return none }
  if height == @to { return @to.add(@margin_above) }

  next = height.add(@step)
  if next.compare(@to) < 0 { next } else { @to }
}

// How many steps it takes to get from one end to the other. The last may be short.
pub fn Route.steps(self) -> Integer {
  claim @takes(result.value())

  floor_div(@to.sub(@from).add(@step).sub_int(1), @step)
}

pub spec fn Route.takes(self, steps: Int) -> Bool {
  (steps - 1) * @step.value() < @to.value() - @from.value() <= steps * @step.value()
}

// The height after this many steps.
pub spec fn Route.at(self, index: Int) -> Int {
  min(@from.value() + index * @step.value(), @to.value())
}

// The height that a scan samples after this many of `steps`. -1 and `steps + 1` are the margins.
pub fn Route.height(self, index: Int, steps: Size) -> Integer {
  claim if @takes(steps) and 0 <= index <= steps { result.value() == @at(index) }

  if index < 0 { return @first() }
  if index > steps { return @to.add(@margin_above) }
  if index == steps { @to } else { @from.add(@step.mul_int(index)) }
}

fn Route.has(self, height: Integer) -> Bool {
  @from.compare(height) <= 0 and height.compare(@to) <= 0
}

// If this height is an end, the one that's a thousandth of a step inside it, if there's room.
fn Route.beside(self, height: Integer) -> Integer? {
  if height != @from and height != @to { return none }

  gap = floor_div(@step, Integer.from_int(1000))
  inner = if height == @from { height.add(gap) } else { height.sub(gap) }
  if @from.compare(inner) < 0 and inner.compare(@to) < 0 { inner } else { none }
}

pub type Scan {
  pub readonly route: Route,
  next: Integer?,
  // The last two samples, whose steps can't be searched until the next batch, and the one before.
  waiting: List<Sample> = [],
  behind: List<Sample> = [],
  // The highest decided sample that has been passed. Every bracket so far is at or below it.
  passed: Sample? = none,
  // The undecided heights above that. They wait for the bracket that may be around them.
  unmarked: List<Integer> = [],
}

// Both lists are in rising order. A height that stopped a zero's narrowing isn't in the second.
pub data Batch { zeros: List<Narrowed>, undecided: List<Integer> }

pub fn Scan.new(route: Route) -> Scan { Scan { route, next: route.first() } }

pub fn Scan.is_finished(self) -> Bool { @next is none }

// No bracket so far ends above this height, and no later one starts below it.
pub spec fn Scan.frontier(self) -> Int {
  from = @route.from.value()
  if @passed is some(last) { max(last.height.value(), from) } else { from }
}

// Samples up to `count` more heights.
pub fn Scan.advance(edit self, curve: any Curve, count: Size) -> Batch {
  claim @route == old @route, @frontier() >= (old self).frontier()
  claim every zero in result.zeros {
    zero.bracket.is_between((old self).frontier(), min(@frontier(), @route.to.value()))
  }

  claim every j in 0..result.zeros.size, i in 0..j {
    result.zeros[i].bracket.high.height.value() <= result.zeros[j].bracket.low.height.value()
  }

  (brackets, marks) = @locate(curve, count)
  zeros = parallel.map(brackets, bracket => narrow(curve, bracket, @route.cell))
  undecided = marks.filter(height => zeros.all(zero => zero.undecided != height))
  Batch { zeros, undecided }
}

// The same without the narrowing. It returns the brackets and the undecided heights.
pub fn Scan.locate(edit self, curve: any Curve, count: Size) -> (List<Bracket>, List<Integer>) {
  claim @route == old @route, @frontier() >= (old self).frontier()
  claim every bracket in result.0 {
    bracket.is_between((old self).frontier(), min(@frontier(), @route.to.value()))
  }

  claim every j in 0..result.0.size, i in 0..j {
    result.0[i].high.height.value() <= result.0[j].low.height.value()
  }

  samples = @next_samples(curve, count)
  brackets = @pass(samples)
  (brackets, @marks(samples))
}

// The undecided heights in the range that no later bracket can be around.
fn Scan.marks(edit self, samples: [Sample]) -> List<Integer> {
  claim identical(self, Scan { ..old self, unmarked: @unmarked })

  for each in samples {
    if not each.is_decided() and @route.has(each.height) { @unmarked.push(each.height) }
  }

  count = if @passed is some(last) and not @is_finished() {
    @unmarked.partition_point(height => height.compare(last.height) < 0)
  } else {
    @unmarked.size
  }

  marks = copy @unmarked[..count]
  @unmarked.remove_range(0, count)
  marks
}

// The next samples in rising order, with any that split a pair.
fn Scan.next_samples(edit self, curve: any Curve, count: Size) -> List<Sample> {
  claim @route == old @route, @passed == old @passed

  var heights = List<Integer>()
  while heights.size < count and @next is some(height) {
    heights.push(height)
    @next = @route.after(height)
  }

  // These only need a sign, so they start at the lowest precision.
  step_bits = @route.step.magnitude.bit_length()
  fresh = parallel.map(heights, height => sample(curve, height, step_bits))

  // No bracket can start or stop at an undecided end, which would hide the whole step beside it.
  extra =
    fresh.filter_map(each => if each.is_decided() { none } else { @route.beside(each.height) })
  var regular = @behind + @waiting + fresh
  for height in extra {
    at = regular.partition_point(each => each.height.compare(height) < 0)
    if regular.get(at) is some(next) and next.height == height { continue }
    regular.insert(at, sample(curve, height, step_bits))
  }

  first = @behind.size
  end = if @is_finished() { regular.size } else { max(regular.size - 2, first) }
  steps = parallel.filled_by(end - first, i => @route.samples_in_step(curve, regular, first + i))
  @waiting = regular.split_off(end)
  @behind = copy regular.last_items(1)
  steps.flatten()
}

// A sample, and any that split the step above it. The margins aren't searched.
fn Route.samples_in_step(self, curve: any Curve, regular: [Sample], at: Size) -> List<Sample> {
  var samples: List<Sample> = [regular[at]]
  if @has(regular[at].height) and regular[at].height != @to {
    samples.append(search_step(curve, regular, at, self))
  }

  samples
}

// Brackets each change of sign from one decided sample to the next.
fn Scan.pass(edit self, samples: [Sample]) -> List<Bracket> {
  claim @route == old @route, @frontier() >= (old self).frontier()
  claim every bracket in result {
    bracket.is_between((old self).frontier(), min(@frontier(), @route.to.value()))
  }

  claim every j in 0..result.size, i in 0..j {
    result[i].high.height.value() <= result[j].low.height.value()
  }

  var brackets = List<Bracket>()
  for next in samples {
    if not next.is_decided() { continue }
    if @passed is some(last) {
      if last.height.compare(next.height) >= 0 { panic("the samples are out of order") }
      is_inside = @route.has(last.height) and @route.has(next.height)
      if is_inside and between(last, next) is some(bracket) { brackets.push(bracket) }
    }

    @passed = next
  }

  brackets
}
