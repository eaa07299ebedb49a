// The scan of scan.stet, done a window at a time. It samples the same heights and looks for the
// same pairs, but it does so eight at a time, and leaves whatever it can't decide to that scan.
import big { Integer, power }
import parallel
import ./binary_height { from_binary, height_bits, to_binary }
import ./bracket { Narrowed, Sample, between, narrow, sample }
import ./budget { Budget }
import ./cell { Cell }
import ./compact { of_floats }
import ./finding { Finding, chains_join, is_chain, rises_between }
import ./grid { Grid, Slice }
import ./height { power_of_ten, whole_of }
import ./lanes { row_of, width }
import ./listing { Listing }
import ./newton { Rough, Tangent, refine, tangents_at }
import ./pair { Outline, search_step }
import ./pin { Crossing, most_places, pin }
import ./route { Route }
import ./runs { Runs, crowded_height }
import ./shape { Shape, density }
import ./single { Single }
import ./style { Style }
import ./view { View }
import ./windows { Windows }

// A range prints its zeros in runs of lines, but a search that counts them needs each by itself,
// or only a tally of those that it's sure to skip.
pub type Detail = runs | singles | tallies

pub type Sweep {
  pub readonly grid: Grid,
  pub readonly style: Style,
  pub readonly budget: Budget,
  detail: Detail,
  // The route's cell, or a wider one if that has more places than `places_in_view`.
  cell_in_view: Integer,
  // The next window starts at this whole height, and the last ends at or above the other.
  next: Size,
  end: Size,
} where cell_in_view.sign() > 0
  claim @grid.scale.value() == power(10, @style.places)

// Nothing that has been found ends above this height, and nothing later starts below it.
pub spec fn Sweep.frontier(self) -> Int {
  claim @grid.route.from.value() <= result <= @grid.route.to.value()

  @grid.sample_above(@next)
}

// A step mustn't be so coarse that it could hold three zeros, or too fine for a position.
pub fn is_sweepable(step: F64, top: Size) -> Bool { step >= 1.0e-9 and step * density(top) <= 0.25 }

// It's none if the step doesn't suit.
pub fn Sweep.new(
  route: Route,
  scale: Integer,
  style: Style,
  budget: Budget,
  detail: Detail,
) -> Sweep? {
  require scale.sign() > 0
  proved require scale.value() == power(10, style.places)
  claim if result is some(sweep) {
    sweep.grid.route == route and sweep.style == style and sweep.budget == budget
  }

  next = whole_of(route.from, scale)
  end = whole_of(route.to.add(scale).sub_int(1), scale)
  step = try route.step.divide_to_float(scale)
  if not is_sweepable(step, end) { return none }

  cell_in_view = power_of_ten(style.places - min(style.digits, places_in_view))
  Sweep {
    grid: Grid(route, scale, step),
    style,
    budget,
    detail,
    cell_in_view,
    next,
    end: max(end, next + 1),
  }
}

pub fn Sweep.is_finished(self) -> Bool { @next >= @end }

// Enough to keep the cores busy, and few enough that lines soon appear.
const samples_per_batch = 131_072.0
const windows_per_batch = 512

// Goes on through the next windows, and queues what they have.
pub fn Sweep.advance_onto(edit self, edit findings: Deque<Finding>) {
  claim @grid.route == old @grid.route and @style == old @style and @budget == old @budget
  claim every from: Int {
    if is_chain((old findings).items(), @style, from, (old self).frontier()) {
      is_chain(findings.items(), @style, from, @frontier())
    }
  }

  found = @advance()
  spec all = found
  for i, finding in take found {
    invariant identical(findings.items(), (old findings).items() + all[..i])

    findings.push_back(finding)
  }
}

fn Sweep.advance(edit self) -> List<Finding> {
  claim @grid.route == old @grid.route and @style == old @style and @budget == old @budget
  claim is_chain(result, @style, (old self).frontier(), @frontier())

  length = min(@end - @next, Int(samples_per_batch * @grid.step) + 1)
  shape = Shape.cheapest(@next + length / 2, length, 2.0 * @grid.step)
  most = if @next + length > crowded_height { width } else { windows_per_batch }
  count = min(length.ceil_div(shape.spacing), most)
  runs = Runs(shape, @next, count)

  // The highest runs take longest, so they go first.
  run_count = runs.centres.size
  var found = parallel.filled_by(run_count, i => @in_run(runs.windows(run_count - 1 - i)))

  var findings = List<Finding>()
  spec var reached: Int = @next
  while found.pop() is some(run) {
    invariant reached == @next + min((run_count - found.size) * width, count) * shape.spacing
    invariant is_chain(findings, @style, @frontier(), @grid.sample_above(reached))

    spec centres = runs.centres[run_count - 1 - found.size]
    spec end = reached + centres.count * shape.spacing

    // Each run starts where the one before it ended.
    prove centres.first - shape.spacing / 2 == reached
    findings.append(run)
    spec reached = end
  }

  @next += count * shape.spacing
  findings
}

fn Sweep.in_run(self, windows: Windows) -> List<Finding> {
  claim {
    left = windows.centres.first - windows.shape.spacing / 2
    right = left + windows.centres.count * windows.shape.spacing
    is_chain(result, @style, @grid.sample_above(left), @grid.sample_above(right))
  }

  spacing = windows.shape.spacing
  left = windows.centres.first - spacing / 2
  slices = @grid.slices(left, spacing, windows.centres.count)
  spec from = @grid.sample_above(left)
  var findings = List<Finding>()
  spec var reached = @grid.count_below(left)
  tangents = @end_tangents(windows, slices)
  parts = parallel.map(slices, slice => {
    @in_slice(View { windows, window: slice.window, scale: @grid.scale, tangents }, slice)
  })

  for i, part in take parts {
    invariant reached == if i == 0 { @grid.count_below(left) } else { slices[i - 1].last }
    invariant is_chain(findings, @style, from, @grid.route.at(reached))

    proof chains_join(
      findings,
      part,
      @style,
      from,
      @grid.route.at(reached),
      @grid.route.at(slices[i].last),
    )
    findings.append(part)
    spec reached = slices[i].last
  }

  spec last = @grid.count_below(left + windows.centres.count * spacing)
  proof mul_monotonic(reached, last, @grid.route.step.value())
  findings
}

// An end of the route may be a zero that was printed before, and so too near it for a window. Any
// such ends that these slices sample get tangents, which cost far less than the plain scan.
fn Sweep.end_tangents(self, windows: Windows, slices: [Slice]) -> List<Tangent> {
  var heights = List<Integer>()
  for index in [0, @grid.steps] {
    slice = slices.first_where(each => each.first - 1 <= index <= each.last + 1) else continue
    view = View { windows, window: slice.window, scale: @grid.scale }
    if not @grid.sample(view, index).is_decided() { heights.push(@grid.height(index)) }
  }

  if heights.is_empty() { [] } else { tangents_at(heights, @grid.scale, @budget) }
}

// Samples from `first` on, whose signs are all proven.
data Samples { first: Int, positions: List<F64>, values: List<F64> }

// A slice's samples and one more at each end, or none if a sign is undecided.
simd fn Sweep.samples(self, view: View, slice: Slice) -> Samples? {
  first = if slice.first == 0 and @grid.route.from.is_zero() { 0 } else { slice.first - 1 }
  count = slice.last + 2 - first
  start = view.position(@grid.height(slice.first))
  stride = @grid.step / view.windows.shape.radius()
  positions = List.filled_by(count, i => {
    index = first + i
    if 0 <= index < @grid.steps {
      F64(index - slice.first).mul_add(stride, start)
    } else {
      view.position(@grid.height(index))
    }
  })

  var values = List.filled(count.round_up(width), 0.0)
  for at in 0..count by width {
    row = row_of(lane => positions[min(at + lane, count - 1)])
    direction = view.windows.direction(view.window, row)
    estimate = view.windows.estimate(view.window, of_floats<1>(row), direction)
    for lane in 0..width { values[at + lane] = estimate.values[lane] }
    for lane in 0..min(width, count - at) {
      if estimate.values[lane].abs() > estimate.errors[lane] { continue }
      values[at + lane] = try float_of(@grid.sample(view, first + at + lane))
    }
  }

  Samples { first, positions, values }
}

// None if the sign is undecided.
fn float_of(sample: Sample) -> F64? {
  if not sample.is_decided() { return none }
  (try sample.value.middle.to_float()).ldexp(-sample.value.bits)
}

// Whether the step from sample i to the next is worth searching for a pair.
inline fn Samples.may_hide_pair(self, i: Size) -> Bool {
  if i == 0 { return @is_dip(1) }

  (x, y) = (@positions[i - 1..][..4], @values[i - 1..][..4])
  outline = Outline {
    gaps: [x[1] - x[0], x[2] - x[1], x[3] - x[2]],
    values: [y[0], y[1], y[2], y[3]],
  }

  @is_dip(i) or @is_dip(i + 1) or outline.may_hide_pair()
}

inline fn Samples.is_dip(self, i: Size) -> Bool {
  (before, middle, after) = (@values[i - 1], @values[i], @values[i + 1])
  if middle < 0.0 {
    before < middle and after <= middle
  } else {
    before > middle and after >= middle
  }
}

// The end of a crossing is the sample with this index, or one that splits a step.
type SampleRef = regular(Int) | in_step(Box<Sample>)

data Reading { end: SampleRef, position: F64, value: F64 }

inline fn Samples.point(self, i: Size) -> Reading {
  Reading { end: :regular(@first + i), position: @positions[i], value: @values[i] }
}

data Crossings { crossings: List<Crossing> = [], ends: List<(SampleRef, SampleRef)> = [] }

// Adds a crossing if the sign changes from one point to the next.
inline fn Crossings.pass(edit self, low: Reading, high: Reading) {
  if (low.value < 0.0) == (high.value < 0.0) { return }

  @crossings.push(Crossing {
    low: low.position,
    high: high.position,
    low_value: low.value,
    high_value: high.value,
  })

  @ends.push((low.end, high.end))
}

// The changes of sign in a slice, or none if a sign is undecided.
fn Sweep.crossings(self, view: View, slice: Slice) -> Crossings? {
  samples = try @samples(view, slice)
  var found = Crossings {}
  for index in slice.first..slice.last {
    i = index - samples.first
    var low = samples.point(i)
    if samples.may_hide_pair(i) {
      at = min(i, 1)
      around = List.filled_by(at + 3, k => @grid.sample(view, index - at + k))
      for probe in take search_step(view, around, at, @grid.route) {
        (position, value) = (view.position(probe.height), try float_of(probe))
        high = Reading { end: :in_step(Box.of(probe)), position, value }
        found.pass(low, high)
        low = high
      }
    }

    found.pass(low, samples.point(i + 1))
  }

  found
}

// Floats say where each crossing is, so the findings' exact heights have to confirm their order.
// If they don't, or a sign is undecided, the slice is halved until the trouble is in single steps.
// The plain scan is far slower, so it only gets those.
fn Sweep.in_slice(self, view: View, slice: Slice) -> List<Finding> {
  require slice.first <= slice.last <= @grid.steps
  decreases slice.last - slice.first
  claim is_chain(result, @style, @grid.route.at(slice.first), @grid.route.at(slice.last))

  (from, to) = (@grid.height(slice.first), @grid.height(slice.last))
  if @findings_in(view, slice) is some(findings) and rises_between(findings, from, to) {
    return findings
  }

  if slice.last - slice.first <= 1 { return [:unsure(from, to)] }

  middle = (slice.first + slice.last) / 2
  lower = @in_slice(view, Slice { ..slice, last: middle })
  upper = @in_slice(view, Slice { ..slice, first: middle })
  lower + upper
}

fn Sweep.findings_in(self, view: View, slice: Slice) -> List<Finding>? {
  claim if result is some(findings) {
    every finding in findings { finding.has_style(@style) }
  }

  found = try @crossings(view, slice)
  if @detail == :tallies {
    return [:tally(@grid.height(slice.first), @grid.height(slice.last), found.crossings.size)]
  }

  var findings = List<Finding>(), cells = List<Cell>()
  cells.reserve(found.crossings.size)
  for at in 0..found.crossings.size by width {
    invariant every finding in findings { finding.has_style(@style) }

    crossings = found.crossings[at..min(at + width, found.crossings.size)]
    pinned = pin(view.windows, view.window, crossings, @style.digits)
    for lane in 0..crossings.size {
      if @detail == :runs and pinned[lane].cell is some(cell) {
        cells.push(cell)
        continue
      }

      if not cells.is_empty() { findings.push(:lines(try Listing.of_cells(@style, cells))) }
      cells.clear()
      ends = found.ends[at + lane]
      finding: Finding = if pinned[lane].cell is some(cell) {
        :lines(try Listing.of_cells(@style, [cell]))
      } else {
        try @unsettled(view, ends, pinned[lane].guess)
      }

      findings.push(
        if @detail == :runs { finding } else { :single(Box.of(try @single(ends, finding))) }
      )
    }
  }

  if not cells.is_empty() { findings.push(:lines(try Listing.of_cells(@style, cells))) }
  findings
}

// A window's own values narrow a bracket to this many places, which Newton's method can start from.
const places_in_view = 20

// Up to this many, a window settles all but one zero in thousands.
const places_seldom_rough = 30

// It's none if the sign at one of the ends is undecided after all.
fn Sweep.unsettled(self, view: View, ends: (SampleRef, SampleRef), guess: i128) -> Finding? {
  claim if result is some(finding) { finding.has_style(@style) }

  bracket = try between(@end_sample(view, ends.0), @end_sample(view, ends.1))

  // The guess may be poor beside another zero or an end of the bracket, so it's only a start.
  var start = copy bracket
  start.cut_around(view, from_binary(guess, @grid.scale), @cell_in_view)
  var inner = narrow(view, start, @cell_in_view).bracket
  root = inner.crossing(height_bits)
  if @style.digits <= most_places {
    inner.cut_around(view, root.shr(height_bits), @grid.route.cell)
  }

  if inner.fits_in(@grid.route.cell) {
    return :lines(Listing.of_zero(@style, Narrowed { bracket: inner, undecided: none }))
  }

  rough = Rough { bracket, guess: to_binary(root, @grid.scale.shl(height_bits)) }
  is_costly = @style.digits > places_seldom_rough or view.windows.centre(view.window) > 50_000
  if is_costly { return :rough(Box.of(rough)) }

  // Few zeros are this near a multiple of the cell, and down here the tables for one are soon made.
  // So it needn't wait until the other cores have nothing to do.
  [refined] = refine([copy rough], @grid.scale, @grid.route.cell, @budget) else panic("there's one")
  if not refined.fits_in(@grid.route.cell) { return :rough(Box.of(rough)) }
  :lines(Listing.of_zero(@style, Narrowed { bracket: refined, undecided: none }))
}

fn Sweep.end_sample(self, view: View, end: SampleRef) -> Sample {
  match end {
    :regular(index) => @grid.sample(view, index)
    :in_step(found) => found
  }
}

fn Sweep.single(self, ends: (SampleRef, SampleRef), take finding: Finding) -> Single? {
  claim if result is some(zero) and finding.has_style(@style) { zero.has_style(@style) }

  match take finding {
    :lines(line) => Single.of_line(@end_height(ends.0), @end_height(ends.1), line)
    :rough(zero) => Single.of_rough(zero.value)
    else => panic("a crossing gives a line or a rough bracket")
  }
}

fn Sweep.end_height(self, end: SampleRef) -> Integer {
  match end {
    :regular(index) => @grid.height(index)
    :in_step(found) => found.height
  }
}
