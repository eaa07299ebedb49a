// The scan of scan.stet, done a window at a time. It samples the same heights and looks into the
// same dips, but it does so eight at a time, and leaves whatever it can't decide to that scan.
import big { Integer }
import parallel
import ./ball { floor_div }
import ./bands { Centres }
import ./bracket { Bracket, Sample, between, narrow, sample }
import ./digits { height_bits }
import ./ladder { accuracy_for }
import ./lanes { row_of, width }
import ./newton { Rough, refine }
import ./pin { Crossing, most_places, pin }
import ./primes { Sieve }
import ./scan { Route, search_dip }
import ./shape { Shape, density }
import ./short { of_floats }
import ./style { Style }
import ./view { View }
import ./windows { Windows, tail_for }

// What a sweep finds, in rising order.
pub type Finding =
  // Lines for this many zeros.
  | lines(Text, Size)
  // A bracket that fits in a last place.
  | narrowed(Box<Bracket>)
  // One that needs more precision than a window has.
  | rough(Box<Rough>)
  // The heights from one sample to another, where some sign needs more precision.
  | unsure(Int, Int)

pub type Sweep {
  pub readonly route: Route,
  pub readonly steps: Size,
  // Heights are in units of 1 / scale.
  scale: Integer,
  style: Style,
  step: F64,
  // The next window starts at this whole height, and the last ends at or above the other.
  next: Size,
  end: Size,
}

// It's none for a step that's so coarse that it could hold three zeros, or too fine for a position.
pub fn Sweep.new(route: Route, scale: Integer, style: Style) -> Sweep? {
  require scale.sign() > 0

  next = floor_div(route.from, scale).to_int() else panic("it's modest")
  end = floor_div(route.to.add(scale).sub_int(1), scale).to_int() else panic("it's modest")
  step = try route.step.divide_to_float(scale)
  if step < 1.0e-9 or step * density(end) > 0.25 { return none }

  steps = route.steps().to_int() else panic("the step isn't tiny")
  Sweep { route, steps, scale, style, step, next, end: max(end, next + 1) }
}

pub fn Sweep.is_finished(self) -> Bool { @next >= @end }

// Enough to keep the cores busy, and few enough that lines soon appear.
const samples_per_batch = 131_072.0
const windows_per_batch = 512

// Above this height a run's terms take megabytes, so the cores work on one run at a time.
const crowded_height = 200_000

// Goes on through the next windows.
pub fn Sweep.advance(edit self) -> List<Finding> {
  length = min(@end - @next, Int(samples_per_batch * @step) + 1)
  shape = Shape.cheapest(@next + length / 2, length, 2.0 * @step)
  most = if @next + length > crowded_height { width } else { windows_per_batch }
  count = min(length.ceil_div(shape.spacing), most)

  // The highest runs take longest, so they go first.
  run_count = count.ceil_div(width)
  runs = List.filled_by(run_count, i => {
    before = (run_count - 1 - i) * width
    first = @next + before * shape.spacing + shape.spacing / 2
    Centres { first, count: min(count - before, width) }
  })

  tails = parallel.map(runs, centres => tail_for(shape, centres))
  sieve = Sieve((tails.map(tail => tail.terms).max() else 0) + 2 * width)
  var found = parallel.filled_by(run_count, i => @in_run(Windows(shape, sieve, runs[i], tails[i])))
  @next += count * shape.spacing

  var findings = List<Finding>()
  while found.pop() is some(run) { findings.append(run) }
  findings
}

// The steps from one sample to another, all of which start in the same window.
data Slice { window: Size, first: Size, last: Size }

const steps_per_slice = 400

fn Sweep.in_run(self, windows: Windows) -> List<Finding> {
  var slices = List<Slice>()
  spacing = windows.shape.spacing
  for window in 0..windows.centres.count {
    left = windows.centre(window) - spacing / 2
    (first, last) = (@steps_below(left), @steps_below(left + spacing))

    // A range with no steps still has a sample.
    count = max((last - first).ceil_div(steps_per_slice), Int(@steps == 0))
    for i in 0..count {
      size = (last - first).ceil_div(count)
      slices.push(Slice {
        window,
        first: first + i * size,
        last: min(first + (i + 1) * size, last),
      })
    }
  }

  var findings = List<Finding>()
  for part in take parallel.map(slices, slice => @in_slice(windows, slice)) {
    findings.append(part)
  }

  findings
}

// How many steps start below a whole height.
fn Sweep.steps_below(self, height: Size) -> Size {
  distance = @scale.mul_int(height).sub(@route.from)
  count =
    floor_div(distance.add(@route.step).sub_int(1), @route.step).to_int() else panic("it fits")
  count.clamp(0, @steps)
}

fn Sweep.height(self, index: Int) -> Integer { @route.height(index, @steps) }

fn Sweep.sample(self, view: View, index: Int) -> Sample {
  sample(view, @height(index), @route.step.magnitude.bit_length())
}

// Samples from `first` on, whose signs are all proven.
data Samples { first: Int, positions: List<F64>, values: List<F64> }

// A slice's samples and one more at each end, or none if a sign is undecided.
simd fn Sweep.samples(self, view: View, slice: Slice) -> Samples? {
  first = if slice.first == 0 and @route.from.is_zero() { 0 } else { slice.first - 1 }
  count = slice.last + 2 - first
  start = view.position(@height(slice.first))
  stride = @step / view.windows.shape.radius()
  positions = List.filled_by(count, i => {
    index = first + i
    if 0 <= index < @steps {
      F64(index - slice.first).mul_add(stride, start)
    } else {
      view.position(@height(index))
    }
  })

  var values = List.filled(count.round_up(width), 0.0)
  for at in 0..count by width {
    row = row_of(lane => positions[min(at + lane, count - 1)])
    direction = view.windows.direction(view.window, row)
    estimate = view.windows.estimate(view.window, of_floats<1>(row), direction)
    for lane in 0..width { values[at + lane] = estimate.values[lane] }
    for lane in 0..min(width, count - at) {
      if estimate.values[lane].abs() > estimate.errors[lane] { continue }
      values[at + lane] = try float_of(@sample(view, first + at + lane))
    }
  }

  Samples { first, positions, values }
}

// None if the sign is undecided.
fn float_of(sample: Sample) -> F64? {
  if not sample.is_decided() { return none }
  (try sample.value.middle.to_float()).ldexp(-sample.value.bits)
}

// The end of a crossing is the sample with this index, or one that was found in a dip.
type End = regular(Int) | in_dip(Box<Sample>)

data Crossings { crossings: List<Crossing> = [], ends: List<(End, End)> = [] }

// The changes of sign in a slice, or none if a sign is undecided.
fn Sweep.crossings(self, view: View, slice: Slice) -> Crossings? {
  Samples { first, positions, values } = try @samples(view, slice)
  var found = Crossings {}
  for index in slice.first..=slice.last {
    i = index - first
    is_negative = values[i] < 0.0
    if is_negative != (values[i + 1] < 0.0) {
      if index == slice.last { break }
      found.crossings.push(Crossing {
        low: positions[i],
        high: positions[i + 1],
        low_value: values[i],
        high_value: values[i + 1],
      })

      found.ends.push((:regular(index), :regular(index + 1)))
      continue
    }

    size = values[i].abs()
    is_dip = i > 0
      and is_negative == (values[i - 1] < 0.0)
      and size < values[i - 1].abs()
      and size <= values[i + 1].abs()
    if not is_dip { continue }

    middle = @sample(view, index)
    probe =
      search_dip(view, @sample(view, index - 1), middle, @sample(view, index + 1)) else continue
    value = try float_of(probe)
    step = if probe.height.compare(middle.height) < 0 { index - 1 } else { index }
    if not (slice.first <= step < slice.last) { continue }

    (j, position) = (step - first, view.position(probe.height))
    found.crossings.push(Crossing {
      low: positions[j],
      high: position,
      low_value: values[j],
      high_value: value,
    })

    found.crossings.push(Crossing {
      low: position,
      high: positions[j + 1],
      low_value: value,
      high_value: values[j + 1],
    })

    found.ends.push((:regular(step), :in_dip(Box.of(copy probe))))
    found.ends.push((:in_dip(Box.of(probe)), :regular(step + 1)))
  }

  found
}

fn Sweep.in_slice(self, windows: Windows, slice: Slice) -> List<Finding> {
  view = View { windows, window: slice.window, scale: @scale }
  found = @crossings(view, slice) else return [:unsure(slice.first, slice.last)]
  var findings = List<Finding>(), text = "", count = 0
  if @style.digits <= most_places { text.reserve(found.crossings.size * (@style.digits + 8)) }
  for at in 0..found.crossings.size by width {
    crossings = found.crossings[at..min(at + width, found.crossings.size)]
    pinned = pin(windows, slice.window, crossings, @style.digits)
    for lane in 0..crossings.size {
      if pinned[lane].cell is some(cell) {
        @style.write(cell, edit text)
        count += 1
        continue
      }

      if count > 0 {
        findings.push(:lines(replace(edit text, ""), replace(edit count, 0)))
      }

      finding = @unsettled(view, found.ends[at + lane], pinned[lane].guess)
      findings.push(finding else return [:unsure(slice.first, slice.last)])
    }
  }

  if count > 0 { findings.push(:lines(text, count)) }
  findings
}

// Up to this many places, a window's own values can narrow a bracket.
const places_in_view = 20

// Up to this many, a window settles all but one zero in thousands.
const places_seldom_rough = 30

// It's none if the sign at one of the ends is undecided after all.
fn Sweep.unsettled(self, view: View, ends: (End, End), guess: i128) -> Finding? {
  var bracket = try between(@end_sample(view, ends.0), @end_sample(view, ends.1))
  if @style.digits <= places_in_view {
    bracket.cut_around(view, Integer.from_i128(guess).mul(@scale).shr(height_bits), @route.cell)
    narrowed = narrow(view, bracket, @route.cell)
    if narrowed.undecided is none { return :narrowed(Box.of(take narrowed.bracket)) }
  }

  rough = Rough { bracket, guess }
  is_costly = @style.digits > places_seldom_rough or view.windows.centre(view.window) > 50_000
  if is_costly { return :rough(Box.of(rough)) }

  // Few zeros are this near a multiple of the cell, and down here the tables for one are soon made.
  // So it needn't wait until the other cores have nothing to do.
  accuracy = accuracy_for(@scale, @route.cell.magnitude.bit_length())
  [refined] = refine([copy rough], @scale, @route.cell, accuracy) else panic("there's one")
  if refined.fits_in(@route.cell) { :narrowed(Box.of(refined)) } else { :rough(Box.of(rough)) }
}

fn Sweep.end_sample(self, view: View, end: End) -> Sample {
  match end {
    :regular(index) => @sample(view, index)
    :in_dip(found) => found
  }
}
