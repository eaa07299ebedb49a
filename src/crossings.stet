// Finds the changes of sign in one slice of a window, with those of any close pairs. It samples
// eight heights at a time, and only works with exact heights where a pair may be hiding.
import big { Integer }
import ./bracket { Bracket, Sample, between }
import ./compact { of_floats }
import ./grid { Grid, Slice }
import ./lanes { row_of, width }
import ./pair { Outline, search_step }
import ./pin { Crossing, Pinned, pin }
import ./view { View }

// The crossings are in rising order, and `ends` has the two samples that each is between.
pub type Crossings {
  pub readonly grid: read Grid,
  pub readonly view: View,
  pub readonly slice: Slice,
  crossings: List<Crossing> = [],
  ends: List<(SampleRef, SampleRef)> = [],
}

// The grid's sample with this number, or one that splits a step.
type SampleRef = regular(Int) | in_step(Box<Sample>)

// It's none if a sign is undecided.
pub fn Crossings.of(grid: Grid, view: View, slice: Slice) -> Crossings? {
  samples = try samples_around(grid, view, slice)
  var found = Crossings { grid, view, slice }
  for index in slice.first..slice.last {
    i = index - samples.first
    var low = samples.reading(i)
    if samples.may_hide_pair(i) {
      below = Int(has_sample_below(i))
      around = List.filled_by(below + 3, k => grid.sample(view, index - below + k))
      for probe in take search_step(view, around, below, grid.route) {
        (position, value) = (view.position(probe.height), try float_of(probe))
        high = Reading { sample: :in_step(Box.of(probe)), position, value }
        found.pass(low, high)
        low = high
      }
    }

    found.pass(low, samples.reading(i + 1))
  }

  found
}

// A sample, with its position in the window and its value as floats.
data Reading { sample: SampleRef, position: F64, value: F64 }

// Adds a crossing if the sign changes from one reading to the next.
inline fn Crossings.pass(edit self, low: Reading, high: Reading) {
  if (low.value < 0.0) == (high.value < 0.0) { return }

  @crossings.push(Crossing {
    low: low.position,
    high: high.position,
    low_value: low.value,
    high_value: high.value,
  })

  @ends.push((low.sample, high.sample))
}

pub fn Crossings.count(self) -> Size { @crossings.size }

// What `pin` makes of each crossing.
pub fn Crossings.pinned(self, places: Size) -> List<Pinned> {
  var all = List<Pinned>()
  all.reserve(@crossings.size)
  for group in @crossings.chunks(width) {
    pinned = pin(@view.windows, @view.window, group, places)
    all.extend(pinned[..group.size])
  }

  all
}

// A crossing with its ends' error bounds. It's none if the sign at one is undecided after all.
pub fn Crossings.bracket(self, index: Size) -> Bracket? {
  between(@sample(@ends[index].0), @sample(@ends[index].1))
}

// Just the heights of its ends, which take no evaluating.
pub fn Crossings.heights(self, index: Size) -> (Integer, Integer) {
  (@height(@ends[index].0), @height(@ends[index].1))
}

fn Crossings.sample(self, end: SampleRef) -> Sample {
  match end {
    :regular(index) => @grid.sample(@view, index)
    :in_step(found) => found
  }
}

fn Crossings.height(self, end: SampleRef) -> Integer {
  match end {
    :regular(index) => @grid.height(index)
    :in_step(found) => found.height
  }
}

// The grid's samples from number `first` on, whose signs are all proven.
data Samples { first: Int, positions: List<F64>, values: List<F64> }

// A slice's samples and one more at each end, though there's none below height 0. It's none if a
// sign is undecided.
simd fn samples_around(grid: Grid, view: View, slice: Slice) -> Samples? {
  first = if slice.first == 0 and grid.route.from.is_zero() { 0 } else { slice.first - 1 }
  count = slice.last + 2 - first
  start = view.position(grid.height(slice.first))
  stride = grid.step / view.windows.shape.radius()
  positions = List.filled_by(count, i => {
    index = first + i
    if 0 <= index < grid.steps {
      F64(index - slice.first).mul_add(stride, start)
    } else {
      view.position(grid.height(index))
    }
  })

  var values = List.filled(count.round_up(width), 0.0)
  for at in 0..count by width {
    row = row_of(lane => positions[min(at + lane, count - 1)])
    direction = view.windows.direction(view.window, row)
    estimate = view.windows.estimate(view.window, of_floats<1>(row), direction)
    for lane in 0..width { values[at + lane] = estimate.values[lane] }
    for lane in 0..min(width, count - at) {
      if estimate.values[lane].abs() > estimate.errors[lane] { continue }
      values[at + lane] = try float_of(grid.sample(view, first + at + lane))
    }
  }

  Samples { first, positions, values }
}

// None if the sign is undecided.
fn float_of(sample: Sample) -> F64? {
  if not sample.is_decided() { return none }
  (try sample.value.middle.to_float()).ldexp(-sample.value.bits)
}

inline fn Samples.reading(self, i: Size) -> Reading {
  Reading { sample: :regular(@first + i), position: @positions[i], value: @values[i] }
}

// Whether there's a sample below the step that starts at sample i. A slice's samples start a step
// early, so only the step from height 0 has none.
inline fn has_sample_below(i: Size) -> Bool { i > 0 }

// Whether the step from sample i to the next is worth searching for a pair.
inline fn Samples.may_hide_pair(self, i: Size) -> Bool {
  // A bend would need the sample below, and so would a dip at the step's lower end.
  if not has_sample_below(i) { return @is_dip(i + 1) }

  (x, y) = (@positions[i - 1..][..4], @values[i - 1..][..4])
  outline = Outline {
    gaps: [x[1] - x[0], x[2] - x[1], x[3] - x[2]],
    values: [y[0], y[1], y[2], y[3]],
  }

  @is_dip(i) or @is_dip(i + 1) or outline.may_hide_pair()
}

inline fn Samples.is_dip(self, i: Size) -> Bool {
  (before, middle, after) = (@values[i - 1], @values[i], @values[i + 1])
  if middle < 0.0 {
    before < middle and after <= middle
  } else {
    before > middle and after >= middle
  }
}
