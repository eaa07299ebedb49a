// The heights that a sweep samples, by number, and how the steps between them are cut into slices.
import big { Integer }
import ./ball { floor_div }
import ./bracket { Sample, sample }
import ./route { Route }
import ./view { View }

// Sample 0 is the route's start, and sample `steps` is its end.
pub type Grid {
  pub readonly route: Route,
  pub readonly steps: Size,
  // Heights are in units of 1 / scale, except for this rough length of a step.
  pub readonly scale: Integer,
  pub readonly step: F64,
}
  claim @route.takes(@steps)

pub fn Grid.new(route: Route, scale: Integer, step: F64) -> Grid {
  claim result.route == route and result.scale == scale

  Grid { route, steps: route.steps().to_int() else panic("the step isn't tiny"), scale, step }
}

// The first sample that's at or above a whole height, or else the last.
pub spec fn Grid.sample_above(self, height: Int) -> Int { @route.at(@count_below(height)) }

pub spec fn Grid.count_below(self, height: Int) -> Int {
  step = @route.step.value()
  distance = @scale.value() * height - @route.from.value()
  min(max(distance + step - 1, 0) / step, @steps)
}

// The steps from one sample to another, all of which start in the same window.
pub data Slice { window: Size, first: Size, last: Size }

const steps_per_slice = 400

// Whether the slices are all between two samples, and each ends before any later one starts.
pub spec fn slices_rise(slices: [Slice], first: Int, last: Int) -> Bool {
  first <= last
    and (every slice in slices { first <= slice.first <= slice.last <= last })
    and every i in 1..slices.size { slices[i - 1].last <= slices[i].first }
}

// Cuts up the steps in some windows, of which the first starts at the height `start`.
pub fn Grid.slices(self, start: Size, spacing: Size, window_count: Size) -> List<Slice> {
  claim slices_rise(result, @count_below(start), @count_below(start + window_count * spacing))

  var slices = List<Slice>()
  for window in 0..window_count {
    invariant slices_rise(slices, @count_below(start), @count_below(start + window * spacing))

    left = start + window * spacing
    (first, last) = (@steps_below(left), @steps_below(left + spacing))

    // A range with no steps still has a sample.
    count = max((last - first).ceil_div(steps_per_slice), Int(@steps == 0))
    var reached = first
    for _ in 0..count {
      invariant first <= reached <= last and slices_rise(slices, @count_below(start), reached)

      end = min(reached + (last - first).ceil_div(count), last)
      slices.push(Slice { window, first: reached, last: end })
      reached = end
    }
  }

  slices
}

// How many steps start below a whole height.
fn Grid.steps_below(self, height: Size) -> Size {
  claim result == @count_below(height)

  distance = @scale.mul_int(height).sub(@route.from)
  count =
    floor_div(distance.add(@route.step).sub_int(1), @route.step).to_int() else panic("it fits")
  count.clamp(0, @steps)
}

// -1 and `steps + 1` are the margins.
pub fn Grid.height(self, index: Int) -> Integer { @route.height(index, @steps) }

pub fn Grid.sample(self, view: View, index: Int) -> Sample {
  sample(view, @height(index), @route.step.magnitude.bit_length())
}
