// Windows over the zeros that a search has found, to tell the signs at their short ends eight at a
// time.
import big { Integer }
import parallel
import ./ball { Ball }
import ./binary_height { binary_of_whole, height_bits, to_binary, whole_of_binary }
import ./budget { Budget }
import ./compact { Scalar, units, zero }
import ./lanes { plus, splat, width, word_bits }
import ./runs { Runs, crowded_height }
import ./shape { Shape }
import ./view { ball_of }
import ./windows { Estimate, Windows }

// Heights are in units of 1 / scale. The windows start at a whole height, and fill each run in
// turn.
pub type Chart { start: Size, runs: List<Windows>, scale: Integer } where scale.sign() > 0

// Prepares for so many zeros between two whole heights. Like the sweep, it needs a budget.
pub fn Chart.new(
  start: Size,
  end: Size,
  zero_count: Size,
  take scale: Integer,
  _budget: Budget,
) -> Chart {
  require start < end, scale.sign() > 0

  shape = Shape.cheapest((start + end) / 2, end - start, 0.125, F64(zero_count) * share_of_a_zero)
  runs = Runs(shape, start, (end - start).ceil_div(shape.spacing))
  windows = if end > crowded_height {
    List.filled_by(runs.centres.size, i => runs.windows(i))
  } else {
    parallel.filled_by(runs.centres.size, i => runs.windows(i))
  }

  Chart { start, runs: windows, scale }
}

// Two values in two words take about this much of the work of finding a zero.
const share_of_a_zero = 0.25

// A height outside a zero's bracket, and the end of that bracket that's further from it.
pub data Question { height: read Integer, inner: read Integer }

// Each ball holds some positive multiple of the function at its question's height.
pub fn Chart.enclose_all(self, questions: [Question]) -> List<Ball> {
  claim result.size == questions.size

  spots = questions.map(question => @spot(question))
  var balls = List<Ball>()
  while balls.size < spots.size {
    rest = spots[balls.size..].first_items(width)
    count = rest.find_where(spot => (spot.run, spot.window) != (rest[0].run, rest[0].window))
      else rest.size
    estimate = estimate_at(@runs[rest[0].run], rest[..count])
    for lane in 0..count { balls.push(ball_of(estimate, lane)) }
  }

  balls
}

// An end may be so near its zero that no window could tell its value from 0. If it's within
// 2^-this, the function is evaluated that much further out, at a distance d from the zero. Between
// there and the zero, a curvature of at most C keeps it within C x (d - x) / 2 of the chord, at a
// distance x. So d / x times its value at the end is within C d^2 / 2 of the value that was found.
const near_bits = 40

// Where to evaluate, and what to add to the error bound.
type Spot { run: Size, window: Size, position: Scalar<2>, straying: F64 }

fn Chart.spot(self, question: Question) -> Spot {
  var height = to_binary(question.height, @scale)
  shape = @runs[0].shape

  // A height that two windows share goes to the lower, since the chart may end there.
  index = max(whole_of_binary(height - 1) - @start, 0) / shape.spacing
  (run, window) = (index / width, index % width)
  windows = @runs[run]

  var straying = 0.0
  outward = question.height.sub(question.inner)
  if outward.magnitude.bit_length() + near_bits < @scale.magnitude.bit_length() {
    height += i128(outward.sign()) * (i128(1) << (height_bits - near_bits))
    straying = windows.curvature() / 2.0 * (F64(2).ldexp(-near_bits) / shape.radius()).powi(2)
  }

  // Rounding to the nearest ulp leaves room for the fraction that the height has lost.
  offset = height - binary_of_whole(windows.centre(window))
  ulps = (offset + shape.eighths / 2).floor_div(shape.eighths)
  upper = (ulps + (1 << (word_bits - 1))) >> word_bits
  words = [F64(Int(upper)) * units[0], F64(Int(ulps - (upper << word_bits))) * units[1]]
  if words[0].abs() > 1.0 { panic("the height is outside the chart") }
  Spot { run, window, position: Scalar { words }, straying }
}

// Takes from one to eight spots in the same window.
simd fn estimate_at(windows: Windows, spots: [Spot]) -> Estimate {
  var positions = zero<2>(), straying = splat(0.0)
  for lane in 0..width {
    spot = spots[min(lane, spots.size - 1)]
    positions.set_lane(lane, spot.position)
    straying[lane] = spot.straying
  }

  window = spots[0].window
  estimate = windows.estimate(window, positions, windows.direction(window, positions.floats()))
  Estimate { ..estimate, errors: plus(estimate.errors, straying) }
}
