// Pins down eight zeros at once, in one window.
//
// Secant steps get near each zero, with as few words as each step can use. The last two values then
// give a straight line, and a bound on the curvature says how far the function can stray from it.
// That proves the signs at both ends of a last place, without evaluating anything there.
import ./binary_height { binary_of_whole }
import ./cell { Cell, Wedge, slope_bits, tick_bits }
import ./compact { of_floats, units }
import ./digits { Places }
import ./direction { Direction, direction_reach }
import ./lanes { Row, row_of, splat, width, word_bits }
import ./windows { Estimate, Windows }

// A change of sign, from one position to a higher one. The values have proven signs.
pub data Crossing { low: F64, high: F64, low_value: F64, high_value: F64 }

// A position is off by less than this from the height that it stands for.
const position_error = units[0]

// Three words seldom establish more places than the first. With fewer than the second, a last place
// is too wide for the line.
pub const most_places = 33
pub const fewest_places = 6

pub data Pinned {
  // Near the zero, usually to within 2^-75 if there are at least the fewest places.
  guess: i128,
  // If there's one, it's inside the crossing, and its ends have the signs of the crossing's.
  cell: Cell?,
}

// Takes from one to eight crossings, and puts the last one in any lanes that are left.
pub simd fn pin(
  windows: Windows,
  window: Size,
  given: [Crossing],
  places: Size,
) -> [Pinned; width] {
  var crossings = [given[0]; width]
  for lane in 1..width { crossings[lane] = given[min(lane, given.size - 1)] }
  (start, slopes) = approach(windows, window, crossings)
  probe = Probe { windows, window, crossings, start, direction: windows.direction(window, start) }
  if places < fewest_places { return probe.unsettled(splat(0.0)) }

  // The second point overshoots, so that the slope from it to the third isn't lost in its error.
  radius = windows.shape.radius()
  first = probe.at<2>(splat(0.0))
  second = probe.at<2>(row_of(lane => {
    step = -first.estimate.values[lane] / slopes[lane]
    step + (overshoot / radius).copysign(step)
  }))

  offsets = row_of(lane => {
    (a, b) = (first.estimate.values[lane], second.estimate.values[lane])
    second.offsets[lane] * a / (a - b)
  })

  if places > most_places { return probe.unsettled(probe.inside(offsets)) }

  third = probe.at<3>(offsets)
  var results = probe.unsettled(third.offsets)
  probe.settle(edit results, second, third, places)
  if results.any(result => result.cell is none) {
    nearer = probe.at<3>(row_of(lane => third.offsets[lane] + second_overshoot / radius))
    probe.settle(edit results, nearer, third, places)
  }

  results
}

// These balance a value's error against the curvature, with two words and with three.
const overshoot = 1.0e-13
const second_overshoot = 1.0e-19

// Secant steps in one word, which fall back on halving. Returns positions and rough slopes.
inline fn approach(windows: Windows, window: Size, crossings: [Crossing; width]) -> (Row, Row) {
  var low = row_of(lane => crossings[lane].low), high = row_of(lane => crossings[lane].high)
  var older = low, older_values = row_of(lane => crossings[lane].low_value)
  var newer = high, newer_values = row_of(lane => crossings[lane].high_value)
  var next = splat(0.0), slopes = splat(0.0), is_near = [false; width]

  // A step's error is about the product of the last two.
  goal = 4.0e-12 / windows.shape.radius().powi(2)
  for _ in 0..48 {
    for lane in 0..width {
      if is_near[lane] { continue }
      slopes[lane] = (newer_values[lane] - older_values[lane]) / (newer[lane] - older[lane])
      x = newer[lane] - newer_values[lane] / slopes[lane]
      next[lane] = if low[lane] < x < high[lane] { x } else { (low[lane] + high[lane]) / 2.0 }
      is_near[lane] = ((next[lane] - newer[lane]) * (next[lane] - older[lane])).abs() < goal
    }

    next = of_floats<1>(next).floats()
    if is_near.all(near => near) { break }

    estimate = windows.estimate(window, of_floats<1>(next), windows.direction(window, next))
    (older, older_values, newer, newer_values) = (newer, newer_values, next, estimate.values)
    for lane, value in estimate.values {
      if value.abs() <= estimate.errors[lane] { continue }
      if (value < 0.0) == (crossings[lane].low_value < 0.0) {
        low[lane] = next[lane]
      } else {
        high[lane] = next[lane]
      }
    }
  }

  (next, slopes)
}

// Evaluates near some starting positions, always in their direction.
type Probe {
  windows: read Windows,
  window: Size,
  crossings: [Crossing; width],
  start: Row,
  direction: Direction,
}

// The offsets are from the start, and are multiples of an ulp of two words.
type Values { offsets: Row, estimate: Estimate }

// The offsets in two words, or none at all for a step that has gone astray.
inline fn Probe.inside(self, offsets: Row) -> Row {
  kept = row_of(lane => {
    is_inside = @crossings[lane].low < @start[lane] + offsets[lane] < @crossings[lane].high
    if is_inside and offsets[lane].abs() < 1.0e-10 { offsets[lane] } else { 0.0 }
  })

  of_floats<2>(kept).floats()
}

inline fn Probe.at<n>(self, wanted: Row) -> Values {
  offsets = @inside(wanted)
  positions = of_floats<n>(@start).add(of_floats<n>(offsets))
  Values { offsets, estimate: @windows.estimate(@window, positions, @direction) }
}

fn Probe.unsettled(self, offsets: Row) -> [Pinned; width] {
  centre = binary_of_whole(@windows.centre(@window))
  words = of_floats<2>(offsets).words
  var results = [Pinned { guess: 0, cell: none }; width]
  for lane in 0..width {
    upper = i128(Int((@start[lane] + words[0][lane]) / units[0]))
    position = (upper << word_bits) + Int(words[1][lane] / units[1])
    results[lane].guess = centre + position * @windows.shape.eighths
  }

  results
}

// Finds any cells that the line through two points establishes. The guesses are at `near`.
fn Probe.settle(self, edit results: [Pinned; width], far: Values, near: Values, places: Places) {
  curvature = @windows.curvature()
  radius = @windows.shape.radius()
  last_place = 1.0 / (radius * F64(10).powi(places))
  for lane, edit result in results {
    if result.cell is not none { continue }
    crossing = @crossings[lane]
    secant = Secant.through(far, near, lane, curvature)

    // Both ends of the cell that has the line's root are this near.
    reach = (secant.value / secant.slope).abs() + 1.01 * last_place
    position = @start[lane] + near.offsets[lane]
    is_inside = crossing.low + 2.0 * position_error < position - reach
      and position + reach < crossing.high - 2.0 * position_error
      and (near.offsets[lane].abs() + reach) * radius < direction_reach
    if is_inside and (secant.slope > 0.0) == (crossing.low_value < 0.0) {
      wedge = secant.wedge(result.guess, places, last_place, reach) else continue
      result.cell = wedge.cell()
    }
  }
}

// More than the relative error that a few dozen operations on floats can make.
const rounding = 1.0e-14

// The line through two points. At a distance x from the near one, the function is within
// `error + |x| (slope_error + curvature |x| / 2)` of `value + slope x`.
type Secant { value: F64, error: F64, slope: F64, slope_error: F64, curvature: F64 }

fn Secant.through(far: Values, near: Values, lane: Int, curvature: F64) -> Secant {
  gap = near.offsets[lane] - far.offsets[lane]
  (value, error) = (near.estimate.values[lane], near.estimate.errors[lane])
  slope = (value - far.estimate.values[lane]) / gap
  from_values = (error + far.estimate.errors[lane]) / gap.abs()
  slope_error = from_values + curvature * gap.abs() / 2.0 + slope.abs() * rounding
  Secant { value, error, slope, slope_error, curvature }
}

// The same bound in whole numbers, up to the distance `reach` from the near point, which is at
// `height`. It's none if that's too far or too vague to count in ticks, or if the two points were
// the same, which makes the slope no number.
fn Secant.wedge(self, height: i128, places: Places, last_place: F64, reach: F64) -> Wedge? {
  tick = last_place / F64(1 << tick_bits)
  root = -@value / @slope / tick
  error = @error / @slope.abs() / tick * (1.0 + rounding) + root.abs() * rounding
  slope_error = (@slope_error + @curvature * reach / 2.0) / @slope.abs() * (1.0 + rounding)

  // Each conversion drops a fraction, which the errors make up for.
  Wedge {
    height,
    places,
    reach: try (reach / tick * (1.0 - rounding)).to_int(0, 1 << 62),
    rises: @slope > 0.0,
    root: try root.to_int(-(1 << 62), 1 << 62),
    error: (try error.to_int(0, 1 << 61)) + 2,
    slope_error: (try (slope_error * F64(1 << slope_bits)).to_int(0, (1 << slope_bits) - 1)) + 1,
  }
}
