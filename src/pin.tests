import ./bands { Centres }
import ./binary_height { height_bits }
import ./digits { digits_of }
import ./known { first_zero }
import ./primes { Sieve }
import ./shape { Shape }

// From mpmath.
const zeros = [
  first_zero[..45],
  "21.022039638771554992628479593896902777334340",
  "25.010857580145688763213790992562821818659549",
  "30.424876125859513210311897530584091320181560",
]

// One window, from 8 to 32.
fn first_windows() -> Windows {
  (shape, centres) = (Shape(22, 96, 1), Centres { first: 20, count: 1 })
  tail = windows.tail_for(shape, centres)
  Windows(shape, Sieve(tail.terms + 16), centres, tail)
}

fn crossing(run: Windows, low: F64, high: F64) -> Crossing {
  ends = row_of(lane => ((if lane == 0 { low } else { high }) - 20.0) / 12.0)
  values = run.estimate(0, of_floats<2>(ends), run.direction(0, ends)).values
  Crossing { low: ends[0], high: ends[1], low_value: values[0], high_value: values[1] }
}

fn text_of(pinned: Pinned) -> Text? {
  var text = ""
  (try pinned.cell).low.write(edit text)
  text
}

fn around(run: Windows, zero: Str, below: F64, above: F64) -> Crossing {
  height = zero.to_float() else panic("it's a number")
  crossing(run, height - below, height + above)
}

test "up to 30 places are cut off, never rounded" {
  places = each(fewest_places..=30)
  run = first_windows()
  pinned = pin(run, 0, zeros.map(zero => around(run, zero, 0.3, 0.1)), places)
  for lane, zero in zeros { expect text_of(pinned[lane]) == zero[..3 + places] }
}

test "digits are right or missing, however near the crossing's ends are" (
  below: u8,
  above: u8,
  places: u8,
) {
  run = first_windows()
  count = Int(places) % (most_places + 3)
  (down, up) = (F64(2).powi(-Int(below % 40)), F64(2).powi(-Int(above % 40)))
  pinned = pin(run, 0, zeros.map(zero => around(run, zero, down, up)), count)
  for lane, zero in zeros {
    if text_of(pinned[lane]) is some(text) { expect text == zero[..3 + count] }
  }
}

test "a last place that sticks out of its crossing isn't settled" {
  run = first_windows()
  (low, high) = each((14.134_725_1, 14.2), (14.1, 14.134_725_2))
  expect pin(run, 0, [crossing(run, low, high)], 6)[0].cell is none
}

test "a guess is good for more places than can be settled" {
  run = first_windows()
  var text = ""
  digits_of(pin(run, 0, [crossing(run, 14.0, 14.5)], 1000)[0].guess, 22).0.write(edit text)
  expect text == zeros[0][..25]
}

test "a line gives no sign where its error reaches zero" {
  secant = Secant { value: 1.0, error: 0.25, slope: -1.0, slope_error: 0.125, curvature: 0.125 }

  // The cell from `low` to `high`, measured from the near point.
  for (low, high, has_signs) in [
    (0.5, 2.0, true),
    (0.7, 2.0, false),
    (1.0, 2.0, false),
    (0.5, 1.5, false),
    (0.5, 20.0, false),
  ] {
    last_place = high - low
    before = i128((1.0 - low / last_place) / 10.0 * F64(2).powi(height_bits))
    wedge = secant.wedge(before, 1, last_place, high * 1.001)
    expect (wedge is some(bound) and bound.cell() is not none) == has_signs
  }
}

fn values_of(offset: F64, value: F64, error: F64) -> Values {
  Values {
    offsets: splat(offset),
    estimate: Estimate { values: splat(value), errors: splat(error) },
  }
}

// A parabola has all the curvature that's allowed, and these values have all of their errors. So
// with the worst signs it touches the bound, and no part of that can be any smaller.
test "a wedge holds the worst function that fits its two values" {
  (near_error, far_error, curvature) =
    each((1.0e-3, 0.0, 0.0), (0.0, 1.0e-3, 0.0), (0.0, 0.0, 1.0e-2), (1.0e-3, 2.0e-3, 1.0e-2))
  (slope, gap, reach) = (each(-3.0, 2.0), each(-0.5, 4.0), 1.5)
  for side in [-1.0, 1.0] {
    for bend in [-curvature, curvature] {
      near = values_of(0.0, 0.25 + side * near_error, near_error)
      at_far = 0.25 - slope * gap + bend * gap * gap / 2.0
      far = values_of(-gap, at_far - side * far_error, far_error)
      secant = Secant.through(far, near, 0, curvature)
      wedge = secant.wedge(0, 1, 1.0, reach) else panic("the slope is clear")
      tick = 1.0 / F64(1 << tick_bits)
      expect F64(wedge.reach) * tick <= reach and wedge.rises == (slope > 0.0)
      for x in [-reach, 0.0, reach] {
        exact = (0.25 + slope * x + bend * x * x / 2.0) / secant.slope
        error = F64(wedge.error) * tick + F64(wedge.slope_error).ldexp(-slope_bits) * x.abs()
        expect (exact - (x - F64(wedge.root) * tick)).abs() <= error < 0.05
      }
    }
  }
}

test "a wedge allows for the rounding of its root, however far off that is" {
  places = each(1, 6, 12)
  secant = Secant { value: 1.0, error: 0.0, slope: -3.0, slope_error: 0.0, curvature: 0.0 }
  wedge = secant.wedge(0, places, 1.0 / F64(10).powi(places), 0.5) else panic("it's near enough")
  expect (3 * wedge.root - (Int(10).pow(places) << tick_bits)).abs() <= 3 * wedge.error
}

test "two points that are the same give no wedge" {
  near = values_of(0.0, 0.25, 1.0e-3)
  expect Secant.through(near, near, 0, 0.0).wedge(0, 1, 1.0, 1.0) is none
}

// Starts within an ulp of one word from each zero.
fn probe_at_zeros(run: Windows) -> Probe {
  var crossings = [around(run, zeros[0], 0.3, 0.1); width]
  for lane in 0..width {
    crossings[lane] = around(run, zeros[lane % zeros.size], 0.3, 0.1)
  }

  start = of_floats<1>(row_of(lane => {
    ((zeros[lane % zeros.size].to_float() else panic("it's a number")) - 20.0) / 12.0
  })).floats()

  Probe { windows: run, window: 0, crossings, start, direction: run.direction(0, start) }
}

// Values that are further off, by an amount that their error bounds admit to.
fn blurred(values: Values, by: F64) -> Values {
  Estimate { values: exact, errors } = values.estimate
  estimate = Estimate {
    values: row_of(lane => exact[lane] + by),
    errors: row_of(lane => errors[lane] + by.abs()),
  }

  Values { offsets: values.offsets, estimate }
}

// Returns how many of the zeros are settled.
fn check_settled(probe: Probe, far: Values, near: Values, places: Places) -> Size {
  var results = probe.unsettled(near.offsets)
  probe.settle(edit results, far, near, places)
  for lane, zero in zeros {
    if text_of(results[lane]) is some(text) { expect text == zero[..3 + places] }
  }

  results[..zeros.size].count(result => result.cell is not none)
}

// `pin` chooses its points so well that it's nearly always right without its bounds. These aren't.
test "no digit is guessed from a point that's too far off for the curvature" {
  run = first_windows()
  probe = probe_at_zeros(run)
  (far, near) = (probe.at<3>(splat(each(-9.0e-11, 9.0e-11))), probe.at<3>(splat(0.0)))
  expect check_settled(probe, far, near, 12) == zeros.size
  for places in 13..=most_places { _ = check_settled(probe, far, near, places) }
}

test "no digit is guessed from a value that's as far off as its bound allows" {
  run = first_windows()
  probe = probe_at_zeros(run)
  (far, near) = (probe.at<3>(splat(1.0e-13)), probe.at<3>(splat(0.0)))
  var settled = 0
  for places in 14..=20 {
    for size in [-30.0, -0.9, -0.6, -0.3, -0.1, 0.1, 0.3, 0.6, 0.9, 30.0] {
      by = size / F64(10).powi(places)
      settled += check_settled(probe, far, blurred(near, by), places)
      settled += check_settled(probe, blurred(far, 10.0 * by), near, places)
    }
  }

  expect settled > 100
}

test "a zero that runs against its crossing's signs isn't settled" {
  run = first_windows()
  var probe = probe_at_zeros(run)
  for edit ends in probe.crossings {
    (ends.low_value, ends.high_value) = (ends.high_value, ends.low_value)
  }

  expect check_settled(probe, probe.at<3>(splat(1.0e-13)), probe.at<3>(splat(0.0)), 12) == 0
}
