import ./bands { Centres }
import ./primes { Sieve }
import ./shape { Shape }

// From mpmath.
const zeros = [
  "14.134725141734693790457251983562470270784257",
  "21.022039638771554992628479593896902777334340",
  "25.010857580145688763213790992562821818659549",
  "30.424876125859513210311897530584091320181560",
]

// One window, from 8 to 32.
fn first_windows() -> Windows {
  (shape, centres) = (Shape(22, 96, 1), Centres { first: 20, count: 1 })
  tail = windows.tail_for(shape, centres)
  Windows(shape, Sieve(tail.terms + 16), centres, tail)
}

fn crossing(run: Windows, low: F64, high: F64) -> Crossing {
  ends = row_of(lane => ((if lane == 0 { low } else { high }) - 20.0) / 12.0)
  values = run.estimate(0, of_floats<2>(ends), run.direction(0, ends)).values
  Crossing { low: ends[0], high: ends[1], low_value: values[0], high_value: values[1] }
}

fn text_of(pinned: Pinned, places: Size) -> Text? {
  var text = ""
  (try pinned.digits).write(places, edit text)
  text
}

fn around(run: Windows, zero: Str, below: F64, above: F64) -> Crossing {
  height = zero.to_float() else panic("it's a number")
  crossing(run, height - below, height + above)
}

test "up to 30 places are cut off, never rounded" {
  places = each(fewest_places..=30)
  run = first_windows()
  pinned = pin(run, 0, zeros.map(zero => around(run, zero, 0.3, 0.1)), places)
  for lane, zero in zeros { expect text_of(pinned[lane], places) == zero[..3 + places] }
}

test "digits are right or missing, however near the crossing's ends are" (
  below: u8,
  above: u8,
  places: u8,
) {
  run = first_windows()
  count = Int(places) % (most_places + 3)
  (down, up) = (F64(2).powi(-Int(below % 40)), F64(2).powi(-Int(above % 40)))
  pinned = pin(run, 0, zeros.map(zero => around(run, zero, down, up)), count)
  for lane, zero in zeros {
    if text_of(pinned[lane], count) is some(text) { expect text == zero[..3 + count] }
  }
}

test "a last place that sticks out of its crossing isn't settled" {
  run = first_windows()
  (low, high) = each((14.134_725_1, 14.2), (14.1, 14.134_725_2))
  expect pin(run, 0, [crossing(run, low, high)], 6)[0].digits is none
}

test "a guess is good for more places than can be settled" {
  run = first_windows()
  var text = ""
  decimal(pin(run, 0, [crossing(run, 14.0, 14.5)], 1000)[0].guess, 22).0.write(22, edit text)
  expect text == zeros[0][..25]
}

test "a line gives no sign where its error reaches zero" {
  line = Line { value: 1.0, error: 0.25, slope: -1.0, slope_error: 0.125, curvature: 0.125 }
  expect line.has_sign_of(1.0, 0.5, 0.0) and line.has_sign_of(-1.0, 2.0, 0.0)
  expect not line.has_sign_of(-1.0, 0.5, 0.0) and not line.has_sign_of(1.0, 0.5, 0.25)
  for x in [0.7, 1.0, 1.5, 20.0] { expect not line.has_sign_of(each(-1.0, 1.0), x, 0.0) }
}
