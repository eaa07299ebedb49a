import ./ball { floor_div }
import ./checks { encloses }
import ./fixed { Words }
import ./hardy
import ./height { Height, power_of_ten }
import ./known { first_zero, height_of }

const places = 60

fn chart_over(start: Size, end: Size) -> Chart {
  budget = Budget(end, 60, none) else panic("there's no limit")
  Chart(start, end, end - start, power_of_ten(places), budget)
}

fn units_of(decimal: Str) -> Integer { height_of(decimal).in_units(places) }

// The direction is rough, which changes the values in proportion.
test "a chart has the plain function's values, from one end to the other" (
  first: u16,
  length: u16,
  shares: [u8; 9],
) {
  (start, size) = (Int(first % 2000) + 14, Int(length % 400) + 1)
  scale = power_of_ten(places)
  heights = ([0, 255] + shares.map(share => Int(share))).map(share => {
    floor_div(scale.mul_int(255 * start + size * share), Integer.from_int(255))
  })

  inner = Integer.from_int(0)
  balls =
    chart_over(start, start + size).enclose_all(heights.map(height => Question { height, inner }))
  function = hardy.new<Words<3>>(start + size, 180)
  for i, ball in balls {
    expected = function.value(heights[i], scale)
    expect ball.sign() is not none
    expect encloses(ball.widened(ball.middle.abs().shr(38)), expected, 125)
  }
}

// The first zero and the 5,000th, from mpmath.
const zeros = [first_zero[..53], "5447.861998301299856412158673464292167682967200607560729"]

test "a sign is told however near the zero it's asked for" {
  low = units_of(zeros[each(0, 1)]).sub(power_of_ten(11))
  high = low.add(power_of_ten(12))
  whole = Height { units: low, places }.whole_part()
  distance = power_of_ten(each(0, 20, 40, 47, 48, 49, 55))
  (below, above) = (low.sub(distance), high.add(distance))
  balls = chart_over(whole, whole + 1)
    .enclose_all([Question { height: below, inner: high }, Question { height: above, inner: low }])

  function = hardy.new<Words<4>>(whole + 1, 240)
  signs = [below, above].map(height => function.value(height, power_of_ten(places)).sign())
  expect balls.map(ball => ball.sign()) == signs and signs[0] is not none and signs[0] != signs[1]
}

test "a height that's moved allows for the curvature, and no other does" {
  chart = chart_over(14, 15)
  (height, windows) = (units_of("14.5"), chart.runs[0])
  (near, far) = (units_of("14.4999999999999"), units_of("14.499999999999"))
  distance = (F64(2).powi(-40) + F64(2).powi(-40)) / windows.shape.radius()
  expect chart.spot(Question { height, inner: near }).straying
    >= windows.curvature() * distance * distance / 2.0
  expect chart.spot(Question { height, inner: far }).straying == 0.0

  spot = Spot { ..chart.spot(Question { height, inner: far }), straying: 1.0 }
  expect estimate_at(windows, [spot]).errors[0] >= 1.0
}

test "a position is within an ulp" (fraction: u64) {
  chart = chart_over(1000, 1100)
  scale = power_of_ten(places)
  height = scale.mul_int(1000).add(scale.mul_int(100).mul(Integer.from_i128(fraction)).shr(64))
  spot = chart.spot(Question { height, inner: Integer.from_int(0) })
  windows = chart.runs[spot.run]
  offset = height.sub(scale.mul_int(windows.centre(spot.window)))
  exact = Ball.ratio(offset.shl(3), scale.mul_int(windows.shape.eighths), 200)
  expect encloses(checks.ball_of(spot.position.spread<2>(), 0, 1), exact, 1)
}
