import big { Integer }
import ./ball { Ball }
import ./bands { Centres }
import ./checks { ball_of_float, complex_of, encloses, encloses_both, lengthened }
import ./compact { of_floats }
import ./complex { Complex }
import ./fixed { Words }
import ./hardy
import ./plain
import ./primes { Sieve }
import ./series
import ./shape { Shape }
import ./view { View }

// The function of hardy.stet at this many 1024ths, as the nearest float.
fn plain_value(function: hardy.Hardy<Words<3>>, height: Int) -> F64 {
  ball = function.value(Integer.from_int(height), Integer.from_int(1024))
  (ball.middle.to_float() else panic("it's finite")).ldexp(-ball.bits)
}

fn windows_at(shape: Shape, centres: Centres) -> Windows {
  tail = tail_for(shape, centres)
  Windows(shape, Sieve(tail.terms + 16), centres, tail)
}

// The direction is rough, which changes the values in proportion.
fn check_estimate(estimate: Estimate, expected: Row, largest_error: F64) {
  for lane, value in expected {
    expect (estimate.values[lane] - value).abs() <= estimate.errors[lane] + value.abs() * 1.0e-12
    expect estimate.errors[lane] < largest_error + value.abs() * 1.0e-14
  }
}

fn check_windows(shape: Shape, centres: Centres, steps: [Int]) {
  windows = windows_at(shape, centres)
  window = centres.count - 1
  centre = centres.first + window * shape.spacing
  function = hardy.new<Words<3>>(centre + shape.eighths, 180)
  expected = row_of(lane => plain_value(function, 1024 * centre + shape.eighths * steps[lane]))
  positions = row_of(lane => F64(steps[lane]) / 128.0)
  direction = windows.direction(window, positions)
  check_estimate(windows.estimate(window, of_floats<1>(positions), direction), expected, 1.0e-4)
  check_estimate(windows.estimate(window, of_floats<2>(positions), direction), expected, 1.0e-18)
  check_estimate(windows.estimate(window, of_floats<3>(positions), direction), expected, 1.0e-31)
}

test "the values are those of the plain function, from one edge to the other" {
  centres = Centres { first: each(12, 7000), count: each(1, 8) }
  check_windows(each(Shape(22, 96, 1), Shape(2, 9, 3)), centres, [
    -128, -127, -50, 0, 1, 17, 99, 128,
  ])
}

test "the same in any window" (first: u16, count: u8, steps: [i8; 8]) {
  centres = Centres { first: Int(first % 3000) + 20, count: Int(count % 8) + 1 }
  check_windows(Shape.cheapest(centres.first, 30, 0.5), centres, steps.map(step => Int(step)))
}

// These are the first zero and the 5,000th, from mpmath, as positions in three words.
test "the error bound holds at a zero, where a float's rounding can't hide anything" {
  (centre, decimal) = each(
    (12, "2.13472514173469379045725198356247027078425711569924"),
    (5450, "-2.138001698700143587841326535707832317032799392439271"),
  )

  shape = Shape(20, 96, 1)
  windows = windows_at(shape, Centres { first: centre, count: 1 })
  u = compact.scalar_of<3>(checks.about(decimal, 200).over_int(12)).spread<3>()
  direction = windows.direction(0, u.floats())
  check_estimate(windows.estimate(0, u.resized<1>(), direction), splat(0.0), 1.0e-5)
  check_estimate(windows.estimate(0, u.resized<2>(), direction), splat(0.0), 1.0e-19)
  check_estimate(windows.estimate(0, u, direction), splat(0.0), 1.0e-32)
}

const exact_bits = 240

// G by its definition, with the plain scan's zeta, at the position `u`.
fn exact_value(windows: Windows, window: Size, u: Ball) -> Complex {
  offset = u.times_int(windows.shape.eighths).over_int(8)
  t = offset.add(Ball.whole(windows.centre(window), exact_bits))
  function = hardy.new<Words<4>>(windows.centre(window) + windows.shape.eighths, exact_bits)
  zeta = function.zeta(lengthened(t, exact_bits + hardy.guard_bits))
  log = series.ln(Ball.whole(windows.tail.terms, exact_bits), series.ln_step(2, exact_bits))
  factor = ball_of_float(windows.bands.scale, exact_bits)
    .div(series.pi(exact_bits).times_int(2 * windows.tail.terms))
  less_one = Complex { re: factor.over_int(2).times_int(-1), im: factor.mul(t) }
  zeta.mul(less_one).mul(plain.rotation(log.mul(offset)))
}

fn turned(value: Complex, direction: Direction) -> Ball {
  (re, im) =
    (ball_of_float(direction.re[0], exact_bits), ball_of_float(direction.im[0], exact_bits))
  value.real_product(Complex { re, im })
}

// The position loses its lower words on the way, as the bounds allow it to.
fn check_bound<n>(windows: Windows, window: Size, u: Compact<3>, exact: Complex) {
  error = Int(windows.errors[n - 1] / units[n - 1])
  expect encloses_both(complex_of(windows.value(window, u.resized<n>()), 0, error), exact, 30)

  direction = windows.direction(window, u.floats())
  estimate = windows.estimate(window, u.resized<n>(), direction)
  bound = ball_of_float(estimate.values[0], exact_bits)
    .widened(ball_of_float(estimate.errors[0], exact_bits).middle)
  expect encloses(bound, turned(exact, direction), exact_bits)
}

// A float only shows 53 bits of a value, so these compare every word, at a position in 1009ths.
fn check_bounds(shape: Shape, centres: Centres, position: Int) {
  windows = windows_at(shape, centres)
  window = centres.count - 1
  precise = Ball.whole(position, exact_bits).over_int(1009)
  exact = exact_value(windows, window, precise)
  u = compact.scalar_of<3>(precise).spread<3>()
  check_bound<1>(windows, window, u, exact)
  check_bound<2>(windows, window, u, exact)
  check_bound<3>(windows, window, u, exact)

  scale = Integer.from_int(8 * 1009)
  height = scale.mul_int(windows.centre(window)).add_int(position * shape.eighths)
  value = View { windows, window, scale }.enclose(height, each(-100, 10))
  expect encloses(value, turned(exact, windows.direction(window, u.floats())), exact_bits)
}

test "the bounds hold the exact value in every word, at a window's edges and inside it" {
  (shape, centres) = each(
    (Shape(22, 96, 1), Centres { first: 12, count: 1 }),
    (Shape(2, 9, 3), Centres { first: 7000, count: 8 }),
    (Shape(100, 410, 6), Centres { first: 100_000, count: 2 }),
  )

  check_bounds(shape, centres, each(-1009, 1, 1008))
}

type Position = Int where -1009 <= it <= 1009

test "the same anywhere" (first: u16, count: u8, length: u8, position: Position) {
  centres = Centres { first: Int(first % 3000) + 140, count: Int(count % 8) + 1 }
  check_bounds(Shape.cheapest(centres.first, Int(length) + 1, 0.5), centres, position)
}

// The bounds are added up by hand, for rounding errors that all point the same way. Real ones come
// to a small part of that, so no comparison of values would notice a term that went missing. A
// change that lowers one of these figures needs a new argument, beside the code.
fn counted_ulps(spacing: Size, bands: Size, first: Size, count: Size) -> (Int, Int, Int, Int) {
  windows = windows_at(Shape(spacing, 4 * spacing + 8, bands), Centres { first, count })
  (one_word, three_words) = (windows.errors[0] / units[0], windows.errors[2] / units[2])
  (Int(windows.tail.error), Int(windows.bands.error), Int(one_word), Int(three_words))
}

test counted_ulps {
  22, 1, 12, 1         => (22_303_433, 27_118, 72_279, 99_397)
  2, 3, 7000, 8        => (22_533_372, 145_190, 74_457, 219_648)
  100, 6, 1_000_000, 2 => (39_294_288, 1_351_848, 122_703, 1_474_552)
}

// It's the argument in the comment on `curvature`, with the direction's 1 / |s - 1|.
test "the curvature's bound is at least Cauchy's estimate" {
  windows = windows_at(Shape(20, 96, 1), Centres { first: each(12, 7000), count: 1 })
  size = each(0.0, 14.0, 7000.0).hypot(0.5)
  on_circle = (16.0 * (size + 0.25) / 3.0 + 1.0) * 4.3 * F64(windows.tail.terms).sqrt()
  expect windows.curvature() >= 32.0 * on_circle / size * 12.0 * 12.0
}

test "the curvature's bound is above the second differences" {
  shape = Shape(20, 96, 1)
  windows = windows_at(shape, Centres { first: each(12, 7000), count: 1 })
  for step in -15..15 {
    positions = row_of(lane => F64(step) / 16.0 + F64(lane) / 4096.0)
    direction = windows.direction(0, splat(positions[0]))
    values = windows.estimate(0, of_floats<2>(positions), direction).values
    expect (values[0] - 2.0 * values[1] + values[2]).abs() * 4096.0 * 4096.0 < windows.curvature()
  }
}
