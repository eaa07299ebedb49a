import big { Integer }
import ./bands { Centres }
import ./checks
import ./fixed { Words }
import ./hardy
import ./primes { Sieve }
import ./shape { Shape }
import ./short { of_floats }

// The function of hardy.stet at this many 1024ths, as the nearest float.
fn plain_value(function: hardy.Hardy<Words<3>>, height: Int) -> F64 {
  ball = function.value(Integer.from_int(height), Integer.from_int(1024))
  (ball.middle.to_float() else panic("it's finite")).ldexp(-ball.bits)
}

fn windows_at(shape: Shape, centres: Centres) -> Windows {
  tail = tail_for(shape, centres)
  Windows(shape, Sieve(tail.terms + 16), centres, tail)
}

// The direction is rough, which changes the values in proportion.
fn check_estimate(estimate: Estimate, expected: Row, largest_error: F64) {
  for lane, value in expected {
    expect (estimate.values[lane] - value).abs() <= estimate.errors[lane] + value.abs() * 1.0e-12
    expect estimate.errors[lane] < largest_error + value.abs() * 1.0e-14
  }
}

fn check_windows(shape: Shape, centres: Centres, steps: [Int]) {
  windows = windows_at(shape, centres)
  window = centres.count - 1
  centre = centres.first + window * shape.spacing
  function = hardy.new<Words<3>>(centre + shape.eighths, 180)
  expected = row_of(lane => plain_value(function, 1024 * centre + shape.eighths * steps[lane]))
  positions = row_of(lane => F64(steps[lane]) / 128.0)
  direction = windows.direction(window, positions)
  check_estimate(windows.estimate(window, of_floats<1>(positions), direction), expected, 1.0e-4)
  check_estimate(windows.estimate(window, of_floats<2>(positions), direction), expected, 1.0e-18)
  check_estimate(windows.estimate(window, of_floats<3>(positions), direction), expected, 1.0e-31)
}

test "the values are those of the plain function, from one edge to the other" {
  centres = Centres { first: each(12, 7000), count: each(1, 8) }
  check_windows(each(Shape(22, 96, 1), Shape(2, 9, 3)), centres, [
    -128, -127, -50, 0, 1, 17, 99, 128,
  ])
}

test "the same in any window" (first: u16, count: u8, steps: [i8; 8]) {
  centres = Centres { first: Int(first % 3000) + 20, count: Int(count % 8) + 1 }
  check_windows(Shape.cheapest(centres.first, 30, 0.5), centres, steps.map(step => Int(step)))
}

// These are the first zero and the 5,000th, from mpmath, as positions in three words.
test "the error bound holds at a zero, where a float's rounding can't hide anything" {
  (centre, decimal) = each(
    (12, "2.13472514173469379045725198356247027078425711569924"),
    (5450, "-2.138001698700143587841326535707832317032799392439271"),
  )

  shape = Shape(20, 96, 1)
  windows = windows_at(shape, Centres { first: centre, count: 1 })
  u = short.scalar_of<3>(checks.about(decimal, 200).over_int(12)).spread<3>()
  direction = windows.direction(0, u.floats())
  check_estimate(windows.estimate(0, u.resized<1>(), direction), splat(0.0), 1.0e-5)
  check_estimate(windows.estimate(0, u.resized<2>(), direction), splat(0.0), 1.0e-19)
  check_estimate(windows.estimate(0, u, direction), splat(0.0), 1.0e-32)
}

test "the curvature's bound is above the second differences" {
  shape = Shape(20, 96, 1)
  windows = windows_at(shape, Centres { first: each(12, 7000), count: 1 })
  for step in -15..15 {
    positions = row_of(lane => F64(step) / 16.0 + F64(lane) / 4096.0)
    direction = windows.direction(0, splat(positions[0]))
    values = windows.estimate(0, of_floats<2>(positions), direction).values
    expect (values[0] - 2.0 * values[1] + values[2]).abs() * 4096.0 * 4096.0 < windows.curvature()
  }
}
