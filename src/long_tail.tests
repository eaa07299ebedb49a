// In newton.tests the finite sum's error could hide a shortfall here, so these take the correction
// alone.
import big { Integer }
import ./checks { complex_of_long, encloses_both, lengthened }
import ./complex { Complex }
import ./series

const fine = 14 * word_bits

fn whole(n: Int) -> Complex { Complex.whole(n, fine) }
fn real(x: Ball) -> Complex { Complex { re: x, im: Ball.whole(0, fine) } }

fn exactly(top: Int, bottom: Int, low: Int) -> Ball {
  middle = Ball.ratio(Integer.from_int(top), Integer.from_int(bottom), -low * word_bits).middle
  Ball(middle, Integer.from_int(0), -low * word_bits)
}

fn s_at(t: Ball) -> Complex {
  Complex { re: Ball.whole(1, fine).over_int(2), im: lengthened(t, fine) }
}

// (s + 2k - 1) (s + 2k), and its derivative.
fn factor_at(s: Complex, k: Size) -> (Complex, Complex) {
  (first, second) = (s.add(whole(2 * k - 1)), s.add(whole(2 * k)))
  (first.mul(second), first.add(second))
}

test "a step holds the exact one, with all of the error that it's handed" (x: i16, y: i16, t: u16) {
  (k, ulps) = (each(1, 40), each(0, 1_000_000))
  height = exactly(t, 301, -1)
  var norm = product(of_balls([height]), of_balls([height]), -2)
  norm.add(of_floats(splat(0.25), -1))

  (own_x, own_y) = (exactly(x, 32_771, -3), exactly(y, 32_771, -3))

  // A ball's product always has a radius, so an exact result needs a sliver of one to hold it.
  other = Pair { x: of_balls([own_x]), y: of_balls([own_y]), error: F64(ulps) + 1.0e-9 }
  true_x = Ball(own_x.middle.add_int(ulps), own_x.radius, own_x.bits)
  s = s_at(height)
  exact = real(lengthened(true_x, fine)).add(s.mul(real(lengthened(own_y, fine))))

  (factor, derivative) = factor_at(s, k)
  var value = Pair { x: zero(-3), y: zero(-3), error: 0.0 }, slope = copy value
  value.add_step(other, k, norm, 218.0)
  slope.add_slope_step(other, k, norm, 218.0)
  expect encloses_both(complex_of_long(value.point(of_balls([height]))), exact.mul(factor), 38)
  expect encloses_both(complex_of_long(slope.point(of_balls([height]))), exact.mul(derivative), 32)
}

test "a pair's circle takes in the errors of both of its parts" {
  (x_error, y_error) = each((1000, 0), (0, 1000))
  (height, nothing) = (exactly(30, 1, -1), exactly(0, 1, -3))
  (x, y) = (nothing.widened(Integer.from_int(x_error)), nothing.widened(Integer.from_int(y_error)))
  var pair = Pair { x: of_balls([x]), y: of_balls([y]), error: 0.0 }
  pair.absorb(Pair { x: zero(-3), y: zero(-3), error: 0.0 }, 1.0, 30.0)

  ulp = lengthened(Ball(Integer.from_int(1), Integer.from_int(0), 3 * word_bits), fine)
  exact = whole(x_error).add(s_at(height).mul(whole(y_error))).mul(real(ulp))
  expect encloses_both(complex_of_long(pair.point(of_balls([height]))), exact, 15)
}

// a(1) and its derivative, by far more steps than three words need.
fn plain_value(s: Complex, terms: Size) -> (Complex, Complex) {
  pi = series.pi(fine)
  zetas = even_zeta.values(70, pi)
  per_circle = Ball.whole(1, fine).div(pi.times_int(2 * terms))
  square = real(per_circle.mul(per_circle))
  var value = whole(0), slope = whole(0)
  for i, zeta in reverse zetas {
    (factor, derivative) = factor_at(s, i + 1)
    slope = slope.mul(factor).add(value.mul(derivative)).mul(square)
    value = value.mul(factor).mul(square).add(real(zeta.times_int(1 - i % 2 * 2)))
  }

  first = real(per_circle.div(pi))
  (value.mul(first), slope.mul(first))
}

test "the bound on what's left out holds when the series is cut far too soon" {
  (terms, lows) = (101, Lows { value: -3, slope: -3 })
  tail = LongTail(60.0, terms, lows, series.pi(pi_bits(terms, 3)))
  steps = each(0, 1, 5, tail.depths.size - 1)
  short = LongTail { ..tail, depths: copy tail.depths[..steps + 1], slope_steps: steps }
  height = exactly(each(0, 599), 10, -1)
  found = short.value(of_balls([height]), lows)
  (value, slope) = plain_value(s_at(height), terms)
  expect encloses_both(complex_of_long(found.value), value, 138)
  expect encloses_both(complex_of_long(found.slope), slope, 138)
}
