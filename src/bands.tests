import big
import ./ball { Ball }
import ./checks { complex_of, encloses_both }
import ./complex { Complex }
import ./elementary { constant_bits, ln_2_ball }
import ./plain
import ./primes { Sieve }
import ./series

// A window's polynomials at u = 1 or u = -1, where the Taylor series are at their worst.
fn value_at_edge(bands: Bands, shape: Shape, window: Size, u: Int) -> Complex {
  rate = ln_2_ball.times_int(u * shape.eighths).over_int(16 * shape.bands_per_octave)
  var total = Complex.whole(0, 138)
  for j, polynomial in bands.polynomials {
    var sum = Complex.whole(0, 138)
    for k in 0..width * shape.groups.size {
      z = complex_of(polynomial[window * shape.groups.size + k / width], k % width, 0)
      sum = sum.add(
        if k % 2 == 0 { z } else { Complex { re: z.im.times_int(-u), im: z.re.times_int(u) } }
      )
    }

    turn = plain.rotation(rate.times_int(2 * j + 1))
    total = total.add(sum.mul(Complex { re: turn.re.shortened(138), im: turn.im.shortened(138) }))
  }

  total.widened(big.Integer.from_int(Int(bands.error)))
}

fn check_bands(shape: Shape, count: Size, centres: Centres, u: Int) {
  bands = Bands(shape, Sieve(count + 16), count, centres)
  window = centres.count - 1
  offset = Ball.whole(u * shape.eighths, constant_bits).over_int(8)
  centre = Ball.whole(centres.first + window * shape.spacing, constant_bits)
  scale = Ball.whole(1, constant_bits).over_int(Int(1.0 / bands.scale))
  turn = plain.rotation(series.ln(Ball.whole(count, constant_bits), ln_2_ball).mul(offset))
  sum = plain.power_sum(count, centre.add(offset)).mul(turn)
  exact = Complex { re: sum.re.mul(scale), im: sum.im.mul(scale) }
  expect encloses_both(value_at_edge(bands, shape, window, u), exact, 21)

  last = plain.power(count, centre)
  expect encloses_both(
    complex_of(bands.last_terms, window, 300),
    Complex { re: last.re.mul(scale), im: last.im.mul(scale) },
    9,
  )
}

test "the polynomials hold the plain sum, with wide bands and with narrow ones" {
  shape = each(Shape(22, 99, 1), Shape(2, 10, 2), Shape(50, 210, 12))
  check_bands(shape, each(25, 601), Centres { first: 99_999_000, count: each(1, 8) }, each(-1, 1))
}

test "a sum of three terms isn't scaled up" {
  check_bands(Shape(10, 45, 3), 3, Centres { first: 0, count: 1 }, 1)
}

test "the same for any count and height" (count: u8, first: u32, windows: u8, bands: u8) {
  centres = Centres { first: first % 100_000_000, count: Int(windows % 8) + 1 }
  check_bands(Shape(10, 45, Int(bands % 5) + 1), Int(count % 64) | 1, centres, 1)
}
