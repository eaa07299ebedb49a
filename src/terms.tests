import ./ball { Ball }
import ./checks { ball_of, complex_of, encloses, encloses_both }
import ./elementary { constant_bits, ln_2_ball }
import ./lanes { splat }
import ./plain
import ./primes { Sieve }
import ./series

fn check_row(row: Size, height: Size, spacing: Size) {
  limit = number_at(row, 7)
  sieve = Sieve(limit)
  terms = Factors(sieve, limit, height, spacing).rows(sieve, row, row + 1)
  stepped = terms.powers[0].mul(terms.steps[0])
  for lane in 0..8 {
    n = number_at(row, lane)
    log = series.ln(Ball.whole(n, constant_bits), ln_2_ball).div(ln_2_ball)
    expect encloses(ball_of(terms.logs[0], lane, 1 << 12), log, 13)

    (here, next) = (Ball.whole(height, 220), Ball.whole(height + spacing, 220))
    expect encloses_both(
      complex_of(terms.powers[0], lane, Int(power_error)),
      plain.power(n, here),
      6,
    )
    expect encloses_both(
      complex_of(stepped, lane, Int(power_error + step_error)),
      plain.power(n, next),
      7,
    )
  }
}

test "the first rows, and one that isn't kept, at the lowest and highest heights" {
  check_row(each(0, 1, 3, 300), each(0, 100_000_001), 23)
}

test "any row holds the plain powers" (row: u8, height: u32, spacing: u16) {
  check_row(row % 40, height % 100_000_000, spacing)
}

test "the powers of two" (height: u32) {
  t = Int(height % 100_000_000)
  power = complex_of(powers_of_two(splat(F64(t))), 0, Int(power_error))
  expect encloses_both(power, plain.power(2, Ball.whole(t, 220)), 6)
}
