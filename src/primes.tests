import ./ball { Ball }
import ./checks { encloses }
import ./series

fn least_factor(n: Int) -> Int? {
  for d in 2..n {
    if n % d == 0 { return d }
  }

  none
}

test "the sieve agrees with trial division" {
  limit = each(3, 4, 8, 9, 10, 121, 1000)
  sieve = Sieve(limit)
  expect sieve.primes == List.filled_by(limit - 1, i => i + 2).filter(n => least_factor(n) is none)
  for n in 1..=limit by 2 { expect sieve.factor(n) == least_factor(n) }
}

test "each prime's logarithm holds the one that's computed directly" {
  sieve = Sieve(1000)
  ln_2 = series.ln_step(2, 200)
  for i, log in sieve.logarithms(100) {
    expect encloses(log, series.ln(Ball.whole(sieve.primes[i], 200), ln_2), 13)
  }
}
