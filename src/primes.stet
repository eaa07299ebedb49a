// The primes up to a limit, and their logarithms.
import parallel
import ./ball { Ball }
import ./series

pub type Limit = Int where 3 <= it < 1 << 32

pub type Sieve {
  // At n / 2 is the least prime factor of an odd n, or 0 if n is prime or 1.
  factors: List<u16>,
  pub readonly primes: List<Int>,
}

pub fn Sieve.new(limit: Limit) -> Sieve {
  var factors = List.filled((limit + 1) / 2, u16(0))

  // Each prime writes over the larger ones, so no store needs a test.
  if limit >= 9 {
    for p in reverse Sieve(limit.isqrt()).primes[1..] {
      var at = p * p / 2
      while at < factors.size {
        factors[at] = u16(p)
        at += p
      }
    }
  }

  // Every number is stored, and only a prime is kept, which saves a branch that's hard to predict.
  var primes = List.filled(factors.count(factor => factor == 0) + 1, 2), count = 1
  for i in 1..factors.size {
    primes[count] = 2 * i + 1
    count += Int(factors[i] == 0)
  }

  primes.truncate(count)
  Sieve { factors, primes }
}

// The least prime factor of an odd number, or none if it's prime or 1.
pub inline fn Sieve.factor(self, odd: Size) -> u16? {
  factor = @factors[odd / 2]
  if factor == 0 { none } else { factor }
}

// How many primes are at most n.
pub fn Sieve.count_up_to(self, n: Int) -> Size { @primes.partition_point(p => p <= n) }

// The logarithm of each prime. ln p is a short step from ln (p - 1), whose factors are all smaller.
pub fn Sieve.logarithms(self, bits: Size) -> List<Ball> {
  @logarithms_from(parallel.map(@primes, p => series.ln_step(p, bits)))
}

// The same, given ln p - ln (p - 1) for each prime.
pub fn Sieve.logarithms_from(self, take logs: List<Ball>) -> List<Ball> {
  for i in 1..logs.size {
    twos = (@primes[i] - 1).trailing_zeros()
    var log = logs[i].add(logs[0].times_int(twos)), rest = (@primes[i] - 1) >> twos
    while rest > 1 {
      p = if @factor(rest) is some(factor) { Int(factor) } else { rest }
      log = log.add(logs[@count_up_to(p) - 1])
      rest /= p
    }

    logs[i] = log
  }

  logs
}
