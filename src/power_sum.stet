// The finite sum of n^-s, for s = 1/2 + it. Only a prime needs a logarithm and a rotation. Any
// other odd term is the product of two earlier ones, and the even terms are never made.
import big { Integer }
import parallel
import ./ball { Ball, floor_div }
import ./circle { Circle }
import ./complex { Complex }
import ./fixed { Fixed }
import ./primes { Limit, Sieve }
import ./unit { Disc, Increment, Real, empty_total, increment_error, increment_of, real_of }

type SplitHeight<T> { whole: unit.Factor, fraction: Real<T> }

// -ln p / 2 pi, which is how fast p^-s turns as t grows, and 1 / sqrt p.
type Prime<T> { speed: Increment<T>, size: Real<T> }

pub type PowerSums<T> { sieve: Sieve, primes: List<Prime<T>>, bits: Size }

pub data FiniteSum { total: Complex, last_term: Complex }

// Prepares for sums of up to `limit` terms. `two_pi` needs 64 more bits than the result has.
pub fn new<T: Fixed>(limit: Limit, two_pi: Ball, bits: Size) -> PowerSums<T> {
  sieve = Sieve(limit)
  logs = sieve.logarithms(two_pi.bits)
  per_radian = Ball.whole(-1, two_pi.bits).div(two_pi)
  primes =
    parallel.filled_by(logs.size, i => prime<T>(sieve.primes[i], logs[i].mul(per_radian), bits))
  PowerSums { sieve, primes, bits }
}

fn prime<T: Fixed>(p: Int, speed: Ball, bits: Size) -> Prime<T> {
  root = floor_div(Integer.from_int(1).shl(2 * bits), Integer.from_int(p)).magnitude.sqrt()
  size = Real { value: T.of(root.to_integer(), bits), error: 1 }
  Prime { speed: increment_of<T>(speed, bits), size }
}

fn Prime.power<T: Fixed>(self, t: SplitHeight<T>, circle: Circle<T>) -> Disc<T> {
  (_, turns) = @speed.multiple(t.whole).add(@speed.value.mul(t.fraction.value)).scale(1, 0)

  // Both parts have the speed's error. The fraction's part also has its own error times the speed,
  // which is below 4 for any prime in a sieve, and the product's rounding.
  error = 2 * increment_error + 4 * t.fraction.error + T.slack
  circle.rotation(turns, error).times(@size)
}

// Adds up the terms from 1 to `count`.
pub fn PowerSums.sum<T: Fixed>(self, t: Ball, count: Limit, circle: Circle<T>) -> FiniteSum {
  require count % 2 == 1

  height = split<T>(t, @bits)
  powers = parallel.map(@primes[..@sieve.count_up_to(count)], prime => prime.power(height, circle))
  two = powers[0].complex(@bits)

  // A factor is at most a third of its multiple, so later terms needn't be kept.
  var term = unit.one<T>(@bits), kept = List<Disc<T>>(), odd_total = empty_total<T>(@bits)
  kept.reserve(count / 6 + 1)
  kept.push(term)
  odd_total.add(term)

  // If S(m) is the sum of the odd terms up to m, the whole sum is
  // S(count) + 2^-s (S(count / 2) + 2^-s (S(count / 4) + ...)), which this works out from the
  // inside.
  var total = odd_total.complex(), n = 3, next_prime = 1
  for halvings in reverse 0..count.bit_width() - 1 {
    while n <= count >> halvings {
      if @sieve.factor(n) is some(p) {
        term = kept[p / 2].mul(kept[u32(n) / p / 2])
      } else {
        term = powers[next_prime]
        next_prime += 1
      }

      odd_total.add(term)
      if 3 * n <= count { kept.push(term) }
      n += 2
    }

    total = total.mul(two).add(odd_total.complex())
  }

  FiniteSum { total, last_term: term.complex(@bits) }
}

fn split<T: Fixed>(t: Ball, bits: Size) -> SplitHeight<T> {
  whole = t.whole_part()
  SplitHeight { whole, fraction: real_of<T>(t.sub(Ball.whole(whole, t.bits)), bits) }
}
