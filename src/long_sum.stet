// The finite sum in long numbers. Only a prime needs a logarithm and a rotation, and the other
// terms are multiplied out in groups: those whose least factor is p come to p^-s times a shorter
// sum.
import parallel
import ./ball { Ball }
import ./dual { Dual, Lows, constant }
import ./lanes { row_of, splat, width }
import ./long { Long, inverse_series, of_balls, of_floats, product, zero }
import ./primes { Limit, Sieve }
import ./turning { LongPoint, Turning }

pub type Primes { pub readonly sieve: Sieve, logs: List<Long>, turning: Turning }

// Prepares for sums of up to `limit` terms, with up to `words` after the point. `pi` needs two
// more.
pub fn Primes.new(limit: Limit, words: Size, pi: Ball) -> Primes {
  sieve = Sieve(limit)
  (logs, turning) =
    parallel.both_complete(() => logarithms(sieve, -words - 2), () => Turning(words, pi))

  Primes { sieve, logs, turning }
}

fn logarithms(sieve: Sieve, low: Int) -> List<Long> {
  steps = parallel.map(sieve.primes.chunks(width).list(), primes => {
    q = row_of(lane => F64(2 * primes[min(lane, primes.size - 1)] - 1))
    halves = inverse_series(q, low, alternates: false)
    List.filled_by(primes.size, lane => halves.ball(lane).times_int(2))
  })

  parallel.map(sieve.logarithms_from(steps.flatten()).chunks(width).list(), logs => of_balls(logs))
}

// p^-s, for the prime with this index.
fn Primes.power(self, index: Size, minus_t: Long, lows: Lows) -> Dual {
  log = @logs[index / width].spread(index % width, lows.value - 1)
  value = @turning.power(product(minus_t, log, lows.value), @sieve.primes[index])
  var slope = LongPoint { re: zero(lows.slope), im: zero(lows.slope) }
  slope.re.add_product(value.re, log, -1.0)
  slope.im.add_product(value.im, log, -1.0)
  Dual { value, slope }
}

// Sums of the first so many primes' powers, for each count in `counts`, which rise from 0.
type Prefixes { counts: List<Size>, sums: List<Dual> }

fn Prefixes.first(self, count: Size) -> read Dual {
  at = @counts.partition_point(each => each < count)
  if @counts[at] != count { panic("no sum ends at {count} primes") }
  @sums[at]
}

// The sum of the powers of the primes with indexes from `start` up to `end`.
fn Prefixes.between(self, start: Size, end: Size) -> Dual {
  var sum = copy @first(end)
  sum.add(@first(start), -1.0)
  sum
}

const primes_per_job = 6

// The sum of the terms from 1 to `count`, which is prime, and the last of them.
pub fn Primes.sum(self, t: Long, count: Limit, lows: Lows) -> (Dual, Dual) {
  var minus_t = zero(t.low)
  minus_t.subtract(t)

  // Every shorter sum ends at count / d for some d, or at a number that's at most the root.
  all = @sieve.count_up_to(count)
  var counts: List<Size> = List.filled_by(@sieve.count_up_to(count.isqrt()) + 1, i => i)
  for d in reverse 2..=count.isqrt() { counts.push(@sieve.count_up_to(count / d)) }
  counts.extend([all - 1, all])
  counts.dedup()

  nothing = constant(zero(0), zero(0), lows)
  var sums = parallel.filled_by(counts.size, i => {
    start = counts[max(i - 1, 0)]
    size = counts[i] - start
    parallel.fold(
      size,
      size.ceil_div(primes_per_job).clamp(1, 8),
      nothing,
      (edit sum, k) => sum.add(@power(start + k, minus_t, lows)),
      (edit sum, take part) => sum.add(part),
    )
  })

  last = copy sums[sums.size - 1]
  for i in 1..sums.size {
    sums.edit_two(i - 1, i, (edit before, edit sum) => sum.add(before))
  }

  var total = @rough_sum(Prefixes { counts, sums }, count, 0)
  total.value.re.add(of_floats(splat(1.0), 0))
  (total, last)
}

// The terms from 2 to `limit` that have no factor before the prime with this index.
fn Primes.rough_sum(self, prefixes: Prefixes, limit: Size, first: Size) -> Dual {
  var sum = prefixes.between(first, @sieve.count_up_to(limit))
  for index in first..@sieve.count_up_to(limit.isqrt()) {
    rest = @rough_sum(prefixes, limit / @sieve.primes[index], index)
    sum.add_product(prefixes.between(index, index + 1), rest)
  }

  sum
}
