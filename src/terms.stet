// The odd terms of the finite sum at a whole height, eight to a row. Only a prime needs a logarithm
// and a rotation. Any other term is the product of two earlier ones.
import parallel
import ./elementary { inverse_root, log_step, octave_speed, rotation, whole }
import ./lanes { Row, row_of, splat, width }
import ./primes { Sieve }
import ./short { Point, Short, of_floats, origin, zero }

// A prime's power is off by at most 27 / sqrt p + 4 ulps, so by 20 if it's odd. A product is off by
// 6 more than its factors' errors, each times the other's size, which never brings it to this.
pub const power_error = 48.0

// A power that's multiplied by its step is off by this many more ulps. The product rounds by 6, and
// the step is off by 33 for each prime factor, which comes to less than 23 sqrt n.
pub const step_error = 32.0

// The odd number in a lane of a row.
pub inline fn number_at(row: Size, lane: Int) -> Int { 2 * (width * row + lane) + 1 }
pub inline fn row_with(odd: Size) -> Size { odd / 2 / width }
pub inline fn lane_with(odd: Size) -> Int { odd / 2 % width }

// Some consecutive rows.
pub data Terms {
  // log2 n. It's off by less than 2^12 ulps, which even the greatest height leaves far below an ulp
  // of a power.
  logs: List<Short<4>>,
  // n^-(1/2 + it).
  powers: List<Point<3>>,
  // n^-(i spacing), which moves a power to the next height. It's empty if there's no next height.
  steps: List<Point<3>>,
}

// The terms that later ones are made from.
pub type Factors { height: Size, spacing: Size?, kept: Terms }

// Below this, it's quicker to keep every term than to make some of them twice.
const always_kept = 4096

// Prepares for the terms up to `limit`, at `height` and then at each `spacing` above it. The sieve
// has to reach the end of the limit's row.
pub fn Factors.new(sieve: Sieve, limit: Size, height: Size, spacing: Size?) -> Factors {
  one = Point { re: whole<3>(1.0), im: zero<3>() }
  steps: List<Point<3>> = if spacing is none { [] } else { [one] }
  var factors = Factors { height, spacing, kept: Terms { logs: [zero<4>()], powers: [one], steps } }

  // The first row is made from itself. 3, 5 and 7 only need 1, and the rest only need those.
  for _ in 0..2 { factors.kept = factors.made(sieve, 0, 1) }

  // A factor is at most a third of its multiple, so the rows can triple at each round.
  count = row_with(max(limit / 3 + width, min(limit, always_kept))) + 1
  factors.kept.reserve(count)
  while factors.kept.logs.size < count {
    first = factors.kept.logs.size
    factors.keep(sieve, first, min(3 * first, count))
  }

  factors
}

const rows_per_job = 32
const jobs_per_round = 16

fn Factors.keep(edit self, sieve: Sieve, first: Size, end: Size) {
  for start in first..end by rows_per_job * jobs_per_round {
    count = min((end - start).ceil_div(rows_per_job), jobs_per_round)
    parts = parallel.filled_by(count, job => {
      from = start + job * rows_per_job
      @made(sieve, from, min(from + rows_per_job, end))
    })

    for part in parts {
      @kept.logs.extend(part.logs)
      @kept.powers.extend(part.powers)
      @kept.steps.extend(part.steps)
    }
  }
}

fn Terms.reserve(edit self, count: Size) {
  @logs.reserve(count)
  @powers.reserve(count)
  if not @steps.is_empty() { @steps.reserve(count) }
}

// The rows from `first` up to `end`.
pub fn Factors.rows(self, sieve: Sieve, first: Size, end: Size) -> Terms {
  if end > @kept.logs.size { return @made(sieve, first, end) }

  steps: List<Point<3>> = if @spacing is none { [] } else { copy @kept.steps[first..end] }
  Terms { logs: copy @kept.logs[first..end], powers: copy @kept.powers[first..end], steps }
}

simd fn Factors.made(self, sieve: Sieve, first: Size, end: Size) -> Terms {
  var terms = Terms { logs: [], powers: [], steps: [] }, primes = List<Int>()
  terms.logs.reserve(end - first)
  terms.powers.reserve(end - first)
  primes.reserve(width * (end - first))
  for row in first..end {
    // A prime's lane is 1 times 1 for now.
    var lefts = [1; width], rights = [1; width]
    for lane in 0..width {
      n = number_at(row, lane)
      if sieve.factor(n) is some(p) {
        (lefts[lane], rights[lane]) = (Int(p), Int(u32(n) / p))
      } else if n > 1 {
        primes.push(n)
      }
    }

    terms.logs.push(logs_of(@kept.logs, lefts).add(logs_of(@kept.logs, rights)))
    terms.powers.push(points_of(@kept.powers, lefts).mul(points_of(@kept.powers, rights)))
    if @spacing is not none {
      terms.steps.push(points_of(@kept.steps, lefts).mul(points_of(@kept.steps, rights)))
    }
  }

  for batch in primes.chunks(width) { @put_primes(edit terms, first, batch) }
  terms
}

inline fn logs_of(rows: [Short<4>], numbers: [Int; width]) -> Short<4> {
  var result = zero<4>()
  for lane in 0..width {
    result.set_lane(lane, rows[row_with(numbers[lane])].lane(lane_with(numbers[lane])))
  }

  result
}

inline fn points_of(rows: [Point<3>], numbers: [Int; width]) -> Point<3> {
  var result = origin<3>()
  for lane in 0..width {
    result.copy_lane(lane, rows[row_with(numbers[lane])], lane_with(numbers[lane]))
  }

  result
}

// log2 p is a short step from the logarithm of whichever of its neighbors 4 divides.
simd fn Factors.put_primes(self, edit terms: Terms, first: Size, primes: [Int]) {
  var odd_parts = [1; width], twos = splat(0.0), divisors = splat(0.0), values = splat(0.0)
  for lane in 0..width {
    p = primes[min(lane, primes.size - 1)]
    neighbor = (p + 1) & ~3
    odd_parts[lane] = neighbor >> neighbor.trailing_zeros()
    twos[lane] = F64(neighbor.trailing_zeros())
    divisors[lane] = F64((p + neighbor) * (p - neighbor))
    values[lane] = F64(p)
  }

  var sum = logs_of(@kept.logs, odd_parts).sum()
  sum.add(log_step(divisors, max(2 * primes[0] - 1, 7)))
  sum.add(of_floats<4>(twos))
  logs = sum.total()

  speeds = logs.mul(octave_speed.spread<4>())
  powers = turned_back(speeds, @height).times(inverse_root(values))
  for lane, p in primes {
    terms.logs[row_with(p) - first].set_lane(lane_with(p), logs.lane(lane))
    terms.powers[row_with(p) - first].copy_lane(lane_with(p), powers, lane)
  }

  if @spacing is some(spacing) {
    steps = turned_back(speeds, spacing)
    for lane, p in primes {
      terms.steps[row_with(p) - first].copy_lane(lane_with(p), steps, lane)
    }
  }
}

// e^(-2 pi i speed height). It's off by at most 27 ulps.
simd fn turned_back(speeds: Short<4>, height: Size) -> Point<3> {
  rotation(speeds.fraction_of_multiple(splat(-F64(height))).resized<3>())
}

// 2^-(1/2 + it) at up to eight heights. It's off by less than `power_error`.
pub simd fn powers_of_two(heights: Row) -> Point<3> {
  turns = octave_speed.spread<4>().fraction_of_multiple(row_of(lane => -heights[lane]))
  rotation(turns.resized<3>()).times(inverse_root(splat(2.0)))
}
