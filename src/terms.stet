// The odd terms of the finite sum at a whole height, eight to a row. Only a prime needs a logarithm
// and a rotation. Any other term is the product of two earlier ones.
import ./compact { Compact, Point, of_floats, origin, zero }
import ./elementary { inverse_root, log_step, octave_speed, rotation }
import ./lanes { Row, row_of, splat, width }
import ./primes { Sieve }

// A prime's power is off by at most 27 / sqrt p + 4 ulps, so by 20 if it's odd. A product is off by
// 6 more than its factors' errors, each times the other's size, which never brings it to this.
pub const power_error = 48.0

// A power that's multiplied by its step is off by this many more ulps. The product rounds by 6, and
// the step is off by 33 for each prime factor, which comes to less than 23 sqrt n.
pub const step_error = 32.0

// The odd number in a lane of a row.
pub inline fn number_at(row: Size, lane: Size) -> Int { 2 * (width * row + lane) + 1 }
pub inline fn row_with(odd: Size) -> Size { odd / 2 / width }
pub inline fn lane_with(odd: Size) -> Int { odd / 2 % width }

// Some consecutive rows.
pub data Terms {
  // log2 n. It's off by less than 2^12 ulps, which even the greatest height leaves far below an ulp
  // of a power.
  logs: List<Compact<4>>,
  // n^-(1/2 + it).
  powers: List<Point<3>>,
  // n^-(i spacing), which moves a power to the next height. It's empty if there's no next height.
  steps: List<Point<3>>,
}

// The terms that later ones are made from. They're a flat list of words, since new memory for that
// is zero already, and so is first touched by whichever core fills it.
pub type Factors { heights: Heights, kept: List<F64> }

data Heights { first: Size, spacing: Size? }

// The same, borrowed, so that more can be written after them.
data Known { heights: Heights, words: [F64] }

// Where a kept term has each of its numbers.
const log_at = 0
const power_at = 4
const step_at = 10

inline fn Heights.words_per_term(self) -> Size {
  if @spacing is none { step_at } else { step_at + 6 }
}

// Below this, it's quicker to keep every term than to make some of them twice.
const always_kept = 256

const rows_per_job = 16

// Prepares for the terms up to `limit`, at `height` and then at each `spacing` above it. The sieve
// has to reach the end of the limit's row.
pub fn Factors.new(sieve: Sieve, limit: Size, height: Size, spacing: Size?) -> Factors {
  heights = Heights { first: height, spacing }
  per_row = width * heights.words_per_term()
  count = row_with(max(limit / 3 + width, min(limit, always_kept))) + 1
  var kept = List.filled(count * per_row, 0.0)

  // The first row is made from itself. 3, 5 and 7 only need 1, and the rest only need those.
  kept[power_at] = 1.0
  if spacing is not none { kept[step_at] = 1.0 }
  for _ in 0..2 {
    row = Known { heights, words: kept }.made(sieve, 0, 1)
    row.store(edit kept[..per_row], heights)
  }

  // A factor is at most a third of its multiple, so the rows can triple at each round.
  var first = 1
  while first < count {
    end = min(3 * first, count)
    fill(kept[..first * per_row], edit kept[first * per_row..end * per_row], heights, sieve)
    first = end
  }

  Factors { heights, kept }
}

fn fill(before: [F64], edit words: [F64], heights: Heights, sieve: Sieve) {
  per_row = width * heights.words_per_term()
  words.parallel_chunks(rows_per_job * per_row, (start, edit chunk) => {
    first = (before.size + start) / per_row
    terms = Known { heights, words: before }.made(sieve, first, first + chunk.size / per_row)
    terms.store(edit chunk, heights)
  })
}

fn Terms.store(self, edit words: [F64], heights: Heights) {
  stride = heights.words_per_term()
  for i in 0..width * @logs.size {
    (row, lane) = (i / width, i % width)
    edit term = words[i * stride..][..stride]
    term[log_at..power_at].copy_from(@logs[row].lane(lane).words)
    store_point(edit term[power_at..step_at], @powers[row], lane)
    if heights.spacing is not none { store_point(edit term[step_at..], @steps[row], lane) }
  }
}

inline fn store_point(edit words: [F64], row: Point<3>, lane: Int) {
  for i in 0..3 {
    (words[i], words[3 + i]) = (row.re.words[i][lane], row.im.words[i][lane])
  }
}

// The rows from `first` up to `end`.
pub fn Factors.rows(self, sieve: Sieve, first: Size, end: Size) -> Terms {
  known = Known { heights: @heights, words: @kept }
  is_kept = end * width * @heights.words_per_term() <= @kept.size
  if not is_kept { return known.made(sieve, first, end) }

  var numbers = List.filled(end - first, [u32(1); width])
  for i in 0..width * numbers.size { numbers[i / width][i % width] = u32(number_at(first, i)) }
  known.looked_up(numbers)
}

// An odd number for each lane.
type Numbers = [u32; width]

fn Known.made(self, sieve: Sieve, first: Size, end: Size) -> Terms {
  // A prime is 1 times 1 for now. Every number is stored, and only a prime is kept, which saves a
  // branch that's hard to predict.
  var lefts = List.filled(end - first, [u32(1); width]), rights = copy lefts
  var primes = List.filled(width * lefts.size + 1, 0), found = 0
  for i in Int(first == 0)..width * lefts.size {
    n = u32(number_at(first, i))
    p = u32(sieve.factor(n) else 0)
    lefts[i / width][i % width] = max(p, 1)
    rights[i / width][i % width] = max(n * u32(p > 0) / max(p, 1), 1)
    primes[found] = n
    found += Int(p == 0)
  }

  var terms = @looked_up(lefts)
  terms.multiply(@looked_up(rights))
  for batch in primes[..found].chunks(width) {
    (logs, powers, steps) = @of_primes(batch)
    for lane, p in batch {
      (row, own) = (row_with(p) - first, lane_with(p))
      terms.logs[row].set_lane(own, logs.lane(lane))
      terms.powers[row].copy_lane(own, powers, lane)
      if @heights.spacing is not none { terms.steps[row].copy_lane(own, steps, lane) }
    }
  }

  terms
}

fn Known.looked_up(self, numbers: [Numbers]) -> Terms {
  stride = @heights.words_per_term()
  var terms = Terms {
    logs: List.filled(numbers.size, zero<4>()),
    powers: List.filled(numbers.size, origin<3>()),
    steps: List.filled(if @heights.spacing is none { 0 } else { numbers.size }, origin<3>()),
  }

  for row, odd_numbers in numbers {
    edit log = terms.logs[row]
    edit power = terms.powers[row]
    for lane, n in odd_numbers {
      term = @words[Int(n / 2) * stride..][..step_at]
      for i in 0..4 { log.words[i][lane] = term[log_at + i] }
      load_point(edit power, lane, term[power_at..])
    }
  }

  for row, edit step in terms.steps {
    for lane, n in numbers[row] {
      load_point(edit step, lane, @words[Int(n / 2) * stride + step_at..][..6])
    }
  }

  terms
}

inline fn load_point(edit row: Point<3>, lane: Int, words: [F64]) {
  for i in 0..3 {
    (row.re.words[i][lane], row.im.words[i][lane]) = (words[i], words[3 + i])
  }
}

simd fn Terms.multiply(edit self, others: Terms) {
  for i, edit log in @logs { log = log.add(others.logs[i]) }
  for i, edit power in @powers { power = power.mul(others.powers[i]) }
  for i, edit step in @steps { step = step.mul(others.steps[i]) }
}

// The logarithms, powers and steps of up to eight primes. log2 p is a short step from the logarithm
// of whichever of its neighbors 4 divides.
simd fn Known.of_primes(self, primes: [Int]) -> (Compact<4>, Point<3>, Point<3>) {
  var parts = zero<4>(), twos = splat(0.0), divisors = splat(0.0), values = splat(0.0)
  for lane in 0..width {
    p = primes[min(lane, primes.size - 1)]
    neighbor = (p + 1) & ~3
    odd_part = neighbor >> neighbor.trailing_zeros()
    log = @words[odd_part / 2 * @heights.words_per_term() + log_at..][..4]
    for i in 0..4 { parts.words[i][lane] = log[i] }
    twos[lane] = F64(neighbor.trailing_zeros())
    divisors[lane] = F64((p + neighbor) * (p - neighbor))
    values[lane] = F64(p)
  }

  var sum = parts.sum()
  sum.add(log_step(divisors, max(2 * primes[0] - 1, 7)))
  sum.add(of_floats<4>(twos))
  logs = sum.total()

  speeds = logs.mul(octave_speed.spread<4>())
  powers = turned_back(speeds, @heights.first).times(inverse_root(values))
  (
    logs,
    powers,
    if @heights.spacing is some(spacing) { turned_back(speeds, spacing) } else { origin<3>() },
  )
}

// e^(-2 pi i speed height). It's off by at most 27 ulps.
simd fn turned_back(speeds: Compact<4>, height: Size) -> Point<3> {
  rotation(speeds.fraction_of_multiple(splat(-F64(height))).resized<3>())
}

// 2^-(1/2 + it) at up to eight heights. It's off by less than `power_error`.
pub simd fn powers_of_two(heights: Row) -> Point<3> {
  turns = octave_speed.spread<4>().fraction_of_multiple(row_of(lane => -heights[lane]))
  rotation(turns.resized<3>()).times(inverse_root(splat(2.0)))
}
