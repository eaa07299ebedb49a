// Long numbers are compared with balls that have all the bits of the exact result.
import ./checks { encloses, lengthened }
import ./series

// The largest words fill the columns soonest, and make the largest rounding errors.
type Word = lowest | nothing | highest | mixed(u64)
data Pattern { words: List<Word>, whole_words: u8, error: u16 }

fn Pattern.number(self) -> Long {
  words = @words.map(word => row_of(lane => match word {
    :lowest => -base / 2.0 - 1.0e11
    :nothing => 0.0
    :highest => base / 2.0 + 1.0e11
    :mixed(seed) => F64(Int(((seed +% u64(lane)) *% 0x9e37_79b9_7f4a_7c15) >> 18)) - base / 2.0
  }))

  Long { low: min(Int(@whole_words % 3) - words.size, 0), words, error: F64(@error % 4 * 1000) }
}

const bits = 700 * word_bits

// One end of a lane's error bound, exactly.
fn end_of(x: Long, lane: Int, side: Int) -> Ball {
  ball = x.ball(lane)
  lengthened(Ball(ball.middle.add(ball.radius.mul_int(side)), Integer.from_int(0), ball.bits), bits)
}

fn exact_product(a: Ball, b: Ball) -> Ball {
  Ball(a.middle.mul(b.middle).shr(bits), Integer.from_int(0), bits)
}

fn holds(x: Long, lane: Int, exact: Ball, lost_bits: Int = 2000) -> Bool {
  x.words.all(row => largest_size(row) <= 0.51 * base and row == rounded(row, 1.0))
    and encloses(x.ball(lane), exact, lost_bits)
}

fn check_arithmetic(patterns: [Pattern], factor: Int, side: Int) {
  (a, b, c) = (patterns[0].number(), patterns[1].number(), patterns[2].number())
  (x, y, z) = (end_of(a, 5, side), end_of(b, 5, side), end_of(c, 5, side))

  // Errors that are many words above the last would be infinite.
  if c.low < max(a.low, b.low) - 12 { return }

  var sum = copy c
  sum.add_product(a, b, -1.0)
  expect holds(sum, 5, z.sub(exact_product(x, y)))

  sum = copy c
  sum.add_square(a)
  expect holds(sum, 5, z.add(exact_product(x, x)))

  sum = copy c
  sum.add_multiple(a, F64(factor))
  expect holds(sum, 5, z.add(x.times_int(factor)))

  divisor = factor.abs() / 64 + 1
  expect holds(quotient(a, splat(F64(divisor))), 5, x.over_int(divisor))
  expect holds(a.spread(5, c.low), 0, x) and holds(a.at(c.low), 5, x)
  expect holds(of_balls([a.ball(0), a.ball(5)]), 1, x)
}

type Factor = Int where -(1 << 46) <= it <= 1 << 46

test "arithmetic holds the exact result" (patterns: [Pattern; 3], factor: Factor, upper: Bool) {
  shortened = patterns.map(one => Pattern { ..one, words: copy one.words.first_items(40) })
  check_arithmetic(shortened, factor, if upper { 1 } else { -1 })
}

fn extreme(count: Size, whole_words: u8) -> Pattern {
  Pattern { words: List.filled(count, each(Word.lowest, Word.highest)), whole_words, error: 0 }
}

test "the same with the largest words, in one pass and in several" {
  count = each(1, 2, 3, 4, 5, 120, 121, 250)
  check_arithmetic([extreme(count, 1), extreme(count, 0), extreme(count, 2)], 1 << 46, 0)
}

test "a product only loses its last few bits, and none if it has room for them" {
  a = extreme(74, 0).number()
  exact = exact_product(end_of(a, 0, 0), end_of(a, 0, 0))
  expect holds(product(a, a, -74), 0, exact, 7) and holds(product(a, a, -148), 0, exact, 0)
}

test "floats go into words and come back" {
  x = each(0.0, -1.0, 1.0e13, 0.1)
  expect of_floats(splat(x), -2).floats(0) == splat(x)
}

test "the series hold those in balls, for a small number and one whose square is too large" {
  n = each(2, 450, 30_000_001)
  halves = inverse_series(splat(F64(2 * n - 1)), -5, alternates: false)
  expect encloses(halves.ball(0).times_int(2), series.ln_step(n, 300), 9)
}
