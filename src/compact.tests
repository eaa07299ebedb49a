// Compact numbers are compared with exact arithmetic on their counts of ulps.
import big { Integer }
import ./ball { Ball }
import ./checks { ball_of, encloses }
import ./lanes { base, splat, word_bits }

// The largest words fill the columns soonest, and make the largest rounding errors.
type Word = lowest | nothing | highest | mixed(u64)
data Pattern { words: [Word; 4] }

// A number whose first word is at most `size`.
fn Pattern.number<n>(self, size: F64) -> Compact<n> {
  var result = zero<n>()
  for i in 0..n {
    word = match @words[i] {
      :lowest => -base / 2.0
      :nothing => 0.0
      :highest => base / 2.0 - 1.0
      :mixed(seed) => F64(Int((seed *% 0x9e37_79b9_7f4a_7c15) >> 18)) - base / 2.0
    }

    result.words[i] = splat(word * units[i] * if i == 0 { 2.0 * size } else { 1.0 })
  }

  result
}

fn ulps<n>(x: Compact<n>) -> Integer { ball_of(x, 3).middle }

fn is_within<n>(x: Compact<n>, error: Int, product: Integer) -> Bool {
  encloses(ball_of(x, 3, error), Ball(product, Integer.from_int(0), 2 * n * word_bits), 10)
}

fn check_arithmetic<n>(patterns: [Pattern; 4], factor: i32) {
  (w, x) = (patterns[0].number<n>(8.0), patterns[1].number<n>(8.0))
  (y, z) = (patterns[2].number<n>(1.0), patterns[3].number<n>(1.0))
  (a, b, c, d) = (ulps(w), ulps(x), ulps(y), ulps(z))
  bits = n * word_bits
  expect ulps(w.add(x)) == a.add(b) and ulps(w.sub(x)) == a.sub(b)
  expect is_within(w.mul_add(y, x), n, a.mul(c).add(b.shl(bits)))
  expect ulps(y.multiple(splat(F64(factor % 30)))) == c.mul_int(factor % 30)

  fraction = ulps(w.fraction_of_multiple(splat(F64(factor))))
  expect fraction.magnitude.bit_length() <= bits
  expect fraction.sub(a.mul_int(factor)).magnitude.low_bits(bits).is_zero()

  product = Point { re: w, im: x }.mul(Point { re: y, im: z })
  expect is_within(product.re, 2 * n, a.mul(c).sub(b.mul(d)))
  expect is_within(product.im, 2 * n, a.mul(d).add(b.mul(c)))

  // Ten products fit between one carry and the next.
  var sum = empty_sum<n>()
  for i in 0..30 {
    sum.add_product(y, z)
    if i % 10 == 9 { sum.carry() }
  }

  expect is_within(sum.total(), 30 * n, c.mul(d).mul_int(30))
  expect ulps(scalar_of<n>(Ball(a.shl(9), Integer.from_int(3), bits + 9)).spread<n>()) == a
}

fn check_every_length(patterns: [Pattern; 4], factor: i32) {
  check_arithmetic<1>(patterns, factor)
  check_arithmetic<2>(patterns, factor)
  check_arithmetic<3>(patterns, factor)
  check_arithmetic<4>(patterns, factor)
}

test "sums are exact, and products are within their bounds" (patterns: [Pattern; 4], factor: i32) {
  check_every_length(patterns, factor)
}

fn extreme() -> Pattern { Pattern { words: [each(Word.lowest, Word.highest); 4] } }

test "the same with the largest words" {
  check_every_length([extreme(), extreme(), extreme(), extreme()], i32.max_value())
}

test "a float goes into words and comes back" {
  x = each(0.0, -1.0, 31.9, 0.1, -1.0e-20)
  expect of_floats<3>(splat(x)).floats() == splat(x)
}
