// A prime's power p^-1/2 e^(i angle), in long numbers.
//
// Multiplying by 1 + ix, where x is a few bits, turns a point through arctan x and takes only one
// pass over its words. So a table of those angles takes off the angle's first hundred bits or so,
// and the series for the tangent of what's left is short. Those steps stretch the point, and one
// inverse square root at the end gives it the right length.
import big { Integer }
import math
import parallel
import ./ball { Ball }
import ./elementary { quarter_turn }
import ./even_zeta { tangent_numbers }
import ./lanes { Row, base, fused, minus, negated, rounded, row_of, splat, times, width, word_bits }
import ./long {
  Long, add_word, of_balls, of_floats, power_of_base, product, quotient, rounded_up, zero,
}

pub data LongPoint { re: Long, im: Long }

pub type Turning {
  half_pi: Long,
  // arctan(1/8), which is the first table's step.
  eighth: Long,
  // The lanes of item i are the arctangents of 1 to 8 units of 2^-shift_of(i).
  arctangents: List<Long>,
  // The coefficients of tan x after the first, eight to an item.
  tangent: List<Long>,
}

inline fn shift_of(level: Size) -> Size { 7 + 4 * level }

// A level costs one pass and shortens the series. This count balances the two, as far as a word has
// room for one entry from each.
fn level_count(words: Size) -> Size { min((14 * words).isqrt(), 120) }

// After its levels, an angle is below 2^-this.
fn bits_taken(words: Size) -> Size { shift_of(level_count(words) - 1) }

// How many of the tangent's terms come after the first.
fn term_count(words: Size) -> Size { words * word_bits / (2 * bits_taken(words)) }

// Størmer's formula, with this many words after the point.
pub fn pi_with(words: Size) -> Ball {
  inverses = [57.0, 239.0, 682.0, 12_943.0, 57.0, 57.0, 57.0, 57.0]
  arctangents = long.inverse_series(inverses, -words - 1, alternates: true)
  var sum = Ball.whole(0, (words + 1) * word_bits)
  for lane, factor in [176, 28, -48, 96] { sum = sum.add(arctangents.ball(lane).times_int(factor)) }
  sum.shortened(words * word_bits)
}

// Prepares for results with up to this many words after the point. `pi` needs two words more.
pub fn Turning.new(words: Size, pi: Ball) -> Turning {
  (arctangents, eighth) = parallel.both_complete(
    () => parallel.filled_by(
      level_count(words),
      level => arctangents_at(shift_of(level), -words - 1),
    ),
    () => long.inverse_series(splat(8.0), -words - 1, alternates: true),
  )

  // The count of terms can dip as the words rise, but only by one.
  var coefficients = List<Ball>(), factorial = Integer.from_int(1)
  for i, number in tangent_numbers(term_count(words) + 3)[1..] {
    factorial = factorial.mul_int((2 * i + 2) * (2 * i + 3))
    coefficients.push(Ball.ratio(number, factorial, words * word_bits))
  }

  tangent = coefficients.chunks(width).map(chunk => of_balls(chunk))
  Turning { half_pi: of_balls([pi.over_int(2)]), eighth, arctangents, tangent }
}

// 1 to 8 units of 2^-shift, as whole numbers of base^-words, and that count of words.
inline fn scaled(units: Row, shift: Size) -> (Row, Size) {
  words = shift.ceil_div(word_bits)
  (times(units, splat(F64(Int(1) << (words * word_bits - shift)))), words)
}

fn arctangents_at(shift: Size, low: Int) -> Long {
  (word, words) = scaled(row_of(lane => F64(lane + 1)), shift)
  var x = Long { words: [word], low: -words, error: 0.0 }
  x.carry()
  square = product(x, x, 2 * x.low)
  var power = x.at(low), sum = zero(low), k = 1
  while not power.words.is_empty() {
    sum.add_multiple(quotient(power, splat(F64(k))), if k % 4 == 1 { 1.0 } else { -1.0 })
    power = product(power, square, low)
    k += 2
  }

  // The terms fall and alternate, so the rest come to less than the next.
  sum.widen(power.error, low)
  sum
}

// e^(i angle) / sqrt p, with the angle's last word. The angle is below 2^40 in size.
pub simd fn Turning.power(self, take angle: Long, p: Int) -> LongPoint {
  low = angle.low
  quarters = rounded(times(angle.floats(0), splat(2.0 / math.pi)), 1.0)
  angle.add_multiples(@half_pi.spread(0, low - 1), negated(quarters))
  eighths = rounded(times(angle.floats(0), splat(1.0 / F64(0.125).atan())), 1.0)
  angle.add_multiples(@eighth.spread(0, low), negated(eighths))

  choices = @take_levels(edit angle)
  var point = LongPoint { re: of_floats(splat(1.0), 0).at(low), im: @tangent_of(angle) }
  point.turn_by_levels(choices)
  with_length(point.mul_short(coarse_turn(quarters, eighths), low), p)
}

// Takes a table's angle off for each level, and returns how many units each one was, with its sign.
inline fn Turning.take_levels(self, edit angle: Long) -> List<Row> {
  count = -angle.low
  angle.grow_to(count + 1)
  var choices = List<Row>()
  choices.reserve(level_count(count))
  for level, table in @arctangents[..level_count(count)] {
    // The words aren't carried until the end, but those above the level's still cancel exactly.
    shift = shift_of(level)
    last = max(count - 2 - shift / word_bits, 0)
    var leading = splat(0.0)
    for word in reverse angle.words[last..] { leading = fused(leading, splat(base), word) }
    exact = times(leading, splat(F64(2).powi(shift - (count - last) * word_bits)))
    units = row_of(lane => exact[lane].clamp(-8.0, 8.0))
    choice = rounded(units, 1.0)
    choices.push(choice)

    var picks = [0; width]
    for lane in 0..width { picks[lane] = max(Int(choice[lane].abs()) - 1, 0) & 7 }
    signs =
      row_of(lane => if choice[lane] > 0.0 { -1.0 } else if choice[lane] < 0.0 { 1.0 } else { 0.0 })
    entries = table.words[min(angle.low - table.low, table.words.size)..]
    edit target = angle.words[..entries.size]
    for i, entry in entries {
      target[i] = fused(row_of(lane => entry[picks[lane]]), signs, target[i])
    }

    angle.widen(table.error, table.low)
    angle.error += 0.52
  }

  angle.carry()
  choices
}

// tan x, by Horner's rule. Each step keeps only the words that the powers of x leave significant.
fn Turning.tangent_of(self, x: Long) -> Long {
  (low, count, bits) = (x.low, term_count(-x.low), bits_taken(-x.low))
  if x.size() * power_of_base(x.high() + bits / word_bits) > F64(2).powi(-(bits % word_bits)) {
    panic("the tables have left too much of the angle")
  }

  square = square_of(x, low)
  var sum = zero(low)
  for k in reverse 0..count {
    var next = @tangent[k / width].spread(k % width, low + (2 * k + 3) * bits / word_bits)
    if k < count - 1 { next.add_product(sum, square) }
    sum = next
  }

  var tangent = x.at(low)
  tangent.add_product(product(sum, square, low + bits / word_bits), x)

  // The coefficients are below 1/2, so the terms that were left out come to less than an ulp.
  tangent.error += 1.0
  tangent
}

// Multiplies by 1 + i units 2^-shift for each level. That's in place, since a word only needs
// higher ones. The words may grow to 3 base on the way.
inline fn LongPoint.turn_by_levels(edit self, choices: [Row]) {
  size = 1 - @re.low
  @re.grow_to(size)
  @im.grow_to(size)
  edit re = @re.words[..size]
  edit im = @im.words[..size]
  for level, units in choices {
    (factor, words) = scaled(units, shift_of(level))
    opposite = negated(factor)
    var re_carry = rounded(times(im[words - 1], opposite), base)
    var im_carry = rounded(times(re[words - 1], factor), base)
    for i in 0..size - words {
      (x, y) = (re[i + words], im[i + words])
      re[i] = add_word(re[i], y, opposite, edit re_carry)
      im[i] = add_word(im[i], x, factor, edit im_carry)
    }

    for i in size - words..size {
      re[i] = add_word(re[i], splat(0.0), factor, edit re_carry)
      im[i] = add_word(im[i], splat(0.0), factor, edit im_carry)
    }
  }

  // A level cuts off less than 3 ulps of each part, and all of them stretch an error by under 1%.
  error = 1.01 * (@re.error + @im.error + 5.0 * F64(choices.size))
  (@re.error, @im.error) = (error, error)
  @re.carry()
  @im.carry()
}

// (8 + i)^k for k from 0 to 7, over 8^k so that they're all about as long.
const coarse_turns: List<(F64, F64)> = List.filled_by(8, k => {
  var re = 1.0, im = 0.0
  for _ in 0..k { (re, im) = (re - im / 8.0, im + re / 8.0) }
  (re, im)
})

// A point of one word, whose angle is exactly these many quarter turns and arctangents of 1/8.
inline fn coarse_turn(quarters: Row, eighths: Row) -> LongPoint {
  re = row_of(lane => coarse_turns[Int(eighths[lane].abs())].0 / 4.0)
  im = row_of(lane => (coarse_turns[Int(eighths[lane].abs())].1 / 4.0).copysign(eighths[lane]))
  (cos, sin) = quarter_turn(times(quarters, splat(0.25)))
  LongPoint {
    re: of_floats(minus(times(re, cos), times(im, sin)), -1),
    im: of_floats(fused(re, sin, times(im, cos)), -1),
  }
}

// A product with four real products, for a factor that's short.
fn LongPoint.mul_short(self, other: LongPoint, low: Int) -> LongPoint {
  var re = product(@re, other.re, low), im = product(@re, other.im, low)
  re.add_product(@im, other.im, -1.0)
  im.add_product(@im, other.re)
  LongPoint { re, im }
}

fn LongPoint.norm(self, low: Int) -> Long {
  var sum = square_of(@re, low)
  sum.add_square(@im)
  sum
}

// The point in the same direction whose length is 1 / sqrt p.
simd fn with_length(point: LongPoint, p: Int) -> LongPoint {
  // This gets the first half of the words right, and one of Newton's steps gets the rest.
  low = point.re.low
  half = (low - 2) / 2
  half_p = of_floats(splat(F64(p) / 2.0), -1)
  factor = rough_inverse_root(product(point.norm(half), half_p, half), half)
  near = LongPoint { re: product(point.re, factor, low), im: product(point.im, factor, low) }
  step = half_less(near.norm(low), half_p, low)
  LongPoint { re: stretched(near.re, step), im: stretched(near.im, step) }
}

fn square_of(x: Long, low: Int) -> Long {
  var result = zero(low)
  result.add_square(x)
  result
}

// 1/2 - ab.
inline fn half_less(a: Long, b: Long, low: Int) -> Long {
  var result = zero(low)
  result.grow_to(-low)
  result.words[-low - 1] = splat(base / 2.0)
  result.add_product(a, b, -1.0)
  result
}

// x / sqrt(1 - 2h), where x is at most 1 in size. That's x + xh to within 2h^2, for h below 1/16.
fn stretched(x: Long, h: Long) -> Long {
  size = h.size()
  if size * power_of_base(h.high()) > 1.0 / 16.0 { panic("the root is far off") }

  var result = x.at(x.low)
  result.add_product(x, h)
  result.widen(2.0 * size * size * rounded_up, 2 * h.high())
  result
}

// A guess at 1 / sqrt(2x), which only has to be near. So its error is taken to be 0.
simd fn rough_inverse_root(x: Long, low: Int) -> Long {
  if low == -1 {
    floats = x.floats(0)
    return of_floats(row_of(lane => 1.0 / (2.0 * floats[lane]).sqrt()), -1)
  }

  half = if low == -2 { -1 } else { (low - 2) / 2 }
  root = rough_inverse_root(x, half)
  var result = root.at(low)
  result.add_product(root, half_less(x, square_of(root, low - 1), low))
  result.error = 0.0
  result
}
