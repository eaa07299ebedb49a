// Eight fixed-point numbers of any length, one in each lane, with an error bound that they share.
// As in compact.stet the words are held in floats, but here each is a whole number.
import big { Integer, Nat }
import ./ball { Ball }
import ./lanes {
  Row, base, bias, fused, is_zero, largest_size, minus, negated, plus, rounded, row_of, splat,
  times, width, word_bits,
}

// Word i counts units of base^(low + i), and is at most 0.51 base in size. An ulp is base^low, and
// the true values are within `error` ulps. Zero words at the top are left off, so a small number is
// short, and quick to multiply.
pub data Long { words: List<Row>, low: Int, error: F64 }

// A bound is multiplied by this, to make up for the rounding of the floats that gave it.
pub const rounded_up = 1.000_001

// At least base^exponent.
pub inline fn power_of_base(exponent: Int) -> F64 {
  if exponent > 22 { return F64.infinity() }
  F64.from_bits(u64(1023 + word_bits * max(exponent, -16)) << 52)
}

pub fn zero(low: Int) -> Long { Long { words: [], low, error: 0.0 } }

// Pads the top with zeros, and leaves room so that it seldom has to move.
pub inline fn Long.grow_to(edit self, size: Int) {
  if @words.is_empty() { @words.reserve(max(size, 0) + 8) }
  @words.grow_to(max(size, @words.size), splat(0.0))
}

pub inline fn Long.high(self) -> Int { @low + @words.size }

// Floats below base / 2 in size, rounded to a multiple of base^low. Those multiples are exact.
pub simd fn of_floats(floats: Row, low: Int) -> Long {
  require -2 <= low <= 0

  var result = Long { words: List.filled(1 - low, splat(0.0)), low, error: 0.0 }, rest = floats
  for edit word in reverse result.words {
    word = rounded(rest, 1.0)
    rest = times(minus(rest, word), splat(base))
  }

  result.trim()
  result
}

// Up to eight balls, each with a whole number of words after its point, and all with the same.
pub fn of_balls(balls: [Ball]) -> Long {
  require 0 < balls.size <= width, balls[0].bits % word_bits == 0

  longest =
    balls.map(ball => ball.middle.magnitude.bit_length()).max() else panic("there's at least one")
  var result = zero(-balls[0].bits / word_bits)
  result.words.grow_to(longest / word_bits + 2, splat(0.0))
  for lane, ball in balls {
    if ball.bits != balls[0].bits { panic("the balls differ in length") }

    limbs = ball.middle.magnitude.limbs
    sign = if ball.middle.negative { -1.0 } else { 1.0 }
    for i in 0..result.words.size - 1 {
      (at, shift) = (i * word_bits / 64, i * word_bits % 64)
      bits =
        ((limbs.get(at) else 0) >> shift) | (((limbs.get(at + 1) else 0) <<% 1) <<% (63 - shift))
      result.words[i][lane] = sign * F64(Int(bits & word_mask))
    }

    radius = ball.radius.to_float() else panic("the ball has some bits left")
    result.error = max(result.error, radius * rounded_up)
  }

  result.carry()
  result
}

const word_mask = (1 << word_bits) - 1

pub fn Long.ball(self, lane: Int) -> Ball {
  require @low <= 0

  // The words' signs differ, so this makes two's complement, and then takes off the top's borrow.
  var limbs = List.filled(@words.size * word_bits / 64 + 2, u64(0)), carry = 0
  for i, row in @words {
    word = Int(row[lane]) + carry
    carry = word >> word_bits
    (at, shift, bits) = (i * word_bits / 64, i * word_bits % 64, u64(word & word_mask))
    limbs[at] |= bits <<% shift
    limbs[at + 1] |= (bits >> 1) >> (63 - shift)
  }

  top = Integer.from_int(carry).shl(@words.size * word_bits)
  radius = Integer.from_float(@error.ceil()) else panic("the error is finite")
  Ball(Nat.from_limbs(limbs).to_integer().add(top), radius, -@low * word_bits)
}

// One lane's number in every lane, without any words below base^low.
pub simd fn Long.spread(self, lane: Int, low: Int) -> Long {
  dropped = (low - @low).clamp(0, @words.size)
  var result = zero(max(low, @low))
  source = @words[dropped..]
  result.grow_to(source.size)
  edit target = result.words[..source.size]
  for i, row in source { target[i] = splat(row[lane]) }
  result.error = if low > @low { @error * power_of_base(@low - low) + 0.52 } else { @error }
  result.trim()
  result
}

// The same numbers with their last word at base^low.
pub fn Long.at(self, low: Int) -> Long {
  kept = @words[(low - @low).clamp(0, @words.size)..]
  var result = zero(low)
  if not kept.is_empty() {
    result.words.reserve(@high() - low + 8)
    result.words.grow_to(max(@low - low, 0), splat(0.0))
    result.words.extend(kept)
  }

  result.widen(@error, @low)
  if low > @low { result.error += 0.52 }
  result
}

// The numbers in units of base^exponent, as rough floats.
pub inline fn Long.floats(self, exponent: Int) -> Row {
  var sum = splat(0.0)
  if @words.is_empty() { return sum }

  first = max(@words.size - 3, 0)
  for i in reverse first..@words.size { sum = fused(sum, splat(base), @words[i]) }
  times(sum, splat(power_of_base(@low + first - exponent)))
}

// A bound on the sizes of these numbers and of the true ones, in units of base^high.
pub inline fn Long.size(self) -> F64 {
  count = @words.size
  from_error = @error * power_of_base(-count)
  if count == 0 { return from_error }
  if count == 1 { return largest_size(@words[0]) / base + from_error }

  leading = largest_size(fused(@words[count - 1], splat(base), @words[count - 2]))
  ((leading + 0.52) / (base * base) + from_error) * rounded_up
}

// Adds a number below base^exponent times `size` to the error.
pub inline fn Long.widen(edit self, size: F64, exponent: Int) {
  if size > 0.0 {
    @error = (@error + size * power_of_base(exponent - @low)) * rounded_up
  }
}

inline fn Long.trim(edit self) {
  while @words.size > 0 and is_zero(@words[@words.size - 1]) { _ = @words.pop() }
}

// Brings words of up to 2^52 back into range. No carry waits for the one below it.
pub simd fn Long.carry(edit self) {
  var carried = splat(0.0)
  @words.push(carried)
  for edit word in @words { word = kept(word, edit carried) }
  @trim()
}

// Adds x times a whole number that's at most base in size.
pub simd fn Long.add_multiple(edit self, x: Long, factor: F64) {
  @add_scaled(x, splat(factor), factor.abs())
}

// The same, with a factor for each lane.
pub simd fn Long.add_multiples(edit self, x: Long, factors: Row) {
  @add_scaled(x, factors, largest_size(factors))
}

inline fn Long.add_scaled(edit self, x: Long, factor: Row, largest: F64) {
  @widen(x.error * largest, x.low)

  // The highest of the words that are too low only gives its carry.
  skipped = (@low - x.low).clamp(0, x.words.size)
  if skipped > 0 { @error += 1.1 }
  if x.high() < @low { return }

  var carried = splat(0.0)
  if skipped > 0 { carried = rounded(times(x.words[skipped - 1], factor), base) }
  @grow_to(x.high() + 2 - @low)
  source = x.words[skipped..]
  start = x.low + skipped - @low
  edit target = @words[start..start + source.size + 2]
  for i, word in source { target[i] = add_word(target[i], word, factor, edit carried) }
  target[source.size] = add_word(target[source.size], splat(0.0), factor, edit carried)
  target[source.size + 1] = fused(carried, splat(1.0 / base), target[source.size + 1])

  // A small factor's carries fit in the room that a word has to spare.
  if largest > base / 256.0 { @carry() } else { @trim() }
}

// sum + word factor, less a multiple of base that becomes the next carry, and plus the last carry.
pub inline fn add_word(sum: Row, word: Row, factor: Row, edit carried: Row) -> Row {
  above = rounded(fused(word, factor, sum), base)
  result = fused(carried, splat(1.0 / base), plus(fused(word, factor, negated(above)), sum))
  carried = above
  result
}

pub fn Long.add(edit self, x: Long) { @add_multiple(x, 1.0) }
pub fn Long.subtract(edit self, x: Long) { @add_multiple(x, -1.0) }

pub fn product(a: Long, b: Long, low: Int) -> Long {
  var result = zero(low)
  result.add_product(a, b)
  result
}

// A column's upper halves stay below 2^51 base with this many products.
const words_per_pass = 120

// Adds a b, or subtracts it if the sign is -1. It skips the columns that are below the last word.
pub simd fn Long.add_product(edit self, a: Long, b: Long, sign: F64 = 1.0) {
  if b.error > 0.0 { @widen(a.size() * b.error, a.high() + b.low) }
  if a.error > 0.0 { @widen(b.size() * a.error, b.high() + a.low) }

  (longer, shorter) = if a.words.size < b.words.size {
    (b.words[..], a.words[..])
  } else {
    (a.words[..], b.words[..])
  }

  offset = a.low + b.low - @low

  // Each word of the shorter loses half an ulp in the column below the last, and 0.27 after that.
  if offset < 0 { @error += F64(shorter.size) }
  top = offset + longer.size + shorter.size
  if shorter.is_empty() or top < 0 { return }

  @grow_to(top + 4)
  for at in 0..shorter.size by words_per_pass {
    add_columns(
      edit @words,
      offset + at,
      longer,
      shorter[at..min(at + words_per_pass, shorter.size)],
      sign,
    )
  }

  @trim()
}

// Adds the square of a, in about half the time of another product.
pub simd fn Long.add_square(edit self, a: Long) {
  if a.words.size > words_per_pass { return @add_product(a, a) }

  @widen(2.0 * a.size() * a.error, a.high() + a.low)
  offset = 2 * a.low - @low
  if offset < 0 { @error += F64(a.words.size + 1) }
  top = offset + 2 * a.words.size
  if a.words.is_empty() or top < 0 { return }

  @grow_to(top + 4)
  add_columns(edit @words, offset, a.words, a.words, 2.0, is_square: true)
  @trim()
}

// The sums of the upper and the lower halves of some products of words. The first has a bias.
data Column { upper: Row = [bias * base; width], lower: Row = [0.0; width] }

inline fn Column.add(edit self, a: Row, b: Row) {
  before = @upper
  @upper = fused(a, b, before)
  @lower = plus(@lower, fused(a, b, minus(before, @upper)))
}

// Adds a[i] b[j] at sum[offset + i + j]. It takes four columns at a time, which share each word of
// b, and slides four words of a past it. For a square it only takes j < i, and half of j = i.
inline fn add_columns(
  edit sum: [Row],
  offset: Int,
  a: [Row],
  b: [Row],
  sign: F64,
  is_square: Bool = false,
) {
  var upper = splat(0.0), carried = splat(0.0), first = max(-offset - 1, 0)
  if first > a.size + b.size - 2 { return }

  while first <= a.size + b.size - 2 {
    var columns = [Column {}; 4], window = [splat(0.0); 4]
    highest = if is_square { (first + 1) / 2 - 1 } else { min(b.size - 1, first + 3) }
    lowest = max(first + 1 - a.size, 0)
    if is_square { add_middles(edit columns, a, first) }
    for k in 1..4 {
      i = first + k - 1 - highest
      if 0 <= i < a.size { window[k] = a[i] }
    }

    // The window runs off the top of a for the last few words of b.
    split = min(max(first + 4 - a.size, lowest), highest + 1)
    entering = a[min(first + 3 - highest, a.size)..][..highest + 1 - split]
    factors = b[split..][..entering.size]
    var i = 0
    while i + 4 <= entering.size {
      (next, by) = (entering[i..i + 4], factors[factors.size - 4 - i..factors.size - i])
      for k in 0..4 { slide(edit columns, edit window, next[k], by[3 - k]) }
      i += 4
    }

    for k in i..entering.size {
      slide(edit columns, edit window, entering[k], factors[factors.size - 1 - k])
    }

    for j in reverse lowest..split { slide(edit columns, edit window, splat(0.0), b[j]) }

    for k in 0..4 {
      at = offset + first + k
      if at >= 0 {
        sum[at] = kept(plus(fused(columns[k].lower, splat(sign), sum[at]), upper), edit carried)
      }

      upper = fused(columns[k].upper, splat(sign / base), splat(-sign * bias))
    }

    first += 4
  }

  sum[offset + first] = kept(plus(sum[offset + first], upper), edit carried)
  sum[offset + first + 1] = fused(carried, splat(1.0 / base), sum[offset + first + 1])
}

// The products in a square's four columns whose lower word is at least half of the first column.
inline fn add_middles(edit columns: [Column; 4], a: [Row], first: Size) {
  for k in 0..4 {
    for j in (first + 1) / 2..=(first + k) / 2 {
      i = first + k - j
      if i < a.size {
        columns[k].add(a[i], times(a[j], splat(if i == j { 0.5 } else { 1.0 })))
      }
    }
  }
}

inline fn slide(edit columns: [Column; 4], edit window: [Row; 4], entering: Row, factor: Row) {
  for k in 0..3 { window[k] = window[k + 1] }
  window[3] = entering
  for k in 0..4 { columns[k].add(window[k], factor) }
}

// A word less the multiple of base that becomes the next carry, and plus the last carry.
inline fn kept(word: Row, edit carried: Row) -> Row {
  above = rounded(word, base)
  result = fused(carried, splat(1.0 / base), minus(word, above))
  carried = above
  result
}

// x / divisor, by long division, for whole divisors from 1 to 2^40.
pub simd fn quotient(x: Long, divisors: Row) -> Long {
  var result = x.at(x.low), division = Division(divisors)
  result.error = x.error * largest_size(division.inverses) * rounded_up + 0.6
  for edit word in reverse result.words { word = division.next(word) }
  result.carry()
  result
}

type Division { divisors: Row, inverses: Row, remainders: Row }

inline fn Division.new(divisors: Row) -> Division {
  Division { divisors, inverses: row_of(lane => 1.0 / divisors[lane]), remainders: splat(0.0) }
}

// Takes the next word from the top, and returns the quotient's. That's less than base in size, if
// the word is and the divisor isn't 1.
inline fn Division.next(edit self, word: Row) -> Row {
  above = times(@remainders, splat(base))
  digit = rounded(times(plus(above, word), @inverses), 1.0)
  @remainders = plus(fused(digit, negated(@divisors), above), word)
  digit
}

// The sum of 1 / (k q^k) over odd k, which is artanh(1/q), or arctan(1/q) if the signs alternate.
// Each q is a whole number from 3 to 2^40.
pub simd fn inverse_series(q: Row, low: Int, alternates: Bool) -> Long {
  var power = quotient(of_floats(splat(1.0), 0).at(low), q), sum = zero(low), k = 1
  is_small = largest_size(q) < 1.0e6
  while not power.words.is_empty() {
    // The two divisions share a pass, so that each works while the other waits.
    sign = splat(if alternates and k % 4 == 3 { -1.0 } else { 1.0 })
    var by_k = Division(splat(F64(k))), by_q = Division(if is_small { times(q, q) } else { q })
    sum.grow_to(power.words.size)
    edit target = sum.words[..power.words.size]
    for i, edit word in reverse power.words {
      target[i] = fused(by_k.next(word), sign, target[i])
      word = by_q.next(word)
    }

    power.trim()
    if not is_small { power = quotient(power, q) }
    if k % 128 == 1 { sum.carry() }
    k += 2
  }

  // A power is never off by an ulp, so a term is off by less than 2, and so are all the omitted
  // ones.
  sum.error = F64(k + 1)
  sum.carry()
  sum
}
