// Eight fixed-point numbers of up to four words, one in each lane.
//
// The words are held in floats, because a fused multiply-add gives both halves of a product
// exactly, for eight lanes at once. Word i is always a whole multiple of 2^-46(i + 1), so there's
// no floating point here: sums are exact, and a product only loses what's below the last word. An
// ulp is a unit of the last word.
import ./ball { Ball }
import ./lanes { Row, base, bias, fused, minus, negated, plus, rounded, row_of, splat, word_bits }

pub const units = [
  1.0 / base,
  1.0 / base / base,
  1.0 / base / base / base,
  1.0 / base / base / base / base,
]

// The first word also holds the whole part, which is below 32. Each later word has its own sign,
// and is at most half a unit of the word before.
pub data Compact<n> { words: [Row; n] }

// A single number.
pub data Scalar<n> { words: [F64; n] }

pub inline fn zero<n>() -> Compact<n> { Compact { words: [splat(0.0); n] } }

// The words of a ball that's narrower than half an ulp, so they're off by less than one.
pub fn scalar_of<n>(ball: Ball) -> Scalar<n> {
  spare = ball.bits - n * word_bits
  if ball.radius.magnitude.bit_length() >= spare { panic("the ball is too wide") }

  var rest = ball.middle.shr(spare - 1).add_int(1).shr(1), words = [0.0; n]
  for i in reverse 1..n {
    above = rest.add_int(1 << (word_bits - 1)).shr(word_bits)
    words[i] = F64(rest.sub(above.shl(word_bits)).to_int() else panic("it's a word")) * units[i]
    rest = above
  }

  words[0] = F64(rest.to_int() else panic("the number is small")) * units[0]
  Scalar { words }
}

// The first m words in every lane. If that drops any, it's off by about half an ulp more.
pub inline fn Scalar.spread<n, m>(self) -> Compact<m> {
  var result = zero<m>()
  for i in 0..min(m, n) { result.words[i] = splat(@words[i]) }
  result
}

// The same, with each lane keeping its own number.
pub inline fn Compact.resized<n, m>(self) -> Compact<m> {
  var result = zero<m>()
  for i in 0..min(m, n) { result.words[i] = @words[i] }
  result
}

pub inline fn Compact.lane<n>(self, lane: Int) -> Scalar<n> {
  var words = [0.0; n]
  for i in 0..n { words[i] = @words[i][lane] }
  Scalar { words }
}

pub inline fn Compact.set_lane<n>(edit self, lane: Int, value: Scalar<n>) {
  for i in 0..n { @words[i][lane] = value.words[i] }
}

// Floats, rounded to the nearest ulp.
pub inline fn of_floats<n>(floats: Row) -> Compact<n> {
  var result = zero<n>(), rest = floats
  for i in 0..n {
    result.words[i] = rounded(rest, units[i])
    rest = minus(rest, result.words[i])
  }

  result
}

// The nearest floats, give or take one part in 2^51.
pub inline fn Compact.floats<n>(self) -> Row {
  var sum = @words[n - 1]
  for i in reverse 0..n - 1 { sum = plus(sum, @words[i]) }
  sum
}

pub inline fn Compact.negated<n>(self) -> Compact<n> {
  var result = self
  for i in 0..n { result.words[i] = negated(@words[i]) }
  result
}

// A sum of numbers and products. Each column has a bias added, which keeps it a whole number of its
// word's units for as long as it stays below 2^51 of them.
//
// So the sum has to stay below 32, and callers have to carry before the lower columns are full.
// They have room for 32 units of the word above. A number takes 1/2 of that, and a product of a and
// b takes at most (|a| + |b|) / 2 + 5/4 with three words, or 3/4 more with four.
pub type Sum<n> { columns: [Row; n] }

pub inline fn empty_sum<n>() -> Sum<n> {
  var columns = [splat(0.0); n]
  for i in 0..n { columns[i] = splat(bias * units[i]) }
  Sum { columns }
}

pub inline fn Compact.sum<n>(self) -> Sum<n> {
  var sum = empty_sum<n>()
  sum.add(self)
  sum
}

pub inline fn Sum.add<n>(edit self, x: Compact<n>) {
  for i in 0..n { @columns[i] = plus(@columns[i], x.words[i]) }
}

pub inline fn Sum.subtract<n>(edit self, x: Compact<n>) {
  for i in 0..n { @columns[i] = minus(@columns[i], x.words[i]) }
}

pub inline fn Sum.merge<n>(edit self, other: Sum<n>) {
  for i in 0..n {
    @columns[i] = plus(@columns[i], minus(other.columns[i], splat(bias * units[i])))
  }
}

// The product of two words, whose upper half goes into this column and the rest into the next.
inline fn Sum.add_words<n>(edit self, column: Int, a: Row, b: Row) {
  before = @columns[column]
  @columns[column] = fused(a, b, before)
  if column + 1 < n {
    rest = fused(a, b, minus(before, @columns[column]))
    @columns[column + 1] = plus(@columns[column + 1], rest)
  }
}

// The last column rounds n products of words by half an ulp each, and the n - 1 below it are left
// out, at about a quarter each. That's at most n ulps, and just over 2 with three words.
//
// The first `zeros` words of `a` have to be zero, and are skipped.
pub inline fn Sum.add_product<n>(edit self, a: Compact<n>, b: Compact<n>, zeros: Int = 0) {
  for column in reverse 0..n {
    for i in 0..n {
      if zeros <= i <= column { @add_words(column, a.words[i], b.words[column - i]) }
    }
  }
}

// Adds x times a whole number below 2^40, exactly, but leaves out `whole`.
pub inline fn Sum.add_multiple<n>(edit self, x: Compact<n>, factor: Row, whole: Row = [0.0; 8]) {
  @columns[0] = plus(@columns[0], fused(x.words[0], factor, negated(whole)))
  for i in 1..n { @add_words(i - 1, x.words[i], factor) }
}

// Empties the lower columns to half a unit of the word above.
pub inline fn Sum.carry<n>(edit self) {
  for i in reverse 1..n {
    above = plus(@columns[i - 1], minus(@columns[i], splat(bias * units[i])))
    @columns[i] = minus(@columns[i], minus(above, @columns[i - 1]))
    @columns[i - 1] = above
  }
}

pub inline fn Sum.total<n>(self) -> Compact<n> {
  var result = zero<n>(), column = @columns[n - 1]
  for i in reverse 1..n {
    word = minus(column, splat(bias * units[i]))
    column = plus(@columns[i - 1], word)
    result.words[i] = minus(word, minus(column, @columns[i - 1]))
  }

  result.words[0] = minus(column, splat(bias * units[0]))
  result
}

pub inline fn Compact.add<n>(self, other: Compact<n>) -> Compact<n> {
  var sum = @sum()
  sum.add(other)
  sum.total()
}

pub inline fn Compact.sub<n>(self, other: Compact<n>) -> Compact<n> {
  var sum = @sum()
  sum.subtract(other)
  sum.total()
}

pub inline fn Compact.mul<n>(self, other: Compact<n>) -> Compact<n> {
  var sum = empty_sum<n>()
  sum.add_product(self, other)
  sum.total()
}

pub inline fn Compact.mul_add<n>(self, other: Compact<n>, addend: Compact<n>) -> Compact<n> {
  var sum = addend.sum()
  sum.add_product(self, other)
  sum.total()
}

pub inline fn Compact.multiple<n>(self, factor: Row) -> Compact<n> {
  var sum = empty_sum<n>()
  sum.add_multiple(self, factor)
  sum.total()
}

// A multiple, less a whole number that brings it within 1 of zero.
pub inline fn Compact.fraction_of_multiple<n>(self, factor: Row) -> Compact<n> {
  var sum = empty_sum<n>()
  sum.add_multiple(self, factor, rounded(row_of(lane => @words[0][lane] * factor[lane]), 1.0))
  sum.total()
}

// Complex numbers. Their errors are distances in the plane.
pub data Point<n> { re: Compact<n>, im: Compact<n> }

pub inline fn origin<n>() -> Point<n> { Point { re: zero<n>(), im: zero<n>() } }

pub inline fn Point.resized<n, m>(self) -> Point<m> {
  Point { re: @re.resized<m>(), im: @im.resized<m>() }
}

// One lane's number, in every lane.
pub inline fn Point.spread<n, m>(self, lane: Int) -> Point<m> {
  Point { re: @re.lane(lane).spread<m>(), im: @im.lane(lane).spread<m>() }
}

pub inline fn Point.copy_lane<n>(edit self, lane: Int, from: Point<n>, from_lane: Int) {
  @re.set_lane(lane, from.re.lane(from_lane))
  @im.set_lane(lane, from.im.lane(from_lane))
}

pub inline fn Point.add<n>(self, other: Point<n>) -> Point<n> {
  Point { re: @re.add(other.re), im: @im.add(other.im) }
}

// It rounds by at most 6 ulps with up to three words.
pub inline fn Point.mul_add<n>(self, other: Point<n>, addend: Point<n>) -> Point<n> {
  @product_onto(other, addend.re.sum(), addend.im.sum())
}

pub inline fn Point.mul<n>(self, other: Point<n>) -> Point<n> {
  @product_onto(other, empty_sum<n>(), empty_sum<n>())
}

inline fn Point.product_onto<n>(self, other: Point<n>, re_sum: Sum<n>, im_sum: Sum<n>) -> Point<n> {
  var re = re_sum, im = im_sum
  re.add_product(@re, other.re)
  im.add_product(@re, other.im)
  re.add_product(@im, other.im.negated())
  im.add_product(@im, other.re)
  Point { re: re.total(), im: im.total() }
}

pub inline fn Point.times<n>(self, factor: Compact<n>) -> Point<n> {
  Point { re: @re.mul(factor), im: @im.mul(factor) }
}
