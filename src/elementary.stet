// Rotations, logarithms and square roots of compact numbers.
import ./ball { Ball }
import ./compact { Compact, Point, Scalar, of_floats, scalar_of, units, zero }
import ./lanes { Row, fused, minus, negated, plus, rounded, row_of, splat, times, word_bits }
import ./series

// The constants are worked out with this many bits, as the program is built.
pub const constant_bits = 4 * word_bits + 32

fn one_ball() -> Ball { Ball.whole(1, constant_bits) }
pub const two_pi_ball = series.pi(constant_bits).times_int(2)
pub const ln_2_ball = series.ln_step(2, constant_bits)

const two_pi = scalar_of<3>(two_pi_ball)
const two_over_ln_2 = scalar_of<4>(one_ball().times_int(2).div(ln_2_ball))
pub const one_over_two_pi = scalar_of<4>(one_ball().div(two_pi_ball))

// How fast n^it turns as t grows, for each doubling of n.
pub const octave_speed = scalar_of<4>(ln_2_ball.div(two_pi_ball))

// The coefficients of cos and sin, in turn: 1, 1, -1/2!, -1/3!, 1/4! and so on.
const taylor: List<Scalar<3>> = taylor_coefficients(34)

// With this many of each, the rest come to less than half an ulp of 1, 2 and 3 words at pi / 4.
const taylor_counts = [8, 13, 17]

fn taylor_coefficients(count: Size) -> List<Scalar<3>> {
  var coefficients = List<Scalar<3>>(), term = one_ball()
  for k in 0..count {
    coefficients.push(scalar_of<3>(term.times_int(if k % 4 < 2 { 1 } else { -1 })))
    term = term.over_int(k + 1)
  }

  coefficients
}

// Each of Horner's steps below errs by less than 4.2 ulps, and the next shrinks that by a factor
// under 0.62. So the sine and the cosine are each off by less than 12, and the angle adds 3. An
// error in the turns adds 2 pi times as much.
pub const rotation_error = 20.0

// e^(2 pi i turns), for up to three words.
pub inline fn rotation<n>(turns: Compact<n>) -> Point<n> {
  quarters = rounded(turns.words[0], 0.25)
  var rest = turns
  rest.words[0] = minus(rest.words[0], quarters)
  angle = rest.mul(two_pi.spread<n>())
  square = angle.mul(angle)

  last = taylor_counts[n - 1] - 1
  var cos = taylor[2 * last].spread<n>(), sin = taylor[2 * last + 1].spread<n>()
  for k in reverse 0..last {
    cos = cos.mul_add(square, taylor[2 * k].spread<n>())
    sin = sin.mul_add(square, taylor[2 * k + 1].spread<n>())
  }

  quarter_turned(Point { re: cos, im: sin.mul(angle) }, quarters)
}

// The cosine and the sine of a multiple of a quarter turn, which are each -1, 0 or 1.
pub inline fn quarter_turn(turns: Row) -> (Row, Row) {
  quarters = times(minus(turns, rounded(turns, 1.0)), splat(4.0))
  cos = row_of(lane => 1.0 - quarters[lane].abs())
  (cos, row_of(lane => quarters[lane] * (1.0 + cos[lane])))
}

inline fn quarter_turned<n>(z: Point<n>, turns: Row) -> Point<n> {
  (cos, sin) = quarter_turn(turns)
  var result = z
  for i in 0..n {
    result.re.words[i] = fused(z.re.words[i], cos, times(z.im.words[i], negated(sin)))
    result.im.words[i] = fused(z.im.words[i], cos, times(z.re.words[i], sin))
  }

  result
}

// x / divisor, by long division, for a whole divisor from 1 to 2^40. It's off by less than an ulp,
// beside its share of x's error.
pub inline fn quotient<n>(x: Compact<n>, divisor: Row) -> Compact<n> {
  inverse = row_of(lane => 1.0 / divisor[lane])
  var result = zero<n>(), remainder = splat(0.0)
  for i in 0..n {
    // The two can't be added first, since their sum may need more bits than a float has.
    word = rounded(times(plus(remainder, x.words[i]), inverse), units[i])
    remainder = plus(fused(negated(word), divisor, remainder), x.words[i])
    result.words[i] = word
  }

  result.sum().total()
}

pub inline fn whole<n>(value: F64) -> Compact<n> {
  var result = zero<n>()
  result.words[0] = splat(value)
  result
}

// 1 / sqrt(p), for a whole number below 2^32. It's off by less than an ulp.
pub inline fn inverse_root(p: Row) -> Compact<3> {
  square = quotient(whole<4>(1.0), p)
  half_root = row_of(lane => p[lane].sqrt() / 2.0)
  var root = of_floats<4>(row_of(lane => 2.0 * half_root[lane] / p[lane]))

  // Each of Newton's steps gains 50 bits, since a float holds that much of the residue.
  for _ in 0..2 {
    residue = root.negated().mul_add(root, square).floats()
    root = root.add(of_floats<4>(times(residue, half_root)))
  }

  root.resized<3>()
}

// 1, 1/3, 1/5 and so on, as far as artanh(1/7) needs.
const odd_inverses: List<Scalar<4>> =
  List.filled_by(34, k => scalar_of<4>(one_ball().over_int(2 * k + 1)))

// log2((d + 1) / (d - 1)), which is 2 artanh(1/d) / ln 2, for a whole number d whose size is from
// `least` to 2^40. It's off by less than 32 ulps.
pub inline fn log_step(d: Row, least: Int) -> Compact<4> {
  require least >= 7

  size = quotient(whole<4>(1.0), row_of(lane => d[lane].abs()))
  square = size.mul(size)

  // The square is at most 2^-halvings, so the terms after these come to less than an ulp.
  halvings = 2 * (least.bit_width() - 1)
  count = min((4 * word_bits).ceil_div(halvings), odd_inverses.size)
  var sum = odd_inverses[count - 1].spread<4>()
  for k in reverse 0..count - 1 { sum = sum.mul_add(square, odd_inverses[k].spread<4>()) }
  sum.mul(size).mul(two_over_ln_2.spread<4>()).multiple(row_of(lane => d[lane].sign()))
}
