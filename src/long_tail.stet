// The Euler-Maclaurin correction in long numbers. With c(k) = B(2k) N^(1 - 2k) / (2k)!, the series
// is s a(1), where
//
//   a(k) = c(k) + (s + 2k - 1) (s + 2k) a(k + 1).
//
// It keeps each a(k) in the form x + ys, for real x and y. Since s^2 = s - |s|^2, a step then takes
// only two long products. Each step keeps just the words that the steps after it leave significant.
import math
import ./ball { Ball }
import ./dual { Dual, Lows }
import ./even_zeta
import ./lanes { splat, width, word_bits }
import ./long { Long, of_balls, of_floats, power_of_base, product, rounded_up, zero }
import ./primes { Limit }
import ./turning { LongPoint }

// At least |s + 2k - 1| |s + 2k|, for heights up to `top`.
inline fn ratio_size(top: F64, k: Size) -> F64 {
  (top * top + (F64(2 * k) + 0.5).powi(2)) * rounded_up
}

// For each k from 1, how many more words a(k) needs after its point than the result has. The last
// item is for the first a(k) that's below an ulp. It's none if the terms stop falling before then.
fn depths_for(top: F64, terms: Size, words: Size) -> List<Size>? {
  fall = 2.0 * (math.tau * F64(terms)).log2()
  var depths: List<Size> = [0], growth = 0.0
  while F64(depths.size) * fall - growth < F64(words * word_bits) {
    ratio = ratio_size(top, depths.size).log2()
    if ratio > fall - 0.05 { return none }
    growth += ratio
    depths.push(Int(growth) / word_bits + 1)
  }

  depths
}

// About the best count of terms for the finite sum. A longer one makes the correction shorter.
pub fn cheapest_terms(top: F64, words: Size) -> Size {
  var terms = Int(top.hypot(F64(words) * 32.0) / math.tau * 1.03), best = (F64.infinity(), 0)
  loop {
    if depths_for(top, terms, words) is some(depths) {
      // These count long products.
      cost = 16.0 * F64(terms) / (F64(terms).ln() - 1.0) + 0.7 * F64(depths.size)
      if cost > best.0 { return best.1 }
      best = (cost, terms)
    }

    terms += terms / 10 + 1
  }
}

pub type LongTail {
  pub readonly terms: Limit,
  top: F64,
  depths: List<Size>,
  // How many of the steps matter to the derivative.
  slope_steps: Size,
  // c(k), eight to an item.
  coefficients: List<Long>,
}

// Prepares for heights up to `top`, with at least the cheapest count of terms. `pi` has as many
// bits as `pi_bits` says.
pub fn LongTail.new(top: F64, terms: Limit, lows: Lows, pi: Ball) -> LongTail {
  depths = depths_for(top, terms, -lows.value) else panic("{terms} terms are too few")
  half = depths_for(top, terms, -lows.slope) else panic("fewer words need fewer terms")
  lows_of_rows = depths.chunks(width).map(row => lows.value - row[row.size - 1])

  // c(k) is +-zeta(2k) / (pi (2 pi N)^(2k - 1)).
  fall = (math.tau * F64(terms)).log2()
  needed: List<Size> = List.filled_by(width * lows_of_rows.size, i => {
    bits = -lows_of_rows[i / width] * word_bits - Int(F64(i / width * 2 * width + 1) * fall)
    (bits + 24).round_up(word_bits).clamp(word_bits, pi.bits)
  })

  zetas = even_zeta.falling(needed, pi)
  inverse = Ball.whole(1, pi.bits).div(pi.times_int(2 * terms))
  square = inverse.mul(inverse)
  var firsts: List<Ball> = [inverse.div(pi)], step = square
  for _ in 1..width {
    firsts.push(firsts[firsts.size - 1].mul(square).times_int(-1))
    step = step.mul(square)
  }

  factor = of_balls([step]).spread(0, -pi.bits / word_bits)
  var power = of_balls(firsts), coefficients = List<Long>()
  for row, low in lows_of_rows {
    if row > 0 { power = product(power, factor, low - 1) }
    own = zetas[row * width..][..width].map(zeta => zeta.shortened(needed[row * width]))
    coefficients.push(product(power, of_balls(own), low))
  }

  LongTail { terms, top, depths, slope_steps: half.size - 1, coefficients }
}

// Pi needs more bits than the result has. The factor from one row of coefficients to the next is
// (2 pi N)^-16, which has to keep all of its own. And a row shares one error bound, so its first
// coefficient has to be as exact as its last, which is up to that much smaller again.
pub fn pi_bits(terms: Size, words: Size) -> Size {
  (words + 3 + (4 * width * (terms.bit_width() + 3)).ceil_div(word_bits)) * word_bits
}

// x + ys, for exact x and y. The true value is within a circle of `error` ulps around it.
data Pair { x: Long, y: Long, error: F64 }

// Zero in place of a(k), or of its derivative. Backlund's bound puts |a(k)| below |c(k)| (1 + t),
// and Cauchy's estimate on a circle of radius 1/4 puts the derivative below 8 |c(k)| (2 + t).
fn LongTail.left_out(self, k: Size, low: Int) -> Pair {
  coefficient = @coefficient(k, low)
  size = coefficient.size() * power_of_base(coefficient.words.size)
  Pair { x: zero(low), y: zero(low), error: 8.0 * size * (2.0 + @top) }
}

fn LongTail.coefficient(self, k: Size, low: Int) -> Long {
  @coefficients[(k - 1) / width].spread((k - 1) % width, low)
}

// Adds (s + 2k - 1) (s + 2k) times another pair. That factor is 2k (2k - 1) - |s|^2 + 4ks.
fn Pair.add_step(edit self, other: Pair, k: Size, norm: Long, top: F64) {
  (four_k, whole) = (F64(4 * k), F64(2 * k * (2 * k - 1)))
  var both = other.x.at(other.x.low)
  both.add_multiple(other.y, four_k)
  @x.add_multiple(other.x, whole)
  @x.add_product(both, norm, -1.0)
  @y.add_multiple(other.x, four_k)
  @y.add_multiple(other.y, whole + four_k)
  @y.add_product(other.y, norm, -1.0)
  @absorb(other, ratio_size(top, k), top)
}

// Adds that factor's derivative, 4k - 1 + 2s, times another pair.
fn Pair.add_slope_step(edit self, other: Pair, k: Size, norm: Long, top: F64) {
  var twice = zero(other.y.low)
  twice.add_multiple(other.y, 2.0)
  @x.add_multiple(other.x, F64(4 * k - 1))
  @x.add_product(twice, norm, -1.0)
  @y.add_multiple(other.x, 2.0)
  @y.add_multiple(other.y, F64(4 * k + 1))
  @absorb(other, F64(4 * k) + 2.0 * top, top)
}

// Moves the parts' errors into the circle, with another pair's error times a factor's size. Left in
// the parts, they would grow faster than the numbers do.
fn Pair.absorb(edit self, other: Pair, factor: F64, top: F64) {
  inherited = other.error * factor * power_of_base(other.x.low - @x.low)
  @error = (@error + inherited + @x.error + @y.error * (top + 1.0)) * rounded_up
  (@x.error, @y.error) = (0.0, 0.0)
}

fn Pair.point(self, t: Long) -> LongPoint {
  var re = copy @x, im = product(@y, t, @x.low)
  re.add_product(@y, of_floats(splat(0.5), -1))
  re.widen(@error, re.low)
  im.widen(@error, im.low)
  LongPoint { re, im }
}

// a(1). The heights are exact.
pub fn LongTail.value(self, t: Long, lows: Lows) -> Dual {
  require t.error == 0.0

  var norm = product(t, t, min(2 * t.low, -1))
  norm.add(of_floats(splat(0.25), -1))
  var value = @left_out(@depths.size, lows.value - @depths[@depths.size - 1])
  var slope = @left_out(@slope_steps + 1, lows.slope - @depths[@slope_steps])
  for k in reverse 1..@depths.size {
    if k <= @slope_steps {
      low = lows.slope - @depths[k - 1]
      var next = Pair { x: zero(low), y: zero(low), error: 0.0 }
      next.add_step(slope, k, norm, @top)
      next.add_slope_step(value, k, norm, @top)
      slope = next
    }

    low = lows.value - @depths[k - 1]
    var next = Pair { x: @coefficient(k, low), y: zero(low), error: 0.0 }
    next.add_step(value, k, norm, @top)
    value = next
  }

  Dual { value: value.point(t), slope: slope.point(t) }
}
