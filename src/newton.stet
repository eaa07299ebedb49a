// Newton's method in long numbers, for eight zeros at once.
//
// Each step doubles the words. The last one's value and slope give a tangent, and a bound on the
// curvature says how far the function can stray from it. That proves the signs at both ends of a
// last place, without evaluating anything there.
import big { Integer }
import parallel
import ./ball { Ball, floor_div }
import ./binary_height { height_bits, to_binary, whole_of_binary }
import ./bracket { Bracket, Curve }
import ./budget { Budget }
import ./direction { Direction, direction_at }
import ./dual { Dual, Lows, constant }
import ./lanes { negated, row_of, splat, width, word_bits }
import ./long { Long, of_balls, of_floats, product, zero }
import ./long_sum { Primes }
import ./long_tail { LongTail, cheapest_terms, pi_bits }
import ./primes { Sieve }
import ./turning { LongPoint, pi_with }

// A bracket, and a guess at its zero in the fixed point of binary_height.stet.
pub data Rough { bracket: Bracket, guess: i128 }

// A guess has this many bits right, since it comes from a bracket that a window has narrowed.
const guess_bits = 66

// What one step needs. It takes heights with this many words after the point.
data Iteration { height_words: Size, lows: Lows, tail: LongTail }

type Newton { primes: Primes, iterations: List<Iteration>, budget: Budget }
  claim every iteration in @iterations {
    max(-iteration.lows.value, -iteration.lows.slope) * word_bits <= @budget.max_bits
  }

// Cuts each bracket down to the multiples of `cell` around its zero, as far as their signs can be
// proved. Heights are in units of 1 / scale.
pub fn refine(roughs: [Rough], scale: Integer, cell: Integer, budget: Budget) -> List<Bracket> {
  require not roughs.is_empty(), scale.sign() > 0, cell.sign() > 0
  claim result.size == roughs.size
  claim every i, rough in roughs {
    result[i].is_between(rough.bracket.low.height.value(), rough.bracket.high.height.value())
  }

  guesses = roughs.map(rough => rough.guess)
  newton = Newton.for_guesses(guesses, budget, guess_bits, budget.accuracy)

  // The highest zeros take longest, so they go first.
  groups = guesses.reversed().chunks(width).map(group => copy group)
  tangents = parallel.map(groups, group => newton.tangents(group, scale))
  parallel.filled_by(roughs.size, i => {
    later = roughs.size - 1 - i
    tangents[later / width][later % width].cut(roughs[i].bracket, cell)
  })
}

// About 42 places, which one step gives.
const near_accuracy = 140

// Tangents at up to eight heights that are too near a zero for a window to tell their signs.
pub fn tangents_at(heights: [Integer], scale: Integer, budget: Budget) -> List<Tangent> {
  require 0 < heights.size <= width, scale.sign() > 0

  guesses = heights.map(height => to_binary(height, scale))
  Newton.for_guesses(guesses, budget, height_bits, near_accuracy).tangents(guesses, scale)
}

fn Tangent.cut(self, take bracket: Bracket, cell: Integer) -> Bracket {
  require cell.sign() > 0
  claim result.is_between(bracket.low.height.value(), bracket.high.height.value())

  bracket.cut_around(self, @root().mul(@scale).shr(@height.bits), cell)
  bracket
}

// The second derivative is below 2^this, for heights from 1 to `top`. The bound in windows.stet,
// with N = 1, makes it 320 (top + 1)^(3/4).
fn curvature_bits(top: Size) -> Size { 9 + (3 * (top + 1).bit_width()).ceil_div(4) }

// A value's error bound should be below 2^this ulps. It grows with the count of terms, which is
// about the number in parentheses.
fn lost_bits(top: Size, accuracy: Size) -> Size { 14 + 3 * (top / 5 + accuracy / 7).bit_width() }

// Prepares to go from heights with `known_bits` right to values that are off by under 2^-accuracy.
fn Newton.new(top: Size, budget: Budget, known_bits: Size, accuracy: Size) -> Newton {
  require top < 1 << 27
  claim result.budget == budget

  // How many bits are right before each step and after it, from the last step back.
  var bits: List<Size> = [accuracy, (accuracy + curvature_bits(top)) / 2 + 4]
  while bits[bits.size - 1] > known_bits { bits.push(bits[bits.size - 1] / 2 + 4) }

  lost = lost_bits(top, accuracy)
  most_words = budget.max_bits / word_bits
  words = bits.map(count => (count + lost).ceil_div(word_bits).clamp(3, most_words))
  least_terms = parallel.map(words, count => cheapest_terms(F64(top), count))

  // There's always a prime within an eighth above a number that's at least 48.
  most_terms = max(least_terms.max() else panic("there's at least one"), 48) * 9 / 8
  pi = pi_with(pi_bits(most_terms, words[0]) / word_bits)
  sieve = Sieve(most_terms)
  terms = least_terms.map(least => sieve.primes[sieve.count_up_to(least - 1)])
  limit = terms.max() else panic("there's at least one")
  (tables, iterations) = parallel.both_complete(
    () => Primes(limit, words[0], pi.shortened((words[0] + 2) * word_bits)),
    () => parallel.filled_by(bits.size - 1, i => {
      lows = Lows { value: -words[i], slope: -words[i + 1] }
      tail = LongTail(F64(top), terms[i], lows, pi.shortened(pi_bits(terms[i], words[i])))
      Iteration { height_words: (bits[i + 1] + 4).ceil_div(word_bits), lows, tail }
    }),
  )

  Newton { primes: tables, iterations, budget }
}

// The same, for heights up to a little above the highest of these guesses.
fn Newton.for_guesses(guesses: [i128], budget: Budget, known_bits: Size, accuracy: Size) -> Newton {
  highest = guesses.max() else panic("there's at least one")
  Newton(whole_of_binary(highest) + 2, budget, known_bits, accuracy)
}

// (s - 1) zeta(s), which is (s - 1) S + N^-s ((s - 1) (s a(1) - 1/2) + N) for the finite sum S.
fn Newton.value(self, iteration: Iteration, t: Long) -> Dual {
  (lows, terms) = (iteration.lows, iteration.tail.terms)
  (tail, (sum, last)) =
    parallel.both_complete(() => iteration.tail.value(t, lows), () => @primes.sum(t, terms, lows))

  var factor = constant(of_floats(splat(0.5), -1), t, lows)
  factor.slope.re.add(of_floats(splat(1.0), 0))
  var inner = constant(of_floats(splat(-0.5), -1), zero(0), lows)
  inner.add_product(factor, tail)

  factor.value.re.add(of_floats(splat(-1.0), 0))
  var outer = constant(of_floats(splat(F64(terms)), 0), zero(0), lows)
  outer.add_product(factor, inner)

  var result = constant(zero(0), zero(0), lows)
  result.add_product(factor, sum)
  result.add_product(last, outer)
  result
}

// A step that's longer than 2^-this has gone astray. So every height stays within the reach of its
// guess's direction.
const longest_step_bits = 20

fn Newton.tangents(self, guesses: [i128], scale: Integer) -> List<Tangent> {
  var heights =
    guesses.map(guess => Ball(Integer.from_i128(guess), Integer.from_int(0), height_bits))
  floats =
    row_of(lane => F64(Int(guesses[min(lane, guesses.size - 1)] >> 64)).ldexp(64 - height_bits))
  direction = direction_at(floats, splat(0.0), 1.0)
  var tangents = List<Tangent>()
  for iteration in reverse @iterations {
    heights = heights.map(height => cut_to(height, iteration.height_words * word_bits))

    // Any lanes that are left over repeat the last height.
    t = of_balls(List.filled_by(width, lane => heights[min(lane, heights.size - 1)]))
    Dual { value, slope } = @value(iteration, t)

    // The derivative by t is i times that by s.
    values = real_part(value, direction)
    slopes = real_part(slope, Direction { re: negated(direction.im), im: direction.re })
    tangents = List.filled_by(heights.size, lane => {
      bits = -iteration.lows.value * word_bits
      Tangent {
        height: cut_to(heights[lane], bits),
        value: values.ball(lane),
        slope: lengthened(slopes.ball(lane), bits),
        scale,
      }
    })

    heights =
      tangents.map(tangent => Ball(tangent.root(), Integer.from_int(0), tangent.height.bits))
  }

  tangents
}

// The direction is rounded to the same two words each time, and then it's exact.
fn real_part(z: LongPoint, direction: Direction) -> Long {
  var result = product(z.re, of_floats(direction.re, -2), z.re.low)
  result.add_product(z.im, of_floats(direction.im, -2), -1.0)
  result
}

// An exact height, rounded down or padded to this many bits.
fn cut_to(height: Ball, bits: Size) -> Ball {
  middle = if bits < height.bits {
    height.middle.shr(height.bits - bits)
  } else {
    height.middle.shl(bits - height.bits)
  }

  Ball(middle, Integer.from_int(0), bits)
}

fn lengthened(ball: Ball, bits: Size) -> Ball {
  Ball(ball.middle.shl(bits - ball.bits), ball.radius.shl(bits - ball.bits), bits)
}

// The function's value and slope at a height, all with the same bits.
pub type Tangent { height: Ball, value: Ball, slope: Ball, scale: Integer } where scale.sign() > 0

// Where the tangent crosses zero, in the height's units, or that height if it's far off.
fn Tangent.root(self) -> Integer {
  reach = @slope.middle.magnitude.bit_length() - longest_step_bits - 1
  if @slope.middle.is_zero() or @value.middle.magnitude.bit_length() > reach {
    return @height.middle
  }

  step = floor_div(@value.middle.shl(@height.bits), @slope.middle.abs())
  if @slope.middle.negative { @height.middle.add(step) } else { @height.middle.sub(step) }
}

pub Tangent is Curve {
  fn enclose(self, height: Integer, _step_bits: Int) -> Ball {
    bits = @height.bits
    distance = Ball.ratio(height, @scale, bits).sub(@height)
    reach_bits = distance.reach().magnitude.bit_length()
    whole = @height.whole_part()
    if whole < 2 or reach_bits > bits - longest_step_bits {
      return Ball.whole(0, bits).widened(Ball.whole(1 << 40, bits).middle)
    }

    straying = Integer.from_int(1).shl(max(2 * reach_bits + curvature_bits(whole + 2) - bits, 0))
    @value.add(@slope.mul(distance)).widened(straying)
  }
}
