// Rotations, e^(2 pi i x). Each of the first few bytes of x picks an entry from a table, and a
// short Taylor series turns through what's left.
import big { Integer }
import parallel
import ./ball { Ball }
import ./complex { Complex }
import ./fixed { Fixed }
import ./unit { Disc, Real, disc, disc_of, real_of }

const steps = 256

pub type Circle<T> {
  // tables[k][j] turns by j / 256^(k + 1).
  tables: List<List<Disc<T>>>,
  // The Taylor terms of one step of the last table, with the even and the odd powers apart.
  even: List<Real<T>>,
  odd: List<Real<T>>,
  // A bound in ulps on the terms after those.
  truncation: Size,
}

// `two_pi` needs a few dozen more bits than the result has.
pub fn new<T: Fixed>(two_pi: Ball, bits: Size) -> Circle<T> {
  // A table costs one complex product for each rotation, and shortens the series. This count
  // balances the two.
  count = max((bits / 40).isqrt(), 1)
  step_of_table = List.filled_by(count, k => two_pi.over(Integer.from_int(steps).pow(k + 1)))
  tables = parallel.map(step_of_table, step => table<T>(step, bits))

  (terms, rest) = taylor_terms(step_of_table[count - 1], two_pi.bits - bits)
  var even = List<Real<T>>(), odd = List<Real<T>>()
  for power, term in terms {
    if power % 2 == 0 {
      even.push(real_of<T>(term, bits))
    } else {
      odd.push(real_of<T>(term, bits))
    }
  }

  Circle { tables, even, odd, truncation: real_of<T>(rest, bits).error }
}

// Turns by a fraction of a full turn, which is in [0, 1) and is off by at most `error` ulps.
pub fn Circle.rotation<T: Fixed>(self, turns: T, error: Size) -> Disc<T> {
  (first, after_first) = turns.scale(steps, 0)
  var result = @tables[0][first], rest = after_first
  for k in 1..@tables.size {
    (index, remainder) = rest.scale(steps, 0)
    result = result.mul(@tables[k][index])
    rest = remainder
  }

  x = Real { value: rest, error: 0 }
  square = x.mul(x)
  var last = disc(alternating_sum(@even, square), alternating_sum(@odd, square).mul(x))

  // An error in the angle moves the point at most 2 pi times as far.
  last.error += @truncation + 7 * error
  result.mul(last)
}

// c[0] - c[1] x + c[2] x^2 - ... The coefficients fall from at most 1, so each step stays in [0,
// 1].
inline fn alternating_sum<T: Fixed>(coefficients: [Real<T>], x: Real<T>) -> Real<T> {
  var sum = coefficients[coefficients.size - 1]
  for k in reverse 0..coefficients.size - 1 { sum = coefficients[k].sub(sum.mul(x)) }
  sum
}

// The multiples of an angle. Each is made from its two halves, to keep the chains of errors short.
fn table<T: Fixed>(angle: Ball, bits: Size) -> List<Disc<T>> {
  var entries: List<Complex> = [Complex.whole(1, angle.bits), small_rotation(angle)]
  for j in 2..steps { entries.push(entries[j / 2].mul(entries[j - j / 2])) }
  entries.map(entry => disc_of<T>(entry, bits))
}

fn small_rotation(angle: Ball) -> Complex {
  (terms, rest) = taylor_terms(angle, 8)
  var cos = rest, sin = rest
  for power, term in terms {
    match power % 4 {
      0 => cos = cos.add(term)
      1 => sin = sin.add(term)
      2 => cos = cos.sub(term)
      else => sin = sin.sub(term)
    }
  }

  Complex { re: cos, im: sin }
}

// The terms x^k / k! that reach past the lowest `ignored_bits`, and a ball around zero that holds
// any sum of the later ones. Those come to less than twice the first of them.
fn taylor_terms(x: Ball, ignored_bits: Size) -> (List<Ball>, Ball) {
  require x.reach().magnitude.bit_length() < x.bits, ignored_bits >= 8  // So |x| < 1/2.

  var terms = List<Ball>(), term = Ball.whole(1, x.bits)
  while term.reach().magnitude.bit_length() > ignored_bits {
    terms.push(term)
    term = term.mul(x).over_int(terms.size)
  }

  (terms, Ball.whole(0, x.bits).widened(term.reach().mul_int(2)))
}
