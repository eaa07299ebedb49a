// The Euler-Maclaurin correction of correction.stet, in compact numbers and for eight heights at
// once. With k = 1 / (2 pi N) and u(j) = (s + j) k, the series is u(0) a(1), where
//
//   a(j) = (-1)^(j + 1) zeta(2j) / pi + q(j) a(j + 1),
//   q(j) = u(2j - 1) u(2j) = (4j^2 - 1/4) k^2 - (tk)^2 + 4jk (tk) i.
import math
import ./compact { Compact, Point, Scalar, origin, scalar_of, zero }
import ./elementary { one_over_two_pi, quotient, two_pi_ball, whole }
import ./even_zeta
import ./lanes { base, row_of, splat, width }

// From here on zeta(2j) is 1, to within far less than an ulp.
const coefficient_count = 80

const coefficients: List<Scalar<3>> = signed_coefficients()

fn signed_coefficients() -> List<Scalar<3>> {
  pi = two_pi_ball.over_int(2)
  zetas = even_zeta.values(coefficient_count, pi)
  List.filled_by(zetas.size, i => scalar_of<3>(zetas[i].div(pi).times_int(1 - i % 2 * 2)))
}

// No |q(j)| is above this, so no |a(j)| is above 8.5.
const largest_ratio = 15.0 / 16.0

// The series stops, or goes on with a word fewer, where its terms fall to this many ulps. The
// correction is multiplied by N^-s, so that's still less than the finite sum's error.
const negligible = 4096.0

// A step errs by less than 170 ulps: 19 in q(j), times |a(j + 1)|, and 8 of its own. The steps
// after it shrink that by the largest ratio.
const error_of_steps = 170.0 * 16.0

pub type Tail {
  // N, which is odd.
  pub readonly terms: Size,
  // k.
  pub readonly inverse: Scalar<4>,
  // How many terms to take with one, two and three words.
  counts: [Size; 3],
  // The parts of q(j) that don't depend on the height, for eight values of j in each row.
  factors: List<Point<3>>,
  // In ulps, for any number of words.
  pub readonly error: F64,
}

// Prepares for heights up to `top` in size, with at least `ratio` times the fewest terms possible.
pub fn Tail.new(top: F64, ratio: F64) -> Tail {
  var terms = (Int(top * ratio / math.tau) + 24) | 1
  loop {
    if counts_for(top, terms) is some(counts) { return with_counts(top, terms, counts) }
    terms = (terms + terms / 16 + 1) | 1
  }
}

// How many ratios it takes to make the terms negligible, or none if they stop falling first.
fn counts_for(top: F64, terms: Size) -> [Size; 3]? {
  circumference = math.tau * F64(terms)
  var counts: [Size; 3] = [0; 3], product = 1.0, j = 0
  for words in 0..3 {
    product *= base
    while product > negligible {
      j += 1

      // The last factor makes up for the rounding of these floats.
      ratio = (top * top + F64(2 * j + 1).powi(2)) / (circumference * circumference) * 1.000_001
      if ratio > largest_ratio { return none }
      product *= ratio
    }

    counts[words] = j
  }

  counts
}

simd fn with_counts(top: F64, terms: Size, counts: [Size; 3]) -> Tail {
  inverse = quotient(one_over_two_pi.spread<4>(), splat(F64(terms)))
  half = quotient(inverse, splat(2.0))
  offset = half.mul(half).negated()
  var factors = List<Point<3>>()
  for first in 1..=counts[2] by width {
    even = inverse.multiple(row_of(lane => F64(2 * (first + lane))))
    factors.push(Point { re: even.mul_add(even, offset), im: even.add(even) }.resized<3>())
  }

  // Backlund's bound on the remainder, and the steps with each number of words.
  remainder = 2.0 + top / F64(2 * counts[0] + 1)
  error = negligible * (remainder + 2.0 * error_of_steps) + 2.0 * error_of_steps
  Tail { terms, inverse: inverse.lane(0), counts, factors, error }
}

// The series less 1/2. `u` is u(0), and is off by at most 5 ulps in each part.
pub inline fn Tail.value<n>(self, u: Point<n>) -> Point<n> {
  height = u.im.resized<3>()
  var sum = origin<3>()

  // The later terms are multiplied by so little that they need fewer words.
  sum = @steps<1>(sum, height, if n > 1 { @counts[max(n - 2, 0)] } else { 0 }, @counts[n - 1])
  if n > 1 {
    sum = @steps<2>(sum, height, if n > 2 { @counts[0] } else { 0 }, @counts[max(n - 2, 0)])
  }

  if n > 2 { sum = @steps<3>(sum, height, 0, @counts[0]) }
  sum.resized<n>().mul_add(u, Point { re: whole<n>(-0.5), im: zero<n>() })
}

// Goes from a(end + 1) to a(first + 1).
inline fn Tail.steps<n>(
  self,
  start: Point<3>,
  height: Compact<3>,
  first: Size,
  end: Size,
) -> Point<3> {
  v = height.resized<n>()
  minus_square = v.mul(v).negated()
  var sum = start.resized<n>()
  for i in reverse first..end {
    factor = @factors[i / width].spread<n>(i % width)
    ratio = Point { re: factor.re.add(minus_square), im: factor.im.mul(v) }
    coefficient =
      coefficients[if i < coefficient_count { i } else { coefficient_count - 2 + i % 2 }]
    sum = sum.mul_add(ratio, Point { re: coefficient.spread<n>(), im: zero<n>() })
  }

  sum.resized<3>()
}
