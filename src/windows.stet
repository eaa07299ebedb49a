// A run of windows, in which a real function with the sign of Hardy's Z is cheap to evaluate, at
// eight positions at once. It's the same Euler-Maclaurin sum as in hardy.stet, in the form
//
//   G(u) = scale (s - 1) k N^(i R u) zeta(s),  where k = 1 / (2 pi N),
//
// which needs no division. Turning G by any angle that's within a radian of the right one leaves
// its real part with the sign of Z, so the angle needs no fixed point.
import math
import ./bands { Bands, Centres }
import ./compact { Compact, Point, Sum, empty_sum, origin, units, zero }
import ./direction { Direction, direction_at }
import ./elementary { one_over_two_pi, quotient, rotation, whole }
import ./lanes { Row, fused, is_zero, negated, plus, row_of, splat, times, width }
import ./primes { Sieve }
import ./shape { Shape, density, max_groups }
import ./tail { Tail }

pub type Windows {
  pub readonly shape: Shape,
  pub readonly centres: Centres,
  tail: Tail,
  bands: Bands,
  // For each window in turn, how many of each band's groups need the first word, and how many the
  // first two.
  depths: List<[u8; 2]>,
  // The most groups that any band needs, with one, two and three words.
  group_counts: [Size; 3],
  // k times each window's centre, in that window's lane.
  centre_heights: Compact<3>,
  // ln N, roughly.
  log_of_terms: F64,
  // k R and k / 2, in every lane.
  radius: Compact<3>,
  half: Compact<3>,
  // Bounds on G's error with one, two and three words.
  errors: [F64; 3],
}

// The correction for these windows. A longer finite sum makes it shorter, and this balances the
// two.
pub fn tail_for(shape: Shape, centres: Centres) -> Tail {
  top = F64(centres.first + (centres.count - 1) * shape.spacing) + shape.radius()
  zeros = F64(shape.spacing) * density(Int(top)) + 4.0
  Tail(top, 1.02 + min((36.0 * zeros / top).sqrt(), 1.0))
}

// The sieve has to reach 16 past the tail's terms.
pub simd fn Windows.new(shape: Shape, sieve: Sieve, centres: Centres, take tail: Tail) -> Windows {
  claim result.shape.spacing == shape.spacing and result.centres == centres

  bands = Bands(shape, sieve, tail.terms, centres)
  groups = shape.groups.size
  var depths = List<[u8; 2]>(), group_counts: [Size; 3] = [1, 1, groups]
  for window in 0..centres.count {
    for polynomial in bands.polynomials {
      rows = polynomial[window * groups..][..groups]
      first = depth(rows, 0)
      both = [first, max(first, depth(rows, 1))]
      for i in 0..2 { group_counts[i] = max(group_counts[i], Int(both[i])) }
      depths.push(both)
    }
  }

  inverse = tail.inverse.spread<4>()
  heights = row_of(lane => F64(centres.first + min(lane, centres.count - 1) * shape.spacing))
  var errors = [0.0; 3]
  for i in 0..3 { errors[i] = error_with(i + 1, shape, tail, bands) }
  Windows {
    shape,
    centres,
    depths,
    group_counts,
    log_of_terms: F64(tail.terms).ln(),
    centre_heights: inverse.multiple(heights).resized<3>(),
    radius: quotient(inverse.multiple(splat(F64(shape.eighths))), splat(8.0)).resized<3>(),
    half: quotient(inverse, splat(2.0)).resized<3>(),
    errors,
    tail,
    bands,
  }
}

pub fn Windows.centre(self, window: Size) -> Size { @centres.first + window * @shape.spacing }

// How many rows it takes to include all those in which this word isn't zero.
inline fn depth(rows: [Point<3>], word: Int) -> u8 {
  var count = rows.size
  while count > 0 {
    row = rows[count - 1]
    if not (is_zero(row.re.words[word]) and is_zero(row.im.words[word])) { break }
    count -= 1
  }

  u8(count)
}

// The position is off by at most an ulp.
fn error_with(words: Int, shape: Shape, tail: Tail, bands: Bands) -> F64 {
  // Each coefficient is cut short or left out, and its product is rounded. The rotation from one
  // band to the next is off by less than 110 ulps, and multiplies a sum that's at most 8.
  powers = F64(shape.groups.size * width)
  from_bands = F64(bands.polynomials.size + 1) * (4.0 * powers + 6.0 + 8.0 * 110.0)

  // u^k is off by 4k, and its coefficients come to at most r^k / k! times all the terms.
  root = F64(tail.terms).sqrt()
  from_powers = bands.scale * 2.0 * root * 4.0 * shape.rate * shape.rate.exp()

  // N^-s is off by less than 300 ulps and the correction is at most 9. (s - 1) k is off by 7.
  from_tail = bands.scale / root * tail.error + 9.0 * 300.0 + 17.0 * 7.0 + 24.0
  (from_bands + from_powers + from_tail) * units[words - 1] + bands.error * units[2]
}

// The true values are within `errors` of `values`.
pub data Estimate { values: Row, errors: Row }

// For each lane, what G is multiplied by to get the function of hardy.stet.
pub simd fn Windows.direction(self, window: Size, positions: Row) -> Direction {
  offsets = times(positions, splat(@shape.radius()))
  heights = plus(offsets, splat(F64(@centre(window))))
  ahead = times(offsets, splat(@log_of_terms))
  direction_at(heights, ahead, math.tau * F64(@tail.terms) / @bands.scale)
}

// The real part of G times the direction. Each position is from -1 to 1.
pub simd fn Windows.estimate<n>(
  self,
  window: Size,
  u: Compact<n>,
  direction: Direction,
) -> Estimate {
  g = @value(window, u)
  (re, im) = (g.re.floats(), g.im.floats())
  error = @errors[n - 1]
  values = fused(re, direction.re, negated(times(im, direction.im)))

  // The second part is for the rounding of these floats.
  errors = row_of(lane => {
    size = direction.re[lane].abs() + direction.im[lane].abs()
    size * (re[lane].abs() + im[lane].abs()).mul_add(1.0e-15, error)
  })

  Estimate { values, errors }
}

// A bound on the second derivative of those values, for a fixed direction and by the position.
//
// For X >= |s|, zeta(s) is the sum of X terms, X^(1 - s) / (s - 1) and an integral that's at most
// X^(1 - Re s) / Re s. So within 1/4 of the line, |(s - 1) zeta(s) N^(s - 1/2)| is at most
// (16 |s - 1| / 3 + 1) 4.3 sqrt N, as X is below 7N. Cauchy's estimate multiplies that by 32.
pub fn Windows.curvature(self) -> F64 { 1400.0 * F64(@tail.terms).sqrt() * @shape.radius().powi(2) }

inline fn Windows.value<n>(self, window: Size, u: Compact<n>) -> Point<n> {
  groups = @shape.groups.size
  var powers = [zero<n>(); max_groups * width]
  powers[0] = whole<n>(1.0)
  powers[1] = u
  for k in 2..width { powers[k] = powers[k / 2].mul(powers[k - k / 2]) }
  eighth = powers[4].mul(powers[4])
  for g in 1..@group_counts[n - 1] {
    for k in 0..width {
      powers[g * width + k] = powers[(g - 1) * width + k].mul(eighth)
    }
  }

  half_turn = rotation(u.mul(@shape.turns.spread<n>()))
  turn = half_turn.mul(half_turn)
  count = @bands.polynomials.size
  depths = @depths[window * count..][..count]
  var sum = origin<n>()
  for j in reverse 0..count {
    rows = @bands.polynomials[j][window * groups..][..groups]
    sum = sum.mul_add(turn, polynomial_at(rows, depths[j], powers))
  }

  height = u.mul_add(@radius.resized<n>(), @centre_heights.lane(window).spread<n>())
  half = @half.resized<n>()
  last_term = @bands.last_terms.spread<n>(window)
  correction = @tail.value(Point { re: half, im: height })
  inner = sum.mul_add(half_turn, correction.mul(last_term))
  inner.mul_add(
    Point { re: half.negated(), im: height },
    last_term.times(one_over_two_pi.spread<n>()),
  )
}

// The sums of a polynomial's even powers and of its odd ones.
type Halves<n> { re: [Sum<n>; 2], im: [Sum<n>; 2] }

inline fn polynomial_at<n>(rows: [Point<3>], depths: [u8; 2], powers: [Compact<n>]) -> Point<n> {
  var halves = Halves { re: [empty_sum<n>(); 2], im: [empty_sum<n>(); 2] }
  (first, second) = (Int(depths[0]), Int(depths[1]))
  for g in 0..first { halves.add_group(g, rows[g], powers, 0) }
  if n > 1 {
    for g in first..second { halves.add_group(g, rows[g], powers, 1) }
  }

  if n > 2 {
    for g in second..rows.size { halves.add_group(g, rows[g], powers, 2) }
  }

  // The odd powers have a factor of i.
  halves.re[0].subtract(halves.im[1].total())
  halves.im[0].add(halves.re[1].total())
  Point { re: halves.re[0].total(), im: halves.im[0].total() }
}

inline fn Halves.add_group<n>(
  edit self,
  group: Size,
  row: Point<3>,
  powers: [Compact<n>],
  zeros: Int,
) {
  own = powers[group * width..][..width]
  for k in 0..width {
    coefficient = row.spread<n>(k)
    @re[k % 2].add_product(coefficient.re, own[k], zeros)
    @im[k % 2].add_product(coefficient.im, own[k], zeros)
  }

  // Each sum has had eight products since its last carry.
  if n > 1 and group % 2 == 1 {
    for k in 0..2 {
      @re[k].carry()
      @im[k].carry()
    }
  }
}
