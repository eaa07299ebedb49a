// The finite sum in a run of windows, as one polynomial for each band of each window. shape.stet
// says what those are.
import parallel
import ./compact { Compact, Point, empty_sum, origin, zero }
import ./elementary { whole }
import ./lanes { row_of, splat, width }
import ./primes { Sieve }
import ./shape { Shape, truncation }
import ./terms { Factors, lane_with, power_error, powers_of_two, row_with, step_error }

// The heights at the windows' centres are `first`, and then each of the shape's spacings above it.
pub data Centres { first: Size, count: Size } where 1 <= count <= width

pub data Bands {
  // A row has the coefficients of eight powers of u, without the i of the odd powers. A band has a
  // row for each of the first window's groups, then the second's, and so on.
  polynomials: List<List<Point<3>>>,
  // N^-s at each window's centre, in that window's lane.
  last_terms: Point<3>,
  // Everything here has been multiplied by this power of two. So the sizes of all the terms add up
  // to at most 8, and so do those of any one polynomial's coefficients.
  scale: F64,
  // The errors of a window's coefficients, and the omitted ones, come to at most this many ulps.
  error: F64,
}

// Adds up the terms from 1 to `count`, which is odd. The sieve has to reach 16 further.
pub fn Bands.new(shape: Shape, sieve: Sieve, count: Size, centres: Centres) -> Bands {
  spacing: Size? = if centres.count > 1 { shape.spacing } else { none }
  factors = Factors(sieve, count, centres.first, spacing)
  last = factors.rows(sieve, row_with(count), row_with(count) + 1)
  edges = shape.edges(count)

  // The terms from a to b come to at most 2 sqrt b - 2 sqrt a in size.
  total_size = 2.0 * F64(count).sqrt()
  band_size = total_size - 2.0 * F64(edges[1]).sqrt() + 1.0
  growth = shape.rate.exp()
  scale = min((3.0 - max(total_size, band_size * growth).log2() - 0.001).floor().exp2(), 1.0)

  source = Source {
    shape,
    sieve,
    factors,
    windows: centres.count,
    last_log: last.logs[0].lane(lane_with(count)).spread<4>(),
    weights: shape.groups.map(group => group.weights.mul(whole<3>(scale))),
  }

  var polynomials =
    parallel.filled_by(edges.size - 1, j => source.odd_part(j, edges[j + 1], edges[j]))
  add_even_parts(edit polynomials, shape, centres)

  var last_terms = origin<3>(), power = last.powers[0]
  for window in 0..centres.count {
    if window > 0 { power = power.mul(last.steps[0]) }
    last_terms.copy_lane(window, power.times(whole<3>(scale)), lane_with(count))
  }

  // A term has its own error. In each coefficient, its product rounds by 3 ulps, and the power of y
  // is off by 4 for each factor. The weights come to e^r, and to 4 more for the groups with fewer
  // words. An odd term's error comes back in its doubles, which makes it 3.42 times as large.
  powers = F64(shape.groups.size * width)
  term_error = power_error + step_error * F64(centres.count - 1) + 3.0 * (growth + 4.0)
  from_sizes = total_size * (4.0 * powers * (growth + 4.0) + truncation)
  from_terms = scale * (1.71 * F64(count + 1) * term_error + from_sizes)

  // A chunk's product with the weights rounds too, and so does a band's with 2^-s.
  chunks = F64(count / (2 * width * rows_per_chunk) + 2 * edges.size)
  from_bands = F64(edges.size) * (6.0 * powers + 8.0 * power_error)
  error = from_terms + 3.42 * (3.0 * powers * chunks + from_bands) + 4.0 * powers * total_size
  Bands { polynomials, last_terms, scale, error }
}

type Source {
  shape: read Shape,
  sieve: read Sieve,
  factors: read Factors,
  windows: Size,
  // log2 N, in every lane.
  last_log: Compact<4>,
  // The shape's, times the scale.
  weights: List<Compact<3>>,
}

// A band spans at most an octave, so the odd terms of a chunk come to less than 8 in size.
const rows_per_chunk = 16
const chunks_per_job = 16

// What the odd terms above `low`, up to `high`, add to a band.
fn Source.odd_part(self, band: Size, low: Size, high: Size) -> List<Point<3>> {
  (first, last) = ((low + 1) | 1, (high - 1) | 1)
  var sums = List.filled(@windows * @weights.size, origin<3>())
  if first > last { return sums }

  chunks = (row_with(last) + 1 - row_with(first)).ceil_div(rows_per_chunk)
  if chunks <= chunks_per_job {
    for chunk in 0..chunks { @add_chunk(edit sums, band, first, last, chunk) }
    return sums
  }

  parallel.fold(
    chunks,
    min(chunks.ceil_div(chunks_per_job), 32),
    sums,
    (edit part, chunk) => @add_chunk(edit part, band, first, last, chunk),
    (edit total, take part) => {
      for i, row in part { total[i] = total[i].add(row) }
    },
  )
}

simd fn Source.add_chunk(
  self,
  edit sums: [Point<3>],
  band: Size,
  first: Size,
  last: Size,
  chunk: Size,
) {
  first_row = row_with(first) + chunk * rows_per_chunk
  rows = min(row_with(last) + 1 - first_row, rows_per_chunk)
  var terms = @factors.rows(@sieve, first_row, first_row + rows)

  // The band's terms are these lanes, counting on from one row to the next. They're taken in pairs.
  start = max(first / 2 - width * first_row, 0)
  end = min(last / 2 + 1 - width * first_row, width * rows)
  (pair_start, pair_end) = (start / 2 * 2, end.round_up(2))

  // For each term, a row with a group's powers of y, and y^8 to take it to the next group.
  var powers = List.filled(width * rows, zero<3>()), eighth_powers = List<Compact<3>>()
  eighth_powers.reserve(rows)
  for row, log in terms.logs {
    var sum = empty_sum<4>()
    factor = splat(F64(2 * @shape.bands_per_octave))
    sum.add_multiple(@last_log.sub(log), factor, splat(F64(2 * band + 1)))
    eighth_powers.push(first_powers(sum.total().resized<3>(), edit powers[width * row..][..width]))
  }

  if pair_start < start { powers[pair_start] = zero<3>() }
  if pair_end > end { powers[end] = zero<3>() }

  // Each window's terms, one after another.
  terms.powers.reserve(rows * (@windows - 1))
  for i in 0..rows * (@windows - 1) {
    terms.powers.push(terms.powers[i].mul(terms.steps[i % rows]))
  }

  for g, group in @shape.groups {
    if g > 0 {
      match group.words {
        3 => raise<3>(edit powers, eighth_powers, start, end)
        2 => raise<2>(edit powers, eighth_powers, start, end)
        else => raise<1>(edit powers, eighth_powers, start, end)
      }
    }

    for window in 0..@windows {
      own = terms.powers[window * rows..][..rows]
      moments = match group.words {
        3 => moments_of<3>(own, powers, pair_start, pair_end)
        2 => moments_of<2>(own, powers, pair_start, pair_end)
        else => moments_of<1>(own, powers, pair_start, pair_end)
      }

      edit total = sums[window * @weights.size + g]
      total.re = moments.re.mul_add(@weights[g], total.re)
      total.im = moments.im.mul_add(@weights[g], total.im)
    }
  }
}

// Gives each lane of y a row of its own, with the powers from 0 to 7, and returns the eighth.
inline fn first_powers(y: Compact<3>, edit rows: [Compact<3>]) -> Compact<3> {
  require rows.size == width

  var powers = [whole<3>(1.0); width]
  powers[1] = y
  for k in 2..width { powers[k] = powers[k / 2].mul(powers[k - k / 2]) }
  for lane in 0..width {
    for k in 0..width { rows[lane].set_lane(k, powers[k].lane(lane)) }
  }

  powers[4].mul(powers[4])
}

inline fn raise<n>(edit powers: [Compact<3>], factors: [Compact<3>], start: Size, end: Size) {
  for i in start..end {
    raised = powers[i].resized<n>().mul(factors[i / width].lane(i % width).spread<n>())
    for word in 0..n { powers[i].words[word] = raised.words[word] }
  }
}

// The sum of each term times its powers. Two sums of each part keep the processor from waiting.
inline fn moments_of<n>(
  terms: [Point<3>],
  powers: [Compact<3>],
  start: Size,
  end: Size,
) -> Point<3> {
  var re = [empty_sum<n>(); 2], im = [empty_sum<n>(); 2]
  for block in start..end by 20 {
    for i in block..min(block + 20, end) by 2 {
      row = terms[i / width]
      for k in 0..2 {
        term = row.spread<n>((i & 6) + k)
        power = powers[i + k].resized<n>()
        re[k].add_product(term.re, power)
        im[k].add_product(term.im, power)
      }
    }

    for k in 0..2 {
      re[k].carry()
      im[k].carry()
    }
  }

  re[0].merge(re[1])
  im[0].merge(im[1])
  Point { re: re[0].total(), im: im[0].total() }.resized<3>()
}

// A band's even terms are 2^-s times all the terms an octave below, and have the same y.
simd fn add_even_parts(edit polynomials: [List<Point<3>>], shape: Shape, centres: Centres) {
  twos = powers_of_two(row_of(lane => F64(centres.first + lane * shape.spacing)))
  groups = shape.groups.size
  for j in reverse shape.bands_per_octave..polynomials.size {
    polynomials.edit_two(j - shape.bands_per_octave, j, (edit upper, edit lower) => {
      for window in 0..centres.count {
        two = twos.spread<3>(window)
        for i in window * groups..(window + 1) * groups {
          upper[i] = lower[i].mul_add(two, upper[i])
        }
      }
    })
  }
}
