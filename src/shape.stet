// How a range is cut into windows of heights, and the finite sum into bands of frequencies.
//
// A height in a window is t = centre + R u, for a position u from -1 to 1. There are q bands for
// each doubling of n. Counting down from N, band j has the terms whose
//
//   y = 2q log2(N / n) - (2j + 1)
//
// is from -1 to 1. With r = R ln 2 / 2q, such a term's N^(i R u) n^-s is its value at the centre
// times e^(i r u (2j + 1)) e^(i r u y). The first factor is the same for the whole band, and the
// second has a short Taylor series. So a band's terms are added up just once for each power of y,
// and then the band is a polynomial in u, however many terms it has.
import math
import ./ball { Ball }
import ./compact { Compact, Scalar, scalar_of, zero }
import ./elementary { constant_bits, ln_2_ball, two_pi_ball }
import ./lanes { base, width }

// The Taylor series has eight terms in each group.
pub const max_groups = 7

// For each count of groups, the largest r at which the first omitted term is below 2^-130.
const largest_rates = [0.0, 0.0, 0.0, 0.22, 0.76, 1.64, 2.85, 4.3]

// So all the omitted terms come to less than this many ulps of three words.
pub const truncation = 512.0

// The Taylor coefficients of e^(i r x) for eight powers of x, without the i of the odd powers. They
// are small enough that what they multiply only needs this many words.
pub data Group { weights: Compact<3>, words: Int }

pub type Shape {
  // The distance from one centre to the next, which is even.
  pub readonly spacing: Size,
  // 8R.
  pub readonly eighths: Size,
  // q.
  pub readonly bands_per_octave: Size,
  // r, and r / 2 pi.
  pub readonly rate: F64,
  pub readonly turns: Scalar<3>,
  pub readonly groups: List<Group>,
}

pub fn Shape.radius(self) -> F64 { F64(@eighths) / 8.0 }

// Zeros for each unit of height.
pub fn density(height: Size) -> F64 { (F64(max(height, 50)) / math.tau).ln() / math.tau }

// The cheapest shape for `length` units of height around `height`, with windows that reach
// `overlap` into their neighbors. Wide windows make each term serve more zeros, but need more
// bands. They serve all the zeros there, unless a count is given.
pub fn Shape.cheapest(height: Size, length: Size, overlap: F64, zero_count: F64? = none) -> Shape {
  require length > 0, 0.0 <= overlap <= 2.0

  terms = F64(height) / 5.0 + 24.0
  zeros = (zero_count else (F64(length) * density(height))) + 4.0
  octaves = terms.log2()
  extra = Int((overlap * 8.0).ceil())
  var best = (0, 0), least_cost = F64.infinity()
  for groups in 3..=max_groups {
    var bands = 1
    while bands < 512 {
      eighths = Int(16.0 * F64(bands) * largest_rates[groups] / F64(2).ln())
      spacing = min((eighths - extra) / 8 * 2, length.round_up(2))
      if spacing >= 2 {
        // These are about how many cycles a term takes in a window and in a run, and a band for
        // each zero.
        windows = length.ceil_div(spacing)
        cycles = windows * (12 * groups + 10) + windows.ceil_div(width) * 10 * groups
        term_cost = terms / 2.0 * F64(cycles)
        cost = term_cost + zeros * F64(bands) * octaves * F64(48 * groups + 30)
        if cost < least_cost { (best, least_cost) = ((spacing, bands), cost) }
      }

      bands += 1 + bands / 8
    }
  }

  Shape(best.0, 4 * best.0 + extra, best.1)
}

pub fn Shape.new(spacing: Size, eighths: Size, bands_per_octave: Size) -> Shape {
  exact = ln_2_ball.times_int(eighths).over_int(16 * bands_per_octave)
  rate = F64(eighths) * F64(2).ln() / F64(16 * bands_per_octave)
  count = largest_rates.find_where(largest => rate <= largest) else panic("the window is too wide")

  var groups = List<Group>(), weight = Ball.whole(1, constant_bits), size = 1.0
  for first in 0..count * width by width {
    // The weights are falling by the time that they get this small.
    words = if size * base * base <= 1.0 { 1 } else if size * base <= 1.0 { 2 } else { 3 }
    var weights = zero<3>()
    for k in first..first + width {
      weights.set_lane(k - first, scalar_of<3>(weight.times_int(if k % 4 < 2 { 1 } else { -1 })))
      weight = weight.mul(exact).over_int(k + 1)
      size *= rate / F64(k + 1)
    }

    groups.push(Group { weights, words })
  }

  turns = scalar_of<3>(exact.div(two_pi_ball))
  Shape { spacing, eighths, bands_per_octave, rate, turns, groups }
}

// Band j has the terms above item j + 1, up to item j. The last item is 0. Each edge is half of the
// one an octave above, rounded down, so a band's even terms are just twice that lower band's terms.
pub fn Shape.edges(self, terms: Size) -> List<Size> {
  var edges: List<Size> = [terms]
  while edges[edges.size - 1] > 0 {
    j = edges.size
    edges.push(
      if j < @bands_per_octave {
        Int(F64(terms) * (-F64(j) / F64(@bands_per_octave)).exp2())
      } else {
        edges[j - @bands_per_octave] / 2
      }
    )
  }

  edges
}
