// The angle that turns (s - 1) zeta(s) onto the real line, in floats.
//
// It's the phase of hardy.stet, which may be off by 1/2 radian from the true one. Any angle within
// pi / 2 leaves a real part with the sign of Z, and these floats are off by less than a thousandth.
import math
import ./compact { of_floats }
import ./elementary { rotation }
import ./lanes { Row, fused, minus, rounded, row_of, splat }

pub data Direction { re: Row, im: Row }

// A direction also serves for any height this near, since the angle turns by less than 20 in a
// unit.
pub const direction_reach = 0.01

// factor e^(i (phi(t) - ahead)) / (s - 1), for each height t.
pub inline fn direction_at(t: Row, ahead: Row, factor: F64) -> Direction {
  norms = fused(t, t, splat(0.25))
  logs = rough_logs(norms)
  turns = row_of(lane => {
    (t[lane] * (logs[lane] / 4.0 - phase_offset) - ahead[lane]) * (1.0 / math.tau) - 1.0 / 16.0
  })

  turned = rotation(of_floats<1>(minus(turns, rounded(turns, 1.0))))
  (cos, sin) = (turned.re.floats(), turned.im.floats())
  size = row_of(lane => factor / norms[lane])
  Direction {
    re: row_of(lane => (sin[lane] * t[lane] - 0.5 * cos[lane]) * size[lane]),
    im: row_of(lane => (-cos[lane] * t[lane] - 0.5 * sin[lane]) * size[lane]),
  }
}

const phase_offset = (math.tau.ln() + 1.0) / 2.0

// Logarithms of positive numbers, to within 10^-14.
inline fn rough_logs(xs: Row) -> Row {
  row_of(lane => {
    // Adding this carries into the exponent from the square root of 2 on.
    bits = xs[lane].bits() +% 0x0009_5f61_9980_c433
    exponent = F64.from_bits((bits >> 52) | 0x4330_0000_0000_0000) - 4_503_599_627_371_519.0
    near_one = F64.from_bits((bits & 0x000f_ffff_ffff_ffff) +% 0x3fe6_a09e_667f_3bcd)
    x = (near_one - 1.0) / (near_one + 1.0)
    var sum = 0.0
    for k in reverse 0..9 { sum = sum.mul_add(x * x, 2.0 / F64(2 * k + 1)) }
    sum.mul_add(x, exponent * 0.693_147_180_559_945_3)
  })
}
