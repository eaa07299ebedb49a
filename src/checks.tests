// Comparisons that several modules' tests share.
import big { Integer }
import ./ball { Ball }
import ./complex { Complex }

// The numbers that are within one last place of a decimal, such as "-3.14".
pub fn about(decimal: Str, bits: Size) -> Ball {
  (whole, some(places)) = decimal.cut('.') else panic("no point in {decimal}")
  digits = Integer.parse_decimal("{whole}{places}") else panic("not a number: {decimal}")
  last_place = Ball(digits.shl(bits), Integer.from_int(1).shl(bits), bits)
  last_place.over(Integer.from_int(10).pow(places.size))
}

// Whether `ball` holds all of `finer`, which has at least as many bits, and errs by less than
// 2^lost_bits units.
pub fn encloses(ball: Ball, finer: Ball, lost_bits: Int) -> Bool {
  extra = finer.bits - ball.bits
  distance = ball.middle.shl(extra).sub(finer.middle).abs().add(finer.radius)
  distance.compare(ball.radius.shl(extra)) <= 0 and ball.radius.magnitude.bit_length() <= lost_bits
}

pub fn encloses_both(z: Complex, finer: Complex, lost_bits: Int) -> Bool {
  encloses(z.re, finer.re, lost_bits) and encloses(z.im, finer.im, lost_bits)
}
