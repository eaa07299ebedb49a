// Comparisons that several modules' tests share.
import big { Integer }
import ./ball { Ball }
import ./compact { Compact, Point }
import ./complex { Complex }
import ./lanes { base, word_bits }
import ./turning { LongPoint }

// The numbers that are within one last place of a decimal, such as "-3.14".
pub fn about(decimal: Str, bits: Size) -> Ball {
  (whole, some(places)) = decimal.cut('.') else panic("no point in {decimal}")
  digits = Integer.parse_decimal("{whole}{places}") else panic("not a number: {decimal}")
  last_place = Ball(digits.shl(bits), Integer.from_int(1).shl(bits), bits)
  last_place.over(Integer.from_int(10).pow(places.size))
}

// Whether `ball` holds all of `finer`, which has at least as many bits, and errs by less than
// 2^lost_bits units.
pub fn encloses(ball: Ball, finer: Ball, lost_bits: Int) -> Bool {
  extra = finer.bits - ball.bits
  distance = ball.middle.shl(extra).sub(finer.middle).abs().add(finer.radius)
  distance.compare(ball.radius.shl(extra)) <= 0 and ball.radius.magnitude.bit_length() <= lost_bits
}

pub fn encloses_both(z: Complex, finer: Complex, lost_bits: Int) -> Bool {
  encloses(z.re, finer.re, lost_bits) and encloses(z.im, finer.im, lost_bits)
}

// A float, exactly, if there are enough bits for it.
pub fn ball_of_float(x: F64, bits: Size) -> Ball {
  if x.ldexp(bits) != x.ldexp(bits).trunc() { panic("{x} needs more than {bits} bits") }
  Ball(Integer.from_float(x.ldexp(bits)) else panic("it's finite"), Integer.from_int(0), bits)
}

// One lane of a compact number, with an error bound in ulps.
pub fn ball_of<n>(x: Compact<n>, lane: Int, error: Int = 0) -> Ball {
  var count = Integer.from_int(0)
  for i in 0..n {
    word = x.words[i][lane] / compact.units[i]
    if word != word.round() or (i > 0 and word.abs() > base / 2.0) { panic("{word} isn't a word") }
    count = count.shl(word_bits).add_int(Int(word))
  }

  Ball(count, Integer.from_int(error), n * word_bits)
}

pub fn complex_of<n>(z: Point<n>, lane: Int, error: Int) -> Complex {
  Complex { re: ball_of(z.re, lane, error), im: ball_of(z.im, lane, error) }
}

pub fn complex_of_long(z: LongPoint, lane: Int = 0) -> Complex {
  Complex { re: z.re.ball(lane), im: z.im.ball(lane) }
}

// The same numbers, with more bits after the point.
pub fn lengthened(ball: Ball, bits: Size) -> Ball {
  Ball(ball.middle.shl(bits - ball.bits), ball.radius.shl(bits - ball.bits), bits)
}
