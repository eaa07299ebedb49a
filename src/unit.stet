// Numbers with error bounds, for the inner loops. Each stands for a true value whose size is at
// most 1, and callers have to keep it so. A product then only adds up its factors' errors, which
// takes a few instructions where a ball takes two more long multiplications.
import big { Integer }
import ./ball { Ball }
import ./complex { Complex }
import ./fixed { Fixed }

// The true value is within `error` ulps of `value`.
pub data Real<T> { value: T, error: Size }

// The true value is within a circle of `error` ulps around `re + i im`.
pub data Disc<T> { re: T, im: T, error: Size }

pub fn real_of<T: Fixed>(ball: Ball, bits: Size) -> Real<T> {
  short = ball.shortened(bits)
  error = short.radius.to_int() else panic("the ball has lost more than a word")
  Real { value: T.of(short.middle, bits), error }
}

pub fn disc_of<T: Fixed>(z: Complex, bits: Size) -> Disc<T> {
  disc(real_of<T>(z.re, bits), real_of<T>(z.im, bits))
}

pub fn one<T: Fixed>(bits: Size) -> Disc<T> {
  re = T.of(Integer.from_int(1).shl(bits), bits)
  Disc { re, im: T.of(Integer.from_int(0), bits), error: 0 }
}

pub inline fn disc<T: Fixed>(take re: Real<T>, take im: Real<T>) -> Disc<T> {
  error = re.error + im.error
  Disc { re: take re.value, im: take im.value, error }
}

// If x and y are off by d and e, their product is off by xe + yd + de. An ulp is at most 2^-60.
inline fn product_error(d: Size, e: Size) -> Int { d + e + ((d >> 30) + 1) * ((e >> 30) + 1) }

pub inline fn Real.mul<T: Fixed>(self, other: Real<T>) -> Real<T> {
  Real { value: @value.mul(other.value), error: product_error(@error, other.error) + T.slack }
}

pub inline fn Real.sub<T: Fixed>(self, other: Real<T>) -> Real<T> {
  Real { value: @value.sub(other.value), error: @error + other.error }
}

pub inline fn Disc.mul<T: Fixed>(self, other: Disc<T>) -> Disc<T> {
  (re, im) = T.complex_mul(@re, @im, other.re, other.im)
  Disc { re, im, error: product_error(@error, other.error) + 2 * T.slack }
}

pub inline fn Disc.times<T: Fixed>(self, factor: Real<T>) -> Disc<T> {
  error = product_error(@error, factor.error) + 2 * T.slack
  Disc { re: @re.mul(factor.value), im: @im.mul(factor.value), error }
}

pub fn Disc.complex<T: Fixed>(self, bits: Size) -> Complex {
  Complex { re: ball_of(0, @re, @error, bits), im: ball_of(0, @im, @error, bits) }
}

// A factor would multiply a number's error, so this one keeps spare bits below its last ulp. With
// these limits, what it lacks comes to less than an ulp in any multiple.
const spare_bits = 32
const max_spare_error = 8

pub type Factor = Int where 0 <= it < 1 << 29

// A number below 4 in size, whose `value` and whose multiples are off by at most `step_error` ulps.
pub type Step<T> { pub readonly value: T, spare: u32 }

pub const step_error = 2

pub fn step_of<T: Fixed>(ball: Ball, bits: Size) -> Step<T> {
  long = ball.shortened(bits + spare_bits)
  if long.radius.compare(Integer.from_int(max_spare_error)) > 0 { panic("the step is too rough") }

  high = long.middle.shr(spare_bits)
  spare = long.middle.sub(high.shl(spare_bits)).to_int() else panic("it has 32 bits")
  Step { value: T.of(high, bits), spare: u32(spare) }
}

// A multiple, less its whole part.
pub inline fn Step.multiple<T: Fixed>(self, factor: Factor) -> T {
  (_, fraction) = @value.scale(factor, (factor * @spare) >> spare_bits)
  fraction
}

// A sum of discs, which may be of any size, since it keeps its whole parts separately.
pub type Total<T> { whole_re: Int = 0, whole_im: Int = 0, fraction: Disc<T>, bits: Size }

pub fn empty_total<T: Fixed>(bits: Size) -> Total<T> {
  zero = T.of(Integer.from_int(0), bits)
  Total { fraction: Disc { re: zero, im: zero, error: 0 }, bits }
}

pub inline fn Total.add<T: Fixed>(edit self, term: Disc<T>) {
  (whole_re, re) = @fraction.re.add(term.re).scale(1, 0)
  (whole_im, im) = @fraction.im.add(term.im).scale(1, 0)
  @whole_re += whole_re
  @whole_im += whole_im
  @fraction = Disc { re, im, error: @fraction.error + term.error }
}

pub fn Total.complex<T: Fixed>(self) -> Complex {
  Complex {
    re: ball_of(@whole_re, @fraction.re, @fraction.error, @bits),
    im: ball_of(@whole_im, @fraction.im, @fraction.error, @bits),
  }
}

fn ball_of<T: Fixed>(whole: Int, fraction: T, error: Size, bits: Size) -> Ball {
  Ball(Integer.from_int(whole).shl(bits).add(fraction.units()), Integer.from_int(error), bits)
}
