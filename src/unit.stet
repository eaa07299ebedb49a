// Numbers with error bounds, for the inner loops. Each stands for a true value whose size is at
// most 1, and callers have to keep it so. A product then only adds up its factors' errors, which
// takes a few instructions where a ball takes two more long multiplications.
import big { Integer, power }
import ./ball { Ball, Fraction, is_near }
import ./complex { Complex, Ratio }
import ./fixed { Fixed }

part unit_lemmas

// The true value is within `error` ulps of `value`.
pub data Real<T> { value: T, error: Size }

// The true value is within a circle of `error` ulps around `re + i im`.
pub data Disc<T> { re: T, im: T, error: Size }

pub spec fn Real.holds<T: Fixed>(self, x: Fraction) -> Bool {
  x.bottom > 0
    and @value.is_carried()
    and is_near(x.top * @value.one(), @value.ulps() * x.bottom, @error * x.bottom)
}

pub spec fn Disc.holds<T: Fixed>(self, z: Ratio) -> Bool {
  @re.is_carried()
    and @im.is_carried()
    and @re.one() == @im.one()
    and is_in_circle(z, @re.ulps(), @im.ulps(), @error, @re.one())
}

// Whether z is within `radius` of `re + i im`, which are all in units of 1 / one.
pub spec fn is_in_circle(z: Ratio, re: Int, im: Int, radius: Int, one: Int) -> Bool {
  z.bottom > 0
    and is_within(z.re * one - re * z.bottom, z.im * one - im * z.bottom, radius * z.bottom)
}

pub spec fn is_within(x: Int, y: Int, radius: Int) -> Bool {
  radius >= 0 and x * x + y * y <= radius * radius
}

// What the factors of a product have to be: at most 1 in size, with the same ulp of at most 2^-60.
pub spec fn are_factors(x: Ratio, y: Ratio, one: Int, other_one: Int) -> Bool {
  is_within(x.re, x.im, x.bottom)
    and is_within(y.re, y.im, y.bottom)
    and one == other_one
    and one >= 1 << 60
}

pub spec fn on_axis(x: Fraction) -> Ratio { Ratio { re: x.top, im: 0, bottom: x.bottom } }

pub fn real_of<T: Fixed>(ball: Ball, bits: Size) -> Real<T> {
  short = ball.shortened(bits)
  error = short.radius.to_int() else panic("the ball has lost more than a word")
  Real { value: T.of(short.middle, bits), error }
}

pub fn disc_of<T: Fixed>(z: Complex, bits: Size) -> Disc<T> {
  disc(real_of<T>(z.re, bits), real_of<T>(z.im, bits))
}

pub fn one<T: Fixed>(bits: Size) -> Disc<T> {
  re = T.of(Integer.from_int(1).shl(bits), bits)
  Disc { re, im: T.of(Integer.from_int(0), bits), error: 0 }
}

pub inline fn disc<T: Fixed>(take re: Real<T>, take im: Real<T>) -> Disc<T> {
  claim every z: Ratio {
    if re.holds(z.real()) and im.holds(z.imaginary()) and re.value.one() == im.value.one() {
      result.holds(z)
    }
  } by {
    across = z.re * re.value.one() - re.value.ulps() * z.bottom
    up = z.im * re.value.one() - im.value.ulps() * z.bottom
    on_a_line(across, re.error * z.bottom)
    on_a_line(up, im.error * z.bottom)
  }

  error = re.error + im.error
  Disc { re: take re.value, im: take im.value, error }
}

// If x and y are off by d and e, their product is off by xe + yd + de. An ulp is at most 2^-60.
inline fn product_error(d: Size, e: Size) -> Int {
  claim d * e <= (result - d - e) << 60

  d + e + ((d >> 30) + 1) * ((e >> 30) + 1)
}

pub inline fn Real.mul<T: Fixed>(self, other: Real<T>) -> Real<T> {
  claim every x: Fraction, y: Fraction {
    if @holds(x)
        and other.holds(y)
        and are_factors(on_axis(x), on_axis(y), @value.one(), other.value.one()) {
      result.holds(Fraction { top: x.top * y.top, bottom: x.bottom * y.bottom })
    }
  } by {
    real_product_is_held(
      x,
      y,
      @value.ulps(),
      other.value.ulps(),
      result.value.ulps(),
      @error,
      other.error,
      result.error - T.slack,
      T.slack,
      @value.one(),
    )
  }

  Real { value: @value.mul(other.value), error: product_error(@error, other.error) + T.slack }
}

pub inline fn Real.sub<T: Fixed>(self, other: Real<T>) -> Real<T> {
  claim every x: Fraction, y: Fraction {
    if @holds(x) and other.holds(y) and @value.one() == other.value.one() {
      result.holds(Fraction {
        top: x.top * y.bottom - y.top * x.bottom,
        bottom: x.bottom * y.bottom,
      })
    }
  }

  Real { value: @value.sub(other.value), error: @error + other.error }
}

pub inline fn Disc.mul<T: Fixed>(self, other: Disc<T>) -> Disc<T> {
  claim every x: Ratio, y: Ratio {
    if @holds(x) and other.holds(y) and are_factors(x, y, @re.one(), other.re.one()) {
      result.holds(x.times(y))
    }
  } by {
    product_is_held(x, y, stored(self), stored(other), stored(result), T.slack, @re.one())
  }

  (re, im) = T.complex_mul(@re, @im, other.re, other.im)
  Disc { re, im, error: product_error(@error, other.error) + 2 * T.slack }
}

pub inline fn Disc.times<T: Fixed>(self, factor: Real<T>) -> Disc<T> {
  claim every x: Ratio, y: Fraction {
    if @holds(x) and factor.holds(y) and are_factors(x, on_axis(y), @re.one(), factor.value.one()) {
      result.holds(x.times(on_axis(y)))
    }
  } by {
    own = Stored { re: factor.value.ulps(), im: 0, error: factor.error }
    on_a_line(y.top * @re.one() - own.re * y.bottom, own.error * y.bottom)
    product_is_held(x, on_axis(y), stored(self), own, stored(result), T.slack, @re.one())
  }

  error = product_error(@error, factor.error) + 2 * T.slack
  Disc { re: @re.mul(factor.value), im: @im.mul(factor.value), error }
}

pub fn Disc.complex<T: Fixed>(self, bits: Size) -> Complex {
  claim every z: Ratio {
    if @holds(z) and @re.one() == power(2, bits) { result.holds(z) }
  } by {
    one = @re.one()
    part_is_smaller(
      z.re * one - @re.ulps() * z.bottom,
      z.im * one - @im.ulps() * z.bottom,
      @error * z.bottom,
    )
  }

  Complex { re: ball_of(0, @re, @error, bits), im: ball_of(0, @im, @error, bits) }
}

// A factor would multiply a number's error, so this one keeps spare bits below its last ulp. With
// these limits, what it lacks comes to less than an ulp in any multiple.
const spare_bits = 32
const max_spare_error = 8

pub type Factor = Int where 0 <= it < 1 << 29

// A number below 4 in size. Its `value` and its multiples are off by at most `increment_error`
// ulps.
pub type Increment<T> { pub readonly value: T, spare: u32 }

pub const increment_error = 2

pub fn increment_of<T: Fixed>(ball: Ball, bits: Size) -> Increment<T> {
  long = ball.shortened(bits + spare_bits)
  if long.radius.compare(Integer.from_int(max_spare_error)) > 0 {
    panic("the increment is too rough")
  }

  high = long.middle.shr(spare_bits)
  spare = long.middle.sub(high.shl(spare_bits)).to_int() else panic("it has 32 bits")
  Increment { value: T.of(high, bits), spare: u32(spare) }
}

// A multiple, less its whole part.
pub inline fn Increment.multiple<T: Fixed>(self, factor: Factor) -> T {
  (_, fraction) = @value.scale(factor, (factor * @spare) >> spare_bits)
  fraction
}

// A sum of discs, which may be of any size, since it keeps its whole parts separately.
pub type Total<T> { whole_re: Int = 0, whole_im: Int = 0, fraction: Disc<T>, bits: Size }

pub spec fn Total.holds<T: Fixed>(self, z: Ratio) -> Bool {
  one = power(2, @bits)
  (re, im) = (@whole_re * one + @fraction.re.ulps(), @whole_im * one + @fraction.im.ulps())
  @fraction.re.one() == one
    and @fraction.im.one() == one
    and is_in_circle(z, re, im, @fraction.error, one)
}

pub fn empty_total<T: Fixed>(bits: Size) -> Total<T> {
  zero = T.of(Integer.from_int(0), bits)
  Total { fraction: Disc { re: zero, im: zero, error: 0 }, bits }
}

pub inline fn Total.add<T: Fixed>(edit self, term: Disc<T>) {
  claim every x: Ratio, y: Ratio {
    if (old self).holds(x) and term.holds(y) and term.re.one() == power(2, @bits) {
      @holds(x.plus(y))
    }
  } by {
    one = power(2, @bits)
    before = Stored {
      re: old @whole_re * one + (old @fraction).re.ulps(),
      im: old @whole_im * one + (old @fraction).im.ulps(),
      error: old @fraction.error,
    }

    sum_is_held(x, y, before, stored(term), one)
  }

  (whole_re, re) = @fraction.re.add(term.re).scale(1, 0)
  (whole_im, im) = @fraction.im.add(term.im).scale(1, 0)
  @whole_re += whole_re
  @whole_im += whole_im
  @fraction = Disc { re, im, error: @fraction.error + term.error }
}

pub fn Total.complex<T: Fixed>(self) -> Complex {
  claim every z: Ratio {
    if @holds(z) { result.holds(z) }
  } by {
    one = power(2, @bits)
    (re, im) = (@whole_re * one + @fraction.re.ulps(), @whole_im * one + @fraction.im.ulps())
    part_is_smaller(
      z.re * one - re * z.bottom,
      z.im * one - im * z.bottom,
      @fraction.error * z.bottom,
    )
  }

  Complex {
    re: ball_of(@whole_re, @fraction.re, @fraction.error, @bits),
    im: ball_of(@whole_im, @fraction.im, @fraction.error, @bits),
  }
}

fn ball_of<T: Fixed>(whole: Int, fraction: T, error: Size, bits: Size) -> Ball {
  Ball(Integer.from_int(whole).shl(bits).add(fraction.units()), Integer.from_int(error), bits)
}
