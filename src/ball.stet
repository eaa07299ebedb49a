// Fixed-point numbers that carry their own error bound. Each operation returns a ball that holds
// every result that the numbers in its operands could give.
import big { Integer, power }

part ball_lemmas

// The real numbers within `radius` of `middle`. Both count units of 2^-bits.
pub type Ball {
  pub readonly middle: Integer,
  pub readonly radius: Integer,
  pub readonly bits: Size,
} where not radius.negative

pub type Sign = negative | positive

// Whether the ball holds the fraction `top / bottom`.
pub spec fn Ball.holds(self, top: Int, bottom: Int) -> Bool {
  bottom > 0 and is_near(top * power(2, @bits), @middle.value() * bottom, @radius.value() * bottom)
}

pub spec fn is_near(x: Int, middle: Int, radius: Int) -> Bool { -radius <= x - middle <= radius }

pub fn Ball.new(take middle: Integer, take radius: Integer, bits: Size) -> Ball {
  require not radius.negative

  Ball { middle, radius, bits }
}

pub fn Ball.whole(n: Int, bits: Size) -> Ball {
  claim result.holds(n, 1)

  Ball { middle: Integer.from_int(n).shl(bits), radius: Integer.from_int(0), bits }
}

pub fn Ball.ratio(top: Integer, bottom: Integer, bits: Size) -> Ball {
  require bottom.sign() > 0
  claim result.holds(top.value(), bottom.value())

  Ball { middle: floor_div(top.shl(bits), bottom), radius: Integer.from_int(1), bits }
}

// The sign that all of the ball's numbers share, or none if it holds zero.
pub fn Ball.sign(self) -> Sign? {
  claim (result is none) == @holds(0, 1)
  claim every top: Int, bottom: Int {
    if @holds(top, bottom) and result is some(sign) {
      if sign == :positive { top > 0 } else { top < 0 }
    }
  }

  if @middle.magnitude.compare(@radius.magnitude) <= 0 { return none }
  if @middle.negative { :negative } else { :positive }
}

// No number in the ball is further from zero than this many units.
pub fn Ball.reach(self) -> Integer { @middle.abs().add(@radius) }

pub fn Ball.widened(take self, units: Integer) -> Ball {
  require not units.negative

  @radius = @radius.add(units)
  self
}

pub fn Ball.add(self, other: Ball) -> Ball {
  require other.bits == @bits
  claim every a: Int, b: Int, c: Int, d: Int {
    if @holds(a, b) and other.holds(c, d) { result.holds(a * d + c * b, b * d) }
  }

  Ball { middle: @middle.add(other.middle), radius: @radius.add(other.radius), bits: @bits }
}

pub fn Ball.sub(self, other: Ball) -> Ball {
  require other.bits == @bits
  claim every a: Int, b: Int, c: Int, d: Int {
    if @holds(a, b) and other.holds(c, d) { result.holds(a * d - c * b, b * d) }
  }

  Ball { middle: @middle.sub(other.middle), radius: @radius.add(other.radius), bits: @bits }
}

pub fn Ball.mul(self, other: Ball) -> Ball {
  require other.bits == @bits
  claim every a: Int, b: Int, c: Int, d: Int {
    if @holds(a, b) and other.holds(c, d) { result.holds(a * c, b * d) }
  } by {
    product_is_held(self, other, result, a, b, c, d)
  }

  spread = @reach().mul(other.radius).add(other.middle.abs().mul(@radius))
  shifted(@middle.mul(other.middle), spread, @bits, @bits)
}

// The divisor has to be known to be positive.
pub fn Ball.div(self, divisor: Ball) -> Ball {
  require divisor.bits == @bits, divisor.sign() == :positive
  claim every a: Int, b: Int, c: Int, d: Int {
    if @holds(a, b) and divisor.holds(c, d) { result.holds(a * d, b * c) }
  } by {
    quotient_is_held(self, divisor, result, a, b, c, d)
  }

  middle = floor_div(@middle.shl(@bits), divisor.middle)
  spread = @radius.shl(@bits).add(middle.abs().add_int(1).mul(divisor.radius))
  radius = floor_div(spread, divisor.middle.sub(divisor.radius)).add_int(2)
  Ball { middle, radius, bits: @bits }
}

pub fn Ball.times(self, factor: Integer) -> Ball {
  claim every a: Int, b: Int {
    if @holds(a, b) { result.holds(a * factor.value(), b) }
  }

  Ball { middle: @middle.mul(factor), radius: @radius.mul(factor.abs()), bits: @bits }
}

pub fn Ball.times_int(self, factor: Int) -> Ball { @times(Integer.from_int(factor)) }

pub fn Ball.over(self, divisor: Integer) -> Ball {
  require divisor.sign() > 0
  claim every a: Int, b: Int {
    if @holds(a, b) { result.holds(a, b * divisor.value()) }
  }

  radius = floor_div(@radius, divisor).add_int(2)
  Ball { middle: floor_div(@middle, divisor), radius, bits: @bits }
}

pub fn Ball.over_int(self, divisor: Int) -> Ball {
  require divisor > 0

  @over(Integer.from_int(divisor))
}

// The same numbers, with fewer bits after the point.
pub fn Ball.shortened(self, bits: Size) -> Ball {
  require bits <= @bits
  claim every a: Int, b: Int {
    if @holds(a, b) { result.holds(a, b) }
  } by {
    big.exponents_add(2, bits, @bits - bits)
    rounding_is_held(result, @middle.value(), @radius.value(), power(2, @bits - bits), a, b)
  }

  shifted(@middle, @radius, @bits - bits, bits)
}

// Drops the lowest bits of both numbers. Each loses less than a unit, which the radius makes up.
fn shifted(middle: Integer, radius: Integer, dropped: Size, bits: Size) -> Ball {
  require not radius.negative

  Ball { middle: middle.shr(dropped), radius: radius.shr(dropped).add_int(2), bits }
}

pub fn floor_div(top: Integer, bottom: Integer) -> Integer {
  require bottom.sign() > 0
  claim result.value() * bottom.value() <= top.value() < (result.value() + 1) * bottom.value()

  division = top.div_rem_floor(bottom) else panic("the divisor is positive")
  division.quotient
}
