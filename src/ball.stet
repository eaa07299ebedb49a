// Fixed-point numbers that carry their own error bound. Each operation returns a ball that holds
// every result that the numbers in its operands could give.
import big { Integer, power }

part ball_lemmas

// The real numbers within `radius` of `middle`. Both count units of 2^-bits.
pub type Ball {
  pub readonly middle: Integer,
  pub readonly radius: Integer,
  pub readonly bits: Size,
} where not radius.negative

pub type Sign = negative | positive

// A claim's `every n: Int` only covers 64 bits, and a narrow ball holds no fraction that short.
// These numbers can be of any size.
pub spec data Fraction { top: Int, bottom: Int }

// Whether the ball holds the fraction `top / bottom`.
pub spec fn Ball.holds(self, top: Int, bottom: Int) -> Bool {
  bottom > 0 and is_near(top * power(2, @bits), @middle.value() * bottom, @radius.value() * bottom)
}

pub spec fn is_near(x: Int, middle: Int, radius: Int) -> Bool { -radius <= x - middle <= radius }

pub fn Ball.new(take middle: Integer, take radius: Integer, bits: Size) -> Ball {
  require not radius.negative

  Ball { middle, radius, bits }
}

pub fn Ball.whole(n: Int, bits: Size) -> Ball {
  claim result.holds(n, 1)

  Ball { middle: Integer.from_int(n).shl(bits), radius: Integer.from_int(0), bits }
}

pub fn Ball.ratio(top: Integer, bottom: Integer, bits: Size) -> Ball {
  require bottom.sign() > 0
  claim result.holds(top.value(), bottom.value())

  Ball { middle: floor_div(top.shl(bits), bottom), radius: Integer.from_int(1), bits }
}

// The sign that all of the ball's numbers share, or none if it holds zero.
pub fn Ball.sign(self) -> Sign? {
  claim (result is none) == @holds(0, 1)
  claim every x: Fraction {
    if @holds(x.top, x.bottom) and result is some(sign) {
      if sign == :positive { x.top > 0 } else { x.top < 0 }
    }
  }

  if @middle.magnitude.compare(@radius.magnitude) <= 0 { return none }
  if @middle.negative { :negative } else { :positive }
}

// No number in the ball is further from zero than this many units.
pub fn Ball.reach(self) -> Integer {
  claim every x: Fraction {
    if @holds(x.top, x.bottom) {
      is_near(x.top * power(2, @bits), 0, result.value() * x.bottom)
    }
  }

  @middle.abs().add(@radius)
}

pub fn Ball.widened(take self, units: Integer) -> Ball {
  require not units.negative
  claim result.middle == @middle and result.bits == @bits
  claim result.radius.value() == @radius.value() + units.value()

  @radius = @radius.add(units)
  self
}

// The whole part of the middle, for a ball that's no greater than a height.
pub fn Ball.whole_part(self) -> Int { @middle.shr(@bits).to_int() else panic("the ball is modest") }

pub fn Ball.add(self, other: Ball) -> Ball {
  require other.bits == @bits
  claim every x: Fraction, y: Fraction {
    if @holds(x.top, x.bottom) and other.holds(y.top, y.bottom) {
      result.holds(x.top * y.bottom + y.top * x.bottom, x.bottom * y.bottom)
    }
  }

  Ball { middle: @middle.add(other.middle), radius: @radius.add(other.radius), bits: @bits }
}

pub fn Ball.sub(self, other: Ball) -> Ball {
  require other.bits == @bits
  claim every x: Fraction, y: Fraction {
    if @holds(x.top, x.bottom) and other.holds(y.top, y.bottom) {
      result.holds(x.top * y.bottom - y.top * x.bottom, x.bottom * y.bottom)
    }
  }

  Ball { middle: @middle.sub(other.middle), radius: @radius.add(other.radius), bits: @bits }
}

pub fn Ball.mul(self, other: Ball) -> Ball {
  require other.bits == @bits
  claim every x: Fraction, y: Fraction {
    if @holds(x.top, x.bottom) and other.holds(y.top, y.bottom) {
      result.holds(x.top * y.top, x.bottom * y.bottom)
    }
  } by {
    product_is_held(self, other, result, x.top, x.bottom, y.top, y.bottom)
  }

  spread = @reach().mul(other.radius).add(other.middle.abs().mul(@radius))
  product = shifted(@middle.mul(other.middle), spread, @bits, @bits)
  prove spread.value() == product_spread(self, other)
  product
}

// The divisor has to be known to be positive.
pub fn Ball.div(self, divisor: Ball) -> Ball {
  require divisor.bits == @bits, divisor.sign() == :positive
  claim every x: Fraction, y: Fraction {
    if @holds(x.top, x.bottom) and divisor.holds(y.top, y.bottom) {
      result.holds(x.top * y.bottom, x.bottom * y.top)
    }
  } by {
    quotient_is_held(self, divisor, result, x.top, x.bottom, y.top, y.bottom)
  }

  middle = floor_div(@middle.shl(@bits), divisor.middle)
  spread = @radius.shl(@bits).add(middle.abs().add_int(1).mul(divisor.radius))
  radius = floor_div(spread, divisor.middle.sub(divisor.radius)).add_int(2)
  Ball { middle, radius, bits: @bits }
}

pub fn Ball.times(self, factor: Integer) -> Ball {
  claim every x: Fraction {
    if @holds(x.top, x.bottom) { result.holds(x.top * factor.value(), x.bottom) }
  }

  Ball { middle: @middle.mul(factor), radius: @radius.mul(factor.abs()), bits: @bits }
}

pub fn Ball.times_int(self, factor: Int) -> Ball { @times(Integer.from_int(factor)) }

pub fn Ball.over(self, divisor: Integer) -> Ball {
  require divisor.sign() > 0
  claim every x: Fraction {
    if @holds(x.top, x.bottom) { result.holds(x.top, x.bottom * divisor.value()) }
  }

  radius = floor_div(@radius, divisor).add_int(2)
  Ball { middle: floor_div(@middle, divisor), radius, bits: @bits }
}

pub fn Ball.over_int(self, divisor: Int) -> Ball {
  require divisor > 0

  @over(Integer.from_int(divisor))
}

// The same numbers, with fewer bits after the point.
pub fn Ball.shortened(self, bits: Size) -> Ball {
  require bits <= @bits
  claim every x: Fraction {
    if @holds(x.top, x.bottom) { result.holds(x.top, x.bottom) }
  } by {
    big.exponents_add(2, bits, @bits - bits)
    rounding_is_held(
      result,
      @middle.value(),
      @radius.value(),
      power(2, @bits - bits),
      x.top,
      x.bottom,
    )
  }

  shifted(@middle, @radius, @bits - bits, bits)
}

// Drops the lowest bits of both numbers. Each loses less than a unit, which the radius makes up.
fn shifted(middle: Integer, radius: Integer, dropped: Size, bits: Size) -> Ball {
  require not radius.negative

  Ball { middle: middle.shr(dropped), radius: radius.shr(dropped).add_int(2), bits }
}

pub fn floor_div(top: Integer, bottom: Integer) -> Integer {
  require bottom.sign() > 0
  claim result.value() * bottom.value() <= top.value() < (result.value() + 1) * bottom.value()

  division = top.div_rem_floor(bottom) else panic("the divisor is positive")
  division.quotient
}
