// Complex numbers with a ball for each part.
import big { Integer }
import ./ball { Ball, Fraction, shared_factor }

pub data Complex { re: Ball, im: Ball }

// The number (re + i im) / bottom, for claims.
pub spec data Ratio { re: Int, im: Int, bottom: Int }

pub spec fn Ratio.plus(self, other: Ratio) -> Ratio {
  Ratio {
    re: @re * other.bottom + other.re * @bottom,
    im: @im * other.bottom + other.im * @bottom,
    bottom: @bottom * other.bottom,
  }
}

pub spec fn Ratio.times(self, other: Ratio) -> Ratio {
  Ratio {
    re: @re * other.re - @im * other.im,
    im: @re * other.im + @im * other.re,
    bottom: @bottom * other.bottom,
  }
}

pub spec fn Ratio.real(self) -> Fraction { Fraction { top: @re, bottom: @bottom } }
pub spec fn Ratio.imaginary(self) -> Fraction { Fraction { top: @im, bottom: @bottom } }

pub spec fn Complex.holds(self, z: Ratio) -> Bool {
  @re.holds(z.re, z.bottom) and @im.holds(z.im, z.bottom)
}

pub fn Complex.whole(n: Int, bits: Size) -> Complex {
  Complex { re: Ball.whole(n, bits), im: Ball.whole(0, bits) }
}

pub fn Complex.add(self, other: Complex) -> Complex {
  claim every x: Ratio, y: Ratio {
    if @holds(x) and other.holds(y) { result.holds(x.plus(y)) }
  }

  Complex { re: @re.add(other.re), im: @im.add(other.im) }
}

pub fn Complex.mul(self, other: Complex) -> Complex {
  claim every x: Ratio, y: Ratio {
    if @holds(x) and other.holds(y) { result.holds(x.times(y)) }
  }

  (first, second) = (@re.mul(other.im), @im.mul(other.re))
  im = first.add(second)
  prove every x: Ratio, y: Ratio {
    if @holds(x) and other.holds(y) { im.holds(x.times(y).im, x.bottom * y.bottom) }
  } by {
    bottom = x.bottom * y.bottom
    (p, q) = (Fraction { top: x.re * y.im, bottom }, Fraction { top: x.im * y.re, bottom })
    shared_factor(im, p.top + q.top, bottom, bottom)
  }

  Complex { re: @real_product(other), im }
}

// The real part of the product.
pub fn Complex.real_product(self, other: Complex) -> Ball {
  claim result.bits == @re.bits
  claim every x: Ratio, y: Ratio {
    if @holds(x) and other.holds(y) { result.holds(x.times(y).re, x.bottom * y.bottom) }
  }

  (first, second) = (@re.mul(other.re), @im.mul(other.im))
  re = first.sub(second)
  prove every x: Ratio, y: Ratio {
    if @holds(x) and other.holds(y) { re.holds(x.times(y).re, x.bottom * y.bottom) }
  } by {
    bottom = x.bottom * y.bottom
    (p, q) = (Fraction { top: x.re * y.re, bottom }, Fraction { top: x.im * y.im, bottom })
    shared_factor(re, p.top - q.top, bottom, bottom)
  }

  re
}

// None of its numbers is further from zero than this many units.
pub fn Complex.size_bound(self) -> Integer { @re.reach().add(@im.reach()) }

pub fn Complex.widened(self, units: Integer) -> Complex {
  require not units.negative

  Complex { re: @re.widened(units), im: @im.widened(units) }
}
