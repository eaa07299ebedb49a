// Complex numbers with a ball for each part.
import big { Integer }
import ./ball { Ball }

pub data Complex { re: Ball, im: Ball }

pub fn Complex.whole(n: Int, bits: Size) -> Complex {
  Complex { re: Ball.whole(n, bits), im: Ball.whole(0, bits) }
}

pub fn Complex.add(self, other: Complex) -> Complex {
  Complex { re: @re.add(other.re), im: @im.add(other.im) }
}

pub fn Complex.mul(self, other: Complex) -> Complex {
  Complex { re: @real_product(other), im: @re.mul(other.im).add(@im.mul(other.re)) }
}

// The real part of the product.
pub fn Complex.real_product(self, other: Complex) -> Ball {
  claim result.bits == @re.bits

  @re.mul(other.re).sub(@im.mul(other.im))
}

// None of its numbers is further from zero than this many units.
pub fn Complex.size_bound(self) -> Integer { @re.reach().add(@im.reach()) }

pub fn Complex.widened(self, units: Integer) -> Complex {
  require not units.negative

  Complex { re: @re.widened(units), im: @im.widened(units) }
}
