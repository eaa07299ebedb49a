// Slow, obvious versions of the mathematics, for the tests to compare with. They share only balls,
// pi and the logarithm with the real code.
import big { Integer }
import ./ball { Ball }
import ./complex { Complex }
import ./series

// e^(i angle), by the Taylor series alone, after taking off the whole turns.
pub fn rotation(angle: Ball) -> Complex {
  two_pi = series.pi(angle.bits).times_int(2)
  x = angle.sub(two_pi.times(angle.div(two_pi).middle.shr(angle.bits)))
  var sum = Complex.whole(0, x.bits), term = Complex.whole(1, x.bits), k = 0
  while k < 16 or term.re.sign() is not none or term.im.sign() is not none {
    sum = sum.add(term)
    k += 1
    term = Complex { re: term.im.mul(x).over_int(k).times_int(-1), im: term.re.mul(x).over_int(k) }
  }

  widened(sum, size_bound(term).mul_int(2))
}

// n^-s for s = 1/2 + it, with its own logarithm and rotation.
pub fn power(n: Int, t: Ball) -> Complex {
  log = series.ln(Ball.whole(n, t.bits), series.ln_step(2, t.bits))
  root = Integer.from_int(n).shl(2 * t.bits).magnitude.sqrt().to_integer()
  size = Ball(root, Integer.from_int(1), t.bits).over_int(n)
  turned = rotation(log.mul(t).times_int(-1))
  Complex { re: turned.re.mul(size), im: turned.im.mul(size) }
}

pub fn power_sum(count: Int, t: Ball) -> Complex {
  var sum = Complex.whole(0, t.bits)
  for n in 1..=count { sum = sum.add(power(n, t)) }
  sum
}

fn size_bound(z: Complex) -> Integer { z.re.reach().add(z.im.reach()) }

fn widened(z: Complex, units: Integer) -> Complex {
  Complex { re: z.re.widened(units), im: z.im.widened(units) }
}
