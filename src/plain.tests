// Slow, obvious versions of the mathematics, for the tests to compare with. They share only balls,
// pi and the logarithm with the real code.
import big { Integer }
import ./ball { Ball, floor_div }
import ./complex { Complex }
import ./series

// e^(i angle), by the Taylor series alone, after taking off the whole turns.
pub fn rotation(angle: Ball) -> Complex {
  two_pi = series.pi(angle.bits).times_int(2)
  x = angle.sub(two_pi.times(angle.div(two_pi).middle.shr(angle.bits)))
  var sum = Complex.whole(0, x.bits), term = Complex.whole(1, x.bits), k = 0
  while k < 16 or term.re.sign() is not none or term.im.sign() is not none {
    sum = sum.add(term)
    k += 1
    term = Complex { re: term.im.mul(x).over_int(k).times_int(-1), im: term.re.mul(x).over_int(k) }
  }

  sum.widened(term.size_bound().mul_int(2))
}

// n^-s for s = 1/2 + it, with its own logarithm and rotation.
pub fn power(n: Int, t: Ball) -> Complex {
  log = series.ln(Ball.whole(n, t.bits), series.ln_step(2, t.bits))
  root = Integer.from_int(n).shl(2 * t.bits).magnitude.sqrt().to_integer()
  size = Ball(root, Integer.from_int(1), t.bits).over_int(n)
  turned = rotation(log.mul(t).times_int(-1))
  Complex { re: turned.re.mul(size), im: turned.im.mul(size) }
}

pub fn power_sum(count: Int, t: Ball) -> Complex {
  var sum = Complex.whole(0, t.bits)
  for n in 1..=count { sum = sum.add(power(n, t)) }
  sum
}

// zeta(1/2 + it) by Borwein's alternating series, which has no Bernoulli numbers in it.
pub fn zeta(t: Ball) -> Complex {
  // The series errs by less than 3 (1 + 2t) e^(pi t / 2) / 5.8^n, so this n leaves under a unit.
  n = t.bits / 2 + (t.middle.shr(t.bits).to_int() else panic("it's small")) + 10
  var weights = List<Integer>(), step = Integer.from_int(1), weight = step
  for i in 0..n {
    weights.push(weight)
    step =
      floor_div(step.mul_int(4 * (n + i) * (n - i)), Integer.from_int((2 * i + 1) * (2 * i + 2)))
    weight = weight.add(step)
  }

  var eta = Complex.whole(0, t.bits).widened(Integer.from_int(1))
  for k in 0..n {
    share = Ball.ratio(weight.sub(weights[k]).mul_int(1 - k % 2 * 2), weight, t.bits)
    eta = eta.add(power(k + 1, t).mul(Complex { re: share, im: Ball.whole(0, t.bits) }))
  }

  // zeta is eta / (1 - 2^(1 - s)).
  by = Complex.whole(1, t.bits).add(power(2, t).mul(Complex.whole(-2, t.bits)))
  norm = by.re.mul(by.re).add(by.im.mul(by.im))
  eta.mul(Complex { re: by.re.div(norm), im: by.im.div(norm).times_int(-1) })
}
