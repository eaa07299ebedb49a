// Pi and logarithms, from the series for arctan and artanh.
import big { Integer }
import ./ball { Ball }

// Machin's formula.
pub fn pi(bits: Size) -> Ball {
  fifth = inverse_series(5, bits, alternates: true)
  fifth.times_int(16).sub(inverse_series(239, bits, alternates: true).times_int(4))
}

// ln n - ln (n - 1), which is 2 artanh(1 / (2n - 1)). It needs no product of two long numbers.
pub fn ln_step(n: Int, bits: Size) -> Ball {
  require n >= 2

  inverse_series(2 * n - 1, bits, alternates: false).times_int(2)
}

// The sum of 1 / (k q^k) over odd k, which is artanh(1/q), or arctan(1/q) if the signs alternate.
fn inverse_series(q: Int, bits: Size, alternates: Bool) -> Ball {
  require q >= 2

  square = Integer.from_int(q).mul_int(q)
  var power = Ball.whole(1, bits).over_int(q), sum = Ball.whole(0, bits), k = 1
  while power.sign() is not none {
    term = power.over_int(k)
    sum = if alternates and k % 4 == 3 { sum.sub(term) } else { sum.add(term) }
    power = power.over(square)
    k += 2
  }

  with_rest(sum, power)
}

// ln x is ln 2^e + 2 artanh((x - 2^e) / (x + 2^e)), for a power of two that's near x.
pub fn ln(x: Ball, ln_2: Ball) -> Ball {
  require x.radius.mul_int(8).compare(x.middle) < 0

  // This puts the middle between 2/3 and 4/3 of the power.
  exponent = x.middle.mul_int(3).magnitude.bit_length() - 2
  nearby = Ball(Integer.from_int(1).shl(exponent), Integer.from_int(0), x.bits)
  artanh(x.sub(nearby).div(x.add(nearby))).times_int(2).add(ln_2.times_int(exponent - x.bits))
}

fn artanh(x: Ball) -> Ball {
  require x.reach().magnitude.bit_length() < x.bits  // So |x| < 1/2.

  square = x.mul(x)
  var power = x, sum = Ball.whole(0, x.bits), k = 1
  while power.sign() is not none {
    sum = sum.add(power.over_int(k))
    power = power.mul(square)
    k += 2
  }

  with_rest(sum, power)
}

// Each power is at most a quarter of the one before, so all the terms that were left out come to
// less than twice the first power that wasn't used.
fn with_rest(sum: Ball, next_power: Ball) -> Ball { sum.widened(next_power.reach().mul_int(2)) }
