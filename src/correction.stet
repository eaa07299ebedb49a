// The Euler-Maclaurin correction. For s = 1/2 + it and u(j) = (s + j) / (2 pi N),
//
//   zeta(s) = 1^-s + ... + N^-s + N^-s (N / (s - 1) - 1/2 + T(1) + ... + T(M) + R),
//   T(k)    = (-1)^(k + 1) (zeta(2k) / pi) u(0) u(1) ... u(2k - 2),
//   |R|    <= |T(M + 1)| |s + 2M + 1| / (2M + 3/2).
//
// The bound is Backlund's. See section 6.4 of Edwards, "Riemann's Zeta Function".
import math
import parallel
import ./ball { Ball }
import ./complex { Complex }
import ./even_zeta
import ./fixed { Fixed }
import ./primes { Limit }
import ./unit { Real, disc, empty_total, increment_error, increment_of, real_of }

// How many terms to take of the finite sum, N, and of the correction, M.
pub data Plan { terms: Limit, corrections: Size } where terms % 2 == 1

// Chooses a cheap plan whose first omitted term is about an ulp. A float's rounding can only make
// it a worse choice, since the error bound comes from the terms that are really computed.
pub fn plan(t: F64, bits: Size) -> Plan {
  nats = F64(bits) * F64(2).ln()
  corrections = Int(nats / 3.0 + (t * nats / 30.0).sqrt())

  // The mean of ln |s + j| over the omitted term's factors, from its integral.
  factors = F64(2 * corrections + 1)
  largest = t.hypot(factors)
  mean_log = largest.ln() - 1.0 + t * factors.atan2(t) / factors
  circumference = max((mean_log + nats / factors).exp(), 1.01 * (largest + 2.0))
  Plan { terms: (Int(circumference / math.tau) + 1) | 1, corrections }
}

// Whether every |u(j)| is at most 1 for heights up to t, as the error bounds need. 2 pi > 25/4.
pub fn Plan.suits(self, t: Int) -> Bool {
  widest = i128(2 * @corrections + 1)
  16 * (i128(t) * t + widest * widest) <= 625 * i128(@terms) * @terms
}

pub type Correction<T> { coefficients: List<Real<T>>, two_pi: Ball, bits: Size }

// Prepares for up to `count` corrections. `two_pi` needs 64 more bits than the result has.
pub fn new<T: Fixed>(count: Size, two_pi: Ball, bits: Size) -> Correction<T> {
  pi = two_pi.over_int(2)
  per_pi = Ball.whole(1, pi.bits).div(pi)
  zetas = even_zeta.values(count + 1, pi)
  coefficients = parallel.filled_by(zetas.size, i => {
    real_of<T>(zetas[i].mul(per_pi).times_int(if i % 2 == 0 { 1 } else { -1 }), bits)
  })

  Correction { coefficients, two_pi, bits }
}

// What N^-s is multiplied by, including the remainder. t has as many bits as `two_pi`.
pub fn Correction.factor<T: Fixed>(self, t: Ball, plan: Plan) -> Complex {
  above_t = t.reach().shr(t.bits).add_int(1).to_int() else panic("the height fits in a word")
  if not plan.suits(above_t) {
    panic("{plan.terms} terms are too few for the height {above_t}")
  }

  // u(j) = (2j + 1) / (4 pi N) + it / (2 pi N).
  per_circle = Ball.whole(1, t.bits).div(@two_pi.times_int(plan.terms))
  increment = increment_of<T>(per_circle.over_int(2), @bits)
  im = real_of<T>(t.mul(per_circle), @bits)

  var product = ratio(increment, im, 0), total = empty_total<T>(@bits)
  for i in 0..plan.corrections {
    total.add(product.times(@coefficients[i]))
    product = product.mul(ratio(increment, im, 2 * i + 1)).mul(ratio(increment, im, 2 * i + 2))
  }

  omitted = product.times(@coefficients[plan.corrections]).complex(@bits)
  remainder = omitted.size_bound().mul_int(2 + above_t / (2 * plan.corrections + 1))
  leading_terms(t.shortened(@bits), plan.terms).add(total.complex()).widened(remainder)
}

inline fn ratio<T: Fixed>(increment: unit.Increment<T>, im: Real<T>, j: Size) -> unit.Disc<T> {
  disc(Real { value: increment.multiple(2 * j + 1), error: increment_error }, im)
}

// N / (s - 1) - 1/2, which is -N (2 + 4it) / (1 + 4t^2) - 1/2.
fn leading_terms(t: Ball, terms: Int) -> Complex {
  one = Ball.whole(1, t.bits)
  bottom = t.mul(t).times_int(4).add(one)
  re = Ball.whole(-2 * terms, t.bits).div(bottom).sub(one.over_int(2))
  Complex { re, im: t.times_int(-4 * terms).div(bottom) }
}
