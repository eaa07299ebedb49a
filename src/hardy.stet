// A real function with the sign of Hardy's Z(t) = e^(i theta(t)) zeta(1/2 + it), at one precision.
//
// A sign doesn't need theta itself. This evaluates W(t) = Re(e^(i phi(t)) zeta(1/2 + it)), where
//
//   phi(t) = (t/4) ln(t^2 + 1/4) - (t/2) (ln 2 pi + 1) - pi/8.
//
// By the gamma function's duplication and reflection formulas,
//
//   theta(t) = Im ln Gamma(1/2 + it) / 2 - (t/2) ln 2 pi - pi/8 + arctan(e^(-pi t)) / 2.
//
// Stirling's formula makes that imaginary part t ln |1/2 + it| - t, and errs by at most
// 1 / (12 Re z) = 1/6, by Binet's integral. So for every t >= 0, |theta - phi| <= 1/12 + pi/8 <
// 1/2, and W = Z cos(theta - phi) is Z times a factor between 7/8 and 1. The two have the same
// signs and the same zeros, which are zeta's zeros on the critical line.
import big { Integer }
import parallel
import ./ball { Ball }
import ./circle { Circle }
import ./complex { Complex }
import ./correction { Correction, Plan }
import ./fixed { Fixed }
import ./power_sum { PowerSums }
import ./series
import ./unit { real_of }

// The tables are worked out with this many more bits than they keep.
pub const guard_bits = 64

pub type Hardy<T> {
  pub readonly bits: Size,
  circle: Circle<T>,
  sums: PowerSums<T>,
  correction: Correction<T>,
  // The plan for the greatest height, which the tables are sized for.
  largest: Plan,
  phase: Phase,
}

// Prepares for heights from 0 to `max_height`.
pub fn new<T: Fixed>(max_height: Size, bits: Size) -> Hardy<T> {
  claim result.bits == bits

  two_pi = series.pi(bits + guard_bits).times_int(2)
  largest = correction.plan(F64(max_height), bits)
  Hardy {
    bits,
    circle: circle.new<T>(two_pi, bits),
    sums: power_sum.new<T>(largest.terms, two_pi, bits),
    correction: correction.new<T>(largest.corrections, two_pi, bits),
    largest,
    phase: Phase(two_pi, bits),
  }
}

// About how many of a value's bits are inside its error bound. It only guides the choice of
// precision.
pub fn lost_bits(max_height: Size, bits: Size) -> Size {
  plan = correction.plan(F64(max_height), bits)
  from_sum = 2048 * plan.terms
  from_correction = 32 * plan.corrections * plan.corrections / plan.terms.isqrt()
  from_phase = 4 * max_height * bits
  (from_sum + from_correction + from_phase).bit_width()
}

// W(top / bottom).
pub fn Hardy.value<T: Fixed>(self, top: Integer, bottom: Integer) -> Ball {
  require not top.negative, bottom.sign() > 0
  claim result.bits == @bits

  t = Ball.ratio(top, bottom, @bits + guard_bits)
  @rotation(t).real_product(@zeta(t))
}

// zeta(1/2 + it), where t has `guard_bits` more bits than the result.
pub fn Hardy.zeta<T: Fixed>(self, t: Ball) -> Complex {
  height = t.middle.shr(t.bits).to_float() else panic("the height is finite")
  own = correction.plan(height, @bits)

  // The count of terms can dip as the height rises, but the largest plan suits every lower height.
  plan = if own.terms <= @largest.terms { own } else { @largest }
  (sum, factor) = parallel.both_complete(
    () => @sums.sum(t, plan.terms, @circle),
    () => @correction.factor(t, plan),
  )
  sum.total.add(sum.last_term.mul(factor))
}

// e^(i phi(t)).
fn Hardy.rotation<T: Fixed>(self, t: Ball) -> Complex {
  claim result.re.bits == @bits

  turns = @phase.turns(t.shortened(@bits))
  whole = turns.middle.shr(@bits).to_int() else panic("the turns fit in a word")
  fraction = real_of<T>(turns.sub(Ball.whole(whole, @bits)), @bits)
  @circle.rotation(fraction.value, fraction.error).complex(@bits)
}

// The constants in phi / 2 pi = t (ln(t^2 + 1/4) - 2 ln 2 pi - 2) / 8 pi - 1/16.
type Phase { ln_2: Ball, offset: Ball, eight_pi: Ball }

fn Phase.new(two_pi: Ball, bits: Size) -> Phase {
  ln_2 = series.ln_step(2, two_pi.bits)
  offset = series.ln(two_pi, ln_2).add(Ball.whole(1, two_pi.bits)).times_int(2)
  Phase {
    ln_2: ln_2.shortened(bits),
    offset: offset.shortened(bits),
    eight_pi: two_pi.times_int(4).shortened(bits),
  }
}

fn Phase.turns(self, t: Ball) -> Ball {
  one = Ball.whole(1, t.bits)
  log = series.ln(t.mul(t).add(one.over_int(4)), @ln_2)
  t.mul(log.sub(@offset)).div(@eight_pi).sub(one.over_int(16))
}
