import ./ball { Ball }
import ./checks { ball_of_float }
import ./complex { Complex }
import ./plain
import ./series

test "rough logarithms" (top: u64) {
  x = F64(top) / 4.0 + 0.25
  expect (rough_logs(splat(x))[0] - x.ln()).abs() < 1.0e-14
}

const bits = 150

// e^(i phi(t)) / (s - 1), times |s - 1|^2, straight from the formula in hardy.stet.
fn plain_direction(t: Ball) -> Complex {
  (one, pi, ln_2) = (Ball.whole(1, bits), series.pi(bits), series.ln_step(2, bits))
  growth = series.ln(t.mul(t).add(one.over_int(4)), ln_2).over_int(4)
  offset = series.ln(pi.times_int(2), ln_2).add(one).over_int(2)
  phase = t.mul(growth.sub(offset)).sub(pi.over_int(8))
  plain.rotation(phase).mul(Complex { re: one.over_int(2).times_int(-1), im: t.times_int(-1) })
}

// Whether a direction is within about 1 / `parts` of a radian from the right one at `t`.
fn is_aimed(direction: Direction, t: F64, parts: Int) -> Bool {
  (re, im) = (ball_of_float(direction.re[0], bits), ball_of_float(-direction.im[0], bits))
  between = plain_direction(ball_of_float(t, bits)).mul(Complex { re, im })
  between.im.reach().mul_int(parts).compare(between.re.middle) < 0
}

// A direction that's a quarter turn off would give the wrong sign, with no error bound to show it.
fn check_direction(t: F64) {
  direction = direction_at(splat(t), splat(0.0), 1.0)
  expect is_aimed(direction, t, 1000)
  expect is_aimed(direction, t + direction_reach, 5)
}

test "the direction is right at the lowest and highest heights" {
  check_direction(each(0.0, 0.5, 14.125, 99_999_999.93, 100_000_002.0))
}

test "the same at any height" (sixteenths: u32) {
  check_direction(F64(sixteenths % 1_600_000_000) / 16.0)
}
