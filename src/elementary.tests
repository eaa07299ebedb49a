import big { Integer }
import ./ball { Ball }
import ./checks { ball_of, complex_of, encloses, encloses_both, lengthened }
import ./lanes { Row, row_of, splat }
import ./plain
import ./series

fn check_rotations<n>(turns: Row) {
  fixed = of_floats<n>(turns)
  turned = rotation(fixed)
  for lane in 0..8 {
    exact = plain.rotation(two_pi_ball.mul(lengthened(ball_of(fixed, lane), constant_bits)))
    expect encloses_both(complex_of(turned, lane, Int(rotation_error)), exact, 5)
  }
}

fn check_every_length(turns: Row) {
  check_rotations<1>(turns)
  check_rotations<2>(turns)
  check_rotations<3>(turns)
}

test "rotations at the edges of each quarter" {
  offset = each(-7.0, -1.0, 0.0, 1.0e-14)
  check_every_length(row_of(lane => F64(lane) / 8.0 + offset))
}

test "any rotation" (tops: [i32; 8]) { check_every_length(row_of(lane => F64(tops[lane]) / 1.0e9)) }

fn check_whole_number(p: Int) {
  row = splat(F64(p))
  root = Integer.from_int(p).shl(440).magnitude.sqrt().to_integer()
  expect encloses(
    ball_of(inverse_root(row), 0, 1),
    Ball(root, Integer.from_int(1), 220).over_int(p),
    1,
  )
  expect encloses(
    ball_of(quotient(two_over_ln_2.spread<4>(), row), 0, 2),
    one_ball().times_int(2).div(ln_2_ball).over_int(p),
    2,
  )
  if p < 4 { return }

  step = series.ln_step(p, constant_bits).div(ln_2_ball)
  d = 2 * p - 1
  expect encloses(ball_of(log_step(splat(F64(d)), d), 0, 32), step, 6)
  expect encloses(ball_of(log_step(splat(F64(-d)), d), 0, 32), step.times_int(-1), 6)
}

test "roots, quotients and logarithms at both ends" {
  check_whole_number(each(1, 2, 3, 4, 5, 6, 7, (1 << 32) - 1))
}

test "any root, quotient and logarithm" (p: u32) { check_whole_number(max(Int(p), 1)) }
