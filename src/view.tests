import ./checks { ball_of_float, encloses }
import ./lanes { splat }

test "a ball holds all of an estimate, though it drops a fraction of each number" {
  (value, error) = (each(F64(-2.99), 2.99).ldexp(-bits), F64(1.99).ldexp(-bits))
  exact = ball_of_float(value, 300).widened(ball_of_float(error, 300).middle)
  expect encloses(ball_of(Estimate { values: splat(value), errors: splat(error) }), exact, 2)
}
