// The algebra behind the claims on a ball's products, quotients and roundings.
part of ball

spec fn size_of(x: Int) -> Int {
  if x < 0 { -x } else { x }
}

proof fn scaled(x: Int, middle: Int, radius: Int, k: Int) {
  claim if k > 0 {
    is_near(x, middle, radius) == is_near(x * k, middle * k, radius * k)
  }
}

pub proof fn shared_factor(ball: Ball, top: Int, bottom: Int, k: Int) {
  claim if k > 0 and bottom > 0 { ball.holds(top * k, bottom * k) == ball.holds(top, bottom) }
}

proof fn small_product(x: Int, y: Int, most_x: Int, most_y: Int) {
  claim if is_near(x, 0, most_x) and is_near(y, 0, most_y) { is_near(x * y, 0, most_x * most_y) }
}

// Whether the ball is `middle` and `radius`, divided by `step` and rounded as `shifted` does.
spec fn is_rounding(ball: Ball, middle: Int, radius: Int, step: Int) -> Bool {
  step > 0
    and ball.middle.value() * step <= middle < (ball.middle.value() + 1) * step
    and radius < (ball.radius.value() - 1) * step
}

proof fn rounding_is_held(ball: Ball, middle: Int, radius: Int, step: Int, a: Int, b: Int) {
  claim if b > 0
      and is_rounding(ball, middle, radius, step)
      and is_near(a * power(2, ball.bits) * step, middle * b, radius * b) {
    ball.holds(a, b)
  }

  m = ball.middle.value()
  if b > 0 and is_rounding(ball, middle, radius, step) { mul_monotonic(m * step, middle, b) }
}

proof fn product_is_held(x: Ball, y: Ball, product: Ball, a: Int, b: Int, c: Int, d: Int) {
  claim if x.holds(a, b)
      and y.holds(c, d)
      and x.bits == y.bits == product.bits
      and is_rounding(
        product,
        x.middle.value() * y.middle.value(),
        product_spread(x, y),
        power(2, x.bits),
      ) {
    product.holds(a * c, b * d)
  }

  one = power(2, x.bits)
  m = x.middle.value()
  n = y.middle.value()
  r = x.radius.value()
  s = y.radius.value()
  if x.holds(a, b) and y.holds(c, d) and x.bits == y.bits == product.bits {
    prove is_near(a * one, 0, (size_of(m) + r) * b)
    small_product(a * one, c * one - n * d, (size_of(m) + r) * b, s * d)
    small_product(n * d, a * one - m * b, size_of(n) * d, r * b)
    prove is_near(a * c * one * one, m * n * (b * d), product_spread(x, y) * (b * d))
    rounding_is_held(product, m * n, product_spread(x, y), one, a * c, b * d)
  }
}

spec fn product_spread(x: Ball, y: Ball) -> Int {
  (size_of(x.middle.value()) + x.radius.value()) * y.radius.value()
    + size_of(y.middle.value()) * x.radius.value()
}

// Whether `quotient` is what `div` makes of the two balls.
spec fn is_quotient(x: Ball, y: Ball, quotient: Ball) -> Bool {
  one = power(2, x.bits)
  q = quotient.middle.value()
  n = y.middle.value()
  s = y.radius.value()
  x.bits == y.bits == quotient.bits
    and 0 <= s < n
    and q * n <= x.middle.value() * one < (q + 1) * n
    and x.radius.value() * one + (size_of(q) + 1) * s < (quotient.radius.value() - 1) * (n - s)
}

proof fn quotient_is_held(x: Ball, y: Ball, quotient: Ball, a: Int, b: Int, c: Int, d: Int) {
  claim if x.holds(a, b) and y.holds(c, d) and is_quotient(x, y, quotient) {
    quotient.holds(a * d, b * c)
  }

  one = power(2, x.bits)
  m = x.middle.value()
  n = y.middle.value()
  r = x.radius.value()
  s = y.radius.value()
  q = quotient.middle.value()
  e = quotient.radius.value()
  if x.holds(a, b) and y.holds(c, d) and is_quotient(x, y, quotient) {
    // Put both numbers over the denominator k.
    k = b * d
    top = a * one * d
    bottom = c * one * b
    scaled(a * one, m * b, r * b, d)
    scaled(c * one, n * d, s * d, b)
    scaled(top, m * k, r * k, one)
    small_product(q, bottom - n * k, size_of(q), s * k)
    mul_monotonic(r * one + n + size_of(q) * s, e * (n - s), k)
    mul_monotonic((n - s) * k, bottom, e)

    // top / bottom is within e units of q.
    prove is_near(top * one, q * bottom, e * bottom)
    scaled(a * d * one, q * (b * c), e * (b * c), one)
  }
}
