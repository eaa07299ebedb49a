// The geometry behind the claims on discs.
part of unit

// A disc's numbers, in ulps.
spec data Stored { re: Int, im: Int, error: Int }

spec fn stored<T: Fixed>(z: Disc<T>) -> Stored {
  Stored { re: z.re.ulps(), im: z.im.ulps(), error: z.error }
}

spec fn Stored.holds(self, z: Ratio, one: Int) -> Bool { is_in_circle(z, @re, @im, @error, one) }

proof fn product_is_below(x: Int, y: Int, most_x: Int, most_y: Int) {
  require 0 <= x <= most_x, 0 <= y <= most_y
  claim x * y <= most_x * most_y
}

proof fn on_a_line(x: Int, radius: Int) { claim is_within(x, 0, radius) == is_near(x, 0, radius) }

proof fn in_a_square(x: Int, y: Int, side: Int) {
  claim if is_near(x, 0, side) and is_near(y, 0, side) { is_within(x, y, 2 * side) }
}

proof fn sizes_multiply(a: Int, b: Int, r: Int, c: Int, d: Int, s: Int) {
  require is_within(a, b, r), is_within(c, d, s)
  claim is_within(a * c - b * d, a * d + b * c, r * s)

  product_is_below(a * a + b * b, c * c + d * d, r * r, s * s)
}

// The triangle inequality.
proof fn sizes_add(a: Int, b: Int, r: Int, c: Int, d: Int, s: Int) {
  require is_within(a, b, r), is_within(c, d, s)
  claim is_within(a + c, b + d, r + s)

  sizes_multiply(a, b, r, c, -d, s)
  part_is_smaller(a * c + b * d, b * c - a * d, r * s)
}

proof fn part_is_smaller(x: Int, y: Int, radius: Int) {
  claim if is_within(x, y, radius) { is_near(x, 0, radius) and is_near(y, 0, radius) }
}

proof fn sizes_scale(x: Int, y: Int, radius: Int, k: Int) {
  require k > 0
  claim is_within(x * k, y * k, radius * k) == is_within(x, y, radius)
}

proof fn circle_grows(x: Int, y: Int, radius: Int, larger: Int) {
  require is_within(x, y, radius), radius <= larger
  claim is_within(x, y, larger)
}

proof fn sum_is_held(x: Ratio, y: Ratio, p: Stored, q: Stored, one: Int) {
  require p.holds(x, one), q.holds(y, one)
  claim is_in_circle(x.plus(y), p.re + q.re, p.im + q.im, p.error + q.error, one)

  (ur, ui, u) = (x.re * one - p.re * x.bottom, x.im * one - p.im * x.bottom, p.error * x.bottom)
  (vr, vi, v) = (y.re * one - q.re * y.bottom, y.im * one - q.im * y.bottom, q.error * y.bottom)
  sizes_add(ur * y.bottom, ui * y.bottom, u * y.bottom, vr * x.bottom, vi * x.bottom, v * x.bottom)
}

// If p and q are off from x and y by u and v, then xy - pq is uy + xv - uv.
proof fn exact_product_is_near(x: Ratio, y: Ratio, p: Stored, q: Stored, one: Int) {
  require p.holds(x, one), q.holds(y, one), are_factors(x, y, one, one)
  claim {
    (z, k) = (x.times(y), x.bottom * y.bottom)
    is_within(
      z.re * one * one - (p.re * q.re - p.im * q.im) * k,
      z.im * one * one - (p.re * q.im + p.im * q.re) * k,
      ((p.error + q.error) * one + p.error * q.error) * k,
    )
  }

  (ur, ui, u) = (x.re * one - p.re * x.bottom, x.im * one - p.im * x.bottom, p.error * x.bottom)
  (vr, vi, v) = (y.re * one - q.re * y.bottom, y.im * one - q.im * y.bottom, q.error * y.bottom)
  sizes_multiply(ur, ui, u, y.re, y.im, y.bottom)
  sizes_multiply(x.re, x.im, x.bottom, vr, vi, v)
  sizes_multiply(-ur, -ui, u, vr, vi, v)
  (ar, ai, a) = (ur * y.re - ui * y.im, ur * y.im + ui * y.re, u * y.bottom)
  (br, bi, b) = (x.re * vr - x.im * vi, x.re * vi + x.im * vr, x.bottom * v)
  sizes_add(ar, ai, a, br, bi, b)
  sizes_scale(ar + br, ai + bi, a + b, one)
  sizes_add(
    (ar + br) * one,
    (ai + bi) * one,
    (a + b) * one,
    ui * vi - ur * vr,
    -ur * vi - ui * vr,
    u * v,
  )
}

// The product's rounding moves it by at most `rounding` ulps.
proof fn rounded_product_is_held(
  x: Ratio,
  y: Ratio,
  p: Stored,
  q: Stored,
  r: Stored,
  rounding: Int,
  one: Int,
) {
  require p.holds(x, one), q.holds(y, one), are_factors(x, y, one, one)
  require is_within(
    p.re * q.re - p.im * q.im - r.re * one,
    p.re * q.im + p.im * q.re - r.im * one,
    rounding * one,
  )
  require p.error >= 0, q.error >= 0
  require p.error * q.error <= (r.error - rounding - p.error - q.error) << 60
  claim r.holds(x.times(y), one)

  (z, k) = (x.times(y), x.bottom * y.bottom)
  (re, im) = (p.re * q.re - p.im * q.im, p.re * q.im + p.im * q.re)
  exact_product_is_near(x, y, p, q, one)
  sizes_scale(re - r.re * one, im - r.im * one, rounding * one, k)
  before = (p.error + q.error) * one + p.error * q.error
  sizes_add(
    z.re * one * one - re * k,
    z.im * one * one - im * k,
    before * k,
    (re - r.re * one) * k,
    (im - r.im * one) * k,
    rounding * one * k,
  )
  mul_monotonic(1 << 60, one, r.error - rounding - p.error - q.error)
  mul_monotonic(before + rounding * one, r.error * one, k)
  (dr, di) = (z.re * one - r.re * k, z.im * one - r.im * k)
  circle_grows(dr * one, di * one, (before + rounding * one) * k, r.error * k * one)
  sizes_scale(dr, di, r.error * k, one)
}

proof fn product_is_held(
  x: Ratio,
  y: Ratio,
  p: Stored,
  q: Stored,
  r: Stored,
  slack: Int,
  one: Int,
) {
  require p.holds(x, one), q.holds(y, one), are_factors(x, y, one, one)
  require is_near(r.re * one, p.re * q.re - p.im * q.im, slack * one)
  require is_near(r.im * one, p.re * q.im + p.im * q.re, slack * one)
  require p.error >= 0, q.error >= 0
  require p.error * q.error <= (r.error - 2 * slack - p.error - q.error) << 60
  claim r.holds(x.times(y), one)

  in_a_square(
    p.re * q.re - p.im * q.im - r.re * one,
    p.re * q.im + p.im * q.re - r.im * one,
    slack * one,
  )
  rounded_product_is_held(x, y, p, q, r, 2 * slack, one)
}

proof fn real_product_is_held(
  x: Fraction,
  y: Fraction,
  p: Int,
  q: Int,
  r: Int,
  d: Int,
  e: Int,
  error: Int,
  slack: Int,
  one: Int,
) {
  require x.bottom > 0, y.bottom > 0, are_factors(on_axis(x), on_axis(y), one, one)
  require is_near(x.top * one, p * x.bottom, d * x.bottom),
    is_near(y.top * one, q * y.bottom, e * y.bottom)
  require is_near(r * one, p * q, slack * one), d >= 0, e >= 0, d * e <= (error - d - e) << 60
  claim is_near(
    x.top * y.top * one,
    r * (x.bottom * y.bottom),
    (error + slack) * (x.bottom * y.bottom),
  )

  on_a_line(x.top * one - p * x.bottom, d * x.bottom)
  on_a_line(y.top * one - q * y.bottom, e * y.bottom)
  rounded_product_is_held(
    on_axis(x),
    on_axis(y),
    Stored { re: p, im: 0, error: d },
    Stored { re: q, im: 0, error: e },
    Stored { re: r, im: 0, error: error + slack },
    slack,
    one,
  )
  on_a_line(
    x.top * y.top * one - r * (x.bottom * y.bottom),
    (error + slack) * (x.bottom * y.bottom),
  )
}
