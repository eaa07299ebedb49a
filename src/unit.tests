import big { Integer }
import ./ball { Ball }
import ./checks { encloses, encloses_both }
import ./complex { Complex }
import ./fixed { Fixed, Wide, Words }

// A rational point on the unit circle, where products err most, and how far off it's stored.
data OnCircle { slope: i16, flipped: Bool, offset: i32, offset_shift: Shift }
type Shift = Int where 0 <= it <= 16

fn OnCircle.exact(self) -> Complex {
  x = Int(@slope)
  bottom = Integer.from_int(x * x + 64)
  re = Ball.ratio(Integer.from_int(if @flipped { x * x - 64 } else { 64 - x * x }), bottom, 400)
  Complex { re, im: Ball.ratio(Integer.from_int(16 * x), bottom, 400) }
}

fn OnCircle.stored<T: Fixed>(self, bits: Size) -> Disc<T> {
  z = disc_of<T>(@exact(), bits)
  offset = Int(@offset) << @offset_shift
  Disc { ..z, re: z.re.add(T.of(Integer.from_int(offset), bits)), error: z.error + offset.abs() }
}

fn check_products<T: Fixed>(bits: Size, a: OnCircle, b: OnCircle) {
  (x, y) = (a.stored<T>(bits), b.stored<T>(bits))
  expect encloses_both(x.mul(y).complex(bits), a.exact().mul(b.exact()), 50)

  (p, q) = (Real { value: x.re, error: x.error }, Real { value: y.re, error: y.error })
  real_part = Complex { re: b.exact().re, im: Ball.whole(0, 400) }
  expect encloses_both(x.times(q).complex(bits), a.exact().mul(real_part), 50)

  result = p.mul(q).sub(q)
  exact = a.exact().re.mul(b.exact().re).sub(b.exact().re)
  expect encloses(ball_of(0, result.value, result.error, bits), exact, 50)
}

test "a product holds the true product" (a: OnCircle, b: OnCircle) {
  check_products<Words<1>>(60, a, b)
  check_products<Words<3>>(180, a, b)
  check_products<Wide>(100, a, b)
}

test "two large errors that point outward multiply" {
  far = OnCircle { slope: 0, flipped: false, offset: i32.max_value(), offset_shift: 16 }
  check_products<Words<1>>(60, far, far)
}

test "a total grows past the range of its terms" (point: OnCircle, count: u8) {
  var total = empty_total<Words<2>>(120)
  for _ in 0..count { total.add(point.stored<Words<2>>(120)) }
  exact = Complex { re: point.exact().re.times_int(count), im: point.exact().im.times_int(count) }
  expect encloses_both(total.complex(), exact, 56)
}

test "an increment's multiples are as accurate as it is" (top: i16, factor: Factor) {
  exact = Ball.ratio(Integer.from_int(top), Integer.from_int(10_007), 200)
  multiple = exact.times_int(factor)
  whole = multiple.middle.shr(200).to_int() else panic("it's small")
  computed = increment_of<Words<1>>(exact, 60).multiple(factor)

  // A multiple that's almost whole may be rounded to the other side.
  expect [-1, 0, 1].any(
    turn => encloses(ball_of(whole + turn, computed, increment_error, 60), multiple, 2)
  )
}
