import big { Integer }
import ./ball { Ball }
import ./checks { encloses, encloses_both }
import ./circle
import ./fixed { Fixed, Wide, Words }
import ./plain
import ./series

fn check_sum<T: Fixed>(bits: Size, count: Int, thousandths: Int) {
  two_pi = series.pi(bits + 64).times_int(2)
  t = Ball.ratio(Integer.from_int(thousandths), Integer.from_int(1000), bits + 64)
  sum = new<T>(count + 10, two_pi, bits).sum(t, count, circle.new<T>(two_pi, bits))
  expect encloses_both(sum.total, plain.power_sum(count, t), 20)
  expect encloses_both(sum.last_term, plain.power(count, t), 12)
}

test "the sum holds the plain one, at the lowest and highest heights" {
  count = each(3, 7, 9, 33)
  thousandths = each(0, 14_134, 100_000_000_999)
  check_sum<Words<1>>(60, count, thousandths)
  check_sum<Wide>(200, count, thousandths)
}

test "the sum holds the plain one, at any height" (count: u8, thousandths: u32) {
  check_sum<Words<2>>(120, 3 + 2 * Int(count % 32), thousandths)
}

// The greater the prime, the faster its power turns, and the more a height's error matters.
test "a prime's power holds the true one, if the height is off" {
  (p, ulps) = (each(2, 16_000_057), each(0, -(1 << 30), 1 << 30))
  two_pi = series.pi(124).times_int(2)
  speed = series.ln(Ball.whole(p, 124), series.ln_step(2, 124)).div(two_pi).times_int(-1)
  own = prime<Words<1>>(p, speed, 60)
  size = Ball(own.size.value.units(), Integer.from_int(own.size.error), 60)
  expect encloses(size, plain.power(p, Ball.whole(0, 124)).re, 1)

  t = Ball.whole(14_134, 124).over_int(1000)
  off = Integer.from_int(ulps).shl(64)
  height = split<Words<1>>(Ball(t.middle.add(off), t.radius.add(off.abs()), 124), 60)
  found = own.power(height, circle.new<Words<1>>(two_pi, 60))
  expect encloses_both(found.complex(60), plain.power(p, t), 37)
}
