import big { Integer }
import ./ball { Ball }
import ./checks { encloses_both }
import ./circle
import ./fixed { Fixed, Wide, Words }
import ./plain
import ./series

fn check_sum<T: Fixed>(bits: Size, count: Int, thousandths: Int) {
  two_pi = series.pi(bits + 64).times_int(2)
  t = Ball.ratio(Integer.from_int(thousandths), Integer.from_int(1000), bits + 64)
  sum = new<T>(count + 10, two_pi, bits).sum(t, count, circle.new<T>(two_pi, bits))
  expect encloses_both(sum.total, plain.power_sum(count, t), 20)
  expect encloses_both(sum.last_term, plain.power(count, t), 12)
}

test "the sum holds the plain one, at the lowest and highest heights" {
  count = each(3, 7, 9, 33)
  thousandths = each(0, 14_134, 100_000_000_999)
  check_sum<Words<1>>(60, count, thousandths)
  check_sum<Wide>(200, count, thousandths)
}

test "the sum holds the plain one, at any height" (count: u8, thousandths: u32) {
  check_sum<Words<2>>(120, 3 + 2 * Int(count % 32), thousandths)
}
