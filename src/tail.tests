import ./ball { Ball }
import ./checks { complex_of, encloses_both }
import ./complex { Complex }
import ./correction { Plan }
import ./fixed { Wide }
import ./series

// The series less 1/2, from the long correction with more terms than any compact one takes.
fn plain_value(tail: Tail, height: Size) -> Complex {
  plan = Plan { terms: tail.terms, corrections: tail.counts[2] + 3 }
  t = Ball.whole(height, 264)
  factor = correction.new<Wide>(plan.corrections, series.pi(264).times_int(2), 200).factor(t, plan)

  // That includes N / (s - 1), which this takes off.
  bottom = 1 + 4 * height * height
  re = Ball.whole(2 * tail.terms, 200).over_int(bottom)
  factor.add(Complex { re, im: Ball.whole(4 * tail.terms * height, 200).over_int(bottom) })
}

fn check_words<n>(tail: Tail, height: Size, exact: Complex) {
  inverse = tail.inverse.spread<4>()
  u = Point { re: quotient(inverse, splat(2.0)), im: inverse.multiple(splat(F64(height))) }
  lost = max(27, tail.terms.bit_width() + 10)
  expect encloses_both(complex_of(tail.value(u.resized<n>()), 0, Int(tail.error)), exact, lost)
}

fn check_tail(top: Size, ratio: F64, height: Size) {
  tail = Tail(F64(top), ratio)
  exact = plain_value(tail, height)
  check_words<1>(tail, height, exact)
  check_words<2>(tail, height, exact)
  check_words<3>(tail, height, exact)
}

test "the correction holds the long one, even when asked for too few terms" {
  top = each(0, 14, 500, 100_000_001)
  check_tail(top, each(1.0, 3.0), each(0, top))
}

test "the same at any height" (top: u16, below: u8) { check_tail(Int(top) + below, 1.4, top) }
