import big { Integer }
import ./ball { Ball }
import ./checks { encloses, encloses_both }
import ./fixed { Fixed, Wide, Words }
import ./plain
import ./series

fn check_plan<T: Fixed>(bits: Size, tenths: Int, plan: Plan, lost_bits: Int) {
  two_pi = series.pi(bits + 64).times_int(2)
  t = Ball.ratio(Integer.from_int(tenths), Integer.from_int(10), bits + 64)
  factor = new<T>(plan.corrections, two_pi, bits).factor(t, plan)

  // The finite sum is the plain one too, so that only the correction is on trial.
  n = plan.terms
  sum = plain.power_sum(n, t)
  tail = plain.power(n, t).mul(lengthened(factor, 64))
  expect encloses_both(sum.add(tail), plain.zeta(t), 64 + lost_bits)
}

fn lengthened(z: Complex, by: Size) -> Complex {
  re = Ball(z.re.middle.shl(by), z.re.radius.shl(by), z.re.bits + by)
  Complex { re, im: Ball(z.im.middle.shl(by), z.im.radius.shl(by), z.im.bits + by) }
}

test "the chosen plan gives zeta, and loses few bits" {
  tenths = each(0, 3, 141, 605)
  check_plan<Words<1>>(60, tenths, plan(F64(tenths) / 10.0, 60), 15)
  check_plan<Wide>(130, tenths, plan(F64(tenths) / 10.0, 130), 16)
}

test "the remainder's bound holds when the series is cut far too soon" {
  check_plan<Words<1>>(60, each(0, 141, 550), Plan { terms: 11, corrections: each(0, 1, 5) }, 66)
}

type Height = Int where 0 <= it <= 100_000_001
type Bits = Int where 60 <= it <= 2_000_000

test "every chosen plan suits its height" (t: Height, bits: Bits) {
  expect plan(F64(t), bits).suits(t + 1)
}

test "a plan with too few terms doesn't suit" {
  expect Plan { terms: 17, corrections: 5 }.suits(100)
  expect not Plan { terms: 15, corrections: 5 }.suits(100)
  expect not Plan { terms: 17, corrections: 25 }.suits(100)
}

test "a ratio's real part is within its bound" (j: u16, terms: u16) {
  exact = Ball.whole(1, 124).over_int(13 * (Int(terms) + 11_000))
  nothing = Real { value: Words<1>.of(Integer.from_int(0), 60), error: 0 }
  found = ratio(increment_of<Words<1>>(exact, 60), nothing, j).complex(60)
  expect encloses(found.re, exact.times_int(2 * Int(j) + 1), 2)
}
