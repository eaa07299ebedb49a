import big { Integer }
import ./ball { Ball }
import ./checks { about, encloses, encloses_both }
import ./correction
import ./fixed { Fixed, Wide, Words }
import ./plain

// Heights in thousandths, and Z(t) cos(theta(t) - phi(t)) from mpmath's own Z and theta.
const known: List<(Int, Text)> = [
  (0, "-1.34919164089975086141214200659207415390551994637696681410329824852246586190"),
  (500, "-1.06318450972592646962581775693602324207867778450035568025427846146669170420"),
  (2_475, "-0.526185585199582213340569853293558958948557857036618011832691255746127062295"),
  (14_134, "-0.000575116965479110110369628615678608854734405969241822595302253673372692373581"),
  (14_135, "0.000218010678250774256522603655981359052065011615319904434248826504911218453474"),
  (99_999, "2.69247218358418112751535005753050297991761269471820405764560480974839785036"),
  (1_000_250, "2.04103299892512487235835046608539545004532013761372860429140580920214330601"),
  (7_005_080, "0.00392896287598267194280208439149363278154551351761359227991135926706384380215"),
  (100_000_125, "7.40463370207332547888508069600033207380213347649389307081312519271221123634"),
]

fn check_known<T: Fixed>(bits: Size) {
  for (thousandths, decimal) in known {
    max_height = thousandths / 1000 + 1
    value = new<T>(max_height, bits).value(Integer.from_int(thousandths), Integer.from_int(1000))
    expect encloses(value, about(decimal, 300), lost_bits(max_height, bits))
  }
}

test "known values in one word" { check_known<Words<1>>(60) }
test "known values in three words" { check_known<Words<3>>(180) }
test "known values in long numbers" { check_known<Wide>(211) }

fn height(thousandths: Int, bits: Size) -> Ball {
  Ball.ratio(Integer.from_int(thousandths), Integer.from_int(1000), bits + guard_bits)
}

test "zeta agrees with a series that has no Euler-Maclaurin sum in it" (thousandths: u16) {
  t = height(thousandths, 60)
  expect encloses_both(new<Words<1>>(66, 60).zeta(t), plain.zeta(t), 16)
}

test "a value holds what a higher precision gives" (seed: u32) {
  (top, bottom) = (Integer.from_int(Int(seed) % 3_000_000), Integer.from_int(1000))
  finer = new<Words<2>>(3000, 120).value(top, bottom)
  expect encloses(new<Words<1>>(3000, 60).value(top, bottom), finer, lost_bits(3000, 60))
}

// Z is real, so the product's angle is phi - theta, give or take a half turn. tan(1/2) > 1/2.
test "the phase is within half a radian of theta, even near zero" {
  hardy = new<Words<1>>(60, 60)
  for step in 0..240 {
    t = height(step * step, 60)
    turned = hardy.rotation(t).mul(hardy.zeta(t))
    expect turned.im.reach().mul_int(2).compare(turned.re.middle.abs()) < 0
  }
}

test "a height whose own plan is too long for the tables uses the largest one" {
  heights = List.filled_by(2000, h => h)
  low = heights.first_where(
    h => correction.plan(F64(h + 1), 60).terms < correction.plan(F64(h), 60).terms
  ) else panic("the count of terms never dips")
  (top, bottom) = (Integer.from_int(low), Integer.from_int(1))
  finer = new<Words<2>>(3000, 120).value(top, bottom)
  expect encloses(new<Words<1>>(low + 1, 60).value(top, bottom), finer, lost_bits(low + 1, 60))
}

// A few terms of this bound are a couple of ulps each, which the others' slack always covers. So a
// change that lowers one of these figures needs a new argument, beside the code.
fn counted_ulps(height: Size) -> Int? {
  new<Words<1>>(height, 60).value(Integer.from_int(height), Integer.from_int(1)).radius.to_int()
}

test counted_ulps {
  14   => 4309
  7000 => 1_194_216
}
