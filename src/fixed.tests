// Each kind of number is compared with exact arithmetic on its count of ulps.
import big { Integer }

// Words of all ones or all zeros make the longest carries and the largest rounding errors.
type Word = zeros | ones | mixed(u64)
data Pattern { words: [Word; 8], negative: Bool }

// A number in [-1, 1].
fn Pattern.units(self, bits: Size) -> Integer {
  var units = Integer.from_int(0)
  for word in @words[..bits.ceil_div(60)] {
    units = units.shl(60).add_int(match word {
      :zeros => 0
      :ones => (1 << 60) - 1
      :mixed(seed) => Int((seed *% 0x9e37_79b9_7f4a_7c15) >> 4)
    })
  }

  units = units.shr(bits.round_up(60) - bits)
  if @negative { units.sub(Integer.from_int(1).shl(bits)) } else { units }
}

fn is_within_slack<T: Fixed>(product: T, exact: Integer, bits: Size) -> Bool {
  product.units().shl(bits).sub(exact).abs().compare(Integer.from_int(T.slack).shl(bits)) <= 0
}

fn check_arithmetic<T: Fixed>(bits: Size, patterns: [Pattern; 4], factor: i32, ulps: i32) {
  [a, b, c, d] = patterns.map(pattern => pattern.units(bits)) else panic("there are four")
  (w, x, y, z) = (T.of(a, bits), T.of(b, bits), T.of(c, bits), T.of(d, bits))
  expect w.units() == a
  expect w.add(x).add(y).units() == a.add(b).add(c)
  expect w.sub(x).units() == a.sub(b)
  expect T.of(a.add(b).add(c), bits).units() == a.add(b).add(c)
  expect is_within_slack(w.mul(x), a.mul(b), bits)

  (re, im) = T.complex_mul(w, x, y, z)
  expect is_within_slack(re, a.mul(c).sub(b.mul(d)), bits)
  expect is_within_slack(im, a.mul(d).add(b.mul(c)), bits)

  (whole, fraction) = w.scale(factor, ulps)
  expect Integer.from_int(whole).shl(bits).add(fraction.units()) == a.mul_int(factor).add_int(ulps)
  expect fraction.units().shr(bits).is_zero()
}

fn check_every_kind(patterns: [Pattern; 4], factor: i32, ulps: i32) {
  check_arithmetic<Words<1>>(60, patterns, factor, ulps)
  check_arithmetic<Words<2>>(120, patterns, factor, ulps)
  check_arithmetic<Words<3>>(180, patterns, factor, ulps)
  check_arithmetic<Words<4>>(240, patterns, factor, ulps)
  check_arithmetic<Words<6>>(360, patterns, factor, ulps)
  check_arithmetic<Words<8>>(480, patterns, factor, ulps)
  check_arithmetic<Wide>(333, patterns, factor, ulps)
}

test "sums are exact, and products are within their slack" (
  patterns: [Pattern; 4],
  factor: i32,
  ulps: i32,
) {
  check_every_kind(patterns, factor, ulps)
}

fn extreme() -> Pattern {
  Pattern { words: [each(Word.zeros, Word.ones); 8], negative: each(false, true) }
}

test "the same at -1, 0 and 1" {
  check_every_kind([extreme(), extreme(), extreme(), extreme()], i32.max_value(), -1)
}
