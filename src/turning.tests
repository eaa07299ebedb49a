import ./checks { ball_of_float, complex_of_long, encloses, encloses_both, lengthened }
import ./complex { Complex }
import ./plain
import ./series

fn check_powers(words: Size, p: Int, tops: [Int], bottom: Int) {
  bits = (words + 2) * word_bits
  turning = Turning(words + 3, series.pi(bits + 3 * word_bits))
  angles = tops.map(top => Ball.ratio(Integer.from_int(top), Integer.from_int(bottom), bits))
  point = turning.power(of_balls(angles).at(-words), p)
  root = Integer.from_int(p).shl(2 * bits).magnitude.sqrt().to_integer()
  size = Ball(root, Integer.from_int(1), bits).over_int(p)
  for lane, angle in angles {
    turned = plain.rotation(angle)
    exact = Complex { re: turned.re.mul(size), im: turned.im.mul(size) }
    found = Complex { re: point.re.ball(lane), im: point.im.ball(lane) }
    expect encloses_both(found, exact, 14 + Int(p).bit_width() / 2)
  }
}

test "powers at each length, with angles at the tables' edges" {
  tops = [0, 1, -1, 785_398, -785_399, 62_177, 3_141_593, 2_000_000_000_000_001]
  check_powers(each(3, 4, 5, 9, 30), each(2, 449, 30_000_001), tops, 1_000_000)
}

test "any angle" (tops: [i32; 8], words: u8, p: u16) {
  check_powers(Int(words % 12) + 3, Int(p) + 2, tops.map(top => Int(top)), 1009)
}

test "there are enough coefficients for any fewer words" {
  var most = 0
  for words in 3..8000 {
    most = max(most, term_count(words))
    expect most <= term_count(words) + 2
  }
}

test "pi holds Machin's" { expect encloses(pi_with(each(1, 20)), series.pi(1000), 3) }

// The stages' errors add up, so in a whole power one stage's slack could hide another's shortfall.
// These tests take each stage alone, with inputs that are as far off as they admit to being.
const length = 4
const fine = (length + 4) * word_bits

fn exact_ratio(top: Int, bottom: Int) -> Ball {
  Ball.ratio(Integer.from_int(top), Integer.from_int(bottom), fine)
}

// A long number that's off by this many ulps, and the true value.
fn off_by(x: Ball, ulps: Int) -> (Long, Ball) {
  stored = Ball(x.middle.shr(fine - length * word_bits), Integer.from_int(0), length * word_bits)
  exact = Ball(stored.middle.add_int(ulps), Integer.from_int(0), stored.bits)
  (
    of_balls([stored.widened(Integer.from_int(ulps.abs()))]).spread(0, -length),
    lengthened(exact, fine),
  )
}

// For |x| up to 1/8.
fn plain_arctangent(x: Ball) -> Ball {
  var sum = Ball.whole(0, fine), power = x
  for k in 0..fine / 6 {
    sum = sum.add(power.over_int(2 * k + 1))
    power = power.mul(x).mul(x).times_int(-1)
  }

  sum.widened(power.reach())
}

fn step_at(level: Size, choice: F64) -> Ball { ball_of_float(choice.ldexp(-shift_of(level)), fine) }

test "each table holds its arctangents" {
  level = each(0, 1, 9, 20)
  table = arctangents_at(shift_of(level), -length)
  for lane in 0..width {
    expect encloses(table.ball(lane), plain_arctangent(step_at(level, F64(lane + 1))), 8)
  }
}

test "what the levels leave of an angle holds the exact remainder" (top: i16) {
  ulps = each(0.0, 1000.0)
  tables = List.filled_by(level_count(length), level => {
    var table = arctangents_at(shift_of(level), -length - 1)
    table.add(Long { words: [splat(ulps)], low: -length, error: ulps })
    table
  })

  turning = Turning { ..Turning(length, series.pi(fine)), arctangents: tables }
  (start, exact) = off_by(exact_ratio(Int(top) * 40_503 % 32_771, 600_011), 0)
  var angle = start, rest = exact
  for level, choice in turning.take_levels(edit angle) {
    rest = rest.sub(plain_arctangent(step_at(level, choice[0])))
  }

  expect encloses(angle.ball(0), rest, 13)
}

test "a tangent holds the sine over the cosine" (top: i16) {
  (x, exact) = off_by(
    exact_ratio(top, 33_001).over(Integer.from_int(1).shl(bits_taken(length))),
    each(0, -1000),
  )
  turned = plain.rotation(exact)
  expect encloses(
    Turning(length, series.pi(fine)).tangent_of(x).ball(0),
    turned.im.div(turned.re),
    11,
  )
}

test "turning by levels holds the exact product" (top: i16, seeds: [u8; 7]) {
  (im, exact_im) = off_by(exact_ratio(top, 1_000_003), each(0, 1000))
  (re, exact_re) = off_by(exact_ratio(1, 1), 0)
  choices = seeds.map(seed => splat(F64(Int(seed % 17) - 8)))
  var point = LongPoint { re, im }, exact = Complex { re: exact_re, im: exact_im }
  point.turn_by_levels(choices)
  for level, choice in choices {
    exact = exact.mul(Complex { re: Ball.whole(1, fine), im: step_at(level, choice[0]) })
  }

  expect encloses_both(complex_of_long(point), exact, 11)
}

test "a stretch holds the exact quotient, even far from the root" {
  (h, exact) = off_by(exact_ratio(each(-1, 1), each(17, 1 << 40)), 0)
  square = Ball.whole(1, fine).sub(exact.times_int(2))
  root = Ball(square.middle.shl(fine).magnitude.sqrt().to_integer(), Integer.from_int(1), fine)
  (one, exact_one) = off_by(exact_ratio(1, 1), 0)
  expect encloses(stretched(one, h).ball(0), exact_one.div(root), length * word_bits - 6)
}

test "a power holds the true one, if its angle is off" (top: i32) {
  (angle, exact) = off_by(exact_ratio(top, 1009), each(-(1 << 30), 1 << 30))
  point = Turning(length, series.pi(fine)).power(angle, 4)
  turned = plain.rotation(exact)
  expect encloses_both(
    complex_of_long(point),
    Complex { re: turned.re.over_int(2), im: turned.im.over_int(2) },
    36,
  )
}

// Real rounding never comes near this, so a change that lowers it needs a new argument.
test "a table's bound counts the terms that were left out" {
  expect Int(arctangents_at(shift_of(0), -length).error * 10.0) == 177
}
