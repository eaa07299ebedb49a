import ./checks { about, ball_of_float, complex_of_long, encloses, encloses_both }
import ./complex { Complex }
import ./height { Height }
import ./known { decimal, first_zero, height_of }
import ./lister { run_to_end }
import ./plain
import ./search { Request, Search, request_for, with_ends }
import ./settings { Settings }
import ./sweep { check_against_scan }

// (s - 1) zeta(s), by a series that has no Euler-Maclaurin sum in it.
fn plain_value(t: Ball) -> Complex {
  plain.zeta(t).mul(Complex { re: Ball.whole(-1, t.bits).over_int(2), im: t })
}

fn newton_for(top: Size, accuracy: Size) -> Newton {
  budget = Budget(top, accuracy, none) else panic("there's no limit")
  Newton(top, budget, guess_bits, accuracy)
}

fn check_steps(accuracy: Size, sixty_fourths: [Int]) {
  newton = newton_for(64, accuracy)
  for iteration in newton.iterations {
    heights = List.filled_by(width, lane => {
      top = Integer.from_int(sixty_fourths[lane % sixty_fourths.size])
      cut_to(Ball(top, Integer.from_int(0), 6), word_bits)
    })

    found = newton.value(iteration, of_balls(heights))
    bits = -iteration.lows.value * word_bits
    for lane in 0..sixty_fourths.size {
      t = cut_to(heights[lane], 3 * bits)
      exact = plain_value(t)
      expect encloses_both(complex_of_long(found.value, lane), exact, 32)

      // The derivative by s is -i times that by t, which this quotient is well within 2^20 h of.
      h = Ball(Integer.from_int(1).shl(2 * bits - 30), Integer.from_int(0), 3 * bits)
      next = plain_value(t.add(h))
      slope = Complex { re: next.im.sub(exact.im).div(h), im: exact.re.sub(next.re).div(h) }
      expect encloses_both(complex_of_long(found.slope, lane), slope.widened(h.middle.shl(20)), 46)
    }
  }
}

test "each step's value and slope hold the plain ones" {
  set_time_limit(120s)
  check_steps(each(100, 330), [each(0, 905, 4095)])
}

test "the same at any height" (height: u16) {
  set_time_limit(120s)
  check_steps(130, [Int(height % 4096)])
}

data Work { height: u16, halvings: u8, words: u8 }

// The finite sum would take too long up here, and its bound is the smaller. A value has the
// correction times about t / sqrt N.
test "the correction loses no more bits than are allowed for, at any height" (work: Work) {
  top = ((100_000_002 - 700 * Int(work.height)) >> (work.halvings % 23)) + 2
  words = 3 + work.words % 6
  (terms, lows) = (cheapest_terms(F64(top), words), Lows { value: -words, slope: -3 })
  tail = LongTail(F64(top), terms, lows, pi_with(pi_bits(terms, words) / word_bits))
  Dual { value, slope } = tail.value(of_floats(splat(F64(top) - 0.3), -1), lows)
  error = max(value.re.error, slope.re.error) * F64(top) / F64(terms).sqrt()
  expect error.log2() + 2.0 <= F64(lost_bits(top, (words - 1) * word_bits))
}

fn last_tangent(guess: Ball, accuracy: Size, scale: Integer) -> Tangent {
  start = cut_to(guess, height_bits).middle.to_i128() else panic("it's a modest height")
  newton_for(16, accuracy).tangents([start], scale)[0]
}

test "the last tangent gives the signs on either side of a zero, and no others" {
  scale = Integer.from_int(10).pow(70)
  zero = about(first_zero, 300)
  tangent = last_tangent(zero, 247, scale)
  below = zero.middle.mul(scale).shr(300)
  expect tangent.enclose(below, 0).sign() == :negative
  expect tangent.enclose(below.add_int(1), 0).sign() == :positive
  expect tangent.enclose(each(scale, scale.mul_int(14), scale.mul_int(22)), 0).sign() is none
}

// The further from its height, the more a tangent depends on its bound on the curvature.
test "a tangent holds the function as far as it reaches" {
  (bits, start) = (400, each(about(first_zero, 400), Ball.whole(3, 400), Ball.whole(40, 400)))
  scale = Integer.from_int(1).shl(bits)
  guess = cut_to(start, height_bits).middle.to_i128() else panic("it's a modest height")
  tangent = newton_for(42, 247).tangents([guess], scale)[0]

  direction = direction_at(splat(F64(Int(guess >> 64)).ldexp(64 - height_bits)), splat(0.0), 1.0)
  turn = Complex {
    re: ball_of_float(direction.re[0], bits),
    im: ball_of_float(direction.im[0], bits),
  }

  for distance_bits in [21, 60, 115, 200] {
    distance = Integer.from_int(1 - distance_bits % 2 * 2).shl(bits - distance_bits - 1)
    t = Ball(cut_to(tangent.height, bits).middle.add(distance), Integer.from_int(0), bits)
    value = tangent.enclose(t.middle, 0)
    lost_bits = max(value.bits - 2 * distance_bits, value.bits - 247 - 10) + 17
    expect encloses(value, plain_value(t).real_product(turn), lost_bits)
  }
}

// Zeta curves far less than it might, so this function has all that windows.stet allows.
test "a flat tangent holds the parabola that curves the most" {
  (bits, whole) = (100, each(2, 14, 1021, 100_000_000))
  (height, nothing) = (Ball.whole(whole, bits), Ball.whole(0, bits))
  flat = Tangent { height, value: nothing, slope: nothing, scale: Integer.from_int(1).shl(bits) }
  distance = Ball(Integer.from_int((1 << 62) - (1 << 40)), Integer.from_int(0), bits)
  half_curvature = Int(160.0 * F64(whole + 2).pow(0.75))
  exact = distance.mul(distance).times_int(half_curvature)
  expect encloses(flat.enclose(height.add(distance).middle, 0), exact, bits)
}

test "a guess that's far off stays where it is" {
  tangent = last_tangent(Ball.whole(17, 0), 200, Integer.from_int(1))
  expect encloses(tangent.height, Ball.whole(17, 300), 0)
}

// A range's lines, which mustn't need the ladder. That gives the same digits, but takes ten times
// as long.
fn quick_lines(request: Request) -> Text {
  var search = Search(with_ends(request, :hidden))
  text = run_to_end(edit search)
  needs_ladder = search.gauge.ladder_curve is not none
  expect not needs_ladder
  text
}

test "Newton's method gives more places than a window has, with no need for the ladder" {
  (from, to, digits) = each(("10", "50", 34), ("10", "26", 400), ("7005", "7006", 90))
  expect check_against_scan(request_for(from, to, digits)) > 0

  var search = Search(request_for(from, to, digits))
  _ = run_to_end(edit search)
  expect search.gauge.ladder_curve is none
}

test "Newton's method gives all the places at a great height" {
  set_time_limit(120s)
  (zero, digits) =
    ("1000000.5840976963450700185233799609031855382311391385054048055269", each(44, 58))
  expect quick_lines(request_for("1000000.5", "1000000.6", digits)) == "{zero[..8 + digits]}\n"
}

test "it gives them for both of a close pair" {
  expect quick_lines(request_for("71732.8", "71733", 60)) == """
    71732.901207872357030627110094730648331668641583850558081330788524
    71732.915909347749353803066508811196009112239729509615621666525409

    """
}

data Pair { pair: u8, below: u8, digits: u8 }

test "no close pair needs the ladder, wherever the samples fall and for any places" (case: Pair) {
  set_time_limit(120s)
  low = [71_732_901, 17_143_786, 7_005_062][case.pair % 3]
  for below in case.below % 40..120 by 40 {
    request = Request {
      from: decimal(low - below, 3),
      to: decimal(low + 100, 3),
      settings: Settings { digits: (Int(case.digits) * 37 + 60) % 100 },
    }

    expect quick_lines(request).lines().size == 2
  }
}

test "a printed bracket can be given back for more places" {
  (from, to) = ("14.134725141734693790457251983562", "14.134725141734693790457251983563")
  digits = each(250, 500)
  expect quick_lines(request_for(from, each(to, "15"), digits))
    == quick_lines(request_for("14", "15", digits))
}

data Near { zero: u8, shared: u8, sides: u8, digits: u8 }

// A window can tell these zeros from heights that share about 34 places with them. At the greatest
// heights that's under 30, so the ones that share more stand in for those.
test "ends that share many places with a zero don't need the ladder" (case: Near) {
  set_time_limit(120s)
  (from, to) = [("14", "15"), ("7005", "7005.08"), ("236", "237")][case.zero % 3]
  zero = quick_lines(request_for(from, to, 300)).trim()
  point = zero.find('.') else panic("it has places")
  for shared in [3 + case.shared % 9, 12 + case.shared % 19, 31 + case.shared % 8] {
    low = height_of(zero[..point + 1 + shared])
    var request = request_for(from, to, 1 + (Int(case.digits) * 37 + 249) % 300)
    if case.sides % 3 != 1 { request.from = low }
    if case.sides % 3 != 2 { request.to = Height { ..low, units: low.units.add_int(1) } }
    expect quick_lines(request) == "{zero[..point + 1 + request.settings.digits]}\n"
  }
}
