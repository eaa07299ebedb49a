// Close pairs of zeta's own zeros. scan.tests has those of polynomials, which can be put anywhere.
import ./height { Height }
import ./known { height_of }
import ./search { Request, Search, all_lines, request_for }
import ./settings { Settings, default_step }
import ./sweep { check_against_scan }

test "the sweep and the plain scan agree on a close pair, wherever the range's ends fall" {
  (from, to, count) = each(
    ("7005", "7006", 2),
    ("7005.06", "7005.11", 2),
    ("7005.07", "7005.2", 1),
    ("7004.97", "7005.08", 1),
    ("7005.101", "7005.101", 0),
  )

  expect check_against_scan(request_for(from, to, each(0, 1, 8, 40))) == count
}

test "the sweep and the plain scan agree on a pair beside another zero" {
  set_time_limit(120s)
  expect check_against_scan(request_for("442835.6", "442835.78", 0)) == 3
}

test "three zeros in one step are all listed, unless it's so coarse that it could hold five" {
  (step, count) = each(("0.5", 3), ("0.51", 1))
  set_time_limit(120s)
  expect all_lines(Search(request_for("442835.5", "442836", 1, step))).1 == count
}

// Two whole steps end some thousandths above the zeros, and TO is one last place above that.
fn check_last_step(zeros: Str, thousandths: Int, places: Size, max_bits: Int? = none) {
  last = height_of(zeros.cut_last(' ').1 else zeros)
  step = default_step(last.whole_part()).in_units(3)
  end = Height { units: last.units.add_int(thousandths), places: 3 }
  request = Request {
    from: Height { units: end.units.sub(step.mul_int(2)), places: 3 },
    to: Height { units: end.in_units(places).add_int(1), places },
    settings: Settings { digits: 3, max_bits },
  }

  expect all_lines(Search(request)).0.replace("\n", " ") == "{zeros} "
}

data Hair { pair: u8, above: u8, places: u8 }

test "a close pair is listed, however short the range's last step is" (hair: Hair) {
  set_time_limit(120s)
  pair = ["17143.786 17143.821", "71732.901 71732.915", "7005.062 7005.100"][hair.pair % 3]

  // The plain scan only gets the lowest, since it's slow.
  max_bits: Int? = if hair.pair % 6 == 5 { 200 } else { none }
  for places in [4 + hair.places % 6, 10, 11, 12, 13, 14, 15, 16 + Int(hair.places)] {
    check_last_step(pair, 1 + Int(hair.above) * 7 % 25, places, max_bits)
  }
}

// These are too high to draw many of.
test "so is a pair beside another zero" {
  set_time_limit(120s)
  zeros = each("442835.615 442835.675 442835.763", "2276676.076 2276676.192 2276676.207")
  (thousandths, places) = each((1, 5), (1, 13), (8, 12), (15, 15), (22, 40), (1, 200))
  check_last_step(zeros, thousandths, places)
}
