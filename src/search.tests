import ./bracket { Narrowed, between, sample }
import ./height { Height }
import ./known { decimal, first_zero, height_of }
import ./lister { run_to_end }
import ./polynomial { int }
import ./scan { Scan }
import ./settings { PlaceCount }
import ./style { Ends }

test "a bracket that spans a whole number establishes no digits" {
  var search = Search(with_ends(request_for("0", "20", 1), :hidden))
  search.gauge.make_ladder()
  (curve, unit) = (search.gauge.curve(), search.gauge.scale)
  (low, high) = (sample(curve, unit.mul_int(13), 40), sample(curve, unit.mul_int(15), 40))
  bracket = between(low, high) else panic("the first zero is between them")
  expect Listing.of_zero(search.style, Narrowed { bracket, undecided: unit.mul_int(14) }).text
    == "?  Z(13.0) < 0 < Z(15.0)  undecided at 14.0\n"
}

test "the sweep only runs if the limit on precision is at least its default" {
  (digits, usual) = each((5, 240), (30, 720), (200, 2788))
  var request = request_for("14", "15", digits)
  var search = Search(request)
  search.gauge.make_ladder()
  expect search.gauge.curve().ladder.max_bits == usual
  request.settings.max_bits = usual
  expect Search(request).sweep is not none
  request.settings.max_bits = usual - 1
  expect Search(request).sweep is none
}

fn all_lines(take search: Search) -> (Text, Size, Size) {
  text = run_to_end(edit search)
  (text, search.zero_count, search.undecided_count)
}

// The sweep has to print just what the plain scan does. Returns how many zeros that is.
fn check_against_scan(request: Request) -> Size {
  var plain = Search(request)
  expect plain.sweep is not none
  (plain.sweep, plain.scan) = (none, Scan(plain.route))
  found = all_lines(Search(request))
  expect found == all_lines(plain)
  found.1
}

fn request_for(from: Str, to: Str, digits: PlaceCount, step: Str = "") -> Request {
  Request {
    from: height_of(from),
    to: height_of(to),
    settings: Settings { digits, step: Height.read(step), ends: :full },
  }
}

pub fn with_ends(request: Request, ends: Ends) -> Request {
  Request { ..request, settings: Settings { ..request.settings, ends } }
}

test "the sweep agrees with the plain scan, through several runs of windows" {
  expect check_against_scan(request_for("0", "237", each(0, 3, 12, 30))) == 100
}

test "Newton's method gives more places than a window has, with no need for the ladder" {
  (from, to, digits) = each(("10", "50", 34), ("10", "26", 400), ("7005", "7006", 90))
  expect check_against_scan(request_for(from, to, digits)) > 0

  var search = Search(request_for(from, to, digits))
  _ = run_to_end(edit search)
  expect search.gauge.ladder_curve is none
}

test "they agree on a close pair, wherever the range's ends fall" {
  (from, to, count) = each(
    ("7005", "7006", 2),
    ("7005.06", "7005.11", 2),
    ("7005.07", "7005.2", 1),
    ("7004.97", "7005.08", 1),
    ("7005.101", "7005.101", 0),
  )

  expect check_against_scan(request_for(from, to, each(0, 1, 8, 40))) == count
}

test "they agree on a pair beside another zero" {
  set_time_limit(120s)
  expect check_against_scan(request_for("442835.6", "442835.78", 0)) == 3
}

test "they agree with a fine step, which cuts a window into slices" {
  expect check_against_scan(request_for("13.5", "15", each(2, 25), "0.002")) == 1
}

test "three zeros in one step are all listed, unless it's so coarse that it could hold five" {
  (step, count) = each(("0.5", 3), ("0.51", 1))
  set_time_limit(120s)
  expect all_lines(Search(request_for("442835.5", "442836", 1, step))).1 == count
}

// These put a sample too near the zero for one word, for three, and for any precision that's
// allowed.
test "they agree where a sample is very near a zero" {
  near = first_zero[..each(16, 50, 82)]
  (from, to) = each((near, "50"), ("2", near), ("11{near[2..]}", "50"))
  _ = check_against_scan(request_for(from, to, 5, "0.5"))
}

data Case { from: u32, length: u16, digits: u8, step: u8? }

test "they agree on any range, and the sweep does all of it" (case: Case) {
  from = Int(case.from % 1_500_000)
  step = case.step.map(size => decimal(Int(size % 25) + 3, 2))
  ends: Ends = if case.digits % 2 == 0 { :full } else { :hidden }
  request = Request {
    from: decimal(from, 3),
    to: decimal(from + case.length % 6000, 3),
    settings: Settings { digits: case.digits % 70, step, ends },
  }

  _ = check_against_scan(request)
  expect plain_steps(request) == 0
}

// The stretches that the search gives to the plain scan.
fn plain_routes(take search: Search) -> List<Route> {
  var routes = List<Route>()
  while not search.is_finished() {
    _ = search.next_lines()
    if search.scan.take() is some(scan) { routes.push(scan.route) }
  }

  routes
}

fn plain_steps(request: Request) -> Int {
  plain_routes(Search(request)).sum(route => int(route.steps()))
}

test "a range that starts at a printed zero only needs the plain scan beside it" {
  expect plain_steps(request_for(first_zero[..each(50, 82)], "50", 10)) <= 2
}

// The first zeros, to more places than a window can tell from them.
fn close_heights() -> List<Height> {
  (text, _, _) = all_lines(Search(with_ends(request_for("0", "35", 45), :hidden)))
  text.lines().map(line => height_of(line))
}

data Trap { zero: u8, step: u8, steps_before: u8, ends_at_zero: Bool, digits: u8 }

test "the plain scan only gets the steps around a sample that a window can't decide" (trap: Trap) {
  zeros = close_heights()
  (first, second) = (zeros[trap.zero % 4], zeros[trap.zero % 4 + 1])
  step = decimal(Int(trap.step % 50) + 1, 2)
  before = step.in_units(45).mul_int(trap.steps_before % 20)
  request = Request {
    from: Height { units: first.units.sub(before), places: 45 },
    to: if trap.ends_at_zero { second } else { Height.whole(36) },
    settings: Settings { digits: trap.digits % 40, step },
  }

  reach = step.in_units(45).mul_int(2)
  for route in plain_routes(Search(request)) {
    expect [first, second].any(zero => {
      zero.units.sub(route.from).compare(reach) <= 0
        and route.to.sub(zero.units).compare(reach) <= 0
    })
  }

  _ = check_against_scan(request)
}

// Two whole steps end some thousandths above the zeros, and TO is one last place above that.
fn check_last_step(zeros: Str, thousandths: Int, places: Size, max_bits: Int? = none) {
  last = height_of(zeros.cut_last(' ').1 else zeros)
  step = default_step(last.whole_part()).in_units(3)
  end = Height { units: last.units.add_int(thousandths), places: 3 }
  request = Request {
    from: Height { units: end.units.sub(step.mul_int(2)), places: 3 },
    to: Height { units: end.in_units(places).add_int(1), places },
    settings: Settings { digits: 3, max_bits },
  }

  expect all_lines(Search(request)).0.replace("\n", " ") == "{zeros} "
}

data Hair { pair: u8, above: u8, places: u8 }

test "a close pair is listed, however short the range's last step is" (hair: Hair) {
  set_time_limit(120s)
  pair = ["17143.786 17143.821", "71732.901 71732.915", "7005.062 7005.100"][hair.pair % 3]

  // The plain scan only gets the lowest, since it's slow.
  max_bits: Int? = if hair.pair % 6 == 5 { 200 } else { none }
  for places in [4 + hair.places % 6, 10, 11, 12, 13, 14, 15, 16 + Int(hair.places)] {
    check_last_step(pair, 1 + Int(hair.above) * 7 % 25, places, max_bits)
  }
}

// These are too high to draw many of.
test "so is a pair beside another zero" {
  set_time_limit(120s)
  zeros = each("442835.615 442835.675 442835.763", "2276676.076 2276676.192 2276676.207")
  (thousandths, places) = each((1, 5), (1, 13), (8, 12), (15, 15), (22, 40), (1, 200))
  check_last_step(zeros, thousandths, places)
}

// The lines, which mustn't need the ladder. It gives the same digits, but takes ten times as long.
fn quick_lines(request: Request) -> Text {
  var search = Search(with_ends(request, :hidden))
  text = run_to_end(edit search)
  needs_ladder = search.gauge.ladder_curve is not none
  expect not needs_ladder
  text
}

test "Newton's method gives all the places at a great height" {
  set_time_limit(120s)
  (zero, digits) =
    ("1000000.5840976963450700185233799609031855382311391385054048055269", each(44, 58))
  expect quick_lines(request_for("1000000.5", "1000000.6", digits)) == "{zero[..8 + digits]}\n"
}

test "it gives them for both of a close pair" {
  expect quick_lines(request_for("71732.8", "71733", 60)) == """
    71732.901207872357030627110094730648331668641583850558081330788524
    71732.915909347749353803066508811196009112239729509615621666525409

    """
}

data Pair { pair: u8, below: u8, digits: u8 }

test "no close pair needs the ladder, wherever the samples fall and for any places" (case: Pair) {
  set_time_limit(120s)
  low = [71_732_901, 17_143_786, 7_005_062][case.pair % 3]
  for below in case.below % 40..120 by 40 {
    request = Request {
      from: decimal(low - below, 3),
      to: decimal(low + 100, 3),
      settings: Settings { digits: (Int(case.digits) * 37 + 60) % 100 },
    }

    expect quick_lines(request).lines().size == 2
  }
}

test "a printed bracket can be given back for more places" {
  (from, to) = ("14.134725141734693790457251983562", "14.134725141734693790457251983563")
  digits = each(250, 500)
  expect quick_lines(request_for(from, each(to, "15"), digits))
    == quick_lines(request_for("14", "15", digits))
}

data Near { zero: u8, shared: u8, sides: u8, digits: u8 }

// A window can tell these zeros from heights that share about 34 places with them. At the greatest
// heights that's under 30, so the ones that share more stand in for those.
test "ends that share many places with a zero don't need the ladder" (case: Near) {
  set_time_limit(120s)
  (from, to) = [("14", "15"), ("7005", "7005.08"), ("236", "237")][case.zero % 3]
  zero = quick_lines(request_for(from, to, 300)).trim()
  point = zero.find('.') else panic("it has places")
  for shared in [3 + case.shared % 9, 12 + case.shared % 19, 31 + case.shared % 8] {
    low = height_of(zero[..point + 1 + shared])
    var request = request_for(from, to, 1 + (Int(case.digits) * 37 + 249) % 300)
    if case.sides % 3 != 1 { request.from = low }
    if case.sides % 3 != 2 { request.to = Height { ..low, units: low.units.add_int(1) } }
    expect quick_lines(request) == "{zero[..point + 1 + request.settings.digits]}\n"
  }
}
