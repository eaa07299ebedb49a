// These run the sweep as a range's search does, and compare it with the plain scan.
import ./height { Height }
import ./known { decimal, first_zero, height_of }
import ./polynomial { int }
import ./search { Request, Search, all_lines, plain_routes, request_for, with_ends, without_sweep }
import ./settings { Settings }
import ./style { Ends }

// The sweep has to print just what the plain scan does. Returns how many zeros that is.
pub fn check_against_scan(request: Request) -> Size {
  found = all_lines(Search(request))
  expect found == all_lines(without_sweep(request))
  found.1
}

test "the sweep agrees with the plain scan, through several runs of windows" {
  expect check_against_scan(request_for("0", "237", each(0, 3, 12, 30))) == 100
}

test "they agree with a fine step, which cuts a window into slices" {
  expect check_against_scan(request_for("13.5", "15", each(2, 25), "0.002")) == 1
}

// These put a sample too near the zero for one word, for three, and for any precision that's
// allowed.
test "they agree where a sample is very near a zero" {
  near = first_zero[..each(16, 50, 82)]
  (from, to) = each((near, "50"), ("2", near), ("11{near[2..]}", "50"))
  _ = check_against_scan(request_for(from, to, 5, "0.5"))
}

data Case { from: u32, length: u16, digits: u8, step: u8? }

test "they agree on any range, and the sweep does all of it" (case: Case) {
  from = Int(case.from % 1_500_000)
  step = case.step.map(size => decimal(Int(size % 25) + 3, 2))
  ends: Ends = if case.digits % 2 == 0 { :full } else { :hidden }
  request = Request {
    from: decimal(from, 3),
    to: decimal(from + case.length % 6000, 3),
    settings: Settings { digits: case.digits % 70, step, ends },
  }

  _ = check_against_scan(request)
  expect plain_steps(request) == 0
}

fn plain_steps(request: Request) -> Int {
  plain_routes(Search(request)).sum(route => int(route.steps()))
}

test "a range that starts at a printed zero only needs the plain scan beside it" {
  expect plain_steps(request_for(first_zero[..each(50, 82)], "50", 10)) <= 2
}

// The first zeros, to more places than a window can tell from them.
fn close_heights() -> List<Height> {
  (text, _, _) = all_lines(Search(with_ends(request_for("0", "35", 45), :hidden)))
  text.lines().map(line => height_of(line))
}

data Trap { zero: u8, step: u8, steps_before: u8, ends_at_zero: Bool, digits: u8 }

test "the plain scan only gets the steps around a sample that a window can't decide" (trap: Trap) {
  zeros = close_heights()
  (first, second) = (zeros[trap.zero % 4], zeros[trap.zero % 4 + 1])
  step = decimal(Int(trap.step % 50) + 1, 2)
  before = step.in_units(45).mul_int(trap.steps_before % 20)
  request = Request {
    from: Height { units: first.units.sub(before), places: 45 },
    to: if trap.ends_at_zero { second } else { Height.whole(36) },
    settings: Settings { digits: trap.digits % 40, step },
  }

  reach = step.in_units(45).mul_int(2)
  for route in plain_routes(Search(request)) {
    expect [first, second].any(zero => {
      zero.units.sub(route.from).compare(reach) <= 0
        and route.to.sub(zero.units).compare(reach) <= 0
    })
  }

  _ = check_against_scan(request)
}
