import ./known { decimal, height_of }
import ./lister { run_to_end }
import ./search { Search }

data Run { lines: List<Text>, from: Height, to: Height, is_short: Bool }

fn run(request: Request) -> Run {
  var nearest = Nearest(request)
  lines = run_to_end(edit nearest).lines().map(line => "{line}")
  (from, to) = nearest.range()
  expect nearest.zero_count == lines.count(line => not line.starts_with("undecided"))
  Run { lines, from, to, is_short: nearest.below.is_short() or nearest.above.is_short() }
}

// What a range prints, with the same options.
fn range_lines(request: Request, from: Height, to: Height) -> List<Text> {
  var range = Search(search.Request { from, to, settings: request.settings })
  run_to_end(edit range).lines().map(line => "{line}")
}

data Case { height: u16, step: u8, count: u8, other: u8, digits: u8, is_plain: Bool }

// The steps go up to several gaps, where the scan misses zeros, and the limit on precision may keep
// the sweep out.
fn Case.request(self) -> Request {
  step = if @step < 128 { 5 + Int(@step % 32) } else { 3 * Int(@step) - 300 }
  settings = Settings {
    digits: @digits % 40,
    step: decimal(step, 2),
    max_bits: if @is_plain { 230 } else { none },
    ends: :full,
  }

  Request { height: decimal(@height % 30_000 / step * step, 2), settings }
}

test "going up lists the lines of a long range, from the skip on" (case: Case) {
  (count, skip) = (Int(case.count % 6) + 1, Int(case.other % 6))
  request = Request { ..case.request(), after: count, skip }
  found = run(request)
  beyond = Height { ..found.to, units: found.to.units.add(power_of_ten(found.to.places + 1)) }
  expect found.lines == range_lines(request, request.height, beyond)[skip..][..count]
  expect not found.is_short and (found.from == request.height) == (skip == 0)
}

// The height is a whole number of steps, so this range has the same samples.
test "going down lists the last lines of the range from 0" (case: Case) {
  (count, skip) = (Int(case.count % 6) + 1, Int(case.other % 6))
  request = Request { ..case.request(), before: count, skip }
  all = range_lines(request, Height.whole(0), request.height)
  found = run(request)
  expect found.lines == all[..max(all.size - skip, 0)].last_items(count)
  expect found.is_short == (all.size < skip + count)
  if found.is_short { expect found.from.units.is_zero() }
}

test "both sides are the two sides alone" (case: Case) {
  (before, after) = (Int(case.count % 6) + 1, Int(case.other % 6) + 1)
  (lower, upper) =
    (run(Request { ..case.request(), before }), run(Request { ..case.request(), after }))
  expect run(Request { ..case.request(), before, after })
    == Run { ..lower, lines: lower.lines + upper.lines, to: upper.to }
}

test "the range has just the listed zeros, and going on from its ends gives the next" (case: Case) {
  (count, skip) = (Int(case.count % 6) + 1, Int(case.other % 6))
  settings = Settings { digits: 8 + case.digits % 30 }
  plain = Request { height: decimal(case.height, 1), settings }
  found = run(
    if case.is_plain {
      Request { ..plain, after: count, skip }
    } else {
      Request { ..plain, before: count, skip }
    }
  )
  expect range_lines(plain, found.from, found.to) == found.lines

  lower = run(Request { ..plain, height: found.from, before: 2 })
  upper = run(Request { ..plain, height: found.to, after: 2 })
  expect range_lines(plain, lower.from, upper.to) == lower.lines + found.lines + upper.lines
}

test "the lines below the height rise, though they're found in several rounds" {
  settings = Settings { digits: 5, step: decimal(25, 2), max_bits: 200 }
  request = Request { height: Height.whole(300), settings }
  expect run(Request { ..request, before: 1000, after: 30 }).lines
    == range_lines(request, Height.whole(0), Height.whole(349))
}

test "the default step is no coarser than the range's" (height: u16, count: u8, skip: u8) {
  settings = Settings { digits: 8 }
  var nearest =
    Nearest(Request { height: decimal(height, 2), after: Int(count) + 1, skip, settings })
  _ = run_to_end(edit nearest)
  step = default_step(nearest.range().1.whole_part()).in_units(nearest.style.places)
  expect nearest.above.start.step.compare(step) <= 0
}

test "a dip is searched to the same place, however many digits are asked for" {
  settings = Settings { digits: each(0, 13, 60) }
  nearest = Nearest(Request { height: Height.whole(20), after: 1, settings })
  grain = Height { units: nearest.above.start.grain, places: nearest.style.places }
  expect grain.trimmed(0) == decimal(1, 12)
}

// Two of the tightest groups of three zeros, in thousandths.
const groups = [
  [442_835_615, 442_835_675, 442_835_763],
  [2_276_676_076, 2_276_676_192, 2_276_676_207],
]

// It starts within a few steps of the group, or inside it. test/pairs.sh tries many more starts.
test "a close pair beside a zero is found wherever a search starts, going either way" {
  set_time_limit(120s)
  group = groups[each(0, 1)]
  height = group[0] - 200 + 67 * each(0..8)
  lines = group.map(zero => "{decimal(zero, 3)}")
  before = group.count(zero => zero < height)
  settings = Settings { digits: 3 }
  request = Request { height: decimal(height, 3), before, after: 3 - before, settings }
  expect run(request).lines == lines
  expect range_lines(request, request.height, decimal(group[0] + 400, 3)) == lines[before..]
}

test "a search from a printed end gives more places without the ladder, going either way" {
  settings = Settings { digits: 250 }
  zero = run(Request { height: Height.whole(14), after: 1, settings }).lines[0]
  low = height_of(zero[..3 + each(16, 30, 38)])
  high = Height { ..low, units: low.units.add_int(1) }
  var nearest = Nearest(
    each(Request { height: low, after: 1, settings }, Request { height: high, before: 1, settings })
  )

  expect nearest.next_lines().text == "{zero}\n" and nearest.gauge.ladder_curve is none
}
