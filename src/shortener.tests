import ./ball { Sign }
import ./bracket { sample }
import ./height { Height }
import ./known { decimal, first_zero, height_of }
import ./lister { run_to_end }
import ./search { Request, Search, with_ends }
import ./settings { Settings }

// The search's full lines, and its short ones if the records come this many at a time.
fn both_texts(request: Request, places: Size, records_at_once: Size) -> (Text, Text) {
  var search = Search(with_ends(request, :full))
  full = run_to_end(edit search)

  search = Search(with_ends(request, :short(places)))
  (from, to) = (copy search.route.from, copy search.route.to)
  var shortener = Shortener(search.style, search.gauge, from, places)
  var short = ""
  while not search.is_finished() {
    for records in search.next_lines().records.chunks(records_at_once) {
      short.add(shortener.next_lines(copy records, from, to, is_last: false).text)
    }
  }

  (full, short + shortener.next_lines([], from, to, is_last: true).text)
}

// The two ends that are spelled on a line, if it has any.
fn ends_on(line: Str) -> List<Text> { line.split('(').list()[1..].map(rest => "{rest.cut(')').0}") }

// A plain version, which works on the full lines' text and asks the ladder for every sign.
fn by_hand(request: Request, full: Str, places: Size) -> Text {
  search = Search(request)
  var gauge = copy search.gauge, text = ""
  gauge.make_ladder()
  (curve, fine) = (gauge.curve(), search.style.places)
  all = ["{request.from}"] + full.lines().flat_map(line => ends_on(line)) + ["{request.to}"]
  var at = 0
  for line in full.lines() {
    var short = "{line}"
    for side, end in ends_on(line) {
      at += 1
      if line.contains("undecided") { continue }

      (own, neighbor) = (height_of(end), height_of(all[at + 2 * side - 1]))
      is_positive = line.contains(">") == (side == 0)
      for count in min(places, own.places)..own.places {
        unit = power_of_ten(own.places - count)
        units = own.units.div_rounded(unit, if side == 0 { :floor } else { :ceiling })
        rounded = Height { units: units else panic("it isn't 0"), places: count }
        if (if side == 0 { neighbor.is_above(rounded) } else { rounded.is_above(neighbor) }) {
          continue
        }

        sign = sample(curve, rounded.in_units(fine), 1).value.sign()
        if sign == (if is_positive { Sign.positive } else { Sign.negative }) {
          (before, after) = if side == 0 {
            ("  Z(", ")")
          } else {
            (if is_positive { "< Z(" } else { "> Z(" }, ")")
          }

          short = short.replace("{before}{end}{after}", "{before}{rounded}{after}")
          break
        }
      }
    }

    text.add("{short}\n")
  }

  text
}

fn check(request: Request, places: Size, records_at_once: Size) {
  (full, short) = both_texts(request, places, records_at_once)
  expect short == by_hand(request, full, places)

  // No two brackets overlap, and no line is longer.
  ends = short.lines().flat_map(line => ends_on(line)).map(end => height_of(end))
  for i in 1..ends.size { expect not ends[i - 1].is_above(ends[i]) }
  for i, line in short.lines() { expect line.size <= full.lines()[i].size }
}

data Case { from: u32, length: u16, digits: u8, places: u8, step: u8?, records: u8, limit: u8 }

// The steps go up to several gaps, where the scan misses zeros, and the limit on precision may keep
// the chart out, or leave points undecided.
test "short lines are those of a plain version, however the records come" (case: Case) {
  from = Int(case.from % 1_500_000)
  settings = Settings {
    digits: case.digits % 45,
    step: case.step.map(size => decimal(Int(size) * 13 + 50, 3)),
    max_bits: match case.limit % 8 {
      0 => 60
      1 => 230
      else => none
    },
  }

  check(
    Request { from: decimal(from, 3), to: decimal(from + case.length % 8000, 3), settings },
    if case.places < 128 { case.places % 3 } else { case.places % 47 },
    case.records % 5 + 1,
  )
}

test "the same through several jobs, and for zeros that are far apart" {
  settings = Settings { digits: 8, step: each(none, decimal(401, 1)) }
  check(Request { from: decimal(0, 0), to: decimal(420, 0), settings }, each(0, 7), 1000)
}

// The lower end is FROM and a step, which is 10^-40 from the zero. The upper end is far off.
test "the ladder decides what the chart can't" {
  request = Request {
    from: height_of("13{first_zero[2..43]}"),
    to: decimal(15, 0),
    settings: Settings { digits: 3, step: decimal(5, 1) },
  }

  (_, short) = both_texts(request, 35, 1)
  expect short == "14.134  Z({first_zero[..38]}) < 0 < Z(14.135)\n"
}

// A test may only take so many steps, so this fails if each place is tried in turn.
test "an end that's a very long FROM takes little work" {
  from = "14.1341{"0".repeat(5000)}1"
  request = Request { from: height_of(from), to: decimal(15, 0), settings: Settings { digits: 3 } }
  expect both_texts(request, 0, 1).1 == "14.134  Z({from}) < 0 < Z(15)\n"
}
