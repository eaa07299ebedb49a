import ./height { Height }
import ./known { first_zero, height_of }
import ./lister { run_to_end }
import ./search { Request, Search }
import ./settings { Settings }

// A survey has to give just the lines that a search does. Returns how many zeros that is.
fn check_against_search(request: Request) -> Size {
  var search = Search(request)
  expected = run_to_end(edit search)

  var gauge = Gauge(search.gauge.scale, search.route, 7100, request.settings.max_bits)
  survey = Survey.of(search.route, search.style, edit gauge)
  lines = survey.lines(search.route.cell, edit gauge)
  expect lines.text == expected and lines.undecided_count == search.undecided_count

  (rest, tallied) = Survey.tally(search.route, search.style, edit gauge)
  expect tallied + rest.zeros.size == survey.zeros.size and rest.marks == survey.marks
  survey.zeros.size
}

test "a survey gives a search's lines, by the sweep, by Newton's method and by the plain scan" {
  (from, to, count) = each(("0", "60", 13), ("7005", "7006", 2), (first_zero[..51], "26", 3))
  settings = Settings { digits: each(0, 12, 40), max_bits: each(none, 200), ends: :full }
  request = Request { from: height_of(from), to: height_of(to), settings }
  expect check_against_search(request) == count
}

test "it marks the same points, whether or not they stop a bracket from narrowing" {
  request = Request {
    from: height_of(each("13.63472514173469", "14.13472514173469")),
    to: Height.whole(22),
    settings: Settings { digits: each(3, 14), step: height_of("0.5"), max_bits: 60 },
  }

  expect check_against_search(request) > 0
}
