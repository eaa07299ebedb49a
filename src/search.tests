import ./height { Height }
import ./known { height_of }
import ./lister { run_to_end }
import ./scan { Scan }
import ./settings { PlaceCount }
import ./style { Ends }

test "the sweep only runs if the limit on precision is at least its default" {
  (digits, usual) = each((5, 240), (30, 720), (200, 2788))
  var request = request_for("14", "15", digits)
  var search = Search(request)
  search.gauge.make_ladder()
  expect search.gauge.curve().ladder.max_bits == usual
  request.settings.max_bits = usual
  expect Search(request).sweep is not none
  request.settings.max_bits = usual - 1
  expect Search(request).sweep is none
}

// The text, and the counts of zeros and of undecided points.
pub fn all_lines(take search: Search) -> (Text, Size, Size) {
  text = run_to_end(edit search)
  (text, search.zero_count, search.undecided_count)
}

pub fn request_for(from: Str, to: Str, digits: PlaceCount, step: Str = "") -> Request {
  Request {
    from: height_of(from),
    to: height_of(to),
    settings: Settings { digits, step: Height.read(step), ends: :full },
  }
}

pub fn with_ends(request: Request, ends: Ends) -> Request {
  Request { ..request, settings: Settings { ..request.settings, ends } }
}

// A search that leaves all of the sweep's work to the plain scan.
pub fn without_sweep(request: Request) -> Search {
  var search = Search(request)
  expect search.sweep is not none
  (search.sweep, search.scan) = (none, Scan(search.route))
  search
}

// The stretches that the search gives to the plain scan.
pub fn plain_routes(take search: Search) -> List<Route> {
  var routes = List<Route>()
  while not search.is_finished() {
    _ = search.next_lines()
    if search.scan.take() is some(scan) { routes.push(scan.route) }
  }

  routes
}
