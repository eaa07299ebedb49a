// Lists the zeros in a range of heights.
import big { Integer, power }
import ./finding { Finding, is_chain, take_sure, take_unsure }
import ./finisher { Zeros }
import ./gauge { Gauge, batch_size }
import ./height { Height, max_height, power_of_ten }
import ./lister { Lister }
import ./listing { Entry, Listing, is_in_order, listings_of }
import ./newton { Rough }
import ./route { Route }
import ./scan { Scan }
import ./settings { Settings, default_step, is_in_units, route_for, style_for }
import ./style { Style }
import ./sweep { Sweep }

pub data Request { from: Height, to: Height, settings: Settings }

pub type Search {
  pub readonly request: Request,
  pub readonly route: Route,
  pub readonly style: Style,
  pub readonly gauge: Gauge,
  // The work that's left, in order: a plain scan, what the sweep has found, and the sweep.
  scan: Scan?,
  findings: Deque<Finding<Zeros>> = Deque(),
  sweep: Sweep?,
  // The lines so far, whose zeros are all below `reached`.
  pub readonly listed: ProofOnly<List<Entry>> = proof_only([]),
  reached: Integer,
  pub readonly zero_count: Size = 0,
  pub readonly undecided_count: Size = 0,
}
  // The range and the lines are the ones that were asked for.
  claim is_in_units(@request.from, @route.from, @style)
    and is_in_units(@request.to, @route.to, @style)
  claim @style.digits == @request.settings.digits and @style.ends == @request.settings.ends
  claim @gauge.max_bits == @request.settings.max_bits
  claim @gauge.scale.value() == power(10, @style.places) and @route.cell.value() == @style.cell()

  claim is_in_order(@listed, @style, @route.from.value(), @reached.value())
  claim @has_work_above(@reached.value())
  claim if @sweep is some(sweep) {
    sweep.grid.route == @route
      and sweep.style() == @style
      and @gauge.budget == sweep.finisher.budget
  }
  claim @zero_count == @listed.count(entry => entry is not :mark(_))
  claim @undecided_count == @listed.count(entry => entry.is_undecided())

// No zero is listed outside the range, and no two brackets overlap.
pub proof fn zeros_are_in_order(search: Search) {
  claim is_in_order(search.listed, search.style, search.route.from.value(), search.route.to.value())
}

// Whether the work that's left is in order, from this height to the end of the range.
spec fn Search.has_work_above(self, height: Int) -> Bool {
  end = if @sweep is some(sweep) { sweep.frontier() } else { @route.to.value() }
  scan = @scan else return is_chain(@findings.items(), @style, height, end)
  height <= min(scan.frontier(), scan.route.to.value())
    and is_chain(@findings.items(), @style, scan.route.to.value(), end)
}

pub fn Search.new(request: Request) -> Search {
  require not request.from.is_above(request.to)
  require not request.to.is_above(Height.whole(max_height))
  claim result.request == request and result.listed == []

  whole = request.to.whole_part()
  step = request.settings.step else default_step(whole)
  style = style_for(request.from, request.to, step, request.settings)
  route = route_for(request.from, request.to, step, style)
  scale = power_of_ten(style.places)
  gauge = Gauge(scale, route, whole, request.settings.max_bits)
  sweep = if gauge.budget is some(enough) { Sweep(route, scale, style, enough) } else { none }
  scan: Scan? = if sweep is none { Scan(route) } else { none }
  Search { request, route, style, gauge, scan, sweep, reached: route.from }
}

pub Search is Lister {
  Request = Request

  spec fn request(self) -> Request { @request }
  fn style(self) -> Style { @style }
  spec fn listed(self) -> [Entry] { @listed }

  fn gauge(self) -> read Gauge {
    claim result.max_bits == @request.settings.max_bits

    @gauge
  }

  fn start(self) -> read Integer { @route.from }

  fn from(self) -> read Integer {
    claim is_in_units(@request.from, result, @style)

    @route.from
  }

  fn to(self) -> read Integer {
    claim is_in_units(@request.to, result, @style)

    @route.to
  }

  fn is_finished(self) -> Bool { @scan is none and @findings.is_empty() and @sweep is none }

  fn next_lines(edit self) -> Listing {
    claim @route == old @route

    var lines = Listing(@style, @reached)
    if @scan is not none {
      @scan_on(edit lines)
    } else if @needs_findings() {
      @sweep_on()
    } else if @findings.first() is :unsure(_, _) {
      @start_scan()
    } else {
      @list_findings(edit lines)
    }

    @zero_count += lines.zero_count
    @undecided_count += lines.undecided_count
    @listed = proof_only(@listed + lines.entries)
    @reached = lines.to
    lines
  }
}

// Unsure steps that touch are scanned as one, since the samples that they share may be undecided.
fn Search.needs_findings(self) -> Bool {
  @sweep is not none and (@findings.is_empty() or @findings.last() is :unsure(_, _))
}

// Whether only the work that's left has changed.
spec fn Search.has_lines_of(self, other: Search) -> Bool {
  @request == other.request
    and @style == other.style
    and @reached == other.reached
    and identical(@listed, other.listed)
}

// Whether these lines can come next, with all the work that's left after them.
spec fn Search.is_ready_for(self, lines: Listing) -> Bool {
  lines.style == @style and lines.from == @reached and @has_work_above(lines.to.value())
}

fn Search.sweep_on(edit self) {
  claim @has_lines_of(old self)

  edit sweep = @sweep else panic("there's a sweep to go on with")
  sweep.advance_onto(edit @findings)
  if sweep.is_finished() { @sweep = none }
}

fn Search.start_scan(edit self) {
  proved require @scan is none
  claim @has_lines_of(old self)

  (from, to) = take_unsure(edit @findings)

  // allow(slow-guard): comparing two heights costs nothing beside a scan.
  @scan = Scan(Route { ..@route, from, to })
}

fn Search.scan_on(edit self, edit lines: Listing) {
  proved require @is_ready_for(lines)
  claim @has_lines_of(old self) and @is_ready_for(lines)

  @gauge.make_ladder()
  edit scan = @scan else panic("there's a scan to go on with")
  spec start = scan.frontier()
  scanned = scan.advance(@gauge.curve(), batch_size)
  spec end = min(scan.frontier(), scan.route.to.value())

  var marked = 0
  for i, zero in scanned.zeros {
    invariant lines.style == @style and lines.from == @reached and lines.to.value() <= end
    invariant every later in i..scanned.zeros.size {
      lines.to.value() <= scanned.zeros[later].bracket.low.height.value()
    }

    while scanned.undecided.get(marked) is some(height)
        and height.compare(zero.bracket.high.height) < 0 {
      lines.mark(height)
      marked += 1
    }

    lines.add_zero(zero)
  }

  for height in scanned.undecided[marked..] { lines.mark(height) }
  if scan.is_finished() { @scan = none }
}

// Lists the findings up to the next that's unsure.
fn Search.list_findings(edit self, edit lines: Listing) {
  proved require @scan is none and @is_ready_for(lines)
  claim @has_lines_of(old self) and @is_ready_for(lines)

  var taken = List<Zeros>(), rough = List<Rough>()
  spec end = if @sweep is some(sweep) { sweep.frontier() } else { @route.to.value() }
  spec var middle = lines.to.value()
  while rough.size < batch_size {
    invariant is_chain(taken, @style, lines.to.value(), middle)
    invariant is_chain(@findings.items(), @style, middle, end)
    invariant rough == rough_in(taken)

    finding = take_sure(edit @findings) else break
    if finding is :rough(zero) { rough.push(zero.value) }
    spec middle = finding.to().value()
    taken.push(finding)
  }

  zeros = @gauge.finish(rough, @route.cell)
  finished = listings_of(zeros, @style)
  var next = 0
  for i, finding in taken {
    invariant lines.style == @style and lines.from == @reached and lines.to.value() <= middle
    invariant every later in i..taken.size { lines.to.value() <= taken[later].from().value() }
    invariant next == rough_in(taken[..i]).size

    prove rough == rough_in(taken[..i]) + rough_in([finding]) + rough_in(taken[i + 1..])
    match finding {
      :lines(listing) => lines.append(listing)
      :rough(_) => {
        lines.append(finished[next])
        next += 1
      }
    }
  }
}

spec fn rough_in(findings: [Zeros]) -> [Rough] {
  findings.flat_map(finding => if finding is :rough(zero) { [zero.value] } else { [] })
}
