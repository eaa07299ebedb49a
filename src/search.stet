// Sets up a scan of the real function, and words what it finds.
import big { Integer }
import math
import parallel
import ./ball { Ball, floor_div }
import ./bracket { Curve, Narrowed, narrow }
import ./finding { Finding }
import ./height { Height, power_of_ten }
import ./ladder { Bits, Ladder, accuracy_for, bits_for }
import ./newton { Rough, refine }
import ./scan { Batch, Route, Scan }
import ./style { Style }
import ./sweep { Sweep }

pub const max_height = 100_000_000
pub type Digits = Int where 0 <= it <= 100_000

pub data Request {
  from: Height,
  to: Height,
  digits: Digits,
  step: Height? = none,
  max_bits: Bits? = none,
  shows_brackets: Bool = false,
}

// The function, at heights that are in units of 1 / scale.
type Line { ladder: Ladder, scale: Integer } where scale.sign() > 0

Line is Curve {
  fn enclose(self, height: Integer, step_bits: Int) -> Ball {
    @ladder.value(height, @scale, accuracy_for(@scale, step_bits))
  }
}

// A sixth of the mean gap between zeros at this height, in hundredths.
fn default_step(height: Size) -> Height {
  mean_gap = math.tau / (F64(max(height, 50)) / math.tau).ln()
  Height { units: Integer.from_int(Int(mean_gap / 6.0 * 100.0)), places: 2 }
}

pub type Search {
  request: Request,
  route: Route,
  style: Style,
  // Heights are in units of 1 / scale.
  scale: Integer,
  // What the ladder is for. Few searches need it, so it's only made when one does.
  top: Size,
  accuracy: Size,
  line: Line? = none,
  // The work that's left, in order: a plain scan, what the sweep has found, and the sweep.
  scan: Scan?,
  findings: Deque<Finding> = Deque(),
  sweep: Sweep?,
  pub readonly zero_count: Size = 0,
  pub readonly undecided_count: Size = 0,
}

pub fn Search.new(request: Request) -> Search {
  require not request.from.is_above(request.to)
  require not request.to.is_above(Height.whole(max_height))

  whole =
    floor_div(request.to.units, power_of_ten(request.to.places)).to_int() else panic("it's modest")
  step = request.step else default_step(whole)

  // The places below the step's are for the search of a dip.
  places = max(max(request.digits, step.places + 10), max(request.from.places, request.to.places))
  scale = power_of_ten(places)
  route = Route {
    from: request.from.in_units(places),
    to: request.to.in_units(places),
    step: step.in_units(places),
    margin: if step.is_above(Height.whole(1)) { scale } else { step.in_units(places) },
    cell: power_of_ten(places - request.digits),
  }

  finest_bits = min(route.cell.magnitude.bit_length(), route.step.magnitude.bit_length())
  accuracy = accuracy_for(scale, finest_bits)
  top = whole + 2

  // The sweep's numbers have a fixed length, so it can't keep to a tight limit on precision.
  is_limited = request.max_bits is some(limit) and limit < 4 * bits_for(top, accuracy)
  style = Style { places, digits: request.digits, shows_brackets: request.shows_brackets }
  sweep = if is_limited { none } else { Sweep(route, scale, style) }
  scan: Scan? = if sweep is none { Scan(route) } else { none }
  Search { request, route, style, scale, top, accuracy, scan, sweep }
}

pub fn Search.is_finished(self) -> Bool {
  @scan is none and @findings.is_empty() and @sweep is none
}

fn Search.take_line(edit self) -> Line {
  @line.take() else Line { ladder: Ladder(@top, @accuracy, @request.max_bits), scale: @scale }
}

// Enough heights or brackets to keep the cores busy, and few enough that lines soon appear.
const batch_size = 192

// Goes on with the search, and returns a line for each zero and each undecided height, in order.
// An item may have several lines.
pub fn Search.next_lines(edit self) -> List<Text> {
  if @scan.take() is some(scan) { return [@scan_on(scan)] }

  // A run of unsure steps is scanned as one, since the samples that they share may be undecided.
  is_open = @findings.last() is :unsure(_, _)
  if (@findings.is_empty() or is_open) and edit @sweep is some(sweep) {
    for finding in take sweep.advance() { @findings.push_back(finding) }
    if sweep.is_finished() { @sweep = none }
    return []
  }

  if @findings.first() is :unsure(from, _) { @start_scan(from) }
  @found_lines()
}

fn Search.start_scan(edit self, from: Integer) {
  var to = from
  while @findings.first() is :unsure(_, last) {
    to = last
    _ = @findings.pop_front()
  }

  @scan = Scan(Route { ..@route, from, to })
}

fn Search.scan_on(edit self, take scan: Scan) -> Text {
  line = @take_line()
  batch = scan.advance(line, batch_size)
  @line = line
  if not scan.is_finished() { @scan = scan }
  @batch_lines(batch)
}

// The lines for the findings up to the next that's unsure.
fn Search.found_lines(edit self) -> List<Text> {
  var lines = List<Text>(), places = List<Size>(), rough = List<Rough>()
  while @scan is none and rough.size < batch_size and @findings.first() is not :unsure(_, _) {
    finding = @findings.pop_front() else break
    match take finding {
      :lines(listing) => {
        lines.push(listing.text)
        @zero_count += listing.zero_count
      }
      :rough(zero) => {
        places.push(lines.size)
        lines.push("")
        rough.push(zero.value)
      }
      :unsure(_, _) => panic("the loop stops at one")
    }
  }

  if rough.is_empty() { return lines }
  brackets = refine(rough, @scale, @route.cell, @accuracy)
  var zeros = brackets.map(bracket => Narrowed { bracket, undecided: none })
  if not brackets.all(bracket => bracket.fits_in(@route.cell)) {
    line = @take_line()
    zeros = parallel.map(brackets, bracket => narrow(line, bracket, @route.cell))
    @line = line
  }

  texts = parallel.map(zeros, zero => @style.describe(zero))
  for i, zero in zeros {
    @count(zero)
    lines[places[i]] = texts[i]
  }

  lines
}

fn Search.batch_lines(edit self, batch: Batch) -> Text {
  @undecided_count += batch.undecided.size
  var lines = "", marked = 0
  for zero in batch.zeros {
    while batch.undecided.get(marked) is some(height)
        and height.compare(zero.bracket.high.height) < 0 {
      lines.add(@style.mark(height))
      marked += 1
    }

    lines.add(@zero_line(zero))
  }

  for height in batch.undecided[marked..] { lines.add(@style.mark(height)) }
  lines
}

// Counts a zero, and returns its line.
fn Search.zero_line(edit self, zero: Narrowed) -> Text {
  @count(zero)
  @style.describe(zero)
}

fn Search.count(edit self, zero: Narrowed) {
  @zero_count += 1
  @undecided_count += Int(zero.undecided is not none)
}
