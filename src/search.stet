// Sets up a scan of the real function, and words what it finds.
import big { Integer }
import math
import ./ball { Ball, floor_div }
import ./bracket { Bracket, Curve, Narrowed }
import ./height { Height, power_of_ten, shared_digits }
import ./ladder { Bits, Ladder }
import ./scan { Route, Scan }

pub const max_height = 100_000_000
pub type Digits = Int where 0 <= it <= 100_000

pub data Request {
  from: Height,
  to: Height,
  digits: Digits,
  step: Height? = none,
  max_bits: Bits? = none,
  shows_brackets: Bool = false,
}

// Values aim to be this many bits more accurate than a slope of 1 would need, so that the precision
// seldom has to be raised.
const margin_bits = 14

// The function, at heights that are in units of 1 / scale.
type Line { ladder: Ladder, scale: Integer } where scale.sign() > 0

Line is Curve {
  fn enclose(self, height: Integer, step_bits: Int) -> Ball {
    @ladder.value(height, @scale, accuracy_for(@scale, step_bits))
  }
}

fn accuracy_for(scale: Integer, step_bits: Int) -> Int {
  scale.magnitude.bit_length() - step_bits + margin_bits
}

// A sixth of the mean gap between zeros at this height, in hundredths.
fn default_step(height: Size) -> Height {
  mean_gap = math.tau / (F64(max(height, 50)) / math.tau).ln()
  Height { units: Integer.from_int(Int(mean_gap / 6.0 * 100.0)), places: 2 }
}

pub type Search {
  request: Request,
  line: Line,
  scan: Scan,
  // Heights are in units of 10^-places.
  places: Size,
  pub readonly zero_count: Size = 0,
  pub readonly undecided_count: Size = 0,
}

pub fn Search.new(request: Request) -> Search {
  require not request.from.is_above(request.to)
  require not request.to.is_above(Height.whole(max_height))

  whole =
    floor_div(request.to.units, power_of_ten(request.to.places)).to_int() else panic("it's modest")
  step = request.step else default_step(whole)

  // The places below the step's are for the search of a dip.
  places = max(max(request.digits, step.places + 10), max(request.from.places, request.to.places))
  scale = power_of_ten(places)
  route = Route {
    from: request.from.in_units(places),
    to: request.to.in_units(places),
    step: step.in_units(places),
    margin: if step.is_above(Height.whole(1)) { scale } else { step.in_units(places) },
    cell: power_of_ten(places - request.digits),
  }

  finest_bits = min(route.cell.magnitude.bit_length(), route.step.magnitude.bit_length())
  accuracy = accuracy_for(scale, finest_bits)
  line = Line { ladder: Ladder(whole + 2, accuracy, request.max_bits), scale }
  Search { request, line, scan: Scan(route), places }
}

pub fn Search.is_finished(self) -> Bool { @scan.is_finished() }

// Enough heights to keep the cores busy, and few enough that lines soon appear.
const batch_size = 192

// Goes on with the scan, and returns a line for each zero and each undecided height, in order.
pub fn Search.next_lines(edit self) -> List<Text> {
  batch = @scan.advance(@line, batch_size)
  @zero_count += batch.zeros.size
  @undecided_count += batch.undecided.size + batch.zeros.count(zero => zero.undecided is not none)

  var lines = List<Text>(), marked = 0
  for zero in batch.zeros {
    while batch.undecided.get(marked) is some(height)
        and height.compare(zero.bracket.high.height) < 0 {
      lines.push(@mark(height))
      marked += 1
    }

    lines.push(@describe(zero))
  }

  lines + batch.undecided[marked..].map(height => @mark(height))
}

fn Search.describe(self, zero: Narrowed) -> Text {
  bracket = zero.bracket
  shared = shared_digits(bracket.low.height, bracket.high.height, @places, @request.digits)
  digits = if shared is some(known) { "{known}" } else { "?" }
  if zero.undecided is some(height) { return "{digits}  {@signs(bracket)}  {@mark(height)}" }
  if @request.shows_brackets { "{digits}  {@signs(bracket)}" } else { digits }
}

fn Search.signs(self, bracket: Bracket) -> Text {
  order = if bracket.low.value.sign() == :negative { "< 0 <" } else { "> 0 >" }
  "Z({@exactly(bracket.low.height)}) {order} Z({@exactly(bracket.high.height)})"
}

fn Search.mark(self, height: Integer) -> Text { "undecided at {@exactly(height)}" }

fn Search.exactly(self, units: Integer) -> Height {
  Height { units, places: @places }.trimmed(@request.digits)
}
