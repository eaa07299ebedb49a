// Lists the zeros that are nearest to a height, on one side of it or both.
import big { Integer, power }
import ./gauge { Gauge }
import ./height { Height, power_of_ten }
import ./ladder { Bits }
import ./listing { Entry, Listing }
import ./pace { height_above }
import ./scan { Route }
import ./search { Digits, default_step, dip_places, max_height, route_for, style_for }
import ./style { Style }
import ./survey { Survey }
import ./walk { Walk }

// A count of 0 means that the side isn't searched.
pub data Request {
  height: Height,
  before: Size = 0,
  after: Size = 0,
  skip: Size = 0,
  digits: Digits,
  step: Height? = none,
  max_bits: Bits? = none,
  shows_brackets: Bool = false,
} where not height.is_above(Height.whole(max_height)), skip == 0 or before == 0 or after == 0

pub type Nearest {
  pub readonly request: Request,
  pub readonly style: Style,
  gauge: Gauge,
  pub readonly below: Walk,
  pub readonly above: Walk,
  // The work that's left, in order: lines that wait, from the last to the first, then zeros that
  // have been found, and then the walk upward.
  held: List<Listing>,
  queue: Survey,
  // The lines so far, whose zeros are all below `reached`.
  pub readonly listed: ProofOnly<List<Entry>> = proof_only([]),
  reached: Integer,
  pub readonly zero_count: Size = 0,
  pub readonly undecided_count: Size = 0,
}

// This finds all the zeros below the height, since the last of them has the first line.
pub fn Nearest.new(request: Request) -> Nearest {
  height = request.height
  zeros_above = if request.after == 0 { 0 } else { request.skip + request.after }
  highest = if zeros_above == 0 {
    height.whole_part()
  } else {
    height_above(height.whole_part() + 1, zeros_above)
  }

  step = request.step else default_step(highest)
  style = style_for(height, height, step, request.digits, request.shows_brackets)

  // A sample in a dip may end the range, so it mustn't have more places when the digits do.
  grain = power_of_ten(style.places - step.places - dip_places)
  start = Route { ..route_for(height, height, step, style), grain }
  var gauge = Gauge(power_of_ten(style.places), start, highest, request.max_bits)
  var below = Walk(:down, start, style, request.skip, request.before)
  var above = Walk(:up, start, style, request.skip, request.after)

  // Eight zeros take no longer to narrow than one, so the nearest on both sides go together.
  var queue = below.next_round(edit gauge)
  queue.extend(above.next_round(edit gauge), :up)

  var held = List<Listing>()
  while not below.is_finished() {
    var round = below.next_round(edit gauge)
    while not round.is_empty() {
      held.push(round.take_batch(:down).lines(start.cell, edit gauge))
    }
  }

  reached = copy below.far
  Nearest { request, style, gauge, below, above, held, queue, reached }
}

pub fn Nearest.is_finished(self) -> Bool {
  @held.is_empty() and @queue.is_empty() and @above.is_finished()
}

// Goes on with the search, and returns a line for each zero and each undecided height, in order.
pub fn Nearest.next_lines(edit self) -> Listing {
  if @held.is_empty() and @queue.is_empty() { @queue = @above.next_round(edit @gauge) }
  lines = @held.pop() else @queue.take_batch(:up).lines(@above.start.cell, edit @gauge)
  @zero_count += lines.zero_count
  @undecided_count += lines.undecided_count
  @listed = proof_only(@listed + lines.entries)
  @reached = lines.to
  lines
}

// The range that holds the listed zeros, and no other that the scan has found.
pub fn Nearest.range(self) -> (Height, Height) {
  from = if @request.before > 0 { @below.far } else { @above.near }
  to = if @request.after > 0 { @above.far } else { @below.near }
  (@as_height(from), @as_height(to))
}

fn Nearest.as_height(self, units: Integer) -> Height {
  if units == @above.start.from { return @request.height }
  Height { units, places: @style.places }.trimmed(0)
}
