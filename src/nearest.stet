// Lists the zeros that are nearest to a height, on one side of it or both.
import big { Integer, power }
import ./gauge { Gauge }
import ./height { Height, max_height, power_of_ten }
import ./lister { Lister }
import ./listing { Entry, Listing, is_in_order, zeros_above, zeros_are_on_one_side, zeros_below }
import ./pace { height_above }
import ./pair { pair_places }
import ./route { Route }
import ./settings { Settings, default_step, is_in_units, route_for, style_for }
import ./style { Style }
import ./survey { Survey, is_on_same_sides, singles_above, singles_below }
import ./walk { Walk }

// A count of 0 means that the side isn't searched.
pub data Request {
  height: Height,
  before: Size = 0,
  after: Size = 0,
  skip: Size = 0,
  settings: Settings,
} where not height.is_above(Height.whole(max_height)), skip == 0 or before == 0 or after == 0

pub type Nearest {
  pub readonly request: Request,
  pub readonly style: Style,
  pub readonly gauge: Gauge,
  pub readonly below: Walk,
  pub readonly above: Walk,
  // The work that's left, in order: lines that wait, from the last to the first, then zeros that
  // have been found, and then the walk upward.
  held: List<Listing>,
  queue: Survey,
  // The lines so far, whose zeros are all below `reached`.
  pub readonly listed: ProofOnly<List<Entry>> = proof_only([]),
  reached: Integer,
  pub readonly zero_count: Size = 0,
  pub readonly undecided_count: Size = 0,
}
  // The walks and the lines are the ones that were asked for.
  claim is_in_units(@request.height, @above.start.from, @style) and @below.start == @above.start
  claim @below.way == :down and @below.asked == @request.before and @below.style == @style
  claim @above.way == :up and @above.asked == @request.after and @above.style == @style
  claim @style.digits == @request.settings.digits and @style.ends == @request.settings.ends
  claim @gauge.max_bits == @request.settings.max_bits
  claim @gauge.scale.value() == power(10, @style.places)
  claim @below.is_finished()
  claim @request.before == 0 or @request.after == 0 or @above.skips == 0

  // The lines and the work that's left are in order, within the range.
  claim is_in_order(@listed, @style, @low(), @reached.value())
  claim lines_fall(@held, @style, min(@queue.from.value(), @height()), @reached.value())
    or (@held.is_empty() and @reached.value() <= @queue.from.value())
  claim @queue.style == @style and @queue.to.value() == @high()

  // Each zero that a walk has found is listed, or is still to be, on that walk's side.
  claim zeros_below(@listed, @style, @height())
      + zero_total(@held)
      + singles_below(@queue.zeros, @height())
    >= @below.found
  claim zeros_above(@listed, @style, @height()) + singles_above(@queue.zeros, @height())
    >= @above.found
  claim @zero_count + zero_total(@held) + @queue.zeros.size == @below.found + @above.found
  claim @zero_count == @listed.count(entry => entry is not :mark(_))
  claim @undecided_count == @listed.count(entry => entry.is_undecided())

// The height that was given, and the ends of the summary's range.
spec fn Nearest.height(self) -> Int { @above.start.from.value() }

spec fn Nearest.low(self) -> Int {
  (if @request.before > 0 { @below.far } else { @above.near }).value()
}

spec fn Nearest.high(self) -> Int {
  (if @request.after > 0 { @above.far } else { @below.near }).value()
}

spec fn zero_total(held: [Listing]) -> Int { held.sum(lines => lines.zero_count) }

// Whether the lines go down from one height to another, and each is below any earlier one.
spec fn lines_fall(held: [Listing], style: Style, from: Int, to: Int) -> Bool {
  to <= from
    and (every lines in held {
      lines.style == style and to <= lines.from.value() and lines.to.value() <= from
    })
    and every j in 0..held.size, i in 0..j { held[j].to.value() <= held[i].from.value() }
}

// No side has more zeros than were asked for, and one only has fewer if it's short. Together they
// have all the zeros that are listed, so no bracket has the height inside it.
pub proof fn counts_are_as_asked(search: Nearest) {
  require search.is_finished()
  claim {
    below = zeros_below(search.listed, search.style, search.height())
    above = zeros_above(search.listed, search.style, search.height())
    below <= search.request.before
      and above <= search.request.after
      and (below < search.request.before) == search.below.is_short()
      and (above < search.request.after) == search.above.is_short()
      and below + above == search.zero_count
  }
}

// No two brackets overlap, and none is outside the summary's range.
pub proof fn zeros_are_in_range(search: Nearest) {
  claim is_in_order(search.listed, search.style, search.low(), search.high())

  // So going on outward from an end of that range can't list one of them again.
  claim if search.request.before == 0 { search.height() <= search.low() }
  claim if search.request.after == 0 { search.high() <= search.height() }
}

// This finds all the zeros below the height, since the last of them has the first line.
pub fn Nearest.new(request: Request) -> Nearest {
  claim result.request == request and result.listed == []

  height = request.height
  count_above = if request.after == 0 { 0 } else { request.skip + request.after }
  highest = if count_above == 0 {
    height.whole_part()
  } else {
    height_above(height.whole_part() + 1, count_above)
  }

  step = request.settings.step else default_step(highest)
  style = style_for(height, height, step, request.settings)

  // A sample that splits a pair may end the range, so it mustn't have more places when the digits
  // do.
  grain = power_of_ten(style.places - step.places - pair_places)
  start = Route { ..route_for(height, height, step, style), grain }
  var gauge = Gauge(power_of_ten(style.places), start, highest, request.settings.max_bits)
  var below = Walk(:down, start, style, request.skip, request.before)
  var above = Walk(:up, start, style, request.skip, request.after)

  // Eight zeros take no longer to narrow than one, so the nearest on both sides go together.
  var queue = below.next_round(edit gauge)
  prove singles_below(queue.zeros, start.from.value()) == below.found
  if request.before > 0 and request.after > 0 {
    upper = above.next_round(edit gauge)
    prove singles_above(upper.zeros, start.from.value()) == above.found
    queue.extend(upper, :up)
  }

  prove singles_below(queue.zeros, start.from.value()) >= below.found
  prove singles_above(queue.zeros, start.from.value()) >= above.found

  held = remaining_lines(edit below, edit gauge)
  reached = copy below.far
  Nearest { request, style, gauge, below, above, held, queue, reached }
}

// Finishes a walk downward. Its zeros are worded as they come, since lines take less room.
fn remaining_lines(edit walk: Walk, edit gauge: Gauge) -> List<Listing> {
  proved require walk.way == :down and gauge.scale.value() == power(10, walk.style.places)
  proved require walk.skips == 0 or walk.is_finished()
  claim walk.near == (old walk).near
  claim gauge.is_like(old gauge) and walk.continues(old walk) and walk.is_finished()
  claim lines_fall(result, walk.style, (old walk).far.value(), walk.far.value())
  claim zero_total(result) == walk.found - (old walk).found

  var held = List<Listing>()
  while not walk.is_finished() {
    invariant gauge.is_like(old gauge) and walk.continues(old walk) and walk.near == (old walk).near
    invariant walk.skips == 0 or walk.is_finished()
    invariant lines_fall(held, walk.style, (old walk).far.value(), walk.far.value())
    invariant zero_total(held) == walk.found - (old walk).found

    var round = walk.next_round(edit gauge)
    while not round.is_empty() {
      invariant gauge.is_like(old gauge) and round.style == walk.style and round.from == walk.far
      invariant lines_fall(held, walk.style, (old walk).far.value(), round.to.value())
      invariant zero_total(held) + round.zeros.size == walk.found - (old walk).found

      held.push(round.take_batch(:down).lines(walk.start.cell, edit gauge))
    }
  }

  held
}

pub Nearest is Lister {
  Request = Request

  spec fn request(self) -> Request { @request }
  fn style(self) -> Style { @style }
  spec fn listed(self) -> [Entry] { @listed }

  fn gauge(self) -> read Gauge {
    claim result.max_bits == @request.settings.max_bits

    @gauge
  }

  fn start(self) -> read Integer {
    claim is_in_units(@request.height, result, @style)

    @above.start.from
  }

  fn from(self) -> read Integer {
    if @request.before > 0 { @below.far } else { @above.near }
  }

  fn to(self) -> read Integer {
    if @request.after > 0 { @above.far } else { @below.near }
  }

  fn is_finished(self) -> Bool {
    @held.is_empty() and @queue.is_empty() and @above.is_finished()
  }

  fn next_lines(edit self) -> Listing {
    if @held.is_empty() and @queue.is_empty() { @queue = @above.next_round(edit @gauge) }
    spec held = @held
    spec queue = @queue
    lines = if @held.pop() is some(waiting) {
      proof zeros_are_on_one_side(waiting, @height())
      waiting
    } else {
      batch = @queue.take_batch(:up)
      worded = batch.lines(@above.start.cell, edit @gauge)
      prove is_on_same_sides(worded.entries, batch.zeros, @style, @height())
      prove singles_below(queue.zeros, @height())
        == singles_below(batch.zeros, @height()) + singles_below(@queue.zeros, @height())
      prove singles_above(queue.zeros, @height())
        == singles_above(batch.zeros, @height()) + singles_above(@queue.zeros, @height())
      worded
    }

    prove zero_total(held) == zero_total(@held) + if held.is_empty() { 0 } else { lines.zero_count }
    prove zeros_below(lines.entries, @style, @height())
        + zero_total(@held)
        + singles_below(@queue.zeros, @height())
      >= zero_total(held) + singles_below(queue.zeros, @height())
    prove zeros_above(lines.entries, @style, @height()) + singles_above(@queue.zeros, @height())
      >= singles_above(queue.zeros, @height())
    prove singles_below(queue.zeros, @height()) >= singles_below(old @queue.zeros, @height())
    prove singles_above(queue.zeros, @height()) - @above.found
      >= singles_above(old @queue.zeros, @height()) - old @above.found
    @zero_count += lines.zero_count
    @undecided_count += lines.undecided_count
    @listed = proof_only(@listed + lines.entries)
    @reached = lines.to
    lines
  }
}

// The range that holds the listed zeros, and no other that the scan has found.
pub fn Nearest.range(self) -> (Height, Height) {
  claim is_in_units(result.0, if @request.before > 0 { @below.far } else { @above.near }, @style)
  claim is_in_units(result.1, if @request.after > 0 { @above.far } else { @below.near }, @style)

  (@as_height(@from()), @as_height(@to()))
}

fn Nearest.as_height(self, units: Integer) -> Height {
  if units == @above.start.from { return @request.height }
  Height { units, places: @style.places }.trimmed(0)
}
