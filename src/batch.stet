// Some records whose ends are to be shortened, with all that's needed to do so.
import big { Integer }
import parallel
import ./ball { Sign }
import ./chart { Chart }
import ./end { Edge, End, settle_by_chart }
import ./gauge { Gauge }
import ./record { Record, Zero, records_rise }
import ./short_listing { ShortLine, ShortListing, is_end_of, lines_have_records }
import ./style { Style }
import ./way { Way }

pub data Batch {
  records: [Record],
  // The ends have to stay between the first two heights, and not pass the third.
  from: Integer,
  to: Integer,
  start: Integer,
  style: Style,
  // How many places the ends should have.
  places: Size,
  gauge: read Gauge,
  chart: Chart?,
} where places <= style.places

pub spec fn Batch.is_in_order(self) -> Bool {
  @from.value() >= 0 and records_rise(@records, @from.value(), @to.value())
}

// Whether a line stays within the batch's range, and out of the way of the start and each zero.
pub spec fn Batch.has_room_for(self, line: ShortLine) -> Bool {
  line.is_within(@from.value(), @to.value())
    and line.stops_at(@start.value(), @start.value())
    and every record in @records { line.is_clear_of(record) }
}

const records_per_job = 64

pub fn Batch.lines(self) -> ShortListing {
  proved require @is_in_order()
  claim result.style == @style and lines_have_records(result.lines, @records)
  claim every line in result.lines { @has_room_for(line) }

  size = if @chart is none { 1 } else { records_per_job }
  parts = parallel.filled_by(
    @records.size.ceil_div(size),
    i => @lines_in(i * size, min((i + 1) * size, @records.size)),
  )
  var lines = ShortListing(@style)
  for i, part in parts {
    invariant lines.style == @style
      and lines_have_records(lines.lines, @records[..min(i * size, @records.size)])

    lines.append(part)
  }

  lines
}

// The lines for the records from one index up to another.
fn Batch.lines_in(self, first: Size, last: Size) -> ShortListing {
  require first <= last <= @records.size
  proved require @is_in_order()
  claim result.style == @style and lines_have_records(result.lines, @records[first..last])
  claim every line in result.lines { @has_room_for(line) }

  (lows, highs) = (@ends(first, last, :down), @ends(first, last, :up))
  var lines = ShortListing(@style)
  for i in 0..last - first {
    invariant lines.style == @style and lines_have_records(lines.lines, @records[first..first + i])
    invariant every line in lines.lines { @has_room_for(line) }

    match @records[first + i] {
      :zero(zero) => {
        (some(low), some(high)) = (lows[i], highs[i]) else panic("a zero has ends")
        lines.add_zero(zero, low, high)
      }
      :mark(height) => lines.mark(height)
    }
  }

  lines
}

// Whether an edge's limit keeps it within the range, and from passing the start or any zero.
spec fn Batch.limits(self, edge: Edge) -> Bool {
  @from.value() <= edge.limit.value() <= @to.value()
    and edge.stops_at(@start.value())
    and every record in @records {
      if record is :zero(other) {
        edge.stops_at((if edge.way == :up { other.low } else { other.high }).value())
      }
    }
}

spec fn Batch.has_end(self, index: Int, end: End?, way: Way) -> Bool {
  if @records.get(index) is some(:zero(zero)) and end is some(found) {
    is_end_of(found, zero, way, @style) and @limits(found.edge)
  } else {
    true
  }
}

// The lower or the upper end of each of those records that has ends.
fn Batch.ends(self, first: Size, last: Size, way: Way) -> List<End?> {
  require first <= last <= @records.size
  proved require @is_in_order()
  claim result.size == last - first
  claim every i, end in result { @has_end(first + i, end, way) and end?.is_settled != false }

  var ends = List.filled_by(last - first, i => @end(first + i, way))
  if @chart is some(chart) { settle_by_chart(edit ends, chart) }
  for i in 0..ends.size {
    if edit ends[i] is some(end) and not end.is_settled { @settle_by_ladder(edit end) }
  }

  ends
}

fn Batch.end(self, index: Size, way: Way) -> End? {
  proved require @is_in_order()
  claim @has_end(index, result, way)

  :zero(zero) = @records[index] else return none

  // A line with an undecided point keeps its full ends.
  places = if zero.undecided is none { @places } else { @style.places }
  End(@edge(index, zero, way), @style, places)
}

// A chart leaves so few ends that the ladder is then made for just the one.
fn Batch.settle_by_ladder(self, edit end: End) {
  claim end.is_settled and end.continues(old end)

  if @gauge.ladder_curve is some(curve) { return end.settle(curve) }

  var gauge = copy @gauge
  gauge.make_ladder()
  end.settle(gauge.curve())
}

// An end may move as far as its neighbor's full end, and `ends_do_not_cross` shows that's enough.
fn Batch.edge(self, index: Size, zero: Zero, way: Way) -> Edge {
  proved require @is_in_order() and @records.get(index) is some(:zero(own)) and identical(own, zero)
  claim result.is_of(zero, way) and result.has_room_for(result.height.value()) and @limits(result)

  sign: Sign = if zero.rises == (way == :up) { :positive } else { :negative }
  match way {
    :down => {
      below = @records[..index].last_where(record => record is :zero(_))
      free = if below is :zero(neighbor) { neighbor.high } else { @from }
      limit = if is_between(free, @start, zero.low) { @start } else { free }
      Edge { height: zero.low, inner: zero.high, limit, way, sign }
    }
    :up => {
      above = @records[index + 1..].first_where(record => record is :zero(_))
      free = if above is :zero(neighbor) { neighbor.low } else { @to }
      limit = if is_between(zero.high, @start, free) { @start } else { free }
      Edge { height: zero.high, inner: zero.low, limit, way, sign }
    }
  }
}

fn is_between(low: Integer, height: Integer, high: Integer) -> Bool {
  low.compare(height) <= 0 and height.compare(high) <= 0
}
