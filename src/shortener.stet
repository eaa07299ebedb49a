// Words a search's rows again, with shorter ends. It comes after the search and has a gauge of its
// own, so it can't change what's found.
import big { Integer }
import parallel
import ./ball { Sign, floor_div }
import ./chart { Chart }
import ./end { Edge, End, settle_by_chart }
import ./gauge { Gauge }
import ./height { power_of_ten, shared_digits }
import ./row { Row, Zero }
import ./style { Style }
import ./survey { Way }

pub type Shortener {
  pub readonly style: Style,
  // How many places the ends should have.
  pub readonly places: Size,
  pub readonly gauge: Gauge,
  // No bracket may have this height inside it.
  pub readonly start: Integer,
  // The full upper end of the last zero that has been worded.
  reached: Integer? = none,
  // The next zero and any marks after it. How far its upper end may go isn't known yet.
  pub readonly waiting: List<Row> = [],
} where places <= style.places

// The style and the gauge are the search's.
pub fn Shortener.new(style: Style, gauge: Gauge, start: Integer, places: Size) -> Shortener {
  cell = power_of_ten(style.places - min(places, style.digits))
  Shortener { style, places: min(places, style.places), gauge: gauge.for_cell(cell), start }
}

// Takes the next rows of a range that starts at `from`, and returns the lines that are ready. If
// they're the last rows, `to` is where the range ends.
pub fn Shortener.next_text(edit self, take rows: List<Row>, from: Integer, to: Integer?) -> Text {
  var ready = replace(edit @waiting, [])
  ready.append(rows)
  if to is none and ready.find_last_where(row => row is :zero(_)) is some(last) {
    @waiting = ready.split_off(last)
  }

  chart = @prepare_for(ready)
  batch = Batch {
    rows: ready,
    from: @reached else from,
    to: if @waiting.first() is :zero(next) { next.low } else { to else from },
    chart,
  }

  if ready.last_where(row => row is :zero(_)) is :zero(last) { @reached = last.high }
  size = if batch.chart is none { 1 } else { rows_per_job }
  parallel
    .filled_by(
      ready.size.ceil_div(size),
      i => @text_for(batch, i * size, min((i + 1) * size, ready.size)),
    )
    .join("")
}

const rows_per_job = 64

fn Shortener.may_move(self, row: Row) -> Bool {
  :zero(zero) = row else return false
  last_place = power_of_ten(@style.places - @places)
  zero.undecided is none
    and [zero.low, zero.high].any(end => floor_div(end, last_place).mul(last_place) != end)
}

// Zeros that are further apart than this on average are too few to share windows. Only the plain
// scan finds such zeros, and it costs more than the ladder does here.
const widest_gap = 16

// Makes a chart for these rows or else the ladder, unless none of their ends moves.
fn Shortener.prepare_for(edit self, rows: [Row]) -> Chart? {
  if not rows.any(row => @may_move(row)) { return none }
  :zero(first) = rows.first_where(row => row is :zero(_)) else panic("one may move")
  :zero(last) = rows.last_where(row => row is :zero(_)) else panic("one may move")

  // A bracket that was fully narrowed has no whole number inside it, so its short ends are in the
  // same unit of height.
  (start, end) = (@gauge.whole_of(first.low), @gauge.whole_of(last.low) + 1)
  count = rows.count(row => row is :zero(_))
  @gauge.reach(last.high)
  if @gauge.budget is some(budget) and end - start <= widest_gap * count {
    return Chart(start, end, count, @gauge.scale, budget)
  }

  @gauge.make_line()
  none
}

// Rows whose ends have to stay between two heights.
data Batch { rows: [Row], from: Integer, to: Integer, chart: Chart? }

// The lines for the rows from one index up to another.
fn Shortener.text_for(self, batch: Batch, first: Size, last: Size) -> Text {
  lows = @ends(batch, first, last, :down)
  highs = @ends(batch, first, last, :up)
  var text = ""
  for i, row in batch.rows[first..last] {
    match row {
      :zero(zero) => {
        (some(low), some(high)) = (lows[i], highs[i]) else panic("a zero has ends")
        text.add(@zero_text(zero, low, high))
      }
      :mark(height) => text.add(@style.mark(height))
    }
  }

  text
}

// The lower or the upper end of each of those rows that has ends.
fn Shortener.ends(self, batch: Batch, first: Size, last: Size, way: Way) -> List<End?> {
  var ends: List<End?> = List.filled_by(last - first, i => {
    :zero(zero) = batch.rows[first + i] else return none

    // A line with an undecided point keeps its full ends.
    places = if zero.undecided is none { @places } else { @style.places }
    End(@edge(batch, first + i, zero, way), @style, places)
  })

  if batch.chart is some(chart) { settle_by_chart(edit ends, chart) }
  for edit end in ends {
    if edit end is some(open) and not open.is_settled { @settle_by_ladder(edit open) }
  }

  ends
}

// A chart leaves so few ends that the ladder is then made for just the one.
fn Shortener.settle_by_ladder(self, edit end: End) {
  if @gauge.line is some(line) { return end.settle(line) }

  var gauge = copy @gauge
  gauge.make_line()
  end.settle(gauge.curve())
}

// An end may move as far as its neighbor's full end. Then the two can't cross, since the one with
// fewer places is also a height that the other could have been rounded to.
fn Shortener.edge(self, batch: Batch, index: Size, zero: Zero, way: Way) -> Edge {
  sign: Sign = if zero.rises == (way == :up) { :positive } else { :negative }
  match way {
    :down => {
      below = batch.rows[..index].last_where(row => row is :zero(_))
      free = if below is :zero(neighbor) { neighbor.high } else { batch.from }
      limit = if is_between(free, @start, zero.low) { @start } else { free }
      Edge { height: zero.low, inner: zero.high, limit, way, sign }
    }
    :up => {
      above = batch.rows[index + 1..].first_where(row => row is :zero(_))
      free = if above is :zero(neighbor) { neighbor.low } else { batch.to }
      limit = if is_between(zero.high, @start, free) { @start } else { free }
      Edge { height: zero.high, inner: zero.low, limit, way, sign }
    }
  }
}

fn is_between(low: Integer, height: Integer, high: Integer) -> Bool {
  low.compare(height) <= 0 and height.compare(high) <= 0
}

fn Shortener.zero_text(self, zero: Zero, low: End, high: End) -> Text {
  shared = shared_digits(zero.low, zero.high, @style.places, @style.digits)
  digits = if shared is some(known) { "{known}" } else { "?" }
  order = if zero.rises { ") < 0 < Z(" } else { ") > 0 > Z(" }
  rest = if zero.undecided is some(height) { "  {@style.mark(height)}" } else { "\n" }
  "{digits}  Z({low.text()}{order}{high.text()}){rest}"
}
