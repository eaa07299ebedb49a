// Words a search's rows again, with shorter ends. It comes after the search and has a gauge of its
// own, so it can't change what's found.
import big { Integer }
import parallel
import ./ball { Sign }
import ./end { Edge, End }
import ./gauge { Gauge }
import ./height { power_of_ten, shared_digits }
import ./row { Row, Zero }
import ./style { Style }
import ./survey { Way }

pub type Shortener {
  pub readonly style: Style,
  // How many places the ends should have.
  pub readonly places: Size,
  pub readonly gauge: Gauge,
  // No bracket may have this height inside it.
  pub readonly start: Integer,
  // The full upper end of the last zero that has been worded.
  reached: Integer? = none,
  // The next zero and any marks after it. How far its upper end may go isn't known yet.
  pub readonly waiting: List<Row> = [],
} where places <= style.places

// The style and the gauge are the search's.
pub fn Shortener.new(style: Style, gauge: Gauge, start: Integer, places: Size) -> Shortener {
  cell = power_of_ten(style.places - min(places, style.digits))
  Shortener { style, places: min(places, style.places), gauge: gauge.for_cell(cell), start }
}

// Takes the next rows of a range that starts at `from`, and returns the lines that are ready. If
// they're the last rows, `to` is where the range ends.
pub fn Shortener.next_text(edit self, take rows: List<Row>, from: Integer, to: Integer?) -> Text {
  var ready = replace(edit @waiting, [])
  ready.append(rows)
  if to is none and ready.find_last_where(row => row is :zero(_)) is some(last) {
    @waiting = ready.split_off(last)
  }

  batch = Batch {
    rows: ready,
    from: @reached else from,
    to: if @waiting.first() is :zero(next) { next.low } else { to else from },
  }

  if ready.last_where(row => row is :zero(_)) is :zero(last) {
    @reached = last.high
    @gauge.reach(last.high)
    @gauge.make_line()
  }

  parallel.filled_by(ready.size, i => @text_for(batch, i, i + 1)).join("")
}

// Rows whose ends have to stay between two heights.
data Batch { rows: [Row], from: Integer, to: Integer }

// The lines for the rows from one index up to another.
fn Shortener.text_for(self, batch: Batch, first: Size, last: Size) -> Text {
  lows = @ends(batch, first, last, :down)
  highs = @ends(batch, first, last, :up)
  var text = ""
  for i, row in batch.rows[first..last] {
    match row {
      :zero(zero) => {
        (some(low), some(high)) = (lows[i], highs[i]) else panic("a zero has ends")
        text.add(@zero_text(zero, low, high))
      }
      :mark(height) => text.add(@style.mark(height))
    }
  }

  text
}

// The lower or the upper end of each of those rows that has ends.
fn Shortener.ends(self, batch: Batch, first: Size, last: Size, way: Way) -> List<End?> {
  List.filled_by(last - first, i => {
    :zero(zero) = batch.rows[first + i] else return none

    // A line with an undecided point keeps its full ends.
    places = if zero.undecided is none { @places } else { @style.places }
    End(@edge(batch, first + i, zero, way), @style, places).settled(@gauge.curve())
  })
}

// An end may move as far as its neighbor's full end. Then the two can't cross, since the one with
// fewer places is also a height that the other could have been rounded to.
fn Shortener.edge(self, batch: Batch, index: Size, zero: Zero, way: Way) -> Edge {
  sign: Sign = if zero.rises == (way == :up) { :positive } else { :negative }
  match way {
    :down => {
      below = batch.rows[..index].last_where(row => row is :zero(_))
      free = if below is :zero(neighbor) { neighbor.high } else { batch.from }
      limit = if is_between(free, @start, zero.low) { @start } else { free }
      Edge { height: zero.low, inner: zero.high, limit, way, sign }
    }
    :up => {
      above = batch.rows[index + 1..].first_where(row => row is :zero(_))
      free = if above is :zero(neighbor) { neighbor.low } else { batch.to }
      limit = if is_between(zero.high, @start, free) { @start } else { free }
      Edge { height: zero.high, inner: zero.low, limit, way, sign }
    }
  }
}

fn is_between(low: Integer, height: Integer, high: Integer) -> Bool {
  low.compare(height) <= 0 and height.compare(high) <= 0
}

fn Shortener.zero_text(self, zero: Zero, low: End, high: End) -> Text {
  shared = shared_digits(zero.low, zero.high, @style.places, @style.digits)
  digits = if shared is some(known) { "{known}" } else { "?" }
  order = if zero.rises { ") < 0 < Z(" } else { ") > 0 > Z(" }
  rest = if zero.undecided is some(height) { "  {@style.mark(height)}" } else { "\n" }
  "{digits}  Z({low.text()}{order}{high.text()}){rest}"
}
