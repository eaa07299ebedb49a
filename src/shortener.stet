// Words a search's rows again, with shorter ends. It comes after the search and has a gauge of its
// own, so it can't change what's found.
import big { Integer, power }
import ./ball { floor_div }
import ./batch { Batch }
import ./chart { Chart }
import ./end { ends_do_not_cross }
import ./gauge { Gauge }
import ./height { power_of_ten, whole_of }
import ./row { Row, rows_rise }
import ./short_lines { Line, Lines, lines_have_rows }
import ./style { Style }

pub type Shortener {
  pub readonly style: Style,
  // How many places the ends should have.
  places: Size,
  pub readonly gauge: Gauge,
  // No bracket may have this height inside it.
  pub readonly start: Integer,
  // All the rows so far, and the lines for the first of them, whose full ends are up to `reached`.
  pub readonly rows: ProofOnly<List<Row>> = proof_only([]),
  pub readonly shown: ProofOnly<List<Line>> = proof_only([]),
  reached: Integer = Integer.from_int(0),
  // The next zero and any marks after it. How far its upper end may go isn't known yet.
  waiting: List<Row> = [],
  pub readonly is_finished: Bool = false,
} where places <= style.places
  claim @gauge.scale.value() == power(10, @style.places)
  claim @shown.size + @waiting.size == @rows.size
    and lines_have_rows(@shown, @rows[..@shown.size])
    and identical(@waiting, @rows[@shown.size..])
  claim every line in @shown {
    line.is_sound(@style) and line.stops_at(@start.value(), @start.value())
  }
  claim every line in @shown, row in @rows { line.is_clear_of(row) }
  claim every line in @shown {
    if line is :zero(zero, _, _) { zero.high.value() <= @reached.value() }
  }
  claim @reached.value() >= 0
    and if @waiting.is_empty() {
      @is_finished or @reached.value() == 0
    } else {
      not @is_finished and @waiting[0] is :zero(next) and @reached.value() <= next.low.value()
    }

// A short bracket contains the full one, and only has the start inside it if that does. If the full
// brackets don't overlap, nor do the short ones.
pub proof fn short_brackets_keep_the_rules(shortener: Shortener, from: Int, to: Int) {
  require rows_rise(shortener.rows, from, to)
  claim every line in shortener.shown {
    if line is :zero(zero, low, high) {
      (short, full) =
        ((low.height.value(), high.height.value()), (zero.low.value(), zero.high.value()))
      start = shortener.start.value()
      short.0 <= full.0 < full.1 <= short.1
        and (short.0 < start < short.1) == (full.0 < start < full.1)
    }
  }

  claim every j in 0..shortener.shown.size, i in 0..j {
    if shortener.shown[i] is :zero(_, _, end) and shortener.shown[j] is :zero(_, next, _) {
      end.height.value() <= next.height.value()
    }
  } by {
    if shortener.shown[i] is :zero(_, _, end) and shortener.shown[j] is :zero(_, next, _) {
      prove shortener.shown[i].is_clear_of(shortener.rows[j])
        and shortener.shown[j].is_clear_of(shortener.rows[i])
      ends_do_not_cross(end, next)
    }
  }
}

// The style and the gauge are the search's.
pub fn Shortener.new(style: Style, gauge: Gauge, start: Integer, places: Size) -> Shortener {
  proved require gauge.scale.value() == power(10, style.places)
  claim result.style == style and result.start == start and result.gauge.max_bits == gauge.max_bits
  claim result.rows.size == 0 and not result.is_finished

  cell = power_of_ten(style.places - min(places, style.digits))
  Shortener { style, places: min(places, style.places), gauge: gauge.for_cell(cell), start }
}

// Whether it's the same shortener, with any rows that it has had since.
pub spec fn Shortener.continues(self, earlier: Shortener) -> Bool {
  @style == earlier.style and @start == earlier.start and @gauge.is_like(earlier.gauge)
}

// Takes the next rows, and returns the lines that are ready. All the rows so far are between two
// heights. The upper one may go on rising until the last rows, and the lower until the first zero.
pub fn Shortener.next_lines(
  edit self,
  take rows: List<Row>,
  from: Integer,
  to: Integer,
  is_last: Bool,
) -> Lines {
  proved require not @is_finished
    and from.value() >= 0
    and rows_rise(@rows + rows, from.value(), to.value())
  claim @continues(old self) and @is_finished == is_last and identical(@rows, old @rows + old rows)
  claim result.style == @style and identical(@shown, old @shown + result.lines)
  claim every line in result.lines { line.is_within(from.value(), to.value()) }

  spec all = @rows + rows
  spec first = @shown.size
  var ready = @waiting + rows
  count = if is_last {
    ready.size
  } else {
    ready.find_last_where(row => row is :zero(_)) else ready.size
  }

  waiting = ready.split_off(count)
  prove first + ready.size + waiting.size == all.size
  prove identical(ready, all[first..first + ready.size])
  chart = @prepare_for(ready)
  batch = Batch {
    rows: ready,
    from: if @reached.compare(from) > 0 { @reached } else { from },
    to: if waiting.first() is :zero(next) { next.low } else { to },
    start: @start,
    style: @style,
    places: @places,
    gauge: @gauge,
    chart,
  }

  lines = batch.lines()
  proof earlier_lines_stay_clear(old self, all, from.value(), to.value())
  proof new_lines_are_clear(batch, lines.lines, all, first)
  if ready.last_where(row => row is :zero(_)) is :zero(last) { @reached = last.high }
  (@rows, @shown) = (proof_only(all), proof_only(@shown + lines.lines))
  (@waiting, @is_finished) = (waiting, is_last)
  lines
}

// The lines so far stop short of the zero that waits, and so of any that come later.
proof fn earlier_lines_stay_clear(shortener: Shortener, all: [Row], from: Int, to: Int) {
  require not shortener.is_finished, rows_rise(all, from, to)
  require all.size >= shortener.rows.size and identical(all[..shortener.rows.size], shortener.rows)
  claim every line in shortener.shown, row in all { line.is_clear_of(row) }
}

// Lines that keep within a range are clear of the rows that are outside it.
proof fn new_lines_are_clear(batch: Batch, lines: [Line], all: [Row], first: Int) {
  require first >= 0, first + batch.rows.size <= all.size
  require identical(batch.rows, all[first..first + batch.rows.size])
  require batch.is_in_order(), lines_have_rows(lines, batch.rows)
  require every line in lines { batch.has_room_for(line) }
  require every i, row in all {
    if row is :zero(zero) {
      zero.low.value() < zero.high.value()
        and (i >= first or zero.high.value() <= batch.from.value())
        and (i < first + batch.rows.size or batch.to.value() <= zero.low.value())
    }
  }

  claim every line in lines, row in all { line.is_clear_of(row) }
}

fn Shortener.may_move(self, row: Row) -> Bool {
  :zero(zero) = row else return false
  last_place = power_of_ten(@style.places - @places)
  zero.undecided is none
    and [zero.low, zero.high].any(end => floor_div(end, last_place).mul(last_place) != end)
}

// Zeros that are further apart than this on average are too few to share windows. Only the plain
// scan finds such zeros, and it costs more than the ladder does here.
const widest_gap = 16

// Makes a chart for these rows or else the ladder, unless none of their ends moves.
fn Shortener.prepare_for(edit self, rows: [Row]) -> Chart? {
  claim identical(self, Shortener { ..old self, gauge: @gauge }) and @gauge.is_like(old @gauge)

  if not rows.any(row => @may_move(row)) { return none }
  :zero(first) = rows.first_where(row => row is :zero(_)) else panic("one may move")
  :zero(last) = rows.last_where(row => row is :zero(_)) else panic("one may move")

  // A bracket that was fully narrowed has no whole number inside it, so its short ends are in the
  // same unit of height.
  (start, end) = (whole_of(first.low, @gauge.scale), whole_of(last.low, @gauge.scale) + 1)
  count = rows.count(row => row is :zero(_))
  @gauge.reach(last.high)
  if @gauge.budget is some(budget) and end - start <= widest_gap * count {
    return Chart(start, end, count, @gauge.scale, budget)
  }

  @gauge.make_ladder()
  none
}
