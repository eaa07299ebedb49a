// Words a search's records again, with shorter ends. It comes after the search and has a gauge of
// its own, so it can't change what's found.
import big { Integer, power }
import ./ball { floor_div }
import ./batch { Batch }
import ./chart { Chart }
import ./end { ends_do_not_cross }
import ./gauge { Gauge }
import ./height { power_of_ten, whole_of }
import ./record { Record, records_rise }
import ./short_listing { ShortLine, ShortListing, lines_have_records }
import ./style { Style }

pub type Shortener {
  pub readonly style: Style,
  // How many places the ends should have.
  places: Size,
  pub readonly gauge: Gauge,
  // No bracket may have this height inside it.
  pub readonly start: Integer,
  // All the records so far, and the lines for the first of them, whose full ends are up to
  // `reached`.
  pub readonly records: ProofOnly<List<Record>> = proof_only([]),
  pub readonly shown: ProofOnly<List<ShortLine>> = proof_only([]),
  reached: Integer = Integer.from_int(0),
  // The next zero and any marks after it. How far its upper end may go isn't known yet.
  waiting: List<Record> = [],
  pub readonly is_finished: Bool = false,
} where places <= style.places
  claim @gauge.scale.value() == power(10, @style.places)
  claim @shown.size + @waiting.size == @records.size
    and lines_have_records(@shown, @records[..@shown.size])
    and identical(@waiting, @records[@shown.size..])
  claim every line in @shown {
    line.is_sound(@style) and line.stops_at(@start.value(), @start.value())
  }
  claim every line in @shown, record in @records { line.is_clear_of(record) }
  claim every line in @shown {
    if line is :zero(zero, _, _) { zero.high.value() <= @reached.value() }
  }
  claim @reached.value() >= 0
    and if @waiting.is_empty() {
      @is_finished or @reached.value() == 0
    } else {
      not @is_finished and @waiting[0] is :zero(next) and @reached.value() <= next.low.value()
    }

// A short bracket contains the full one, and only has the start inside it if that does. If the full
// brackets don't overlap, nor do the short ones.
pub proof fn short_brackets_keep_the_rules(shortener: Shortener, from: Int, to: Int) {
  require records_rise(shortener.records, from, to)
  claim every line in shortener.shown {
    if line is :zero(zero, low, high) {
      (short, full) =
        ((low.height.value(), high.height.value()), (zero.low.value(), zero.high.value()))
      start = shortener.start.value()
      short.0 <= full.0 < full.1 <= short.1
        and (short.0 < start < short.1) == (full.0 < start < full.1)
    }
  }

  claim every j in 0..shortener.shown.size, i in 0..j {
    if shortener.shown[i] is :zero(_, _, end) and shortener.shown[j] is :zero(_, next, _) {
      end.height.value() <= next.height.value()
    }
  } by {
    if shortener.shown[i] is :zero(_, _, end) and shortener.shown[j] is :zero(_, next, _) {
      prove shortener.shown[i].is_clear_of(shortener.records[j])
        and shortener.shown[j].is_clear_of(shortener.records[i])
      ends_do_not_cross(end, next)
    }
  }
}

// The style and the gauge are the search's.
pub fn Shortener.new(style: Style, gauge: Gauge, start: Integer, places: Size) -> Shortener {
  proved require gauge.scale.value() == power(10, style.places)
  claim result.style == style and result.start == start and result.gauge.max_bits == gauge.max_bits
  claim result.records.size == 0 and not result.is_finished

  cell = power_of_ten(style.places - min(places, style.digits))
  Shortener { style, places: min(places, style.places), gauge: gauge.for_cell(cell), start }
}

// Whether it's the same shortener, with any records that it has had since.
pub spec fn Shortener.continues(self, earlier: Shortener) -> Bool {
  @style == earlier.style and @start == earlier.start and @gauge.is_like(earlier.gauge)
}

// Takes the next records, and returns the lines that are ready. All the records so far are between
// two heights. The upper one may go on rising until the last records, and the lower until the first
// zero.
pub fn Shortener.next_lines(
  edit self,
  take records: List<Record>,
  from: Integer,
  to: Integer,
  is_last: Bool,
) -> ShortListing {
  proved require not @is_finished
    and from.value() >= 0
    and records_rise(@records + records, from.value(), to.value())
  claim @continues(old self)
    and @is_finished == is_last
    and identical(@records, old @records + old records)
  claim result.style == @style and identical(@shown, old @shown + result.lines)
  claim every line in result.lines { line.is_within(from.value(), to.value()) }

  spec all = @records + records
  spec first = @shown.size
  var ready = @waiting + records
  count = if is_last {
    ready.size
  } else {
    ready.find_last_where(record => record is :zero(_)) else ready.size
  }

  waiting = ready.split_off(count)
  prove first + ready.size + waiting.size == all.size
  prove identical(ready, all[first..first + ready.size])
  chart = @prepare_for(ready)
  batch = Batch {
    records: ready,
    from: if @reached.compare(from) > 0 { @reached } else { from },
    to: if waiting.first() is :zero(next) { next.low } else { to },
    start: @start,
    style: @style,
    places: @places,
    gauge: @gauge,
    chart,
  }

  lines = batch.lines()
  proof earlier_lines_stay_clear(old self, all, from.value(), to.value())
  proof new_lines_are_clear(batch, lines.lines, all, first)
  if ready.last_where(record => record is :zero(_)) is :zero(last) { @reached = last.high }
  (@records, @shown) = (proof_only(all), proof_only(@shown + lines.lines))
  (@waiting, @is_finished) = (waiting, is_last)
  lines
}

// The lines so far stop short of the zero that waits, and so of any that come later.
proof fn earlier_lines_stay_clear(shortener: Shortener, all: [Record], from: Int, to: Int) {
  require not shortener.is_finished, records_rise(all, from, to)
  require all.size >= shortener.records.size
    and identical(all[..shortener.records.size], shortener.records)
  claim every line in shortener.shown, record in all { line.is_clear_of(record) }
}

// Lines that keep within a range are clear of the records that are outside it.
proof fn new_lines_are_clear(batch: Batch, lines: [ShortLine], all: [Record], first: Int) {
  require first >= 0, first + batch.records.size <= all.size
  require identical(batch.records, all[first..first + batch.records.size])
  require batch.is_in_order(), lines_have_records(lines, batch.records)
  require every line in lines { batch.has_room_for(line) }
  require every i, record in all {
    if record is :zero(zero) {
      zero.low.value() < zero.high.value()
        and (i >= first or zero.high.value() <= batch.from.value())
        and (i < first + batch.records.size or batch.to.value() <= zero.low.value())
    }
  }

  claim every line in lines, record in all { line.is_clear_of(record) }
}

fn Shortener.may_move(self, record: Record) -> Bool {
  :zero(zero) = record else return false
  last_place = power_of_ten(@style.places - @places)
  zero.undecided is none
    and [zero.low, zero.high].any(end => floor_div(end, last_place).mul(last_place) != end)
}

// Zeros that are further apart than this on average are too few to share windows. Only the plain
// scan finds such zeros, and it costs more than the ladder does here.
const widest_gap = 16

// Makes a chart for these records or else the ladder, unless none of their ends moves.
fn Shortener.prepare_for(edit self, records: [Record]) -> Chart? {
  claim identical(self, Shortener { ..old self, gauge: @gauge }) and @gauge.is_like(old @gauge)

  if not records.any(record => @may_move(record)) { return none }
  :zero(first) = records.first_where(record => record is :zero(_)) else panic("one may move")
  :zero(last) = records.last_where(record => record is :zero(_)) else panic("one may move")

  // A bracket that was fully narrowed has no whole number inside it, so its short ends are in the
  // same unit of height.
  (start, end) = (whole_of(first.low, @gauge.scale), whole_of(last.low, @gauge.scale) + 1)
  count = records.count(record => record is :zero(_))
  @gauge.reach(last.high)
  if @gauge.budget is some(budget) and end - start <= widest_gap * count {
    return Chart(start, end, count, @gauge.scale, budget)
  }

  @gauge.make_ladder()
  none
}
