// Lines of output, with what they stand for. Only this module can make one, so every line comes
// from a bracket, a cell or an undecided height, and no two brackets in it overlap.
import big { Integer }
import parallel
import ./bracket { Narrowed }
import ./cell { Cell }
import ./height { power_of_ten }
import ./record { Record, Zero, records_rise }
import ./style { Style }

// The evidence for one line. record.stet says how it differs from a Record.
pub spec type Entry = bracket(Narrowed) | cell(Cell) | mark(Int)

pub spec fn Entry.line(self, style: Style) -> [u8] {
  opaque

  match self {
    :bracket(zero) => style.line_for_bracket(zero)
    :cell(cell) => style.line_for_cell(cell)
    :mark(height) => style.mark_line(height)
  }
}

// The heights on either side of its zero, if it has one.
pub spec fn Entry.ends(self, style: Style) -> (Int, Int)? {
  match self {
    :bracket(zero) => (zero.bracket.low.height.value(), zero.bracket.high.height.value())
    :cell(cell) => (cell.low.units() * style.cell(), cell.high.units() * style.cell())
    :mark(_) => none
  }
}

pub spec fn Entry.is_undecided(self) -> Bool {
  self is :mark(_) or (self is :bracket(zero) and zero.undecided is not none)
}

// Whether a record has the numbers that are on this line.
pub spec fn Entry.has_record(self, record: Record, style: Style) -> Bool {
  match self {
    :bracket(zero) => record is :zero(kept)
      and kept.low == zero.bracket.low.height
      and kept.high == zero.bracket.high.height
      and kept.rises == zero.bracket.low.value.middle.negative
      and kept.undecided == zero.undecided
    :cell(cell) => record is :zero(kept)
      and kept.low.value() == cell.low.units() * style.cell()
      and kept.high.value() == cell.high.units() * style.cell()
      and kept.rises == cell.rises
      and kept.undecided is none
    :mark(height) => record is :mark(kept) and kept.value() == height
  }
}

pub spec fn have_records(entries: [Entry], records: [Record], style: Style) -> Bool {
  records.size == entries.size and every i, entry in entries { entry.has_record(records[i], style) }
}

pub spec fn text_of(entries: [Entry], style: Style) -> [u8] {
  opaque

  entries.flat_map(entry => entry.line(style))
}

// Whether the zeros are all between two heights, and each ends before any later one starts.
pub spec fn is_in_order(entries: [Entry], style: Style, from: Int, to: Int) -> Bool {
  from <= to
    and (every entry in entries {
      if entry.ends(style) is some((low, high)) { from <= low < high <= to }
    })
    and every j in 0..entries.size, i in 0..j {
      if entries[i].ends(style) is some((_, end)) and entries[j].ends(style) is some((start, _)) {
        end <= start
      }
    }
}

// How many of the zeros are wholly below a height, and how many wholly above it.
pub spec fn zeros_below(entries: [Entry], style: Style, height: Int) -> Int {
  entries.count(entry => entry.ends(style) is some((_, high)) and high <= height)
}

pub spec fn zeros_above(entries: [Entry], style: Style, height: Int) -> Int {
  entries.count(entry => entry.ends(style) is some((low, _)) and low >= height)
}

pub type Listing {
  pub readonly style: Style,
  pub readonly from: Integer,
  pub readonly to: Integer,
  pub readonly text: Text = "",
  // The same lines as numbers, but only if their ends are to be shortened.
  pub readonly records: List<Record> = [],
  pub readonly zero_count: Size = 0,
  pub readonly undecided_count: Size = 0,
  pub readonly entries: ProofOnly<List<Entry>> = proof_only([]),
}
  claim @text == text_of(@entries, @style)
  claim if @style.keeps_records() { have_records(@entries, @records, @style) }
  claim is_in_order(@entries, @style, @from.value(), @to.value())
  claim every entry in @entries {
    if entry is :cell(cell) { cell.low.places == @style.digits }
  }
  claim @zero_count == @entries.count(entry => entry is not :mark(_))
  claim @undecided_count == @entries.count(entry => entry.is_undecided())

// No lines yet, at this height.
pub fn Listing.new(style: Style, height: Integer) -> Listing {
  Listing { style, from: height, to: height }
}

pub fn Listing.of_zero(style: Style, zero: Narrowed) -> Listing {
  claim result.style == style and result.entries == [:bracket(zero)] and result.zero_count == 1
  claim result.from == zero.bracket.low.height and result.to == zero.bracket.high.height

  var listing = Listing(style, zero.bracket.low.height)
  listing.add_zero(zero)
  listing
}

pub fn listings_of(zeros: [Narrowed], style: Style) -> List<Listing> {
  claim result.size == zeros.size
  claim every i, zero in zeros {
    result[i].style == style
      and result[i].zero_count == 1
      and result[i].from == zero.bracket.low.height
      and result[i].to == zero.bracket.high.height
  }

  parallel.filled_by(zeros.size, i => Listing.of_zero(style, zeros[i]))
}

pub fn Listing.add_zero(edit self, zero: Narrowed) {
  proved require @to.value() <= zero.bracket.low.height.value()
  claim @style == old @style and @from == old @from and @to == zero.bracket.high.height
  claim @entries == old @entries + [:bracket(zero)]

  numbers = Zero.of(zero)
  line = @style.describe(numbers)
  record: Record? = if @style.keeps_records() { :zero(numbers) } else { none }
  @add_line(
    line,
    record,
    proof_only(:bracket(zero)),
    zero.bracket.high.height,
    zero.undecided is not none,
  )
}

// This is apart from `add_zero` because its proof is far quicker with no bracket in sight.
fn Listing.add_line(
  edit self,
  line: Str,
  take record: Record?,
  entry: ProofOnly<Entry>,
  end: Integer,
  is_undecided: Bool,
) {
  proved require line == entry.line(@style)
    and entry is :bracket(_)
    and entry.is_undecided() == is_undecided
  proved require if @style.keeps_records() {
    record is some(kept) and entry.has_record(kept, @style)
  }

  proved require entry.ends(@style) is some((low, high))
    and @to.value() <= low < high
    and high == end.value()
  claim @style == old @style and @from == old @from and @to == end
  claim @entries == old @entries + [entry]

  proof one_more_line(@entries, entry, @style)
  @to = end
  @text.add(line)
  if take record is some(kept) { @records.push(kept) }
  @zero_count += 1
  @undecided_count += Int(is_undecided)
  @entries = proof_only(@entries + [entry])
}

// It's none unless each cell is above the one before. Only floats have put them in order so far.
pub fn Listing.of_cells(style: Style, cells: [Cell]) -> Listing? {
  require not cells.is_empty()
  claim if result is some(listing) {
    listing.style == style and listing.entries == cells.map(cell => Entry.cell(cell))
  }

  var text = ""
  text.reserve(cells.size * (style.digits + 8))
  for i, cell in cells {
    invariant text == text_of(cells[..i].map(each => Entry.cell(each)), style)
    invariant every k in 0..i { cells[k].low.places == style.digits }
    invariant every k in 0..i, j in 0..k { cells[j].low.units() < cells[k].low.units() }

    if i > 0 and not cells[i - 1].low.is_below(cell.low) { return none }
    style.write(cell, edit text)
  }

  prove every k in 0..cells.size, j in 0..k {
    cells[j].high.units() * style.cell() <= cells[k].low.units() * style.cell()
  } by {
    mul_monotonic(cells[j].high.units(), cells[k].low.units(), style.cell())
  }

  from = cells[0].low.height().in_units(style.places)
  to = cells[cells.size - 1].high.height().in_units(style.places)
  prove from.value() == cells[0].low.units() * style.cell()
  prove to.value() == cells[cells.size - 1].high.units() * style.cell()
  prove every cell in cells {
    cell.low.units() * style.cell() < cell.high.units() * style.cell()
  }

  prove every k in 0..cells.size {
    from.value() <= cells[k].low.units() * style.cell()
      and cells[k].high.units() * style.cell() <= to.value()
  }

  Listing {
    style,
    from,
    to,
    text,
    records: if style.keeps_records() { records_of(cells, style) } else { [] },
    zero_count: cells.size,
    entries: proof_only(cells.map(cell => Entry.cell(cell))),
  }
}

fn records_of(cells: [Cell], style: Style) -> List<Record> {
  proved require every cell in cells { cell.low.places == style.digits }
  claim have_records(cells.map(cell => Entry.cell(cell)), result, style)

  last_place = power_of_ten(style.places - style.digits)
  cells.map(cell => {
    low = cell.low.height().units.mul(last_place)
    high = low.add(last_place)
    Record.zero(Zero { low, high, rises: cell.rises, undecided: none })
  })
}

pub fn Listing.mark(edit self, height: Integer) {
  claim @style == old @style and @from == old @from and @to == old @to
  claim @entries == old @entries + [:mark(height.value())]

  proof one_more_line(@entries, :mark(height.value()), @style)
  @text.add(@style.mark(height))
  if @style.keeps_records() { @records.push(:mark(height)) }
  @undecided_count += 1
  @entries = proof_only(@entries + [:mark(height.value())])
}

pub fn Listing.append(edit self, later: Listing) {
  proved require later.style == @style and @to.value() <= later.from.value()
  claim @style == old @style and @from == old @from and @to == later.to
  claim @entries == old @entries + later.entries

  @to = later.to
  @text.add(later.text)
  @records.extend(later.records)
  @zero_count += later.zero_count
  @undecided_count += later.undecided_count
  @entries = proof_only(@entries + later.entries)
}

proof fn one_more_line(entries: [Entry], entry: Entry, style: Style) {
  claim text_of(entries + [entry], style) == text_of(entries, style) + entry.line(style)
}

pub proof fn texts_join(first: [Entry], second: [Entry], style: Style) {
  claim text_of(first + second, style) == text_of(first, style) + text_of(second, style)
}

pub proof fn records_are_in_order(
  entries: [Entry],
  records: [Record],
  style: Style,
  from: Int,
  to: Int,
) {
  require have_records(entries, records, style), is_in_order(entries, style, from, to)
  claim records_rise(records, from, to)
}

// Lines that don't span a height have all their zeros on one side of it.
pub proof fn zeros_are_on_one_side(lines: Listing, height: Int) {
  claim if lines.to.value() <= height {
    zeros_below(lines.entries, lines.style, height) == lines.zero_count
      and zeros_above(lines.entries, lines.style, height) == 0
  }

  claim if lines.from.value() >= height {
    zeros_above(lines.entries, lines.style, height) == lines.zero_count
      and zeros_below(lines.entries, lines.style, height) == 0
  }
}
