// The words of each line. A bracket and a cell each have a writer, and both are proved to give the
// text that `zero_line` describes.
import big { Integer, power }
import ./bracket { Narrowed }
import ./cell { Cell }
import ./height { Height, shared_digits }
import ./numeral { numeral, shared_numeral, trimmed_numeral, zeros_are_trimmed }

// What a line shows of its bracket's ends: nothing, all their places, or about this many.
pub type Ends = hidden | full | short(Size)

// Heights are in units of 10^-places, and `digits` of those places were asked for.
pub data Style { places: Size, digits: Size, ends: Ends } where digits <= places

// Short ends are worked out after the search, from its lines as numbers. So a listing keeps those,
// and since its own text is then never printed, that goes without ends.
pub fn Style.keeps_rows(self) -> Bool { @ends is :short(_) }

// How many units make a last place.
pub spec fn Style.cell(self) -> Int {
  claim result > 0

  power(10, @places - @digits)
}

// The line for a zero between two heights, whose narrowing may have been stopped at a third.
pub spec fn Style.zero_line(self, low: Int, high: Int, rises: Bool, undecided: Int?) -> [u8] {
  digits = shared_numeral(low, high, @places, @digits)
  order = if rises { ") < 0 < Z(" } else { ") > 0 > Z(" }
  signs = "  Z(" + @spelling(low) + order + @spelling(high) + ")"
  if undecided is some(height) { return digits + signs + "  " + @mark_line(height) }
  if @ends is :full { digits + signs + "\n" } else { digits + "\n" }
}

pub spec fn Style.mark_line(self, height: Int) -> [u8] {
  "undecided at " + @spelling(height) + "\n"
}

pub spec fn Style.spelling(self, height: Int) -> [u8] { trimmed_numeral(height, @places, @digits) }

pub spec fn Style.line_for_bracket(self, zero: Narrowed) -> [u8] {
  (low, high) = (zero.bracket.low, zero.bracket.high)
  undecided: Int? = if zero.undecided is some(height) { height.value() } else { none }
  @zero_line(low.height.value(), high.height.value(), low.value.middle.negative, undecided)
}

pub spec fn Style.line_for_cell(self, cell: Cell) -> [u8] {
  @zero_line(cell.low.units() * @cell(), cell.high.units() * @cell(), cell.rises, none)
}

pub fn Style.describe(self, zero: Narrowed) -> Text {
  claim result == @line_for_bracket(zero)

  (low, high) = (zero.bracket.low, zero.bracket.high)
  shared = shared_digits(low.height, high.height, @places, @digits)
  var line = if shared is some(known) { "{known}" } else { "?" }
  if @ends is :full or zero.undecided is not none {
    order = if low.value.sign() == :negative { ") < 0 < Z(" } else { ") > 0 > Z(" }
    line.add("  Z({@exactly(low.height)}{order}{@exactly(high.height)})")
  }

  if zero.undecided is some(height) { "{line}  {@mark(height)}" } else { "{line}\n" }
}

pub fn Style.mark(self, height: Integer) -> Text {
  claim result == @mark_line(height.value())

  "undecided at {@exactly(height)}\n"
}

pub fn Style.exactly(self, units: Integer) -> Text {
  claim result == @spelling(units.value())

  "{Height { units, places: @places }.trimmed(@digits)}"
}

pub fn Style.write(self, cell: Cell, edit text: Text) {
  require cell.low.places == @digits
  claim text == old text + @line_for_cell(cell)

  proof zeros_are_trimmed(cell.low.units(), @places, @digits)
  proof zeros_are_trimmed(cell.high.units(), @places, @digits)
  prove cell.low.units() * @cell() / @cell() == cell.low.units()
  prove shared_numeral(cell.low.units() * @cell(), cell.high.units() * @cell(), @places, @digits)
    == numeral(cell.low.units(), @digits)

  cell.low.write(edit text)
  if @ends is :full {
    text.add("  Z(")
    cell.low.write(edit text)
    text.add(if cell.rises { ") < 0 < Z(" } else { ") > 0 > Z(" })
    cell.high.write(edit text)
    text.push(')')
  }

  text.push('\n')
}
