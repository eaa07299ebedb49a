// The words of each line. `describe` words any zero, and `write` is a quicker way for the sweep's
// cells. Both are proved to give the text that `zero_line` describes.
import big { Integer, power }
import ./bracket { Narrowed }
import ./cell { Cell }
import ./height { Height, shared_digits }
import ./numeral { numeral, shared_numeral, trimmed_numeral, zeros_are_trimmed }
import ./record { Zero }

// What a line shows of its bracket's ends: nothing, all their places, or about this many.
pub type Ends = hidden | full | short(Size)

// Heights are in units of 10^-places, and `digits` of those places were asked for.
pub data Style { places: Size, digits: Size, ends: Ends } where digits <= places

// Short ends are worked out after the search, from its lines as numbers. So a listing keeps those,
// and since its own text is then never printed, that goes without ends.
pub fn Style.keeps_records(self) -> Bool { @ends is :short(_) }

// How many units make a last place.
pub spec fn Style.cell(self) -> Int {
  claim result > 0

  power(10, @places - @digits)
}

// The line for a zero between two heights, whose narrowing may have been stopped at a third.
pub spec fn Style.zero_line(self, low: Int, high: Int, rises: Bool, undecided: Int?) -> [u8] {
  digits = shared_numeral(low, high, @places, @digits)
  order = if rises { ") < 0 < Z(" } else { ") > 0 > Z(" }
  signs = "  Z(" + @spelling(low) + order + @spelling(high) + ")"
  if undecided is some(height) { return digits + signs + "  " + @mark_line(height) }
  if @ends is :full { digits + signs + "\n" } else { digits + "\n" }
}

pub spec fn Style.mark_line(self, height: Int) -> [u8] {
  "undecided at " + @spelling(height) + "\n"
}

pub spec fn Style.spelling(self, height: Int) -> [u8] { trimmed_numeral(height, @places, @digits) }

pub spec fn Style.line_for_bracket(self, zero: Narrowed) -> [u8] {
  (low, high) = (zero.bracket.low, zero.bracket.high)
  undecided: Int? = if zero.undecided is some(height) { height.value() } else { none }
  @zero_line(low.height.value(), high.height.value(), low.value.middle.negative, undecided)
}

pub spec fn Style.line_for_cell(self, cell: Cell) -> [u8] {
  @zero_line(cell.low.units() * @cell(), cell.high.units() * @cell(), cell.rises, none)
}

pub spec fn Style.line_for_zero(self, zero: Zero) -> [u8] {
  undecided: Int? = if zero.undecided is some(height) { height.value() } else { none }
  @zero_line(zero.low.value(), zero.high.value(), zero.rises, undecided)
}

// The line for a zero, with its ends spelled in any way.
pub spec fn Style.line_with_ends(self, zero: Zero, low: [u8], high: [u8]) -> [u8] {
  digits = shared_numeral(zero.low.value(), zero.high.value(), @places, @digits)
  order = if zero.rises { ") < 0 < Z(" } else { ") > 0 > Z(" }
  rest = if zero.undecided is some(height) { "  " + @mark_line(height.value()) } else { "\n" }
  digits + "  Z(" + low + order + high + ")" + rest
}

// Given the full ends, that's just the line that --brackets prints.
pub proof fn only_the_ends_differ(zero: Zero, style: Style) {
  require style.ends is :full
  claim {
    (low, high) = (style.spelling(zero.low.value()), style.spelling(zero.high.value()))
    style.line_with_ends(zero, low, high) == style.line_for_zero(zero)
  }
}

pub fn Style.describe(self, zero: Zero) -> Text {
  claim result == @line_for_zero(zero)

  if @ends is not :full and zero.undecided is none { return @digits_of(zero) + "\n" }
  @describe_with_ends(zero, @exactly(zero.low), @exactly(zero.high))
}

pub fn Style.describe_with_ends(self, zero: Zero, low: Str, high: Str) -> Text {
  claim result == @line_with_ends(zero, low, high)

  order = if zero.rises { ") < 0 < Z(" } else { ") > 0 > Z(" }
  rest = if zero.undecided is some(height) { "  {@mark(height)}" } else { "\n" }
  "{@digits_of(zero)}  Z({low}{order}{high}){rest}"
}

fn Style.digits_of(self, zero: Zero) -> Text {
  claim result == shared_numeral(zero.low.value(), zero.high.value(), @places, @digits)

  if shared_digits(zero.low, zero.high, @places, @digits) is some(known) { "{known}" } else { "?" }
}

pub fn Style.mark(self, height: Integer) -> Text {
  claim result == @mark_line(height.value())

  "undecided at {@exactly(height)}\n"
}

pub fn Style.exactly(self, units: Integer) -> Text {
  claim result == @spelling(units.value())

  "{Height { units, places: @places }.trimmed(@digits)}"
}

pub fn Style.write(self, cell: Cell, edit text: Text) {
  require cell.low.places == @digits
  claim text == old text + @line_for_cell(cell)

  proof zeros_are_trimmed(cell.low.units(), @places, @digits)
  proof zeros_are_trimmed(cell.high.units(), @places, @digits)
  prove cell.low.units() * @cell() / @cell() == cell.low.units()
  prove shared_numeral(cell.low.units() * @cell(), cell.high.units() * @cell(), @places, @digits)
    == numeral(cell.low.units(), @digits)

  cell.low.write(edit text)
  if @ends is :full {
    text.add("  Z(")
    cell.low.write(edit text)
    text.add(if cell.rises { ") < 0 < Z(" } else { ") > 0 > Z(" })
    cell.high.write(edit text)
    text.push(')')
  }

  text.push('\n')
}
