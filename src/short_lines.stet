// Lines with short ends, and what they stand for. Only this module can make one, so each of their
// ends is its zero's full end rounded outward, and has a proven sign.
import big { Integer }
import ./end { End }
import ./row { Row, Zero }
import ./style { Style }
import ./way { Way }

pub spec type Line = zero(Zero, End, End) | mark(Integer)

pub spec fn Line.has_row(self, row: Row) -> Bool {
  match self {
    :zero(zero, _, _) => row is :zero(other) and identical(zero, other)
    :mark(height) => row is :mark(other) and identical(height, other)
  }
}

pub spec fn lines_have_rows(lines: [Line], rows: [Row]) -> Bool {
  lines.size == rows.size and every i, line in lines { line.has_row(rows[i]) }
}

pub spec fn Line.spelling(self, style: Style) -> [u8] {
  opaque

  match self {
    :zero(zero, low, high) => style.line_with_ends(zero, low.spelling(), high.spelling())
    :mark(height) => style.mark_line(height.value())
  }
}

pub spec fn spelling_of(lines: [Line], style: Style) -> [u8] {
  opaque

  lines.flat_map(line => line.spelling(style))
}

// Whether this is a zero's lower or upper end. With an undecided point, it keeps all its places.
pub spec fn is_end_of(end: End, zero: Zero, way: Way, style: Style) -> Bool {
  end.style == style
    and end.edge.is_of(zero, way)
    and (zero.undecided is none or end.rounded.places == style.places)
}

pub spec fn Line.is_sound(self, style: Style) -> Bool {
  :zero(zero, low, high) = self else return true
  is_end_of(low, zero, :down, style)
    and is_end_of(high, zero, :up, style)
    and low.is_settled
    and high.is_settled
}

// Whether neither end has moved past any part of the stretch between two heights.
pub spec fn Line.stops_at(self, low: Int, high: Int) -> Bool {
  :zero(zero, lower, upper) = self else return true
  not (lower.height.value() < high <= zero.low.value())
    and not (zero.high.value() <= low < upper.height.value())
}

pub spec fn Line.is_within(self, from: Int, to: Int) -> Bool {
  :zero(_, low, high) = self else return true
  from <= low.height.value() and high.height.value() <= to
}

pub spec fn Line.is_clear_of(self, row: Row) -> Bool {
  if row is :zero(other) { @stops_at(other.low.value(), other.high.value()) } else { true }
}

pub type Lines {
  pub readonly style: Style,
  pub readonly text: Text = "",
  pub readonly lines: ProofOnly<List<Line>> = proof_only([]),
}
  claim @text == spelling_of(@lines, @style)
  claim every line in @lines { line.is_sound(@style) }

pub fn Lines.new(style: Style) -> Lines { Lines { style } }

pub fn Lines.add_zero(edit self, zero: Zero, low: End, high: End) {
  proved require Line.zero(zero, low, high).is_sound(@style)
  claim @style == old @style and identical(@lines, old @lines + [:zero(zero, low, high)])

  proof spellings_join(@lines, [:zero(zero, low, high)], @style)
  @text.add(@style.describe_with_ends(zero, low.text(), high.text()))
  @lines = proof_only(@lines + [:zero(zero, low, high)])
}

pub fn Lines.mark(edit self, height: Integer) {
  claim @style == old @style and identical(@lines, old @lines + [:mark(height)])

  @text.add(@style.mark(height))
  @lines = proof_only(@lines + [:mark(height)])
}

pub fn Lines.append(edit self, later: Lines) {
  proved require later.style == @style
  claim @style == old @style and identical(@lines, old @lines + later.lines)

  @text.add(later.text)
  @lines = proof_only(@lines + later.lines)
}

pub proof fn spellings_join(first: [Line], second: [Line], style: Style) {
  claim spelling_of(first + second, style) == spelling_of(first, style) + spelling_of(second, style)
}
