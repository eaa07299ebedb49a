// Lines with short ends, and what they stand for. Only this module can make one, so each of their
// ends is its zero's full end rounded outward, and has a proven sign.
import big { Integer }
import ./end { End }
import ./record { Record, Zero }
import ./style { Style }
import ./way { Way }

// A Record, with the lower and the upper end that its line shows.
pub spec type ShortLine = zero(Zero, End, End) | mark(Integer)

pub spec fn ShortLine.has_record(self, record: Record) -> Bool {
  match self {
    :zero(zero, _, _) => record is :zero(other) and identical(zero, other)
    :mark(height) => record is :mark(other) and identical(height, other)
  }
}

pub spec fn lines_have_records(lines: [ShortLine], records: [Record]) -> Bool {
  lines.size == records.size and every i, line in lines { line.has_record(records[i]) }
}

pub spec fn ShortLine.spelling(self, style: Style) -> [u8] {
  opaque

  match self {
    :zero(zero, low, high) => style.line_with_ends(zero, low.spelling(), high.spelling())
    :mark(height) => style.mark_line(height.value())
  }
}

pub spec fn spelling_of(lines: [ShortLine], style: Style) -> [u8] {
  opaque

  lines.flat_map(line => line.spelling(style))
}

// Whether this is a zero's lower or upper end. With an undecided point, it keeps all its places.
pub spec fn is_end_of(end: End, zero: Zero, way: Way, style: Style) -> Bool {
  end.style == style
    and end.edge.is_of(zero, way)
    and (zero.undecided is none or end.rounded.places == style.places)
}

pub spec fn ShortLine.is_sound(self, style: Style) -> Bool {
  :zero(zero, low, high) = self else return true
  is_end_of(low, zero, :down, style)
    and is_end_of(high, zero, :up, style)
    and low.is_settled
    and high.is_settled
}

// Whether neither end has moved past any part of the stretch between two heights.
pub spec fn ShortLine.stops_at(self, low: Int, high: Int) -> Bool {
  :zero(zero, lower, upper) = self else return true
  not (lower.height.value() < high <= zero.low.value())
    and not (zero.high.value() <= low < upper.height.value())
}

pub spec fn ShortLine.is_within(self, from: Int, to: Int) -> Bool {
  :zero(_, low, high) = self else return true
  from <= low.height.value() and high.height.value() <= to
}

pub spec fn ShortLine.is_clear_of(self, record: Record) -> Bool {
  if record is :zero(other) { @stops_at(other.low.value(), other.high.value()) } else { true }
}

pub type ShortListing {
  pub readonly style: Style,
  pub readonly text: Text = "",
  pub readonly lines: ProofOnly<List<ShortLine>> = proof_only([]),
}
  claim @text == spelling_of(@lines, @style)
  claim every line in @lines { line.is_sound(@style) }

pub fn ShortListing.new(style: Style) -> ShortListing { ShortListing { style } }

pub fn ShortListing.add_zero(edit self, zero: Zero, low: End, high: End) {
  proved require ShortLine.zero(zero, low, high).is_sound(@style)
  claim @style == old @style and identical(@lines, old @lines + [:zero(zero, low, high)])

  @text.add(@style.describe_with_ends(zero, low.text(), high.text()))
  @lines = proof_only(@lines + [:zero(zero, low, high)])
}

pub fn ShortListing.mark(edit self, height: Integer) {
  claim @style == old @style and identical(@lines, old @lines + [:mark(height)])

  @text.add(@style.mark(height))
  @lines = proof_only(@lines + [:mark(height)])
}

pub fn ShortListing.append(edit self, later: ShortListing) {
  proved require later.style == @style
  claim @style == old @style and identical(@lines, old @lines + later.lines)

  @text.add(later.text)
  @lines = proof_only(@lines + later.lines)
}

pub proof fn spellings_join(first: [ShortLine], second: [ShortLine], style: Style) {
  claim spelling_of(first + second, style) == spelling_of(first, style) + spelling_of(second, style)
}
