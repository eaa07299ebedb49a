// What a sweep finds, and what it means for that to be in order.
import big { Integer }
import ./listing { Listing }
import ./newton { Rough }
import ./single { Single }
import ./style { Style }

pub type Finding =
  // Zeros that are ready to print.
  | lines(Listing)
  // A bracket that needs more precision than a window has.
  | rough(Box<Rough>)
  // The heights from one sample to another, where some sign needs more precision.
  | unsure(Integer, Integer)
  // What a sweep gives in place of the first two, if it's asked for singles.
  | single(Box<Single>)
  // Or if it's asked for tallies, how many zeros there are from one sample to another.
  | tally(Integer, Integer, Size)

// Any zero that comes of a finding is between these two heights.
pub fn Finding.from(self) -> read Integer {
  match self {
    :lines(listing) => listing.from
    :rough(zero) => zero.bracket.low.height
    :unsure(from, _) | :tally(from, _, _) => from
    :single(zero) => zero.from
  }
}

pub fn Finding.to(self) -> read Integer {
  match self {
    :lines(listing) => listing.to
    :rough(zero) => zero.bracket.high.height
    :unsure(_, to) | :tally(_, to, _) => to
    :single(zero) => zero.to
  }
}

pub spec fn Finding.has_style(self, style: Style) -> Bool {
  match self {
    :lines(listing) => listing.style == style
    :single(zero) => zero.has_style(style)
    else => true
  }
}

// Whether the findings are all between two heights, and each ends before any later one starts.
pub spec fn is_chain(findings: [Finding], style: Style, from: Int, to: Int) -> Bool {
  from <= to
    and (every finding in findings {
      finding.has_style(style) and from <= finding.from().value() <= finding.to().value() <= to
    })
    and every j in 0..findings.size, i in 0..j {
      findings[i].to().value() <= findings[j].from().value()
    }
}

// Whether the findings rise from one height to another.
pub fn rises_between(findings: [Finding], from: Integer, to: Integer) -> Bool {
  claim every style: Style {
    if result and every finding in findings { finding.has_style(style) } {
      is_chain(findings, style, from.value(), to.value())
    }
  }

  var reached = from
  for at, finding in findings {
    invariant from.value() <= reached.value()
    invariant every i in 0..at {
      from.value() <= findings[i].from().value() <= findings[i].to().value() <= reached.value()
    }

    if reached.compare(finding.from()) > 0 or finding.from().compare(finding.to()) > 0 {
      return false
    }

    reached = finding.to()
  }

  reached.compare(to) <= 0
}

// Removes the unsure steps at the front, for as long as they touch, and returns their ends.
pub fn take_unsure(edit findings: Deque<Finding>) -> (Integer, Integer) {
  claim is_cut_from(findings.items(), (old findings).items(), result.0, result.1)

  some(:unsure(from, first_end)) = findings.pop_front() else panic("an unsure step is next")
  var to = first_end
  while findings.first() is :unsure(first, last) and first == to {
    to = last
    _ = findings.pop_front()
  }

  (from, to)
}

// Whether `rest` is what's left of some findings without the first few, which span these heights.
pub spec fn is_cut_from(rest: [Finding], all: [Finding], from: Integer, to: Integer) -> Bool {
  count = all.size - rest.size
  count > 0
    and identical(rest, all[count..])
    and from == all[0].from()
    and to == all[count - 1].to()
}

pub proof fn chains_join(
  first: [Finding],
  second: [Finding],
  style: Style,
  from: Int,
  middle: Int,
  to: Int,
) {
  require is_chain(first, style, from, middle), is_chain(second, style, middle, to)
  claim is_chain(first + second, style, from, to)
}
