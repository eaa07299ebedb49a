// What a sweep finds, and what it means for that to be in order.
import big { Integer }
import ./listing { Listing }
import ./newton { Rough }
import ./style { Style }

pub type Finding =
  // Zeros that are ready to print.
  | lines(Listing)
  // A bracket that needs more precision than a window has.
  | rough(Box<Rough>)
  // The heights from one sample to another, where some sign needs more precision.
  | unsure(Integer, Integer)

// Any zero that comes of a finding is between these two heights.
pub fn Finding.from(self) -> read Integer {
  match self {
    :lines(listing) => listing.from
    :rough(zero) => zero.bracket.low.height
    :unsure(from, _) => from
  }
}

pub fn Finding.to(self) -> read Integer {
  match self {
    :lines(listing) => listing.to
    :rough(zero) => zero.bracket.high.height
    :unsure(_, to) => to
  }
}

pub spec fn Finding.has_style(self, style: Style) -> Bool {
  if self is :lines(listing) { listing.style == style } else { true }
}

// Whether the findings are all between two heights, and each ends before any later one starts.
pub spec fn is_chain(findings: [Finding], style: Style, from: Int, to: Int) -> Bool {
  from <= to
    and (every finding in findings {
      finding.has_style(style) and from <= finding.from().value() <= finding.to().value() <= to
    })
    and every j in 0..findings.size, i in 0..j {
      findings[i].to().value() <= findings[j].from().value()
    }
}

// Whether the findings rise from one height to another.
pub fn rises_between(findings: [Finding], from: Integer, to: Integer) -> Bool {
  claim every style: Style {
    if result and every finding in findings { finding.has_style(style) } {
      is_chain(findings, style, from.value(), to.value())
    }
  }

  var reached = from
  for at, finding in findings {
    invariant from.value() <= reached.value()
    invariant every i in 0..at {
      from.value() <= findings[i].from().value() <= findings[i].to().value() <= reached.value()
    }

    if reached.compare(finding.from()) > 0 or finding.from().compare(finding.to()) > 0 {
      return false
    }

    reached = finding.to()
  }

  reached.compare(to) <= 0
}

pub proof fn chains_join(
  first: [Finding],
  second: [Finding],
  style: Style,
  from: Int,
  middle: Int,
  to: Int,
) {
  require is_chain(first, style, from, middle), is_chain(second, style, middle, to)
  claim is_chain(first + second, style, from, to)
}
