// What a sweep finds, and what it means for that to be in order.
import big { Integer }
import ./style { Style }

pub trait Span: Copy + Owned {
  // Any zero that comes of it is between these two heights.
  from(self) -> read Integer
  to(self) -> read Integer

  // Whether any lines that it has are in this style.
  spec has_style(self, style: Style) -> Bool
}

// T is one of the types in detail.stet, as the search chooses.
pub type Finding<T> =
  | sure(Box<T>)
  // The heights from one sample to another, where some sign needs more precision.
  | unsure(Integer, Integer)

pub Finding<T: Span> is Span {
  fn from(self) -> read Integer {
    match self {
      :sure(found) => found.from()
      :unsure(from, _) => from
    }
  }

  fn to(self) -> read Integer {
    match self {
      :sure(found) => found.to()
      :unsure(_, to) => to
    }
  }

  spec fn has_style(self, style: Style) -> Bool {
    if self is :sure(found) { found.has_style(style) } else { true }
  }
}

pub spec fn Finding.is_sure_of(self, found: T) -> Bool {
  self is :sure(own) and identical(own.value, found)
}

// Whether the findings are all between two heights, and each ends before any later one starts.
pub spec fn is_chain<T: Span>(findings: [T], style: Style, from: Int, to: Int) -> Bool {
  from <= to
    and (every finding in findings {
      finding.has_style(style) and from <= finding.from().value() <= finding.to().value() <= to
    })
    and every j in 0..findings.size, i in 0..j {
      findings[i].to().value() <= findings[j].from().value()
    }
}

// Whether the findings rise from one height to another.
pub fn rises_between<T: Span>(findings: [T], from: Integer, to: Integer) -> Bool {
  claim every style: Style {
    if result and every finding in findings { finding.has_style(style) } {
      is_chain(findings, style, from.value(), to.value())
    }
  }

  var reached = from
  for at, finding in findings {
    invariant from.value() <= reached.value()
    invariant every i in 0..at {
      from.value() <= findings[i].from().value() <= findings[i].to().value() <= reached.value()
    }

    if reached.compare(finding.from()) > 0 or finding.from().compare(finding.to()) > 0 {
      return false
    }

    reached = finding.to()
  }

  reached.compare(to) <= 0
}

pub fn sure_findings<T: Span>(take all: List<T>) -> List<Finding<T>> {
  claim result.size == (old all).size
    and every i, finding in result { finding.is_sure_of((old all)[i]) }

  var findings = List<Finding<T>>()
  findings.reserve(all.size)
  for i, found in take all {
    invariant findings.size == i and every k in 0..i { findings[k].is_sure_of((old all)[k]) }

    findings.push(:sure(Box.of(found)))
  }

  findings
}

// Removes the first finding and returns what it has, unless it's unsure.
pub fn take_sure<T: Span>(edit findings: Deque<Finding<T>>) -> T? {
  claim if result is some(found) {
    all = (old findings).items()
    all.size > 0 and all[0].is_sure_of(found) and identical(findings.items(), all[1..])
  } else {
    identical(findings.items(), (old findings).items())
  }

  match try findings.pop_front() {
    :sure(found) => found.value
    :unsure(from, to) => {
      findings.push_front(:unsure(from, to))
      none
    }
  }
}

// Removes the unsure steps at the front, for as long as they touch, and returns their ends.
pub fn take_unsure<T: Span>(edit findings: Deque<Finding<T>>) -> (Integer, Integer) {
  claim is_cut_from(findings.items(), (old findings).items(), result.0, result.1)

  some(:unsure(from, first_end)) = findings.pop_front() else panic("an unsure step is next")
  var to = first_end
  while findings.first() is :unsure(first, last) and first == to {
    to = last
    _ = findings.pop_front()
  }

  (from, to)
}

// Whether `rest` is what's left of some findings without the first few, which span these heights.
pub spec fn is_cut_from<T: Span>(rest: [T], all: [T], from: Integer, to: Integer) -> Bool {
  count = all.size - rest.size
  count > 0
    and identical(rest, all[count..])
    and from == all[0].from()
    and to == all[count - 1].to()
}

pub proof fn chains_join<T: Span>(
  first: [T],
  second: [T],
  style: Style,
  from: Int,
  middle: Int,
  to: Int,
) {
  require is_chain(first, style, from, middle), is_chain(second, style, middle, to)
  claim is_chain(first + second, style, from, to)
}
