// Prints a search's lines as they come, and nothing else.
import big { Integer }
import io
import ./lister { Lister }
import ./listing { Entry, have_records, records_are_in_order, text_of, texts_join }
import ./record { records_rise }
import ./short_listing { spelling_of, spellings_join }
import ./shortener { Shortener }

pub fn print_lines<S: Lister>(edit search: S) fails io.Error {
  proved require search.listed() == []
  claim identical(search.request(), (old search).request())
  claim if succeeds { search.is_finished() }

  if search.style().ends is :short(places) {
    var shortener = Shortener(search.style(), search.gauge(), search.start(), places)
    print_shortened(edit search, edit shortener)
  } else {
    print_as_listed(edit search)
  }
}

pub fn print_as_listed<S: Lister>(edit search: S) fails io.Error {
  proved require search.listed() == []
  claim identical(search.request(), (old search).request())
  claim if succeeds { io.printed() == text_of(search.listed(), search.style()) }
  claim if succeeds { search.is_finished() }

  while not search.is_finished() {
    invariant io.printed() == text_of(search.listed(), search.style())
    invariant identical(search.request(), (old search).request())

    spec earlier = search.listed()
    lines = search.next_lines()
    proof texts_join(earlier, lines.entries, search.style())
    io.with_stdout(print => print(lines.text))
  }
}

pub fn print_shortened<S: Lister>(edit search: S, edit shortener: Shortener) fails io.Error {
  proved require search.listed() == [] and search.style().keeps_records()
  proved require shortener.records.size == 0 and not shortener.is_finished
  proved require shortener.style == search.style() and shortener.start == search.start()
  proved require shortener.gauge.max_bits == search.gauge().max_bits
  claim identical(search.request(), (old search).request()) and shortener.continues(old shortener)
  claim if succeeds { io.printed() == spelling_of(shortener.shown, search.style()) }
  claim if succeeds {
    search.is_finished()
      and shortener.shown.size == search.listed().size
      and has_had(shortener, search.listed(), search.from(), search.to())
  }

  while not search.is_finished() {
    invariant io.printed() == spelling_of(shortener.shown, search.style())
    invariant identical(search.request(), (old search).request())
    invariant shortener.continues(old shortener) and search.style() == shortener.style
    invariant has_had(shortener, search.listed(), search.from(), search.to())
    invariant if search.is_finished() {
      shortener.shown.size == search.listed().size
    } else {
      not shortener.is_finished
    }

    spec earlier = shortener.shown
    proof marks_alone_are_within_any_range(shortener, search.listed())
    records = search.next_lines().records
    proof records_are_in_order(
      search.listed(),
      shortener.records + records,
      search.style(),
      search.from().value(),
      search.to().value(),
    )
    lines = shortener.next_lines(records, search.from(), search.to(), search.is_finished())
    proof spellings_join(earlier, lines.lines, search.style())
    io.with_stdout(print => print(lines.text))
  }
}

// Whether the shortener has had a record for each of these lines, and has kept them within a range.
spec fn has_had(shortener: Shortener, listed: [Entry], from: Integer, to: Integer) -> Bool {
  have_records(listed, shortener.records, shortener.style)
    and records_rise(shortener.records, from.value(), to.value())
    and every line in shortener.shown { line.is_within(from.value(), to.value()) }
}

// That matters because a skip moves the range's near end, until there's a zero.
proof fn marks_alone_are_within_any_range(shortener: Shortener, listed: [Entry]) {
  require have_records(listed, shortener.records, shortener.style)
  claim if listed.count(entry => entry is not :mark(_)) == 0 {
    every line in shortener.shown { line is :mark(_) }
  }
}
