// What the two kinds of search have in common, which is all that's needed to print their lines.
import big { Integer, power }
import ./gauge { Gauge }
import ./listing { Entry, Listing, is_in_order }
import ./style { Style }

pub trait Lister {
  // What was asked for.
  type Request
  spec request(self) -> Self.Request

  style(self) -> Style

  gauge(self) -> read Gauge
    claim result.scale.value() == power(10, @style().places)

  // FROM or T, in the style's units.
  start(self) -> read Integer

  // The summary's range in those units, as far as the search has gone.
  from(self) -> read Integer
    claim result.value() >= 0

  to(self) -> read Integer

  // The lines so far.
  spec listed(self) -> [Entry]

  is_finished(self) -> Bool

  // Goes on with the search, and returns a line for each zero and each undecided height, in order.
  next_lines(edit self) -> Listing
    require not @is_finished()
    claim identical(@request(), (old self).request()) and @style() == (old self).style()
    claim result.style == @style() and @listed() == (old self).listed() + result.entries
    claim is_in_order(@listed(), @style(), @from().value(), @to().value())
    // The range only grows, once it has a zero in it.
    claim @to().value() >= (old self).to().value()
    claim (old self).listed().count(entry => entry is not :mark(_)) == 0
      or @from().value() == (old self).from().value()
}
