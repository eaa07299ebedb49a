// Narrows the zeros that `pin` leaves. It tries three ways in turn:
// 1. The window's own values, one height at a time.
// 2. Newton's method for this zero alone, if that's cheap.
// 3. Newton's method for a batch of zeros, which is left to the search.
import big { Integer }
import ./binary_height { from_binary, height_bits, to_binary }
import ./bracket { Bracket, Narrowed, narrow }
import ./budget { Budget }
import ./finding { Span }
import ./height { power_of_ten }
import ./listing { Listing }
import ./newton { Rough, refine }
import ./pin { most_places }
import ./style { Style }
import ./view { View }

pub type Zeros =
  // Zeros that are ready to print.
  | lines(Listing)
  // A bracket that needs more precision than a window has.
  | rough(Box<Rough>)

pub Zeros is Span {
  fn from(self) -> read Integer {
    match self {
      :lines(listing) => listing.from
      :rough(zero) => zero.bracket.low.height
    }
  }

  fn to(self) -> read Integer {
    match self {
      :lines(listing) => listing.to
      :rough(zero) => zero.bracket.high.height
    }
  }

  spec fn has_style(self, style: Style) -> Bool {
    if self is :lines(listing) { listing.style == style } else { true }
  }
}

pub type Finisher {
  pub readonly style: Style,
  pub readonly budget: Budget,
  // A zero is finished once no multiple of this is inside its bracket.
  cell: Integer,
  // The same, or a wider one if that has more places than `places_in_view`.
  cell_in_view: Integer,
} where cell.sign() > 0, cell_in_view.sign() > 0

// A window's own values narrow a bracket to this many places, which Newton's method can start from.
const places_in_view = 20

pub fn Finisher.new(style: Style, budget: Budget, cell: Integer) -> Finisher {
  require cell.sign() > 0
  claim result.style == style and result.budget == budget

  cell_in_view = power_of_ten(style.places - min(style.digits, places_in_view))
  Finisher { style, budget, cell, cell_in_view }
}

// Takes a crossing's bracket, and the guess that `pin` made at its zero.
pub fn Finisher.finish(self, view: View, take bracket: Bracket, guess: i128) -> Zeros {
  claim result.has_style(@style)

  // The guess may be poor beside another zero or an end of the bracket, so it's only a start.
  (inner, root) = @narrow_in_view(view, bracket, from_binary(guess, view.scale))
  if inner.fits_in(@cell) { return @finished(inner) }

  rough = Rough { bracket, guess: to_binary(root, view.scale.shl(height_bits)) }
  if @is_cheap_alone(view) {
    [refined] = refine([copy rough], view.scale, @cell, @budget) else panic("there's one")
    if refined.fits_in(@cell) { return @finished(refined) }
  }

  :rough(Box.of(rough))
}

// Returns the narrowest bracket that the window gives, and about where its root is, with
// `height_bits` more bits than a height has.
fn Finisher.narrow_in_view(
  self,
  view: View,
  take bracket: Bracket,
  start: Integer,
) -> (Bracket, Integer) {
  bracket.cut_around(view, start, @cell_in_view)
  var inner = narrow(view, bracket, @cell_in_view).bracket

  // The root is usually good to as many places as a window can prove, so one more cut gives those.
  root = inner.crossing(height_bits)
  if @style.digits <= most_places { inner.cut_around(view, root.shr(height_bits), @cell) }
  (inner, root)
}

// Up to this many places, a window settles all but one zero in thousands.
const places_seldom_rough = 30

// Up to this height, Newton's tables for one zero are soon made.
const height_of_small_tables = 50_000

// A zero that's both rare and cheap needn't wait for a batch, which would only start once the other
// cores had nothing to do.
fn Finisher.is_cheap_alone(self, view: View) -> Bool {
  @style.digits <= places_seldom_rough
    and view.windows.centre(view.window) <= height_of_small_tables
}

fn Finisher.finished(self, take bracket: Bracket) -> Zeros {
  claim result.has_style(@style)

  :lines(Listing.of_zero(@style, Narrowed { bracket, undecided: none }))
}
