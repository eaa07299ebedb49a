// What both kinds of search make of the options: a step, a style and a route.
import big { Integer, power }
import math
import ./height { Height, power_of_ten }
import ./pair { pair_places }
import ./route { Route }
import ./style { Style }

pub type PlaceCount = Int where 0 <= it <= 100_000

// A sixth of the mean gap between zeros at this height, in hundredths.
pub fn default_step(height: Size) -> Height {
  mean_gap = math.tau / (F64(max(height, 50)) / math.tau).ln()
  Height { units: Integer.from_int(Int(mean_gap / 6.0 * 100.0)), places: 2 }
}

pub fn style_for(
  from: Height,
  to: Height,
  step: Height,
  digits: Size,
  shows_brackets: Bool,
  keeps_rows: Bool = false,
) -> Style {
  places = max(max(digits, step.places + pair_places), max(from.places, to.places))
  Style { places, digits, shows_brackets, keeps_rows }
}

pub fn route_for(from: Height, to: Height, step: Height, style: Style) -> Route {
  margin =
    (if step.is_above(Height.whole(1)) { Height.whole(1) } else { step }).in_units(style.places)
  Route {
    from: from.in_units(style.places),
    to: to.in_units(style.places),
    step: step.in_units(style.places),
    margin_below: margin,
    margin_above: margin,
    cell: power_of_ten(style.places - style.digits),
    // A step that's coarser than any default may hold five zeros. Splitting it for three of them
    // could lose the one that it gives whole.
    splits_brackets: not step.is_above(default_step(0)),
  }
}

pub spec fn is_in_units(height: Height, units: Integer, style: Style) -> Bool {
  height.places <= style.places
    and units.value() == height.units.value() * power(10, style.places - height.places)
}
