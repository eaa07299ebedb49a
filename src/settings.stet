// The options that both kinds of search have, and the step, the style and the route that they give.
import big { Integer, power }
import math
import ./height { Height, power_of_ten }
import ./ladder { Bits }
import ./pair { pair_places }
import ./route { Route }
import ./style { Ends, Style }

pub type PlaceCount = Int where 0 <= it <= 100_000

// A step or a limit that's none has its default, which depends on the heights.
pub data Settings {
  digits: PlaceCount,
  step: Height? = none,
  max_bits: Bits? = none,
  ends: Ends = :hidden,
}

// A sixth of the mean gap between zeros at this height, in hundredths.
pub fn default_step(height: Size) -> Height {
  mean_gap = math.tau / (F64(max(height, 50)) / math.tau).ln()
  Height { units: Integer.from_int(Int(mean_gap / 6.0 * 100.0)), places: 2 }
}

// It has enough places for the digits, both ends and every sample.
pub fn style_for(from: Height, to: Height, step: Height, settings: Settings) -> Style {
  places = max(max(settings.digits, step.places + pair_places), max(from.places, to.places))
  Style { places, digits: settings.digits, ends: settings.ends }
}

pub fn route_for(from: Height, to: Height, step: Height, style: Style) -> Route {
  margin =
    (if step.is_above(Height.whole(1)) { Height.whole(1) } else { step }).in_units(style.places)
  Route {
    from: from.in_units(style.places),
    to: to.in_units(style.places),
    step: step.in_units(style.places),
    margin_below: margin,
    margin_above: margin,
    cell: power_of_ten(style.places - style.digits),
    // A step that's coarser than any default may hold five zeros. Splitting it for three of them
    // could lose the one that it gives whole.
    splits_brackets: not step.is_above(default_step(0)),
  }
}

pub spec fn is_in_units(height: Height, units: Integer, style: Style) -> Bool {
  height.places <= style.places
    and units.value() == height.units.value() * power(10, style.places - height.places)
}
