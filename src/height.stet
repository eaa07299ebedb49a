// Heights as exact decimals, and the digits that a bracket establishes.
import big { Integer, Nat, power }
import ./ball { floor_div }

// The number `units / 10^places`.
pub data Height { units: Integer, places: Size } where not units.negative

pub Height is Shown, FromText {
  misfit = "must be a decimal such as 100 or 14.5, and not negative"

  fn text(self) -> Text {
    digits = @units.decimal().pad_start(@places + 1, '0')
    point = digits.size - @places
    if @places == 0 { digits } else { "{digits[..point]}.{digits[point..]}" }
  }

  fn read(text: Str) -> Height? {
    (whole, after_point) = text.cut('.')
    fraction = after_point else ""
    digits = "{whole}{fraction}"
    units = try Nat.parse_decimal(digits, max_digits: digits.size)
    Height { units: units.to_integer(), places: fraction.size }
  }
}

pub fn power_of_ten(exponent: Size) -> Integer {
  claim result.value() == power(10, exponent)

  Integer.from_int(10).pow(exponent)
}

pub fn Height.whole(n: Size) -> Height { Height { units: Integer.from_int(n), places: 0 } }

// The height in units of 10^-places.
pub fn Height.in_units(self, places: Size) -> Integer {
  require places >= @places

  @units.mul(power_of_ten(places - @places))
}

pub fn Height.is_above(self, other: Height) -> Bool {
  places = max(@places, other.places)
  @in_units(places).compare(other.in_units(places)) > 0
}

// The same number without its trailing zeros, though it keeps at least `fewest` places.
pub fn Height.trimmed(self, fewest: Size) -> Height {
  digits = @units.decimal().pad_start(@places + 1, '0')
  var zeros = 0
  while @places - zeros > fewest and digits[digits.size - 1 - zeros] == '0' { zeros += 1 }
  Height { units: floor_div(@units, power_of_ten(zeros)), places: @places - zeros }
}

// The digits that all the numbers strictly between two heights start with, to at most `wanted`
// places, or none if even their whole parts differ. The heights are in units of 10^-places.
pub fn shared_digits(low: Integer, high: Integer, places: Size, wanted: Size) -> Height? {
  require not low.negative, low.compare(high) < 0, wanted <= places

  // Rounding down any of those numbers to the result's places gives the result.
  claim if result is some(digits) {
    last_place = power(10, places - digits.places)
    digits.places <= wanted
      and digits.units.value() * last_place <= low.value()
      and high.value() <= (digits.units.value() + 1) * last_place
  }

  var count = wanted, last_place = power_of_ten(places - wanted)
  var units = floor_div(low, last_place)
  while units.add_int(1).mul(last_place).compare(high) < 0 {
    invariant 0 <= count <= wanted and last_place.value() == power(10, places - count)
    invariant units.value() * last_place.value() <= low.value()

    if count == 0 { return none }
    count -= 1
    last_place = last_place.mul_int(10)
    units = floor_div(units, Integer.from_int(10))
  }

  Height { units, places: count }
}
