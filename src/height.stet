// Heights as exact decimals, and the digits that a bracket establishes.
import big { Integer, Nat, power }
import ./ball { floor_div }
import ./numeral {
  digits_are_chars, digits_join, is_digits, last_digit, numeral, point_is_inserted, shared_numeral,
  trimmed_numeral,
}

pub const max_height = 100_000_000

// The number `units / 10^places`.
pub data Height { units: Integer, places: Size } where not units.negative

pub Height is Shown, FromText {
  misfit = "must be a decimal such as 100 or 14.5, and not negative"

  fn text(self) -> Text {
    claim result == numeral(@units.value(), @places)

    digits = @padded_digits()
    point = digits.size - @places
    if @places > 0 {
      proof point_is_inserted(@units.value(), @places)
    }

    if @places == 0 { digits } else { "{digits[..point]}.{digits[point..]}" }
  }

  fn read(text: Str) -> Height? {
    claim {
      (whole, after_point) = text.bytes.cut('.')
      fraction = after_point else []
      if result is some(height) {
        is_digits(whole + fraction)
          and height.places == fraction.size
          and height.units.value()
            == value_of_digits(whole, 10) * power(10, fraction.size) + value_of_digits(fraction, 10)
      } else {
        whole + fraction == [] or not is_digits(whole + fraction)
      }
    }

    (whole, after_point) = text.cut('.')
    fraction = after_point else ""
    digits = "{whole}{fraction}"
    proof digits_join(whole, fraction)
    units = try Nat.parse_decimal(digits, max_digits: digits.size)
    Height { units: units.to_integer(), places: fraction.size }
  }
}

// All the digits, with at least one before the point.
fn Height.padded_digits(self) -> Text {
  claim result == zero_padded(@units.value(), @places + 1)

  digits = @units.decimal()
  proof digits_are_chars(digits)
  digits.pad_start(@places + 1, '0')
}

pub fn power_of_ten(exponent: Size) -> Integer {
  claim result.value() == power(10, exponent)

  Integer.from_int(10).pow(exponent)
}

pub fn Height.whole(n: Size) -> Height { Height { units: Integer.from_int(n), places: 0 } }

pub fn Height.whole_part(self) -> Size { whole_of(@units, power_of_ten(@places)) }

// The whole part of a height that's in units of 1 / scale.
pub fn whole_of(units: Integer, scale: Integer) -> Size {
  floor_div(units, scale).to_int() else panic("the height is modest")
}

// The height in units of 10^-places.
pub fn Height.in_units(self, places: Size) -> Integer {
  require places >= @places
  claim result.value() == @units.value() * power(10, places - @places)

  @units.mul(power_of_ten(places - @places))
}

pub fn Height.is_above(self, other: Height) -> Bool {
  claim result
    == (@units.value() * power(10, other.places) > other.units.value() * power(10, @places))

  places = max(@places, other.places)
  (own, others) = (@in_units(places), other.in_units(places))
  spec fewer = min(@places, other.places)
  proof big.exponents_add(10, places - fewer, fewer)
  prove own.value() * power(10, fewer) == @units.value() * power(10, other.places)
  prove others.value() * power(10, fewer) == other.units.value() * power(10, @places)
  own.compare(others) > 0
}

// The same number without its trailing zeros, though it keeps at least `fewest` places.
pub fn Height.trimmed(self, fewest: Size) -> Height {
  claim numeral(result.units.value(), result.places)
    == trimmed_numeral(@units.value(), @places, fewest)
  claim result.places <= @places
    and result.units.value() * power(10, @places - result.places) == @units.value()

  digits = @padded_digits()
  var zeros = 0
  spec var rest = @units.value()
  while @places - zeros > fewest and digits[digits.size - 1 - zeros] == '0' {
    invariant 0 <= zeros <= @places and rest >= 0 and rest * power(10, zeros) == @units.value()
    invariant digits.bytes[..digits.size - zeros] == zero_padded(rest, @places + 1 - zeros)
    invariant trimmed_numeral(rest, @places - zeros, fewest)
      == trimmed_numeral(@units.value(), @places, fewest)

    proof last_digit(rest, @places + 1 - zeros)
    zeros += 1
    spec rest = rest / 10
  }

  if @places - zeros > fewest {
    proof last_digit(rest, @places + 1 - zeros)
  }

  units = floor_div(@units, power_of_ten(zeros))
  prove units.value() == rest
  Height { units, places: @places - zeros }
}

// The digits that all the numbers strictly between two heights start with, to at most `wanted`
// places, or none if even their whole parts differ. The heights are in units of 10^-places.
pub fn shared_digits(low: Integer, high: Integer, places: Size, wanted: Size) -> Height? {
  require not low.negative, low.compare(high) < 0, wanted <= places

  // Rounding down any of those numbers to the result's places gives the result.
  claim if result is some(digits) {
    last_place = power(10, places - digits.places)
    digits.places <= wanted
      and digits.units.value() * last_place <= low.value()
      and high.value() <= (digits.units.value() + 1) * last_place
  }

  claim shared_numeral(low.value(), high.value(), places, wanted)
    == if result is some(digits) { numeral(digits.units.value(), digits.places) } else { "?" }

  // A try takes a long division, so this bisects. It starts at `wanted`, which is the usual answer.
  var best: Height? = none, fewest = 0, most: Int = wanted, count: Int = wanted
  while fewest <= most {
    invariant 0 <= fewest <= most + 1 and most <= wanted
    invariant fewest > most or fewest <= count <= most

    // No more than `most` places are shared, and `best` has the most that are known to be.
    invariant shared_numeral(low.value(), high.value(), places, most)
      == shared_numeral(low.value(), high.value(), places, wanted)
    invariant if best is some(digits) {
      digits.places == fewest - 1
        and digits.units.value() == low.value() / power(10, places - digits.places)
        and shares_places(low.value(), high.value(), places, digits.places)
    } else {
      fewest == 0
    }

    last_place = power_of_ten(places - count)
    units = floor_div(low, last_place)
    if units.add_int(1).mul(last_place).compare(high) >= 0 {
      (best, fewest) = (Height { units, places: count }, count + 1)
    } else {
      proof no_later_place_is_shared(low.value(), high.value(), places, count, most)
      most = count - 1
    }

    count = (fewest + most) / 2
  }

  best
}

spec fn shares_places(low: Int, high: Int, places: Int, count: Int) -> Bool {
  last_place = power(10, places - count)
  high <= (low / last_place + 1) * last_place
}

proof fn no_later_place_is_shared(low: Int, high: Int, places: Int, count: Int, most: Int) {
  require low >= 0, 0 <= count <= most <= places, not shares_places(low, high, places, count)
  decreases most - count
  claim shared_numeral(low, high, places, most) == shared_numeral(low, high, places, count - 1)

  if count < most { no_later_place_is_shared(low, high, places, count + 1, most) }
}
