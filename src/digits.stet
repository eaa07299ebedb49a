// Heights with up to 36 places, in plain words, for the lines that can't afford big integers.
import big { Integer, power }
import ./binary_height { height_bits, whole_of_binary }
import ./height { Height }
import ./numeral { numeral, padded_join }

pub type Places = Int where 1 <= it <= 2 * lower_places

const lower_places = 18
const powers_of_ten: List<Int> = List.filled_by(lower_places + 1, n => Int(10).pow(n))

inline fn ten_to(exponent: Int) -> Int {
  require 0 <= exponent <= lower_places
  claim result == power(10, exponent)

  powers_of_ten[exponent]
}

// `lower` has the last 18 places, and `upper` has any others.
pub type Digits { whole: Size, upper: Int, lower: Int, pub readonly places: Places }
  claim 0 <= @upper < power(10, @places - lower_places)
  claim 0 <= @lower < power(10, min(@places, lower_places))

// The height, in last places.
pub spec fn Digits.units(self) -> Int {
  claim result >= 0

  (@whole * power(10, @places - lower_places) + @upper) * power(10, min(@places, lower_places))
    + @lower
}

// A height's digits, and what's left of it in units of 2^-height_bits last places.
pub fn digits_of(height: i128, places: Places) -> (Digits, i128) {
  require height >= 0
  claim result.0.places == places and 0 <= result.1 < 1 << height_bits
  claim (result.0.units() << height_bits) + result.1 == height * power(10, places)

  (upper_count, lower_count) = (max(places - lower_places, 0), min(places, lower_places))
  (upper, after_upper) = next_digits(height & fraction_mask, upper_count)
  (lower, rest) = next_digits(after_upper, lower_count)
  proof big.exponents_add(10, upper_count, lower_count)
  (Digits { whole: whole_of_binary(height), upper, lower, places }, rest)
}

const fraction_mask = (i128(1) << height_bits) - 1

// Takes up to 18 digits from the front of a fraction, in two halves so that they fit beside it.
inline fn next_digits(fraction: i128, count: Size) -> (Int, i128) {
  require 0 <= fraction <= fraction_mask, count <= lower_places
  claim 0 <= result.0 < power(10, count) and 0 <= result.1 <= fraction_mask
  claim (result.0 << height_bits) + result.1 == fraction * power(10, count)

  (first, second) = (ten_to(count / 2), ten_to(count - count / 2))
  proof big.exponents_add(10, count / 2, count - count / 2)
  once = fraction * first
  twice = (once & fraction_mask) * second
  (Int(once >> height_bits) * second + Int(twice >> height_bits), twice & fraction_mask)
}

// The height that's this many last places higher, or none if that needs a carry.
pub fn Digits.plus(self, count: Int) -> Digits? {
  claim if result is some(sum) { sum.places == @places and sum.units() == @units() + count }

  lower = @lower + count
  if 0 <= lower < ten_to(min(@places, lower_places)) { Digits { ..self, lower } } else { none }
}

pub fn Digits.is_below(self, other: Digits) -> Bool {
  require other.places == @places
  claim result == (@units() < other.units())

  (@whole, @upper, @lower) < (other.whole, other.upper, other.lower)
}

pub fn Digits.height(self) -> Height {
  claim result.units.value() == @units() and result.places == @places

  above = Integer.from_int(@whole).mul_int(ten_to(max(@places - lower_places, 0))).add_int(@upper)
  Height {
    units: above.mul_int(ten_to(min(@places, lower_places))).add_int(@lower),
    places: @places,
  }
}

pub fn Digits.write(self, edit text: Text) {
  claim text == old text + numeral(@units(), @places)

  proof spelled_in_parts(self)
  text.add_int(@whole)
  text.push('.')
  if @places > lower_places { text.add(@upper.zero_pad(@places - lower_places)) }
  text.add(@lower.zero_pad(min(@places, lower_places)))
}

proof fn spelled_in_parts(digits: Digits) {
  claim numeral(digits.units(), digits.places)
    == signed_decimal(digits.whole)
      + "."
      + if digits.places > lower_places {
        zero_padded(digits.upper, digits.places - lower_places)
          + zero_padded(digits.lower, lower_places)
      } else {
        zero_padded(digits.lower, digits.places)
      }

  (upper_count, lower_count) =
    (max(digits.places - lower_places, 0), min(digits.places, lower_places))
  big.exponents_add(10, upper_count, lower_count)
  one = power(10, digits.places)
  fraction = digits.upper * power(10, lower_count) + digits.lower
  prove 0 <= fraction < one and digits.units() == digits.whole * one + fraction
  if upper_count > 0 {
    padded_join(digits.upper, upper_count, digits.lower, lower_count)
  }
}
