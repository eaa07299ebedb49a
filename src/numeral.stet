// How a decimal is spelled, for the claims about what's read and printed.
import big { power }

// The number `units / 10^places`, with exactly that many places. It isn't negative.
pub spec fn numeral(units: Int, places: Int) -> [u8] {
  if places <= 0 { return signed_decimal(units) }
  one = power(10, places)
  signed_decimal(units / one) + "." + zero_padded(units % one, places)
}

// The same number without its trailing zeros, though it keeps at least `fewest` places.
pub spec fn trimmed_numeral(units: Int, places: Int, fewest: Int) -> [u8] {
  decreases max(places - fewest, 0)

  if places <= fewest or units % 10 != 0 { return numeral(units, places) }
  trimmed_numeral(units / 10, places - 1, fewest)
}

// The digits that every number strictly between two others starts with, to as many places as they
// share up to `wanted`, or "?" if even their whole parts differ. Both are in units of 10^-places.
pub spec fn shared_numeral(low: Int, high: Int, places: Int, wanted: Int) -> [u8] {
  decreases max(wanted + 1, 0)

  if wanted < 0 { return "?" }
  last_place = power(10, places - wanted)
  units = low / last_place
  if high <= (units + 1) * last_place { return numeral(units, wanted) }
  shared_numeral(low, high, places, wanted - 1)
}

pub spec fn is_digits(text: [u8]) -> Bool {
  every c in text { '0' <= c <= '9' }
}

pub proof fn digits_are_chars(text: [u8]) {
  require is_digits(text)
  decreases text.size
  claim text.char_count() == text.size

  if text.size > 0 { digits_are_chars(text[..text.size - 1]) }
}

// The value of some digits and then some more.
pub proof fn digits_join(front: [u8], back: [u8]) {
  decreases back.size
  claim value_of_digits(front + back, 10)
    == value_of_digits(front, 10) * power(10, back.size) + value_of_digits(back, 10)

  if back.size > 0 { digits_join(front, back[..back.size - 1]) }
}

pub proof fn last_digit(n: Int, width: Int) {
  require n >= 0, width >= 2
  claim zero_padded(n, width) == zero_padded(n / 10, width - 1) + [u8('0' + n % 10)]
}

// Two numbers side by side are one number, if the second is padded to its width.
pub proof fn padded_join(front: Int, front_width: Int, back: Int, width: Int) {
  require front >= 0, front_width >= 1, width >= 1, 0 <= back < power(10, width)
  decreases width
  claim zero_padded(front * power(10, width) + back, front_width + width)
    == zero_padded(front, front_width) + zero_padded(back, width)
  claim zero_padded(back, width).size == width

  n = front * power(10, width) + back
  last_digit(n, front_width + width)
  if width > 1 { padded_join(front, front_width, back / 10, width - 1) }
}

// A numeral is a padded whole number with a point put in.
pub proof fn point_is_inserted(units: Int, places: Int) {
  require units >= 0, places >= 1
  claim {
    digits = zero_padded(units, places + 1)
    point = digits.size - places
    numeral(units, places) == digits[..point] + "." + digits[point..]
  }

  one = power(10, places)
  padded_join(units / one, 1, units % one, places)
}

pub proof fn zeros_are_trimmed(units: Int, places: Int, fewest: Int) {
  require places >= fewest
  decreases places - fewest
  claim trimmed_numeral(units * power(10, places - fewest), places, fewest)
    == numeral(units, fewest)

  if places > fewest { zeros_are_trimmed(units, places - 1, fewest) }
}

// A numeral spells its own number: digits, and then a point and `places` more digits.
pub proof fn numeral_has_its_value(units: Int, places: Int) {
  require units >= 0, places >= 1
  claim {
    text = numeral(units, places)
    point = text.size - places - 1
    (whole, fraction) = (text[..point], text[point + 1..])
    point >= 1
      and text[point] == '.'
      and is_digits(whole + fraction)
      and value_of_digits(whole + fraction, 10) == units
  }

  one = power(10, places)
  padded_join(units / one, 1, units % one, places)
  padded_value(units, places + 1)
}

proof fn padded_value(n: Int, width: Int) {
  require n >= 0
  claim is_digits(zero_padded(n, width)) and value_of_digits(zero_padded(n, width), 10) == n
}
