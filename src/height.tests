import big { Integer }
import ./known { height_of }

fn reprinted(text: Str) -> Text? { Height.read(text).map(parsed => "{parsed}") }

test reprinted {
  "14"      => "14"
  "0"       => "0"
  "007.050" => "7.050"
  "0.001"   => "0.001"
  ".5"      => "0.5"
  "5."      => "5"
  ""        => none
  "."       => none
  "-1"      => none
  "+1"      => none
  "1e3"     => none
  "1.2.3"   => none
  "1. 2"    => none
}

test "a height reads back as itself" (units: u32, places: u8) {
  written = Height { units: Integer.from_int(units), places }
  expect Height.read("{written}") == written
}

test "heights compare by value" {
  expect height_of("10").is_above(height_of("9.999"))
  expect not height_of("10.0").is_above(height_of("10"))
    and not height_of("10").is_above(height_of("10.0"))
}

fn trim(text: Str, fewest: Size) -> Text { "{height_of(text).trimmed(fewest)}" }

test trim {
  "100.000", 0 => "100"
  "14.1300", 1 => "14.13"
  "14.1000", 2 => "14.10"
  "0.0000", 1  => "0.0"
}

fn shared(low: Int, high: Int, wanted: Size) -> Text? {
  shared_digits(Integer.from_int(low), Integer.from_int(high), 4, wanted).map(digits => "{digits}")
}

test shared {
  14_1347, 14_1348, 4 => "14.1347"
  14_1347, 14_1349, 4 => "14.134"
  14_1347, 14_1348, 2 => "14.13"
  14_1399, 14_1400, 4 => "14.1399"
  14_1399, 14_1401, 4 => "14.1"
  14_0000, 15_0000, 4 => "14"
  13_9999, 14_0001, 4 => none
  0, 1, 3             => "0.000"
}

test "a wide bracket's digits are soon found, however many places were asked for" {
  unit = power_of_ten(100_000 - 4)
  digits = shared_digits(unit.mul_int(14_1347), unit.mul_int(14_1349), 100_000, 100_000)
  expect digits == height_of("14.134")
}
