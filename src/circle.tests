import big { Integer }
import ./ball { Ball }
import ./checks { encloses, encloses_both }
import ./fixed { Fixed, Wide, Words }
import ./plain
import ./series

// Rotates by each fraction, and by the same with a known error, and compares with the plain way.
fn check_rotations<T: Fixed>(bits: Size, fractions: [(Int, Int)]) {
  two_pi = series.pi(bits + 64).times_int(2)
  circle = new<T>(two_pi, bits)
  for (top, bottom) in fractions {
    exact = plain.rotation(two_pi.times_int(top).over_int(bottom))
    units = Ball.ratio(Integer.from_int(top), Integer.from_int(bottom), bits).middle
    expect encloses_both(circle.rotation(T.of(units, bits), 1).complex(bits), exact, 11)

    rough = T.of(units.shr(20).shl(20), bits)
    expect encloses_both(circle.rotation(rough, 1 << 20).complex(bits), exact, 23)
  }
}

test "the edges of the tables" {
  fractions = [(0, 1), (1, 2), (3, 4), (1, 256), (1, 257), ((1 << 62) - 1, 1 << 62), (1, 1 << 62)]
  check_rotations<Words<1>>(60, fractions)
  check_rotations<Words<8>>(480, fractions)
  check_rotations<Wide>(1000, fractions)
}

test "any fraction of a turn" (tops: [u16; 4]) {
  fractions = tops.map(top => (Int(top) * 40_503 % 65_537, 65_537))
  check_rotations<Words<1>>(60, fractions)
  check_rotations<Words<3>>(180, fractions)
}

test "the bound on the later terms holds when the series is cut far too soon" {
  x = Ball.whole(2, 200).over_int(5)
  (terms, rest) = taylor_terms(x, 190)
  var sum = rest, exact = Ball.whole(0, 200)
  for term in terms { sum = sum.add(term) }
  for term in taylor_terms(x, 8).0 { exact = exact.add(term) }
  expect encloses(sum, exact, 191)
}

test "a rotation allows for the terms that were left out" {
  two_pi = series.pi(124).times_int(2)
  whole = new<Words<1>>(two_pi, 60)

  // After two terms of each kind, the rest come to less than (2 pi / 256)^4 / 23.
  cut = Circle {
    ..whole,
    even: copy whole.even[..2],
    odd: copy whole.odd[..2],
    truncation: 18_200_000_000,
  }

  turns = Ball.whole(1, 124).over_int(257)
  found = cut.rotation(Words<1>.of(turns.shortened(60).middle, 60), 1).complex(60)
  expect encloses_both(found, plain.rotation(two_pi.mul(turns)), 35)
}
