import big { Integer }
import ./ball { Ball }
import ./checks { encloses_both }
import ./fixed { Fixed, Wide, Words }
import ./plain
import ./series

// Rotates by each fraction, and by the same with a known error, and compares with the plain way.
fn check_rotations<T: Fixed>(bits: Size, fractions: [(Int, Int)]) {
  two_pi = series.pi(bits + 64).times_int(2)
  circle = new<T>(two_pi, bits)
  for (top, bottom) in fractions {
    exact = plain.rotation(two_pi.times_int(top).over_int(bottom))
    units = Ball.ratio(Integer.from_int(top), Integer.from_int(bottom), bits).middle
    expect encloses_both(circle.rotation(T.of(units, bits), 1).complex(bits), exact, 11)

    rough = T.of(units.shr(20).shl(20), bits)
    expect encloses_both(circle.rotation(rough, 1 << 20).complex(bits), exact, 23)
  }
}

test "the edges of the tables" {
  fractions = [(0, 1), (1, 2), (3, 4), (1, 256), (1, 257), ((1 << 62) - 1, 1 << 62), (1, 1 << 62)]
  check_rotations<Words<1>>(60, fractions)
  check_rotations<Words<8>>(480, fractions)
  check_rotations<Wide>(1000, fractions)
}

test "any fraction of a turn" (tops: [u16; 4]) {
  fractions = tops.map(top => (Int(top) * 40_503 % 65_537, 65_537))
  check_rotations<Words<1>>(60, fractions)
  check_rotations<Words<3>>(180, fractions)
}
