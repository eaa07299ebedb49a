import ./checks { encloses, encloses_both }
import ./complex { Complex }
import ./plain
import ./series

fn check_powers(words: Size, p: Int, tops: [Int], bottom: Int) {
  bits = (words + 2) * word_bits
  turning = Turning(words + 3, series.pi(bits + 3 * word_bits))
  angles = tops.map(top => Ball.ratio(Integer.from_int(top), Integer.from_int(bottom), bits))
  point = turning.power(of_balls(angles).at(-words), p)
  root = Integer.from_int(p).shl(2 * bits).magnitude.sqrt().to_integer()
  size = Ball(root, Integer.from_int(1), bits).over_int(p)
  for lane, angle in angles {
    turned = plain.rotation(angle)
    exact = Complex { re: turned.re.mul(size), im: turned.im.mul(size) }
    found = Complex { re: point.re.ball(lane), im: point.im.ball(lane) }
    expect encloses_both(found, exact, 14 + Int(p).bit_width() / 2)
  }
}

test "powers at each length, with angles at the tables' edges" {
  tops = [0, 1, -1, 785_398, -785_399, 62_177, 3_141_593, 2_000_000_000_000_001]
  check_powers(each(3, 4, 5, 9, 30), each(2, 449, 30_000_001), tops, 1_000_000)
}

test "any angle" (tops: [i32; 8], words: u8, p: u16) {
  check_powers(Int(words % 12) + 3, Int(p) + 2, tops.map(top => Int(top)), 1009)
}

test "there are enough coefficients for any fewer words" {
  var most = 0
  for words in 3..8000 {
    most = max(most, term_count(words))
    expect most <= term_count(words) + 2
  }
}

test "pi holds Machin's" { expect encloses(pi_with(each(1, 20)), series.pi(1000), 3) }
