import big { Integer }

// The tests use 4 bits after the point, so that rounding matters and plain Ints can check it.
const one = 16

data Small { middle: i16, radius: u8 }

fn Small.ball(self) -> Ball {
  Ball(Integer.from_int(@middle), Integer.from_int(@radius), 4)
}

fn Small.ends(self) -> [Int; 2] { [Int(@middle) - Int(@radius), Int(@middle) + Int(@radius)] }

fn has(ball: Ball, top: Int, bottom: Int) -> Bool {
  offset = Integer.from_int(top).shl(ball.bits).sub(ball.middle.mul_int(bottom))
  offset.abs().compare(ball.radius.mul_int(bottom)) <= 0
}

test "arithmetic holds what the ends of its operands give" (a: Small, b: Small) {
  for x in a.ends() {
    for y in b.ends() {
      expect has(a.ball().add(b.ball()), x + y, one)
      expect has(a.ball().sub(b.ball()), x - y, one)
      expect has(a.ball().mul(b.ball()), x * y, one * one)
      if b.ends()[0] > 0 { expect has(a.ball().div(b.ball()), x, y) }
    }
  }
}

test "scaling holds what the ends give" (a: Small, n: i16) {
  for x in a.ends() {
    expect has(a.ball().times_int(n), x * n, one)
    expect has(a.ball().shortened(1), x, one)
    if n > 0 { expect has(a.ball().over_int(n), x, one * Int(n)) }
  }
}

test "a ball has a sign unless it holds zero" {
  expect Small { middle: 3, radius: 2 }.ball().sign() == :positive
  expect Small { middle: -3, radius: 2 }.ball().sign() == :negative
  expect Small { middle: each(-3, 0, 3), radius: 3 }.ball().sign() is none
  expect Ball.whole(0, 4).sign() is none
}

test "rounding costs only a few units" {
  third = Ball.ratio(Integer.from_int(1), Integer.from_int(3), 200)
  almost_one = third.mul(third).div(third).times_int(3)
  expect has(almost_one, 1, 1)
  expect almost_one.radius.compare(Integer.from_int(40)) < 0
}
