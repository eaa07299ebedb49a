import big { Integer }
import ./ball { Ball }
import ./checks { encloses }
import ./known { first_zero, height_of }

// The value at the first zero, cut to this many places, and then `nudge` more in the last place.
fn near_zero(ladder: Ladder, places: Size, nudge: Int) -> Ball {
  top = height_of(first_zero[..3 + places]).units
  ladder.value(top.add_int(nudge), Integer.from_int(10).pow(places), 0)
}

test "precision is raised until the sign is known, and no further" {
  (places, bits) = each((5, 60), (25, 120), (50, 240), (90, 480))
  ladder = Ladder(15, 100, none)
  expect near_zero(ladder, places, 0).sign() == :negative
  expect near_zero(ladder, places, 1).sign() == :positive
  expect near_zero(ladder, places, 0).bits == bits
}

test "a point is undecided at the limit on precision" {
  limit = each(60, 100, 120, 300)
  value = near_zero(Ladder(15, 100, limit), 90, 0)
  expect value.sign() is none and value.bits == limit
}

test "each rung has the accuracy that it's asked for, and they all agree" {
  ladder = Ladder(200, each(150, 200, 300, 400, 900), none)
  (top, bottom) = (Integer.from_int(1999), Integer.from_int(10))
  finest = Evaluator(200, 1100).value(top, bottom)
  for rung in ladder.rungs {
    value = ladder.value(top, bottom, rung.accuracy)
    expect value.bits == rung.bits and encloses(value, finest, rung.bits - rung.accuracy)
  }
}
