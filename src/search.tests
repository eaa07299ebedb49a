import ./bracket { Narrowed, between, sample }
import ./height { Height }

test "a bracket that spans a whole number establishes no digits" {
  search = Search(Request { from: Height.whole(0), to: Height.whole(20), digits: 1 })
  unit = search.line.scale
  (low, high) =
    (sample(search.line, unit.mul_int(13), 40), sample(search.line, unit.mul_int(15), 40))
  bracket = between(low, high) else panic("the first zero is between them")
  expect search.describe(Narrowed { bracket, undecided: unit.mul_int(14) })
    == "?  Z(13.0) < 0 < Z(15.0)  undecided at 14.0"
}

fn step_text(height: Size) -> Text { "{default_step(height)}" }

test step_text {
  0           => "0.50"
  10_000      => "0.14"
  100_000_000 => "0.06"
}
