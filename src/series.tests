import big { Integer }
import ./ball { Ball }
import ./checks { about, encloses }

// The decimals here and in the other tests come from mpmath, which shares no code with this
// project.
const known_pi = "3.14159265358979323846264338327950288419716939937510582097494459230781641"
const known_ln_2 = "0.693147180559945309417232121458176568075500134360255254120680009493393622"
const known_ln_tenth = "-2.30258509299404568401799145468436420760110148862877297603332790096757261"

test "pi and two logarithms hold their known values" {
  bits = each(16, 63, 64, 65, 200)
  expect encloses(pi(bits), about(known_pi, 256), 12)

  ln_2 = ln_step(2, bits)
  expect encloses(ln_2, about(known_ln_2, 256), 10)
  expect encloses(ln(Ball.whole(1, bits).over_int(10), ln_2), about(known_ln_tenth, 256), 12)
}

test "the two ways to a logarithm agree" (n: u32) {
  above = Int(n) + 2
  ln_2 = ln_step(2, 200)
  step = ln(Ball.whole(above, 200), ln_2).sub(ln(Ball.whole(above - 1, 200), ln_2))
  expect encloses(ln_step(above, 100), step, 9)
}

test "a logarithm holds what twice the precision gives" (top: u32, bottom: u16) {
  x = Ball.ratio(Integer.from_int(Int(top) + 1), Integer.from_int(Int(bottom) + 1), 128)
  expect encloses(ln(x.shortened(64), ln_step(2, 64)), ln(x, ln_step(2, 128)), 20)
}

test "a step whose square doesn't fit in a word" {
  expect encloses(ln_step(1_518_500_251, 100), ln_step(1_518_500_251, 200), 9)
}

// Real rounding never comes near this, so a change that lowers it needs a new argument.
test "a series' bound counts the terms that were left out" { expect pi(64).radius.to_int() == 632 }
