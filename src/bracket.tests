import big { Integer }
import ./polynomial { Polynomial, int }

fn bracket_of(curve: Polynomial, low: Int, high: Int) -> Bracket? {
  between(sample(curve, Integer.from_int(low), 0), sample(curve, Integer.from_int(high), 0))
}

// The ends after narrowing, and the undecided height.
fn narrowed(curve: Polynomial, low: Int, high: Int, cell: Int) -> (Int, Int, Int?) {
  start = bracket_of(curve, low, high) else panic("the signs are the same")
  result = narrow(curve, start, Integer.from_int(cell))
  (
    int(result.bracket.low.height),
    int(result.bracket.high.height),
    result.undecided.map(h => int(h)),
  )
}

test "a bracket needs two decided, opposite signs, in order" {
  curve = Polynomial { doubled_roots: [10] }
  expect bracket_of(curve, 4, 6) is not none
  expect bracket_of(curve, 6, 4) is none
  expect bracket_of(curve, 1, 4) is none
  expect bracket_of(curve, 4, 5) is none and bracket_of(curve, 5, 6) is none
}

test "a bracket narrows to the cell that has its zero, and never grows" {
  curve = Polynomial { doubled_roots: [-7, 2 * 31_415_926_535 + 1] }
  expect narrowed(curve, 0, 1 << 50, 1) == (31_415_926_535, 31_415_926_536, none)
  expect narrowed(curve, 0, 1 << 50, 1000) == (31_415_926_000, 31_415_927_000, none)
  expect narrowed(curve, 31_415_926_123, 1 << 50, 1000) == (31_415_926_123, 31_415_927_000, none)
}

test "a zero that's exactly on a cell's edge is left undecided" {
  expect narrowed(Polynomial { doubled_roots: [1000] }, 0, 4096, 10) == (490, 510, 500)
}

test "narrowing gets close to the heights that can't be decided" {
  (low, high, undecided) =
    narrowed(Polynomial { doubled_roots: [2_000_001], blur: 100 }, 0, 1 << 40, 1)
  expect 999_000 < low < 999_901 and 1_000_100 < high < 1_001_000
  expect undecided is some(height) and 999_901 <= height <= 1_000_100
}

// Repeated roots make the curve flat, which misleads the secant.
test "the result holds a root, whatever the curve" (roots: List<u16>, cell: u8, blur: u8) {
  doubled_roots = roots.first_items(9).map(root => Int(root))
  curve = Polynomial { doubled_roots, blur: blur % 4 }
  if bracket_of(curve, -10, 40_000) is none { return }

  size = Int(cell) + 1
  (low, high, undecided) = narrowed(curve, -10, 40_000, size)
  expect doubled_roots.count(root => 2 * low < root < 2 * high) % 2 == 1
  if undecided is some(height) {
    expect low < height < high and not sample(curve, Integer.from_int(height), 0).is_decided()
  } else {
    expect low.floor_div(size) == (high - 1).floor_div(size)
  }
}

fn cut(guess: Int) -> (Int, Int) {
  curve = Polynomial { doubled_roots: [711] }
  var bracket = bracket_of(curve, 5, 1000) else panic("the signs differ")
  bracket.cut_around(curve, Integer.from_int(guess), Integer.from_int(10))
  (int(bracket.low.height), int(bracket.high.height))
}

test cut {
  350  => (350, 360)
  359  => (350, 360)
  360  => (5, 360)
  3    => (10, 1000)
  2000 => (5, 1000)
}
