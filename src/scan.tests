import big { Integer }
import ./polynomial { Polynomial, int }

// `undecided` has the heights that are marked, and those that stopped a bracket from narrowing.
data Found { brackets: List<(Int, Int)> = [], undecided: List<Int> = [] }

fn scan_all(curve: Polynomial, from: Int, to: Int, step: Int, batch: Size = 100) -> Found {
  var found = Found {}, marks = List<Int>()
  var scan = Scan(Route {
    from: Integer.from_int(from),
    to: Integer.from_int(to),
    step: Integer.from_int(step),
    margin_below: Integer.from_int(step),
    margin_above: Integer.from_int(step),
    cell: Integer.from_int(1),
  })

  while not scan.is_finished() {
    next = scan.advance(curve, batch)
    for zero in next.zeros {
      found.brackets.push((int(zero.bracket.low.height), int(zero.bracket.high.height)))
      if zero.undecided is some(height) { found.undecided.push(int(height)) }
    }

    marks.append(next.undecided.map(height => int(height)))
  }

  expect marks.is_sorted()
  found.undecided = (found.undecided + marks).sorted()
  found
}

// A curve with a root just above each of these heights.
fn rising_from(heights: [Int]) -> Polynomial {
  Polynomial { doubled_roots: heights.map(height => 2 * height + 1) }
}

test "only the zeros in the range are found, even next to its ends" {
  curve = rising_from([99, 150, 420, 700])
  expect scan_all(curve, 100, 700, 40, each(1, 2, 100))
    == Found { brackets: [(150, 151), (420, 421)] }
  expect scan_all(curve, 99, 100, 40) == Found { brackets: [(99, 100)] }
  expect scan_all(curve, 150, 150, 40) == Found {}
}

test "a close pair is found in any step, and across batches" {
  low = each(1000, 1030, 1497, 1550, 1600, 1997)
  found = scan_all(rising_from([low, low + 2]), 1000, 2000, 100, each(1, 3, 100))
  expect found == Found { brackets: [(low, low + 1), (low + 2, low + 3)] }
}

// The gaps run from one unit to a few steps, and are as often tiny as not.
data Gap { size: u16, halvings: u8 }

fn Gap.units(self) -> Int { ((Int(@size) * 37 % 4000) >> (@halvings % 8)) + 1 }

data Group { gaps: (Gap, Gap), below: u16, above: u16, batch: u8 }

test "three zeros are all found, however near they are to each other and to the range's ends" (
  group: Group,
) {
  roots = [20_000 - group.gaps.0.units(), 20_000, 20_000 + group.gaps.1.units()]
  for shift in 0..1000 by 97 {
    (from, to) = (20_000 - shift - group.below % 5000, 20_001 + group.above % 5000)
    found = scan_all(rising_from(roots), from, to, 1000, Int(group.batch % 8) + 1)
    inside = roots.filter(root => from <= root < to)
    expect found == Found { brackets: inside.map(root => (root, root + 1)) }
  }
}

test "the sample between a close pair is a multiple of the grain" {
  var scan = Scan(Route {
    from: Integer.from_int(0),
    to: Integer.from_int(300_000),
    step: Integer.from_int(100_000),
    margin_below: Integer.from_int(100_000),
    margin_above: Integer.from_int(100_000),
    cell: Integer.from_int(1),
    grain: Integer.from_int(100),
  })

  (brackets, _) = scan.locate(rising_from([123_350, 123_450]), 100)
  expect brackets.map(bracket => int(bracket.high.height)) == [123_400, 200_000]
}

test "a dip that doesn't reach zero gives no bracket" {
  expect scan_all(rising_from([1234, 1234]), 0, 2000, 100) == Found {}
}

test "a height with no proven sign is marked, and is never a bracket's end" {
  expect scan_all(Polynomial { doubled_roots: [600] }, 0, 1000, 100)
    == Found { brackets: [(299, 301)], undecided: [300] }
  expect scan_all(Polynomial { doubled_roots: [660, 660] }, 0, 1000, 100)
    == Found { undecided: [330] }
  expect scan_all(Polynomial { doubled_roots: [600] }, 300, 1000, 100) == Found { undecided: [300] }
}

test "an undecided end only hides a thousandth of a step" {
  curve = Polynomial { doubled_roots: [2000, 2003, 2007, 17_993, 17_997, 18_000] }
  expect scan_all(curve, 1000, 9000, 2000, each(1, 2, 100))
    == Found { brackets: [(1003, 1004), (8996, 8997)], undecided: [1000, 9000] }
}

test "the sample beside an undecided end is in the range, and is marked if it's undecided too" {
  (to, undecided) = each((1001, [1000, 1001][..]), (1003, [1000, 1002][..]), (1000, [1000][..]))
  curve = Polynomial { doubled_roots: [2000], blur: 2 }
  expect scan_all(curve, 1000, to, 2000, each(1, 100)).undecided == undecided
}

test "the samples beside two undecided ends keep their order, however short the last step is" {
  to = 1000 + each(0, 4000) + each(1..12)
  curve = Polynomial { doubled_roots: [2000, 2 * to] }
  expect scan_all(curve, 1000, to, 4000, each(1, 2, 3)) == Found { undecided: [1000, to] }
}

data Case { roots: List<u8>, blur: u8, from: u8, length: u8, step: u8, batch: u8 }

test "brackets hold roots, stay in the range and never overlap" (case: Case) {
  doubled_roots = case.roots.first_items(12).map(root => 3 * Int(root))
  curve = Polynomial { doubled_roots, blur: case.blur % 3 }
  (from, to, step) = (Int(case.from), Int(case.from) + Int(case.length), Int(case.step % 32) + 1)
  found = scan_all(curve, from, to, step, Int(case.batch % 8) + 1)

  var end = from
  for (low, high) in found.brackets {
    expect end <= low < high <= to
    expect doubled_roots.count(root => 2 * low < root < 2 * high) % 2 == 1
    end = high
  }

  expect found.undecided.all(height => from <= height <= to)
}

test "each sample with no sign is reported, and no height twice or wrongly" (case: Case) {
  // These roots are in the range, and half of them are exactly on a height.
  (from, to, step) = (Int(case.from), Int(case.from) + Int(case.length), Int(case.step % 8) + 1)
  doubled_roots = case.roots.first_items(12).map(root => 2 * from + root % (2 * (to - from) + 1))
  curve = Polynomial { doubled_roots, blur: case.blur % 3 }
  reported = scan_all(curve, from, to, step, Int(case.batch % 8) + 1).undecided

  for height in from..=to {
    count = reported.count(each => each == height)
    if doubled_roots.all(root => (2 * height - root).abs() > 2 * curve.blur) {
      expect count == 0
    } else if (height - from) % step == 0 or height == to {
      expect count == 1
    } else {
      expect count <= 1
    }
  }
}

test "zeros that are a step apart are all found" (gaps: List<u8>, batch: u8) {
  var roots = List<Int>(), height = 0
  for gap in gaps.first_items(12) {
    height += 20 + Int(gap)
    roots.push(height)
  }

  found = scan_all(rising_from(roots), 0, height + 1, 20, Int(batch) + 1)
  expect found == Found { brackets: roots.map(root => (root, root + 1)) }
}
