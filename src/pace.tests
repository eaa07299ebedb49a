// These are mpmath's zeros with those numbers.
test "the height above so many zeros is above the last of them, but not by much" {
  (count, last) = each((1, 14.2), (10, 49.8), (10_000, 9877.8), (1_000_000, 600_269.7))
  expect last + 1.0 < F64(height_above(0, count)) < 1.01 * last + 45.0
}

test "it stops at the greatest height" {
  expect height_above(each(0, max_height), 2_000_000_000) == max_height
}

test "a few zeros take one stretch of the sweep, and not a long one" {
  expect 50 <= Pace(1.0e6, each(5, -5), 0.08, 0, has_budget: true).stretch <= 70
}

test "with a fine step or the plain scan, the stretches start short and grow" {
  expect Pace(14.0, 1, 1.0e-8, 0, has_budget: true).stretch == 120_001
  expect Pace(14.0, 1, 1.0e-8, 1_000_000, has_budget: true).stretch == 500_001
  expect Pace(14.0, 100, 0.01, 0, has_budget: false).stretch == 5
  expect Pace(14.0, 100, 0.01, 100, has_budget: false).stretch == 51
}

test "a step that gets too coarse for the sweep has the plain scan's pace" {
  expect Pace(0.0, 1_000_000, 0.5, 0, has_budget: true) == Pace { stretch: 5, round: batch_size }
}

test "any step has a pace, at either end of the heights" {
  step = each(0.0, 1.0e-300, 1.0e-9, 1.0e300, F64.infinity())
  pace = Pace(each(0.0, 1.0e8), each(1, -1, 2_000_000_000), step, 0, has_budget: true)
  expect pace.stretch <= 5_000_001
}
