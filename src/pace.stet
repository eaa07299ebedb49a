// Guesses at how far a search has to go for so many zeros. They only choose its default step and
// share out its work, so a bad one can't change the count.
import math
import ./gauge { batch_size }
import ./height { max_height }
import ./sweep { is_sweepable }

// The Riemann-von Mangoldt formula, less its constant. The true count wavers around it by under 3.
fn smooth_count(height: F64) -> F64 {
  turns = max(height / math.tau, 1.0)
  turns * (turns.ln() - 1.0)
}

// About where it ends to go this many zeros up from a height, or down if that's negative.
fn height_past(height: F64, zeros: Int) -> F64 {
  goal = smooth_count(height) + F64(zeros)
  var low = 0.0, high = F64(max_height)
  for _ in 0..50 {
    middle = (low + high) / 2.0
    if smooth_count(middle) < goal { low = middle } else { high = middle }
  }

  high
}

// A whole height that's above the next `zeros`, with room for the scan to miss one in a hundred.
pub fn height_above(height: Size, zeros: Size) -> Size {
  claim result <= max_height

  height_past(F64(height), zeros + zeros / 100 + 10).ceil().to_int_clamped(0, max_height)
}

// How many steps to survey next, and how many to gather before their zeros are narrowed together.
pub data Pace { stretch: Size, round: Size } where stretch > 0, round > 0

// One of the sweep's batches has room for this many steps, and is at least a window long.
const swept_steps = 120_000.0
const swept_length = 8.0

// The pace from a height to `zeros` more, which is negative to go down. Steps beyond the last zero
// are wasted, and it may come soon. So a stretch is at most half as long as the way so far, unless
// it would cost less than setting it up does.
pub fn Pace.new(height: F64, zeros: Int, size: F64, steps_so_far: Size, has_budget: Bool) -> Pace {
  // A step may be too small or too great for a float, but past these it makes no difference.
  step = size.clamp(1.0e-30, 1.0e30)
  half = F64(steps_so_far / 2)

  // A window's cost grows with its height, and a few more zeros in it cost next to nothing.
  round = max(swept_steps, swept_length / step)
  worthwhile = max(max(swept_steps, height / 20.0), half)
  swept = min(steps_past(height, zeros + 4 * zeros.sign(), step), min(worthwhile, round))
  top = if zeros > 0 { height + swept * step } else { height }
  if has_budget and is_sweepable(step, top.ceil().to_int_clamped(0, max_height)) {
    return Pace { stretch: Int(swept) + 1, round: Int(round) }
  }

  // However long a step is, it seldom shows more than one zero.
  plain = max(steps_past(height, zeros + zeros.sign(), step), F64(zeros.abs()))
  Pace { stretch: Int(min(plain, half.clamp(4.0, F64(batch_size)))) + 1, round: batch_size }
}

fn steps_past(height: F64, zeros: Int, step: F64) -> F64 {
  (height_past(height, zeros) - height).abs() / step
}
