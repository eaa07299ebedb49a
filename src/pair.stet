// Two zeros between neighboring samples leave no change of sign. A pair that stands alone usually
// leaves a dip. Beside another zero the samples may go on falling, but they bend sharply.
import big { Integer }
import ./ball { floor_div }
import ./bracket { Curve, Sample, sample, sizes }
import ./route { Route }

// This finds zeros about a billionth of a step apart.
const most_halvings = 32

// Heights have at least this many more places than the step, which leaves room for those halvings.
pub const pair_places = 10

// Looks for a pair in the step from `samples[at]` to the next, with the help of one more sample on
// each side. Returns the samples that split the step, in rising order, or one that's undecided.
pub fn search_step(curve: any Curve, samples: [Sample], at: Size, route: Route) -> List<Sample> {
  require at + 2 < samples.size

  // Only the step from height 0 has no sample below it. A bend would need that sample, and so would
  // a dip at the step's lower end.
  has_sample_below = at > 0
  (low, high) = (samples[at], samples[at + 1])
  for i in (if has_sample_below { at } else { at + 1 })..=at + 1 {
    probe = search_dip(curve, samples[i - 1], samples[i], samples[i + 1], route.grain) else continue
    if low.height.compare(probe.height) < 0 and probe.height.compare(high.height) < 0 {
      return [probe]
    }
  }

  if not has_sample_below or (low.is_opposite(high) and not route.splits_brackets) { return [] }
  step = Step { before: samples[at - 1], low, high, after: samples[at + 2] }
  search_bend(curve, step, route.grain, most_halvings)
}

// A dip is a sample that's nearer to zero than those on both sides of it. This walks down into one,
// until a sample has the other sign or is undecided. Two rounds halve its width.
fn search_dip(
  curve: any Curve,
  before: Sample,
  middle: Sample,
  after: Sample,
  grain: Integer,
) -> Sample? {
  sign = try middle.value.sign()
  if before.value.sign() != sign or after.value.sign() != sign { return none }
  if not is_smaller(middle, before) or is_smaller(after, middle) { return none }

  var left = before.height, best = middle, right = after.height
  for _ in 0..2 * most_halvings {
    goes_left = best.height.sub(left).compare(right.sub(best.height)) > 0
    gap = if goes_left { best.height.sub(left) } else { right.sub(best.height) }
    half = half_of(gap, grain)
    if half.is_zero() { break }

    height = if goes_left { best.height.sub(half) } else { best.height.add(half) }
    probe = sample(curve, height, half.magnitude.bit_length())
    if probe.value.sign() != sign { return probe }
    if is_smaller(probe, best) {
      if goes_left { right = best.height } else { left = best.height }
      best = probe
    } else if goes_left {
      left = height
    } else {
      right = height
    }
  }

  none
}

fn is_smaller(a: Sample, b: Sample) -> Bool {
  (first, second) = sizes(a, b)
  first.compare(second) < 0
}

fn half_of(gap: Integer, grain: Integer) -> Integer { floor_div(gap.shr(1), grain).mul(grain) }

// The step from `low` to `high`, and a sample on each side of it.
data Step { before: read Sample, low: read Sample, high: read Sample, after: read Sample }

// Halves a step, and then each half, for as long as it may hide a pair.
fn search_bend(curve: any Curve, step: Step, grain: Integer, halvings: Size) -> List<Sample> {
  Step { before, low, high, after } = step
  if halvings == 0 or not low.is_decided() or not high.is_decided() { return [] }
  if not step.outline().may_hide_pair() { return [] }

  half = half_of(high.height.sub(low.height), grain)
  if half.is_zero() { return [] }

  middle = sample(curve, low.height.add(half), half.magnitude.bit_length())
  if not middle.is_decided() or (middle.is_opposite(low) and middle.is_opposite(high)) {
    return [middle]
  }

  // If one half has a pair and the other a change of sign, the middle keeps them apart.
  lower = search_bend(curve, Step { before, low, high: middle, after: high }, grain, halvings - 1)
  if not lower.is_empty() {
    return if middle.is_opposite(high) { lower + [middle] } else { lower }
  }

  upper = search_bend(curve, Step { before: low, low: middle, high, after }, grain, halvings - 1)
  if not upper.is_empty() and middle.is_opposite(low) { [middle] + upper } else { upper }
}

// The four samples of a step as floats, with the gaps between their heights in any unit.
pub data Outline { gaps: [F64; 3], values: [F64; 4] }

fn Step.outline(self) -> Outline {
  width = @high.height.sub(@low.height)
  below = @low.height.sub(@before.height).divide_to_float(width) else F64.infinity()
  above = @after.height.sub(@high.height).divide_to_float(width) else F64.infinity()
  Outline {
    gaps: [below, 1.0, above],
    values: [rough_value(@before), rough_value(@low), rough_value(@high), rough_value(@after)],
  }
}

// A value that's too small for a float still keeps its sign.
fn rough_value(sample: Sample) -> F64 {
  one = Integer.from_int(1).shl(sample.value.bits)
  sample.value.middle.divide_to_float(one) else panic("the value is modest")
}

// A cubic can only have a pair in a step if it bends by as much as its ends are from zero. The real
// function is only nearly a cubic, so a bend counts for this many times as much.
const caution = 4.0

// A range's last step may be of any length. Over less than this share of a step, a change in value
// may be mostly rounding, so it can't rule out a dip or a bend.
const least_gap = 0.01

pub inline fn Outline.may_hide_pair(self) -> Bool {
  [below, width, above] = @gaps
  [before, low, high, after] = @values
  if min(below, above) < least_gap * width { return true }

  // These are second divided differences, with the step as the unit. Each is positive if the
  // function curves toward zero and back, on that end's side.
  (low_sign, high_sign) = (F64(1).copysign(low), F64(1).copysign(high))
  low_bend = low_sign * (high - low - (low - before) * width / below) * width / (below + width)
  high_bend = high_sign * ((after - high) * width / above - (high - low)) * width / (above + width)

  // To cross zero three times, it has to turn both ways.
  bend = if low_sign == high_sign { max(low_bend, high_bend) } else { low_bend + high_bend }
  low.abs() + high.abs() < caution * bend
}
