// Brackets around a change of sign, and how they're narrowed. Heights here are whole numbers of
// some small unit, so each is exactly the point that was evaluated.
import big { Integer }
import ./ball { Ball, floor_div }

// A continuous function. The tests use polynomials in place of zeta.
pub trait Curve {
  // Holds the function's value, and aims to tell it from the value 2^step_bits units away.
  enclose(self, height: Integer, step_bits: Int) -> Ball
}

// Only `sample` makes one, so the value is the one at that height.
pub type Sample { pub readonly height: Integer, pub readonly value: Ball }

pub fn sample(curve: any Curve, take height: Integer, step_bits: Int) -> Sample {
  claim result.height == old height

  value = curve.enclose(height, step_bits)
  Sample { height, value }
}

pub fn Sample.is_decided(self) -> Bool { @value.sign() is not none }

pub fn Sample.is_opposite(self, other: Sample) -> Bool {
  @is_decided() and other.is_decided() and @value.sign() != other.value.sign()
}

// The sizes of two values, in the same units. They only guide the search.
pub fn sizes(a: Sample, b: Sample) -> (Integer, Integer) {
  bits = max(a.value.bits, b.value.bits)
  (a.value.middle.abs().shl(bits - a.value.bits), b.value.middle.abs().shl(bits - b.value.bits))
}

// The open interval between two heights.
pub type Bracket { pub readonly low: Sample, pub readonly high: Sample }
  claim @low.height.value() < @high.height.value()
  claim @low.is_opposite(@high)

// Wherever the true values lie within their error bounds, one is above zero and one is below.
pub proof fn ends_have_opposite_signs(bracket: Bracket, a: Int, b: Int, c: Int, d: Int) {
  require bracket.low.value.holds(a, b), bracket.high.value.holds(c, d)
  claim a < 0 < c or c < 0 < a
}

pub spec fn Bracket.is_between(self, from: Int, to: Int) -> Bool {
  from <= @low.height.value() and @high.height.value() <= to
}

pub fn between(low: Sample, high: Sample) -> Bracket? {
  claim (result is not none) == (low.height.value() < high.height.value() and low.is_opposite(high))
  claim if result is some(bracket) { bracket.low == low and bracket.high == high }

  if low.height.compare(high.height) < 0 and low.is_opposite(high) {
    Bracket { low, high }
  } else {
    none
  }
}

fn Bracket.width(self) -> Integer { @high.height.sub(@low.height) }

fn Bracket.has(self, height: Integer) -> Bool {
  @low.height.compare(height) < 0 and height.compare(@high.height) < 0
}

// Whether no multiple of `cell` is inside.
pub fn Bracket.fits_in(self, cell: Integer) -> Bool {
  require cell.sign() > 0

  not @has(floor_div(@low.height, cell).add_int(1).mul(cell))
}

// Where the straight line between the ends crosses zero, with this many bits after the point.
pub fn Bracket.crossing(self, bits: Size = 0) -> Integer {
  (below, above) = sizes(@low, @high)
  @low.height.shl(bits).add(floor_div(@width().mul(below.shl(bits)), below.add(above)))
}

// Cuts the bracket at a height, if that's inside, and keeps the side with the change of sign.
// Returns false if the sign there is undecided.
fn Bracket.try_cut(edit self, curve: any Curve, height: Integer, step_bits: Int) -> Bool {
  claim @is_between((old self).low.height.value(), (old self).high.height.value())
  claim result == not @has(height)

  if not @has(height) { return true }
  inner = sample(curve, height, step_bits)
  if not inner.is_decided() { return false }
  if @low.is_opposite(inner) { @high = inner } else { @low = inner }
  true
}

// Cuts the bracket at the multiples of `cell` on either side of a guess, where their signs are
// known.
pub fn Bracket.cut_around(edit self, curve: any Curve, guess: Integer, cell: Integer) {
  require cell.sign() > 0
  claim @is_between((old self).low.height.value(), (old self).high.height.value())

  below = floor_div(guess, cell).mul(cell)
  step_bits = cell.magnitude.bit_length()
  _ = @try_cut(curve, below, step_bits)
  _ = @try_cut(curve, below.add(cell), step_bits)
}

// Brings each end as near to an undecided height as it can, by bisecting on the distance's
// exponent.
fn Bracket.close_in(edit self, curve: any Curve, undecided: Integer, cell: Integer) {
  claim @is_between((old self).low.height.value(), (old self).high.height.value())

  for side in [-1, 1] {
    var near = 0, far = @width().magnitude.bit_length()
    while near < far {
      exponent = (near + far) / 2
      distance = cell.shl(exponent)
      is_far =
        @try_cut(curve, undecided.add(distance.mul_int(side)), distance.magnitude.bit_length())
      if is_far { far = exponent } else { near = exponent + 1 }
    }
  }
}

// `undecided` is the height that stopped the narrowing, if one did.
pub data Narrowed { bracket: Bracket, undecided: Integer? }

// Narrows a bracket until no multiple of `cell` is inside it.
//
// Each step tries a multiple of `cell` on either side of the secant's crossing. If the zero is
// between them, the next step tries for twice as many bits, and otherwise for half as many. This is
// Abbott's quadratic interval refinement.
pub fn narrow(curve: any Curve, start: Bracket, cell: Integer) -> Narrowed {
  require cell.sign() > 0
  claim result.bracket.is_between(start.low.height.value(), start.high.height.value())
  claim result.undecided is not none or result.bracket.fits_in(cell)

  cell_bits = cell.magnitude.bit_length()
  var bracket = start, most_gain = first_gain
  while not bracket.fits_in(cell) {
    width = bracket.width()
    width_bits = width.magnitude.bit_length()
    gain = next_gain(width_bits - cell_bits + 1, most_gain)
    middle = floor_div(bracket.crossing(), cell)
    reach = floor_div(width.shr(gain + 1), cell)
    left = middle.sub(reach).mul(cell)
    right = middle.add(reach).add_int(1).mul(cell)

    // These values also have to be good enough for the next step's secant.
    step_bits = max(width_bits - 3 * gain, cell_bits)
    for height in [left, right] {
      if bracket.try_cut(curve, height, step_bits) { continue }
      bracket.close_in(curve, height, cell)
      if bracket.has(height) { return Narrowed { bracket, undecided: height } }
    }

    was_right = bracket.width().compare(right.sub(left)) <= 0
    most_gain = if was_right { 2 * gain } else { max(gain / 2, least_gain) }
  }

  Narrowed { bracket, undecided: none }
}

// With a gain of at least 2 bits, the two heights are too close together to both miss the bracket.
const least_gain = 2
const first_gain = 3

// How many bits the next step should try for. It spreads them over the fewest doubling steps, so
// that the last gains half of them, and only the last two need the full precision.
fn next_gain(remaining: Int, most: Int) -> Int {
  var shares = 1
  while shares * most < remaining { shares = 2 * shares + 1 }
  max(remaining.ceil_div(shares), least_gain)
}
