// The function at a range of precisions. A height is tried at the cheapest that should do, and then
// at higher ones for as long as its error bound includes zero.
import big { Integer }
import ./ball { Ball }
import ./fixed { Wide, Words, fixed_word_bits }
import ./hardy { Hardy, lost_bits }

pub type Bits = Int where fixed_word_bits <= it <= 1 << 21

// Each of these lengths gets its own copy of the inner loops.
const word_counts = [1, 2, 3, 4, 6, 8]

type Evaluator =
  | one(Hardy<Words<1>>)
  | two(Hardy<Words<2>>)
  | three(Hardy<Words<3>>)
  | four(Hardy<Words<4>>)
  | six(Hardy<Words<6>>)
  | eight(Hardy<Words<8>>)
  | wide(Hardy<Wide>)

spec fn Evaluator.bits(self) -> Int {
  match self {
    :one(function) => function.bits
    :two(function) => function.bits
    :three(function) => function.bits
    :four(function) => function.bits
    :six(function) => function.bits
    :eight(function) => function.bits
    :wide(function) => function.bits
  }
}

fn Evaluator.new(max_height: Size, bits: Bits) -> Evaluator {
  claim result.bits() == bits

  match bits {
    60 => :one(hardy.new<Words<1>>(max_height, bits))
    120 => :two(hardy.new<Words<2>>(max_height, bits))
    180 => :three(hardy.new<Words<3>>(max_height, bits))
    240 => :four(hardy.new<Words<4>>(max_height, bits))
    360 => :six(hardy.new<Words<6>>(max_height, bits))
    480 => :eight(hardy.new<Words<8>>(max_height, bits))
    else => :wide(hardy.new<Wide>(max_height, bits))
  }
}

fn Evaluator.value(self, top: Integer, bottom: Integer) -> Ball {
  claim result.bits == @bits()

  match self {
    :one(function) => function.value(top, bottom)
    :two(function) => function.value(top, bottom)
    :three(function) => function.value(top, bottom)
    :four(function) => function.value(top, bottom)
    :six(function) => function.value(top, bottom)
    :eight(function) => function.value(top, bottom)
    :wide(function) => function.value(top, bottom)
  }
}

// Its values should be off by less than 2^-accuracy.
type Rung { bits: Bits, accuracy: Int, evaluator: Evaluator }

pub type Ladder { rungs: List<Rung>, max_height: Size, pub readonly max_bits: Bits }
  where rungs.size > 0
  claim every rung in @rungs { rung.evaluator.bits() <= @max_bits }

// Prepares for values that are wanted to within 2^-accuracy at best. Narrowing doubles the accuracy
// at each step, so the rungs do too. Unless `max_bits` is given, it's four times the top rung's.
pub fn Ladder.new(max_height: Size, accuracy: Size, max_bits: Bits?) -> Ladder {
  claim if max_bits is some(given) { result.max_bits == given }

  limit = max_bits else (4 * bits_for(max_height, accuracy))
  var sizes: List<Bits> = [fixed_word_bits]
  for halvings in reverse 0..accuracy.bit_width() {
    invariant every bits in sizes { bits <= limit }

    // A step starts from the bits that the scan found, so it needs a little more than half.
    wanted = min((accuracy >> halvings) + 32, accuracy)
    if wanted >= 48 or halvings == 0 { sizes.push_unique(min(bits_for(max_height, wanted), limit)) }
  }

  rungs = sizes.map(bits => {
    Rung {
      bits,
      accuracy: bits - lost_bits(max_height, bits),
      evaluator: Evaluator(max_height, bits),
    }
  })

  Ladder { rungs, max_height, max_bits: limit }
}

// Values aim to be this many bits more accurate than a slope of 1 would need, so that the precision
// seldom has to be raised.
const margin_bits = 14

// The accuracy that tells apart heights that are 2^step_bits units of 1 / scale from each other.
pub fn accuracy_for(scale: Integer, step_bits: Int) -> Int {
  scale.magnitude.bit_length() - step_bits + margin_bits
}

pub fn bits_for(max_height: Size, accuracy: Size) -> Bits {
  claim result >= accuracy

  // The loss grows so slowly with the precision that a rough guess at that will do.
  bits = accuracy + lost_bits(max_height, accuracy + fixed_word_bits)
  if word_counts.first_where(n => n * fixed_word_bits >= bits) is some(n) {
    n * fixed_word_bits
  } else {
    bits
  }
}

// The function's value at `top / bottom`.
pub fn Ladder.value(self, top: Integer, bottom: Integer, accuracy: Int) -> Ball {
  // It never goes above the limit, and only gives up on a sign when it has reached it.
  claim before Evaluator.value(evaluator, _, _) { evaluator.bits() <= @max_bits }
  claim result.bits <= @max_bits
  claim result.sign() is not none or result.bits == @max_bits

  var rung = @rungs.find_where(each => each.accuracy >= accuracy) else @rungs.size - 1
  var value = @rungs[rung].evaluator.value(top, bottom)
  while value.sign() is none and value.bits < @max_bits {
    rung += 1

    // Few runs go above the top rung, so those tables are made for just the one value.
    value = if rung < @rungs.size {
      @rungs[rung].evaluator.value(top, bottom)
    } else {
      Evaluator(@max_height, min(2 * value.bits, @max_bits)).value(top, bottom)
    }
  }

  value
}
