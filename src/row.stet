// A line of output as numbers, in the units of its style.
import big { Integer }
import ./bracket { Narrowed }

// A full bracket, and the height that stopped its narrowing if one did.
pub data Zero { low: Integer, high: Integer, rises: Bool, undecided: Integer? }

pub type Row = zero(Zero) | mark(Integer)

pub fn Zero.of(zero: Narrowed) -> Zero {
  Zero {
    low: zero.bracket.low.height,
    high: zero.bracket.high.height,
    rises: zero.bracket.low.value.sign() == :negative,
    undecided: zero.undecided,
  }
}
