// A line of output as numbers, in the units of its style.
import big { Integer }
import ./bracket { Narrowed }

// A full bracket, and the height that stopped its narrowing if one did.
pub data Zero { low: Integer, high: Integer, rises: Bool, undecided: Integer? }

pub type Row = zero(Zero) | mark(Integer)

pub fn Zero.of(zero: Narrowed) -> Zero {
  Zero {
    low: zero.bracket.low.height,
    high: zero.bracket.high.height,
    rises: zero.bracket.low.value.sign() == :negative,
    undecided: zero.undecided,
  }
}

// Whether the zeros are all between two heights, and each ends before any later one starts.
pub spec fn rows_rise(rows: [Row], from: Int, to: Int) -> Bool {
  from <= to
    and (every row in rows {
      if row is :zero(zero) { from <= zero.low.value() < zero.high.value() <= to }
    })
    and every j in 0..rows.size, i in 0..j {
      if rows[i] is :zero(lower) and rows[j] is :zero(upper) {
        lower.high.value() <= upper.low.value()
      }
    }
}
