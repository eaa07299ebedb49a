// A line of output as numbers, in the units of its style.
//
// Apart from its text, a Record is all that the running program keeps of a line. The claims use two
// more shapes, which are never built:
// - An Entry, in listing.stet, is the evidence for a line: the bracket or the cell that has its
//   proven signs. Every line has one. It can't be a Record, since those take big integers, which a
//   proof can't make, and which the sweep can't afford unless the ends are to be shortened.
// - A ShortLine, in short_listing.stet, is a Record with the evidence for its two short ends.
//
// So the proofs go from an Entry to its text, or else from an Entry to a Record that has the same
// numbers, and from there to a ShortLine and its text.
import big { Integer }
import ./bracket { Narrowed }

// A full bracket, and the height that stopped its narrowing if one did.
pub data Zero { low: Integer, high: Integer, rises: Bool, undecided: Integer? }

pub type Record = zero(Zero) | mark(Integer)

pub fn Zero.of(zero: Narrowed) -> Zero {
  Zero {
    low: zero.bracket.low.height,
    high: zero.bracket.high.height,
    rises: zero.bracket.low.value.sign() == :negative,
    undecided: zero.undecided,
  }
}

// Whether the zeros are all between two heights, and each ends before any later one starts.
pub spec fn records_rise(records: [Record], from: Int, to: Int) -> Bool {
  from <= to
    and (every record in records {
      if record is :zero(zero) { from <= zero.low.value() < zero.high.value() <= to }
    })
    and every j in 0..records.size, i in 0..j {
      if records[i] is :zero(lower) and records[j] is :zero(upper) {
        lower.high.value() <= upper.low.value()
      }
    }
}
