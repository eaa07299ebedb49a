// The sweep's numbers have a fixed length, so it can't keep to a tight limit on precision. It only
// runs with a budget, which there is if the limit is at least its default.
import ./compact { units }
import ./ladder { Bits, bits_for }
import ./lanes { word_bits }

// Values aim to be off by less than 2^-accuracy.
pub type Budget { pub readonly accuracy: Size, pub readonly max_bits: Bits }
  // A window's longest numbers fit, and this leaves room for Newton's method.
  claim units.size * word_bits <= @max_bits
  claim 4 * max(@accuracy, 60) <= @max_bits

pub fn Budget.new(max_height: Size, accuracy: Size, max_bits: Bits?) -> Budget? {
  claim if result is some(budget) and max_bits is some(limit) { budget.max_bits == limit }

  usual = 4 * bits_for(max_height, accuracy)
  limit = max_bits else usual
  if limit < usual { none } else { Budget { accuracy, max_bits: limit } }
}
