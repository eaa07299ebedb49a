// A curve whose zeros are known exactly.
import big { Integer }
import ./ball { Ball }
import ./bracket { Curve }

// The product of (height - root / 2). An odd root lies between two heights, and an even one is a
// height, whose sign is undecided. So is the sign at any height within `blur` of a root.
pub data Polynomial { doubled_roots: List<Int>, blur: Int = 0 }

pub Polynomial is Curve {
  fn enclose(self, height: Integer, _step_bits: Int) -> Ball {
    var product = Ball.whole(1, 0)
    for root in @doubled_roots {
      distance = height.mul_int(2).sub_int(root)
      is_blurred = distance.abs().compare(Integer.from_int(2 * @blur)) <= 0
      product = product.times(distance)
      if is_blurred { product = product.widened(product.reach()) }
    }

    product
  }
}

pub fn int(n: Integer) -> Int { n.to_int() else panic("the tests' heights are small") }
