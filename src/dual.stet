// A function's value and its derivative by s, at eight heights. Newton's method only needs half as
// many words of the derivative.
import ./long { Long, product, zero }
import ./turning { LongPoint }

pub data Dual { value: LongPoint, slope: LongPoint }

// The exponents of the last words of a value and of a slope.
pub data Lows { value: Int, slope: Int }

pub fn constant(re: Long, im: Long, lows: Lows) -> Dual {
  value = LongPoint { re: re.at(lows.value), im: im.at(lows.value) }
  Dual { value, slope: LongPoint { re: zero(lows.slope), im: zero(lows.slope) } }
}

pub fn Dual.add(edit self, other: Dual, factor: F64 = 1.0) {
  @value.re.add_multiple(other.value.re, factor)
  @value.im.add_multiple(other.value.im, factor)
  @slope.re.add_multiple(other.slope.re, factor)
  @slope.im.add_multiple(other.slope.im, factor)
}

pub fn Dual.add_product(edit self, a: Dual, b: Dual) {
  add_complex_product(edit @value, a.value, b.value)
  add_complex_product(edit @slope, a.slope, b.value)
  add_complex_product(edit @slope, a.value, b.slope)
}

// From this many words on, Gauss's three products and their sums are quicker than four products.
const gauss_words = 24

fn add_complex_product(edit sum: LongPoint, x: LongPoint, y: LongPoint) {
  low = sum.re.low
  if -low < gauss_words {
    sum.re.add_product(x.re, y.re)
    sum.re.add_product(x.im, y.im, -1.0)
    sum.im.add_product(x.re, y.im)
    sum.im.add_product(x.im, y.re)
    return
  }

  common = product(combined(x.re, x.im, 1.0, low), y.re, low)
  sum.re.add(common)
  sum.re.add_product(x.im, combined(y.re, y.im, 1.0, low), -1.0)
  sum.im.add(common)
  sum.im.add_product(x.re, combined(y.im, y.re, -1.0, low))
}

fn combined(a: Long, b: Long, sign: F64, low: Int) -> Long {
  var result = a.at(low)
  result.add_multiple(b, sign)
  result
}
