// The numbers of the inner loops. They're all smaller than 4, so nearly every bit is after the
// point. An ulp is a unit in the last place, 2^-bits.
import big { Integer }

pub trait Fixed: Copy + Owned {
  // The number `units / 2^bits`.
  of(units: Integer, bits: Size) -> Self
  units(self) -> Integer

  // These are exact.
  add(self, other: Self) -> Self
  sub(self, other: Self) -> Self

  // Splits `self * factor + ulps` exactly, into a whole number and a fraction in [0, 1).
  scale(self, factor: Int, ulps: Int) -> (Int, Self)

  // Each part of a product is off by at most `slack` ulps.
  const slack: Int
  mul(self, other: Self) -> Self

  // The two parts of (a + bi)(c + di).
  complex_mul(a: Self, b: Self, c: Self, d: Self) -> (Self, Self)
}

// A word holds 60 bits, which leaves room to add up a whole column of products in an i128, with no
// carry between one product and the next.
pub const word_bits = 60
const word_mask = (1 << word_bits) - 1

// A number with 60n bits after the point, which stays in registers. The lowest word comes first.
// The last is signed and also holds the whole part, and the others are in [0, 2^60).
pub type Words<n> { words: [Int; n] }

pub Words<n> is Fixed {
  fn of(units: Integer, bits: Size) -> Words<n> {
    if bits != n * word_bits or units.magnitude.bit_length() > bits + 2 { panic("it doesn't fit") }

    limbs = units.magnitude.limbs
    var words = [0; n]
    for i in 0..n {
      at = i * word_bits
      pair = i128(limbs.get(at / 64) else 0) | i128.wrap(i128(limbs.get(at / 64 + 1) else 0) <<% 64)
      words[i] = Int((pair >> (at % 64)) & if i < n - 1 { word_mask } else { Int.max_value() })
    }

    if units.negative { Words { words: [0; n] }.sub(Words { words }) } else { Words { words } }
  }

  fn units(self) -> Integer {
    var units = Integer.from_int(@words[n - 1])
    for i in reverse 0..n - 1 { units = units.shl(word_bits).add_int(@words[i]) }
    units
  }

  inline fn add(self, other: Words<n>) -> Words<n> {
    var words = @words
    for i in 0..n { words[i] += other.words[i] }
    carried(words)
  }

  inline fn sub(self, other: Words<n>) -> Words<n> {
    var words = @words
    for i in 0..n { words[i] -= other.words[i] }
    carried(words)
  }

  inline fn scale(self, factor: Int, ulps: Int) -> (Int, Words<n>) {
    var words = @words, carry = i128(ulps)
    for i in 0..n {
      carry += i128(@words[i]) * factor
      words[i] = Int(carry & word_mask)
      carry >>= word_bits
    }

    (Int(carry), Words { words })
  }

  // A product leaves out its low columns. The highest of them has n - 1 entries, each under an ulp,
  // and a part of a complex product has twice as many. The other columns come to far less than an
  // ulp, and rounding down loses less than one.
  slack = 2 * n

  inline fn mul(self, other: Words<n>) -> Words<n> {
    high_columns<n>((i, j) => i128(@words[i]) * other.words[j])
  }

  inline fn complex_mul(
    a: Words<n>,
    b: Words<n>,
    c: Words<n>,
    d: Words<n>,
  ) -> (Words<n>, Words<n>) {
    re = high_columns<n>((i, j) => i128(a.words[i]) * c.words[j] - i128(b.words[i]) * d.words[j])
    im = high_columns<n>((i, j) => i128(a.words[i]) * d.words[j] + i128(b.words[i]) * c.words[j])
    (re, im)
  }
}

inline fn carried<n>(take words: [Int; n]) -> Words<n> {
  for i in 0..n - 1 {
    words[i + 1] += words[i] >> word_bits
    words[i] &= word_mask
  }

  Words { words }
}

// Adds up the upper half of a long multiplication, in which word i times word j is `product(i, j)`.
inline fn high_columns<n>(product: fn(Int, Int) -> i128) -> Words<n> {
  var words = [0; n], column = i128(0)
  for k in 0..n {
    for i in k..n { column += product(i, n - 1 + k - i) }
    if k > 0 { words[k - 1] = Int(column & word_mask) }
    column >>= word_bits
  }

  words[n - 1] = Int(column)
  Words { words }
}

// A number of any length, on the heap. Beyond a few words that costs little, and it gains the
// library's Karatsuba multiplication, and shorter products for small numbers.
pub type Wide { units: Integer, bits: Size }

pub Wide is Fixed {
  fn of(units: Integer, bits: Size) -> Wide { Wide { units, bits } }
  fn units(self) -> Integer { @units }
  fn add(self, other: Wide) -> Wide { Wide { units: @units.add(other.units), bits: @bits } }
  fn sub(self, other: Wide) -> Wide { Wide { units: @units.sub(other.units), bits: @bits } }

  fn scale(self, factor: Int, ulps: Int) -> (Int, Wide) {
    product = @units.mul_int(factor).add_int(ulps)
    whole = product.shr(@bits)
    fraction = Wide { units: product.sub(whole.shl(@bits)), bits: @bits }
    (whole.to_int() else panic("the whole part fits in a word"), fraction)
  }

  slack = 1

  fn mul(self, other: Wide) -> Wide { rounded(@units.mul(other.units), @bits) }

  // Gauss's way, with three products.
  fn complex_mul(a: Wide, b: Wide, c: Wide, d: Wide) -> (Wide, Wide) {
    common = a.units.add(b.units).mul(c.units)
    re = common.sub(b.units.mul(c.units.add(d.units)))
    im = common.add(a.units.mul(d.units.sub(c.units)))
    (rounded(re, a.bits), rounded(im, a.bits))
  }
}

fn rounded(product: Integer, bits: Size) -> Wide { Wide { units: product.shr(bits), bits } }
