// The numbers of the inner loops. They're all smaller than 4, so nearly every bit is after the
// point. An ulp is a unit in the last place, 2^-bits.
import big { Integer, power }
import ./ball { is_near }

part fixed_lemmas

pub trait Fixed: Copy + Owned {
  // The number is `ulps / one`.
  spec ulps(self) -> Int

  spec one(self) -> Int
    claim result >= 1

  // Whether its carries have been made, as they have in every result. It isn't a type's claim,
  // because parallel.map is slower for a type that has one.
  spec is_carried(self) -> Bool

  // The number `units / 2^bits`.
  of(units: Integer, bits: Size) -> Self
    claim result.is_carried() and result.one() == power(2, bits)

  units(self) -> Integer
    claim result.value() == @ulps()

  // These are exact.
  add(self, other: Self) -> Self
    claim result.is_carried() and result.one() == @one() and result.ulps() == @ulps() + other.ulps()

  sub(self, other: Self) -> Self
    claim result.is_carried() and result.one() == @one() and result.ulps() == @ulps() - other.ulps()

  // Splits `self * factor + ulps` exactly, into a whole number and a fraction in [0, 1).
  scale(self, factor: Int, ulps: Int) -> (Int, Self)
    claim result.1.is_carried() and result.1.one() == @one() and 0 <= result.1.ulps() < @one()
    claim result.0 * @one() + result.1.ulps() == @ulps() * factor + ulps

  // Each part of a product is off by at most `slack` ulps.
  const slack: Int

  mul(self, other: Self) -> Self
    claim result.is_carried() and result.one() == @one()
    claim if @is_carried() and other.is_carried() {
      is_near(result.ulps() * @one(), @ulps() * other.ulps(), Self.slack * @one())
    }

  // The two parts of (a + bi)(c + di).
  complex_mul(a: Self, b: Self, c: Self, d: Self) -> (Self, Self)
    claim result.0.is_carried() and result.0.one() == a.one()
    claim result.1.is_carried() and result.1.one() == a.one()
    claim if a.is_carried() and b.is_carried() and c.is_carried() and d.is_carried() {
      (re, im) = (result.0.ulps() * a.one(), result.1.ulps() * a.one())
      is_near(re, a.ulps() * c.ulps() - b.ulps() * d.ulps(), Self.slack * a.one())
        and is_near(im, a.ulps() * d.ulps() + b.ulps() * c.ulps(), Self.slack * a.one())
    }
}

// A word holds 60 bits, which leaves room to add up a whole column of products in an i128, with no
// carry between one product and the next.
pub const fixed_word_bits = 60
const fixed_word_mask = (1 << fixed_word_bits) - 1

// A number with 60n bits after the point, which stays in registers. The lowest word comes first.
// The last is signed and also holds the whole part, and the others are in [0, 2^60).
pub type Words<n> { words: [Int; n] }

spec fn are_carried(words: [Int]) -> Bool {
  every i in 0..words.size - 1 { 0 <= words[i] <= fixed_word_mask }
}

spec fn weight(word: Int) -> Int {
  claim result >= 1

  if word <= 0 { 1 } else { (1 << fixed_word_bits) * weight(word - 1) }
}

// What the first `count` words come to.
spec fn total(words: [Int], count: Int) -> Int {
  if count <= 0 or count > words.size { return 0 }
  total(words, count - 1) + words[count - 1] * weight(count - 1)
}

pub Words<n> is Fixed {
  spec fn ulps(self) -> Int { total(@words, n) }
  spec fn one(self) -> Int { weight(n) }
  spec fn is_carried(self) -> Bool { are_carried(@words) }

  fn of(units: Integer, bits: Size) -> Words<n> {
    if bits != n * fixed_word_bits or units.magnitude.bit_length() > bits + 2 {
      panic("it doesn't fit")
    }

    limbs = units.magnitude.limbs
    var words = [0; n]
    for i in 0..n {
      at = i * fixed_word_bits
      pair = i128(limbs.get(at / 64) else 0) | i128.wrap(i128(limbs.get(at / 64 + 1) else 0) <<% 64)
      words[i] =
        Int((pair >> (at % 64)) & if i < n - 1 { fixed_word_mask } else { Int.max_value() })
    }

    if units.negative { Words { words: [0; n] }.sub(Words { words }) } else { Words { words } }
  }

  fn units(self) -> Integer {
    var units = Integer.from_int(@words[n - 1])
    for i in reverse 0..n - 1 { units = units.shl(fixed_word_bits).add_int(@words[i]) }
    units
  }

  inline fn add(self, other: Words<n>) -> Words<n> {
    var words = @words
    for i in 0..n { words[i] += other.words[i] }
    carried(words)
  }

  inline fn sub(self, other: Words<n>) -> Words<n> {
    var words = @words
    for i in 0..n { words[i] -= other.words[i] }
    carried(words)
  }

  inline fn scale(self, factor: Int, ulps: Int) -> (Int, Words<n>) {
    var words = @words, carry = i128(ulps)
    for i in 0..n {
      carry += i128(@words[i]) * factor
      words[i] = Int(carry & fixed_word_mask)
      carry >>= fixed_word_bits
    }

    (Int(carry), Words { words })
  }

  // A product leaves out its low columns. The highest of them has n - 1 entries, each under an ulp,
  // and a part of a complex product has twice as many. The other columns come to far less than an
  // ulp, and rounding down loses less than one.
  slack = 2 * n

  inline fn mul(self, other: Words<n>) -> Words<n> {
    high_columns(@words, other.words, @words, other.words, 0)
  }

  inline fn complex_mul(
    a: Words<n>,
    b: Words<n>,
    c: Words<n>,
    d: Words<n>,
  ) -> (Words<n>, Words<n>) {
    re = high_columns(a.words, c.words, b.words, d.words, -1)
    im = high_columns(a.words, d.words, b.words, c.words, 1)
    (re, im)
  }
}

inline fn carried<n>(take words: [Int; n]) -> Words<n> {
  for i in 0..n - 1 {
    words[i + 1] += words[i] >> fixed_word_bits
    words[i] &= fixed_word_mask
  }

  Words { words }
}

// The upper half of the long multiplication for ac + sign bd.
inline fn high_columns<n>(
  a: [Int; n],
  c: [Int; n],
  b: [Int; n],
  d: [Int; n],
  sign: Int,
) -> Words<n> {
  require -1 <= sign <= 1
  claim are_carried(result.words)
  claim if are_carried(a) and are_carried(b) and are_carried(c) and are_carried(d) {
    exact = total(a, n) * total(c, n) + sign * total(b, n) * total(d, n)
    is_near(total(result.words, n) * weight(n), exact, 2 * n * weight(n))
  }

  var words = [0; n], column = i128(0)
  for k in 0..n {
    invariant are_carried(words)
    invariant if k == 0 {
      column == 0
    } else {
      is_rounded_down(
        total(words, k - 1) + column * weight(k - 1),
        kept(a, c, k, n) + sign * kept(b, d, k, n),
      )
    }

    spec carried = column
    for i in k..n {
      invariant column == carried + diagonal(a, c, k, i) + sign * diagonal(b, d, k, i)

      j = n - 1 + k - i
      (first, second) = (i128(a[i]) * c[j], i128(b[i]) * d[j])
      column += if sign > 0 { first + second } else if sign < 0 { first - second } else { first }
    }

    if k > 0 { words[k - 1] = Int(column & fixed_word_mask) }
    column >>= fixed_word_bits
  }

  words[n - 1] = Int(column)
  proof kept_columns_are_near(a, c, b, d, sign, n, total(words, n))
  Words { words }
}

// A number of any length, on the heap. Beyond a few words that costs little, and it gains the
// library's Karatsuba multiplication, and shorter products for small numbers.
pub type Wide { units: Integer, bits: Size }

pub Wide is Fixed {
  spec fn ulps(self) -> Int { @units.value() }
  spec fn one(self) -> Int { power(2, @bits) }
  spec fn is_carried(self) -> Bool { true }

  fn of(units: Integer, bits: Size) -> Wide { Wide { units, bits } }
  fn units(self) -> Integer { @units }
  fn add(self, other: Wide) -> Wide { Wide { units: @units.add(other.units), bits: @bits } }
  fn sub(self, other: Wide) -> Wide { Wide { units: @units.sub(other.units), bits: @bits } }

  fn scale(self, factor: Int, ulps: Int) -> (Int, Wide) {
    product = @units.mul_int(factor).add_int(ulps)
    whole = product.shr(@bits)
    fraction = Wide { units: product.sub(whole.shl(@bits)), bits: @bits }
    (whole.to_int() else panic("the whole part fits in a word"), fraction)
  }

  slack = 1

  fn mul(self, other: Wide) -> Wide { rounded(@units.mul(other.units), @bits) }

  // Gauss's way, with three products.
  fn complex_mul(a: Wide, b: Wide, c: Wide, d: Wide) -> (Wide, Wide) {
    common = a.units.add(b.units).mul(c.units)
    re = common.sub(b.units.mul(c.units.add(d.units)))
    im = common.add(a.units.mul(d.units.sub(c.units)))
    (rounded(re, a.bits), rounded(im, a.bits))
  }
}

fn rounded(product: Integer, bits: Size) -> Wide { Wide { units: product.shr(bits), bits } }
